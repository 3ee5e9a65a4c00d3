import test_tabs { css }
import ./player {
  edition, open_country, par_bearings, play, play_to_the_report, short_bearings, switch_speed,
  tally,
}

with test_tabs

test "a record is replaced only by a better round, whichever tab set it" {
  set_time_limit(120s)
  (earlier, best) = each((13, 13), (15, 14))
  tab = open_country(1)
  tab.store(:local, "seven-leagues.logbook", "\{\"best\":\{\"1\":{earlier},\"2\":5}}")
  play(tab, par_bearings)
  tab.reload()
  expect edition(tab) == "No. 1 · your best is {best}"
  tab.visit("/?country=2")
  expect edition(tab) == "No. 2 · your best is 5"
}

test "a round at half speed sets a record" {
  set_time_limit(120s)
  tab = open_country(1)
  switch_speed(tab)
  play(tab, par_bearings, slowness: 2)
  expect tally(tab) == ["14", "14", "7/7"] and edition(tab) == "No. 1 · your best is 14"
}

test "a round in which the way was asked for comes back with it hidden, and sets no record" {
  set_time_limit(120s)
  tab = open_country(1)
  for _ in 0..each(1, 2) { tab.press("h") }
  tab.reload()
  expect tab.count(css(".hint")) == 0
  play_to_the_report(tab, short_bearings)
  for _ in 0..2 {
    expect tab.has_text(css(".caption"), "12 strides, 2 under par, with the way shown")
    expect edition(tab) == "No. 1"
    tab.reload()
  }
}
