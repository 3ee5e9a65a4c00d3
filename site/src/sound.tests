import test_tabs { open_tab, wait }
import ./player { par_bearings, play, step_at, tally }

with test_tabs

test "the sound can be turned off, and stays off" {
  tab = open_tab("/?country=1")
  tab.click("Sound is on")
  tab.reload()
  step_at(tab, 40)
  expect tab.is_visible("Sound is off") and tally(tab)[0] == "1"
}

test "a round that makes every sound plays to its end" {
  set_time_limit(120s)
  tab = open_tab("/?country=1")
  play(tab, [140, 265])
  wait(3s)
  play(tab, par_bearings)
  expect tab.is_visible("Sound is on") and tally(tab) == ["17", "14", "7/7"]
}
