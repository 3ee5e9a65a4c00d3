import test_tabs { BrowserTab, css, wait }
import ./player {
  choose_letter, chosen, drawn_bearing, edition, free_heel, headline, leagues_between, line,
  open_country, par_bearings, planted_heel, play, step_at, strides_drawn, switch_speed, tally,
  terms_shown, turn_between, wait_for_bearing,
}

with test_tabs

fn degrees_swung_in_a_second(tab: BrowserTab) -> F64 {
  from = drawn_bearing(tab)
  wait(1s)
  turn_between(from, drawn_bearing(tab))
}

test "the boot lands where it was drawn, seven leagues off, and the other takes its turn" {
  set_time_limit(120s)
  tab = open_country(1)
  for (bearing, foot) in [(40, "left"), (200, "right"), (20, "left")] {
    wait_for_bearing(tab, bearing)
    (from, to) = (planted_heel(tab), free_heel(tab))
    expect leagues_between(from, to).is_near(7.0, 0.01)
    tab.click("Put the {foot} boot down")
    expect planted_heel(tab) == to and free_heel(tab) == from
  }

  expect strides_drawn(tab) == 3
}

test "the swing is half as fast on a hilltop, and each boot goes its own way round" {
  tab = open_country(1)
  wait(100ms)
  expect degrees_swung_in_a_second(tab).is_near(50.0, 2.0)
  step_at(tab, 40)
  expect headline(tab) == "Firm ground."
  expect degrees_swung_in_a_second(tab).is_near(-100.0, 3.0)
}

test "a lake refuses the boot, which swings on from there" {
  tab = open_country(1)
  home = planted_heel(tab)
  step_at(tab, 140)
  expect headline(tab) == "Splash!"
  expect planted_heel(tab) == home and strides_drawn(tab) == 0
  expect tab.is_visible("Put the left boot down") and drawn_bearing(tab).is_near(140.0, 2.0)
}

test "a boot that lingers in a marsh sinks, and the courier goes back" {
  set_time_limit(120s)
  tab = open_country(1)
  home = planted_heel(tab)
  step_at(tab, 265)
  wait(2400ms)
  expect headline(tab) == "Marsh!" and tab.count(css(".mire")) == 1
  wait(200ms)
  expect tab.is_visible("You scrambled back to firm ground, which took 1 stride.")
  expect planted_heel(tab) == home and tab.count(css(".mire")) == 0

  // The press that came just too late isn't taken as a new stride.
  tab.press("space")
  wait(10s)
  expect strides_drawn(tab) == 2 and tab.is_visible("Put the left boot down")
}

test "a quick foot crosses a marsh" {
  tab = open_country(1)
  play(tab, [265, 280])
  wait(5s)
  expect headline(tab) == "Delivered to Much Puddlethorpe." and strides_drawn(tab) == 2
}

test "nobody sinks while the tab is hidden" {
  tab = open_country(1)
  step_at(tab, 265)
  tab.hide()
  wait(1m)
  tab.show()
  wait(1s)
  expect headline(tab) == "Marsh!"
}

// Stands in the marsh next to the post office, with everything taking `slowness` times as long.
fn in_the_marsh(slowness: Int) -> BrowserTab {
  tab = open_country(1)
  step_at(tab, 265)
  if slowness == 2 { switch_speed(tab) }
  tab
}

test "splashing from a marsh doesn't put off the sinking" {
  slowness = each(1, 2)
  tab = in_the_marsh(slowness)

  // The boot is over one lake at 1.1 seconds, and over another at 2.
  for pause in [1100ms, 900ms] {
    wait(pause * slowness)
    tab.press("space")
    expect headline(tab) == "Splash!"
  }

  wait(450ms * slowness)
  expect headline(tab) == "Splash!"
  wait(100ms * slowness)
  expect headline(tab) == "Sunk!" and tally(tab)[0] == "4"
}

test "a press is ignored within 150 ms of a stride or a splash, and doesn't prolong that" {
  slowness = each(1, 2)
  tab = in_the_marsh(slowness)
  wait(1000ms * slowness)

  // These are two splashes, and then two strides.
  for score in 2..=5 {
    tab.press("space")
    expect tally(tab)[0] == "{score}"
    wait(130ms * slowness)
    tab.press("space")
    expect tally(tab)[0] == "{score}"
    wait(40ms * slowness)
  }
}

test "a press is ignored within 600 ms of sinking" {
  slowness = each(1, 2)
  tab = in_the_marsh(slowness)
  wait(2450ms * slowness)
  while headline(tab) != "Sunk!" { wait(5ms) }

  wait(580ms * slowness)
  tab.press("space")
  expect headline(tab) == "Sunk!" and tally(tab)[0] == "2"
  wait(40ms * slowness)
  tab.press("space")
  expect tally(tab)[0] == "3"
}

test "however slow the device, the boot moves only five degrees from one frame to the next" {
  frames_a_second = each(2, 10, 20)
  tab = open_country(1)
  step_at(tab, 40)
  tab.set_frame_rate(frames_a_second)
  wait(1s)
  from = drawn_bearing(tab)
  wait(1s * 30 / frames_a_second)

  // That's thirty frames, and the test's browser adds one if a wait ends between two.
  expect -155.0 <= turn_between(from, drawn_bearing(tab)).round() <= -150.0
}

test "a round at half speed sets a record" {
  set_time_limit(120s)
  tab = open_country(1)
  switch_speed(tab)
  play(tab, par_bearings, slowness: 2)
  expect tally(tab) == ["14", "14", "7/7"] and edition(tab) == "No. 1 · your best is 14"
}

test "starting again starts the swing from the south, and hears a press at once" {
  tab = in_the_marsh(1)
  wait(2600ms)
  expect headline(tab) == "Sunk!"
  tab.click("Start again")
  expect drawn_bearing(tab).is_near(180.0, 0.5)
  tab.press("space")
  expect tally(tab)[0] == "1"
}

test "starting again, even from a marsh, leaves nothing of the last round" {
  set_time_limit(120s)
  tab = open_country(1)
  (first_screen, home) = (tab.screen(), planted_heel(tab))
  tab.press("h")
  play(tab, [140, 265, 280, 100])
  expect headline(tab) == "Marsh!" and tally(tab) == ["4", "14", "1/7"]

  tab.click("Start again")
  wait(5s)
  expect tab.screen() == first_screen and planted_heel(tab) == home
  expect tab.count(css(".print")) == 1 and tab.count(css(".hint")) == 0

  // The hint was in the last round, so this one can set a record.
  play(tab, par_bearings)
  expect edition(tab) == "No. 1 · your best is 14"
}

test "the express is chosen ahead of the nearest letter, until it's delivered" {
  set_time_limit(120s)
  tab = open_country(1, bag: :special)
  expect chosen(tab) == "Queen's Bramblestow"
  play(tab, [276, 300])
  expect headline(tab) == "Delivered to Less Puddlethorpe." and chosen(tab) == "Queen's Bramblestow"
  play(tab, [54, 330])
  expect headline(tab) == "Delivered to Queen's Bramblestow." and tally(tab)[0] == "4"
  expect chosen(tab) == "King's Bramblestow"

  tab.click("Start again")
  expect chosen(tab) == "Queen's Bramblestow"
  tab.click("Special bag")
  expect chosen(tab) == "Short Ganderby"
}

test "the express is given up as a splash makes it late, but can be chosen again" {
  set_time_limit(180s)
  tab = open_country(1, bag: :special)
  play(tab, [140, 140, 140])
  expect headline(tab) == "Splash!" and chosen(tab) == "Queen's Bramblestow"
  expect terms_shown(tab)[1] == "Express, due by 4 (1 stride left)"
  step_at(tab, 140)
  expect headline(tab) == "Splash! The express is late." and chosen(tab) == "Short Ganderby"
  tab.reload()
  expect chosen(tab) == "Short Ganderby"

  choose_letter(tab, "Queen's Bramblestow")
  step_at(tab, 140)
  expect tally(tab)[0] == "5" and headline(tab) == "Splash!"
  expect chosen(tab) == "Queen's Bramblestow"
  choose_letter(tab, "Short Ganderby")
  tab.click("Start again")
  expect chosen(tab) == "Queen's Bramblestow"
}

test "another letter stays chosen as the express turns late, and the line says so just then" {
  set_time_limit(180s)
  tab = open_country(1, bag: :special)
  choose_letter(tab, "Great Kettleford")
  for words in ["Splash!", "Splash!", "Splash!", "Splash! The express is late.", "Splash!"] {
    step_at(tab, 140)
    expect headline(tab) == words and chosen(tab) == "Great Kettleford"
  }
}

test "a delivery that makes the express late is followed by the nearest letter" {
  set_time_limit(120s)
  tab = open_country(1, bag: :special)
  play(tab, [140, 140, 276, 300])
  expect tally(tab)[0] == "4" and chosen(tab) == "Much Puddlethorpe"
  expect headline(tab) == "Delivered to Less Puddlethorpe. The express is late."
  tab.click("Start again")
  expect not headline(tab).contains("late")
}

test "a stride back can make the express late" {
  set_time_limit(120s)
  tab = open_country(1, bag: :special)
  play(tab, [140, 140, 265])
  expect headline(tab) == "Marsh!" and chosen(tab) == "Queen's Bramblestow"
  wait(2600ms)
  expect headline(tab) == "Sunk! The express is late."
  for _ in 0..2 {
    expect tally(tab)[0] == "4" and chosen(tab) == "Short Ganderby"
    tab.reload()
  }
}

test "a stride that makes the express late leaves the way alone, and the line says that it's late" {
  set_time_limit(180s)
  tab = open_country(1, bag: :special)
  tab.press("h")
  play(tab, [140, 140, 140, 40])
  expect headline(tab) == "Firm ground. The express is late."
    and chosen(tab) == "Queen's Bramblestow"
  expect line(tab).contains("Press in the green wedge.")
}

test "the way goes on to an express that turns late a stride short of its village" {
  set_time_limit(180s)
  tab = open_country(9, bag: :special)
  play(tab, [83, 83, 83, 83])
  tab.click("Show the way")
  step_at(tab, 312)
  expect tally(tab)[0] == "5" and chosen(tab) == "Nether Thistleford"
  expect headline(tab).ends_with(" The express is late.")
  expect line(tab).contains("Press in the green wedge.")
  step_at(tab, 300)
  expect headline(tab).starts_with("Delivered to Nether Thistleford.") and tally(tab)[0] == "9"
}

test "a stride that makes the express late gives it up only if the way is hidden" {
  set_time_limit(180s)
  tab = open_country(1, bag: :special)
  play(tab, [140, 140, 140, 285])
  expect headline(tab).ends_with(" The express is late.") and chosen(tab) == "Short Ganderby"

  tab.click("Start again")
  tab.press("h")
  play(tab, [140, 140, 140, 285])
  expect headline(tab).ends_with(" The express is late.") and chosen(tab) == "Queen's Bramblestow"
  play(tab, [354, 339])
  expect headline(tab).starts_with("Delivered to Queen's Bramblestow.") and tally(tab)[0] == "9"
}
