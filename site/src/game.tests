import test_tabs { BrowserTab, css, wait }
import ./player {
  drawn_bearing, edition, free_heel, headline, leagues_between, open_country, par_bearings,
  planted_heel, play, step_at, strides_drawn, switch_speed, tally, turn_between, wait_for_bearing,
}

with test_tabs

fn degrees_swung_in_a_second(tab: BrowserTab) -> F64 {
  from = drawn_bearing(tab)
  wait(1s)
  turn_between(from, drawn_bearing(tab))
}

test "the boot lands where it was drawn, seven leagues off, and the other takes its turn" {
  set_time_limit(120s)
  tab = open_country(1)
  for (bearing, foot) in [(40, "left"), (200, "right"), (20, "left")] {
    wait_for_bearing(tab, bearing)
    (from, to) = (planted_heel(tab), free_heel(tab))
    expect leagues_between(from, to).is_near(7.0, 0.01)
    tab.click("Put the {foot} boot down")
    expect planted_heel(tab) == to and free_heel(tab) == from
  }

  expect strides_drawn(tab) == 3
}

test "the swing is half as fast on a hilltop, and each boot goes its own way round" {
  tab = open_country(1)
  wait(100ms)
  expect degrees_swung_in_a_second(tab).is_near(50.0, 2.0)
  step_at(tab, 40)
  expect headline(tab) == "Firm ground."
  expect degrees_swung_in_a_second(tab).is_near(-100.0, 3.0)
}

test "a lake refuses the boot, which swings on from there" {
  tab = open_country(1)
  home = planted_heel(tab)
  step_at(tab, 140)
  expect headline(tab) == "Splash!"
  expect planted_heel(tab) == home and strides_drawn(tab) == 0
  expect tab.is_visible("Put the left boot down") and drawn_bearing(tab).is_near(140.0, 2.0)
}

test "a boot that lingers in a marsh sinks, and the courier goes back" {
  set_time_limit(120s)
  tab = open_country(1)
  home = planted_heel(tab)
  step_at(tab, 265)
  wait(2400ms)
  expect headline(tab) == "Marsh!" and tab.count(css(".mire")) == 1
  wait(200ms)
  expect tab.is_visible("You scrambled back to firm ground, which took 1 stride.")
  expect planted_heel(tab) == home and tab.count(css(".mire")) == 0

  // The press that came just too late isn't taken as a new stride.
  tab.press("space")
  wait(10s)
  expect strides_drawn(tab) == 2 and tab.is_visible("Put the left boot down")
}

test "a quick foot crosses a marsh" {
  tab = open_country(1)
  play(tab, [265, 280])
  wait(5s)
  expect headline(tab) == "Delivered to Much Puddlethorpe." and strides_drawn(tab) == 2
}

test "nobody sinks while the tab is hidden" {
  tab = open_country(1)
  step_at(tab, 265)
  tab.hide()
  wait(1m)
  tab.show()
  wait(1s)
  expect headline(tab) == "Marsh!"
}

// Stands in the marsh next to the post office, with everything taking `slowness` times as long.
fn in_the_marsh(slowness: Int) -> BrowserTab {
  tab = open_country(1)
  step_at(tab, 265)
  if slowness == 2 { switch_speed(tab) }
  tab
}

test "splashing from a marsh doesn't put off the sinking" {
  slowness = each(1, 2)
  tab = in_the_marsh(slowness)

  // The boot is over one lake at 1.1 seconds, and over another at 2.
  for pause in [1100ms, 900ms] {
    wait(pause * slowness)
    tab.press("space")
    expect headline(tab) == "Splash!"
  }

  wait(450ms * slowness)
  expect headline(tab) == "Splash!"
  wait(100ms * slowness)
  expect headline(tab) == "Sunk!" and tally(tab)[0] == "4"
}

test "a press is ignored within 150 ms of a stride or a splash, and doesn't prolong that" {
  slowness = each(1, 2)
  tab = in_the_marsh(slowness)
  wait(1000ms * slowness)

  // These are two splashes, and then two strides.
  for score in 2..=5 {
    tab.press("space")
    expect tally(tab)[0] == "{score}"
    wait(130ms * slowness)
    tab.press("space")
    expect tally(tab)[0] == "{score}"
    wait(40ms * slowness)
  }
}

test "a press is ignored within 600 ms of sinking" {
  slowness = each(1, 2)
  tab = in_the_marsh(slowness)
  wait(2450ms * slowness)
  while headline(tab) != "Sunk!" { wait(5ms) }

  wait(580ms * slowness)
  tab.press("space")
  expect headline(tab) == "Sunk!" and tally(tab)[0] == "2"
  wait(40ms * slowness)
  tab.press("space")
  expect tally(tab)[0] == "3"
}

test "however slow the device, the boot moves only five degrees from one frame to the next" {
  frames_a_second = each(2, 10, 20)
  tab = open_country(1)
  step_at(tab, 40)
  tab.set_frame_rate(frames_a_second)
  wait(1s)
  from = drawn_bearing(tab)
  wait(1s * 30 / frames_a_second)

  // That's thirty frames, and the test's browser adds one if a wait ends between two.
  expect -155.0 <= turn_between(from, drawn_bearing(tab)).round() <= -150.0
}

test "starting again starts the swing from the south, and hears a press at once" {
  tab = in_the_marsh(1)
  wait(2600ms)
  expect headline(tab) == "Sunk!"
  tab.click("Start again")
  expect drawn_bearing(tab).is_near(180.0, 0.5)
  tab.press("space")
  expect tally(tab)[0] == "1"
}

test "starting again, even from a marsh, leaves nothing of the last round" {
  set_time_limit(120s)
  tab = open_country(1)
  (first_screen, home) = (tab.screen(), planted_heel(tab))
  tab.press("h")
  play(tab, [140, 265, 280, 100])
  expect headline(tab) == "Marsh!" and tally(tab) == ["4", "14", "1/7"]

  tab.click("Start again")
  wait(5s)
  expect tab.screen() == first_screen and planted_heel(tab) == home
  expect tab.count(css(".print")) == 1 and tab.count(css(".hint")) == 0

  // The hint was in the last round, so this one can set a record.
  play(tab, par_bearings)
  expect edition(tab) == "No. 1 · your best is 14"
}
