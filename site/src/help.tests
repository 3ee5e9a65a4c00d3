import test_tabs { css, role, wait }
import ./player {
  drawn_bearing, free_heel, headline, open_country_one, step_at, switch_speed, tally, turn_between,
}

with test_tabs

test "the help stops the swing and the marsh, and they go on from where they were" {
  tab = open_country_one()
  step_at(tab, 265)
  wait(1s)
  tab.press("p")
  stopped_at = free_heel(tab)
  wait(1m)
  tab.press("space")
  expect tab.is_visible(role(:dialog)) and free_heel(tab) == stopped_at and tally(tab)[0] == "1"

  tab.press("escape")
  wait(1s)
  expect not tab.is_visible(role(:dialog)) and headline(tab) == "Marsh!"
  wait(1s)
  expect headline(tab) == "Sunk!"
}

test "the help gives the marsh's time and the routes' leeway" {
  tab = open_country_one()
  tab.press("p")
  expect tab.has_text(role(:dialog), "Sinks in 2.5 seconds")
  expect tab.has_text(role(:dialog), "if each press is 50 ms early or late")
}

test "the help's times double as soon as half speed is ticked, and halve when it's unticked" {
  tab = open_country_one()
  tab.press("p")
  for (seconds, ms) in [("5", "100"), ("2.5", "50")] {
    tab.click("Play at half speed")
    expect tab.has_text(role(:dialog), "Sinks in {seconds} seconds")
    expect tab.has_text(role(:dialog), "if each press is {ms} ms early or late")
  }
}

test "half speed slows the swing and the sinking alike, and is remembered" {
  tab = open_country_one()
  step_at(tab, 265)
  switch_speed(tab)
  wait(4800ms)
  expect headline(tab) == "Marsh!"
  wait(400ms)
  expect headline(tab) == "Sunk!"

  tab.reload()
  wait(100ms)
  from = drawn_bearing(tab)
  wait(2s)
  expect turn_between(from, drawn_bearing(tab)).is_near(50.0, 2.0)
}

test "Space ticks half speed while the help is open, and takes no stride" {
  tab = open_country_one()
  tab.press("p")
  tab.press_in("Play at half speed", "space")
  expect tab.is_checked("Play at half speed") and tally(tab)[0] == "0"

  // Nor does the Space that closes the help.
  tab.press_in("Back to the map", "space")
  expect not tab.is_visible(role(:dialog)) and tally(tab)[0] == "0"
}
