import test_tabs { BrowserTab, role, wait }
import ./player {
  drawn_bearing, free_heel, headline, open_country, step_at, switch_speed, tally, turn_between,
}

with test_tabs

test "the help stops the swing and the marsh, and they go on from where they were" {
  tab = open_country(1)
  step_at(tab, 265)
  wait(1s)
  tab.press("p")
  stopped_at = free_heel(tab)
  wait(1m)
  tab.press("space")
  expect tab.is_visible(role(:dialog)) and free_heel(tab) == stopped_at and tally(tab)[0] == "1"

  tab.press("escape")
  wait(1s)
  expect not tab.is_visible(role(:dialog)) and headline(tab) == "Marsh!"
  wait(1s)
  expect headline(tab) == "Sunk!"
}

test "the help gives the marsh's time and the routes' leeway" {
  tab = open_country(1)
  tab.press("p")
  expect tab.has_text(role(:dialog), "Sinks in 2.5 seconds")
  expect tab.has_text(role(:dialog), "if each press is 50 ms early or late")
}

test "the help's times double as soon as half speed is ticked, and halve when it's unticked" {
  tab = open_country(1)
  tab.press("p")
  for (seconds, ms) in [("5", "100"), ("2.5", "50")] {
    tab.click("Play at half speed")
    expect tab.has_text(role(:dialog), "Sinks in {seconds} seconds")
    expect tab.has_text(role(:dialog), "if each press is {ms} ms early or late")
  }
}

// Every time that the help gives, in milliseconds.
fn times_given(tab: BrowserTab) -> List<F64> {
  words = tab.texts(role(:dialog)).join(" ").words().list()
  var times = List<F64>()
  for i in 1..words.size {
    number = words[i - 1].to_float() else continue
    if words[i].starts_with("second") { times.push(1000.0 * number) }
    if words[i].starts_with("ms") { times.push(number) }
  }

  times
}

test "at either speed, every time in the help is what a player would measure" {
  tab = open_country(1)
  step_at(tab, 265)
  tab.press("p")
  if each(false, true) { tab.click("Play at half speed") }
  [sinking, leeway] = times_given(tab) else panic("the help has a time that isn't measured here")
  tab.press("escape")

  // A route allows five degrees, so twenty leeways are a hundred.
  from = drawn_bearing(tab)
  wait(Duration.from_ms((20.0 * leeway).to_int_clamped()))
  expect turn_between(from, drawn_bearing(tab)).abs().is_near(100.0, 4.0)

  wait(Duration.from_ms((sinking - 20.0 * leeway).to_int_clamped()) - 50ms)
  expect headline(tab) == "Marsh!"
  wait(100ms)
  expect headline(tab) == "Sunk!"
}

test "half speed slows the swing and the sinking alike, and is remembered" {
  tab = open_country(1)
  step_at(tab, 265)
  switch_speed(tab)
  wait(4800ms)
  expect headline(tab) == "Marsh!"
  wait(400ms)
  expect headline(tab) == "Sunk!"

  tab.reload()
  wait(100ms)
  from = drawn_bearing(tab)
  wait(2s)
  expect turn_between(from, drawn_bearing(tab)).is_near(50.0, 2.0)
}

test "Space ticks half speed while the help is open, and takes no stride" {
  tab = open_country(1)
  tab.press("p")
  tab.press_in("Play at half speed", "space")
  expect tab.is_checked("Play at half speed") and tally(tab)[0] == "0"

  // Nor does the Space that closes the help.
  tab.press_in("Back to the map", "space")
  expect not tab.is_visible(role(:dialog)) and tally(tab)[0] == "0"
}

test "the help explains all three kinds of terms" {
  tab = open_country(1)
  tab.press("p")
  for words in ["One boot only.", "Express.", "with a fine of 3", "Awaits a reply."] {
    expect tab.has_text(role(:dialog), words)
  }
}

test "the help says which letter the page chooses" {
  tab = open_country(1)
  tab.press("p")
  expect tab.has_text(role(:dialog), "chooses the express until it's delivered or late")
  expect tab.has_text(role(:dialog), "and after that the nearest letter")
  expect tab.has_text(role(:dialog), "While the way is shown, the chosen letter stays chosen")
}

test "the help tells of the signpost, and the button that shows the whole map" {
  tab = open_country(1)
  tab.press("p")
  expect tab.has_text(role(:dialog), "a red arrow names it and points the way")
  expect tab.has_text(role(:dialog), "in the map's corner will show the whole map")
}

test "the way back to the map is in sight, even if the help has to scroll" {
  tab = open_country(1)
  tab.press("p")
  for (width, height) in [(1280, 800), (360, 640), (780, 360)] {
    tab.resize(width, height)
    wait(500ms)
    (button, frame) = (tab.bounding_box("Back to the map"), tab.bounding_box(role(:dialog)))
    expect button.y + button.height <= frame.y + frame.height
  }
}
