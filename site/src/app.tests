import test_tabs { BrowserTab, css, open_blank_tab, wait }
import ./player {
  drawn_bearing, free_heel, headline, leagues_between, open_country, planted_heel, play,
  play_to_the_report, short_bearings, step_at, switch_speed, tally, turn_between, wait_for_bearing,
}

with test_tabs

fn strides_drawn(tab: BrowserTab) -> Int { tab.count(css(".print")) - 1 }

fn degrees_swung_in_a_second(tab: BrowserTab) -> F64 {
  from = drawn_bearing(tab)
  wait(1s)
  turn_between(from, drawn_bearing(tab))
}

test "the boot lands where it was drawn, seven leagues off, and the other takes its turn" {
  set_time_limit(120s)
  tab = open_country(1)
  for (bearing, foot) in [(40, "left"), (200, "right"), (20, "left")] {
    wait_for_bearing(tab, bearing)
    (from, to) = (planted_heel(tab), free_heel(tab))
    expect leagues_between(from, to).is_near(7.0, 0.01)
    tab.click("Put the {foot} boot down")
    expect planted_heel(tab) == to and free_heel(tab) == from
  }

  expect strides_drawn(tab) == 3
}

test "the swing is half as fast on a hilltop, and each boot goes its own way round" {
  tab = open_country(1)
  wait(100ms)
  expect degrees_swung_in_a_second(tab).is_near(50.0, 2.0)
  step_at(tab, 40)
  expect headline(tab) == "Firm ground."
  expect degrees_swung_in_a_second(tab).is_near(-100.0, 3.0)
}

test "a lake refuses the boot, which swings on from there" {
  tab = open_country(1)
  home = planted_heel(tab)
  step_at(tab, 140)
  expect headline(tab) == "Splash!"
  expect planted_heel(tab) == home and strides_drawn(tab) == 0
  expect tab.is_visible("Put the left boot down") and drawn_bearing(tab).is_near(140.0, 2.0)
}

test "a boot that lingers in a marsh sinks, and the courier goes back" {
  set_time_limit(120s)
  tab = open_country(1)
  home = planted_heel(tab)
  step_at(tab, 265)
  wait(2400ms)
  expect headline(tab) == "Marsh!" and tab.count(css(".mire")) == 1
  wait(200ms)
  expect tab.is_visible("You scrambled back to firm ground, which took 1 stride.")
  expect planted_heel(tab) == home and tab.count(css(".mire")) == 0

  // The press that came just too late isn't taken as a new stride.
  tab.press("space")
  wait(10s)
  expect strides_drawn(tab) == 2 and tab.is_visible("Put the left boot down")
}

test "a quick foot crosses a marsh" {
  tab = open_country(1)
  play(tab, [265, 280])
  wait(5s)
  expect headline(tab) == "Delivered to Much Puddlethorpe." and strides_drawn(tab) == 2
}

test "nobody sinks while the tab is hidden" {
  tab = open_country(1)
  step_at(tab, 265)
  tab.hide()
  wait(1m)
  tab.show()
  wait(1s)
  expect headline(tab) == "Marsh!"
}

test "a double press, a held key and a right click take no extra stride" {
  tab = open_country(1)
  wait_for_bearing(tab, 40)
  tab.key_down("space")
  wait(1s)
  tab.key_repeat("space")
  tab.key_up("space")
  tab.right_click(css(".stage"))
  expect strides_drawn(tab) == 1
  tab.double_click(css(".stage"))
  expect strides_drawn(tab) == 2
}

test "the button takes one stride, however long it's held and whichever key presses it" {
  tab = open_country(1)
  wait_for_bearing(tab, 40)
  tab.hover(css(".stride"))
  tab.pointer_down()
  expect strides_drawn(tab) == 1
  wait(300ms)
  tab.pointer_up()
  expect strides_drawn(tab) == 1

  for i, key in ["enter", "space"] {
    wait_for_bearing(tab, if i == 0 { 200 } else { 20 })
    tab.focus(css(".stride"))
    tab.key_down(key)
    wait(300ms)
    tab.key_repeat(key)
    tab.key_up(key)
    expect strides_drawn(tab) == 2 + i
  }
}

test "a finger on the map takes one stride" {
  tab = open_blank_tab()
  tab.add_touch_screen()
  tab.visit("/?country=1")
  wait_for_bearing(tab, 40)
  tab.tap(css(".stage"))
  expect strides_drawn(tab) == 1
}

test "a double tap on the way back to the map takes no stride, but a later tap or a key does" {
  set_time_limit(120s)
  tab = open_blank_tab()
  tab.add_touch_screen()
  tab.resize(360, 640)
  tab.visit("/?country=1")
  tab.tap("How to play")
  tab.tap("Back to the map")
  wait(200ms)
  tab.tap(css(".stride"))
  expect tally(tab)[0] == "0"
  wait(1s)
  tab.tap(css(".stage"))
  expect tally(tab)[0] == "1"

  tab.tap("How to play")
  tab.tap("Back to the map")
  wait(200ms)
  tab.press("space")
  expect tally(tab)[0] == "2"
}

test "a double click on Another country starts the new round at no strides" {
  set_time_limit(180s)
  tab = open_country(1)
  play_to_the_report(tab, short_bearings)
  tab.hover("Another country")
  for _ in 0..2 {
    tab.pointer_down()
    tab.pointer_up()
    wait(200ms)
  }

  expect tally(tab)[0] == "0"
}

// Opens country 1 at the report of a round that was kept.
fn open_report(tab: BrowserTab) {
  moves = short_bearings.map(bearing => "\{\"press\":{bearing}}").join(",")
  kept = `{"moves":[` + moves + `],"target":null,"was_hinted":false}`
  tab.store(:local, "seven-leagues.round.1", kept)
  tab.store(:local, "seven-leagues.round.1-special", none)
  tab.visit("/?country=1")
}

fn expect_no_stride_for_400_ms(tab: BrowserTab) {
  score = tally(tab)[0]
  for pause in [0ms, 390ms] {
    wait(pause)
    for target in [".stage", ".stride"] { tab.click(css(target)) }
    expect tally(tab)[0] == score
  }

  wait(20ms)
  tab.click(css(".stage"))
  expect tally(tab)[0] != score
}

test "whichever button leaves the report, a click takes no stride for the next 400 ms" {
  set_time_limit(480s)
  tab = open_country(1)
  open_report(tab)
  var exits = 0
  for button in tab.texts(css(":is(.actions, .summary, .toolbar) > button:enabled")) {
    tab.click(button)
    if tab.count(css("dialog")) == 1 { tab.press("escape") }
    if tab.count(css(".stage")) == 0 { continue }
    expect_no_stride_for_400_ms(tab)
    exits += 1
    open_report(tab)
  }

  expect exits == 6
  tab.press_in("Start again", "enter")
  tab.click(css(".stage"))
  expect tally(tab)[0] == "1"
}

test "at either speed, a click that closes the help holds off clicks for 400 ms, but never a key" {
  set_time_limit(180s)
  tab = open_country(1)
  if each(false, true) { switch_speed(tab) }
  for is_outside in [false, true] {
    tab.press("p")
    if is_outside { tab.point_at(css("dialog"), 750.0, 99.0) } else { tab.hover("Back to the map") }
    tab.pointer_down()
    tab.pointer_up()
    expect_no_stride_for_400_ms(tab)
    tab.click("Start again")
  }

  for key in ["escape", "enter", "space"] {
    tab.click("How to play")
    tab.press_in("Back to the map", key)
    tab.click(css(".stage"))
    expect tally(tab)[0] == "1"
    tab.click("Start again")
  }

  tab.press("p")
  tab.click("Back to the map")
  tab.press_in(css(".stride"), "enter")
  expect tally(tab)[0] == "1"
}

test "no run of clicks, keys and reloads makes the page panic" {
  set_time_limit(120s)
  tab = open_country(1)
  tab.run_random_steps(40)
  expect tab.count(css(".village")) == 7
}
