import test_tabs { BrowserTab, css, open_blank_tab, wait }
import ./player {
  open_country, ordinary_key, play_to_the_report, short_bearings, special_key, store_round,
  strides_drawn, switch_speed, tally, wait_for_bearing,
}

with test_tabs

test "a double press, a held key and a right click take no extra stride" {
  tab = open_country(1)
  wait_for_bearing(tab, 40)
  tab.key_down("space")
  wait(1s)
  tab.key_repeat("space")
  tab.key_up("space")
  tab.right_click(css(".stage"))
  expect strides_drawn(tab) == 1
  tab.double_click(css(".stage"))
  expect strides_drawn(tab) == 2
}

test "the button takes one stride, however long it's held and whichever key presses it" {
  tab = open_country(1)
  wait_for_bearing(tab, 40)
  tab.hover(css(".stride"))
  tab.pointer_down()
  expect strides_drawn(tab) == 1
  wait(300ms)
  tab.pointer_up()
  expect strides_drawn(tab) == 1

  for i, key in ["enter", "space"] {
    wait_for_bearing(tab, if i == 0 { 200 } else { 20 })
    tab.focus(css(".stride"))
    tab.key_down(key)
    wait(300ms)
    tab.key_repeat(key)
    tab.key_up(key)
    expect strides_drawn(tab) == 2 + i
  }
}

test "a finger on the map takes one stride" {
  tab = open_blank_tab()
  tab.add_touch_screen()
  tab.visit("/?country=1")
  wait_for_bearing(tab, 40)
  tab.tap(css(".stage"))
  expect strides_drawn(tab) == 1
}

test "a double tap on the way back to the map takes no stride, but a later tap or a key does" {
  set_time_limit(120s)
  tab = open_blank_tab()
  tab.add_touch_screen()
  tab.resize(360, 640)
  tab.visit("/?country=1")
  tab.tap("How to play")
  tab.tap("Back to the map")
  wait(200ms)
  tab.tap(css(".stride"))
  expect tally(tab)[0] == "0"
  wait(1s)
  tab.tap(css(".stage"))
  expect tally(tab)[0] == "1"

  tab.tap("How to play")
  tab.tap("Back to the map")
  wait(200ms)
  tab.press("space")
  expect tally(tab)[0] == "2"
}

test "a double click on Another country starts the new round at no strides" {
  set_time_limit(180s)
  tab = open_country(1)
  play_to_the_report(tab, short_bearings)
  tab.hover("Another country")
  for _ in 0..2 {
    tab.pointer_down()
    tab.pointer_up()
    wait(200ms)
  }

  expect tally(tab)[0] == "0"
}

// Opens country 1 at the report of a round that was kept.
fn open_report(tab: BrowserTab) {
  store_round(tab, ordinary_key, short_bearings, none)
  tab.store(:local, special_key, none)
  tab.visit("/?country=1")
}

fn expect_no_stride_for_400_ms(tab: BrowserTab) {
  score = tally(tab)[0]
  for pause in [0ms, 390ms] {
    wait(pause)
    for target in [".stage", ".stride"] { tab.click(css(target)) }
    expect tally(tab)[0] == score
  }

  wait(20ms)
  tab.click(css(".stage"))
  expect tally(tab)[0] != score
}

test "whichever button leaves the report, a click takes no stride for the next 400 ms" {
  set_time_limit(480s)
  tab = open_country(1)
  open_report(tab)
  var exits = 0
  for button in tab.texts(css(":is(.actions, .summary, .toolbar) > button:enabled")) {
    tab.click(button)
    if tab.count(css("dialog")) == 1 { tab.press("escape") }
    if tab.count(css(".stage")) == 0 { continue }
    expect_no_stride_for_400_ms(tab)
    exits += 1
    open_report(tab)
  }

  expect exits == 6
  tab.press_in("Start again", "enter")
  tab.click(css(".stage"))
  expect tally(tab)[0] == "1"
}

test "at either speed, a click that closes the help holds off clicks for 400 ms, but never a key" {
  set_time_limit(180s)
  tab = open_country(1)
  if each(false, true) { switch_speed(tab) }
  for is_outside in [false, true] {
    tab.press("p")
    if is_outside { tab.point_at(css("dialog"), 750.0, 99.0) } else { tab.hover("Back to the map") }
    tab.pointer_down()
    tab.pointer_up()
    expect_no_stride_for_400_ms(tab)
    tab.click("Start again")
  }

  for key in ["escape", "enter", "space"] {
    tab.click("How to play")
    tab.press_in("Back to the map", key)
    tab.click(css(".stage"))
    expect tally(tab)[0] == "1"
    tab.click("Start again")
  }

  tab.press("p")
  tab.click("Back to the map")
  tab.press_in(css(".stride"), "enter")
  expect tally(tab)[0] == "1"
}
