// The page as a whole, on screens of many sizes. layouts.css says which layouts there are.
import test_tabs { BoundingBox, css, wait }
import ./player { headline, is_inside, open_country, step_at, tally }

with test_tabs

// test/screens.mjs tries larger fonts, which a page test can't set.
test "a small screen has 200 px of map, and scrolls to its buttons, but not for a stride" {
  set_time_limit(240s)
  tab = open_country(1, bag: each(:ordinary, :special))
  tab.set_reduced_motion(true)
  for (width, height) in [(240, 427), (288, 448), (320, 454)] {
    tab.resize(width, height)
    tab.click("Start again")
    expect tab.bounding_box(css(".stage")).height >= 200.0
    for name in tab.texts(css("button:not(.fit)")) { tab.hover(css("button", text: name)) }
    expect tally(tab)[0] == "0" and not tab.overflows_horizontally(css("html"))

    // The second stride delivers, so the page chooses another letter.
    tab.scroll_by(css(".message"), 0.0, 1000.0)
    stage = tab.bounding_box(css(".stage"))
    for bearing in [276, 300] {
      expect is_inside(tab.bounding_box(css(".orbit")), stage)
      step_at(tab, bearing)
      wait(500ms)
      expect tab.bounding_box(css(".stage")) == stage
    }
  }
}

test "a narrow window shows the whole message and the whole button" {
  tab = open_country(1)
  tab.resize(600, 500)
  screen = BoundingBox { x: 0.0, y: 0.0, width: 600.0, height: 500.0 }
  expect is_inside(tab.bounding_box(css(".stride")), screen)
  message = tab.bounding_box(css(".dispatch [role=status]"))
  expect is_inside(tab.bounding_box(css(".dispatch [role=status] span")), message)
}

// The sizes are those of real screens, and those on each side of where the layout changes.
test "at any size, the message, the buttons' words and the boot's circle are shown whole" {
  set_time_limit(120s)
  tab = open_country(1, bag: each(:ordinary, :special))
  tab.set_reduced_motion(true)
  var cut_off = List<Text>()
  for width in [320, 375, 568, 600, 683, 832, 833, 1024, 1280] {
    for height in [320, 480, 481, 650, 900] {
      if width < 568 and height < 480 { continue }
      tab.resize(width, height)

      // The page may be taller than the window only once the map is down to its least.
      may_scroll = tab.bounding_box(css(".stage")).height == 200.0
      foot = if may_scroll { tab.bounding_box(css("main")).height } else { F64(height) }
      screen = BoundingBox { x: 0.0, y: 0.0, width: F64(width), height: foot }
      for (part, frame) in [
        (".dispatch [role=status] span", ".dispatch [role=status]"),
        (".dispatch button", ".dispatch"),
        (".toolbar span", ".toolbar"),
        (".orbit", ".stage"),
      ] {
        room = tab.bounding_box(css(frame))
        boxes = tab.bounding_boxes(css(part))
        if boxes.is_empty()
            or not boxes.all(box => is_inside(box, room) and is_inside(box, screen)) {
          cut_off.push("{part} at {width} by {height}")
        }
      }
    }
  }

  expect cut_off.join(", ") == ""
}

test "a message of several lines neither moves the map nor hides part of it for good" {
  tab = open_country(1)
  tab.resize(1280, 800)
  expect not tab.is_visible("Show the whole map")
  tab.resize(1060, 610)
  expect tab.is_visible("Show the whole map")

  stage = tab.bounding_box(css(".stage"))
  step_at(tab, 265)
  expect headline(tab) == "Marsh!" and tab.bounding_box(css(".stage")) == stage
}
