import test_tabs { BrowserTab, css, open_blank_tab, wait }
import ./player {
  choose_letter, chosen, headline, leagues_between, line, open_country, planted_heel, play, spot_of,
  step_at, tally, terms_shown,
}
import ./rules/bag { BagKind }

with test_tabs

test "each letter gives its village's distance on the map" {
  tab = open_country(1)
  expect tab.texts(css(".whereabouts"))[..2] == ["3.9 leagues", "18.1 leagues"]

  step_at(tab, 40)
  shown = tab.texts(css(".whereabouts"))
  expect shown.size == 7
  for i, name in tab.texts(css(".letter b")) {
    leagues = leagues_between(planted_heel(tab), spot_of(tab, css(".village", text: name)))
    expect (shown[i].cut(' ').0.to_float() else -1.0).is_near(leagues, 0.06)
  }
}

test "the tally counts strides, splashes and the way back from a marsh" {
  tab = open_country(1)
  expect tally(tab) == ["0", "14", "0/7"]
  step_at(tab, 140)
  expect tally(tab) == ["1", "14", "0/7"]
  step_at(tab, 265)
  wait(3s)
  expect tally(tab) == ["3", "14", "0/7"]
}

test "Space still strides after the letter that has the focus is delivered" {
  tab = open_country(1)
  choose_letter(tab, "Much Puddlethorpe")
  play(tab, [265, 280, 270])
  expect tally(tab) == ["3", "14", "1/7"]

  // Nor can that letter be chosen again.
  tab.press("enter")
  expect chosen(tab) == "Less Puddlethorpe"
}

test "the bag doesn't scroll sideways in a window of 800 by 390" {
  tab = open_country(1)
  tab.resize(800, 390)
  expect not tab.overflows_horizontally(css(".mailbag"))
}

// Country 24 has Queen's Thistlethorpe, and no name is longer.
test "at any size, a letter's words fit it, and only a row of letters scrolls sideways" {
  set_time_limit(120s)
  (number, kind) = each((1, BagKind.ordinary), (24, BagKind.ordinary), (24, BagKind.special))
  tab = open_country(number, bag: kind)
  var too_wide = List<Text>()
  for width in [320, 568, 800, 832, 833, 1280] {
    for height in [320, 390, 480, 481, 900] {
      tab.resize(width, height)
      letters = tab.bounding_boxes(css(".letter"))
      is_row = letters[0].y == letters[1].y
      for part in [".mailbag", ".letter", ".letter > *"] {
        if is_row and part == ".mailbag" { continue }
        if tab.overflows_horizontally(css(part)) { too_wide.push("{part} at {width} by {height}") }
      }
    }
  }

  expect too_wide.join(", ") == ""
}

test "the special bag shows its terms, and an early visit to the post office delivers nothing" {
  set_time_limit(120s)
  tab = open_country(1, bag: :special)
  expect tally(tab) == ["0", "18", "0/8"]
  expect terms_shown(tab) == [
    "Left boot only",
    "Express, due by 4 (4 strides left)",
    "Awaits a reply",
    "Right boot only",
    "Takes the reply, later",
  ]
  names = tab.texts(css(".letter:has(strong) b"))
  expect names == [
    "Short Ganderby",
    "Queen's Bramblestow",
    "Little Kettleford",
    "Much Puddlethorpe",
    "Post Office",
  ]
  for i, name in names {
    expect spot_of(tab, css(":nth-child({i + 1} of .terms)"))
      == spot_of(tab, css(".village, .post-office", text: name))
  }

  home = planted_heel(tab)
  play(tab, [40, 220])
  expect leagues_between(planted_heel(tab), home) < 0.5 and tally(tab) == ["2", "18", "0/8"]
  for left in ["2 strides left", "1 stride left", "late"] {
    expect terms_shown(tab)[1] == "Express, due by 4 ({left})"
    step_at(tab, 140)
  }

  tab.click("Special bag")
  expect terms_shown(tab).is_empty()
}

test "a phone shows the terms too" {
  set_time_limit(120s)
  tab = open_country(1, bag: :special)
  for (width, height) in [(360, 640), (780, 360)] {
    tab.resize(width, height)
    boxes = tab.bounding_boxes(css(".letter strong, .terms"))
    expect boxes.size == 10 and boxes.all(box => box.width > 40.0)
  }
}

test "a country with no verified way to its post office has no reply" {
  set_time_limit(120s)
  tab = open_country(1407, bag: :special)
  expect tally(tab)[2] == "0/7" and terms_shown(tab).size == 3
}

fn is_chosen_in_sight(tab: BrowserTab) -> Bool {
  wait(500ms)
  letter = tab.bounding_box(css(".letter[aria-pressed=true]"))
  row = tab.bounding_box(css(".mailbag"))
  row.x <= letter.x and letter.x + letter.width <= row.x + row.width
}

test "on a phone, the special bag opens with the express chosen, in sight, and named in the line" {
  set_time_limit(180s)
  tab = open_blank_tab()
  tab.resize(390, 800)
  tab.visit("/?country=1&bag=special")
  expect chosen(tab) == "Queen's Bramblestow" and is_chosen_in_sight(tab)
  expect headline(tab)
    == "Eight letters to deliver, seven leagues at a stride. The express for Queen's Bramblestow is due by 4."
  expect line(tab).contains("Press Space or tap the map")

  tab.click("Special bag")
  expect chosen(tab) == "Short Ganderby" and is_chosen_in_sight(tab)
  expect headline(tab) == "Seven letters to deliver, seven leagues at a stride."
}

test "the express comes into sight even if the last round's chosen letter had the same place" {
  set_time_limit(180s)
  tab = open_country(1)
  tab.resize(390, 800)
  choose_letter(tab, "Queen's Bramblestow")
  for button in ["Special bag", "New country", "Start again"] {
    tab.scroll_by(css(".mailbag"), 2000.0, 0.0)
    expect not is_chosen_in_sight(tab)
    tab.click(button)
    expect (button, is_chosen_in_sight(tab)) == (button, true)
  }
}
