// The way, as the page shows it and a player follows it.
import test_tabs { BrowserTab, css, wait }
import ./player {
  arc_ends, bearing_of, choose_letter, chosen, drawn_bearing, edition, follow_hint, headline,
  hinted_aim, leagues_between, open_country, planted_heel, play, short_bearings, spot_of, step_at,
  tally, turn_between, wait_for_bearing,
}
import ./rules/country { generate }

with test_tabs

// README.md has a newcomer deliver this letter.
test "the way that is shown leads to the chosen village, for a player who is early or late" {
  tab = open_country(1)
  expect tab.count(css(".hint")) == 0
  tab.click("Show the way")
  expect tab.is_visible("Press in the green wedge. This way takes about 2 strides.")
  expect tab.count(css(".hint circle")) == 2

  off_by = each(-4, 4)
  follow_hint(tab, off_by: off_by)
  expect headline(tab) == "A hilltop."
  follow_hint(tab, off_by: off_by)
  expect headline(tab) == "Delivered to Short Ganderby."
  tab.press("h")
  expect tab.count(css(".hint")) == 0
}

test "the way is to whichever village is chosen, in marks that are a stride apart" {
  tab = open_country(1)
  tab.press("h")
  for name in tab.texts(css(".letter b")) {
    choose_letter(tab, name)
    var from = planted_heel(tab)
    for place in 1..=tab.count(css(".hint circle")) {
      mark = spot_of(tab, css(".hint circle:nth-of-type({place})"))
      expect leagues_between(from, mark).is_near(7.0, 0.01)
      from = mark
    }

    expect leagues_between(from, spot_of(tab, css(".village", text: name))) < 1.5
  }
}

test "the way goes on to the chosen village after passing through another" {
  tab = open_country(11)
  choose_letter(tab, "Long Emberby")
  tab.press("h")
  for _ in 0..2 { follow_hint(tab) }
  expect headline(tab) == "Delivered to Queen's Quillwick."
  for _ in 0..2 { follow_hint(tab) }
  expect headline(tab) == "Delivered to Long Emberby."
}

// Each of these countries has a route from the post office that passes through another village.
test "following the way always ends at the village that was chosen, within the chart's strides" {
  set_time_limit(480s)
  number = each(12, 18, 21)
  tab = open_country(number)
  country = generate(number)
  var deliveries = 0
  for village in country.villages {
    tab.click("Start again")
    choose_letter(tab, village.name)
    tab.press("h")
    for _ in 0..Int(village.chart.advice_at(country.post_office).strides) {
      expect chosen(tab) == village.name
      follow_hint(tab)
      if headline(tab) == "Delivered to {village.name}." { break }
    }

    expect headline(tab) == "Delivered to {village.name}."
    deliveries += tab.count(css(".tick"))
  }

  expect deliveries > country.villages.size
}

test "the green wedge reaches five degrees to each side of the aim" {
  tab = open_country(1)
  tab.press("h")
  aim = bearing_of(tab, spot_of(tab, css(".hint circle:first-of-type")))
  edges = arc_ends(tab, css(".hint path:first-of-type")).map(end => bearing_of(tab, end))
  expect edges.map(edge => turn_between(aim, edge).round()) == [-5.0, 5.0]
}

test "in a marsh, the wedge and the gold arc go once the boot has passed them" {
  tab = open_country(1)
  choose_letter(tab, "Much Puddlethorpe")
  tab.press("h")
  step_at(tab, 265)

  // The boot is over the village after about 1.6 seconds, and sinks before it comes round again.
  wait(1600ms)
  expect tab.count(css(".hint")) == 1 and tab.count(css(".orbit .delivery")) == 1
  wait(300ms)
  expect tab.count(css(".hint")) == 0 and tab.count(css(".orbit .delivery")) == 0
  expect tab.is_visible("Step again before the boot sinks.")
}

test "the way delivers by the proper boot, from a village that the wrong one is standing in" {
  set_time_limit(120s)
  tab = open_country(1, bag: :special)
  play(tab, [20, 230])
  choose_letter(tab, "Short Ganderby")
  tab.click("Show the way")
  expect headline(tab) == "Short Ganderby wants the left boot."
  var strides = 0
  while headline(tab) != "Delivered to Short Ganderby." and strides < 12 {
    follow_hint(tab)
    strides += 1
  }

  expect 3 <= strides < 12 and strides % 2 == 1 and tab.is_visible("Put the right boot down")
}

// Presses 50 ms after the boot comes to the middle of the wedge.
fn follow_hint_late(tab: BrowserTab) {
  aim = hinted_aim(tab)
  wait_for_bearing(tab, aim + if tab.is_visible("Put the left boot down") { -4 } else { 4 })
  while turn_between(drawn_bearing(tab), F64(aim)).abs() > 0.5 { wait(5ms) }
  wait(50ms)
  tab.press("space")
}

// Shows the way, and follows it to the end of the round. Returns the headline after each press.
fn follow_the_way_late(tab: BrowserTab) -> List<Text> {
  tab.set_frame_rate(100)
  tab.click("Show the way")
  var headlines = List<Text>()
  while tab.count(css(".hint")) == 1 and headlines.size < 40 {
    follow_hint_late(tab)
    headlines.push(headline(tab))
  }

  headlines
}

test "a player who is always 50 ms late follows the way through the special bag with no fine" {
  set_time_limit(480s)
  tab = open_country(1, bag: :special)
  headlines = follow_the_way_late(tab)
  expect headlines[..4].has("Delivered to Queen's Bramblestow.")
  expect headlines.has("Delivered to Little Kettleford. There's a reply for the post office.")
  expect headlines.has("Delivered to the post office.")
  expect tally(tab) == ["{headlines.size}", "18", "8/8"] and edition(tab) == "No. 1 · special bag"

  tab.set_frame_rate(60)
  tab.click("Special bag")
  expect tally(tab) == ["0", "14", "0/7"]
  play(tab, short_bearings)
  expect edition(tab) == "No. 1 · your best is 12"
}

test "the way that the special bag opens with brings no fine in other countries either" {
  set_time_limit(480s)
  (number, express, letters) =
    each((2, "New Cobbleford", 8), (3, "Little Otterham", 8), (1407, "Short Rookstow", 7))
  tab = open_country(number, bag: :special)
  expect chosen(tab) == express
  presses = follow_the_way_late(tab).size
  expect tally(tab)[0] == "{presses}" and tally(tab)[2] == "{letters}/{letters}"
}
