import random
import test_tabs { BoundingBox, BrowserTab, css, wait }
import ./player {
  arc_ends, bearing_of, choose_letter, chosen, drawn_bearing, free_heel, headline, is_inside,
  leagues_between, line, open_country, planted_heel, play, spot_of, step_at, tally, turn_between,
  wait_for_bearing,
}
import ./drawing/outline { outline }
import ./rules/country { generate }
import ./rules/bag { BagKind }

with test_tabs

test "each village is drawn at its address, under its own name" {
  tab = open_country(1)
  villages = generate(1).villages
  expect tab.texts(css(".village")) == villages.map(village => village.name)
  for village in villages {
    transform = tab.attribute(css(".village", text: village.name), "transform")
    expect transform == paper.spot(village.address()).translation()
  }
}

test "each kind of ground is drawn from its own layer, and a village at its true size" {
  tab = open_country(1)
  terrain = generate(1).terrain
  expect tab.attribute(css(".land"), "d") == outline(terrain.water, :uncovered)
  expect tab.attribute(css(".marshes"), "d") == outline(terrain.marsh, :above(0))
  expect tab.attribute(css(".hills"), "d") == outline(terrain.hills, :above(0))
  expect tab.count(css(".village > circle[r='30']")) == 7
  expect tab.count(css(".stepping-ring circle[r='140']")) == 2
}

test "a stride leaves a print in its boot's color, and the circle turns gold over a village" {
  tab = open_country(1)
  expect tab.count(css(".orbit .delivery")) == 0
  step_at(tab, 24)
  print = css(".print:last-of-type")
  expect spot_of(tab, print) == planted_heel(tab) and tab.attribute(print, "fill") == "#b5342a"

  // Little Kettleford is to the north-east, and Short Ganderby to the south-west.
  ends = arc_ends(tab, css(".orbit > :nth-child(1 of .delivery)"))
  village = spot_of(tab, css(".village", text: "Little Kettleford"))
  expect tab.count(css(".orbit .delivery")) == 2
  expect ends.all(end => leagues_between(end, village).is_near(1.5, 0.15))
}

// What the boot's circle shows at each bearing.
fn drawn_circle(tab: BrowserTab) -> List<Text> {
  var drawn = List<Text>()
  for place in 1..=tab.count(css(".orbit > path[class]")) {
    arc = css(".orbit > :nth-child({place} of [class])")
    ends = arc_ends(tab, arc).map(end => bearing_of(tab, end))
    expect ends[0].is_near(F64(drawn.size), 0.1)
    prospect = tab.attribute(arc, "class") else ""
    while F64(drawn.size) < ends[1] { drawn.push(prospect) }
  }

  drawn
}

test "the boot's circle is drawn, degree by degree, as the ground that a heel would find" {
  tab = open_country(1)
  country = generate(1)
  expect drawn_circle(tab) == List.filled_by(360, bearing => {
    ground = country.terrain.ground_at(country.post_office.stepped(bearing))
    Text(if ground.is_firm() { "firm" } else { ground.name })
  })
}

test "at every moment in a marsh, the circle is just what the boot has yet to pass" {
  set_time_limit(120s)
  tab = open_country(1)
  step_at(tab, 265)

  // The right boot swings counterclockwise. It has 250 degrees, of which 15 are in the bounce.
  from = drawn_bearing(tab).round().to_int_clamped()
  while headline(tab) == "Marsh!" {
    swung = (from - drawn_bearing(tab).round().to_int_clamped()).floor_mod(360)
    is_offered = drawn_circle(tab).map(prospect => prospect != "out_of_reach")
    expect is_offered
      == List.filled_by(360, bearing => { max(swung, 15) <= (from - bearing).floor_mod(360) < 250 })

    wait(100ms)
  }

  expect headline(tab) == "Sunk!" and not drawn_circle(tab).has("out_of_reach")
}

test "a splash is shown where the heel was" {
  tab = open_country(1)
  wait_for_bearing(tab, 140)
  heel = free_heel(tab)
  tab.press("space")
  expect spot_of(tab, css(".ripples.splash")) == heel
}

test "the ring round a sinking boot runs out as its time does" {
  tab = open_country(1)
  step_at(tab, 265)
  for degrees_gone in [90.0, 180.0, 270.0] {
    wait(625ms)
    start = arc_ends(tab, css(".mire path"))[0]
    expect bearing_of(tab, planted_heel(tab) + start).is_near(degrees_gone, 3.0)
  }
}

test "on a phone, the map follows the courier, and can be shown whole without taking a stride" {
  set_time_limit(120s)
  (width, height) = each((360, 640), (780, 360))
  tab = open_country(1)
  tab.set_reduced_motion(true)
  tab.resize(width, height)
  play(tab, [290, 290])

  screen = BoundingBox { x: 0.0, y: 0.0, width: F64(width), height: F64(height) }
  stage = tab.bounding_box(css(".stage"))
  expect is_inside(tab.bounding_box(css(".orbit")), stage)
  expect is_inside(tab.bounding_box(css(".stride")), screen)
  expect not tab.overflows_horizontally(css("html"))

  expect not tab.bounding_boxes(css(".village")).all(village => is_inside(village, stage))
  wait(500ms)
  tab.click("Show the whole map")
  expect tab.bounding_boxes(css(".village")).all(village => is_inside(village, stage))
  expect tally(tab)[0] == "2"
}

test "a map that follows the courier holds the whole circle, even on the coast" {
  set_time_limit(240s)
  tab = open_country(1)
  tab.set_reduced_motion(true)
  tab.resize(390, 750)
  for walk in [[180], [40, 100, 90], [276, 300, 270, 270], [24, 0, 330]] {
    tab.click("Start again")
    play(tab, walk)
    expect is_inside(tab.bounding_box(css(".orbit")), tab.bounding_box(css(".stage")))
  }
}

test "the wrong boot delivers nothing, and the line, the circle and the ring all say so" {
  set_time_limit(120s)
  tab = open_country(1, bag: :special)
  choose_letter(tab, "Short Ganderby")
  expect tab.texts(css(".stepping-ring text")) == List.filled(3, Text("right boot here"))
  expect line(tab).contains("Land the right boot on the dashed ring, and the left delivers.")

  // Little Kettleford would take the right boot from here, and Short Ganderby wouldn't.
  step_at(tab, 20)
  expect drawn_circle(tab)[230] == "firm" and tab.count(css(".orbit .delivery")) == 1
  step_at(tab, 230)
  village = spot_of(tab, css(".village", text: "Short Ganderby"))
  expect headline(tab) == "Short Ganderby wants the left boot."
  for _ in 0..2 {
    expect leagues_between(planted_heel(tab), village) < 1.5 and tally(tab) == ["2", "18", "0/8"]
    expect line(tab).contains("Short Ganderby wants the left boot.")
    tab.reload()
  }

  play(tab, [0, 120])
  expect drawn_circle(tab)[240] == "delivery"
  step_at(tab, 240)
  expect headline(tab) == "Delivered to Short Ganderby." and tally(tab) == ["5", "18", "1/8"]

  choose_letter(tab, "Much Puddlethorpe")
  expect tab.texts(css(".stepping-ring text"))[0] == "left boot here"
  choose_letter(tab, "Little Kettleford")
  expect tab.count(css(".stepping-ring text")) == 0
}

// The name on the signpost, if there is one.
fn signposted(tab: BrowserTab) -> Text { tab.texts(css(".signpost")).join(" and ") }

// The arrow's transform reads "rotate(DEGREES)".
fn signposted_bearing(tab: BrowserTab) -> F64 {
  transform = tab.attribute(css(".signpost path"), "transform") else ""
  transform.replace("rotate(", "").replace(")", "").to_float() else panic("can't read {transform}")
}

test "the map points to the chosen address and names it, just while it's out of sight" {
  set_time_limit(120s)
  tab = open_country(3401, bag: :special)
  tab.resize(390, 750)
  wait(500ms)
  expect signposted(tab) == "Queen's Bramblestow"
  expect turn_between(signposted_bearing(tab), 270.0).abs() < 11.25
  for (button, name) in [
    (css(".letter b", text: "Less Rookford"), ""),
    (css(".letter b", text: "Queen's Bramblestow"), "Queen's Bramblestow"),
    (Text("Show the whole map"), ""),
  ] {
    tab.click(button)
    wait(500ms)
    expect signposted(tab) == name
  }
}

test "the signpost and the line lead to the post office once the reply is chosen" {
  set_time_limit(180s)
  tab = open_country(1, bag: :special)
  tab.resize(360, 640)
  expect tab.texts(css("li:last-child .letter :is(b, .whereabouts)"))
    == ["Post Office", "not written yet"]
  play(tab, [276, 300, 54, 330, 60, 102, 78, 204])
  choose_letter(tab, "Post Office")
  wait(500ms)
  expect signposted(tab) == "Post Office"
  expect turn_between(signposted_bearing(tab), 202.5).abs() < 11.25

  step_at(tab, 192)
  wait(500ms)
  expect signposted(tab) == ""
  expect line(tab).ends_with("From the dashed red ring, the post office is one stride away.")
}

test "a tap on the signpost takes a stride" {
  set_time_limit(120s)
  tab = open_country(21, bag: :special)
  tab.resize(390, 750)
  wait(500ms)
  expect signposted(tab) == "Nether Puddleham"
  expect turn_between(signposted_bearing(tab), 67.5).abs() < 11.25
  (sign, stage) = (middle(tab.bounding_box(css(".signpost span"))), tab.bounding_box(css(".stage")))
  tab.finger_down(css(".stage"), sign.x - stage.x, sign.y - stage.y)
  tab.finger_up()
  expect tally(tab)[0] == "1"
}

fn middle(box: BoundingBox) -> BoundingBox {
  BoundingBox { x: box.x + box.width / 2.0, y: box.y + box.height / 2.0, width: 0.0, height: 0.0 }
}

// This goes by where the browser has put things. Returns whether a signpost was needed.
fn expect_the_address_or_a_signpost(tab: BrowserTab) -> Bool {
  stage = tab.bounding_box(css(".stage"))
  address = middle(tab.bounding_box(css(".stepping-ring > circle:first-child")))
  buttons = if tab.is_visible(css(".fit")) { tab.bounding_boxes(css(".fit")) } else { [] }
  if is_inside(address, stage) and not buttons.any(button => is_inside(address, button)) {
    expect signposted(tab) == ""
    return false
  }

  expect signposted(tab) == chosen(tab)
  parts = tab.bounding_boxes(css(".signpost :is(svg, span)"))
  expect parts.all(part => is_inside(part, stage) and not buttons.any(it => it.overlaps(part)))
  for from in [middle(tab.bounding_box(css(".orbit"))), middle(parts[0])] {
    bearing = (address.x - from.x).atan2(from.y - address.y).to_degrees()
    expect turn_between(bearing, signposted_bearing(tab)).abs() < 2.0
  }

  true
}

test "on any screen and from anywhere, the chosen address is either in sight or signposted" {
  set_time_limit(480s)
  (number, kind, seed) =
    each((18, BagKind.special, 1), (24, BagKind.special, 2), (1, BagKind.ordinary, 3))
  tab = open_country(number, bag: kind)
  sizes = [(240, 427), (390, 750), (428, 427), (780, 360), (1060, 610), (1280, 800)]
  var rng = random.new(seed), signposts = 0
  for (width, height) in sizes {
    tab.resize(width, height)
    for turn in 0..8 {
      if turn == 3 { step_at(tab, rng.below(360)) } else if turn > 0 { tab.press("right") }
      while tab.count(css(".mire")) == 1 { wait(500ms) }
      wait(500ms)
      if expect_the_address_or_a_signpost(tab) { signposts += 1 }
    }
  }

  expect 10 <= signposts <= 40
}
