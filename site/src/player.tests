// Plays the page as a person does, by watching the boot and pressing when it's in the right place.
import json
import test_tabs { BoundingBox, BrowserTab, css, open_blank_tab, wait }
import ./drawing/paper { Spot }
import ./rules/bag { BagKind }
import ./rules/diary { Diary }
import ./rules/round { Move }

// The sound is off, since it would need Chromium.
//
// Most tests play country 1, whose post office is on a hilltop. A stride from it, there's meadow at
// 40 degrees, a lake at 140, a marsh at 265 and more hill at 340.
pub fn open_country(number: Int, bag: BagKind = :ordinary) -> BrowserTab {
  tab = open_blank_tab()
  tab.store(:local, "seven-leagues.settings", `{"has_sound":false}`)
  tab.visit(if bag == :special { "/?country={number}&bag=special" } else { "/?country={number}" })
  tab
}

// Where the browser keeps country 1's rounds.
pub const ordinary_key = "seven-leagues.round.1"
pub const special_key = "seven-leagues.round.1-special"

// Stores a round as another tab would, with the letter at `place` chosen. shelf.tests has some as
// literal text, to pin their form.
pub fn store_round(tab: BrowserTab, key: Str, presses: [Int], place: Int?) {
  moves = presses.map(bearing => Move.press(bearing))
  tab.store(:local, key, json.encode(Diary { moves, chosen: place, was_hinted: false }))
}

// Where something is on the map. Its transform reads "translate(X Y)".
pub fn spot_of(tab: BrowserTab, target: Str) -> Spot {
  transform = tab.attribute(target, "transform") else panic("{target} has no transform")
  numbers = transform.replace("translate(", "").replace(")", "").split(' ').list()
  [x, y] = numbers.filter_map(number => number.to_float()) else panic("can't read {transform}")
  Spot { x, y }
}

// Where an arc begins and ends. Its path reads "M x y A … x y A … x y", and may go on with a line.
pub fn arc_ends(tab: BrowserTab, target: Str) -> List<Spot> {
  path = tab.attribute(target, "d") else panic("{target} has no path")
  words = path.cut('L').0.replace("M", "").replace("A", " ").split(' ').list()
  [x, y, .., last_x, last_y] =
    words.filter_map(word => word.to_float()) else panic("can't read {path}")
  [Spot { x, y }, Spot { x: last_x, y: last_y }]
}

pub fn planted_heel(tab: BrowserTab) -> Spot { spot_of(tab, css(".planted-heel")) }
pub fn free_heel(tab: BrowserTab) -> Spot { spot_of(tab, css(".free-heel")) }

pub fn strides_drawn(tab: BrowserTab) -> Int { tab.count(css(".print")) - 1 }

pub fn leagues_between(a: Spot, b: Spot) -> F64 { (a.x - b.x).hypot(a.y - b.y) / 20.0 }

pub fn is_inside(inner: BoundingBox, outer: BoundingBox) -> Bool {
  inner.x >= outer.x
    and inner.x + inner.width <= outer.x + outer.width
    and inner.y >= outer.y
    and inner.y + inner.height <= outer.y + outer.height
}

// The compass bearing of the free heel, as it's drawn.
pub fn drawn_bearing(tab: BrowserTab) -> F64 { bearing_of(tab, free_heel(tab)) }

pub fn bearing_of(tab: BrowserTab, spot: Spot) -> F64 {
  reach = spot - planted_heel(tab)
  reach.x.atan2(-reach.y).to_degrees().floor_mod(360.0)
}

// How far it is clockwise from one bearing to another, from -180 to 180.
pub fn turn_between(from: F64, to: F64) -> F64 { (to - from + 180.0).floor_mod(360.0) - 180.0 }

// Watches which way the boot is going and how fast, and waits until it's drawn at a bearing, to
// within the turn of one frame. `slowness` is 2 at half speed.
pub fn wait_for_bearing(tab: BrowserTab, bearing: Int, slowness: Int = 1) {
  earlier = drawn_bearing(tab)
  wait(200ms * slowness)
  now = drawn_bearing(tab)
  swept = turn_between(earlier, now)
  ms_per_degree = if swept.abs() < 14.0 { 20.0 } else { 10.0 }
  degrees_left = (swept.sign() * (F64(bearing) - now)).floor_mod(360.0)
  wait(Duration.from_ms((degrees_left * ms_per_degree).to_int_clamped()) * slowness)
  expect turn_between(drawn_bearing(tab), F64(bearing)).abs() < 2.5
}

pub fn step_at(tab: BrowserTab, bearing: Int, slowness: Int = 1) {
  wait_for_bearing(tab, bearing, slowness: slowness)
  tab.press("space")
}

pub fn play(tab: BrowserTab, bearings: [Int], slowness: Int = 1) {
  for bearing in bearings { step_at(tab, bearing, slowness: slowness) }
}

pub fn switch_speed(tab: BrowserTab) {
  tab.click("How to play")
  tab.click("Play at half speed")
  tab.click("Back to the map")
}

// Which country this is, and its record if it has one.
pub fn edition(tab: BrowserTab) -> Text { tab.texts(css(".edition")).join("") }

pub fn headline(tab: BrowserTab) -> Text { tab.texts(css(".dispatch strong")).join("") }

// The whole line under the map, which begins with the headline.
pub fn line(tab: BrowserTab) -> Text { tab.texts(css(".dispatch [role=status]")).join("") }

// The chosen letter's addressee, which has to be the place with the ring round it.
pub fn chosen(tab: BrowserTab) -> Text {
  name = tab.texts(css(".letter[aria-pressed=true] b")).join(" and ")
  address = css(".village, .post-office", text: name)
  expect spot_of(tab, css(".stepping-ring")) == spot_of(tab, address)
  name
}

pub fn choose_letter(tab: BrowserTab, name: Str) { tab.click(css(".letter b", text: name)) }

// Strides, par and letters delivered.
pub fn tally(tab: BrowserTab) -> List<Text> { tab.texts(css(".tally dd")) }

// Follows the first mark of the hint, and presses that many degrees clockwise of it.
pub fn follow_hint(tab: BrowserTab, off_by: Int = 0) { step_at(tab, hinted_aim(tab) + off_by) }

pub fn hinted_aim(tab: BrowserTab) -> Int {
  bearing_of(tab, spot_of(tab, css(".hint circle:first-of-type"))).round().to_int_clamped(0, 360)
}

// A round of country 1 in 14 strides, which delivers on every second one.
pub const par_bearings: List<Int> = [
  24, 27, 267, 315, 168, 168, 27, 24, 279, 246, 213, 168, 57, 267,
]

// A round of country 1 in 12 strides, whose legs are 2, 2, 2, 1, 1, 2 and 2.
pub const short_bearings: List<Int> = [246, 312, 42, 252, 60, 330, 66, 102, 180, 216, 30, 54]

// A round of country 1's special bag in 15 strides, which delivers the express just when it's due.
pub const special_bearings: List<Int> = [
  276, 300, 54, 330, 60, 102, 78, 204, 192, 234, 234, 318, 84, 42, 210,
]

// Plays the last presses of a round, and waits out the pause before its report.
pub fn play_to_the_report(tab: BrowserTab, bearings: [Int]) {
  play(tab, bearings)
  wait(2s)
}

// The letters' terms, which have to be the same in the bag as on the map.
pub fn terms_shown(tab: BrowserTab) -> List<Text> {
  listed = tab.texts(css(".letter strong"))
  expect tab.texts(css(".terms")) == listed
  listed
}

// The Strides column of the report.
pub fn legs_reported(tab: BrowserTab) -> Text {
  tab.texts(css(".summary td")).chunks(3).map(row => row[2]).join(", ")
}
