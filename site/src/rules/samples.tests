// Ground that is simple enough to work out answers on by hand.
import ./bag { Bag, BagKind }
import ./country { Country, CountryNumber, Village, generate }
import ./geometry { at_leagues }
import ./round { Round }
import ./stopwatch { Stopwatch }
import ./survey { survey }
import ./terrain { Layer, Terrain }

pub fn disc(east: F64, south: F64, radius: F64) -> Layer {
  Layer((x, y) => radius - (x - east).hypot(y - south))
}

// A meadow with a lake, a marsh and a hill. They are a stride north, east and south of (20, 18).
pub fn park() -> Terrain {
  Terrain {
    water: disc(20.0, 11.0, 2.0),
    marsh: disc(27.0, 18.0, 2.0),
    hills: disc(20.0, 25.0, 2.0),
  }
}

// The post office is at (20, 18). Aby is a stride to its west, and Beeham is a stride south of Aby.
pub fn parkland(terrain: Terrain = park()) -> Frozen<Bag> {
  villages = [village(terrain, "Aby", 13.0, 18.0), village(terrain, "Beeham", 13.0, 25.0)]
  park_bag(terrain, villages, :ordinary)
}

// This has enough villages for a reply. Edgeley, which sends it, takes in a corner of the marsh.
pub fn special_parkland(terrain: Terrain = park()) -> Frozen<Bag> {
  villages = [
    village(terrain, "Aby", 13.0, 18.0),
    village(terrain, "Beeham", 13.0, 25.0),
    village(terrain, "Seaton", 13.0, 11.0),
    village(terrain, "Deeford", 27.0, 11.0),
    village(terrain, "Edgeley", 27.0, 21.1),
  ]

  park_bag(terrain, villages, :special)
}

fn park_bag(terrain: Terrain, villages: List<Village>, kind: BagKind) -> Frozen<Bag> {
  country = Country.verified("Parkland", terrain, at_leagues(20.0, 18.0), villages)
  Frozen.of(Bag(Frozen.of(country else panic("the park's routes weren't verified")), kind))
}

pub fn ordinary_bag(number: CountryNumber) -> Frozen<Bag> {
  Frozen.of(Bag(Frozen.of(generate(number)), :ordinary))
}

pub fn special_bag(number: CountryNumber) -> Frozen<Bag> {
  Frozen.of(Bag(Frozen.of(generate(number)), :special))
}

fn village(terrain: Terrain, name: Str, east: F64, south: F64) -> Village {
  chart = survey(terrain, at_leagues(east, south)) else panic("{name} has no chart")
  Village { name, contents: "A bill", chart: Frozen.of(chart) }
}

// Runs the clock until the boot is at a bearing and a press would be heard, and then presses.
pub fn press_at(edit round: Round, edit watch: Stopwatch, bearing: Int) {
  swing = round.swing()
  while swing.bearing_at(watch.ms()) != bearing or watch.elapsed < watch.ready_at {
    watch.count_frame(10_000, false)
  }

  expect watch.press(edit round) is not none
}
