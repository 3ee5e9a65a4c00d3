// A country is made from its number alone, so everyone who has the number plays the same one.
import random
import ./chart { Chart, are_apart, is_in_village }
import ./geometry { Point }
import ./landscape
import ./names
import ./survey { survey }
import ./terrain { Terrain }

pub const letter_count = 7

pub type CountryNumber = Int where 1 <= it <= 99_999_999

// `contents` is what's in its letter.
pub data Village { name: Text, contents: Text, chart: Frozen<Chart> }

pub fn Village.address(self) -> Point { @chart.address }

pub type Country {
  pub readonly name: Text,
  pub readonly terrain: Terrain,
  pub readonly post_office: Point,
  pub readonly villages: List<Village>,
}
  claim @terrain.ground_at(@post_office).is_firm()
  claim every village in @villages { village.chart.is_sound(@terrain) }
  claim have_their_own_ground(@post_office, @villages)

// No village overlaps another or takes in the post office, so each letter needs its own stride.
fn have_their_own_ground(post_office: Point, villages: [Village]) -> Bool {
  every i, village in villages {
    not is_in_village(post_office, village.address())
      and every j, other in villages { i == j or are_apart(village.address(), other.address()) }
  }
}

// This is the only way to make a Country, so none is played until its routes have been verified.
pub fn Country.verified(
  name: Str,
  take terrain: Terrain,
  post_office: Point,
  take villages: List<Village>,
) -> Country? {
  if not terrain.ground_at(post_office).is_firm() { return none }
  if not villages.all(village => village.chart.is_sound(terrain)) { return none }
  if not have_their_own_ground(post_office, villages) { return none }
  Country { name, terrain, post_office, villages }
}

pub fn Country.sites(self) -> List<Point> {
  [@post_office] + @villages.map(village => village.address())
}

pub fn generate(number: CountryNumber) -> Country {
  claim result.villages.size == 7

  var rng = random.new(number)
  loop {
    if attempt(edit rng) is some(country) { return country }
  }
}

// The first site is the post office, which makes the first village the one next door to it.
fn attempt(edit rng: random.Rng) -> Country? {
  sites = landscape.choose_sites(edit rng, (letter_count + 1) / 2)
  terrain = landscape.shape_terrain(edit rng, sites)
  site_names = names.for_neighbors(edit rng, sites.size / 2)
  mail = names.for_letters(edit rng, letter_count)

  var villages = List<Village>()
  for i, contents in mail {
    chart = try survey(terrain, sites[i + 1])
    villages.push(Village { name: site_names[i + 1], contents, chart: Frozen.of(chart) })
  }

  Country.verified(names.for_country(edit rng), terrain, sites[0], villages)
}
