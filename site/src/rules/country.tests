import ./chart { is_in_village, slack }
import ./geometry { at_leagues, turned }
import ./grid { all_cells }
import ./samples { disc, park }

test "a number always gives the same country, and the next number gives another" {
  expect generate(7) == generate(7)
  expect generate(7).post_office != generate(8).post_office
}

// Links and records name a country by its number, so a change to the generator would spoil them.
test "a number gives the country that it always has" {
  (number, name, x, y, firm_cells) = each(
    (2, "The Kingdom of Hither", 108_421_515, 57_851_245, 7812),
    (20270108, "The Duchy of Meander", 127_783_408, 98_247_035, 7969),
    (99_999_999, "The Free State of Overshoot", 45_556_608, 88_285_100, 8036),
  )

  country = generate(number)
  expect country.name == name and country.post_office == Point { x, y }
  expect all_cells().count(cell => country.terrain.is_all_firm(cell)) == firm_cells
}

test "a country has seven villages, on firm ground, and each has a neighbor next door" {
  country = generate(each(1, 2, 3, 20270108, 99_999_999))
  expect Set.of(country.villages.map(village => village.name)).size == 7

  sites = country.sites()
  for site in sites {
    expect sites.count(other => 3.0 < site.leagues_to(other) < 5.5) == 1
    expect sites.count(other => site.leagues_to(other) <= 3.0) == 1
    for cell in all_cells() {
      if is_in_village(cell.middle(), site) {
        expect country.terrain.ground_at(cell.middle()).is_firm()
      }
    }
  }
}

test "a country has every kind of ground inland" {
  country = generate(each(1..=5))
  inland = all_cells().filter(cell => 24 <= cell.column < 120 and 18 <= cell.row < 90)
  grounds = inland.map(cell => country.terrain.ground_at(cell.middle()))
  expect Set.of(grounds).size == 4
}

test "a courier who is always as early or as late as allowed still finds every village" {
  country = generate(each(11, 12))
  error = each(-slack, slack)
  for village in country.villages {
    var heel = country.post_office
    for _ in 0..Int(village.chart.advice_at(heel).strides) {
      if is_in_village(heel, village.address()) { break }
      heel = heel.stepped(turned(village.chart.advice_at(heel).aim, error))
      expect country.terrain.ground_at(heel).is_firm()
    }

    expect heel.leagues_to(village.address()) <= 1.5
  }
}

test "a country is refused if a route is flooded, or its post office is" {
  chart = survey(park(), at_leagues(16.0, 18.0)) else panic("the park has no chart")
  villages = [Village { name: "Aby", contents: "A bill", chart: Frozen.of(chart) }]
  expect Country.verified("Park", park(), at_leagues(20.0, 18.0), villages) is not none
  expect Country.verified("Park", park(), at_leagues(20.0, 11.0), villages) is none

  flooded = Terrain { ..park(), water: disc(9.0, 18.0, 1.0) }
  expect Country.verified("Park", flooded, at_leagues(20.0, 18.0), villages) is none
}

test "a country is refused if one heel could deliver two letters, or one needs no stride" {
  (east, is_fair) = each((12.9, true), (13.1, false), (16.0, false), (19.1, true), (23.0, false))
  villages = [16.0, east].map(x => {
    chart = survey(park(), at_leagues(x, 18.0)) else panic("the park has no chart")
    Village { name: "Aby", contents: "A bill", chart: Frozen.of(chart) }
  })

  expect (Country.verified("Park", park(), at_leagues(22.0, 18.0), villages) is not none) == is_fair
}
