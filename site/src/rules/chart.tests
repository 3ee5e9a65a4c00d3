import ./geometry { at_leagues }
import ./samples { disc, park }
import ./survey { survey }
import ./terrain { Layer }

const address = at_leagues(20.0, 18.0)

fn park_chart() -> Chart { survey(park(), address) else panic("the park has no chart") }

fn with_advice(chart: Chart, heel: Point, advice: Advice) -> Chart {
  var changed = chart.advice
  changed[cell_at(heel).index()] = advice
  Chart { address: chart.address, advice: changed }
}

test "a village is a league and a half in radius" {
  expect is_in_village(at_leagues(20.0, 16.501), address)
  expect not is_in_village(at_leagues(20.0, 16.499), address)
  expect is_in_village(at_leagues(21.05, 19.05), address)
  expect not is_in_village(at_leagues(21.07, 19.07), address)
}

test "next door is farther than seven leagues away" {
  chart = park_chart()
  expect chart.is_sound(park())
  expect chart.advice_at(address).strides == 0
  expect chart.advice_at(at_leagues(13.0, 18.0)).strides == 1
  expect chart.advice_at(at_leagues(16.0, 18.0)).strides == 2
  expect chart.advice_at(at_leagues(6.0, 18.0)).strides == 2
}

test "the check refuses a chart that is wrong about a single cell" {
  chart = park_chart()
  west = at_leagues(13.0, 18.0)
  expect with_advice(chart, west, Advice { strides: 1, aim: 90 }).is_sound(park())

  // This one hits the village if the timing is perfect, and misses if it's five degrees late.
  expect is_in_village(west.stepped(99), address)
  expect not with_advice(chart, west, Advice { strides: 1, aim: 99 }).is_sound(park())
  expect not with_advice(chart, west, Advice { strides: 0, aim: 90 }).is_sound(park())
}

test "the check refuses a route through a lake or a marsh" {
  chart = park_chart()
  stepping_stone = disc(13.0, 18.0, 0.5)
  expect not chart.is_sound(Terrain { ..park(), water: stepping_stone })
  expect not chart.is_sound(Terrain { ..park(), marsh: stepping_stone })
}

test "no chart crosses a strait that is wider than a stride" {
  strait = Layer((east, _) => 4.0 - (east - 32.0).abs())
  expect survey(Terrain { ..park(), water: strait }, address) is none
}
