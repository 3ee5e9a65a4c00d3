import ./geometry { at_leagues }
import ./samples { disc, park }
import ./survey { survey, survey_one_boot, survey_return }
import ./terrain { Layer }

const address = at_leagues(20.0, 18.0)

fn park_chart() -> Chart { survey(park(), address) else panic("the park has no chart") }

fn with_advice(chart: Chart, heel: Point, advice: Advice) -> Chart {
  var changed = chart.advice
  changed[cell_at(heel).index()] = advice
  Chart { address: chart.address, advice: changed }
}

test "a village is a league and a half in radius" {
  expect is_in_village(at_leagues(20.0, 16.501), address)
  expect not is_in_village(at_leagues(20.0, 16.499), address)
  expect is_in_village(at_leagues(21.05, 19.05), address)
  expect not is_in_village(at_leagues(21.07, 19.07), address)
}

test "next door is farther than seven leagues away" {
  chart = park_chart()
  expect chart.is_sound(park())
  expect chart.advice_at(address).strides == 0
  expect chart.advice_at(at_leagues(13.0, 18.0)).strides == 1
  expect chart.advice_at(at_leagues(16.0, 18.0)).strides == 2
  expect chart.advice_at(at_leagues(6.0, 18.0)).strides == 2
}

test "the check refuses a chart that is wrong about a single cell" {
  chart = park_chart()
  west = at_leagues(13.0, 18.0)
  expect with_advice(chart, west, Advice { strides: 1, aim: 90 }).is_sound(park())

  // This one hits the village if the timing is perfect, and misses if it's five degrees late.
  expect is_in_village(west.stepped(99), address)
  expect not with_advice(chart, west, Advice { strides: 1, aim: 99 }).is_sound(park())
  expect not with_advice(chart, west, Advice { strides: 0, aim: 90 }).is_sound(park())
}

test "the check refuses a route through a lake or a marsh" {
  chart = park_chart()
  stepping_stone = disc(13.0, 18.0, 0.5)
  expect not chart.is_sound(Terrain { ..park(), water: stepping_stone })
  expect not chart.is_sound(Terrain { ..park(), marsh: stepping_stone })
}

test "no chart crosses a strait that is wider than a stride" {
  strait = Layer((east, _) => 4.0 - (east - 32.0).abs())
  divided = Terrain { ..park(), water: strait }
  expect survey(divided, address) is none
  expect survey_one_boot(divided, address) is none and survey_return(divided, address) is none
}

test "a chart for a return visit leads out of the village and in again" {
  chart = survey_return(park(), address) else panic("the park has no chart")
  expect chart.is_sound(park()) and chart.starts_anywhere(park())
  expect chart.advice_at(address).strides == 2
  expect chart.advice_at(at_leagues(13.0, 18.0)).strides == 1
  expect not park_chart().starts_anywhere(park())
}

test "one boot gets there in an odd number of strides if it's in the air, and else in an even one" {
  (free, planted) = survey_one_boot(park(), address) else panic("the park has no charts")
  expect free.leads_on(park(), planted, true) and planted.leads_on(park(), free, false)
  expect free.starts_anywhere(park()) and planted.starts_anywhere(park())
  expect free.advice.all(advice => advice.strides == 0 or advice.strides % 2 == 1)
  expect planted.advice.all(advice => advice.strides % 2 == 0)
  expect free.advice_at(at_leagues(13.0, 18.0)).strides == 1
  expect free.advice_at(address).strides >= 3
}

test "the check refuses a chart that puts the wrong boot in the village" {
  (free, planted) = survey_one_boot(park(), address) else panic("the park has no charts")
  hasty = with_advice(planted, at_leagues(13.0, 18.0), Advice { strides: 1, aim: 90 })
  expect not hasty.leads_on(park(), free, false)
}
