// Routes that follow the charts, for the hints and for par.
import ./chart { Chart, is_in_village }
import ./country { Country }
import ./geometry { Bearing, Point }
import ./round { Round }
import ./stopwatch { is_within_reach }
import ./swing { leeway_ms }

// Where each stride lands if its timing is perfect. It's empty if `from` is in the village.
pub fn follow(chart: Chart, from: Point) -> List<Point> {
  var heels = List<Point>(), heel = from
  while not is_in_village(heel, chart.address) {
    heel = heel.stepped(chart.advice_at(heel).aim)
    heels.push(heel)
  }

  heels
}

// The Post Office's own round, which takes the charted routes in whichever order is shortest. It
// begins with the post office, and its number of strides is par.
pub fn official_round(country: Country) -> List<Point> {
  var best = List<Point>()
  search(country, [country.post_office], edit best)
  best
}

fn search(country: Country, so_far: List<Point>, edit best: List<Point>) {
  if not best.is_empty() and so_far.size >= best.size { return }

  var is_complete = true
  for village in country.villages {
    if so_far.any(heel => is_in_village(heel, village.address())) { continue }
    is_complete = false
    search(country, copy so_far + follow(village.chart, so_far[so_far.size - 1]), edit best)
  }

  if is_complete { best = so_far }
}

// The undelivered village that is nearest as the crow flies.
pub fn nearest_village(round: Round) -> Int? {
  round.undelivered().min_by(village => {
    round.heel().leagues_to(round.country.villages[village].address()).ordered_bits()
  })
}

pub data Hint { aim: Bearing, heels: List<Point> }

// There's always a hint on firm ground. In a marsh there's one only if the whole of its leeway
// comes after the bounce, and before the boot sinks.
pub fn hint(round: Round, village: Int) -> Hint? {
  spec charted = round.country.villages[village].chart.advice_at(round.heel()).aim
  spec on_time = round.swing().first_reaches(charted)
  claim (result is not none) == (round.ground().is_firm() or 150 + 50 <= on_time < 2500 - 50)
  claim if result is some(way) { way.aim == charted }

  chart = round.country.villages[village].chart
  aim = chart.advice_at(round.heel()).aim
  swing = round.swing()
  due = swing.first_reaches(aim)
  if not is_within_reach(swing, due - leeway_ms) { return none }
  if not is_within_reach(swing, due + leeway_ms) { return none }
  Hint { aim, heels: follow(chart, round.heel()) }
}
