// Routes that follow the charts, for the hints and for par.
import ./chart { Chart, is_in_village }
import ./country { Country }
import ./geometry { Bearing, Point }
import ./round { Round }
import ./swing { leeway_ms }

// Where each stride lands if its timing is perfect. It's empty if `from` is in the village.
pub fn follow(chart: Chart, from: Point) -> List<Point> {
  var heels = List<Point>(), heel = from
  while not is_in_village(heel, chart.address) {
    heel = heel.stepped(chart.advice_at(heel).aim)
    heels.push(heel)
  }

  heels
}

// The Post Office's own round, which takes the charted routes in whichever order is shortest. It
// begins with the post office, and its number of strides is par.
pub fn official_round(country: Country) -> List<Point> {
  var best = List<Point>()
  search(country, [country.post_office], edit best)
  best
}

fn search(country: Country, so_far: List<Point>, edit best: List<Point>) {
  if not best.is_empty() and so_far.size >= best.size { return }

  var is_complete = true
  for village in country.villages {
    if so_far.any(heel => is_in_village(heel, village.address())) { continue }
    is_complete = false
    search(country, copy so_far + follow(village.chart, so_far[so_far.size - 1]), edit best)
  }

  if is_complete { best = so_far }
}

// The undelivered village that is nearest as the crow flies.
pub fn nearest_village(round: Round) -> Int? {
  round.undelivered().min_by(village => {
    round.heel().leagues_to(round.country.villages[village].address()).ordered_bits()
  })
}

pub data Hint { aim: Bearing, heels: List<Point> }

// There's no hint in a marsh if the boot would sink before it had swung that far.
pub fn hint(round: Round, village: Int) -> Hint? {
  chart = round.country.villages[village].chart
  aim = chart.advice_at(round.heel()).aim
  swing = round.swing()
  if swing.has_sunk_at(swing.first_reaches(aim) + leeway_ms) { return none }
  Hint { aim, heels: follow(chart, round.heel()) }
}
