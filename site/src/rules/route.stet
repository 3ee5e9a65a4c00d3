// Routes that follow the charts, for the hints and for par.
import ./chart { a_charted_stride_gets_nearer, is_in_village }
import ./country { Country }
import ./geometry { Bearing, Point, are_a_stride_apart }
import ./round { Round }
import ./stopwatch { Stopwatch }
import ./swing { leeway_ms }

// Whether each heel after the first is on firm ground, and a stride from the one before.
pub spec fn is_firm_walk(country: Country, heels: [Point]) -> Bool {
  every i in 1..heels.size {
    are_a_stride_apart(heels[i - 1], heels[i]) and country.terrain.ground_at(heels[i]).is_firm()
  }
}

// Where each stride lands if its timing is perfect. It's empty if `from` is in the village.
fn follow(country: Country, village: Int, from: Point) -> List<Point> {
  proved require country.terrain.ground_at(from) != :water
  spec charted = country.villages[village].chart
  claim terminates
  claim is_firm_walk(country, [from] + result)
  claim is_in_village(result.last() else from, charted.address)
  claim result.size <= charted.advice_at(from).strides
  claim if result.size > 0 { result[0] == from.stepped(charted.advice_at(from).aim) }

  chart = country.villages[village].chart
  var heels = List<Point>(), heel = from
  while not is_in_village(heel, chart.address) {
    invariant heel == (heels.last() else from) and is_firm_walk(country, [from] + heels)
    invariant heels.size + chart.advice_at(heel).strides <= chart.advice_at(from).strides
    decreases chart.advice_at(heel).strides

    proof a_charted_stride_gets_nearer(chart, country.terrain, heel, 0)
    heel = heel.stepped(chart.advice_at(heel).aim)
    heels.push(heel)
  }

  heels
}

// Whether `heels` is a walk from the post office, on firm ground, that lands in every village.
pub spec fn is_whole_round(country: Country, heels: [Point]) -> Bool {
  heels.first() == country.post_office
    and is_firm_walk(country, heels)
    and every village in country.villages {
      any heel in heels { is_in_village(heel, village.address()) }
    }
}

// The Post Office's own round, which takes the charted routes in whichever order is shortest. It
// begins with the post office, and its number of strides is par.
pub fn official_round(country: Country) -> List<Point> {
  claim is_whole_round(country, result)

  var best = List<Point>()
  search(country, [country.post_office], edit best)
  best
}

fn search(country: Country, so_far: List<Point>, edit best: List<Point>) {
  proved require so_far.first() == country.post_office and is_firm_walk(country, so_far)
  proved require best.is_empty() or is_whole_round(country, best)
  claim is_whole_round(country, best)

  if not best.is_empty() and so_far.size >= best.size { return }

  var is_complete = true
  for i, village in country.villages {
    if so_far.any(heel => is_in_village(heel, village.address())) { continue }
    is_complete = false
    search(country, copy so_far + follow(country, i, so_far[so_far.size - 1]), edit best)
  }

  if is_complete { best = so_far }
}

// The undelivered village that is nearest as the crow flies.
pub fn nearest_village(round: Round) -> Int? {
  claim (result is none) == round.is_finished()
  claim if result is some(village) { round.undelivered().has(village) }

  round.undelivered().min_by(village => {
    round.heel().leagues_to(round.country.villages[village].address()).ordered_bits()
  })
}

pub data Hint { aim: Bearing, heels: List<Point> }

// There's always a hint on firm ground. In a marsh there's one only if the whole of its leeway
// comes after the bounce and before the boot sinks, and only until that leeway is over.
pub fn hint(round: Round, watch: Stopwatch, village: Int) -> Hint? {
  spec charted = round.country.villages[village].chart.advice_at(round.heel()).aim
  spec on_time = round.swing().first_reaches(charted)
  spec is_in_time = 1000 * (on_time - 50) >= watch.ready_at and watch.ms() <= on_time + 50 < 2500
  claim (result is not none) == (round.ground().is_firm() or is_in_time)
  claim if result is some(way) { way.aim == charted }

  // The marks are real strides on firm ground. They start in the wedge, and end in the village.
  claim if result is some(way) and not round.has_reached(village) {
    way.heels.first() == round.heel().stepped(way.aim)
      and is_firm_walk(round.country.value, [round.heel()] + way.heels)
      and is_in_village(way.heels[way.heels.size - 1], round.country.villages[village].address())
  }

  chart = round.country.villages[village].chart
  aim = chart.advice_at(round.heel()).aim
  swing = round.swing()
  due = swing.first_reaches(aim)
  if not watch.can_reach(swing, due - leeway_ms, due + leeway_ms) { return none }
  Hint { aim, heels: follow(round.country.value, village, round.heel()) }
}
