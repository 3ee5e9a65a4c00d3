import ../rules/samples { parkland, press_at }

fn marks(round: Round, watch: Stopwatch) -> List<Stretch> {
  stretches(prospects(round), round.swing(), watch)
}

// A disc of radius r, a stride away, spans 2 × asin(r / 14) on each side: 16.4 degrees for the
// lake and the marsh, and 12.3 for the village.
test "the circle is marked with the lake, the marsh and the village that it crosses" {
  expect marks(Round(parkland()), Stopwatch()).map(each => (each.prospect, each.first, each.last))
    == [
      (:water, 0, 16), (:firm, 17, 73), (:marsh, 74, 106), (:firm, 107, 257),
      (:delivery, 258, 282), (:firm, 283, 343), (:water, 344, 359),
    ]
}

test "in a marsh, the circle starts where a press is first heard, and stops where the boot would sink" {
  var round = Round(parkland()), watch = Stopwatch()
  press_at(edit round, edit watch, 90)

  // The right boot sets off from 270, and has 250 degrees to go counterclockwise. The first
  // 15 of them pass in the bounce.
  out_of_reach = marks(round, watch).filter(each => each.prospect == :out_of_reach)
  expect out_of_reach.map(each => (each.first, each.last)) == [(0, 20), (256, 359)]
}
