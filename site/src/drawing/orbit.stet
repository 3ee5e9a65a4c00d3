// The circle that the free heel travels on, marked with what it would land in along the way.
import ../rules/round { Round }
import ../rules/stopwatch { Stopwatch }
import ../rules/swing { Swing }
import ./inks
import ./paper

// From a marsh, a bearing is out of reach if it has passed, will pass before a press is heard, or
// comes too late.
table Prospect | color: Literal | width: F64 | dashes: Literal {
  firm         | inks.ink       | 1.6        | "none"
  marsh        | inks.reed      | 2.5        | "4 4"
  water        | inks.deep_blue | 1.6        | "0.1 5"
  delivery     | inks.gold      | 5.0        | "none"
  out_of_reach | "none"         | 0.0        | "none"
}

// Both ends are included.
data Stretch { prospect: Prospect, first: Int, last: Int }

fn stretches(landings: [Prospect], swing: Swing, watch: Stopwatch) -> List<Stretch> {
  var found = List<Stretch>()
  for bearing, landing in landings {
    due = swing.first_reaches(bearing)
    is_reachable = watch.can_reach(swing, due, due + swing.ms_per_degree() - 1)
    prospect = if is_reachable { landing } else { Prospect.out_of_reach }
    if found.last()?.prospect == prospect {
      found[found.size - 1].last = bearing
    } else {
      found.push(Stretch { prospect, first: bearing, last: bearing })
    }
  }

  found
}

// What the boot would land in at each bearing.
fn prospects(round: Round) -> List<Prospect> {
  List.filled_by(360, bearing => match round.landing(bearing) {
    :splash => Prospect.water
    :stood(:marsh) => :marsh
    :stood(_) => :firm
    :delivered(_) => :delivery
  })
}

pub view Orbit(round: Round, watch: Stopwatch) {
  live center = paper.spot(round.heel())

  // These change only with a press, and are too costly to work out for each frame.
  live landings = prospects(round)
  live swing = round.swing()
  live marks = stretches(@landings, @swing, watch)

  <g class="orbit" fill="none" stroke-linecap="round">
    for i, stretch in @marks key i {
      arc = paper.arc(@center, paper.stride_length, F64(stretch.first), F64(stretch.last) + 0.5)
      if stretch.prospect == :delivery { <path d={arc} stroke={inks.ink} stroke-width="7.5"/> }
      <path
        class={stretch.prospect.name}
        d={arc}
        stroke={stretch.prospect.color}
        stroke-width={stretch.prospect.width}
        stroke-dasharray={stretch.prospect.dashes}
      />
    }
  </g>
}
