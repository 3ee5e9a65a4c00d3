// The circle that the free heel travels on, marked with what it would land in along the way.
import ../rules/round { Round }
import ../rules/stopwatch { is_within_reach }
import ./inks
import ./paper

// From a marsh, a bearing is out of reach if it passes before a press is heard, or comes too late.
table Prospect | color: Literal | width: F64 | dashes: Literal {
  firm         | inks.ink       | 1.6        | "none"
  marsh        | inks.reed      | 2.5        | "4 4"
  water        | inks.deep_blue | 1.6        | "0.1 5"
  delivery     | inks.gold      | 5.0        | "none"
  out_of_reach | "none"         | 0.0        | "none"
}

// Both ends are included.
data Stretch { prospect: Prospect, first: Int, last: Int }

fn stretches(round: Round) -> List<Stretch> {
  var found = List<Stretch>()
  for bearing in 0..360 {
    prospect = prospect_at(round, bearing)
    if found.last()?.prospect == prospect {
      found[found.size - 1].last = bearing
    } else {
      found.push(Stretch { prospect, first: bearing, last: bearing })
    }
  }

  found
}

fn prospect_at(round: Round, bearing: Int) -> Prospect {
  swing = round.swing()
  if not is_within_reach(swing, swing.first_reaches(bearing)) { return :out_of_reach }
  match round.landing(bearing) {
    :splash => :water
    :stood(:marsh) => :marsh
    :stood(_) => :firm
    :delivered(_) => :delivery
  }
}

pub view Orbit(round: Round) {
  live center = paper.spot(round.heel())

  <g class="orbit" fill="none" stroke-linecap="round">
    for i, stretch in stretches(round) key i {
      arc = paper.arc(@center, paper.stride_length, F64(stretch.first), F64(stretch.last) + 0.5)
      if stretch.prospect == :delivery { <path d={arc} stroke={inks.ink} stroke-width="7.5"/> }
      <path
        class={stretch.prospect.name}
        d={arc}
        stroke={stretch.prospect.color}
        stroke-width={stretch.prospect.width}
        stroke-dasharray={stretch.prospect.dashes}
      />
    }
  </g>
}
