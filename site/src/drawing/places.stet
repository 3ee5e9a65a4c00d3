// The villages and the post office, and the terms of their letters.
import ../rules/chart { village_radius }
import ../rules/country { Country }
import ../rules/geometry { Point }
import ../rules/round { Round }
import ./inks
import ./paper
import ./terms

const radius = paper.length(village_radius).round_to(1)

pub view Places(round: Round) {
  live country = round.bag.country
  live reply = round.bag.letters.find_where(letter => letter.terms is :reply(_))

  <g stroke={inks.ink} stroke-linejoin="round" font-family={inks.lettering} text-anchor="middle">
    <g class="post-office" transform={paper.spot(@country.post_office).translation()}>
      if @reply is some(place) and (round.is_in_bag(place) or round.is_delivered(place)) {
        <Address is_waiting={round.is_in_bag(place)}><PostOffice/></Address>
      } else {
        <PostOffice/>
      }
      <Label text="Post Office" y={label_height(@country.value, @country.post_office)}/>
    </g>
    for place, village in @country.villages key place {
      <g class="village" transform={paper.spot(village.address()).translation()}>
        <Address is_waiting={round.is_in_bag(place)}>
          <Cottages is_waiting={round.is_in_bag(place)}/>
        </Address>
        <Label text={village.name} y={label_height(@country.value, village.address())}/>
      </g>
    }
    for place, letter in round.bag.letters key place {
      words = terms.describe(round, place) else continue
      name_height = label_height(@country.value, letter.address())
      <g class="terms" transform={paper.spot(letter.address()).translation()} font-style="italic">
        <Label text={words} y={name_height + 15.0.copysign(name_height)} color={inks.plum}/>
      </g>
    }
  </g>
}

// A name goes on the side that faces away from the place next door, so the two never collide.
fn label_height(country: Country, site: Point) -> F64 {
  others = country.sites().filter(other => other != site)
  neighbor = others.min_by(other => site.leagues_to(other).ordered_bits()) else site
  if neighbor.y > site.y { -radius - 6.0 } else { radius + 15.0 }
}

pub view Label(text: Str, y: F64, color: Literal = inks.ink) {
  <text
    y={y}
    font-size="14"
    font-weight="600"
    fill={color}
    stroke={inks.paper}
    stroke-width="3.5"
    stroke-opacity="0.85"
    paint-order="stroke"
  >
    {text}
  </text>
}

fn state_color(is_waiting: Bool) -> Literal {
  if is_waiting { inks.red } else { inks.green }
}

// The circle that a heel has to land in, round the buildings.
view Address(is_waiting: Bool, children: view()) {
  <circle
    r={radius}
    fill={inks.paper}
    fill-opacity={if is_waiting { 0.6 } else { 0.25 }}
    stroke={state_color(is_waiting)}
    stroke-width={if is_waiting { 2.5 } else { 1.0 }}
  />
  <g opacity={if is_waiting { 1.0 } else { 0.6 }}>
    children()
  </g>
  <g transform="translate(23 -19)">
    if is_waiting {
      <g class="envelope">
        <rect x="-9" y="-6" width="18" height="12" rx="1" fill="white"/>
        <path d="M-9-6l9 7l9-7" fill="none"/>
        <circle cy="1" r="2.2" fill={inks.red} stroke="none"/>
      </g>
    } else {
      <g class="tick">
        <circle r="8" fill={inks.green} stroke={inks.paper}/>
        <path d="M-4 0l3 3l5-6" fill="none" stroke="white" stroke-width="2"/>
      </g>
    }
  </g>
}

view Cottages(is_waiting: Bool) {
  <path d="M-3 6v-15h7v15zM-19 12v-8h13v8zM5 14v-8h14v8z" fill={inks.paper}/>
  <path d="M-4.5-9l5-12l5 12zM-21 4l4-7h9l4 7zM3 6l4-7h10l4 7z" fill={state_color(is_waiting)}/>
  <path d="M-13 12v-4M12 14v-4M.5-5v3" stroke-width="2"/>
}

view PostOffice() {
  <path d="M-15 14v-16h30v16z" fill={inks.paper}/>
  <path d="M-18-2l6-9h24l6 9z" fill={inks.umber}/>
  <path d="M-3 14v-7a3 3 0 0 1 6 0v7zM-11 3h4v5h-4zM7 3h4v5h-4z" fill={inks.ink} stroke="none"/>
  <path d="M0-11v-14l12 3.5l-12 3.5" fill={inks.red}/>
}
