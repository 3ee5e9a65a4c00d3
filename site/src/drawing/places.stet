// The villages and the post office.
import ../rules/chart { village_radius }
import ../rules/country { Country }
import ../rules/geometry { Point }
import ./inks
import ./paper

const radius = paper.length(village_radius).round_to(1)

// `waiting` has the villages whose letters are still in the bag.
pub view Places(country: Frozen<Country>, waiting: List<Int>) {
  <g stroke={inks.ink} stroke-linejoin="round" font-family={inks.lettering} text-anchor="middle">
    <g class="post-office" transform={paper.spot(country.post_office).translation()}>
      <PostOffice/>
      <Label text="Post Office" y={label_height(country.value, country.post_office)}/>
    </g>
    for i, village in country.villages key i {
      <g class="village" transform={paper.spot(village.address()).translation()}>
        <Village is_waiting={waiting.has(i)}/>
        <Label text={village.name} y={label_height(country.value, village.address())}/>
      </g>
    }
  </g>
}

// A name goes on the side that faces away from the place next door, so the two never collide.
fn label_height(country: Country, site: Point) -> F64 {
  others = country.sites().filter(other => other != site)
  neighbor = others.min_by(other => site.leagues_to(other).ordered_bits()) else site
  if neighbor.y > site.y { -radius - 6.0 } else { radius + 15.0 }
}

view Label(text: Str, y: F64) {
  <text
    y={y}
    font-size="14"
    font-weight="600"
    fill={inks.ink}
    stroke={inks.paper}
    stroke-width="3.5"
    stroke-opacity="0.85"
    paint-order="stroke"
  >
    {text}
  </text>
}

view Village(is_waiting: Bool) {
  live color = if is_waiting { inks.red } else { inks.green }

  <circle
    r={radius}
    fill={inks.paper}
    fill-opacity={if is_waiting { 0.6 } else { 0.25 }}
    stroke={@color}
    stroke-width={if is_waiting { 2.5 } else { 1.0 }}
  />
  <g opacity={if is_waiting { 1.0 } else { 0.6 }}>
    <path d="M-3 6v-15h7v15zM-19 12v-8h13v8zM5 14v-8h14v8z" fill={inks.paper}/>
    <path d="M-4.5-9l5-12l5 12zM-21 4l4-7h9l4 7zM3 6l4-7h10l4 7z" fill={@color}/>
    <path d="M-13 12v-4M12 14v-4M.5-5v3" stroke-width="2"/>
  </g>
  <g transform="translate(23 -19)">
    if is_waiting {
      <g class="envelope">
        <rect x="-9" y="-6" width="18" height="12" rx="1" fill="white"/>
        <path d="M-9-6l9 7l9-7" fill="none"/>
        <circle cy="1" r="2.2" fill={inks.red} stroke="none"/>
      </g>
    } else {
      <g class="tick">
        <circle r="8" fill={inks.green} stroke={inks.paper}/>
        <path d="M-4 0l3 3l5-6" fill="none" stroke="white" stroke-width="2"/>
      </g>
    }
  </g>
}

view PostOffice() {
  <path d="M-15 14v-16h30v16z" fill={inks.paper}/>
  <path d="M-18-2l6-9h24l6 9z" fill={inks.umber}/>
  <path d="M-3 14v-7a3 3 0 0 1 6 0v7zM-11 3h4v5h-4zM7 3h4v5h-4z" fill={inks.ink} stroke="none"/>
  <path d="M0-11v-14l12 3.5l-12 3.5" fill={inks.red}/>
}
