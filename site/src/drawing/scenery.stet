// The land and the water, in the manner of an old engraved map.
import random
import ../rules/country { Country }
import ../rules/geometry { at_leagues }
import ../rules/terrain { Ground }
import ./inks
import ./outline { outline }
import ./paper

// Each symbol is drawn from its middle. `spacing` and `margin` are in leagues.
table Symbol | ground: Ground | spacing: F64 | margin: F64 | path: Str {
  wave       | :water         | 2.6          | 0.9         | "m-9 0q2.2-3 4.5 0t4.5 0t4.5 0t4.5 0"
  tree       | :meadow        | 2.1          | 0.7         | "m0 6v-4c-6 0-5-6-3-6c0-5 6-5 6 0c2 0 3 6-3 6"
  reeds      | :marsh         | 0.8          | 0.25        | "m-4.5 2h9m-4.5 0v-6m-1.5 6l-2-4.5m5 4.5l2-4.5"
  peak       | :hilltop       | 1.15         | 0.45        | "m-9 4q5-5 8-11q4 7 10 11m-9.5-8l1 6m2-2l1 3"
}

// Scatters a symbol over its kind of ground, clear of the edges and the villages.
fn scattered(country: Country, symbol: Symbol) -> Text {
  var rng = random.new(Int(symbol)), path = ""
  sites = country.sites()
  for row in 0..(paper.height / paper.scale / symbol.spacing).to_int_clamped() {
    for column in 0..(paper.width / paper.scale / symbol.spacing).to_int_clamped() {
      east = (F64(column) + 0.5 * F64(row % 2) + 0.5 * rng.float()) * symbol.spacing
      south = (F64(row) + 0.3 + 0.5 * rng.float()) * symbol.spacing
      point = at_leagues(east, south)
      is_clear = sites.all(site => site.leagues_to(point) > 1.5 + symbol.margin)
      if is_clear and has_room(country, symbol, east, south) {
        path.add("M{paper.spot(point).pair()}{symbol.path}")
      }
    }
  }

  path
}

fn has_room(country: Country, symbol: Symbol, east: F64, south: F64) -> Bool {
  [(0.0, 0.0), (1.0, 0.0), (-1.0, 0.0), (0.0, 1.0), (0.0, -1.0)].all(((x, y)) => {
    point = at_leagues(east + x * symbol.margin, south + y * symbol.margin)
    country.terrain.ground_at(point) == symbol.ground
  })
}

pub view Scenery(country: Frozen<Country>) {
  live land = outline(country.terrain.water, :uncovered)

  <g class="scenery" fill="none" fill-rule="evenodd" stroke-linejoin="round" stroke-linecap="round">
    <clipPath id="land"><path d={@land} clip-rule="evenodd"/></clipPath>
    <rect width={paper.width} height={paper.height} fill={inks.sea}/>
    <path d={@land} stroke={inks.shallows} stroke-width="44" opacity="0.3"/>
    <path d={@land} stroke={inks.shallows} stroke-width="26" opacity="0.5"/>
    <path d={@land} stroke={inks.shallows} stroke-width="11"/>
    <path d={scattered(country.value, :wave)} stroke={inks.deep_blue} opacity="0.45"/>
    <path class="land" d={@land} fill={inks.meadow}/>
    <g clip-path="url(#land)">
      <Hills country={country}/>
      <Marshes country={country}/>
    </g>
    <path
      d={scattered(country.value, :tree)}
      fill={inks.leaf}
      stroke={inks.reed}
      stroke-opacity="0.35"
      opacity="0.8"
    />
    <path d={@land} stroke={inks.deep_blue} stroke-width="1.5"/>
  </g>
}

view Hills(country: Frozen<Country>) {
  <path
    class="hills"
    d={outline(country.terrain.hills, :above(0))}
    fill={inks.hill}
    stroke={inks.umber}
    stroke-opacity="0.5"
  />
  <path d={outline(country.terrain.hills, :above(200))} fill={inks.summit}/>
  <path d={scattered(country.value, :peak)} stroke={inks.umber} stroke-width="1.1" opacity="0.8"/>
}

view Marshes(country: Frozen<Country>) {
  <path
    class="marshes"
    d={outline(country.terrain.marsh, :above(0))}
    fill={inks.marsh}
    stroke={inks.reed}
    stroke-dasharray="1 3"
  />
  <path d={scattered(country.value, :reeds)} stroke={inks.reed} stroke-width="0.9" opacity="0.8"/>
}

// A sample of one kind of ground, for a key.
pub view Swatch(ground: Ground) {
  live color = match ground {
    :meadow => inks.meadow
    :hilltop => inks.hill
    :marsh => inks.marsh
    :water => inks.sea
  }

  <svg class="swatch" viewBox="-13 -13 26 26" aria-hidden="true">
    <circle r="12.5" fill={@color} stroke={inks.ink} stroke-opacity="0.4"/>
    for symbol in Symbol.all if symbol.ground == ground {
      <path
        d="M0 0{symbol.path}"
        fill="none"
        stroke={inks.ink}
        stroke-linecap="round"
        opacity="0.7"
      />
    }
  </svg>
}
