// Marks that help with finding a way.
import ../rules/chart { slack, village_radius }
import ../rules/geometry { Point }
import ../rules/letter { Letter }
import ../rules/way { Hint }
import ./inks
import ./paper { Spot }
import ./places { Label }

// Everywhere on this ring is one stride from the address. So if a letter wants one boot, it's the
// other that has to land on the ring.
pub view SteppingRing(letter: Letter, sites: List<Point>) {
  <g class="stepping-ring" transform={paper.spot(letter.address()).translation()} fill="none">
    <circle r={paper.stride_length} stroke="white" stroke-width="16" opacity="0.42"/>
    <circle
      r={paper.stride_length}
      stroke={inks.red}
      stroke-width="1.5"
      stroke-dasharray="9 7"
      opacity="0.85"
    />
    <circle r={paper.length(village_radius) + 5.0} stroke={inks.red} stroke-dasharray="5 4"/>
    if letter.terms is :boot(wanted) {
      for bearing in label_bearings(letter.address(), sites) {
        middle = Spot { x: 0.0, y: 0.0 }.toward(F64(bearing), paper.stride_length - 4.0)
        tilt = if bearing % 180 == 45 { 45 } else { -45 }
        <g
          transform="{middle.translation()} rotate({tilt})"
          font-family={inks.lettering}
          text-anchor="middle"
          stroke-linejoin="round"
        >
          <Label text="{wanted.other().name} boot here" y={4.0} color={inks.plum}/>
        </g>
      }
    }
  </g>
}

// A phone may show only part of the ring, so its words go in three of its quarters. The one that's
// left out is the likeliest to run into a place's name.
fn label_bearings(address: Point, sites: [Point]) -> List<Int> {
  by_room = [45, 135, 225, 315].sorted_by(bearing => {
    sites.map(site => site.leagues_to(address.stepped(bearing)).ordered_bits()).min() else 0
  })

  by_room[1..]
}

// A wedge as wide as the verified leeway, and the strides that would follow it.
pub view HintedRoute(from: Point, hint: Hint) {
  live center = paper.spot(from)
  live spots = hint.prints.map(print => paper.spot(print.heel))
  live edge = paper.arc(@center, paper.stride_length, F64(hint.aim - slack), F64(hint.aim + slack))

  <g class="hint" fill="none" stroke={inks.green} stroke-linecap="round" stroke-linejoin="round">
    <path d="{@edge}L{@center.pair()}Z" fill={inks.green} stroke="none" opacity="0.3"/>
    <path d={paper.line_through(@spots)} stroke-width="3" stroke-dasharray="0.1 7"/>
    <path d={@edge} stroke="white" stroke-width="11"/>
    <path d={@edge} stroke-width="7"/>
    for i, spot in @spots key i {
      <circle transform={spot.translation()} r="4" fill="white" stroke-width="2"/>
    }
  </g>
}
