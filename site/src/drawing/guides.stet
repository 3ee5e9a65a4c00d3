// Marks that help with finding a way.
import ../rules/chart { village_radius }
import ../rules/geometry { Point }
import ./inks
import ./paper

// Everywhere on this ring is one stride from the address.
pub view SteppingRing(address: Point) {
  <g class="stepping-ring" transform={paper.spot(address).translation()} fill="none">
    <circle r={paper.stride_length} stroke="white" stroke-width="16" opacity="0.42"/>
    <circle
      r={paper.stride_length}
      stroke={inks.red}
      stroke-width="1.5"
      stroke-dasharray="9 7"
      opacity="0.85"
    />
    <circle r={paper.length(village_radius) + 5.0} stroke={inks.red} stroke-dasharray="5 4"/>
  </g>
}
