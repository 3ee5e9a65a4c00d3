// The zigzag of a journey so far.
import ../rules/trail { Print }
import ./courier { color_of }
import ./inks
import ./paper

pub view Footprints(prints: List<Print>) {
  <g class="footprints">
    <path
      d={paper.line_through(prints.map(print => paper.spot(print.heel)))}
      fill="none"
      stroke={inks.ink}
      stroke-width="1.5"
      stroke-dasharray="5 4"
      stroke-linejoin="round"
      opacity="0.45"
    />
    for i, print in prints key i {
      <circle
        class="print"
        transform={paper.spot(print.heel).translation()}
        r="3.5"
        fill={color_of(print.foot)}
        stroke={inks.paper}
      />
    }
  </g>
}
