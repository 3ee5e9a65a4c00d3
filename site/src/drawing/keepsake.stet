// The map of a finished journey, which stands by itself so that it can be saved as a file.
import ../rules/round { Round }
import ../rules/trail { Print }
import ./courier { color_of }
import ./inks
import ./ornaments { Ornaments }
import ./paper
import ./places { Places }
import ./scenery { Scenery }

const margin = 16.0
const caption_height = 62.0
const full_width = paper.width + 2.0 * margin
const full_height = paper.height + margin + caption_height

// `comparison` is another route to draw beneath the player's own, and may be empty.
pub view Keepsake(round: Round, title: Str, caption: Str, comparison: List<Print>) {
  <svg
    id="keepsake"
    viewBox="{-margin} {-margin} {full_width} {full_height}"
    role="img"
    aria-label="Your journey across {round.bag.country.name}"
    font-family={inks.lettering}
    text-anchor="middle"
  >
    <rect x={-margin} y={-margin} width={full_width} height={full_height} fill={inks.paper}/>
    <svg width={paper.width} height={paper.height}>
      <Scenery country={round.bag.country}/>
      <Ornaments/>
      <rect width={paper.width} height={paper.height} fill={inks.paper} opacity="0.3"/>
      if not comparison.is_empty() {
        <path
          class="comparison"
          d={paper.line_through(comparison.map(print => paper.spot(print.heel)))}
          fill="none"
          stroke={inks.green}
          stroke-width="3"
          stroke-dasharray="8 5"
          stroke-linejoin="round"
        />
      }
      <Zigzag prints={round.trail.prints}>
        <Places round={round}/>
      </Zigzag>
    </svg>
    <g fill="none" stroke={inks.ink}>
      <rect width={paper.width} height={paper.height}/>
      <rect
        x="-5"
        y="-5"
        width={paper.width + 10.0}
        height={paper.height + 10.0}
        stroke-width="2.5"
      />
    </g>
    <text
      class="caption"
      x={paper.width / 2.0}
      y={paper.height + 40.0}
      font-size="22"
      fill={inks.ink}
    >
      <tspan font-weight="700">{title}</tspan>
      <tspan font-style="italic">", {caption}"</tspan>
    </text>
  </svg>
}

// Each stride is in the color of the boot that took it, and they appear one after another.
// The children go over the lines and under the numbers.
view Zigzag(prints: List<Print>, children: view()) {
  live pace = min(0.16, 3.0 / F64(prints.size))

  for i in 1..prints.size {
    line = paper.line_through([paper.spot(prints[i - 1].heel), paper.spot(prints[i].heel)])
    <path
      class="stride-line"
      d={line}
      pathLength="1"
      stroke={color_of(prints[i].foot)}
      stroke-width="3.5"
      style.animation-delay="{F64(i - 1) * @pace}s"
      style.animation-duration="{@pace}s"
    />
  }
  children()
  for i in 1..prints.size {
    <g
      class="stride-number"
      transform={paper.spot(prints[i].heel).translation()}
      style.animation-delay="{F64(i) * @pace}s"
    >
      <circle r="10" fill={color_of(prints[i].foot)} stroke={inks.paper} stroke-width="1.5"/>
      <text y="4" fill="white" font-family="sans-serif" font-size="11" font-weight="700">{i}</text>
    </g>
  }
}
