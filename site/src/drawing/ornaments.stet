// What a mapmaker puts in the corners, where there's only sea.
import ./inks
import ./paper

pub view Ornaments() {
  <g fill={inks.ink} font-family={inks.lettering} font-size="12" text-anchor="middle" opacity="0.8">
    <CompassRose/>
    <ScaleBar/>
    <SeaSerpent/>
  </g>
}

view CompassRose() {
  <g transform="translate({paper.width - 52.0} 62)">
    <circle r="21" fill="none" stroke={inks.ink} stroke-width="0.6"/>
    for degrees in [45, 135, 225, 315, 0, 90, 180, 270] {
      <g transform="rotate({degrees}) scale({if degrees % 90 == 0 { 1.0 } else { 0.6 }})">
        <path d="M0 0l-6-6l6-28l6 28z" fill={inks.paper} stroke={inks.ink} stroke-width="0.7"/>
        <path d="M0 0v-34l6 28z"/>
      </g>
    }
    <text y="-38">"N"</text>
  </g>
}

view ScaleBar() {
  <g transform="translate(20 {paper.height - 24.0})">
    for league in 0..7 {
      <rect
        x={F64(league) * paper.scale}
        width={paper.scale}
        height="5"
        fill={if league % 2 == 0 { inks.ink } else { inks.paper }}
        stroke={inks.ink}
        stroke-width="0.7"
      />
    }
    <text x={paper.stride_length / 2.0} y="-6" font-style="italic">"Seven leagues, exactly"</text>
  </g>
}

view SeaSerpent() {
  <g transform="translate({paper.width - 112.0} {paper.height - 26.0})" fill={inks.deep_blue}>
    <path d="M14 0c0-12 3-20-3-22l-11 2l3-7c12-9 22 0 20 27zM32 0c2-22 24-22 26 0h-8c-1-11-9-11-10 0zM66 0c3-6 8-9 9-15l-4-5l7 2l6-4l-2 8c0 6-4 9-7 14z"/>
    <circle cx="10" cy="-26" r="1.2" fill={inks.paper}/>
    <path d="M4 2q4-3 8 0t8 0t8 0t8 0t8 0t8 0t8 0t8 0t8 0t8 0" fill="none" stroke={inks.deep_blue}/>
  </g>
}
