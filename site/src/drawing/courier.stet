// The courier, who stands over the map like a pair of dividers.
import ../rules/swing { Swing, sinking_ms }
import ../rules/trail { Foot }
import ./inks
import ./paper { Spot }

const hip_height = 84.0
const crouching_height = 30.0
const body_height = 50.0
const boot_height = 21.0

// The free boot is drawn this far above the mark that shows where its heel would land.
const lift = 9.0

pub fn color_of(foot: Foot) -> Literal {
  if foot == :left { inks.red } else { inks.blue }
}

// Near the north coast the courier ducks, so as not to go off the top of the map.
fn hip_over(middle: Spot) -> Spot {
  Spot { x: middle.x, y: middle.y - (middle.y - body_height).clamp(crouching_height, hip_height) }
}

pub view Courier(planted: Spot, free: Spot, swing: Swing, swung_ms: Size) {
  live sunk = if swing.ground == :marsh { F64(swung_ms) / F64(sinking_ms) } else { 0.0 }
  live hip = hip_over((planted + free) / 2.0) + Spot { x: 0.0, y: 12.0 * @sunk }

  // The courier faces the way that the boot is moving, and narrows a little on coming about.
  live drift = F64(swing.direction()) * (planted.y - free.y) / paper.stride_length
  live facing = (4.0 * @drift).abs().clamp(0.8, 1.0).copysign(@drift)

  <g class="courier" stroke={inks.ink} stroke-linejoin="round" stroke-linecap="round">
    <path d={paper.line_through([planted, free])} stroke-width="5" opacity="0.12"/>
    <Leg
      hip={@hip}
      heel={planted + Spot { x: 0.0, y: 10.0 * @sunk }}
      foot={swing.foot.other()}
      facing={@facing}
    />
    if swing.ground == :marsh { <Mire at={planted} sunk={@sunk}/> }
    <Leg hip={@hip} heel={free - Spot { x: 0.0, y: lift }} foot={swing.foot} facing={@facing}/>
    <g transform="{@hip.translation()} scale({@facing.round_to(2)} 1)"><Body/></g>
    <circle class="planted-heel" transform={planted.translation()} r="2.5" fill={inks.paper}/>
    <g class="free-heel" transform={free.translation()}>
      <circle r="6" fill="white" stroke={color_of(swing.foot)} stroke-width="2"/>
      <circle r="2" fill={color_of(swing.foot)} stroke="none"/>
    </g>
  </g>
}

view Leg(hip: Spot, heel: Spot, foot: Foot, facing: F64) {
  live cuff = heel - Spot { x: 0.0, y: boot_height }
  live knee = Spot { x: heel.x, y: (hip.y + @cuff.y) / 2.0 - 22.0 }
  live stocking = "M{hip.pair()}Q{@knee.pair()} {@cuff.pair()}"

  <g fill="none">
    <path d={@stocking} stroke-width="6"/>
    <path d={@stocking} stroke={inks.paper} stroke-width="4"/>
    <path
      d={@stocking}
      pathLength="15"
      stroke={color_of(foot)}
      stroke-width="4"
      stroke-dasharray="1"
      stroke-linecap="butt"
    />
  </g>
  <g transform="{heel.translation()} scale({facing.round_to(2)} 1)">
    <path d="M-4 0l-1-19h10l-.5 10q5 4 10 3q4-1 4-4q3 9-6 10h-7l-2-2.5v2.5z" fill={color_of(foot)}/>
    <path d="M-7-23h14l-1 6h-12z" fill={inks.gold}/>
  </g>
}

view Body() {
  <path d="M-9 4q-2-20 3-26h12q5 6 3 26z" fill={inks.blue}/>
  <path d="M5-21l-15 15" stroke={inks.gold} stroke-width="2"/>
  <rect x="-17" y="-15" width="10" height="8" fill="white" transform="rotate(-14 -12 -11)"/>
  <rect x="-20" y="-10" width="16" height="13" rx="3" fill={inks.umber}/>
  <path d="M2-17q7 7 15-1" fill="none" stroke-width="5"/>
  <path d="M2-17q7 7 15-1" fill="none" stroke={inks.blue} stroke-width="3"/>
  <circle cx="18" cy="-19" r="2.5" fill={inks.skin}/>
  <path d="M7-31l5 4l-5 1a7.5 7.5 0 1 1 0-5z" fill={inks.skin}/>
  <circle cx="3.5" cy="-29.5" r="1" fill={inks.ink} stroke="none"/>
  <path d="M-3-40q-8-12-17-6q7 0 12 10z" fill={inks.gold}/>
  <path d="M-11-32q3-11 11-11q6 0 7 7l7 2z" fill={inks.red}/>
}

// The mud closes over the boot, and the ring round it runs out as the time does.
view Mire(at: Spot, sunk: F64) {
  <g class="mire" transform={at.translation()}>
    <ellipse cy="5" rx={8.0 + 12.0 * sunk} ry={3.0 + 6.0 * sunk} fill={inks.reed} stroke="none"/>
    <circle r="25" fill="none" stroke={inks.paper} stroke-width="7" opacity="0.8"/>
    <path
      d={paper.arc(Spot { x: 0.0, y: 0.0 }, 25.0, 360.0 * sunk, 360.0)}
      fill="none"
      stroke={inks.red}
      stroke-width="4"
    />
  </g>
}
