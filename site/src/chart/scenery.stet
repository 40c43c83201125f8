// The parts of the chart that never move.
import ../rules/seabed
import ../world/routes
import ../world/strait
import ./contours { line_through, outline }
import ./lettering

const bands =
  [350, 250, 150, 100, 50, 0, -60, -140, -240].map(depth => outline(strait.bottom, depth))

const band_colors: List<Literal> = [
  "#0a1b2b", "#0c2235", "#102d44", "#153a54", "#1c4a66", "#33382f", "#393e33", "#404537", "#474c3b",
]

const shore_band = 5

const lane_arrows = [(2200, 6755, -6), (16400, 6410, 3), (2200, 5055, 174), (16400, 4710, 183)]

data Sounding { x: Int, y: Int, meters: Int }

// Spot depths, on a grid that's shaken a little so that it doesn't look like one.
const soundings = List
  .filled_by(15 * 10, i => {
    (x, y) = (i % 15 * 1200 + 300 + i * 389 % 600, i / 15 * 1100 + 300 + i * 211 % 500)
    Sounding { x, y, meters: strait.bottom.depth_at(x, y) / 10 }
  })
  .filter(sounding => 3 <= sounding.meters <= 38)

pub view Scenery() {
  <g aria-hidden="true">
    <rect width={seabed.width} height={seabed.height} fill="#081623"/>
    for i, band in bands key i {
      <path d={band} fill={band_colors[i]} class.shore={i == shore_band}/>
    }
    for i, sounding in soundings key i {
      <text class="sounding" x={sounding.x} y={sounding.y}>"{sounding.meters}"</text>
    }
    <Routes/>
    <Names/>
    <path class="scale" d="M500 10560v100h2000v-100m-1000 0v100"/>
  </g>
}

view Routes() {
  <path class="lane" d={line_through(routes.eastbound)}/>
  <path class="lane" d={line_through(routes.westbound)}/>
  for (x, y, angle) in lane_arrows key angle {
    <path
      class="arrow"
      transform="translate({x} {y}) rotate({angle})"
      d="M-450-80h550v-140l350 220-350 220v-140h-550z"
    />
  }
  for i, route in [routes.to_kettle, routes.to_ansel, routes.to_dunlin] key i {
    <path class="ferry-line" d={line_through(route)}/>
  }
}

view Names() {
  <path
    class="pier"
    d="M6250 850l-25 420M5560 10300l15-450M4400 10150l50-450M12300 850l110 430M15620 10400l-120-480"
  />
  for name in lettering.names {
    <text class={if name.is_water { "water" } else { "place" }} x={name.x} y={name.y}>
      {name.text}
    </text>
  }
}
