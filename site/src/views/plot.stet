// The pieces that the plots share. Their SVG stretches to fit, so text is HTML, placed by percent.
import ../drawing/frame { Frame }
import ../drawing/span { Tick }

pub type Side = left | bottom | right | top

pub view Axis(side: Side, title: Str, ticks: [Tick]) {
  <div class="axis axis-{side.name}">
    <span class="axis-title">{title}</span>
    for at, tick in ticks key at {
      <span class="tick" style.--at="{tick.percent}%">{tick.label}</span>
    }
  </div>
}

pub view Grid(across: [Tick], up: [Tick]) {
  <svg class="grid" viewBox="0 0 100 100" preserveAspectRatio="none" aria-hidden="true">
    <path d={across.map(tick => "M{tick.percent} 0v100").join("")}/>
    <path d={up.map(tick => "M0 {100.0 - tick.percent}h100").join("")}/>
  </svg>
}

pub view Glow(path: Str, ...g) {
  <g ...>
    <path class="haze" d={path}/>
    <path class="halo" d={path}/>
    <path class="core" d={path}/>
  </g>
}

// A labeled ring, which is left out if its place is outside the frame.
pub view Marker(frame: Frame, strain: F64, stress: F64, children: view(), ...div) {
  if frame.strain.has(strain) and frame.stress.has(stress) {
    <div
      class="marker"
      class.flipped={frame.x(strain) > 65.0}
      style.left="{frame.x(strain)}%"
      style.top="{frame.y(stress)}%"
      ...
    >
      <span>children()</span>
    </div>
  }
}
