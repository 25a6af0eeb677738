// The map of plausible windows, on which a technician can also pick one.
import ../drawing/atlas { Atlas, middle }
import ../drawing/span { Tick }
import ../rules/curve { Point }
import ../rules/specimen { FitWindow }
import ../rules/verdict { judge }
import ../state/prefs
import ../state/work
import ../words/display { Display, plain }
import ../words/judgment { describe_objection }
import ../words/working { span_of }
import ./plot { Axis }

pub view WindowMap(atlas: Atlas) {
  var pointer: Int? = none

  // Where the pointer is, as shares of the map's width and height.
  var hover: (F64, F64)? = none

  live layers = atlas.layers(work.survey, work.specification)
  live hovered = if @hover is some((across, down)) { atlas.window_at(across, down) } else { none }

  fn begin(event: PointerEvent) {
    if event.button != 0 { return }
    @pointer = event.id
    work.begin_drag()
    follow(event)
  }

  fn follow(event: PointerEvent) {
    @hover = (event.x / event.width, event.y / event.height)
    if @pointer == event.id and @hovered is some(window) { work.drag_to(window) }
  }

  <div class="map">
    unit = prefs.display.unit(:stress)
    <Axis side={:left} title="Window ends at, {unit}" ticks={ticks(atlas.rows, prefs.display)}/>
    <Axis
      side={:bottom}
      title="Window starts at, {unit}"
      ticks={ticks(atlas.columns, prefs.display)}
    />
    <div
      class="plot cells"
      on.pointerdown={begin(event)}
      on.pointermove={follow(event)}
      on.pointerup={if @pointer.take() is not none { work.end_drag() }}
      on.pointercancel={if @pointer.take() is not none { work.cancel_drag() }}
      on.pointerleave={@hover = none}
    >
      <svg
        viewBox="-0.06 -0.06 {atlas.columns.size} {atlas.rows.size}"
        preserveAspectRatio="none"
        role="img"
        aria-label="The verdict of each plausible window"
      >
        for at, layer in @layers key at {
          <path class="is-{layer.verdict.name} shade-{layer.shade}" d={layer.path}/>
        }
      </svg>
      for pin in work.specimen.pins key pin.letter.name {
        spot = atlas.spot(pin.window)
        if spot.is_off { continue }
        <span class="flag" style.left="{spot.x}%" style.top="{spot.y}%">{pin.letter.label}</span>
      }
      own = atlas.spot(work.window)
      <div class="sight" class.off={own.is_off} style.left="{own.x}%" style.top="{own.y}%"></div>
      <ul class="map-key">
        <li class="yours">
          if own.is_off { "Yours, off the map" } else { "Your window" }
        </li>
        <li class="near">"Dim: near a limit"</li>
        <li class="blank">"Blank: implausible"</li>
      </ul>
    </div>
  </div>
  <p class="note readout" class.long={work.limits.has(:least_elongation)}>
    if @hovered is some(window) {
      <Readout window={window}/>
    } else {
      "Each cell is a window. Click or drag to try one."
    }
  </p>
}

view Readout(window: FitWindow) {
  worked = work.settled.in_window(window)
  verdict = judge(worked.figures, work.specification)

  "Readings {span_of(window)} · "
  "{prefs.display.summarize(worked.figures, work.limits)} · "
  <b class="inked is-{verdict.name}">{verdict.label}</b>
  if worked.objection(work.survey.standard) is some(objection) {
    " · {describe_objection(objection)}"
  }
}

fn ticks(ends: [Point], display: Display) -> List<Tick> {
  places = if ends[ends.size - 1].stress / display.unit_size(:stress) < 50.0 { 1 } else { 0 }
  var marks = List<Tick>()
  for at in 0..ends.size by ends.size.ceil_div(6) {
    stress = ends[at].stress / display.unit_size(:stress)
    marks.push(Tick { percent: middle(at, ends.size), label: plain(stress.round_to(places)) })
  }

  marks
}
