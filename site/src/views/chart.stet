// The stress–strain chart. The readings hold still, and the slack correction slides the strain
// ruler under them, so the curve never moves away from a pointer that's dragging along it.
import ../drawing/frame { Frame }
import ../rules/offset_yield { Line }
import ../state/comparisons
import ../state/focus { Zoom }
import ../state/prefs
import ../state/work
import ../words/display { plain }
import ./guides { Guides, drawn_limits }
import ./plot { Axis, Glow, Grid, Marker }
import ./specimens { sister_inks }
import ./window_bar { WindowBar }
import ./window_grips { WindowGrips }

pub view Chart() {
  <section class="panel chart-panel" aria-label="Curve">
    <header>
      <h2>"Curve"</h2>
      <ul class="legend">
        <li class="curve">{work.specimen.name}</li>
        for at, sister in work.batch.specimens key at {
          if comparisons.is_overlaid(at) {
            <li class="sister-{at % sister_inks}">{sister.name}</li>
          }
        }
        <li class="fit">"Fitted line"</li>
        <li class="offset">"{plain(work.offset)}% offset"</li>
        <li class="lit">"Behind this result"</li>
        if not work.curve.excluded.is_empty() { <li class="excluded">"Excluded"</li> }
        if work.curve.after_break.any(point => focus.frame.has(point)) {
          <li class="after-break">"After the break"</li>
        }
      </ul>
      <div class="segmented" role="group" aria-label="Zoom">
        for zoom in Zoom.all {
          <button aria-pressed={focus.zoom == zoom} on.click={focus.set_zoom(zoom)}>
            {zoom.label}
          </button>
        }
      </div>
    </header>
    <div class="chart">
      <Rulers frame={focus.frame}/>
      <div class="plot">
        <Guides frame={focus.frame}/>
        <Traces frame={focus.frame}/>
        <Landmarks frame={focus.frame}/>
        <WindowGrips frame={focus.frame}/>
      </div>
    </div>
    <WindowBar/>
  </section>
}

// The top and right rulers are in the machine's own units, so a raw reading can be read off them.
view Rulers(frame: Frame) {
  (recording, dimensions) = (work.specimen.recording, work.specimen.dimensions)
  stresses = frame.stress.ticks(prefs.display.unit_size(:stress))
  strains = frame.strain.ticks(0.01, zero: work.slack)
  forces = frame.stress.ticks(recording.force_unit.newtons / dimensions.section.area())
  extensions = frame.strain.ticks(recording.extension_unit.millimeters / dimensions.gauge_length)
  strain_title = if work.interpretation is :unfitted(_) {
    "Uncorrected strain, %"
  } else {
    "Strain less slack, %"
  }

  <Grid across={strains} up={stresses}/>
  <Axis side={:left} title="Stress, {prefs.display.unit(:stress)}" ticks={stresses}/>
  <Axis side={:bottom} title={strain_title} ticks={strains}/>
  <Axis side={:right} title="Raw force, {recording.force_unit.symbol}" ticks={forces}/>
  <Axis side={:top} title="Raw extension, {recording.extension_unit.symbol}" ticks={extensions}/>
}

view Traces(frame: Frame) {
  live curve_path = frame.trace(work.curve.points)
  live reading_dots = frame.dots(work.curve.points)

  <svg
    class="traces"
    viewBox="0 0 100 100"
    preserveAspectRatio="none"
    role="img"
    aria-label="Stress against strain"
  >
    <path class="dots after-break" d={frame.dots(work.curve.after_break)}/>
    for at, sister in comparisons.sisters key at {
      if not comparisons.is_overlaid(at) { continue }
      aligned = frame.shifted(sister.interpretation.slack() - work.slack)
      <Glow class="sister sister-{at % sister_inks}" path={aligned.trace(sister.curve.points)}/>
    }
    for at, pinned in comparisons.pinned key at {
      if pinned.interpretation.offset_line() is some(line) {
        <path class="core pinned" d={frame.line(line)}/>
      }
    }
    <Glow class="curve" path={@curve_path}/>
    <path class="dots curve" d={@reading_dots}/>
    if work.interpretation.offset_line() is some(line) {
      <Glow class="fit" path={frame.line(Line { ..line, foot: work.slack })}/>
      <Glow class="offset" path={frame.line(line)}/>
    }
    if focus.step == :elongation
        and work.ductility.ending is not :disturbed(_)
        and work.interpretation.fit() is some(fit)
        and work.curve.points.last() is some(last) {
      <Glow class="unloading" path={frame.unloading(last, fit.stiffness)}/>
    }
    <path class="dots fit" d={frame.dots(work.curve.within(work.window))}/>
    lit = frame.dots(focus.working.readings)
    <path class="dots lit-halo" d={lit}/>
    <path class="dots lit" d={lit}/>
    excluded = frame.dots_kept_in_sight(work.curve.excluded)
    <path class="dots excluded" d={excluded}/>
    <path class="dots hollow" d={excluded}/>
  </svg>
}

view Landmarks(frame: Frame) {
  // Pinned lines lie close together, so each has its letter at a different height.
  for at, pin in work.specimen.pins key pin.letter.name {
    line = comparisons.pinned.get(at)?.interpretation.offset_line() else continue
    stress = frame.stress.high * (0.6 - 0.07 * F64(at))
    if not frame.strain.has(line.strain_at(stress)) { continue }
    <span
      class="flag"
      style.left="{frame.x(line.strain_at(stress))}%"
      style.top="{frame.y(stress)}%"
    >
      {pin.letter.label}
    </span>
  }
  if work.interpretation.crossing() is some(crossing) {
    // The peak's label goes above the curve, so this one keeps out of its way.
    has_company = work.curve.peak is some(peak) and frame.has(peak)
    <Marker
      class="offset"
      class.below={has_company}
      style.--clearance={frame.clearance(crossing.stress, drawn_limits(frame).values()).round_to(2)}
      frame={frame}
      strain={crossing.strain}
      stress={crossing.stress}
    >
      "Yield {prefs.display.show_yield(work.figures)}"
    </Marker>
  }
  if work.curve.peak is some(peak) {
    <Marker class="curve above" frame={frame} strain={peak.strain} stress={peak.stress}>
      "Peak {prefs.display.show(:stress, peak.stress)}"
    </Marker>
  }
}
