// What the technician is looking at. None of it is saved, and none of it affects a result.
import ../drawing/frame { Frame }
import ../rules/curve { point_at }
import ../words/working { Step, Subject, work_out }
import ./comparisons
import ./prefs
import ./work

pub table Zoom | label: Str {
  knee         | "Knee"
  whole        | "Whole pull"
}

pub var zoom = Zoom.knee
pub var step = Step.offset_yield

// A picked reading belongs to one specimen, which is known by its place on the bench.
data Pick { place: (Size, Size), index: Size }

var pick: Pick? = none

pub live place = (work.bench.chosen, work.batch.chosen)

pub live inspected = match @pick {
  some(picked) if picked.place == @place and picked.index < work.specimen.reading_count() =>
    picked.index
  else => work.window.last
}

live whole_frame = with_sisters(Frame.whole(work.curve), :whole)
live knee_frame = with_sisters(Frame.knee(work.curve, work.offset), :knee)
pub live frame = if @zoom == :knee { @knee_frame } else { @whole_frame }

pub live subject = Subject {
  worked: work.worked,
  specification: work.specification,
  inspected: @inspected,
}

pub live workings = Step.all.map(each_step => work_out(each_step, @subject, prefs.display))
pub live working = @workings[Int(@step)]

// This goes by the saved window's slack, so that the frame holds still during a drag.
fn with_sisters(take own: Frame, kind: Zoom) -> Frame {
  own_slack = work.settled.interpretation.slack()
  for at, sister in comparisons.sisters {
    if not comparisons.is_overlaid(at) { continue }
    own.make_room(sister.curve.points, sister.interpretation.slack() - own_slack, kind == :whole)
  }

  own
}

// The chart zooms out if that's what it takes to show the readings behind the step.
pub fn select(wanted: Step) {
  @step = wanted
  is_far =
    not @working.readings.is_empty() and not @working.readings.any(point => @knee_frame.has(point))
  @zoom = if is_far { :whole } else { :knee }
}

pub fn set_zoom(wanted: Zoom) { @zoom = wanted }

pub fn inspect(index: Size, wanted: Step) {
  @pick = Pick { place: @place, index }
  @step = wanted
  if not @frame.has(point_at(work.specimen, index)) { @zoom = :whole }
}

// The same, from a part of the page where the arithmetic may be out of sight.
pub fn go_to(index: Size, wanted: Step) {
  inspect(index, wanted)
  Window.scroll_into_view("arithmetic")
}
