// What the technician is looking at. None of it is saved, and none of it affects a result.
import ../drawing/frame { Frame }
import ./work

pub table Zoom | label: Str {
  knee         | "Knee"
  whole        | "Whole pull"
}

pub var zoom = Zoom.knee

pub live whole_frame = Frame.whole(work.curve)
live knee_frame = Frame.knee(work.curve, work.offset)
pub live frame = if @zoom == :knee { @knee_frame } else { @whole_frame }

pub fn set_zoom(wanted: Zoom) { @zoom = wanted }
