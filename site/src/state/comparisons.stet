// The other interpretations that the open one is compared with.
import ../rules/curve { Curve }
import ../rules/ductility { Ductility }
import ../rules/figures { Figures }
import ../rules/interpretation { Interpretation, Offset, interpret }
import ../rules/specimen { Specimen }
import ./work

pub data Worked { curve: Curve, interpretation: Interpretation, figures: Figures }

fn work_through(specimen: Specimen, offset: Offset) -> Worked {
  curve = Curve(specimen)
  interpretation = interpret(curve, specimen.window, offset)
  figures = Figures(curve, Ductility(specimen, curve), interpretation)
  Worked { figures, curve, interpretation }
}

// There's one for each of the open specimen's pins.
pub live pinned = work.specimen.pins.map(pin => {
  work_through(
    Specimen { ..work.specimen, window: pin.window, excluded: pin.excluded },
    work.offset,
  )
})

// There's one for each specimen in the batch, including the open one.
pub live sisters = work.batch.specimens.map(specimen => work_through(specimen, work.offset))

pub fn is_overlaid(at: Size) -> Bool {
  at != work.batch.chosen and work.batch.specimens[at].is_overlaid
}
