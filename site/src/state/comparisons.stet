// The other interpretations that the open one is compared with.
import ../rules/specimen { Specimen }
import ../rules/worked { Worked }
import ./work

// There's one for each of the open specimen's pins.
pub live pinned = work.specimen.pins.map(pin => {
  Worked(Specimen { ..work.specimen, window: pin.window, excluded: pin.excluded }, work.offset)
})

// There's one for each specimen in the batch, including the open one.
pub live sisters = List.filled_by(work.batch.specimens.size, at => {
  if at == work.batch.chosen { work.settled } else { Worked(work.batch.specimens[at], work.offset) }
})

pub fn is_overlaid(at: Size) -> Bool {
  at != work.batch.chosen and work.batch.specimens[at].is_overlaid
}
