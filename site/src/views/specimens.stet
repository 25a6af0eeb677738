// The batch's sister specimens, to open one or to lay the others over it.
import icons { Icon }
import widgets/toasts
import ../rules/specimen { Specimen }
import ../state/comparisons
import ../state/focus
import ../state/work
import ./fields { IconButton }
import ./pins { Outcome }

// The style sheet has this many inks for sisters.
pub const sister_inks = 5

pub view Specimens() {
  <section class="panel" aria-label="Specimens">
    <header>
      <h2>"Specimens"</h2>
      if work.batch.specimens.size > 1 { <small class="note">"Tick to overlay"</small> }
    </header>
    <ul class="choices specimens" tabindex="-1">
      for at, specimen in work.batch.specimens key at { <SpecimenRow at={at} specimen={specimen}/> }
    </ul>
    if not work.batch.note.is_empty() { <p class="note">"An invented test. {work.batch.note}"</p> }
  </section>
}

view SpecimenRow(at: Size, specimen: Specimen) {
  live is_open = at == work.batch.chosen

  fn open() {
    work.apply(:open_specimen(at))
    focus.select(:offset_yield)
  }

  <li class="sister-{at % sister_inks}">
    <input
      type="checkbox"
      aria-label="Overlay {specimen.name}"
      disabled={@is_open}
      checked={@is_open or specimen.is_overlaid}
      on.change={work.apply(:change_specimen(at, :overlay(checked)))}
    />
    <button class="plain" aria-pressed={@is_open} on.click={open()}>
      <span class="name">{specimen.name}</span>
      if @is_open {
        <Outcome figures={work.figures}/>
      } else if comparisons.sisters.get(at) is some(sister) {
        <Outcome figures={sister.figures}/>
      }
    </button>
    if @is_open and work.bench.can_remove_specimen() {
      <IconButton label="Remove {specimen.name}" on.click={remove()}>
        <Icon name={icons.trash_2}/>
      </IconButton>
    }
  </li>
}

fn remove() {
  toasts.show("Removed {work.specimen.name}. Undo brings it back.")
  work.remove_specimen()
}
