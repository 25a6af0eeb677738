// The panels in which a technician says what was pulled.
import icons { Icon }
import widgets/toasts
import ../state/work
import ./fields { DimensionFields, IconButton }

pub view Setup() {
  <div class="setup">
    <Specimens/>
    <section class="panel" aria-label="Dimensions">
      <h2>"Dimensions"</h2>
      <DimensionFields
        dimensions={work.specimen.dimensions}
        on.change={work.change(:measure(value))}
      />
    </section>
  </div>
}

view Specimens() {
  <section class="panel" aria-label="Specimens">
    <h2>"Specimens"</h2>
    if not work.batch.note.is_empty() { <p class="note">"Invented. {work.batch.note}"</p> }
    <ul class="specimens">
      for at, specimen in work.batch.specimens key at {
        <li>
          <button
            class="plain"
            aria-pressed={at == work.batch.chosen}
            on.click={work.apply(:open_specimen(at))}
          >
            {specimen.name}
          </button>
          if at == work.batch.chosen and work.bench.can_remove_specimen() {
            <IconButton label="Remove {specimen.name}" on.click={remove()}>
              <Icon name={icons.trash_2}/>
            </IconButton>
          }
        </li>
      }
    </ul>
  </section>
}

fn remove() {
  toasts.show("Removed {work.specimen.name}. Undo brings it back.")
  work.remove_specimen()
}
