// The panels in which a technician says what was pulled.
import ../state/work
import ./fields { DimensionFields }

pub view Setup() {
  <div class="setup">
    <Specimens/>
    <section class="panel" aria-label="Dimensions">
      <h2>"Dimensions"</h2>
      <DimensionFields
        dimensions={work.specimen.dimensions}
        on.change={work.change(:measure(value))}
      />
    </section>
  </div>
}

view Specimens() {
  <section class="panel" aria-label="Specimens">
    <h2>"Specimens"</h2>
    if not work.batch.note.is_empty() { <p class="note">"Invented. {work.batch.note}"</p> }
    <ul class="specimens">
      for at, specimen in work.batch.specimens key at {
        <li>
          <button
            class="plain"
            aria-pressed={at == work.batch.chosen}
            on.click={work.apply(:open_specimen(at))}
          >
            {specimen.name}
          </button>
        </li>
      }
    </ul>
  </section>
}
