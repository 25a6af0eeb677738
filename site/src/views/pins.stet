// Pinned interpretations, to compare with the open one or to go back to.
import icons { Icon }
import ../rules/figures { Figures }
import ../rules/specimen { Pin }
import ../rules/verdict { judge }
import ../state/comparisons
import ../state/focus
import ../state/prefs
import ../state/work
import ../words/working { span_of }
import ./fields { IconButton }

pub view Pins() {
  <section class="panel" aria-label="Pinned interpretations">
    <header>
      <h2>"Pinned"</h2>
      <button
        class="small"
        disabled={work.specimen.next_pin() is none}
        on.click={work.change(:pin)}
      >
        <Icon name={icons.pin}/>"Pin this one"
      </button>
    </header>
    if work.specimen.pins.is_empty() {
      <p class="note">
        "A pin keeps a window and its exclusions on the curve and the map, while you try another."
      </p>
    }
    <ul class="choices pins" tabindex="-1">
      for at, pin in work.specimen.pins key pin.letter.name {
        worked = comparisons.pinned.get(at) else continue
        <PinRow pin={pin} figures={worked.figures}/>
      }
    </ul>
  </section>
}

view PinRow(pin: Pin, figures: Figures) {
  fn recall() {
    work.change(:recall(pin.letter))
    focus.select(:offset_yield)
  }

  <li>
    <button class="plain" aria-pressed={work.specimen.matches(pin)} on.click={recall()}>
      <span class="name">
        <span class="flag">{pin.letter.label}</span>
        " {span_of(pin.window)}"
        if not pin.excluded.is_empty() { <small>" {pin.excluded.size} excluded"</small> }
      </span>
      <Outcome figures={figures}/>
    </button>
    <IconButton label="Unpin {pin.letter.label}" on.click={work.change(:unpin(pin.letter))}>
      <Icon name={icons.x}/>
    </IconButton>
  </li>
}

// The main figures and a verdict, for a row of a list.
pub view Outcome(figures: Figures) {
  verdict = judge(figures, work.specification)

  <span class="outcome">
    "{prefs.display.summarize(figures, work.limits)} "
    <b class="inked is-{verdict.name}">{verdict.label}</b>
  </span>
}
