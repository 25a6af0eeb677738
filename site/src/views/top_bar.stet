import icons { Icon }
import ../state/focus
import ../state/prefs
import ../state/work
import ../words/display { System }
import ../words/report
import ./fields { IconButton }
import ./paste_dialog { PasteDialog }

pub view TopBar() {
  var is_pasting = false

  <header class="top-bar">
    <h1><Icon name={icons.chart_spline}/>"Tensile Test Working"</h1>
    <select aria-label="Test" value={work.bench.chosen} on.change={work.apply(:open_batch(value))}>
      for at, batch in work.bench.batches key at {
        <option value="{at}">{batch.name}</option>
      }
    </select>
    <button class="primary" on.click={@is_pasting = true}>
      <Icon name={icons.clipboard_paste}/>"Paste readings"
    </button>
    <p class="note tagline">"Drag the gold window along the curve. Does the verdict hold?"</p>
    <div class="row end">
      <IconButton label="Undo" disabled={not work.can_undo} on.click={work.step_back()}>
        <Icon name={icons.undo_2}/>
      </IconButton>
      <IconButton label="Redo" disabled={not work.can_redo} on.click={work.step_forward()}>
        <Icon name={icons.redo_2}/>
      </IconButton>
      <IconButton label="Download the working" on.click={download()}>
        <Icon name={icons.download}/>
      </IconButton>
      <DisplayChoices/>
    </div>
  </header>
  if @is_pasting { <PasteDialog on.close={@is_pasting = false}/> }
}

view DisplayChoices() {
  // Switching the units or the rounding saves that choice, and never touches the work.
  claim never uses Storage.set except [prefs.set_system, prefs.set_digits]

  <div class="segmented" role="group" aria-label="Units">
    for system in System.all {
      <button aria-pressed={prefs.display.system == system} on.click={prefs.set_system(system)}>
        {system.label}
      </button>
    }
  </div>
  <select aria-label="Rounding" value={prefs.display.digits} on.change={prefs.set_digits(value)}>
    for digits in 2..=6 { <option value="{digits}">"{digits} figures"</option> }
  </select>
}

fn download() {
  text = report.write(focus.subject, work.survey, prefs.display)
  Files.download(Files.from_bytes("{work.specimen.name} working.txt", "text/plain", text))
}
