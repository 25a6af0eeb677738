// Takes pasted readings or a file, and shows what it makes of them before they're added.
import uploads
import widgets/dialog
import widgets/toasts
import ../drawing/frame { Frame }
import ../rules/curve { Curve }
import ../rules/specimen { Dimensions, Recording, Specimen }
import ../rules/survey { with_suggested_window }
import ../rules/units { ForceUnit, LengthUnit }
import ../sheets/columns { Columns, guess_columns }
import ../sheets/headings { Headings }
import ../sheets/sheet { Problem, Sheet, least_rows, most_rows }
import ../state/prefs
import ../state/work
import ./entered_dimensions { Entered, EnteredFields }
import ./fields { valid_length }
import ./plot { Glow }

type Attempt<T> = ready(T) | refused(Problem)

pub view PasteDialog(on.close) {
  var text = ""
  var name = ""
  var columns = guess_columns(Headings([], 2))
  var guessed_from: Headings? = none
  var lengths = Entered(work.specimen.dimensions, prefs.display)
  var is_sister = false

  live sheet = read_sheet(@text)
  live title = if @name.is_blank() { work.bench.unused_name() } else { Text(@name.trim()) }
  live recording = read_recording(@sheet, @columns)
  live specimen = build_specimen(@recording, @title, @lengths.dimensions())

  // Mending a line mustn't undo a correction to the columns, so only new headings get a new guess.
  fn enter(entered: Str) {
    @text = entered
    if @sheet is :ready(found) and found.headings != @guessed_from {
      (@columns, @guessed_from) = (guess_columns(found.headings), found.headings)
    }
  }

  action open_file(file: File) {
    restart if running

    match await Files.read_bytes(file) {
      some(bytes) => enter(decode(bytes))
      none => toasts.show("That file couldn't be read.", kind: :error)
    }
  }

  fn add() {
    fitted = with_suggested_window(@specimen else return)
    work.apply(if @is_sister { :add_sister(fitted) } else { :add_batch(fitted) })
    on.close()
  }

  <dialog.AlertDialog class="paste" aria-label="Your readings" on.close={on.close()}>
    <h2>"Your readings"</h2>
    <div class="paste-columns">
      <uploads.DropZone class="paste-text" on.files={for file in value { open_file(file) }}>
        <textarea
          aria-label="Force and extension"
          autofocus
          spellcheck="false"
          placeholder="Force (kN), Extension (mm)\n0.00, 0.0000\n0.52, 0.0017\n1.04, 0.0033\n…"
          value={@text}
          on.input={enter(value)}
        ></textarea>
        <uploads.FileButton multiple={false} on.files={for file in value { open_file(file) }}>
          "Open a text or CSV file"
        </uploads.FileButton>
      </uploads.DropZone>
      <div class="paste-details">
        <label class="field">
          <span>"Name"</span>
          <input maxlength="40" placeholder={work.bench.unused_name()} value={edit @name}/>
        </label>
        <EnteredFields entered={edit @lengths}/>
        if @sheet is :ready(found) {
          <ColumnFields headings={found.headings} columns={edit @columns}/>
        }
        if @specimen is some(specimen) { <Preview specimen={specimen}/> }
      </div>
    </div>
    if @text.is_blank() {
      <p class="note">
        "Paste columns from a spreadsheet or the machine. They stay in this browser."
      </p>
    } else if @recording is :refused(problem) {
      <p class="danger" role="alert">{explain(problem)}</p>
    } else if @sheet is :ready(found) {
      <p class="note" role="status">
        "Found {found.rows.size.with_noun("reading", "readings")}, "
        "under {found.lines_above.with_noun("line", "lines")} of headings. Check the units and dimensions."
      </p>
    }
    for label in @lengths.refused() {
      <p class="danger" role="alert">"“{label}” needs {valid_length}."</p>
    }
    <footer class="row">
      <label>
        <input type="checkbox" checked={edit @is_sister}/>"Add as a sister of {work.specimen.name}"
      </label>
      <button class="end" on.click={on.close()}>"Cancel"</button>
      <button class="primary" disabled={@specimen is none} on.click={add()}>"Work it out"</button>
    </footer>
  </dialog.AlertDialog>
}

view ColumnFields(headings: Headings, edit columns: Columns) {
  <div class="column-choice">
    "Force"
    <ColumnSelect
      label="Force column"
      headings={headings.names()}
      column={@columns.force}
      on.change={@columns.choose_force(value, headings)}
    />
    <select aria-label="Force unit" value={edit @columns.force_unit}>
      <option value="" disabled hidden>"Unit?"</option>
      for unit in ForceUnit.all { <option value={unit.name}>{unit.symbol}</option> }
    </select>
    "Extension"
    <ColumnSelect
      label="Extension column"
      headings={headings.names()}
      column={@columns.extension}
      on.change={@columns.choose_extension(value, headings)}
    />
    <select aria-label="Extension unit" value={edit @columns.extension_unit}>
      <option value="" disabled hidden>"Unit?"</option>
      for unit in LengthUnit.all { <option value={unit.name}>{unit.symbol}</option> }
    </select>
  </div>
}

view ColumnSelect(label: Str, headings: [Text], column: Size, on.change: Size) {
  <select aria-label={label} value={column} on.change={on.change(value)}>
    for at, heading in headings key at {
      <option value="{at}">
        if heading.is_blank() { "Column {at + 1}" } else { {heading} }
      </option>
    }
  </select>
}

view Preview(specimen: Specimen) {
  curve = Curve(specimen)

  <figure class="preview plot">
    <svg viewBox="0 0 100 100" preserveAspectRatio="none" role="img" aria-label="Preview">
      <Glow class="curve" path={Frame.whole(curve).trace(curve.points)}/>
    </svg>
    if curve.peak is some(peak) {
      <figcaption>"Peak {prefs.display.show(:stress, peak.stress)}"</figcaption>
    }
  </figure>
}

fn read_sheet(text: Str) -> Attempt<Sheet> {
  :ready(Sheet(text) catch problem { return :refused(problem) })
}

fn read_recording(sheet: Attempt<Sheet>, columns: Columns) -> Attempt<Frozen<Recording>> {
  match sheet {
    :refused(problem) => :refused(problem)
    :ready(found) =>
      :ready(Frozen.of(found.recording(columns) catch problem { return :refused(problem) }))
  }
}

fn build_specimen(
  attempt: Attempt<Frozen<Recording>>,
  name: Str,
  dimensions: Dimensions?,
) -> Specimen? {
  :ready(recording) = attempt else return none
  Specimen { name, recording, dimensions: try dimensions }
}

// Older machines write Latin-1, and losing the µ from "µm" would make every strain wrong.
fn decode(bytes: [u8]) -> Text {
  if bytes.utf8() is some(text) { return text }
  var text = ""
  for byte in bytes { text.push_char(Char(byte)) }
  text
}

fn explain(problem: Problem) -> Text {
  match problem {
    :too_few_rows => "This needs at least {least_rows} lines, each with a force and an extension."
    :too_many_rows => "This page takes up to {most_rows.with_commas()} readings for a specimen."
    :unreadable(number, line) =>
      "Line {number} doesn't read like the others: “{line.first_bytes(60)}”. Mend it or delete it."
    :ambiguous_comma(number) => "The page can't tell whether “{number}” is {number.replace(",", "")} or {number.replace(",", ".")}. "
      + "Paste the readings with another decimal place, or without commas for thousands."
    :same_column => "Force and extension have to be different columns."
    :negative_force =>
      "The force column adds up to less than zero, and this page takes tension as positive. "
        + "Change the signs in your sheet, or pick another column."
    :no_force_unit(heading) => ask_for_unit("force", heading)
    :no_extension_unit(heading) => ask_for_unit("extension", heading)
  }
}

fn ask_for_unit(quantity: Str, heading: Str) -> Text {
  if heading.is_empty() {
    return "No heading gives a unit of {quantity} for this column. Pick the unit yourself."
  }

  "The page can't take a unit of {quantity} from the heading “{heading}”. Pick the unit yourself, or pick another column."
}
