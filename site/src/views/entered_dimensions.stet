// The paste dialog's dimensions. Each is worked out from what its field shows, so there's no
// earlier length for a blank or refused one to fall back on.
import editing { Draft }
import ../rules/specimen { Dimensions, Millimeters }
import ../state/prefs
import ../words/display { Display, read_back }
import ./fields { Field, SectionChoice }

// `typed` is in the units of `display`. It starts as the `first` length, rounded.
data Entry { typed: Draft<F64>, display: Display, first: Millimeters }

// `across` is the diameter or the width.
pub type Entered { is_round: Bool, across: Entry, thickness: Entry, gauge_length: Entry }

fn Entry.new(first: Millimeters, display: Display) -> Entry {
  Entry { typed: Draft.of(read_back(display.entry(:length, first))), display, first }
}

fn Entry.length(self) -> Millimeters? {
  // Showing a length mustn't round it.
  if @typed.text() == Entry(@first, @display).typed.text() { return @first }
  Millimeters.of(@display.amount(:length, try @typed.value()))
}

pub fn Entered.new(dimensions: Dimensions, display: Display) -> Entered {
  (across, thickness) = match dimensions.section {
    :round(diameter) => (diameter, diameter)
    :flat(width, thickness) => (width, thickness)
  }

  Entered {
    is_round: dimensions.section is :round(_),
    across: Entry(across, display),
    thickness: Entry(thickness, display),
    gauge_length: Entry(dimensions.gauge_length, display),
  }
}

pub fn Entered.dimensions(self) -> Dimensions? {
  across = try @across.length()
  Dimensions {
    section: if @is_round { :round(across) } else { :flat(across, try @thickness.length()) },
    gauge_length: try @gauge_length.length(),
  }
}

// The labels of the fields that are blank or refused.
pub fn Entered.refused(self) -> List<Text> {
  var labels = List<Text>()
  if @across.length() is none { labels.push(@across_label()) }
  if not @is_round and @thickness.length() is none { labels.push("Thickness") }
  if @gauge_length.length() is none { labels.push("Gauge length") }
  labels
}

fn Entered.across_label(self) -> Text {
  if @is_round { "Diameter" } else { "Width" }
}

fn Entered.switch_section(edit self) {
  if @is_round { @thickness = @across }
  @is_round = not @is_round
}

pub view EnteredFields(edit entered: Entered) {
  <SectionChoice is_round={@entered.is_round} on.switch={@entered.switch_section()}/>
  <EntryField label={@entered.across_label()} entry={edit @entered.across}/>
  if not @entered.is_round {
    <EntryField label="Thickness" entry={edit @entered.thickness}/>
  }
  <EntryField label="Gauge length" entry={edit @entered.gauge_length}/>
}

view EntryField(label: Str, edit entry: Entry) {
  // Another tab can switch the units while the dialog is open.
  task follow_units {
    restart on prefs.display.system

    if @entry.length() is some(length) { @entry = Entry(length, prefs.display) }
  }

  <Field label={label} unit={@entry.display.unit(:length)}>
    <input
      inputmode="decimal"
      aria-label={label}
      aria-invalid={@entry.length() is none}
      value={edit @entry.typed}
    />
  </Field>
}
