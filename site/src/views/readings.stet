// Every raw reading, with what became of it, and the means to exclude or restore it.
import fields
import extra/data_table { column }
import ../rules/curve { point_at }
import ../state/focus
import ../state/prefs
import ../state/work
import ../words/working { Step }

table Listing | label: Str {
  every       | "All"
  lit         | "Behind this result"
  excluded    | "Excluded"
}

pub data Entry { number: Size, force: F64, extension: F64 }
pub Entry is fields.Fields

pub view Readings() {
  var listing = Listing.every

  live recording = work.specimen.recording
  live excluded = work.specimen.excluded
  live lit = Set.of(focus.working.readings.map(point => Int(point.index)))
  live all = List.filled_by(@recording.readings.size, index => Entry {
    number: index + 1,
    force: @recording.readings[index].force,
    extension: @recording.readings[index].extension,
  })

  live listed = match @listing {
    :every => @all
    :lit => @all.filter(entry => @lit.has(entry.number - 1))
    :excluded => @all.filter(entry => @excluded.has(entry.number - 1))
  }

  live places =
    (most_places(@all.map(entry => entry.force)), most_places(@all.map(entry => entry.extension)))
  live columns = [
    column("number", "No.", width: 80),
    column("force", "Raw force, {@recording.force_unit.symbol}", width: 135),
    column("extension", "Raw extension, {@recording.extension_unit.symbol}", width: 165),
    column(
      "stress",
      "Stress, {prefs.display.unit(:stress)}",
      width: 108,
      numeric: true,
      has_data: false,
    ),
    column("strain", "Strain, %", width: 108, numeric: true, has_data: false),
    column("slack", "Less slack, %", width: 108, numeric: true, has_data: false),
    column("use", "Use", width: 125, has_data: false),
    data_table.actions_column("Exclude or restore", width: 84),
  ]
  live table = data_table.table(
    @listed,
    entry => "{entry.number}",
    @columns,
    is_paged: false,
    selectable: true,
  )

  // After a removal, another specimen can have this one's place, and so this view.
  task forget_ticks {
    restart on @recording

    @table.clear_selection()
  }

  fn exclude_ticked() {
    work.change(:exclude(@table.selected_rows().map(entry => entry.number - 1)))
    @table.clear_selection()
  }

  <section class="panel readings" aria-label="Readings">
    <header>
      <h2>"{@all.size.with_commas()} readings, {@excluded.size.with_commas()} excluded"</h2>
      <div class="segmented" role="group" aria-label="Readings to list">
        for choice in Listing.all {
          <button aria-pressed={@listing == choice} on.click={@listing = choice}>
            {choice.label}
          </button>
        }
      </div>
      <div class="row">
        <button class="small" disabled={@table.selected.is_empty()} on.click={exclude_ticked()}>
          "Exclude ticked"
        </button>
        <button
          class="small"
          disabled={@excluded.is_empty()}
          on.click={work.change(:restore(work.curve.excluded.map(point => Int(point.index))))}
        >
          "Restore all"
        </button>
      </div>
    </header>
    <data_table.Table table={@table} label="Raw readings" empty="There are none." cards={false}>
      view row(at, row) {
        index = row.record.number - 1
        <data_table.TableRow
          table={@table}
          index={at}
          row={row}
          class.is-lit={@lit.has(index)}
          class.is-excluded={@excluded.has(index)}
        >
          view cell(entry, field) { <Cell entry={entry} field={field} places={@places}/> }
        </data_table.TableRow>
      }
    </data_table.Table>
  </section>
}

view Cell(entry: Entry, field: Str, places: (Int, Int)) {
  index = entry.number - 1
  point = point_at(work.specimen, index)

  match field {
    "number" => "{entry.number}"
    "force" => "{in_full(entry.force, places.0)}"
    "extension" => "{in_full(entry.extension, places.1)}"
    "stress" => <Result
      step={:stress}
      index={index}
      text={prefs.display.number(:stress, point.stress)}
    />
    "strain" => <Result
      step={:strain}
      index={index}
      text={prefs.display.number(:strain, point.strain)}
    />
    "slack" => if work.interpretation.fit() is some(fit) {
      <Result
        step={:slack}
        index={index}
        text={prefs.display.number(:strain, point.strain - fit.slack())}
      />
    }
    "use" => <span class="use" class.fit={work.window.has(index)}>{use_of(index)}</span>
    else => <ExcludeButton class="ghost" index={index}/>
  }
}

view Result(step: Step, index: Size, text: Str) {
  <button class="link" on.click={focus.go_to(index, step)}>{text}</button>
}

pub view ExcludeButton(index: Size, children: view(), ...button) {
  live is_excluded = work.specimen.excluded.has(index)
  live verb = if @is_excluded { "Restore" } else { "Exclude" }

  <button
    class="small"
    aria-label="{@verb} reading {index + 1}"
    on.click={work.change(if @is_excluded { :restore([index]) } else { :exclude([index]) })}
    ...
  >
    {@verb} children()
  </button>
}

fn use_of(index: Size) -> Text {
  crossing = work.interpretation.crossing()
  if work.specimen.excluded.has(index) { return "Excluded" }
  if work.curve.after_break.first() is some(fallen) and index >= fallen.index {
    return "After the break"
  }

  if crossing?.before.index == index or crossing?.after.index == index { return "Beside the yield" }
  if work.curve.peak?.index == index { return "Peak" }
  if work.window.has(index) { "In the window" } else { "" }
}

fn count_places(value: F64) -> Int { value.without_exponent().cut('.').1?.size else 0 }

fn most_places(values: [F64]) -> Int { min(values.map(count_places).max() else 0, 8) }

// A raw number is never rounded. It only gets zeros after it, to line up its column.
fn in_full(value: F64, places: Int) -> Text {
  if count_places(value) < places { value.to_fixed(places) } else { value.without_exponent() }
}
