// The controls that several panels share.
import widgets/toasts
import ../rules/specimen { Dimensions, Millimeters, Pieces, Section }
import ../state/prefs
import ../words/display { Quantity, read_back }

pub const valid_length = "a length from 1 µm to 100 m"

pub view Field(label: Str, unit: Str, children: view()) {
  <label class="field">
    <span>{label}</span>
    <span class="input">children()<span class="muted">{unit}</span></span>
  </label>
}

// The `amount` and what's sent are in the rules' units. Only typing sends anything, so showing an
// amount in other units can't change it.
pub view AmountField(label: Str, quantity: Quantity, amount: F64?, on.change: F64?) {
  live shown = amount.map(given => read_back(prefs.display.entry(quantity, given)))

  <Field label={label} unit={prefs.display.unit(quantity)}>
    <input
      inputmode="decimal"
      aria-label={label}
      placeholder="none"
      value={@shown}
      on.change={on.change(value.map(typed => prefs.display.amount(quantity, typed)))}
    />
  </Field>
}

pub fn refuse(label: Str, wanted: Str) {
  toasts.show("“{label}” needs {wanted}, so it's been left as it was.", kind: :warning)
}

view OptionalLengthField(label: Str, length: Millimeters?, on.change: Millimeters?) {
  <AmountField
    label={label}
    quantity={:length}
    amount={length}
    on.change={
      if value is none {
        on.change(none)
      } else if value is some(typed) and Millimeters.of(typed) is some(valid) {
        on.change(valid)
      } else {
        refuse(label, valid_length)
      }
    }
  />
}

view LengthField(label: Str, length: Millimeters, on.change: Millimeters) {
  <OptionalLengthField
    label={label}
    length={length}
    on.change={if value is some(valid) { on.change(valid) } else { refuse(label, valid_length) }}
  />
}

pub view SectionChoice(is_round: Bool, on.switch) {
  <div class="field">
    <span>"Section"</span>
    <div class="segmented" role="group" aria-label="Section">
      <button type="button" aria-pressed={is_round} on.click={if not is_round { on.switch() }}>
        "Round"
      </button>
      <button type="button" aria-pressed={not is_round} on.click={if is_round { on.switch() }}>
        "Flat"
      </button>
    </div>
  </div>
}

pub view DimensionFields(dimensions: Dimensions, on.change: Dimensions) {
  fn set_section(section: Section) { on.change(Dimensions { ..dimensions, section }) }

  <SectionChoice
    is_round={dimensions.section is :round(_)}
    on.switch={set_section(match dimensions.section {
      :round(across) => :flat(across, across)
      :flat(width, _) => :round(width)
    })}
  />
  match dimensions.section {
    :round(diameter) => <LengthField
      label="Diameter"
      length={diameter}
      on.change={set_section(:round(value))}
    />
    :flat(width, thickness) => {
      <LengthField label="Width" length={width} on.change={set_section(:flat(value, thickness))}/>
      <LengthField
        label="Thickness"
        length={thickness}
        on.change={set_section(:flat(width, value))}
      />
    }
  }
  <LengthField
    label="Gauge length"
    length={dimensions.gauge_length}
    on.change={on.change(Dimensions { ..dimensions, gauge_length: value })}
  />
}

pub view PieceFields(pieces: Pieces, section: Section, on.change: Pieces) {
  <OptionalLengthField
    label="Final gauge length"
    length={pieces.gauge_length}
    on.change={on.change(Pieces { ..pieces, gauge_length: value })}
  />
  if section is :round(_) {
    <OptionalLengthField
      label="Final diameter"
      length={pieces.diameter}
      on.change={on.change(Pieces { ..pieces, diameter: value })}
    />
  } else {
    <OptionalLengthField
      label="Final width"
      length={pieces.width}
      on.change={on.change(Pieces { ..pieces, width: value })}
    />
    <OptionalLengthField
      label="Final thickness"
      length={pieces.thickness}
      on.change={on.change(Pieces { ..pieces, thickness: value })}
    />
  }
}

pub view IconButton(label: Str, children: view(), ...button) {
  <button class="ghost icon small" aria-label={label} data-tip={label} ...>children()</button>
}
