// The controls that several panels share.
import widgets/toasts
import ../rules/specimen { Dimensions, Millimeters, Section }
import ../state/prefs
import ../words/display { Quantity, read_back }

// The `amount` and what's sent are in the rules' units. Only typing sends anything, so showing an
// amount in other units can't change it.
pub view AmountField(label: Str, quantity: Quantity, amount: F64?, on.change: F64?) {
  live shown = amount.map(given => read_back(prefs.display.entry(quantity, given)))

  <label class="field">
    <span>{label}</span>
    <span class="input">
      <input
        inputmode="decimal"
        aria-label={label}
        placeholder="none"
        value={@shown}
        on.change={on.change(value.map(typed => prefs.display.amount(quantity, typed)))}
      />
      <span class="muted">{prefs.display.unit(quantity)}</span>
    </span>
  </label>
}

pub fn refuse(label: Str, wanted: Str) {
  toasts.show("“{label}” needs {wanted}, so it's been left as it was.", kind: :warning)
}

view LengthField(label: Str, length: Millimeters, on.change: Millimeters) {
  <AmountField
    label={label}
    quantity={:length}
    amount={length}
    on.change={
      if value is some(typed) and Millimeters.of(typed) is some(valid) {
        on.change(valid)
      } else {
        refuse(label, "a length from 1 µm to 100 m")
      }
    }
  />
}

pub view DimensionFields(dimensions: Dimensions, on.change: Dimensions) {
  fn set_section(section: Section) { on.change(Dimensions { ..dimensions, section }) }

  <div class="field">
    <span>"Section"</span>
    <div class="segmented" role="group" aria-label="Section">
      <button
        type="button"
        aria-pressed={dimensions.section is :round(_)}
        on.click={if dimensions.section is :flat(width, _) { set_section(:round(width)) }}
      >
        "Round"
      </button>
      <button
        type="button"
        aria-pressed={dimensions.section is :flat(_, _)}
        on.click={if dimensions.section is :round(across) { set_section(:flat(across, across)) }}
      >
        "Flat"
      </button>
    </div>
  </div>
  match dimensions.section {
    :round(diameter) => <LengthField
      label="Diameter"
      length={diameter}
      on.change={set_section(:round(value))}
    />
    :flat(width, thickness) => {
      <LengthField label="Width" length={width} on.change={set_section(:flat(value, thickness))}/>
      <LengthField
        label="Thickness"
        length={thickness}
        on.change={set_section(:flat(width, value))}
      />
    }
  }
  <LengthField
    label="Gauge length"
    length={dimensions.gauge_length}
    on.change={on.change(Dimensions { ..dimensions, gauge_length: value })}
  />
}

pub view IconButton(label: Str, children: view(), ...button) {
  <button class="ghost icon small" aria-label={label} data-tip={label} ...>children()</button>
}
