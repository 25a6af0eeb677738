// The panels in which a technician says what was pulled, and what it has to meet.
import ../rules/criteria { Criterion }
import ../rules/interpretation { Offset }
import ../state/work
import ../words/limits { describe_range, quantity_of }
import ./fields { AmountField, DimensionFields, PieceFields, refuse }
import ./pins { Pins }
import ./specimens { Specimens }

pub view Setup() {
  <div class="setup">
    <Specimens/>
    <section class="panel" aria-label="Dimensions">
      <h2>"Dimensions"</h2>
      <DimensionFields
        dimensions={work.specimen.dimensions}
        on.change={work.change(:measure(value))}
      />
      <h2>"Broken pieces"</h2>
      <PieceFields
        pieces={work.specimen.pieces}
        section={work.specimen.dimensions.section}
        on.change={work.change(:measure_pieces(value))}
      />
    </section>
    <Limits/>
    <Pins/>
  </div>
}

view Limits() {
  <section class="panel" aria-label="Your limits">
    <h2>"Your limits"</h2>
    for criterion in Criterion.all {
      <AmountField
        label={criterion.label}
        quantity={quantity_of(criterion)}
        amount={work.limits.get(criterion)}
        on.change={set_limit(criterion, value)}
      />
    }
    <AmountField
      label="Yield offset"
      quantity={:strain}
      amount={work.offset / 100.0}
      on.change={set_offset(value)}
    />
    <label class="tick-box">
      <input
        type="checkbox"
        checked={work.specification.is_rounded}
        on.change={work.apply(:round_before_judging(checked))}
      />
      "Round before judging"
    </label>
  </section>
}

fn set_limit(criterion: Criterion, amount: F64?) {
  typed = amount else return work.apply(:set_limit(criterion, none))
  if criterion.takes(typed) {
    work.apply(:set_limit(criterion, typed))
  } else {
    refuse(criterion.label, describe_range(criterion))
  }
}

fn set_offset(strain: F64?) {
  if strain is some(typed) and Offset.of((typed * 100.0).round_to(9)) is some(offset) {
    work.apply(:set_offset(offset))
  } else {
    refuse("Yield offset", "a strain from 0.01% to 5%")
  }
}
