// How a limit is shown, and asked for.
import ../rules/criteria { Criterion }
import ./display { Quantity, plain }

pub table quantity_of(criterion: Criterion) -> Quantity {
  :least_yield or :most_yield or :least_peak => :stress
  :least_stiffness                           => :stiffness
  :least_elongation or :least_reduction      => :percent
}

// The limits that a criterion takes, in the same words whichever units are on show.
pub fn describe_range(criterion: Criterion) -> Text {
  (lowest, highest) = (criterion.lowest, criterion.highest)
  if quantity_of(criterion) == :percent {
    return "a figure from {plain(lowest)}% to {plain(highest)}%"
  }

  gigapascals = (highest / 1000.0).to_int() else panic("a limit is finite")
  "a figure from {plain(lowest * 1000.0)} kPa to {gigapascals.with_commas()} GPa"
}

expect describe_range(:least_stiffness) == "a figure from 1 kPa to 10,000 GPa"
expect describe_range(:least_elongation) == "a figure from 0.01% to 1000%"
expect describe_range(:least_reduction) == "a figure from 0.01% to 100%"
