expect RoundingStep.megapascal.round(354.8) == 355.0
expect RoundingStep.megapascal.round(354.4) == 354.0
expect RoundingStep.tenth_of_ksi.round(413.6) == 60.0 * ksi
expect RoundingStep.half_percent.round(19.74) == 19.5
expect RoundingStep.whole_percent.round(0.4) == 0.0

test "halfway goes to the even number of steps, within the allowance for a tie and no further" (
  pairs: i16,
) {
  (step, size) = each(
    (RoundingStep.megapascal, 1.0),
    (:tenth_of_ksi, 0.6894757293168361),
    (:half_percent, 0.5),
    (:whole_percent, 1.0),
  )
  even = 2.0 * F64(pairs) * size
  for side in [-1.0, 1.0] {
    halfway = even + side * size / 2.0
    for off in [-0.9e-6, 0.0, 0.9e-6] { expect step.round(halfway + off).is_near(even, 1e-9) }
    expect step.round(halfway + side * 1.1e-6).is_near(even + side * size, 1e-9)
  }
}

test "a figure is rounded just as it would be in whole thousandths" (thousandths: i32) {
  (step, unit, size) = each(
    (RoundingStep.megapascal, 1.0, 1000),
    (:tenth_of_ksi, 6.894757293168361, 100),
    (:half_percent, 1.0, 500),
    (:whole_percent, 1.0, 1000),
  )
  below = Int(thousandths).floor_div(size)
  nearest = [below, below + 1].min_by(count => ((count * size - thousandths).abs(), count % 2 != 0))
    else panic("there are two")
  expect step.round(F64(thousandths) / 1000.0 * unit) == F64(nearest * size) / 1000.0 * unit
}

test "no limit of up to 5000 MPa, to two decimals, passes for one in ksi" {
  for hundredths in 1..=500_000 {
    expect step_for_strength(F64(hundredths) / 100.0) == :megapascal
  }
}
