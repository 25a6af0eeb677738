import ../rules/curve { Curve }
import ../rules/fixtures { window }
import ../rules/interpretation { Offset, interpret }
import ../rules/specimen { Dimensions, Recording, Specimen }
import ../rules/verdict { Limits }

test "whatever was pasted, the working can be written, and its verdict ignores the display" (
  recording: Recording,
  dimensions: Dimensions,
  limits: Limits,
  offset: Offset,
  display: Display,
) {
  whole = window(0, recording.readings.size - 1)
  specimen = Specimen { name: "Odd", recording: Frozen.of(recording), dimensions, window: whole }
  curve = Curve(specimen)
  interpretation = interpret(curve, whole, offset)
  subject = Subject { specimen, curve, window: whole, offset, interpretation, limits, inspected: 0 }
  text = write(subject, Survey(curve, offset, :lenient), display)
  expect not text.contains("NaN") and not text.contains("inf")
  expect text.contains("Verdict: {judge(Figures(curve, interpretation), limits).label} (")
}
