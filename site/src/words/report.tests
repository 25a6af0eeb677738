import ../rules/curve { Curve }
import ../rules/ductility { Ductility }
import ../rules/fixtures { window }
import ../rules/interpretation { Offset, interpret }
import ../rules/specimen { Dimensions, Pieces, Recording, Specimen }
import ../rules/verdict { Specification }

test "whatever was pasted, the working can be written, and its verdict ignores the display" (
  recording: Recording,
  dimensions: Dimensions,
  pieces: Pieces,
  specification: Specification,
  offset: Offset,
  display: Display,
) {
  whole = window(0, recording.readings.size - 1)
  specimen = Specimen {
    name: "Odd",
    recording: Frozen.of(recording),
    dimensions,
    pieces,
    window: whole,
  }

  curve = Curve(specimen)
  ductility = Ductility(specimen, curve)
  interpretation = interpret(curve, whole, offset)
  subject = Subject {
    specimen,
    curve,
    ductility,
    window: whole,
    offset,
    interpretation,
    specification,
    inspected: 0,
  }

  text = write(subject, Survey(curve, ductility, offset, :lenient), display)
  expect not text.contains("NaN") and not text.contains("inf")
  expect text.contains("Verdict: {judge(subject.figures(), specification).label} (")
}
