import ../rules/fixtures { survey_of, window }
import ../rules/interpretation { Offset }
import ../rules/specimen { Dimensions, Pieces, Recording, Specimen }
import ../rules/verdict { Specification }

test "whatever was pasted, the working can be written, and its verdict ignores the display" (
  recording: Recording,
  dimensions: Dimensions,
  pieces: Pieces,
  specification: Specification,
  offset: Offset,
  display: Display,
) {
  whole = window(0, recording.readings.size - 1)
  specimen = Specimen {
    name: "Odd",
    recording: Frozen.of(recording),
    dimensions,
    pieces,
    window: whole,
  }

  subject = Subject { worked: Worked(specimen, offset), specification, inspected: 0 }
  text = write(subject, survey_of(specimen, offset, :lenient), display)
  expect not text.contains("NaN") and not text.contains("inf")
  expect text.contains("Verdict: {judge(subject.worked.figures, specification).label} (")
}
