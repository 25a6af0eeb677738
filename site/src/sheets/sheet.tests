import ./helpers { first_of, read }

test "a damaged line is refused by its number" {
  line = each("1O0\t0.5", "100", "1\t2\t3", "1,5\t0.5", "0,012\t0.5", "NaN\t1", "1e99\t1", "End")
  text = "Force\tExtension\n1\t0.1\n\n{line}\n{"2\t0.2\n".repeat(5)}"
  expect read(text) fails Problem.unreadable(4, _)
}

test "there have to be enough rows" {
  expect read(
    each("", "hello", "1\n2\n3\n4\n5\n6", "1 2\n3 4\n5 6\n7 8")
  ) fails Problem.too_few_rows
}

test "the longest pull is read, and a longer one is refused" {
  expect read("1 2\n".repeat(20_000)).readings.size == 20_000
  expect read("1 2\n".repeat(20_001)) fails Problem.too_many_rows
}

test "any readings come back exactly as they were written, unless their force adds up to under 0" (
  more: List<Reading>,
) {
  readings = List.filled(5, Reading { force: 0.0, extension: 0.0 }) + more
  separator = each("\t", ",", ";", " ")
  text = readings.map(reading => "{reading.force}{separator}{reading.extension}").join("\n")
  if more.sum(reading => F64(reading.force)) < 0.0 {
    expect read(text) fails Problem.negative_force
  } else {
    expect read(text).readings == readings
  }
}

test "only the chosen force column has to add up to tension" {
  expect first_of("Cell B,Extension,Load", "-5,-2,1") == (1.0, -2.0)
  expect read("Cell B,Extension,Load\n{"5,2,-1\n".repeat(5)}") fails Problem.negative_force
}
