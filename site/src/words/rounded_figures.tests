import ../rules/units { ksi }

fn in_megapascals(figure: F64, limit: F64) -> Rounded {
  Rounded(Display { digits: 2 }, :stress, :megapascal, figure, limit)
}

test "a figure gets the digits that show why it's rounded as it is" {
  (figure, found, rounded) = each(
    (354.8, "354.8 MPa", "355 MPa"),
    (355.46, "355.46 MPa", "355 MPa"),
    (354.50001, "354.50001 MPa", "355 MPa"),
    (354.5000001, "354.5 MPa", "354 MPa"),
    (500.0, "500 MPa", "500 MPa"),
    (-0.2, "−0.20 MPa", "0 MPa"),
    (-7.0, "−7.0 MPa", "−7 MPa"),
  )
  expect in_megapascals(figure, 355.0)
    == Rounded { found, rounded, step: "1 MPa", limit: "355 MPa" }
}

expect in_megapascals(354.8, 355.00001).limit == "355.00001 MPa"

test "the step keeps its unit, whichever units are on show" {
  expect Rounded(Display {}, :stress, :tenth_of_ksi, 413.6, 60.0 * ksi) == Rounded {
    found: "413.6 MPa = 59.99 ksi",
    rounded: "60.0 ksi",
    step: "0.1 ksi",
    limit: "413.6854 MPa = 60 ksi",
  }

  us = Display { system: :customary }
  expect Rounded(us, :stress, :megapascal, 354.8, 355.0) == Rounded {
    found: "51.46 ksi = 354.8 MPa",
    rounded: "355 MPa",
    step: "1 MPa",
    limit: "51.4884 ksi = 355 MPa",
  }

  expect Rounded(us, :percent, :half_percent, 19.8, 20.0)
    == Rounded { found: "19.80%", rounded: "20.0%", step: "0.5%", limit: "20%" }
}
