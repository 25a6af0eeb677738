import ../rules/rounding { step_for_strength }

expect significant(239.586, 4) == "239.6"
expect significant(188_651.0, 3) == "189000"
expect significant(9.996, 3) == "10.0"
expect significant(0.001, 2) == "0.0010"
expect significant(-0.012345, 3) == "−0.0123"
expect significant(1e-17, 4) == "0"
expect plain(240.0) == "240" and plain(0.1 + 0.2) == "0.3"
expect percent(1, 3) == "33%" and percent(2, 3) == "67%"
expect percent(1, 1000) == "under 1%" and percent(999, 1000) == "over 99%"

test "US units match the published factors" {
  display = Display { system: :customary, digits: 6 }
  expect display.show(:stress, 100.0) == "14.5038 ksi"
  expect display.show(:stiffness, 200_000.0) == "29.0075 Msi"
  expect display.show(:force, 1000.0) == "0.224809 kip"
  expect display.show(:area, 100.0) == "0.155000 in²"
  expect display.show(:length, 50.8) == "2.00000 in"
  expect display.show(:strain, 0.002) == "0.200000%"
}

test "rounding never puts a figure on its limit, or across it" {
  display = Display { digits: 2 }
  expect display.compare(:stress, 239.96, 240.0) == ("239.96 MPa", "240 MPa")
  expect display.compare(:stress, 244.0, 243.0) == ("244 MPa", "243 MPa")
  expect display.compare(:stress, 243.0, 243.0) == ("243 MPa", "243 MPa")
  expect display.compare(:stress, 566.1, 515.0) == ("570 MPa", "515 MPa")
  expect display.compare(:stress, 240.00001, 240.00002) == ("240.00001 MPa", "240.00002 MPa")
}

type Millionths = Int where 1000 <= it <= 1_000_000_000

test "a limit that's typed in ksi, with up to six decimals, is known for one" (limit: Millionths) {
  typed = read_back("{limit / 1_000_000}.{(limit % 1_000_000).zero_pad(6)}")
  expect step_for_strength(Display { system: :customary }.amount(:stress, typed)) == :tenth_of_ksi
}
