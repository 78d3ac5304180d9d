test "each value moves by its own amount" {
  delta = Cdl {
    slope: Rgb { red: 1, green: 2, blue: 3 },
    offset: Rgb { red: 4, green: 5, blue: 6 },
    power: Rgb { red: 7, green: 8, blue: 9 },
    saturation: -0.5,
  }

  expect neutral.moved(delta).values() == [2.0, 3.0, 4.0, 4.0, 5.0, 6.0, 8.0, 9.0, 10.0, 0.5]
}

test "a value that isn't moved keeps its bits, even a negative zero" {
  grade = Cdl { ..neutral, offset: gray(F64.from_bits(0x8000_0000_0000_0000)) }
  expect grade.moved(no_change).bits() == grade.bits()
  expect grade.bits() != neutral.bits()
}

test "a change and its opposite needn't cancel, which is why a revert copies the stored grade" {
  delta = Cdl { ..no_change, saturation: 0.4 }
  expect neutral.moved(delta).moved(-delta).bits() != neutral.bits()
}

test "grades have the same bits only if all ten values do" (a: Cdl, b: Cdl) {
  expect a.has_same_bits(a) and a.has_same_bits(b) == (a.bits() == b.bits())
  expect not neutral.has_same_bits(Cdl { ..neutral, offset: gray(-0.0) })
}
