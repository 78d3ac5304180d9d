import ./cdl { gray, neutral }

test "a bound is allowed, and the next float past it isn't" {
  (end, outward) = each((0.1, 0.0), (4.0, 5.0))
  expect usual.breach(Cdl { ..neutral, power: gray(end) }) is none

  past = end.nextafter(outward)
  power = each(
    Rgb { ..gray(1), red: past },
    Rgb { ..gray(1), green: past },
    Rgb { ..gray(1), blue: past },
  )
  expect usual.breach(Cdl { ..neutral, power }) == :power
}

test "saturation has bounds of its own" {
  (end, outward) = each((0.0, -1.0), (4.0, 5.0))
  expect usual.breach(Cdl { ..neutral, saturation: end }) is none
  expect usual.breach(Cdl { ..neutral, saturation: end.nextafter(outward) }) == :saturation
}

test "slope and offset only have to be finite" {
  expect usual.breach(Cdl { ..neutral, slope: gray(-1e300), offset: gray(1e300) }) is none
  bad = each(F64.nan(), F64.infinity(), -F64.infinity())
  expect usual.breach(Cdl { ..neutral, slope: gray(bad) }) == :not_finite
  expect usual.breach(Cdl { ..neutral, offset: gray(bad) }) == :not_finite
}
