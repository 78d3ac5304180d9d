// Writes a number with the fewest digits that read back as its exact bits.

pub fn shortest(value: F64) -> Text {
  if is_negative_zero(value) { "-0" } else { "{value}" }
}

pub fn without_exponent(value: F64) -> Text {
  if is_negative_zero(value) { "-0" } else { value.without_exponent() }
}

// Both of the library's forms drop the sign of a zero.
fn is_negative_zero(value: F64) -> Bool { value.bits() == (-0.0).bits() }
