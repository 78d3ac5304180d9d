// The limits that a show declares for its grades.
pub module

import ./cdl { Cdl, Rgb }

// Both ends are allowed. Every shot starts with a power and a saturation of 1.
pub data Range { low: F64, high: F64 } where low <= 1 <= high, "has to include 1"

pub data Bounds { power: Range, saturation: Range }

pub const usual: Bounds = Bounds {
  power: Range { low: 0.1, high: 4 },
  saturation: Range { low: 0, high: 4 },
}

pub type Breach = not_finite | power | saturation

// Returns the reason that `grade` can't be stored, if there is one.
pub fn Bounds.breach(self, grade: Cdl) -> Breach? {
  claim (result is none) == is_within(grade, self)

  if not (is_finite(grade.slope)
      and is_finite(grade.offset)
      and is_finite(grade.power)
      and grade.saturation.is_finite()) {
    return :not_finite
  }

  if not @power.has_all(grade.power) { return :power }
  if not @saturation.has(grade.saturation) { return :saturation }
  none
}

pub spec fn is_within(grade: Cdl, bounds: Bounds) -> Bool {
  bounds.power.low <= grade.power.red <= bounds.power.high
    and bounds.power.low <= grade.power.green <= bounds.power.high
    and bounds.power.low <= grade.power.blue <= bounds.power.high
    and bounds.saturation.low <= grade.saturation <= bounds.saturation.high
    and every i in 0..10 { grade.values()[i].is_finite() }
}

fn Range.has(self, value: F64) -> Bool { @low <= value <= @high }

fn Range.has_all(self, color: Rgb) -> Bool {
  @has(color.red) and @has(color.green) and @has(color.blue)
}

fn is_finite(color: Rgb) -> Bool {
  color.red.is_finite() and color.green.is_finite() and color.blue.is_finite()
}
