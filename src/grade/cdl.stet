// The arithmetic of grades. It knows nothing of shots, versions or files.
pub module

pub data Rgb { red: F64, green: F64, blue: F64 }

pub Rgb is vector

// The ten values of a color decision list. It's either a grade, or a relative change to one.
pub data Cdl { slope: Rgb, offset: Rgb, power: Rgb, saturation: F64 }

pub Cdl is vector

pub fn gray(value: F64) -> Rgb { Rgb { red: value, green: value, blue: value } }

// The grade that leaves a picture as it was shot.
pub const neutral: Cdl = Cdl { slope: gray(1), offset: gray(0), power: gray(1), saturation: 1 }

// The relative change that moves nothing.
pub const no_change: Cdl = Cdl { slope: gray(0), offset: gray(0), power: gray(0), saturation: 0 }

// Returns the ten values in their usual order: slope, offset and power, and then saturation.
pub fn Cdl.values(self) -> [F64; 10] {
  [
    @slope.red,
    @slope.green,
    @slope.blue,
    @offset.red,
    @offset.green,
    @offset.blue,
    @power.red,
    @power.green,
    @power.blue,
    @saturation,
  ]
}

// The list leaves nothing out. The digest, comparisons and the claims about grades all rely on
// that.
pub proof fn values_tell_grades_apart(a: Cdl, b: Cdl) {
  claim identical(a.values(), b.values()) == identical(a, b)
}

// Returns the values' exact bit patterns. Only tests use this, as a check that doesn't rely on
// `has_same_bits`.
pub fn Cdl.bits(self) -> List<u64> { @values().map(value => value.bits()) }

// Compare grades by this, since `==` takes -0 for 0.
pub fn Cdl.has_same_bits(self, other: Cdl) -> Bool {
  claim if result { identical(self, other) }
  claim if identical(self, other) and every i in 0..10 { @values()[i].is_finite() } { result }

  (mine, theirs) = (@values(), other.values())
  for i in 0..10 {
    if mine[i].bits() != theirs[i].bits() { return false }
  }

  true
}

// Returns this grade after a relative change.
pub fn Cdl.moved(self, delta: Cdl) -> Cdl {
  claim every i in 0..10 {
    is_moved(@values()[i], delta.values()[i], result.values()[i])
  }

  self + delta.map(addend)
}

// Adding 0 would turn a stored -0 into 0, but adding -0 leaves every float as it is.
fn addend(amount: F64) -> F64 {
  if amount == 0 { -0.0 } else { amount }
}

fn Rgb.map(self, f: fn(F64) -> F64) -> Rgb {
  Rgb { red: f(@red), green: f(@green), blue: f(@blue) }
}

fn Cdl.map(self, f: fn(F64) -> F64) -> Cdl {
  Cdl {
    slope: @slope.map(f),
    offset: @offset.map(f),
    power: @power.map(f),
    saturation: f(@saturation),
  }
}

// A value gets its own part of a change added to it, and keeps its bits if that part is zero.
pub spec fn is_moved(was: F64, amount: F64, now: F64) -> Bool {
  identical(now, if amount == 0 { was } else { was + amount })
}
