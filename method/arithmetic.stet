// The operations that the method is written in. It's given once, in this folder, and can then be
// read in doubles, as the library works, or in exact fractions.

pub trait Arithmetic: Copy {
  spec zero() -> Self
  spec one() -> Self
  spec two() -> Self
  spec plus(self, other: Self) -> Self
  spec minus(self, other: Self) -> Self
  spec times(self, other: Self) -> Self
  spec over(self, other: Self) -> Self
  spec negated(self) -> Self
  spec magnitude(self) -> Self
  spec is_below(self, other: Self) -> Bool
  spec is_at_most(self, other: Self) -> Bool

  // What's taken for rounding in a family's sum, where the magnitudes of its terms add up to
  // `self`. `count` is the number of members plus the number of old layers with air.
  spec noise(self, count: Int) -> Self
}

pub F64 is Arithmetic {
  spec fn zero() -> F64 { 0.0 }
  spec fn one() -> F64 { 1.0 }
  spec fn two() -> F64 { 2.0 }
  spec fn plus(self, other: F64) -> F64 { self + other }
  spec fn minus(self, other: F64) -> F64 { self - other }
  spec fn times(self, other: F64) -> F64 { self * other }
  spec fn over(self, other: F64) -> F64 { self / other }
  spec fn negated(self) -> F64 { -self }
  spec fn magnitude(self) -> F64 { @abs() }
  spec fn is_below(self, other: F64) -> Bool { self < other }
  spec fn is_at_most(self, other: F64) -> Bool { self <= other }
  spec fn noise(self, count: Int) -> F64 {
    if 0 <= count <= 1 << 57 { 4.0 * F64(count) * F64.epsilon() * self + 1e-320 } else { F64.nan() }
  }
}

pub spec fn least<N: Arithmetic>(a: N, b: N) -> N {
  if a.is_below(b) { a } else { b }
}

pub spec fn most<N: Arithmetic>(a: N, b: N) -> N {
  if b.is_below(a) { a } else { b }
}
