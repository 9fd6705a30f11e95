// Any few fractions are whole numbers of some small unit. Counting in it turns what's to be proved
// of them into sums and comparisons of integers. A `scale` is the number of units in 1.
import /method/arithmetic { Arithmetic }
import /method/fraction { Fraction, ratio }

pub spec fn units(x: Fraction, scale: Int) -> Int {
  opaque

  x.numerator * scale / x.denominator
}

pub spec fn is_whole(x: Fraction, scale: Int) -> Bool {
  opaque

  scale > 0 and x.numerator * scale == units(x, scale) * x.denominator
}

// It's exactly `count` units.
pub spec fn counts(x: Fraction, scale: Int, count: Int) -> Bool {
  is_whole(x, scale) and units(x, scale) == count
}

pub proof fn is_counted(x: Fraction, scale: Int, count: Int) {
  require scale > 0
  claim counts(x, scale, count) == (x.numerator * scale == count * x.denominator)
}

// A scale in which all of these are whole.
pub spec fn scale_for(numbers: [Fraction]) -> Int {
  opaque

  claim result > 0

  last = numbers.last() else return 1
  scale_for(numbers[..numbers.size - 1]) * last.denominator
}

pub proof fn all_are_whole(numbers: [Fraction]) {
  claim every x in numbers { is_whole(x, scale_for(numbers)) }

  if numbers.last() is some(last) {
    others = numbers[..numbers.size - 1]
    scale = scale_for(others)
    all_are_whole(others)
    prove scale_for(numbers) == scale * last.denominator
    prove every x in others { is_whole(x, scale * last.denominator) } by {
      in_finer_units(x, scale, last.denominator)
    }
  }
}

pub proof fn parts_are_whole(first: [Fraction], second: [Fraction], scale: Int) {
  require every x in first + second { is_whole(x, scale) }
  claim (every x in first { is_whole(x, scale) }) and every x in second { is_whole(x, scale) }
}

pub proof fn in_finer_units(x: Fraction, scale: Int, factor: Int) {
  require is_whole(x, scale), factor > 0
  claim counts(x, scale * factor, units(x, scale) * factor)
}

pub proof fn zero_in_units(scale: Int) {
  require scale > 0
  claim counts(Fraction.zero(), scale, 0)
}

pub proof fn add_units(a: Fraction, b: Fraction, scale: Int) {
  spec (m, n) = (units(a, scale), units(b, scale))

  require is_whole(a, scale), is_whole(b, scale)

  claim counts(a.plus(b), scale, m + n), counts(a.minus(b), scale, m - n)

  is_counted(a.minus(b), scale, m - n)
}

pub proof fn multiply_units(a: Fraction, a_scale: Int, b: Fraction, b_scale: Int) {
  spec (m, n) = (units(a, a_scale), units(b, b_scale))

  require is_whole(a, a_scale), is_whole(b, b_scale)

  claim counts(a.times(b), b_scale * a_scale, m * n)

  is_counted(a, a_scale, m)
  is_counted(b, b_scale, n)
  is_counted(a.times(b), b_scale * a_scale, m * n)
}

pub proof fn double_units(x: Fraction, scale: Int) {
  require is_whole(x, scale)
  claim counts(Fraction.two().times(x), scale, 2 * units(x, scale))

  multiply_units(Fraction.two(), 1, x, scale)
}

pub proof fn compare_units(a: Fraction, b: Fraction, scale: Int) {
  spec (m, n) = (units(a, scale), units(b, scale))

  require is_whole(a, scale), is_whole(b, scale)

  claim a.is_below(b) == (m < n), b.is_below(a) == (n < m)
  claim a.is_at_most(b) == (m <= n), b.is_at_most(a) == (n <= m)
  claim a.is_equal_to(b) == (m == n)
}

pub proof fn negate_units(x: Fraction, scale: Int) {
  spec n = units(x, scale)

  require is_whole(x, scale)

  claim counts(x.negated(), scale, -n), counts(x.magnitude(), scale, max(n, -n))

  is_counted(x, scale, n)
}

pub proof fn sign_in_units(x: Fraction, scale: Int) {
  spec (n, zero) = (units(x, scale), Fraction.zero())

  require is_whole(x, scale)

  claim counts(zero, scale, 0), zero.is_below(x) == (n > 0), x.is_below(zero) == (n < 0)
}

pub proof fn divide_units(a: Fraction, b: Fraction, scale: Int) {
  spec quotient = a.over(b)

  require is_whole(a, scale), is_whole(b, scale), units(b, scale) > 0

  claim quotient.numerator * units(b, scale) == quotient.denominator * units(a, scale)
}
