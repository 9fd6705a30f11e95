// Exact arithmetic, for proofs about what the method would do if nothing were rounded.
import ./arithmetic { Arithmetic }

// It isn't kept in its lowest terms, so compare two by `is_equal_to`.
pub spec data Fraction { numerator: Int, denominator: Int } where denominator > 0

pub spec fn ratio(numerator: Int, denominator: Int) -> Fraction {
  require denominator > 0

  Fraction { numerator, denominator }
}

pub spec fn Fraction.is_equal_to(self, other: Fraction) -> Bool {
  @numerator * other.denominator == other.numerator * @denominator
}

pub Fraction is Arithmetic {
  spec fn zero() -> Fraction { ratio(0, 1) }
  spec fn one() -> Fraction { ratio(1, 1) }
  spec fn two() -> Fraction { ratio(2, 1) }

  spec fn plus(self, other: Fraction) -> Fraction {
    ratio(
      @numerator * other.denominator + other.numerator * @denominator,
      @denominator * other.denominator,
    )
  }

  spec fn minus(self, other: Fraction) -> Fraction {
    ratio(
      @numerator * other.denominator - other.numerator * @denominator,
      @denominator * other.denominator,
    )
  }

  spec fn times(self, other: Fraction) -> Fraction {
    ratio(@numerator * other.numerator, @denominator * other.denominator)
  }

  // The method only divides by what's positive.
  spec fn over(self, other: Fraction) -> Fraction {
    if other.numerator <= 0 { return ratio(0, 1) }
    ratio(@numerator * other.denominator, @denominator * other.numerator)
  }

  spec fn negated(self) -> Fraction { ratio(-@numerator, @denominator) }
  spec fn magnitude(self) -> Fraction { ratio(max(@numerator, -@numerator), @denominator) }
  spec fn noise(self, _count: Int) -> Fraction { ratio(0, 1) }

  spec fn is_below(self, other: Fraction) -> Bool {
    @numerator * other.denominator < other.numerator * @denominator
  }

  spec fn is_at_most(self, other: Fraction) -> Bool {
    @numerator * other.denominator <= other.numerator * @denominator
  }
}
