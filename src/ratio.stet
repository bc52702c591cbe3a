// An exact fraction above zero, which is what an exchange rate is. A rate that's been inverted, or
// chained through another currency, may have no exact decimal.
import big { Integer }
import ./amount

// It isn't kept in lowest terms.
pub type Ratio { pub readonly numerator: Integer, pub readonly denominator: Integer }
  claim @numerator.value() > 0 and @denominator.value() > 0

// Returns none unless both numbers are above zero.
pub fn Ratio.of(take numerator: Integer, take denominator: Integer) -> Ratio? {
  if numerator.sign() <= 0 or denominator.sign() <= 0 { return none }
  Ratio { numerator, denominator }
}

pub fn Ratio.power_of_ten(exponent: Int) -> Ratio {
  claim result.numerator.value() == big.power(10, max(exponent, 0))
  claim result.denominator.value() == big.power(10, max(-exponent, 0))

  Ratio.of(amount.power_of_ten(max(exponent, 0)), amount.power_of_ten(max(-exponent, 0)))
    else panic("a power of ten is above zero")
}

// Reads a decimal number, such as 0.9615.
pub fn Ratio.read(text: Str) -> Ratio? {
  number = try amount.read_number(text)
  Ratio.of(number.digits, amount.power_of_ten(number.places))
}

pub fn Ratio.inverse(self) -> Ratio { Ratio { numerator: @denominator, denominator: @numerator } }

pub fn Ratio.times(self, other: Ratio) -> Ratio {
  Ratio {
    numerator: @numerator.mul(other.numerator),
    denominator: @denominator.mul(other.denominator),
  }
}

pub spec fn Ratio.is_same_as(self, other: Ratio) -> Bool {
  @numerator.value() * other.denominator.value() == other.numerator.value() * @denominator.value()
}

// A fraction for claims to work with, apart from the code's own arithmetic.
pub spec data Fraction { top: Int, bottom: Int }

pub spec fn Ratio.fraction(self) -> Fraction {
  Fraction { top: @numerator.value(), bottom: @denominator.value() }
}

pub spec fn Fraction.inverse(self) -> Fraction { Fraction { top: @bottom, bottom: @top } }

pub spec fn Fraction.times(self, other: Fraction) -> Fraction {
  Fraction { top: @top * other.top, bottom: @bottom * other.bottom }
}

pub spec fn Fraction.is_same_as(self, other: Fraction) -> Bool {
  @top * other.bottom == other.top * @bottom
}
