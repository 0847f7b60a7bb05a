// Arithmetic on floats that never rounds, until a quotient is asked for.

import big { Integer }

// The number mantissa × 2^exponent. Every finite F64 is one, and so are their sums and products.
pub type Exact { mantissa: Integer, exponent: Int }

pub fn Exact.of(x: F64) -> Exact {
  require x.is_finite()

  (fraction, exponent) = x.frexp()
  mantissa = fraction.ldexp(53).to_int() else panic("an F64 has 53 significant bits")
  Exact { mantissa: Integer.from_int(mantissa), exponent: exponent - 53 }
}

pub fn Exact.plus(self, other: Exact) -> Exact {
  exponent = min(@exponent, other.exponent)
  Exact { mantissa: @mantissa_at(exponent).add(other.mantissa_at(exponent)), exponent }
}

pub fn Exact.minus(self, other: Exact) -> Exact {
  exponent = min(@exponent, other.exponent)
  Exact { mantissa: @mantissa_at(exponent).sub(other.mantissa_at(exponent)), exponent }
}

pub fn Exact.times(self, other: Exact) -> Exact {
  Exact { mantissa: @mantissa.mul(other.mantissa), exponent: @exponent + other.exponent }
}

pub fn Exact.sign(self) -> Int { @mantissa.sign() }

// Returns the F64 nearest to the quotient, which is an infinity if the quotient is too large.
pub fn Exact.over(self, divisor: Exact) -> F64 {
  require divisor.sign() != 0

  exponent = min(@exponent, divisor.exponent)
  quotient = @mantissa_at(exponent).divide_to_float(divisor.mantissa_at(exponent))
    else return F64(@sign() * divisor.sign()) * F64.infinity()

  // Adding zero turns -0 into 0.
  quotient + 0.0
}

fn Exact.mantissa_at(self, exponent: Int) -> Integer { @mantissa.shl(@exponent - exponent) }
