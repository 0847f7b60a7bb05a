// Arithmetic on floats that never rounds, until an F64 is asked for.

import big { Integer }

// The number mantissa × 2^exponent. Every finite F64 is one, and so are their sums and products.
pub type Exact { mantissa: Integer, exponent: Int }

pub fn Exact.of(x: F64) -> Exact {
  require x.is_finite()

  (fraction, exponent) = x.frexp()
  mantissa = fraction.ldexp(53).to_int() else panic("an F64 has 53 significant bits")
  Exact { mantissa: Integer.from_int(mantissa), exponent: exponent - 53 }
}

pub fn Exact.plus(self, other: Exact) -> Exact {
  exponent = min(@exponent, other.exponent)
  Exact { mantissa: @mantissa_at(exponent).add(other.mantissa_at(exponent)), exponent }
}

pub fn Exact.minus(self, other: Exact) -> Exact {
  exponent = min(@exponent, other.exponent)
  Exact { mantissa: @mantissa_at(exponent).sub(other.mantissa_at(exponent)), exponent }
}

pub fn Exact.times(self, other: Exact) -> Exact {
  Exact { mantissa: @mantissa.mul(other.mantissa), exponent: @exponent + other.exponent }
}

pub fn Exact.squared(self) -> Exact { @times(self) }

pub fn Exact.abs(self) -> Exact { Exact { ..self, mantissa: @mantissa.abs() } }

pub fn Exact.sign(self) -> Int { @mantissa.sign() }

// Returns the F64 nearest to the quotient, which is an infinity if the quotient is too large.
pub fn Exact.over(self, divisor: Exact) -> F64 {
  require divisor.sign() != 0

  exponent = min(@exponent, divisor.exponent)
  quotient = @mantissa_at(exponent).divide_to_float(divisor.mantissa_at(exponent))
    else return F64(@sign() * divisor.sign()) * F64.infinity()

  // Adding zero turns -0 into 0.
  quotient + 0.0
}

// Returns the F64 nearest to the square root of the quotient, or an infinity if that's too large.
pub fn Exact.root_over(self, divisor: Exact) -> F64 {
  require @sign() >= 0 and divisor.sign() > 0

  // Counted in units of 4^exponent, the quotient has about 120 bits, so its root has about 60.
  exponent = (@scale() - divisor.scale()) / 2 - 60
  bottom = Exact { ..divisor, exponent: divisor.exponent + 2 * exponent }
  common = min(@exponent, bottom.exponent)
  division = @mantissa_at(common).div_rem_floor(bottom.mantissa_at(common))
    else panic("the divisor isn't zero")
  root = division.quotient.magnitude.sqrt().to_integer()

  // That's more bits than an F64 keeps, so anything between root and root + 1 rounds as their
  // middle does.
  is_exact = root.mul(root) == division.quotient and division.remainder.is_zero()
  halves = root.shl(1).add_int(if is_exact { 0 } else { 1 })
  Exact { mantissa: halves, exponent: exponent - 1 }.over(Exact.of(1.0))
}

// Unless the number is zero, its size is under 2^scale, and at least half of that.
fn Exact.scale(self) -> Int { @mantissa.magnitude.bit_length() + @exponent }

fn Exact.mantissa_at(self, exponent: Int) -> Integer { @mantissa.shl(@exponent - exponent) }
