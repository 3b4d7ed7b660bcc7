// Fractions of any size for the model. They share no code with the package's Ratio.
import big { Nat }

pub data Fraction { top: Nat, bottom: Nat }

pub fn nat(n: i128) -> Nat { big.Integer.from_i128(n).magnitude }

pub fn fraction(top: i128, bottom: i128 = 1) -> Fraction { reduced(nat(top), nat(bottom)) }

fn quotient(a: Nat, b: Nat) -> Nat { a.div_rem(b)?.quotient else panic("division by zero") }

fn reduced(top: Nat, bottom: Nat) -> Fraction {
  common = top.gcd(bottom)
  Fraction { top: quotient(top, common), bottom: quotient(bottom, common) }
}

pub fn lcm(a: Nat, b: Nat) -> Nat { quotient(a.mul(b), a.gcd(b)) }

pub fn Fraction.plus(self, other: Fraction) -> Fraction {
  reduced(@top.mul(other.bottom).add(other.top.mul(@bottom)), @bottom.mul(other.bottom))
}

pub fn Fraction.minus(self, other: Fraction) -> Fraction {
  top = @top.mul(other.bottom).checked_sub(other.top.mul(@bottom)) else panic("below zero")
  reduced(top, @bottom.mul(other.bottom))
}

pub fn Fraction.times(self, other: Fraction) -> Fraction {
  reduced(@top.mul(other.top), @bottom.mul(other.bottom))
}

pub fn Fraction.over(self, other: Fraction) -> Fraction {
  reduced(@top.mul(other.bottom), @bottom.mul(other.top))
}

pub fn Fraction.at_most(self, limit: Fraction) -> Fraction {
  if @top.mul(limit.bottom).checked_sub(limit.top.mul(@bottom)) is none { self } else { limit }
}

// Rounds down, and returns none if the answer doesn't fit in an Int.
pub fn Fraction.floor(self) -> Int? { quotient(@top, @bottom).to_integer().to_int() }

expect fraction(1, 6).plus(fraction(1, 3)) == fraction(1, 2)
expect fraction(1, 2).minus(fraction(1, 3)) == fraction(1, 6)
expect fraction(2, 3).at_most(fraction(3, 4)) == fraction(2, 3)
expect fraction(4, 5).at_most(fraction(3, 4)) == fraction(3, 4)
expect fraction(7, 2).over(fraction(3, 4)).floor() == 4
expect fraction(Int.max_value()).times(fraction(2)).floor() is none
