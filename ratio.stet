// Exact fractions, for step lengths, speeds and progress through a step.
import ./exact { Exact }

pub type Count = Int where it >= 0
pub type Positive = Int where it >= 1

// A fraction that isn't negative. It's kept in lowest terms, so == compares values.
pub type Ratio { pub readonly numerator: Count, pub readonly denominator: Positive }

pub Ratio is Equal

pub Ratio is Shown {
  fn text(self) -> Text {
    if @denominator == 1 { "{@numerator}" } else { "{@numerator}/{@denominator}" }
  }
}

pub fn Ratio.new(numerator: Count, denominator: Positive = 1) -> Ratio {
  claim result.numerator * denominator == numerator * result.denominator

  common = numerator.gcd(denominator)
  Ratio { numerator: numerator / common, denominator: denominator / common }
}

// Returns an approximation, for drawing. If the denominator is over 2^53, a ratio that's just under
// 1 may come out as 1.0.
pub fn Ratio.to_float(self) -> F64 { F64(@numerator) / F64(@denominator) }

pub spec fn Ratio.exact(self) -> Exact { Exact { top: @numerator, bottom: @denominator } }
