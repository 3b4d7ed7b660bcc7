// Exact fractions, for step lengths, speeds and progress through a step.
import ./divisors { are_coprime }
import ./exact { Exact, whole }

pub type Count = Int where it >= 0
pub type Positive = Int where it >= 1

// A fraction that isn't negative. It's kept in lowest terms, so == compares values.
pub type Ratio { pub readonly numerator: Count, pub readonly denominator: Positive }
  claim are_coprime(@numerator, @denominator)

pub Ratio is Equal

pub Ratio is Shown {
  fn text(self) -> Text {
    if @denominator == 1 { "{@numerator}" } else { "{@numerator}/{@denominator}" }
  }
}

pub fn Ratio.new(numerator: Count, denominator: Positive = 1) -> Ratio {
  claim result.numerator * denominator == numerator * result.denominator

  common = numerator.gcd(denominator)
  proof divisors.reducing_leaves_coprime(numerator, denominator, common)
  Ratio { numerator: numerator / common, denominator: denominator / common }
}

// Returns an approximation, for drawing. If the denominator is over 2^53, a ratio that's just under
// 1 may come out as 1.0.
pub fn Ratio.to_float(self) -> F64 { F64(@numerator) / F64(@denominator) }

pub spec fn Ratio.exact(self) -> Exact { Exact { top: @numerator, bottom: @denominator } }

pub proof fn equal_values_are_equal_ratios(a: Ratio, b: Ratio) {
  claim (a == b) == a.exact().equals(b.exact())

  if a.exact().equals(b.exact()) {
    has_least_denominator(a, b.exact())
    has_least_denominator(b, a.exact())
  }
}

// Any other way to write the same value has a multiple of this denominator.
pub proof fn has_least_denominator(ratio: Ratio, other: Exact) {
  require ratio.exact().equals(other)
  claim divisors.divides(ratio.denominator, other.bottom) and ratio.denominator <= other.bottom

  divisors.euclid(ratio.numerator, ratio.denominator, other.bottom)
}

pub proof fn made_whole_by(ratio: Ratio, n: Int) {
  require n >= 0
  claim whole(n).times(ratio.exact()).is_whole() == divisors.divides(ratio.denominator, n)

  if whole(n).times(ratio.exact()).is_whole() {
    divisors.euclid(ratio.numerator, ratio.denominator, n)
  }
}

// There's only one way to split a time into whole steps and a fraction that's less than 1.
pub proof fn same_time_same_steps(m: Int, a: Ratio, n: Int, b: Ratio, step: Ratio, time: Exact) {
  spec a_steps = whole(m).plus(a.exact())
  spec b_steps = whole(n).plus(b.exact())

  require a.numerator < a.denominator, b.numerator < b.denominator, step.numerator > 0
  require a_steps.times(step.exact()).equals(time), b_steps.times(step.exact()).equals(time)

  claim m == n and a == b

  exact.cancel(a_steps, b_steps, step.exact())
  exact.one_whole_part(m, a.exact(), n, b.exact())
  equal_values_are_equal_ratios(a, b)
}
