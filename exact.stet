// Fractions with no limit on their size, in which the claims about time are written, and the plain
// arithmetic that their proofs need. None of this is compiled.
import ./divisors { divides }

// It isn't reduced, so compare two of them with `equals`.
pub spec data Exact { top: Int, bottom: Int }

pub spec fn whole(n: Int) -> Exact { Exact { top: n, bottom: 1 } }

pub spec fn Exact.plus(self, other: Exact) -> Exact {
  Exact { top: @top * other.bottom + other.top * @bottom, bottom: @bottom * other.bottom }
}

pub spec fn Exact.times(self, other: Exact) -> Exact {
  Exact { top: @top * other.top, bottom: @bottom * other.bottom }
}

// A denominator of zero would make everything equal, so it makes nothing equal.
pub spec fn Exact.equals(self, other: Exact) -> Bool {
  @bottom > 0 and other.bottom > 0 and @top * other.bottom == other.top * @bottom
}

pub spec fn Exact.is_less_than(self, other: Exact) -> Bool {
  @bottom > 0 and other.bottom > 0 and @top * other.bottom < other.top * @bottom
}

pub spec fn Exact.is_at_most(self, other: Exact) -> Bool {
  @bottom > 0 and other.bottom > 0 and @top * other.bottom <= other.top * @bottom
}

pub spec fn Exact.at_most(self, limit: Exact) -> Exact {
  if @is_less_than(limit) { self } else { limit }
}

// How many whole units fit in a number that isn't negative.
pub spec fn Exact.count_of(self, unit: Exact) -> Int {
  if @bottom * unit.top > 0 { @top * unit.bottom / (@bottom * unit.top) } else { 0 }
}

pub spec fn Exact.is_whole(self) -> Bool { divides(@bottom, @top) }

// ## Sums, order and limits

pub proof fn transitive(a: Exact, b: Exact, c: Exact) {
  require a.equals(b), b.equals(c)
  claim a.equals(c)
}

pub proof fn ints_keep_order_when_scaled(a: Int, b: Int, factor: Int) {
  require factor > 0
  claim (a < b) == (a * factor < b * factor)
}

pub proof fn fractions_keep_order_when_scaled(a: Exact, b: Exact, factor: Exact) {
  require a.bottom > 0, b.bottom > 0, factor.top > 0, factor.bottom > 0
  claim a.is_at_most(b) == a.times(factor).is_at_most(b.times(factor))
}

pub proof fn ordered_by_parts(m: Int, a: Exact, n: Int, b: Exact) {
  require 0 <= a.top < a.bottom, 0 <= b.top < b.bottom, m < n or (m == n and a.is_at_most(b))
  claim whole(m).plus(a).is_at_most(whole(n).plus(b))
}

pub proof fn add_to_both(a: Exact, b: Exact, extra: Exact) {
  require a.equals(b), extra.bottom > 0
  claim a.plus(extra).equals(b.plus(extra))
}

pub proof fn add_equals(a: Exact, b: Exact, c: Exact, d: Exact) {
  require a.equals(b), c.equals(d)
  claim a.plus(c).equals(b.plus(d))
}

pub proof fn limit_both(a: Exact, b: Exact, limit: Exact) {
  require a.equals(b), limit.bottom > 0
  claim a.at_most(limit).equals(b.at_most(limit))
}

// If a number only grows, then limiting it on the way makes no difference to limiting it at the
// end.
pub proof fn limit_twice(a: Exact, growth: Exact, limit: Exact) {
  require a.bottom > 0, growth.top >= 0, growth.bottom > 0, limit.bottom > 0
  claim a.at_most(limit).plus(growth).at_most(limit).equals(a.plus(growth).at_most(limit))
}

pub proof fn swap_terms(a: Exact, b: Exact, c: Exact) {
  claim a.plus(b).plus(c) == a.plus(c).plus(b)
}

pub proof fn cancel(a: Exact, b: Exact, factor: Exact) {
  require a.bottom > 0, b.bottom > 0, factor.top > 0, factor.bottom > 0
  require a.times(factor).equals(b.times(factor))
  claim a.equals(b)

  prove (a.top * b.bottom - b.top * a.bottom) * (factor.top * factor.bottom) == 0
}

// ## Whole parts

pub proof fn one_whole_part(m: Int, a: Exact, n: Int, b: Exact) {
  require 0 <= a.top < a.bottom, 0 <= b.top < b.bottom, whole(m).plus(a).equals(whole(n).plus(b))
  claim m == n and a.equals(b)

  spec common = a.bottom * b.bottom
  prove (m - n) * common == b.top * a.bottom - a.top * b.bottom
}

pub proof fn counts_whole_units(n: Int, part: Exact, unit: Exact, total: Exact) {
  require n >= 0, 0 <= part.top < part.bottom, unit.top > 0, unit.bottom > 0
  require whole(n).plus(part).times(unit).equals(total)
  claim total.count_of(unit) == n

  spec top = total.top * unit.bottom
  spec bottom = total.bottom * unit.top
  prove 0 <= top - n * bottom < bottom
}

pub proof fn laps_add_up(steps: Int, laps: Int, length: Int) {
  require steps >= 0, laps >= 0, length > 0
  claim (steps + laps * length) / length == steps / length + laps
}

pub proof fn whole_if_equal(a: Exact, n: Int) {
  require a.equals(whole(n))
  claim a.is_whole()
}

// Two numbers that differ by a whole number are both whole, or neither is.
pub proof fn whole_apart(a: Exact, b: Exact, difference: Int) {
  require a.equals(b.plus(whole(difference)))
  claim a.is_whole() == b.is_whole()

  if a.is_whole() {
    spec n = a.top / a.bottom
    prove a.top == n * a.bottom
  } else if b.is_whole() {
    spec n = b.top / b.bottom
    prove (a.top - (n + difference) * a.bottom) * b.bottom == 0
  }
}

pub proof fn whole_after_adding(factor: Int, a: Exact, b: Exact, n: Int) {
  require whole(factor).times(a).is_whole(), whole(factor).times(b).equals(whole(n))
  claim whole(factor).times(a.plus(b)).is_whole()
}

// ## A time, plus some whole steps

pub proof fn add_no_steps(time: Exact, step: Exact) {
  require time.bottom > 0, step.bottom > 0
  claim time.plus(whole(0).times(step)).equals(time)
}

// Adding steps all at once is the same as adding them in two lots.
pub proof fn add_steps_in_two_lots(time: Exact, first: Int, second: Int, step: Exact) {
  require time.bottom > 0, step.bottom > 0
  claim time.plus(whole(first + second).times(step))
    .equals(time.plus(whole(first).times(step)).plus(whole(second).times(step)))
}

// Steps that are added to one side of an equation can be taken from the other.
pub proof fn move_steps_across(a: Exact, m: Int, b: Exact, n: Int, step: Exact) {
  require a.bottom > 0, b.bottom > 0, step.bottom > 0
  require a.plus(whole(m).times(step)).equals(b.plus(whole(n).times(step)))
  claim a.equals(b.plus(whole(n - m).times(step)))
}

// Adding steps after limiting a time is the same as adding them to the time and to its limit.
pub proof fn shift_limit(time: Exact, limit: Int, shift: Int, step: Exact) {
  spec added_time = whole(shift).times(step)

  require time.bottom > 0, step.bottom > 0

  claim time.at_most(whole(limit).times(step))
    .plus(added_time)
    .equals(time.plus(added_time).at_most(whole(limit + shift).times(step)))

  ints_keep_order_when_scaled(time.top * step.bottom, limit * step.top * time.bottom, step.bottom)
}

// A time that's within a limit is still within it once the same steps are added to both.
pub proof fn within_limit(time: Exact, limit: Int, shift: Int, step: Exact, total: Exact) {
  spec shifted = time.plus(whole(shift).times(step))
  spec end = whole(limit + shift).times(step)

  require time.is_at_most(whole(limit).times(step)), shifted.equals(total)

  claim shifted.equals(total.at_most(end))

  shift_limit(time, limit, shift, step)
}

// Writes a total, which is a time plus some added steps, as a number of steps.
pub proof fn in_steps(
  time: Exact,
  steps: Int,
  fraction: Exact,
  added: Int,
  step: Exact,
  total: Exact,
) {
  spec added_time = whole(added).times(step)

  require time.equals(whole(steps).plus(fraction).times(step)), fraction.bottom > 0, step.bottom > 0
  require time.plus(added_time).equals(total)

  claim whole(added + steps).plus(fraction).times(step).equals(total)
}
