// Why `rescale` refuses just the speeds that can't be represented.
part of pacer

// `held`, `unit` and `factors` are the ratios that `rescale` works out.
proof fn only_the_least_scale_matters(
  start: Pacer,
  speed: Ratio,
  held: Ratio,
  unit: Ratio,
  factors: Ratio,
) {
  spec step = start.settings.step
  spec least = held.denominator * factors.denominator

  require held.numerator * start.scale == start.parts * held.denominator
  require unit.numerator * speed.denominator == step.denominator * unit.denominator
  require factors.numerator * unit.denominator == least

  claim is_representable(step, start.held(), speed)
    == (least <= finest_scale(step)
      and unit.numerator * factors.numerator * speed.numerator <= Int.max_value())

  fits_as_checked(least, step, speed, unit.numerator * factors.numerator)
  if fits(least, step, speed) {
    // It's the common denominator that the rule asks for.
    representable_at(least, step, start.held(), speed)
  } else {
    prove every n: Int {
      if n >= 1 and is_on_scale(n, step, speed.exact()) and is_on_scale(n, step, start.held()) {
        not fits(n, step, speed)
      }
    } by {
      // Any other is a multiple of the least, so it's no smaller.
      suits_multiples(start, speed, held, unit, factors, n)
    }
  }
}

// The scales that suit both the speed and the time held are the multiples of the one that's chosen.
proof fn suits_multiples(
  start: Pacer,
  speed: Ratio,
  held: Ratio,
  unit: Ratio,
  factors: Ratio,
  n: Int,
) {
  spec step = start.settings.step
  spec least = held.denominator * factors.denominator

  require n >= 1, held.numerator * start.scale == start.parts * held.denominator
  require unit.numerator * speed.denominator == step.denominator * unit.denominator
  require factors.numerator * unit.denominator == least

  claim (is_on_scale(n, step, speed.exact()) and is_on_scale(n, step, start.held()))
    == divisors.divides(least, n)

  // The backlog is whole on any scale, so only the parts matter.
  exact.whole_apart(
    whole(n * step.denominator).times(start.held()),
    whole(n).times(held.exact()),
    n * start.backlog * step.numerator,
  )
  suits_speed(n, step, speed, unit)
  divisors.least_common_multiple(
    held.denominator, unit.denominator, factors.numerator, factors.denominator, n,
  )
}

// A scale only needs the part of the speed's denominator that the step's doesn't cancel.
proof fn suits_speed(n: Int, step: Ratio, speed: Ratio, unit: Ratio) {
  require n >= 1, unit.numerator * speed.denominator == step.denominator * unit.denominator
  claim is_on_scale(n, step, speed.exact()) == divisors.divides(unit.denominator, n)

  ratio.made_whole_by(speed, n * step.denominator)
  spec unreduced = Exact { top: n * step.denominator, bottom: speed.denominator }
  exact.whole_apart(unreduced, whole(n).times(unit.exact()), 0)

  // `unit` is in lowest terms, so only multiples of its denominator make it whole.
  ratio.made_whole_by(unit, n)
}

proof fn fits_as_checked(n: Int, step: Ratio, speed: Ratio, units: Int) {
  require n >= 1, units * speed.denominator == step.denominator * n
  claim fits(n, step, speed)
    == (n <= finest_scale(step) and units * speed.numerator <= Int.max_value())
}

proof fn representable_at(n: Int, step: Ratio, held: Exact, speed: Ratio) {
  require n >= 1,
    is_on_scale(n, step, speed.exact()),
    is_on_scale(n, step, held),
    fits(n, step, speed)
  claim is_representable(step, held, speed)
}

// A pacer's own scale shows that its speed can be represented along with the time that it holds.
internal proof fn represents_its_own_speed(subject: Pacer) {
  spec step = subject.settings.step

  claim is_representable(step, subject.held(), subject.speed)

  spec per_tick = whole(subject.scale * step.denominator)
  exact.whole_if_equal(per_tick.times(subject.speed.exact()), subject.rate)
  exact.whole_if_equal(per_tick.times(subject.held()), subject.parts_held())
  representable_at(subject.scale, step, subject.held(), subject.speed)
}

// The rule depends on a time's value, and not on how it's written or on whole steps.
internal proof fn same_speeds(step: Ratio, a: Exact, b: Exact, steps: Int, speed: Ratio) {
  require a.equals(b.plus(whole(steps).times(step.exact())))
  claim is_representable(step, a, speed) == is_representable(step, b, speed)

  prove every n: Int { is_on_scale(n, step, a) == is_on_scale(n, step, b) } by {
    same_scales(n, step, a, b, steps)
  }
}

internal proof fn same_scales(n: Int, step: Ratio, a: Exact, b: Exact, steps: Int) {
  require a.equals(b.plus(whole(steps).times(step.exact())))
  claim is_on_scale(n, step, a) == is_on_scale(n, step, b)

  spec factor = whole(n * step.denominator)
  exact.whole_apart(factor.times(a), factor.times(b), n * steps * step.numerator)
}

proof fn same_speeds_once_accrued(before: Pacer, after: Pacer, now: Int, speed: Ratio) {
  require is_accounted_for(before, after, now, released: 0)
  claim before.can_represent(now, speed)
    == is_representable(after.settings.step, after.held(), speed)

  same_speeds(before.settings.step, before.held_at(now), after.held(), 0, speed)
}
