// Why `rescale` refuses just the speeds that can't be represented.
part of pacer

// `held` and `factors` are the ratios that `rescale` works out.
proof fn only_the_least_scale_matters(start: Pacer, speed: Ratio, held: Ratio, factors: Ratio) {
  spec step = start.settings.step
  spec least = held.denominator * factors.denominator

  require held.numerator * start.scale == start.parts * held.denominator
  require factors.numerator * speed.denominator == least

  claim is_representable(step, start.held(), speed)
    == (least <= finest_scale(step)
      and step.denominator * factors.numerator * speed.numerator <= Int.max_value())

  fits_as_checked(least, step, speed, factors.numerator)
  if fits(least, step, speed) {
    suits_multiples(start, speed, held, factors, least)

    // It's the common denominator that the rule asks for.
    representable_at(least, step, start.held(), speed)
  } else {
    prove every n: Int {
      if is_on_scale(n, speed) and is_held_on_scale(n, step, start.held()) {
        not fits(n, step, speed)
      }
    } by {
      // Any other is a multiple of the least, so it's no smaller.
      suits_multiples(start, speed, held, factors, n)
      coarser_fits_too(least, n, step, speed)
    }
  }
}

// The scales that suit both the speed and the time held are the multiples of the one that's chosen.
proof fn suits_multiples(start: Pacer, speed: Ratio, held: Ratio, factors: Ratio, n: Int) {
  spec step = start.settings.step
  spec least = held.denominator * factors.denominator

  require n >= 1, held.numerator * start.scale == start.parts * held.denominator
  require factors.numerator * speed.denominator == least

  claim (is_on_scale(n, speed) and is_held_on_scale(n, step, start.held()))
    == divisors.divides(least, n)

  // The backlog is whole on any scale, so only the parts matter.
  exact.whole_apart(
    whole(n * step.denominator).times(start.held()),
    whole(n).times(held.exact()),
    n * start.backlog * step.numerator,
  )
  ratio.made_whole_by(held, n)
  divisors.least_common_multiple(
    held.denominator, speed.denominator, factors.numerator, factors.denominator, n,
  )
}

proof fn fits_as_checked(n: Int, step: Ratio, speed: Ratio, times: Int) {
  require n >= 1, times * speed.denominator == n
  claim fits(n, step, speed)
    == (n <= finest_scale(step) and step.denominator * times * speed.numerator <= Int.max_value())
}

proof fn coarser_fits_too(coarse: Int, fine: Int, step: Ratio, speed: Ratio) {
  require fine >= 1, divisors.divides(coarse, fine)
  claim if fits(fine, step, speed) { fits(coarse, step, speed) }
}

proof fn representable_at(n: Int, step: Ratio, held: Exact, speed: Ratio) {
  require is_on_scale(n, speed), is_held_on_scale(n, step, held), fits(n, step, speed)
  claim is_representable(step, held, speed)
}

// The rule depends on a time's value, and not on how it's written or on whole steps.
internal proof fn same_speeds(step: Ratio, a: Exact, b: Exact, steps: Int, speed: Ratio) {
  require a.equals(b.plus(whole(steps).times(step.exact())))
  claim is_representable(step, a, speed) == is_representable(step, b, speed)

  prove every n: Int { is_held_on_scale(n, step, a) == is_held_on_scale(n, step, b) } by {
    same_scales(n, step, a, b, steps)
  }
}

internal proof fn same_scales(n: Int, step: Ratio, a: Exact, b: Exact, steps: Int) {
  require a.equals(b.plus(whole(steps).times(step.exact())))
  claim is_held_on_scale(n, step, a) == is_held_on_scale(n, step, b)

  spec factor = whole(n * step.denominator)
  exact.whole_apart(factor.times(a), factor.times(b), n * steps * step.numerator)
}

proof fn same_speeds_once_accrued(before: Pacer, after: Pacer, now: Int, speed: Ratio) {
  require is_accounted_for(before, after, now, released: 0)
  claim before.can_represent(now, speed)
    == is_representable(after.settings.step, after.held(), speed)

  same_speeds(
    before.settings.step,
    before.held().plus(before.earned_by(now)),
    after.held(),
    0,
    speed,
  )
}
