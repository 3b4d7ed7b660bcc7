// How the claims about single calls add up over a session.
part of proved

proof fn carry_forward(
  before: Pacer,
  after: Pacer,
  now: Int,
  earlier: Int,
  released: Int,
  total: Exact,
) {
  require is_accounted_for(before, after, now, released)
  require accounted(before, earlier).equals(total)
  claim accounted(after, earlier + released).equals(total.plus(before.earned_by(now)))

  spec step = before.settings.step.exact()
  spec earned = before.earned_by(now)
  spec paid = whole(earlier).times(step)
  spec left = accounted(after, earlier + released)
  spec middle = before.held().plus(earned).plus(paid)
  split_payment(after.held(), released, earlier, step)
  exact.add_to_both(accounted(after, released), before.held().plus(earned), paid)
  exact.transitive(left, accounted(after, released).plus(paid), middle)
  exact.swap_terms(before.held(), earned, paid)
  exact.add_to_both(accounted(before, earlier), total, earned)
  exact.transitive(left, middle, total.plus(earned))
}

proof fn split_payment(time: Exact, first: Int, second: Int, unit: Exact) {
  require time.bottom > 0, unit.bottom > 0
  claim time.plus(whole(first + second).times(unit))
    .equals(time.plus(whole(first).times(unit)).plus(whole(second).times(unit)))
}
