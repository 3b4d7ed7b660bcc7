// The number theory behind lowest terms. None of this is compiled.

pub spec fn divides(divisor: Int, n: Int) -> Bool { divisor > 0 and n % divisor == 0 }

pub spec fn are_coprime(a: Int, b: Int) -> Bool {
  every divisor: Int {
    if divides(divisor, a) and divides(divisor, b) { divisor == 1 }
  }
}

pub proof fn divides_product(divisor: Int, factor: Int) {
  require divisor > 0
  claim divides(divisor, divisor * factor)
}

// Dividing two numbers by their greatest common divisor leaves them with none but 1.
pub proof fn reducing_leaves_coprime(a: Int, b: Int, common: Int) {
  require 0 <= a <= Int.max_value(), 1 <= b <= Int.max_value()
  require divides(common, a), divides(common, b)
  require every divisor: Int {
    if divides(divisor, a) and divides(divisor, b) { divides(divisor, common) }
  }

  claim are_coprime(a / common, b / common)

  prove every divisor: Int {
    if divides(divisor, a / common) and divides(divisor, b / common) { divisor == 1 }
  } by {
    // Otherwise `divisor * common` would be a greater common divisor.
    divides_before_reducing(divisor, a, common)
    divides_before_reducing(divisor, b, common)
    prove divides(divisor * common, common)
  }
}

proof fn divides_before_reducing(divisor: Int, n: Int, common: Int) {
  require n >= 0, divides(common, n), divides(divisor, n / common)
  claim divides(divisor * common, n)
}

// A common divisor of a and b, which is written as `x * a + y * b`, and goes into them `in_a` and
// `in_b` times.
spec data Bezout { divisor: Int, x: Int, y: Int, in_a: Int, in_b: Int }

// The extended Euclidean algorithm.
spec fn bezout(a: Int, b: Int) -> Bezout {
  require a >= 0, b >= 0
  claim result.divisor == result.x * a + result.y * b
  claim a == result.divisor * result.in_a and b == result.divisor * result.in_b
  claim result.divisor >= 0 and result.in_a >= 0 and result.in_b >= 0
  decreases b

  if b == 0 { return Bezout { divisor: a, x: 1, y: 0, in_a: 1, in_b: 0 } }

  next = bezout(b, a % b)
  Bezout {
    divisor: next.divisor,
    x: next.y,
    y: next.x - a / b * next.y,
    in_a: a / b * next.in_a + next.in_b,
    in_b: next.in_a,
  }
}

// Euclid's lemma: a fraction in lowest terms is only made whole by multiples of its denominator.
pub proof fn euclid(top: Int, bottom: Int, n: Int) {
  require top >= 0, 1 <= bottom <= Int.max_value(), n >= 0
  require are_coprime(top, bottom), divides(bottom, top * n)
  claim divides(bottom, n)

  spec found = bezout(top, bottom)
  divides_product(found.divisor, found.in_a)
  divides_product(found.divisor, found.in_b)  // So it divides both.

  // That divisor can only be 1, and `bottom` divides both terms of this sum.
  prove n == found.x * (top * n) + found.y * (bottom * n)
}

// If a/b is top/bottom in lowest terms, then a * bottom is the least common multiple of a and b.
pub proof fn least_common_multiple(a: Int, b: Int, top: Int, bottom: Int, n: Int) {
  require a >= 1, b >= 1, top >= 0, 1 <= bottom <= Int.max_value(), n >= 0
  require are_coprime(top, bottom), top * b == a * bottom
  claim (divides(a, n) and divides(b, n)) == divides(a * bottom, n)

  if divides(a * bottom, n) {
    spec times = n / (a * bottom)
    prove n == a * (bottom * times)  // So a divides n.
  } else if divides(a, n) and divides(b, n) {
    prove a * (n / a) == b * (n / b)
    euclid(top, bottom, n / a)
  }
}
