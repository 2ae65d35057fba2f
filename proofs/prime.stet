// Proves that the modulus is prime, by the Lucas-Lehmer test.
//
// Take the sequence 2, 4, 14, 52, …, in which each term is four times the last, less the one
// before. Its term at 2^59 is a multiple of the modulus. So modulo any divisor, it changes sign
// after 2^60 terms, and first repeats after 2^61. But each pair of terms decides all of the others,
// so it has to repeat within as many terms as there are pairs. The divisor's square is therefore
// above the modulus, and that can't be true of both factors of a product.

part of residue

pub proof fn modulus_is_prime(a: Int, b: Int) {
  claim if a > 1 and b > 1 { a * b != modulus }

  if a > 1 and b > 1 and a * b == modulus {
    if a <= b { divisor_is_large(a, b) } else { divisor_is_large(b, a) }
  }
}

proof fn divisor_is_large(divisor: Int, cofactor: Int) {
  require divisor > 1, divisor * cofactor == modulus
  claim divisor * divisor > modulus

  if divisor * divisor <= modulus {
    positions = range_list(0, divisor * divisor + 1)
    sign_changes_halfway(divisor, cofactor)
    prove every i in 0..positions.size {
      every j in i + 1..positions.size { pair_at(divisor, i) != pair_at(divisor, j) }
    } by {
      pairs_differ(divisor, i, j)
    }

    pigeonhole_in_range(positions, at => pair_at(divisor, at), 0, divisor * divisor)
  }
}

spec fn term(at: Int) -> Int {
  decreases at

  if at <= 0 { 2 } else if at == 1 { 4 } else { 4 * term(at - 1) - term(at - 2) }
}

spec fn divides(divisor: Int, number: Int) -> Bool {
  divisor > 0 and number.floor_mod(divisor) == 0
}

// Whether the sequence runs the same way from both positions, modulo the divisor.
spec fn in_step(divisor: Int, i: Int, j: Int) -> Bool {
  divides(divisor, term(j) - term(i)) and divides(divisor, term(j + 1) - term(i + 1))
}

// The remainders of two neighboring terms, as the digits of one number.
spec fn pair_at(divisor: Int, at: Int) -> Int {
  claim if divisor > 0 { 0 <= result < divisor * divisor }

  if divisor <= 0 { return 0 }
  term(at).floor_mod(divisor) * divisor + term(at + 1).floor_mod(divisor)
}

proof fn pairs_differ(divisor: Int, i: Int, j: Int) {
  require divisor > 0, 0 <= i < j, j - i < 1 << 61
  require in_step(divisor, 0, 1 << 61), not in_step(divisor, 0, 1 << 60)
  claim pair_at(divisor, i) != pair_at(divisor, j)

  if pair_at(divisor, i) == pair_at(divisor, j) {
    same_remainder(divisor, term(i), term(j))
    same_remainder(divisor, term(i + 1), term(j + 1))
    steps_alike(divisor, 0, j - i, i)
    has_no_shorter_period(divisor, j - i, 1, 60)
  }
}

// Doubling a period gives another, and so does taking 2^61 from one. Any shorter period would lead
// that way to 2^60, as its lowest bit moves up.
proof fn has_no_shorter_period(divisor: Int, count: Int, unit: Int, doublings: Int) {
  require in_step(divisor, 0, 1 << 61), not in_step(divisor, 0, 1 << 60)
  require doublings >= 0,
    unit > 0,
    unit * pow2(doublings) == 1 << 60,
    0 < count < 2 * pow2(doublings)
  decreases doublings
  claim not in_step(divisor, 0, count * unit)

  period = count * unit
  if in_step(divisor, 0, period) and count != pow2(doublings) {
    steps_alike(divisor, 0, period, period)
    compares_through(divisor, period, 2 * period)
    if count < pow2(doublings) {
      has_no_shorter_period(divisor, count, 2 * unit, doublings - 1)
    } else {
      steps_alike(divisor, 0, 2 * period - (1 << 61), 1 << 61)
      has_no_shorter_period(divisor, count - pow2(doublings), 2 * unit, doublings - 1)
    }
  }
}

proof fn compares_through(divisor: Int, i: Int, j: Int) {
  require in_step(divisor, 0, i)
  claim in_step(divisor, 0, j) == in_step(divisor, i, j)
}

// The rule for the terms can be run both forward and backward.
proof fn steps_alike(divisor: Int, i: Int, j: Int, steps: Int) {
  require i >= 0, j >= 0, steps >= 0
  decreases steps
  claim in_step(divisor, i, j) == in_step(divisor, i + steps, j + steps)

  if steps > 0 { steps_alike(divisor, i + 1, j + 1, steps - 1) }
}

proof fn sign_changes_halfway(divisor: Int, cofactor: Int) {
  require divisor > 1, divisor * cofactor == modulus
  claim in_step(divisor, 0, 1 << 61) and not in_step(divisor, 0, 1 << 60)

  quarter = 1 << 59
  passes_lucas_lehmer()
  multiple_of(divisor, cofactor * term(quarter).floor_div(modulus), term(quarter))
  terms_multiply(quarter, quarter)
  terms_multiply(quarter + 1, quarter)
  terms_multiply(3 * quarter, quarter)
  terms_multiply(3 * quarter + 1, quarter)
  multiples_combine(divisor, term(quarter), term(3 * quarter) - term(quarter), 0)

  // Halfway, the first term has gone from 2 to -2, and an odd divisor can tell those apart.
  multiples_combine(divisor, term(quarter), term(quarter), -4)
}

proof fn terms_multiply(middle: Int, distance: Int) {
  require 0 <= distance <= middle
  decreases distance
  claim term(middle) * term(distance) == term(middle + distance) + term(middle - distance)

  if distance >= 2 {
    terms_multiply(middle, distance - 1)
    terms_multiply(middle, distance - 2)
  }
}

// The test itself, which reaches a far term by squaring.
spec fn lucas_lehmer(value: Int, squarings: Int) -> Int {
  decreases squarings

  if squarings <= 0 { value } else { lucas_lehmer(reduced(value * value - 2), squarings - 1) }
}

proof fn squaring_doubles_the_position(at: Int, squarings: Int) {
  require at >= 0, squarings >= 0
  decreases squarings
  claim lucas_lehmer(reduced(term(at)), squarings) == reduced(term(at * pow2(squarings)))

  if squarings > 0 {
    terms_multiply(at, at)
    prove reduced(reduced(term(at)) * reduced(term(at)) - 2) == reduced(term(2 * at))
    squaring_doubles_the_position(2 * at, squarings - 1)
  }
}

proof fn passes_lucas_lehmer() {
  claim reduced(term(1 << 59)) == 0

  prove lucas_lehmer(4, 59) == 0

  squaring_doubles_the_position(1, 59)
}

proof fn multiple_of(divisor: Int, factor: Int, number: Int) {
  require divisor > 0, number == factor * divisor
  claim divides(divisor, number)
}

proof fn multiples_combine(divisor: Int, multiple: Int, factor: Int, other: Int) {
  claim if divides(divisor, multiple) {
    divides(divisor, factor * multiple + other) == divides(divisor, other)
  }

  if divides(divisor, multiple) {
    total = factor * multiple + other
    times = factor * multiple.floor_div(divisor)
    prove factor * multiple == times * divisor
    if divides(divisor, other) {
      multiple_of(divisor, other.floor_div(divisor) + times, total)
    }

    if divides(divisor, total) {
      multiple_of(divisor, total.floor_div(divisor) - times, other)
    }
  }
}

proof fn same_remainder(divisor: Int, a: Int, b: Int) {
  require divisor > 0, a.floor_mod(divisor) == b.floor_mod(divisor)
  claim divides(divisor, b - a)
}
