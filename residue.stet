// Arithmetic modulo the prime 2^61 - 1, in which cells keep their totals.
//
// A total can't overflow, however many entries go into it. Unlike XOR or a sum that wraps at 2^64,
// it can also be divided by any count, which recovers an entry that was added several times.

part proofs/prime

pub const modulus = (1 << 61) - 1

pub type Residue = Int where 0 <= it < modulus

// The residue that stands for an exact number, for use in claims.
pub spec fn reduced(number: Int) -> Int { number.floor_mod(modulus) }

pub fn add(a: Residue, b: Residue) -> Residue {
  claim result == (a + b) % modulus

  sum = a + b
  if sum >= modulus { sum - modulus } else { sum }
}

pub fn negate(a: Residue) -> Residue {
  claim (a + result) % modulus == 0

  if a == 0 { 0 } else { modulus - a }
}

pub fn multiply(a: Residue, b: Residue) -> Residue {
  claim result == a * b % modulus

  // 2^61 leaves a remainder of 1, so the product's high bits are just added to its low ones.
  product = i128(a) * i128(b)
  add(Int(product >> 61), Int(product % (1 << 61)) % modulus)
}

// Multiplies by a number of either sign.
pub fn scale(a: Residue, factor: Int) -> Residue {
  claim result == reduced(factor * a)

  multiply(factor.floor_mod(modulus), a)
}

// Returns the residue that gives 1 when it's multiplied by `a`. This is Euclid's algorithm, which
// takes only a few steps for the small counts that cells usually have.
pub fn invert(a: Residue) -> Residue {
  require a != 0
  claim multiply(a, result) == 1

  var high = modulus, low: Residue = a, high_factor: Residue = 0, low_factor: Residue = 1
  spec var high_weight = 1, low_weight = 0
  while low > 1 {
    invariant multiply(a, high_factor) == high % modulus and multiply(a, low_factor) == low
    invariant high_weight * high + low_weight * low == modulus
      and high_weight > 0
      and low_weight >= 0
    decreases low

    // If `low` went into `high` exactly, it would go into the modulus too.
    spec next_weight = high_weight * (high / low) + low_weight
    proof modulus_is_prime(low, next_weight)
    spec low_weight = high_weight
    spec high_weight = next_weight

    next_factor = add(high_factor, negate(multiply(high / low, low_factor)))
    proof factors_follow_the_remainders(a, high, low, high_factor, low_factor)
    (high, low) = (low, high % low)
    (high_factor, low_factor) = (low_factor, next_factor)
  }

  low_factor
}

// Reads the upper half of the residues as negative numbers.
pub fn signed(a: Residue) -> Int {
  claim reduced(result) == a and result.abs() <= modulus / 2

  if a > modulus / 2 { a - modulus } else { a }
}

pub proof fn multiplying_undoes_dividing(total: Residue, count: Int, inverse: Residue) {
  require reduced(reduced(count) * inverse) == 1
  claim reduced(count * reduced(total * inverse)) == total

  factor_can_be_reduced(count * inverse, total)
}

pub proof fn dividing_undoes_multiplying(word: Residue, count: Int, inverse: Residue) {
  require reduced(reduced(count) * inverse) == 1
  claim reduced(reduced(count * word) * inverse) == word

  factor_can_be_reduced(count * inverse, word)
}

proof fn factors_follow_the_remainders(
  a: Int,
  high: Int,
  low: Int,
  high_factor: Int,
  low_factor: Int,
) {
  require 0 < low < high <= modulus
  require reduced(a * high_factor) == reduced(high), reduced(a * low_factor) == low

  spec quotient = high / low
  claim reduced(a * reduced(high_factor - reduced(quotient * low_factor))) == high % low

  // Each line leaves the prover just one product to reduce.
  factor_can_be_reduced(high_factor - quotient * low_factor, a)
  factor_can_be_reduced(a * low_factor, quotient)
}

proof fn factor_can_be_reduced(a: Int, b: Int) { claim reduced(reduced(a) * b) == reduced(a * b) }
