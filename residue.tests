test "sums and products wrap at the modulus" {
  minus_one = modulus - 1
  expect add(minus_one, 1) == 0 and add(minus_one, minus_one) == modulus - 2
  expect multiply(minus_one, minus_one) == 1 and multiply(1 << 60, 2) == 1
  expect negate(0) == 0 and negate(1) == minus_one
}

test "dividing undoes multiplying" (count: Residue, value: Residue) {
  if count != 0 {
    expect multiply(multiply(count, value), invert(count)) == value
  }
}

test "counts of either sign can be inverted" {
  count = each(1..300).floor_mod(modulus)
  expect multiply(count, invert(count)) == 1
  expect multiply(negate(count), invert(negate(count))) == 1
}

expect signed(0) == 0 and signed(7) == 7 and signed(negate(7)) == -7
