test "the hash depends on the seed, the key, the value and where the key ends" {
  hashes = [
    hash_entry(1, "ab", "c"),
    hash_entry(2, "ab", "c"),
    hash_entry(1, "ax", "c"),
    hash_entry(1, "ab", "x"),
    hash_entry(1, "a", "bc"),
  ]

  expect Set.of(hashes).size == hashes.size
}

test "every bit of the seed changes the hash" {
  hashes = List.filled_by(64, bit => hash_entry(u64(1) << bit, "ab", "c"))
  expect Set.of(hashes + [hash_entry(0, "ab", "c")]).size == 65
}

// Entries that the hash can't tell apart share their cells and their checksum, so the average of
// two of them would be listed in their place.
test "every byte of a key or a value changes the hash, however long they are" {
  zeros = List.filled(each(1, 7, 8, 9, 17, 300), u8(0))
  var hashes = Set.of([hash_entry(1, zeros, zeros)])
  for at in 0..zeros.size {
    var changed = copy zeros
    changed[at] = 0x80
    hashes.add(hash_entry(1, changed, zeros))
    hashes.add(hash_entry(1, zeros, changed))
  }

  expect hashes.size == 1 + 2 * zeros.size
}

// The numbers come from a separate implementation of SipHash-1-3 and SplitMix64. If this fails,
// devices with different versions of the package no longer understand each other.
test "a long entry's place in the largest table stays the same from one version to the next" {
  key = List.filled_by(300, at => u8(at % 251))
  value = List.filled_by(1000, at => u8(at % 241))
  hash = hash_entry(0xfedc_ba98_7654_3210, key, value)
  expect hash == 0x4c88_b929_674a_95d5
  expect cells_of(hash, (1 << 32) - 1) == [600_283_996, 1_321_551_274, 2_404_387_352, 3_354_404_959]
}

test "consecutive keys are spread evenly over each quarter" {
  var loads = [0; 40]
  for key in 0..10_000 {
    for cell in cells_of(hash_entry(0, u64(key).be_bytes(), ""), 40) { loads[cell] += 1 }
  }

  // The mean is 1,000, and the standard deviation is 30.
  expect loads.all(load => 880 < load < 1120)
}

expect cells_of(123, 4) == [0, 1, 2, 3]
