test "the hash depends on the seed, the key, the value and where the key ends" {
  hashes = [
    hash_entry(1, "ab", "c"),
    hash_entry(2, "ab", "c"),
    hash_entry(1, "ax", "c"),
    hash_entry(1, "ab", "x"),
    hash_entry(1, "a", "bc"),
  ]

  expect Set.of(hashes).size == hashes.size
}

test "consecutive keys are spread evenly over each quarter" {
  var loads = [0; 40]
  for key in 0..10_000 {
    for cell in cells_of(hash_entry(0, u64(key).be_bytes(), ""), 40) { loads[cell] += 1 }
  }

  // The mean is 1,000, and the standard deviation is 30.
  expect loads.all(load => 880 < load < 1120)
}

expect cells_of(123, 4) == [0, 1, 2, 3]
