import system { FakeStdout }

test "the devices find the new, the deleted and the edited record" {
  (laptop, phone) = drifted_devices(1000)
  var stdout = FakeStdout.new()
  with Console = edit stdout { compare(laptop, phone, 1) }
  expect stdout.out.utf8_lossy().lines()[2..] == [
    "only the laptop has note-42, version 1",
    "only the laptop has shopping, version 1",
    "only the phone has note-42, version 2",
    "only the phone has note-7, version 1",
  ]
}

// A table of as many cells in our format would take 2 TB.
test "a table of another format is refused before one of ours is made to match it" {
  wide = Format { max_key_size: 16, value_size: 1 << 24, seed: 1 }
  narrow = Table.new(Format { max_key_size: 0, value_size: 0, seed: 1 }, 100_000)
  expect Device { versions: Map() }.minus(wide, narrow) fails UnexpectedFormat {}
}
