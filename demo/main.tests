import system { FakeStdout }

test "the devices find the new, the deleted and the edited record" {
  (laptop, phone) = drifted_devices(1000)
  var stdout = FakeStdout.new()
  with Console = edit stdout { compare(laptop, phone, 1) }
  expect stdout.out.utf8_lossy().lines()[2..] == [
    "only the laptop has note-42, version 1",
    "only the laptop has shopping, version 1",
    "only the phone has note-42, version 2",
    "only the phone has note-7, version 1",
  ]
}
