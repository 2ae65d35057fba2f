// What the demo adds to the sync, which kept.tests covers.

import system { FakeStdout }

test "the devices agree after two syncs, of which the second needs an extension" {
  var stdout = FakeStdout.new()
  with Console = edit stdout {
    (laptop, phone) = sync_twice(1000, 1)
    expect laptop == phone and laptop.versions.size == 1062
    expect laptop.versions["note-42"] == 2 and laptop.versions["shopping"] == 2
  }

  expect stdout.out.utf8_lossy().lines() == [
    "the laptop sends an estimator of 2066 bytes",
    "the phone sends a table of 72 cells in 2911 bytes",
    "only the laptop has shopping, version 1",
    "only the phone has recipes, version 1",
    "note-42 was edited: the laptop has version 1, and the phone has version 2",
    "",
    "the laptop sends an estimator of 2066 bytes",
    "the phone sends a table of 60 cells in 2431 bytes",
    "that's too small, so the phone extends it to 120 cells in 2457 bytes",
    "only the laptop has photo-0, version 1",
    "only the laptop has photo-1, version 1",
    "only the laptop has photo-10, version 1",
    "and 57 more",
    "shopping was edited: the laptop has version 1, and the phone has version 2",
  ]
}

test "a whole table is sent if the phone's records change before the retry" {
  var laptop = Device.new(1), phone = Device.new(1)
  reply = send_reply(phone, send_request(laptop))
  for number in 0..60 { phone.save("photo-{number}", 1) }
  for number in 0..61 { laptop.save("note-{number}", 1) }
  finish_sync(edit laptop, edit phone, reply)
  expect laptop == phone and laptop.versions.size == 121
}

test "the newer version of an edited record wins, whichever device has it" {
  (on_laptop, on_phone) = each((u32(3), u32(2)), (u32(2), u32(3)))
  var laptop = Device.new(1), phone = Device.new(1)
  laptop.save("shopping", on_laptop)
  phone.save("shopping", on_phone)
  finish_sync(edit laptop, edit phone, send_reply(phone, send_request(laptop)))
  expect laptop == phone and laptop.versions["shopping"] == 3
}

test "a sync stops if a table holds a name twice" {
  var laptop = Device.new(1), phone = Device.new(1)
  phone.save("shopping", 1)
  phone.kept.table.add("shopping", u32(2).be_bytes())
  reply = send_reply(phone, send_request(laptop))
  expect finish_sync(edit laptop, edit phone, reply) fails HeldTwice { name: "shopping" }
  expect laptop == Device.new(1)
}

test "notes that are too many for a suggestion are synced from the whole kept table" {
  set_time_limit(120s)
  var laptop = Device.new(1), phone = Device.new(1)
  for number in 0..160_000 { laptop.save("note-{number}", 1) }
  notes = copy laptop.versions
  finish_sync(edit laptop, edit phone, send_reply(phone, send_request(laptop)))
  expect laptop == phone and phone.versions == notes
}

test "a sync gives up if even the kept tables are too small" {
  var laptop = Device.new(1), phone = Device.new(1)
  reply = send_reply(phone, send_request(laptop))
  for number in 0..laptop.kept.table.cell_count { laptop.save("note-{number}", 1) }
  expect finish_sync(edit laptop, edit phone, reply) fails TooFarApart {}
}
