import system { FakeStdout }
import /tests/helpers { Move }

test "the devices agree after two syncs, of which the second needs an extension" {
  var stdout = FakeStdout.new()
  with Console = edit stdout {
    (laptop, phone) = sync_twice(1000, 1)
    expect laptop == phone and laptop.versions.size == 1062
    expect laptop.versions["note-42"] == 2 and laptop.versions["shopping"] == 2
  }

  expect stdout.out.utf8_lossy().lines() == [
    "the laptop sends an estimator of 2066 bytes",
    "the phone sends a table of 72 cells in 2911 bytes",
    "only the laptop has shopping, version 1",
    "only the phone has recipes, version 1",
    "note-42 was edited: the laptop has version 1, and the phone has version 2",
    "",
    "the laptop sends an estimator of 2066 bytes",
    "the phone sends a table of 60 cells in 2431 bytes",
    "that's too small, so the phone extends it to 120 cells in 2457 bytes",
    "only the laptop has photo-0, version 1",
    "only the laptop has photo-1, version 1",
    "only the laptop has photo-10, version 1",
    "and 57 more",
    "shopping was edited: the laptop has version 1, and the phone has version 2",
  ]
}

test "a whole table is sent if the phone's records change before the retry" {
  var laptop = Device.new(1), phone = Device.new(1)
  reply = send_reply(phone, send_request(laptop))
  for number in 0..60 { phone.save("photo-{number}", 1) }
  for number in 0..61 { laptop.save("note-{number}", 1) }
  finish_sync(edit laptop, edit phone, reply)
  expect laptop == phone and laptop.versions.size == 121
}

test "the newer version of an edited record wins, whichever device has it" {
  (on_laptop, on_phone) = each((u32(3), u32(2)), (u32(2), u32(3)))
  var laptop = Device.new(1), phone = Device.new(1)
  laptop.save("shopping", on_laptop)
  phone.save("shopping", on_phone)
  finish_sync(edit laptop, edit phone, send_reply(phone, send_request(laptop)))
  expect laptop == phone and laptop.versions["shopping"] == 3
}

test "a sync stops if a table holds a name twice" {
  var laptop = Device.new(1), phone = Device.new(1)
  phone.save("shopping", 1)
  phone.table.add("shopping", u32(2).be_bytes())
  reply = send_reply(phone, send_request(laptop))
  expect finish_sync(edit laptop, edit phone, reply) fails HeldTwice { name: "shopping" }
  expect laptop == Device.new(1)
}

test "notes that are too many for a suggestion are synced from the whole kept table" {
  set_time_limit(120s)
  var laptop = Device.new(1), phone = Device.new(1)
  for number in 0..160_000 { laptop.save("note-{number}", 1) }
  notes = copy laptop.versions
  finish_sync(edit laptop, edit phone, send_reply(phone, send_request(laptop)))
  expect laptop == phone and phone.versions == notes
}

type Few = Int where 0 <= it <= 200

fn device_of(cell_count: Int, prefix: Str, count: Int) -> Device {
  var device = Device.new(1)
  device.table = Table.new(device.table.format, cell_count)
  for number in 0..count { device.save("{prefix}-{number}", 1) }
  device
}

test "a sync lists whatever the whole kept tables can, and gives up only if they can't" (
  notes: Few,
  photos: Few,
) {
  cell_count = each(4, 24, 48, 97, 240, 480)
  (laptop, phone) = (device_of(cell_count, "note", notes), device_of(cell_count, "photo", photos))
  reply = send_reply(phone, send_request(laptop))
  match laptop.minus(phone.table).list_by_key() {
    :complete(difference) => expect find_difference(laptop, phone, reply) == difference
    :incomplete(_) => expect find_difference(laptop, phone, reply) fails TooFarApart {}
  }
}

test "a sync gives up if even the kept tables are too small" {
  var laptop = Device.new(1)
  phone = Device.new(1)
  reply = send_reply(phone, send_request(laptop))
  for number in 0..kept_cells { laptop.save("note-{number}", 1) }
  expect find_difference(laptop, phone, reply) fails TooFarApart {}
}

test "a sync fails if a retry is answered with the first copy again, and asks for no more" {
  (phone, changed) = (device_of(kept_cells, "photo", 500), device_of(kept_cells, "photo", 501))
  first = phone.table.shrunk_to(48).to_bytes()
  var asked = List<Retry>()
  expect Device.new(1).list_against(first, retry => {
    asked.push(retry)
    expect asked.size <= 2
    if retry is :extension(_, _) { send_more(changed, retry) } else { first }
  }) fails WrongSize { asked_for: 96, sent: 48 }

  expect asked == [:extension(48, 96), :whole_table(96)]
}

test "whatever a peer sends, each round tries more cells, and only a wrong size fails" (
  notes: Few,
  moves: List<Move>,
) {
  laptop = device_of(192, "note", notes)
  var phone = device_of(192, "photo", 0), asks = 0, tried = 0, sent = 4, was_wrong = false
  _ = laptop.list_against(phone.table.shrunk_to(sent).to_bytes(), retry => {
    expect not was_wrong
    move = moves.get(asks) else Move {}
    asks += 1
    if move.has_changed { phone.save("photo-{asks}", 1) }
    match retry {
      :extension(from, to) => {
        expect from > tried
        (tried, sent) = (from, move.extension_size(from, to))
        phone.table.extension(from, sent).to_bytes()
      }
      :whole_table(size) => {
        sent = move.table_size(size)
        was_wrong = sent != size
        phone.table_in(sent).to_bytes()
      }
    }
  }) catch e {
    expect if e is TooFarApart(_) { sent == 192 and not was_wrong } else { was_wrong }
    return
  }

  expect not was_wrong
}

fn Device.table_in(self, cell_count: Int) -> Table {
  var table = Table.new(@table.format, cell_count)
  for name, version in @versions { table.add(name, version.be_bytes()) }
  table
}

// A table of as many cells in our format would take 2 TB.
test "a table of another format or size is refused, and none of ours is made to match it" {
  narrow = Format { max_key_size: 0, value_size: 0, seed: 1 }
  wide = Format { max_key_size: 16, value_size: 1 << 24, seed: 1 }
  device = Device { ..Device.new(1), table: Table.new(wide, 4) }
  expect device.minus(Table.new(narrow, 100_000)) fails iblt.CantShrink { .. }
  expect device.minus(Table.new(narrow, 4)) fails :entry_size
}
