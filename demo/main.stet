// A laptop and a phone each hold about a million records. Each keeps one table and one estimator up
// to date, and they sync from those alone, by sending a few kilobytes.

import iblt { ChangedKey, Entry, Estimator, Extension, Format, KeyDifference, Table }

// This size has many divisors, so there's always a copy that's about as small as a sync needs.
const kept_cells = 221_760

// Each record has a name, and a version that goes up when it's edited.
type Device { versions: Map<Text, u32>, table: Table, estimator: Estimator }

// What the laptop asks for when the phone's copy is too small. The numbers are of cells.
type Retry = extension(Int, Int) | whole_table(Int)

// Even the kept tables can't list the difference, so it's time to send the records themselves.
data TooFarApart {}

// A retry was answered with a whole table that has another number of cells.
data WrongSize { asked_for: Int, sent: Int }

// Each device holds a name once, so a table that repeats one no longer matches its records.
data HeldTwice { name: Text }

fn Device.new(seed: u64) -> Device {
  format = Format { max_key_size: 16, value_size: 4, seed }
  Device { versions: Map(), table: Table.new(format, kept_cells), estimator: Estimator.new(seed) }
}

// Every change goes through here, so the table and the estimator always match the records.
fn Device.save(edit self, name: Str, version: u32) {
  @table.add(name, version.be_bytes())
  @estimator.add(name, version.be_bytes())
  if @versions.get(name) is some(replaced) {
    @table.remove(name, replaced.be_bytes())
    @estimator.remove(name, replaced.be_bytes())
  }

  @versions[name] = version
}

// Subtracts another device's table from our copy of that size. That's never larger than the table
// we keep, whatever was sent.
fn Device.minus(self, theirs: Table) -> Table { @table.shrunk_to(theirs.cell_count).minus(theirs) }

// Saves a record that's new to this device, or newer than its own.
fn Device.catch_up(edit self, key: [u8], value: [u8]) {
  (name, version) = (key.utf8_lossy(), value.load_be32(0))
  if @versions.get(name) is some(own) and own >= version { return }
  @save(name, version)
}

// The laptop sends its estimator.
fn send_request(laptop: Device) -> List<u8> {
  request = laptop.estimator.to_bytes()
  Console.print("the laptop sends an estimator of {request.size} bytes")
  request
}

// The phone replies with a copy of its table that should be large enough. If the estimate is too
// high for any copy, the whole table may still do.
fn send_reply(phone: Device, request: [u8]) -> List<u8> {
  (theirs, whole) = (Estimator.from_bytes(request), phone.table.cell_count)
  suggested = phone.estimator.suggest_cells(theirs, whole) catch iblt.TooDifferent(_) { whole }
  cell_count = phone.table.size_for(suggested) else whole
  reply = phone.table.shrunk_to(cell_count).to_bytes()
  Console.print("the phone sends a table of {cell_count} cells in {reply.size} bytes")
  reply
}

// The phone answers a retry.
fn send_more(phone: Device, retry: Retry) -> List<u8> {
  match retry {
    :extension(from, to) => {
      more = phone.table.extension(from, to).to_bytes()
      Console.print("that's too small, so the phone extends it to {to} cells in {more.size} bytes")
      more
    }
    :whole_table(size) => {
      whole = phone.table.shrunk_to(size).to_bytes()
      Console.print("the phone's records have changed, so it sends all {size} cells instead")
      whole
    }
  }
}

// Lists the difference, and asks for more cells for as long as that's incomplete.
fn Device.list_against<E>(self, reply: [u8], ask: fn(Retry) -> List<u8> fails E) -> KeyDifference {
  var received = Table.from_bytes(reply)
  loop {
    if @minus(received).list_by_key() is :complete(difference) { return difference }

    next = @table.size_after(received.cell_count) else fail TooFarApart {}
    more = ask(:extension(received.cell_count, next))
    received = received.joined(Extension.from_bytes(more)) catch iblt.OtherContents(_) {
      // If we took a table of any size, the other device could keep us here for ever.
      table = Table.from_bytes(ask(:whole_table(next)))
      if table.cell_count != next { fail WrongSize { asked_for: next, sent: table.cell_count } }
      table
    }
  }
}

fn find_difference(laptop: Device, phone: Device, reply: [u8]) -> KeyDifference {
  laptop.list_against(reply, retry => send_more(phone, retry))
}

fn print_entries(side: Str, entries: [Entry]) {
  shown = 3
  for entry in entries.first_items(shown) {
    Console.print(
      "only the {side} has {entry.key.utf8_lossy()}, version {entry.value.load_be32(0)}"
    )
  }

  if entries.size > shown { Console.print("and {entries.size - shown} more") }
}

fn finish_sync(edit laptop: Device, edit phone: Device, reply: [u8]) {
  difference = find_difference(laptop, phone, reply)
  if difference.repeated.first() is some(repeated) {
    fail HeldTwice { name: repeated.key.utf8_lossy() }
  }

  print_entries("laptop", difference.only_ours)
  for entry in difference.only_ours { phone.catch_up(entry.key, entry.value) }

  print_entries("phone", difference.only_theirs)
  for entry in difference.only_theirs { laptop.catch_up(entry.key, entry.value) }

  for ChangedKey { key, ours, theirs } in difference.changed {
    Console.print(
      "{key.utf8_lossy()} was edited: the laptop has version {ours.load_be32(0)}, "
        + "and the phone has version {theirs.load_be32(0)}"
    )
    laptop.catch_up(key, theirs)
    phone.catch_up(key, ours)
  }
}

fn sync_twice(record_count: Size, seed: u64) -> (Device, Device) {
  var laptop = Device.new(seed)
  for number in 0..record_count { laptop.save("note-{number}", 1) }
  var phone = laptop

  laptop.save("shopping", 1)
  phone.save("note-42", 2)
  phone.save("recipes", 1)
  finish_sync(edit laptop, edit phone, send_reply(phone, send_request(laptop)))

  // This time the laptop imports photos while it waits, so the reply turns out to be too small.
  Console.print("")
  phone.save("shopping", 2)
  reply = send_reply(phone, send_request(laptop))
  for number in 0..60 { laptop.save("photo-{number}", 1) }
  finish_sync(edit laptop, edit phone, reply)
  (laptop, phone)
}

fn main() { _ = sync_twice(1_000_000, Random.bytes(8).load_le64(0)) }
