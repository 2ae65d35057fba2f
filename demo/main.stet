// A laptop and a phone each hold about a million records. Each keeps one table and one estimator up
// to date, and they sync from those alone, by sending a few kilobytes. The sync itself is in
// kept.stet, and this file keeps the records and prints what happens.

import iblt { ChangedKey, Entry, Format }
import ./kept { Kept, Retry, complete_keys }

// Each record has a name, and a version that goes up when it's edited.
type Device { versions: Map<Text, u32>, kept: Kept }

// Even the kept tables can't list the difference, so it's time to send the records themselves.
data TooFarApart {}

// Each device holds a name once, so a table that repeats one no longer matches its records.
data HeldTwice { name: Text }

fn Device.new(seed: u64) -> Device {
  Device { versions: Map(), kept: Kept.new(Format { max_key_size: 16, value_size: 4, seed }) }
}

// Every change goes through here, so the table and the estimator always match the records.
fn Device.save(edit self, name: Str, version: u32) {
  @kept.add(name, version.be_bytes())
  if @versions.get(name) is some(replaced) { @kept.remove(name, replaced.be_bytes()) }
  @versions[name] = version
}

// Saves a record that's new to this device, or newer than its own.
fn Device.catch_up(edit self, key: [u8], value: [u8]) {
  (name, version) = (key.utf8_lossy(), value.load_be32(0))
  if @versions.get(name) is some(own) and own >= version { return }
  @save(name, version)
}

// The laptop sends its estimator.
fn send_request(laptop: Device) -> List<u8> {
  request = laptop.kept.estimator.to_bytes()
  Console.print("the laptop sends an estimator of {request.size} bytes")
  request
}

// The phone replies with a copy of its table.
fn send_reply(phone: Device, request: [u8]) -> List<u8> {
  table = phone.kept.copy_for(request)
  reply = table.to_bytes()
  Console.print("the phone sends a table of {table.cell_count} cells in {reply.size} bytes")
  reply
}

// The phone answers a retry.
fn send_more(phone: Device, retry: Retry) -> List<u8> {
  more = phone.kept.answer(retry)
  match retry {
    :extension(_, to) =>
      Console.print("that's too small, so the phone extends it to {to} cells in {more.size} bytes")
    :whole_table(size) =>
      Console.print("the phone's records have changed, so it sends all {size} cells instead")
  }

  more
}

fn print_entries(side: Str, entries: [Entry]) {
  shown = 3
  for entry in entries.first_items(shown) {
    Console.print(
      "only the {side} has {entry.key.utf8_lossy()}, version {entry.value.load_be32(0)}"
    )
  }

  if entries.size > shown { Console.print("and {entries.size - shown} more") }
}

fn finish_sync(edit laptop: Device, edit phone: Device, reply: [u8]) {
  difference = laptop.kept.list_against(reply, complete_keys, retry => send_more(phone, retry))
    else fail TooFarApart {}
  if difference.repeated.first() is some(repeated) {
    fail HeldTwice { name: repeated.key.utf8_lossy() }
  }

  print_entries("laptop", difference.only_ours)
  for entry in difference.only_ours { phone.catch_up(entry.key, entry.value) }

  print_entries("phone", difference.only_theirs)
  for entry in difference.only_theirs { laptop.catch_up(entry.key, entry.value) }

  for ChangedKey { key, ours, theirs } in difference.changed {
    Console.print(
      "{key.utf8_lossy()} was edited: the laptop has version {ours.load_be32(0)}, "
        + "and the phone has version {theirs.load_be32(0)}"
    )
    laptop.catch_up(key, theirs)
    phone.catch_up(key, ours)
  }
}

fn sync_twice(record_count: Size, seed: u64) -> (Device, Device) {
  var laptop = Device.new(seed)
  for number in 0..record_count { laptop.save("note-{number}", 1) }
  var phone = laptop

  laptop.save("shopping", 1)
  phone.save("note-42", 2)
  phone.save("recipes", 1)
  finish_sync(edit laptop, edit phone, send_reply(phone, send_request(laptop)))

  // This time the laptop imports photos while it waits, so the reply turns out to be too small.
  Console.print("")
  phone.save("shopping", 2)
  reply = send_reply(phone, send_request(laptop))
  for number in 0..60 { laptop.save("photo-{number}", 1) }
  finish_sync(edit laptop, edit phone, reply)
  (laptop, phone)
}

fn main() { _ = sync_twice(1_000_000, Random.bytes(8).load_le64(0)) }
