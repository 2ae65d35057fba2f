// Uses the package at the spec's size of a million records, and with the widest entry it allows.

import iblt { ChangedKey, Difference, Estimator, Extension, Format, KeyDifference, Table }

const format = Format { max_key_size: 8, value_size: 8, seed: 1 }
const million = 1_000_000

fn value_of(number: Int) -> [u8; 8] { (u64(number) *% 0x9e37_79b9_7f4a_7c15).be_bytes() }

fn table_of(from: Int, to: Int, cell_count: iblt.CellCount) -> Table {
  var table = Table.new(format, cell_count)
  for number in from..to { table.add(u64(number).be_bytes(), value_of(number)) }
  table
}

fn estimator_of(from: Int, to: Int) -> Estimator {
  var estimator = Estimator.new(format.seed)
  for number in from..to { estimator.add(u64(number).be_bytes(), value_of(number)) }
  estimator
}

fn is_range(entries: [iblt.Entry], from: Int, to: Int) -> Bool {
  numbers = entries.map(entry => Int(entry.key.load_be64(0))).sorted()
  numbers == List.filled_by(to - from, at => from + at)
    and entries.all(
      entry => entry.copies == 1 and entry.value == value_of(Int(entry.key.load_be64(0)))
    )
}

// Each side has a million records, and `shift` of them aren't on the other side.
fn reconcile(shift: Int) {
  start = Clock.monotonic()
  cell_count =
    estimator_of(0, million).suggest_cells(estimator_of(shift, million + shift), 4 * million)
  sent = table_of(shift, million + shift, cell_count).to_bytes()
  :complete(found) = table_of(0, million, cell_count).minus(Table.from_bytes(sent)).list()
    else panic("the listing is incomplete")
  if not is_range(found.ours, 0, shift) or not is_range(found.theirs, million, million + shift) {
    panic("the listing is wrong")
  }

  Console.print("{2 * shift} differences: {sent.size} bytes, {Clock.monotonic() - start}")
}

// Starts from the smallest copy of a kept table, and extends it until 100,000 differences list.
fn extend_kept_tables() {
  shift = 50_000
  (ours, theirs) = (table_of(0, million, 221_760), table_of(shift, million + shift, 221_760))
  start = Clock.monotonic()
  var received = theirs.shrunk_to(4), sent_size = 0
  while theirs.size_after(received.cell_count) is some(next) {
    sent = theirs.extension(received.cell_count, next).to_bytes()
    sent_size += sent.size
    received = received.joined(Extension.from_bytes(sent))
    if received != theirs.shrunk_to(next) { panic("an extended table is wrong") }
  }

  :complete(found) = ours.minus(received).list() else panic("the listing is incomplete")
  if not is_range(found.ours, 0, shift) or not is_range(found.theirs, million, million + shift) {
    panic("the listing is wrong")
  }

  Console.print("every extension of a kept table: {sent_size} bytes, {Clock.monotonic() - start}")
}

// The format's numbers are as long as they can be, which tests the limit on an extension's size.
fn extend_widest_entry() {
  width = 1 << 24
  wide = Format { max_key_size: width, value_size: width, seed: u64.max_value() }
  var table = Table.new(wide, 8)
  table.add(List.filled(width, 0xff), List.filled(width, 0xa5))
  sent = table.extension(4, 8).to_bytes()
  if sent.size > 4 * (16 + 8 * (2 * width).ceil_div(7)) + 100 { panic("the extension is too long") }
  if table.shrunk_to(4).joined(Extension.from_bytes(sent)) != table {
    panic("the widest entry wasn't extended")
  }
}

fn overload() {
  if table_of(0, million, 1000).list() != :incomplete(Difference {}) {
    panic("an overloaded table listed something")
  }
}

fn list_widest_entry() {
  width = 1 << 24
  entry = iblt.Entry { key: List.filled(width, 0xff), value: List.filled(width, 0xa5) }
  var table = Table.new(Format { max_key_size: width, value_size: width, seed: 1 }, 4)
  table.add(entry.key, entry.value)
  if table.list() != :complete(Difference { ours: [entry] }) { panic("the widest entry was lost") }
  if table.list_by_key() != :complete(KeyDifference { only_ours: [entry] }) {
    panic("the widest key was lost")
  }

  // These two average out to an entry that was never added, which only its last byte gives away.
  var other = copy entry.value
  other[width - 1] += 2
  table.add(entry.key, other)
  if table.list() != :incomplete(Difference {}) { panic("an entry was made up") }
}

// Every twentieth of a million records was edited.
fn list_edits_by_key() {
  var ours = Table.new(Format { ..format, value_size: 4 }, 221_760), theirs = copy ours
  var changed = List<ChangedKey>()
  for number in 0..million {
    (key, value) = (u64(number).be_bytes(), u32(number).be_bytes())
    their_value = if number % 20 == 0 { u32(number + 1).be_bytes() } else { value }
    ours.add(key, value)
    theirs.add(key, their_value)
    if their_value != value {
      changed.push(ChangedKey { key, ours: value, theirs: their_value })
    }
  }

  start = Clock.monotonic()
  listing = ours.minus(theirs).list_by_key()
  time = Clock.monotonic() - start
  if listing != :complete(KeyDifference { changed }) { panic("the edits are wrong") }
  if time >= 1s { panic("listing the edits took {time}") }
  Console.print("50000 edits by key: {time}")
}

// Another device can send these, and they would hang a listing that compared every two entries.
fn list_one_key_with_many_values() {
  count = 200_000
  var table = Table.new(format, iblt.cells_for(count))
  for number in 0..count { table.remove("key", u64(number).be_bytes()) }
  theirs = List.filled_by(count, at => iblt.Entry { key: "key", value: u64(at).be_bytes() })
  repeated = iblt.RepeatedKey { key: "key", theirs }
  if table.list_by_key() != :complete(KeyDifference { repeated: [repeated] }) {
    panic("the repeated key is wrong")
  }
}

// Each key begins with the one before, so a sort that recursed on each byte would go very deep.
fn list_nested_keys() {
  count = 5000
  only_ours = List.filled_by(count, size => iblt.Entry { key: List.filled(size, 0), value: [] })
  var table = Table.new(Format { ..format, max_key_size: count, value_size: 0 }, 2 * count)
  for entry in only_ours { table.add(entry.key, entry.value) }
  if table.list_by_key() != :complete(KeyDifference { only_ours }) {
    panic("the nested keys are wrong")
  }
}

fn main() {
  for shift in [0, 5, 500, 50_000, million] { reconcile(shift) }
  overload()
  list_widest_entry()
  extend_kept_tables()
  extend_widest_entry()
  list_edits_by_key()
  list_one_key_with_many_values()
  list_nested_keys()
}
