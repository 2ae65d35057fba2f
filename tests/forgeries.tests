// What a faulty or hostile device can send. It all has a right checksum, so these tests reach the
// checks behind that, where Stet's own damaged inputs stop. A forgery has to be refused, or else be
// harmless. Tables come first, then estimators, and then extensions. by_key.tests also runs
// its model on a forged table.

import iblt { Difference, Entry, Estimator, Extension, Format, Malformed, Table, TooDifferent }
import ./helpers { Between, estimator_of, record, record_format, records, table_of }
import ./tampering {
  Damage, EstimatorFields, ExtensionFields, Kind, TableFields, damaged_copies, fields_of,
  for_each_flipped_bit, forge, with_cells_exchanged, with_right_checksum,
}

// Every word of a cell is below this.
const modulus = (1 << 61) - 1

// Returns copies that were damaged before their checksum was computed.
fn forged_copies(sent: [u8], older: [u8], damages: [Damage], seed: u8) -> List<List<u8>> {
  (contents, checksum) = (sent[..sent.size - 8], sent[sent.size - 8..])
  damaged_copies(contents, older, damages, seed)
    .map(damaged => with_right_checksum(damaged + checksum))
}

// The same, with every kind of damage. What's left from an older version is of some other table.
fn all_forged_copies(sent: [u8], seed: u8) -> List<List<u8>> {
  forged_copies(sent, Kind.table.bytes_of(21, 300), Damage.all, seed)
}

test "each kind is read with a checksum that someone else computed" {
  kind = each(Kind.all)
  sent = kind.bytes_of(2, 4)
  wiped = sent[..sent.size - 8] + List.filled(8, u8(0))
  expect kind.check(wiped) fails Malformed {}
  expect with_right_checksum(wiped) == sent and kind.check(with_right_checksum(wiped)) succeeds
}

// Tables

test "a table with a flipped bit is refused, when it's read or subtracted" {
  ours = Table.new(record_format(1), 12)
  theirs = table_of(ours.format, 12, records(0, 3))
  expect ours.minus(Table.from_bytes(theirs.to_bytes())).list() is :complete(_)
  for_each_flipped_bit(theirs.to_bytes(), flipped => {
    received = Table.from_bytes(with_right_checksum(flipped)) catch _ { return }

    // The checksum's own bits have been put back. One other only says whether the words are signed,
    // and the table is the same either way.
    if received != theirs { expect ours.minus(received) fails :seed | :entry_size }
  })
}

test "a table with a damaged run is refused, or can be used like any other" (
  record_count: u8,
  cell_count: Between<4, 300>,
  seed: u8,
) {
  ours = table_of(record_format(seed), cell_count, records(0, record_count))
  for forged in all_forged_copies(ours.to_bytes(), seed) {
    theirs = Table.from_bytes(forged) catch _ { continue }
    expect Table.from_bytes(theirs.to_bytes()) == theirs
    difference = ours.minus(theirs) catch _ { theirs }
    expect (difference.list() == :complete(Difference {})) == difference.is_empty()
  }
}

// Both sides have the shared entries, and each has one of its own. Damage that moves bytes is left
// out, since cells that move within a quarter still add up, and can make a shared entry look ours.
test "a table with an overwritten run is refused, or nothing untrue is listed" (
  shared_count: Between<0, 12>,
  cell_count: Between<4, 60>,
  seed: u8,
) {
  format = record_format(seed)
  ours = table_of(format, cell_count, records(0, shared_count + 1))
  sent = table_of(format, cell_count, records(1, shared_count + 2)).to_bytes()
  older = table_of(format, cell_count, records(2, shared_count + 5)).to_bytes()
  real = Difference { ours: [record(0)], theirs: [record(shared_count + 1)] }
  for forged in forged_copies(sent, older, [:zeros, :repeated_byte, :noise, :older_version], seed) {
    // The whole of the older table is a sound one.
    if forged == older { continue }
    difference = ours.minus(Table.from_bytes(forged)) catch _ { continue }
    match difference.list() {
      :complete(found) => expect found == real
      :incomplete(found) => {
        expect found.ours.all(listed => real.ours.has(listed))
        expect found.theirs.all(listed => real.theirs.has(listed))
      }
    }
  }
}

test "a table with one count raised is refused" {
  var fields = fields_of<TableFields>(Kind.table.bytes_of(21, 300))
  expect Table.from_bytes(forge(fields)) succeeds
  fields.words[0] += 1
  expect Table.from_bytes(forge(fields)) fails Malformed {}
}

const small = Format { max_key_size: 8, value_size: 1, seed: 1 }

test "a table is refused if its cells are too few, missing or out of range" {
  honest = TableFields { format: small, cell_count: 4, words: List.filled(16, 0) }
  expect Table.from_bytes(forge(honest)) == Table.new(small, 4)
  forgery = each(
    TableFields { ..honest, cell_count: 0, words: [] },
    TableFields { ..honest, cell_count: (1 << 32) - 1 },
    TableFields { ..honest, format: Format { ..small, value_size: 1 << 24 } },
    TableFields { ..honest, words: List.filled(16, -1) },
    TableFields { ..honest, words: List.filled(16, modulus) },
  )

  expect Table.from_bytes(forge(forgery)) fails Malformed {}
}

// Returns a table of one entry and two cells in each quarter, which change places from this quarter
// on.
fn misplaced_from(quarter: Int) -> Table {
  var table = table_of(small, 8, [Entry { key: "key", value: "v" }])
  for cell in 2 * quarter..8 by 2 { table = with_cells_exchanged(table, cell, cell + 1) }
  table
}

// Taking such an entry out leaves its negative in the other cells, and taking that out puts it
// back.
test "an entry that's missing from some of its cells is listed just once, as incomplete" {
  expect misplaced_from(each(1..4)).list()
    == :incomplete(Difference { ours: [Entry { key: "key", value: "v" }] })
}

test "an entry that's in a cell where it doesn't belong isn't listed" {
  expect misplaced_from(0).list() == :incomplete(Difference {})
}

// A cell has room for a few more bytes than the format allows.
test "an entry whose key is too long isn't listed" {
  wider = table_of(Format { ..small, max_key_size: 9 }, 8, [Entry { key: "123456789", value: "v" }])
  forgery = TableFields { ..fields_of<TableFields>(wider.to_bytes()), format: small }
  expect Table.from_bytes(forge(forgery)).list() == :incomplete(Difference {})
}

// Estimators

test "an estimator with a damaged run is refused, or keeps to our limit" (
  record_count: u8,
  seed: u8,
) {
  ours = estimator_of(seed, records(0, record_count))
  for forged in all_forged_copies(ours.to_bytes(), seed) {
    theirs = Estimator.from_bytes(forged) catch _ { continue }
    expect Estimator.from_bytes(theirs.to_bytes()) == theirs
    cells = ours.suggest_cells(theirs, 1000) catch _ { continue }
    expect cells <= 1000
  }
}

fn forged_estimator(counter: Int, counter_count: Int = 1024) -> Estimator {
  fields = EstimatorFields { seed: 1, counters: List.filled(counter_count, counter) }
  Estimator.from_bytes(forge(fields))
}

test "an estimator is refused if its counters are too few, too many or out of range" {
  expect forged_estimator(0) == Estimator.new(1)
  expect forged_estimator(0, counter_count: each(1023, 1025)) fails Malformed {}
  expect forged_estimator(each(-1, 1 << 16)) fails Malformed {}
}

test "counters that wrap give the same estimate" {
  theirs = forged_estimator(each(0, 0x7fff, 0x8000, 0xffff))
  var ours = copy theirs
  for key in ["a", "b", "c", "d", "e", "f"] { ours.add(key, "") }
  expect ours.estimate(theirs) == 6
}

test "the most distant estimator is too different for any table" {
  expect Estimator.new(1)
    .suggest_cells(forged_estimator(0x8000), (1 << 32) - 1) fails TooDifferent {
      estimate: 3_000_000_000,
      ..,
    }
}

// Extensions

// Returns none if the bytes are refused, when they're read or when they're joined.
fn join_forgery(smaller: Table, forged: [u8]) -> Table? {
  smaller.joined(Extension.from_bytes(forged)) catch _ { none }
}

test "an extension with a flipped bit never gives a wrong table" {
  kept = table_of(record_format(1), 240, records(20, 120))
  (smaller, larger) = (kept.shrunk_to(24), kept.shrunk_to(48))
  sent = kept.extension(24, 48).to_bytes()
  expect join_forgery(smaller, with_right_checksum(sent)) == larger
  for_each_flipped_bit(sent, flipped => {
    if join_forgery(smaller, with_right_checksum(flipped)) is some(joined) {
      expect joined == larger
    }
  })
}

test "an extension with a damaged run never gives a wrong table" (record_count: u8, seed: u8) {
  kept = table_of(record_format(seed), 48, records(0, record_count))
  for forged in all_forged_copies(kept.extension(12, 48).to_bytes(), seed) {
    if join_forgery(kept.shrunk_to(12), forged) is some(joined) { expect joined == kept }
  }
}

test "an extension is refused if no table could have made it" {
  empty = Table.new(record_format(1), 24).extension(8, 24)
  honest = fields_of<ExtensionFields>(empty.to_bytes())
  expect Extension.from_bytes(forge(honest)) == empty

  // Each of the first five has as many words as its sizes call for.
  forgery = each(
    ExtensionFields { ..honest, from: 0, to: 16 },
    ExtensionFields { ..honest, from: -8, to: 8 },
    ExtensionFields { ..honest, from: 12, to: 28 },
    ExtensionFields { ..honest, from: 6, to: 12, words: List.filled(24, 0) },
    ExtensionFields { ..honest, to: 8, words: [] },
    ExtensionFields { ..honest, from: 24, to: 8 },
    ExtensionFields { ..honest, to: (1 << 32) - 8 },
    ExtensionFields { ..honest, to: 1 << 40 },
    ExtensionFields { ..honest, format: Format { ..honest.format, value_size: 1 << 24 } },
    ExtensionFields { ..honest, words: List.filled(64, -1) },
    ExtensionFields { ..honest, words: List.filled(64, modulus) },
  )

  expect Extension.from_bytes(forge(forgery)) fails Malformed {}
}

test "an extension whose cells were changed, exchanged or wiped is refused" {
  extension = table_of(record_format(1), 24, records(0, 100)).extension(8, 24)
  var forgery = fields_of<ExtensionFields>(extension.to_bytes())
  expect Extension.from_bytes(forge(forgery)) == extension
  match each("raised", "exchanged", "half wiped", "wiped") {
    "raised" => forgery.words[0] += 1
    "exchanged" => for at in 0..4 { forgery.words.swap(at, at + 60) }
    "half wiped" => forgery.words[32..].fill(0)
    else => forgery.words.fill(0)
  }

  expect Extension.from_bytes(forge(forgery)) fails Malformed {}
}

// The total that an extension carries of its words.
fn weighted_total(words: [Int]) -> Int {
  var total: i128 = 0
  for word in words { total = (total * 37 + word) % modulus }
  Int(total)
}

type Word = Int where 0 <= it < modulus

// The other device could as well have sent the table that this gives.
test "made-up cells that pass every check give a table that can be used like any other" (
  made_up: [Word; 16],
) {
  kept = table_of(record_format(1), 8, records(0, 2))
  honest = fields_of<ExtensionFields>(kept.extension(4, 8).to_bytes())
  words = made_up.map(word => Int(word))
  forgery = ExtensionFields { ..honest, total: weighted_total(words), words }
  joined = kept.shrunk_to(4).joined(Extension.from_bytes(forge(forgery)))
  expect Table.from_bytes(joined.to_bytes()) == joined
  expect joined.shrunk_to(4) == kept.shrunk_to(4)
  expect (kept.minus(joined).list() == :complete(Difference {})) == (joined == kept)
}
