// What a faulty or hostile device can send. It all has a right checksum, so these tests reach the
// checks behind that, where Stet's own damaged inputs stop. A forgery has to be refused, or else be
// harmless. Tables come first, then estimators, and then extensions.

import iblt { Difference, Estimator, Extension, Malformed, Table }
import ./helpers { Between, estimator_of, numbered_format, records, table_of }
import ./tampering { Damage, Kind, damaged_copies, for_each_flipped_bit, with_right_checksum }

// Returns copies that were damaged before their checksum was computed.
fn forged_copies(sent: [u8], older: [u8], damages: [Damage], seed: u8) -> List<List<u8>> {
  (contents, checksum) = (sent[..sent.size - 8], sent[sent.size - 8..])
  damaged_copies(contents, older, damages, seed)
    .map(damaged => with_right_checksum(damaged + checksum))
}

// The same, with every kind of damage. What's left from an older version is of some other table.
fn all_forged_copies(sent: [u8], seed: u8) -> List<List<u8>> {
  forged_copies(sent, Kind.table.bytes_of(21, 300), Damage.all, seed)
}

test "each kind is read with a checksum that someone else computed" {
  kind = each(Kind.all)
  sent = kind.bytes_of(2, 4)
  wiped = sent[..sent.size - 8] + List.filled(8, u8(0))
  expect kind.check(wiped) fails Malformed {}
  expect with_right_checksum(wiped) == sent and kind.check(with_right_checksum(wiped)) succeeds
}

// Tables

test "a table with a flipped bit is refused, when it's read or subtracted" {
  ours = Table.new(numbered_format(1), 12)
  theirs = table_of(ours.format, 12, records(0, 3))
  expect ours.minus(Table.from_bytes(theirs.to_bytes())).list() is :complete(_)
  for_each_flipped_bit(theirs.to_bytes(), flipped => {
    received = Table.from_bytes(with_right_checksum(flipped)) catch _ { return }

    // The checksum's own bits have been put back. One other only says whether the words are signed,
    // and the table is the same either way.
    if received != theirs { expect ours.minus(received) fails :seed | :entry_size }
  })
}

test "a table with a damaged run is refused, or can be used like any other" (
  record_count: u8,
  cell_count: Between<4, 300>,
  seed: u8,
) {
  ours = table_of(numbered_format(seed), cell_count, records(0, record_count))
  for forged in all_forged_copies(ours.to_bytes(), seed) {
    theirs = Table.from_bytes(forged) catch _ { continue }
    expect Table.from_bytes(theirs.to_bytes()) == theirs
    difference = ours.minus(theirs) catch _ { theirs }
    expect (difference.list() == :complete(Difference {})) == difference.is_empty()
  }
}

// Both sides have the shared entries, and each has one of its own. Damage that moves bytes is left
// out, since cells that move within a quarter still add up, and can make a shared entry look ours.
test "a table with an overwritten run is refused, or nothing untrue is listed" (
  shared_count: Between<0, 12>,
  cell_count: Between<4, 60>,
  seed: u8,
) {
  format = numbered_format(seed)
  ours = table_of(format, cell_count, records(0, shared_count + 1))
  sent = table_of(format, cell_count, records(1, shared_count + 2)).to_bytes()
  older = table_of(format, cell_count, records(2, shared_count + 5)).to_bytes()
  real = Difference { ours: records(0, 1), theirs: records(shared_count + 1, shared_count + 2) }
  for forged in forged_copies(sent, older, [:zeros, :repeated_byte, :noise, :older_version], seed) {
    // The whole of the older table is a sound one.
    if forged == older { continue }
    difference = ours.minus(Table.from_bytes(forged)) catch _ { continue }
    match difference.list() {
      :complete(found) => expect found == real
      :incomplete(found) => {
        expect found.ours.all(listed => real.ours.has(listed))
        expect found.theirs.all(listed => real.theirs.has(listed))
      }
    }
  }
}

test "a table with one count raised is refused" {
  var sent = Kind.table.bytes_of(21, 300)
  first_count = sent.size - 8 - 300 * 32
  sent.store_le64(first_count, sent.load_le64(first_count) + 1)
  expect Table.from_bytes(with_right_checksum(sent)) fails Malformed {}
}

// Estimators

test "an estimator with a damaged run is refused, or keeps to our limit" (
  record_count: u8,
  seed: u8,
) {
  ours = estimator_of(seed, records(0, record_count))
  for forged in all_forged_copies(ours.to_bytes(), seed) {
    theirs = Estimator.from_bytes(forged) catch _ { continue }
    expect Estimator.from_bytes(theirs.to_bytes()) == theirs
    cells = ours.suggest_cells(theirs, 1000) catch _ { continue }
    expect cells <= 1000
  }
}

// Extensions

// Returns none if the bytes are refused, when they're read or when they're joined.
fn join_forgery(smaller: Table, forged: [u8]) -> Table? {
  smaller.joined(Extension.from_bytes(forged)) catch _ { none }
}

test "an extension with a flipped bit never gives a wrong table" {
  kept = table_of(numbered_format(1), 240, records(20, 120))
  (smaller, larger) = (kept.shrunk_to(24), kept.shrunk_to(48))
  sent = kept.extension(24, 48).to_bytes()
  expect join_forgery(smaller, with_right_checksum(sent)) == larger
  for_each_flipped_bit(sent, flipped => {
    if join_forgery(smaller, with_right_checksum(flipped)) is some(joined) {
      expect joined == larger
    }
  })
}

test "an extension with a damaged run never gives a wrong table" (record_count: u8, seed: u8) {
  kept = table_of(numbered_format(seed), 48, records(0, record_count))
  for forged in all_forged_copies(kept.extension(12, 48).to_bytes(), seed) {
    if join_forgery(kept.shrunk_to(12), forged) is some(joined) { expect joined == kept }
  }
}
