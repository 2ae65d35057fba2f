// Bytes that were damaged on the way or on disk, or changed by someone who corrected the checksum.

import codec
import iblt { Difference, Estimator, Extension, Malformed, Table }
import random
import sha256
import ./helpers {
  estimator_of, numbered_format, numbered_range, records, table_of, with_right_checksum,
}

fn their_table() -> Table { table_of(numbered_format(1), 300, records(1, 22)) }

fn exchange_blocks(edit sent: [u8], first: Int, second: Int, size: Int) {
  for at in 0..size { sent.swap(first + at, second + at) }
}

test "a table that arrives undamaged lists the difference" {
  sent = their_table().to_bytes()
  expect sent.size <= 9640
  expect table_of(numbered_format(1), 300, records(0, 21)).minus(Table.from_bytes(sent)).list()
    == :complete(Difference { ours: records(0, 1), theirs: records(21, 22) })
}

// Both blocks are in the first quarter, so the quarters still add up.
test "a table in which two blocks have changed places is refused" {
  var sent = their_table().to_bytes()
  exchange_blocks(edit sent, 512, 1024, 512)
  expect Table.from_bytes(sent) fails Malformed {}
}

test "a table is refused if any two neighbouring blocks of 32 bytes are exchanged" {
  sent = their_table().to_bytes()
  for at in 0..=sent.size - 64 {
    var damaged = copy sent
    exchange_blocks(edit damaged, at, at + 32, 32)
    if damaged != sent { expect Table.from_bytes(damaged) fails Malformed {} }
  }
}

test "every flipped bit in a table is refused" {
  var sent = their_table().to_bytes()
  for bit in 0..sent.size * 8 {
    sent[bit / 8] ^= 1 << (bit % 8)
    expect Table.from_bytes(sent) fails Malformed {}
    sent[bit / 8] ^= 1 << (bit % 8)
  }
}

test "every flipped bit in an estimator is refused" {
  original = estimator_of(1, records(0, 1000))
  var sent = original.to_bytes()
  for bit in 0..sent.size * 8 {
    sent[bit / 8] ^= 1 << (bit % 8)
    expect Estimator.from_bytes(sent) fails Malformed {}
    sent[bit / 8] ^= 1 << (bit % 8)
  }

  expect Estimator.from_bytes(sent).estimate(original) == 0
}

test "an empty table or estimator is read only from exactly its own bytes" {
  (table, estimator) = (Table.new(numbered_format(1), 4), Estimator.new(1))
  (table_bytes, estimator_bytes) = (table.to_bytes(), estimator.to_bytes())
  expect Table.from_bytes(table_bytes) == table
  expect Table.from_bytes(table_bytes[..table_bytes.size - 1]) fails Malformed {}
  expect Table.from_bytes(table_bytes + [0]) fails Malformed {}
  expect Table.from_bytes(estimator_bytes) fails Malformed {}

  expect Estimator.from_bytes(estimator_bytes) == estimator
  expect Estimator.from_bytes(estimator_bytes[..estimator_bytes.size - 1]) fails Malformed {}
  expect Estimator.from_bytes(estimator_bytes + [0]) fails Malformed {}
  expect Estimator.from_bytes(table_bytes) fails Malformed {}
}

test "no bytes at all are refused, with a message that says why" {
  message = "the bytes are cut short, damaged or of another kind"
  expect Table.from_bytes([]) fails e and "{e}" == message
  expect Estimator.from_bytes([]) fails e and "{e}" == message
  expect Extension.from_bytes([]) fails e and "{e}" == message
}

// The digests are of what the last version without a checksum wrote.
test "bytes from before there was a checksum are refused" {
  old_table = their_table().to_bytes()[..9624]
  expect codec.hex(sha256.sha256(old_table)[..8]) == "02e80485b5e6e138"
  expect Table.from_bytes(old_table) fails Malformed {}

  sent = estimator_of(7, numbered_range(0, 100)).to_bytes()
  old_estimator = sent[..sent.size - 8]
  expect codec.hex(sha256.sha256(old_estimator)[..8]) == "bbf7e77823355a6d"
  expect Estimator.from_bytes(old_estimator) fails Malformed {}
}

test "a table with one count raised is refused, even if its checksum is right" {
  var sent = their_table().to_bytes()
  first_count = sent.size - 8 - 300 * 32
  sent.store_le64(first_count, sent.load_le64(first_count) + 1)
  expect Table.from_bytes(with_right_checksum(sent)) fails Malformed {}
}

type Damage =
  | zeros
  | repeated_byte
  | noise
  | older_version
  | copied_from_elsewhere
  | exchanged
  | dropped
  | sent_twice

// Returns the bytes with one run of them damaged, which now and then leaves them as they were.
fn damaged(sent: [u8], older: [u8], damage: Damage, edit rng: random.Rng) -> List<u8> {
  size = 1 + rng.below(sent.size >> rng.below(5))
  (from, elsewhere) = (rng.below(sent.size - size + 1), rng.below(sent.size - size + 1))
  (before, run, after) = (sent[..from], sent[from..from + size], sent[from + size..])
  match damage {
    :zeros => before + List.filled(size, u8(0)) + after
    :repeated_byte => before + List.filled(size, u8(rng.below(256))) + after
    :noise => before + run.map(_ => u8(rng.below(256))) + after
    :older_version => before + older[min(from, older.size)..].first_items(size) + after
    :copied_from_elsewhere => before + sent[elsewhere..elsewhere + size] + after
    :exchanged => {
      var changed = copy sent
      exchange_blocks(edit changed, from, elsewhere, size)
      changed
    }
    :dropped => before + after
    :sent_twice => before + run + run + after
  }
}

type FewCells = Int where 4 <= it <= 300

test "whatever the damage, a table is read only from bytes that were written for it" (
  record_count: u8,
  cell_count: FewCells,
  seed: u8,
) {
  sent = table_of(numbered_format(seed), cell_count, records(0, record_count)).to_bytes()
  older = table_of(numbered_format(seed), cell_count, records(0, Int(record_count) + 1)).to_bytes()
  var rng = random.new(seed)
  for damage in Damage.all {
    for _ in 0..5 {
      received = damaged(sent, older, damage, edit rng)
      if received != sent and received != older {
        expect Table.from_bytes(received) fails Malformed {}
      }
    }
  }
}

test "whatever the damage, an estimator is read only from bytes that were written for it" (
  record_count: u8,
  seed: u8,
) {
  sent = estimator_of(seed, records(0, record_count)).to_bytes()
  older = estimator_of(seed, records(0, Int(record_count) + 50)).to_bytes()
  var rng = random.new(seed)
  for damage in Damage.all {
    for _ in 0..5 {
      received = damaged(sent, older, damage, edit rng)
      if received != sent and received != older {
        expect Estimator.from_bytes(received) fails Malformed {}
      }
    }
  }
}

// Stet's own damaged inputs stop at the checksum, so the next two tests go on behind it.
test "a forged table with a right checksum is refused, or can be used like any other" (
  record_count: u8,
  cell_count: FewCells,
  seed: u8,
) {
  ours = table_of(numbered_format(seed), cell_count, records(0, record_count))
  var rng = random.new(seed)
  for damage in Damage.all {
    forged = forge(ours.to_bytes(), damage, edit rng)
    theirs = Table.from_bytes(forged) catch _ { continue }
    expect Table.from_bytes(theirs.to_bytes()) == theirs
    difference = ours.minus(theirs) catch _ { theirs }
    expect (difference.list() == :complete(Difference {})) == difference.is_empty()
  }
}

test "a forged estimator with a right checksum is refused, or keeps to our limit" (
  record_count: u8,
  seed: u8,
) {
  ours = estimator_of(seed, records(0, record_count))
  var rng = random.new(seed)
  for damage in Damage.all {
    forged = forge(ours.to_bytes(), damage, edit rng)
    theirs = Estimator.from_bytes(forged) catch _ { continue }
    expect Estimator.from_bytes(theirs.to_bytes()) == theirs
    cells = ours.suggest_cells(theirs, 1000) catch _ { continue }
    expect cells <= 1000
  }
}

fn forge(sent: [u8], damage: Damage, edit rng: random.Rng) -> List<u8> {
  (contents, checksum) = (sent[..sent.size - 8], sent[sent.size - 8..])
  with_right_checksum(damaged(contents, their_table().to_bytes(), damage, edit rng) + checksum)
}

fn their_kept_table() -> Table { table_of(numbered_format(1), 240, records(20, 120)) }

test "an extension is refused with any bit flipped, or if it's cut short or runs on" {
  var sent = their_kept_table().extension(24, 48).to_bytes()
  for bit in 0..sent.size * 8 {
    sent[bit / 8] ^= 1 << (bit % 8)
    expect Extension.from_bytes(sent) fails Malformed {}
    sent[bit / 8] ^= 1 << (bit % 8)
  }

  for size in 0..sent.size { expect Extension.from_bytes(sent[..size]) fails Malformed {} }
  expect Extension.from_bytes(sent + [0]) fails Malformed {}
  expect Extension.from_bytes(with_right_checksum(sent + [0])) fails Malformed {}
}

test "an extension isn't read as a table or an estimator, nor either of those as an extension" {
  kept = each(their_kept_table(), Table.new(numbered_format(1), 48))
  sent = kept.extension(24, 48).to_bytes()
  expect Table.from_bytes(sent) fails Malformed {}
  expect Estimator.from_bytes(sent) fails Malformed {}
  expect Extension.from_bytes(kept.shrunk_to(24).to_bytes()) fails Malformed {}
  expect Extension.from_bytes(estimator_of(1, records(20, 120)).to_bytes()) fails Malformed {}
}

test "whatever the damage, an extension is read only from bytes that were written for it" (
  record_count: u8,
  seed: u8,
) {
  format = numbered_format(seed)
  sent = table_of(format, 48, records(0, record_count)).extension(12, 48).to_bytes()
  older = table_of(format, 48, records(0, Int(record_count) + 1)).extension(12, 48).to_bytes()
  var rng = random.new(seed)
  for damage in Damage.all {
    for _ in 0..5 {
      received = damaged(sent, older, damage, edit rng)
      if received != sent and received != older {
        expect Extension.from_bytes(received) fails Malformed {}
      }
    }
  }
}

// Returns none if the bytes are refused, when they're read or when they're joined.
fn join_forgery(smaller: Table, forged: [u8]) -> Table? {
  smaller.joined(Extension.from_bytes(forged)) catch _ { none }
}

test "a flipped bit in an extension never gives a wrong table, even if the checksum is right" {
  kept = their_kept_table()
  (smaller, larger) = (kept.shrunk_to(24), kept.shrunk_to(48))
  var sent = kept.extension(24, 48).to_bytes()
  expect join_forgery(smaller, with_right_checksum(sent)) == larger
  for bit in 0..sent.size * 8 {
    sent[bit / 8] ^= 1 << (bit % 8)
    if join_forgery(smaller, with_right_checksum(sent)) is some(joined) { expect joined == larger }
    sent[bit / 8] ^= 1 << (bit % 8)
  }
}

test "a damaged run in an extension never gives a wrong table, even if the checksum is right" (
  record_count: u8,
  seed: u8,
) {
  kept = table_of(numbered_format(seed), 48, records(0, record_count))
  var rng = random.new(seed)
  for damage in Damage.all {
    forged = forge(kept.extension(12, 48).to_bytes(), damage, edit rng)
    if join_forgery(kept.shrunk_to(12), forged) is some(joined) { expect joined == kept }
  }
}
