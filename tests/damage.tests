// Bytes that were damaged by accident, on the way or on disk.

import iblt { Difference, Entry, Estimator, Malformed, Table }
import random
import ./helpers { estimator_of, numbered_format, table_of }

// Each record has its number as its key and as its value.
fn records(from: Int, to: Int) -> List<Entry> {
  List.filled_by(to - from, at => Entry {
    key: copy u64(from + at).be_bytes(),
    value: copy u32(from + at).be_bytes(),
  })
}

fn their_table() -> Table { table_of(numbered_format(1), 300, records(1, 22)) }

fn exchange_blocks(edit sent: [u8], first: Int, second: Int, size: Int) {
  for at in 0..size { sent.swap(first + at, second + at) }
}

test "a table that arrives undamaged lists the difference" {
  sent = their_table().to_bytes()
  expect sent.size <= 9640
  expect table_of(numbered_format(1), 300, records(0, 21)).minus(Table.from_bytes(sent)).list()
    == :complete(Difference { ours: records(0, 1), theirs: records(21, 22) })
}

// Both blocks are in the first quarter, so the quarters still add up.
test "a table in which two blocks have changed places is refused" {
  var sent = their_table().to_bytes()
  exchange_blocks(edit sent, 512, 1024, 512)
  expect Table.from_bytes(sent) fails Malformed {}
}

test "a table is refused if any two neighbouring blocks of 32 bytes are exchanged" {
  sent = their_table().to_bytes()
  for at in 0..=sent.size - 64 {
    var damaged = copy sent
    exchange_blocks(edit damaged, at, at + 32, 32)
    if damaged != sent { expect Table.from_bytes(damaged) fails Malformed {} }
  }
}

test "every flipped bit in a table is refused" {
  var sent = their_table().to_bytes()
  for bit in 0..sent.size * 8 {
    sent[bit / 8] ^= 1 << (bit % 8)
    expect Table.from_bytes(sent) fails Malformed {}
    sent[bit / 8] ^= 1 << (bit % 8)
  }
}

test "every flipped bit in an estimator is refused" {
  original = estimator_of(1, records(0, 1000))
  var sent = original.to_bytes()
  for bit in 0..sent.size * 8 {
    sent[bit / 8] ^= 1 << (bit % 8)
    expect Estimator.from_bytes(sent) fails Malformed {}
    sent[bit / 8] ^= 1 << (bit % 8)
  }

  expect Estimator.from_bytes(sent).estimate(original) == 0
}

type Damage =
  | zeros
  | repeated_byte
  | noise
  | older_version
  | copied_from_elsewhere
  | exchanged
  | dropped
  | sent_twice

// Returns the bytes with one run of them damaged, which now and then leaves them as they were.
fn damaged(sent: [u8], older: [u8], damage: Damage, edit rng: random.Rng) -> List<u8> {
  size = 1 + rng.below(sent.size >> rng.below(5))
  (from, elsewhere) = (rng.below(sent.size - size + 1), rng.below(sent.size - size + 1))
  (before, run, after) = (sent[..from], sent[from..from + size], sent[from + size..])
  match damage {
    :zeros => before + List.filled(size, u8(0)) + after
    :repeated_byte => before + List.filled(size, u8(rng.below(256))) + after
    :noise => before + run.map(_ => u8(rng.below(256))) + after
    :older_version => before + older[min(from, older.size)..].first_items(size) + after
    :copied_from_elsewhere => before + sent[elsewhere..elsewhere + size] + after
    :exchanged => {
      var changed = copy sent
      exchange_blocks(edit changed, from, elsewhere, size)
      changed
    }
    :dropped => before + after
    :sent_twice => before + run + run + after
  }
}

type FewCells = Int where 4 <= it <= 300

test "whatever the damage, a table is read only from bytes that were written for it" (
  record_count: u8,
  cell_count: FewCells,
  seed: u8,
) {
  sent = table_of(numbered_format(seed), cell_count, records(0, record_count)).to_bytes()
  older = table_of(numbered_format(seed), cell_count, records(0, Int(record_count) + 1)).to_bytes()
  var rng = random.new(seed)
  for damage in Damage.all {
    for _ in 0..5 {
      received = damaged(sent, older, damage, edit rng)
      if received != sent and received != older {
        expect Table.from_bytes(received) fails Malformed {}
      }
    }
  }
}

test "whatever the damage, an estimator is read only from bytes that were written for it" (
  record_count: u8,
  seed: u8,
) {
  sent = estimator_of(seed, records(0, record_count)).to_bytes()
  older = estimator_of(seed, records(0, Int(record_count) + 50)).to_bytes()
  var rng = random.new(seed)
  for damage in Damage.all {
    for _ in 0..5 {
      received = damaged(sent, older, damage, edit rng)
      if received != sent and received != older {
        expect Estimator.from_bytes(received) fails Malformed {}
      }
    }
  }
}
