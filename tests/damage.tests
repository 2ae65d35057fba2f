// Bytes that were damaged by accident, on the way or on disk.

import iblt { Difference, Entry, Estimator, Malformed, Table }
import ./helpers { estimator_of, numbered_format, table_of }

// Each record has its number as its key and as its value.
fn records(from: Int, to: Int) -> List<Entry> {
  List.filled_by(to - from, at => Entry {
    key: copy u64(from + at).be_bytes(),
    value: copy u32(from + at).be_bytes(),
  })
}

fn their_table() -> Table { table_of(numbered_format(1), 300, records(1, 22)) }

fn exchange_blocks(edit sent: [u8], first: Int, second: Int, size: Int) {
  for at in 0..size { sent.swap(first + at, second + at) }
}

test "a table that arrives undamaged lists the difference" {
  sent = their_table().to_bytes()
  expect sent.size <= 9640
  expect table_of(numbered_format(1), 300, records(0, 21)).minus(Table.from_bytes(sent)).list()
    == :complete(Difference { ours: records(0, 1), theirs: records(21, 22) })
}

// Both blocks are in the first quarter, so the quarters still add up.
test "a table in which two blocks have changed places is refused" {
  var sent = their_table().to_bytes()
  exchange_blocks(edit sent, 512, 1024, 512)
  expect Table.from_bytes(sent) fails Malformed {}
}

test "a table is refused if any two neighbouring blocks of 32 bytes are exchanged" {
  sent = their_table().to_bytes()
  for at in 0..=sent.size - 64 {
    var damaged = copy sent
    exchange_blocks(edit damaged, at, at + 32, 32)
    if damaged != sent { expect Table.from_bytes(damaged) fails Malformed {} }
  }
}

test "every flipped bit in a table is refused" {
  var sent = their_table().to_bytes()
  for bit in 0..sent.size * 8 {
    sent[bit / 8] ^= 1 << (bit % 8)
    expect Table.from_bytes(sent) fails Malformed {}
    sent[bit / 8] ^= 1 << (bit % 8)
  }
}

test "every flipped bit in an estimator is refused" {
  original = estimator_of(1, records(0, 1000))
  var sent = original.to_bytes()
  for bit in 0..sent.size * 8 {
    sent[bit / 8] ^= 1 << (bit % 8)
    expect Estimator.from_bytes(sent) fails Malformed {}
    sent[bit / 8] ^= 1 << (bit % 8)
  }

  expect Estimator.from_bytes(sent).estimate(original) == 0
}
