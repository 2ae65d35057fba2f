// Bytes that were damaged by accident, on the way or on disk, are refused. Each test covers a
// table, an estimator and an extension, unless its title names one. forgeries.tests has what a
// faulty or hostile device can send.

import iblt { Malformed, Table }
import ./helpers { Between }
import ./tampering {
  Damage, Kind, damaged_copies, for_each_flipped_bit, with_right_checksum, with_runs_exchanged,
}

// The table has a few entries among many empty cells, and the others are crowded.
fn sample_of(kind: Kind) -> List<u8> {
  if kind is :table { kind.bytes_of(21, 300) } else { kind.bytes_of(1000, 32) }
}

test "every flipped bit is refused" {
  kind = each(Kind.all)
  expect kind.check(sample_of(kind)) succeeds
  for_each_flipped_bit(sample_of(kind), flipped => {
    expect kind.check(flipped) fails Malformed {}
  })
}

test "any two neighbouring blocks of 32 bytes that change places are refused" {
  kind = each(Kind.all)
  sent = sample_of(kind)
  for at in 0..=sent.size - 64 {
    received = with_runs_exchanged(sent, at, at + 32, 32)
    if received != sent { expect kind.check(received) fails Malformed {} }
  }
}

// Both blocks are in the first quarter, so the quarters still add up.
test "a table in which two large blocks have changed places is refused" {
  expect Table.from_bytes(with_runs_exchanged(sample_of(:table), 512, 1024, 512)) fails Malformed {}
}

test "whatever the damage to a run, only bytes that were really written are read" (
  record_count: u8,
  cell_count: Between<4, 300>,
  seed: u8,
) {
  for kind in Kind.all {
    sent = kind.bytes_of(record_count, cell_count, seed)
    removed_since = if kind is :estimator { 50 } else { 1 }
    older = kind.bytes_of(Int(record_count) + removed_since, cell_count, seed)
    for received in damaged_copies(sent, older, Damage.all, seed) {
      if received != sent and received != older { expect kind.check(received) fails Malformed {} }
    }
  }
}

test "each kind is read as itself, and as neither of the others" {
  (written, read_as) = (each(Kind.all), each(Kind.all))
  sent = written.bytes_of(each(0, 100, 500), each(4, 24, 48))
  if read_as == written {
    expect read_as.check(sent) succeeds
  } else {
    expect read_as.check(sent) fails Malformed {}
  }
}

test "no bytes at all are refused, with a message that says why" {
  expect each(Kind.all).check([]) fails e
    and "{e}" == "the bytes are cut short, damaged or of another kind"
}

// The damage from here on is refused even if it came before the checksum was computed.

test "bytes that are cut short or run on are refused" {
  kind = each(Kind.all)
  sent = kind.bytes_of(each(0, 2, 500), each(4, 32))
  for received in List.filled_by(sent.size, size => copy sent[..size]) + [sent + [0]] {
    expect kind.check(received) fails Malformed {}
    if received.size >= 8 {
      expect kind.check(with_right_checksum(received)) fails Malformed {}
    }
  }
}

// A power cut can leave a file with its full size, and zeros after its first block.
test "a saved table whose end was lost isn't taken for an empty one" {
  var saved = Kind.table.bytes_of(1, 1000, seed: each(0..10))
  saved[4096..].fill(0)
  expect Table.from_bytes(saved) fails Malformed {}
  expect Table.from_bytes(with_right_checksum(saved)) fails Malformed {}
}

// Without the other side's copy to cancel it, a shared entry would be listed as only ours.
test "a table with a hole in it is refused" {
  var sent = Kind.table.bytes_of(20, 77)
  sent[512..1024].fill(0)
  expect Table.from_bytes(sent) fails Malformed {}
  expect Table.from_bytes(with_right_checksum(sent)) fails Malformed {}
}
