import codec
import iblt { Difference, Entry, Format, Malformed, Table }
import random
import ./helpers {
  in_order, numbered, numbered_format, numbered_range, table_of, with_right_checksum,
}

test "a table reads back as it was written" (entry_count: u8, seed: u8) {
  table = table_of(numbered_format(seed), 9, numbered_range(0, entry_count))
  expect Table.from_bytes(table.to_bytes()) == table
}

test "a table's size doesn't grow with its entries" {
  size = table_of(numbered_format(1), 100, numbered_range(0, each(10, 10_000))).to_bytes().size
  expect 3200 < size < 3240
}

// If this fails, devices with different versions of the package no longer understand each other.
test "the bytes of a table stay the same from one version to the next" {
  var table = Table.new(Format { max_key_size: 3, value_size: 1, seed: 7 }, 6)
  table.add("ash", "1")
  table.remove("elm", "2")
  expect codec.hex(table.to_bytes())
    == [
      "83cf3c1c9c3df683c8256289e9ec01030706eb12",
      "0000000000000000c3ade0d7455da208fefb06fbffffff1f",
      "feffffffffffff1fe6ba4d337247470ccd9a9392feffff1f",
      "0100000000000000dcf292a4d3155b1c3161736801000000",
      "0000000000000000c3ade0d7455da208fefb06fbffffff1f",
      "0000000000000000c3ade0d7455da208fefb06fbffffff1f",
      "000000000000000000000000000000000000000000000000",
      "aa7328b9b8d58f10",
    ].join("")
}

// The tests from here on correct the checksum of what they've changed, so that they reach the
// checks behind it. This one shows that they do.
test "a table is read with a checksum that someone else computed" {
  table = table_of(numbered_format(1), 4, numbered_range(0, 2))
  var sent = table.to_bytes()
  sent[sent.size - 8..].fill(0)
  expect Table.from_bytes(sent) fails Malformed {}
  expect Table.from_bytes(with_right_checksum(sent)) == table
}

test "bytes that are cut short or run on are refused" {
  sent = table_of(numbered_format(1), 4, numbered_range(0, 2)).to_bytes()
  for size in 0..sent.size { expect Table.from_bytes(sent[..size]) fails Malformed {} }
  expect Table.from_bytes(sent + [0]) fails Malformed {}

  for size in 8..sent.size {
    expect Table.from_bytes(with_right_checksum(sent[..size])) fails Malformed {}
  }

  expect Table.from_bytes(with_right_checksum(sent + [0])) fails Malformed {}
}

test "a flipped bit with a right checksum is refused, when the table is read or subtracted" {
  ours = Table.new(numbered_format(1), 12)
  theirs = table_of(ours.format, 12, numbered_range(0, 3))
  sent = theirs.to_bytes()
  expect ours.minus(Table.from_bytes(sent)).list() is :complete(_)
  for bit in 0..sent.size * 8 {
    var damaged = copy sent
    damaged[bit / 8] ^= 1 << (bit % 8)
    received = Table.from_bytes(with_right_checksum(damaged)) catch _ { continue }

    // The checksum's own bits have been put back. One other only says whether the words are signed,
    // and the table is the same either way.
    if received == theirs { continue }
    expect ours.minus(received) fails :seed | :entry_size
  }
}

// A power cut can leave a file with its full size, and zeros after its first block.
test "a saved table whose end was lost isn't taken for an empty one" {
  var saved = table_of(numbered_format(each(0..10)), 1000, numbered_range(0, 1)).to_bytes()
  saved[4096..].fill(0)
  expect Table.from_bytes(saved) fails Malformed {}
  expect Table.from_bytes(with_right_checksum(saved)) fails Malformed {}
}

// Without the other side's copy to cancel it, a shared entry would be listed as only ours.
test "a table with a hole in it is refused" {
  var sent = table_of(numbered_format(1), 77, numbered_range(0, 20)).to_bytes()
  sent[512..1024].fill(0)
  expect Table.from_bytes(sent) fails Malformed {}
  expect Table.from_bytes(with_right_checksum(sent)) fails Malformed {}
}

type Damage = zeros | repeated_byte | noise | older_version
type FewCells = Int where 4 <= it <= 60
type FewEntries = Int where 0 <= it <= 12

// Both sides have the shared entries, and each has one of its own.
test "whatever overwrites a run of a table's bytes, it's refused or nothing untrue is listed" (
  damage: Damage,
  shared_count: FewEntries,
  cell_count: FewCells,
  seed: u8,
) {
  format = numbered_format(seed)
  ours = table_of(format, cell_count, numbered_range(0, shared_count + 1))
  sent = table_of(format, cell_count, numbered_range(1, shared_count + 2)).to_bytes()
  older = table_of(format, cell_count, numbered_range(2, shared_count + 5)).to_bytes()
  real = Difference { ours: [numbered(0)], theirs: [numbered(shared_count + 1)] }

  var rng = random.new(seed)
  for _ in 0..20 {
    from = rng.below(sent.size)
    to = if rng.below(2) == 0 { sent.size } else { from + 1 + rng.below(sent.size - from) }
    byte = u8(rng.below(256))
    var damaged = copy sent
    for at in from..to {
      damaged[at] = match damage {
        :zeros => 0
        :repeated_byte => byte
        :noise => u8(rng.below(256))
        :older_version => older[at]
      }
    }

    // The whole of the older table is a sound one.
    forged = with_right_checksum(damaged)
    if forged == older { continue }
    difference = ours.minus(Table.from_bytes(forged)) catch _ { continue }
    match difference.list() {
      :complete(found) => expect found == real
      :incomplete(found) => {
        expect found.ours.all(listed => real.ours.has(listed))
        expect found.theirs.all(listed => real.theirs.has(listed))
      }
    }
  }
}
