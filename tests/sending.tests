// Bytes that arrive as they were written, and how many of them there are.

import codec
import iblt { Difference, Entry, Estimator, Extension, Format, Malformed, Table }
import sha256
import ./helpers {
  Between, Step, estimator_of, record, record_format, records, table_after, table_of,
}

test "a table reads back as it was written" (entry_count: u8, seed: u8) {
  table = table_of(record_format(seed), 9, records(0, entry_count))
  expect Table.from_bytes(table.to_bytes()) == table
}

test "a table's size doesn't grow with its entries" {
  size = table_of(record_format(1), 100, records(0, each(10, 10_000))).to_bytes().size
  expect 3200 < size < 3240
}

test "a table that arrives lists the difference" {
  sent = table_of(record_format(1), 300, records(1, 22)).to_bytes()
  expect sent.size <= 9640
  expect table_of(record_format(1), 300, records(0, 21)).minus(Table.from_bytes(sent)).list()
    == :complete(Difference { ours: records(0, 1), theirs: records(21, 22) })
}

test "an estimator reads back as it was written, and takes about 2 KB at most" {
  estimator = estimator_of(1, records(0, each(0, 500, 1000)))
  sent = estimator.to_bytes()
  expect Estimator.from_bytes(sent) == estimator and sent.size < 2100
  expect Estimator.from_bytes(sent).estimate(estimator) == 0
}

// An empty table is written with one byte for each word, and any other with eight.
test "an extension reads back, and takes at most 100 bytes more than its cells do in a table" (
  steps: List<Step>,
  quarter_size: Between<1, 5>,
  more: Between<1, 5>,
  spare_key_size: u8,
  seed: u64,
) {
  wide = Format { max_key_size: 8 + Int(spare_key_size), value_size: 4, seed }
  (from, to) = (4 * quarter_size, 4 * quarter_size * (1 + more))
  kept = table_after(wide, to, records(0, 40), steps)
  sent = kept.extension(from, to).to_bytes()
  expect Extension.from_bytes(sent) == kept.extension(from, to)

  words_per_cell = 2 + (wide.max_key_size + wide.value_size).ceil_div(7)
  expect sent.size <= (to - from) * words_per_cell * (if kept.is_empty() { 1 } else { 8 }) + 100
}

// The rest pin the bytes. If one of them fails, devices with different versions of the package no
// longer understand each other.

test "the bytes of a table stay the same from one version to the next" {
  var table = Table.new(Format { max_key_size: 3, value_size: 1, seed: 7 }, 6)
  table.add("ash", "1")
  table.remove("elm", "2")
  expect codec.hex(table.to_bytes())
    == [
      "83cf3c1c9c3df683c8256289e9ec01030706eb12",
      "0000000000000000c3ade0d7455da208fefb06fbffffff1f",
      "feffffffffffff1fe6ba4d337247470ccd9a9392feffff1f",
      "0100000000000000dcf292a4d3155b1c3161736801000000",
      "0000000000000000c3ade0d7455da208fefb06fbffffff1f",
      "0000000000000000c3ade0d7455da208fefb06fbffffff1f",
      "000000000000000000000000000000000000000000000000",
      "aa7328b9b8d58f10",
    ].join("")
}

fn digest_of(sent: [u8]) -> Text { codec.hex(sha256.sha256(sent)[..8]) }

// These aren't the usual records. The digests were taken with values of 7 times the number.
fn pinned_estimator() -> Estimator {
  entries =
    List.filled_by(100, number => Entry { ..record(number), value: record(7 * number).value })
  estimator_of(7, entries)
}

test "the bytes of an estimator stay the same from one version to the next" {
  expect digest_of(pinned_estimator().to_bytes()) == "8799f1f237a62d26"
}

// The bytes come from a separate implementation.
test "the bytes of an extension stay the same from one version to the next" {
  var table = Table.new(Format { max_key_size: 3, value_size: 1, seed: 7 }, 24)
  table.add("ash", "1")
  table.remove("elm", "2")
  expect codec.hex(table.extension(4, 12).to_bytes())
    == [
      "86610ab815cf3c2d963df6f7fe0c0483c8256289e9ec0103071f5d9a5420aae5d412eb1818",
      "000000000000000000000000000000000000000000000000",
      "0100000000000000dcf292a4d3155b1c3161736801000000",
      "000000000000000000000000000000000000000000000000",
      "feffffffffffff1fe6ba4d337247470ccd9a9392feffff1f",
      "000000000000000000000000000000000000000000000000",
      "000000000000000000000000000000000000000000000000",
      "0100000000000000dcf292a4d3155b1c3161736801000000",
      "feffffffffffff1fe6ba4d337247470ccd9a9392feffff1f",
      "48a94952e015114ce93ade0174fdedbfd5",
    ].join("")
}

// The digests are of what the last version without a checksum wrote.
test "bytes from before there was a checksum are refused" {
  old_table = table_of(record_format(1), 300, records(1, 22)).to_bytes()[..9624]
  expect digest_of(old_table) == "02e80485b5e6e138"
  expect Table.from_bytes(old_table) fails Malformed {}

  sent = pinned_estimator().to_bytes()
  old_estimator = sent[..sent.size - 8]
  expect digest_of(old_estimator) == "bbf7e77823355a6d"
  expect Estimator.from_bytes(old_estimator) fails Malformed {}
}
