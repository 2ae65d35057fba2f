// The ways to damage or forge bytes. The tests that use them are in damage.tests and
// forgeries.tests.

import bytes { Bytes }
import iblt { Estimator, Extension, Format, Malformed, Table }
import random
import siphash
import ./helpers { estimator_of, record_format, records, table_of }

// What a device can send.
pub type Kind = table | estimator | extension

// Fails unless these bytes can be read as this kind.
pub fn Kind.check(self, received: [u8]) fails Malformed {
  match self {
    :table => _ = Table.from_bytes(received)
    :estimator => _ = Estimator.from_bytes(received)
    :extension => _ = Extension.from_bytes(received)
  }
}

// Returns the bytes of one that holds so many records. An extension is to about that many cells.
pub fn Kind.bytes_of(self, record_count: Int, cell_count: Int, seed: Int = 1) -> List<u8> {
  (format, held) = (record_format(seed), records(0, record_count))
  match self {
    :table => table_of(format, cell_count, held).to_bytes()
    :estimator => estimator_of(seed, held).to_bytes()
    :extension => {
      to = cell_count.round_up(16)
      table_of(format, to, held).extension(to / 4, to).to_bytes()
    }
  }
}

// Replaces the last 8 bytes with the checksum of the others, as a faulty or hostile device can.
pub fn with_right_checksum(sent: [u8]) -> List<u8> {
  contents = sent[..sent.size - 8]
  contents + siphash.siphash13([0; 16], 0, contents).le_bytes()
}

pub fn for_each_flipped_bit<E>(sent: [u8], check: fn([u8]) fails E) {
  var flipped = copy sent
  for bit in 0..sent.size * 8 {
    flipped[bit / 8] ^= 1 << (bit % 8)
    check(flipped)
    flipped[bit / 8] ^= 1 << (bit % 8)
  }
}

pub fn with_runs_exchanged(sent: [u8], first: Int, second: Int, size: Int) -> List<u8> {
  var changed = copy sent
  for at in 0..size { changed.swap(first + at, second + at) }
  changed
}

// What can happen to a run of bytes.
pub type Damage =
  | zeros
  | repeated_byte
  | noise
  | older_version
  | copied_from_elsewhere
  | exchanged
  | dropped
  | sent_twice

// Returns ten copies for each of these damages, each with one run damaged. Now and then that leaves
// one as it was.
pub fn damaged_copies(sent: [u8], older: [u8], damages: [Damage], seed: u8) -> List<List<u8>> {
  var rng = random.new(seed)
  damages.flat_map(damage => List.filled_by(10, _ => damaged(sent, older, damage, edit rng)))
}

// Most runs are short, and a third of them reach the end, as when a write is cut off.
fn damaged(sent: [u8], older: [u8], damage: Damage, edit rng: random.Rng) -> List<u8> {
  reaches_the_end = rng.below(3) == 0
  size = 1 + rng.below(if reaches_the_end { sent.size } else { sent.size >> rng.below(5) })
  from = if reaches_the_end { sent.size - size } else { rng.below(sent.size - size + 1) }
  elsewhere = rng.below(sent.size - size + 1)
  (before, run, after) = (sent[..from], sent[from..from + size], sent[from + size..])
  match damage {
    :zeros => before + List.filled(size, u8(0)) + after
    :repeated_byte => before + List.filled(size, u8(rng.below(256))) + after
    :noise => before + run.map(_ => u8(rng.below(256))) + after
    :older_version => before + older[min(from, older.size)..].first_items(size) + after
    :copied_from_elsewhere => before + sent[elsewhere..elsewhere + size] + after
    :exchanged => with_runs_exchanged(sent, from, elsewhere, size)
    :dropped => before + after
    :sent_twice => before + run + run + after
  }
}

// The fields of each kind, without their limits. These are written and read as the real ones are.
pub data TableFields is Bytes { format: Format, cell_count: Int, words: List<Int> }
pub data EstimatorFields is Bytes { seed: u64, counters: List<Int> }

pub data ExtensionFields is Bytes {
  format: Format,
  from: Int,
  to: Int,
  fingerprint: [u8; 8],
  total: Int,
  words: List<Int>,
}

pub fn fields_of<Fields: Bytes<bytes.Anywhere>>(sent: [u8]) -> Fields {
  bytes.try_decode<Fields>(sent[..sent.size - 8]) else panic("these are another kind's bytes")
}

// Returns the bytes that have these fields, and a right checksum.
pub fn forge<Fields: Bytes<bytes.Anywhere>>(fields: Fields) -> List<u8> {
  with_right_checksum(bytes.encode(fields) + List.filled(8, u8(0)))
}

// If both cells are in one quarter, the quarters still add up, and so the table can be sent.
pub fn with_cells_exchanged(table: Table, first: Int, second: Int) -> Table {
  var fields = fields_of<TableFields>(table.to_bytes())
  width = fields.words.size / fields.cell_count
  for column in 0..width {
    fields.words.swap(first * width + column, second * width + column)
  }

  Table.from_bytes(forge(fields))
}
