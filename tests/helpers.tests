// What the tests of several subjects share.

import iblt { Difference, Entry, Estimator, Format, Table }

// A number for a test to draw, from `low` to `high` inclusive.
pub type Between<low, high> = Int where low <= it <= high

// The format that records fit exactly.
pub fn record_format(seed: Int) -> Format {
  Format { max_key_size: 8, value_size: 4, seed: u64(seed) }
}

// Use these wherever any distinct entries will do. The key and the value are both the number, in
// big-endian bytes. Tests expect exact sizes and estimates of them, so they can't change.
pub fn record(number: Int) -> Entry {
  Entry { key: copy u64(number).be_bytes(), value: copy u32(number).be_bytes() }
}

// Returns the records from `from`, up to but not including `to`.
pub fn records(from: Int, to: Int) -> List<Entry> {
  List.filled_by(to - from, at => record(from + at))
}

pub fn table_of(format: Format, cell_count: Int, entries: [Entry]) -> Table {
  var table = Table.new(format, cell_count)
  for entry in entries { table.add(entry.key, entry.value) }
  table
}

pub fn estimator_of(seed: Int, entries: [Entry]) -> Estimator {
  var estimator = Estimator.new(u64(seed))
  for entry in entries { estimator.add(entry.key, entry.value) }
  estimator
}

pub fn in_order(difference: Difference) -> Difference {
  Difference {
    ours: difference.ours.sorted_by(entry => (entry.key, entry.value)),
    theirs: difference.theirs.sorted_by(entry => (entry.key, entry.value)),
  }
}

// Adds or removes one entry of a pool. Keep the pool small, so that steps often name the same one.
pub data Step { is_removal: Bool, choice: u8 }

pub fn Step.position_in(self, pool: [Entry]) -> Int { Int(@choice) % pool.size }

pub fn table_after(format: Format, cell_count: Int, pool: [Entry], steps: [Step]) -> Table {
  var table = Table.new(format, cell_count)
  for step in steps {
    Entry { key, value, .. } = pool[step.position_in(pool)]
    if step.is_removal { table.remove(key, value) } else { table.add(key, value) }
  }

  table
}
