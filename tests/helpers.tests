import iblt { Difference, Entry, Estimator, Format, Table }

// A number for a test to draw, from `low` to `high` inclusive.
pub type Between<low, high> = Int where low <= it <= high

pub fn numbered_format(seed: Int) -> Format {
  Format { max_key_size: 8, value_size: 4, seed: u64(seed) }
}

// Returns a different entry for each number.
pub fn numbered(number: Int) -> Entry {
  Entry { key: copy u64(number).be_bytes(), value: copy u32.wrap(number * 7).be_bytes() }
}

pub fn numbered_range(from: Int, to: Int) -> List<Entry> {
  List.filled_by(to - from, at => numbered(from + at))
}

// Each record has its number as its key and as its value.
pub fn records(from: Int, to: Int) -> List<Entry> {
  List.filled_by(to - from, at => Entry {
    key: copy u64(from + at).be_bytes(),
    value: copy u32(from + at).be_bytes(),
  })
}

pub fn table_of(format: Format, cell_count: Int, entries: [Entry]) -> Table {
  var table = Table.new(format, cell_count)
  for entry in entries { table.add(entry.key, entry.value) }
  table
}

pub fn estimator_of(seed: Int, entries: [Entry]) -> Estimator {
  var estimator = Estimator.new(u64(seed))
  for entry in entries { estimator.add(entry.key, entry.value) }
  estimator
}

pub fn in_order(difference: Difference) -> Difference {
  Difference {
    ours: difference.ours.sorted_by(entry => (entry.key, entry.value)),
    theirs: difference.theirs.sorted_by(entry => (entry.key, entry.value)),
  }
}

// There are only a few records, so that steps often name the same one.
pub data Step { is_removal: Bool, number: Int where 0 <= it < 40 }

pub fn table_after(format: Format, cell_count: Int, steps: [Step]) -> Table {
  var table = Table.new(format, cell_count)
  for step in steps {
    Entry { key, value, .. } = numbered(step.number)
    if step.is_removal { table.remove(key, value) } else { table.add(key, value) }
  }

  table
}
