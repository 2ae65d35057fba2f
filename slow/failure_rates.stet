// Measures how often a table of the recommended size is too small, which should be less than once
// in 1,000. Build this with optimization, and run it after a change to hashing or sizing.

import iblt { Estimator, Format, Table }

fn lists(size: Size, cell_count: iblt.CellCount, seed: u64) -> Bool {
  var table = Table.new(Format { max_key_size: 4, value_size: 0, seed }, cell_count)
  for number in 0..size { table.add(u32(number).be_bytes(), "") }
  table.list() is :complete(_)
}

fn suggestion(size: Size, seed: u64) -> iblt.CellCount {
  var estimator = Estimator.new(seed)
  for number in 0..size { estimator.add(u32(number).be_bytes(), "") }
  estimator.suggest_cells(Estimator.new(seed), 1_000_000)
}

fn main() -> u8 {
  var is_reliable = true
  for size in [2, 3, 5, 10, 30, 100, 180, 300, 1000, 10_000] {
    trials = (10_000_000 / size).clamp(4000, 50_000)
    var known_failures = 0, estimated_failures = 0
    for trial in 0..trials {
      seed = u64(trial)
      if not lists(size, iblt.cells_for(size), seed) { known_failures += 1 }
      if not lists(size, suggestion(size, seed), seed) { estimated_failures += 1 }
    }

    Console.print(
      "{size} entries, {trials} seeds: {known_failures} failed by cells_for, "
        + "and {estimated_failures} by suggest_cells"
    )
    if max(known_failures, estimated_failures) * 1000 >= trials { is_reliable = false }
  }

  if is_reliable { 0 } else { 1 }
}
