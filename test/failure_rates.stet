// Measures how often a table of the recommended size is too small, which should be less than once
// in 1,000. slow/failure_rates.stet does the same with more sizes and seeds.

import iblt { Estimator, Format, Table }

fn lists(size: Size, cell_count: iblt.CellCount, seed: u64) -> Bool {
  var table = Table.new(Format { max_key_size: 4, value_size: 0, seed }, cell_count)
  for number in 0..size { table.add(u32(number).be_bytes(), "") }
  table.list() is :complete(_)
}

fn suggestion(size: Size, seed: u64) -> iblt.CellCount {
  var estimator = Estimator.new(seed)
  for number in 0..size { estimator.add(u32(number).be_bytes(), "") }
  estimator.suggest_cells(Estimator.new(seed), 1_000_000)
}

// Tries a difference of this size with so many seeds, and prints how many of them failed.
pub fn is_reliable(size: Size, trials: Size) -> Bool {
  var known_failures = 0, estimated_failures = 0
  for trial in 0..trials {
    seed = u64(trial)
    if not lists(size, iblt.cells_for(size), seed) { known_failures += 1 }
    if not lists(size, suggestion(size, seed), seed) { estimated_failures += 1 }
  }

  Console.print(
    "{size} entries, {trials} seeds: {known_failures} failed by cells_for, "
      + "and {estimated_failures} by suggest_cells"
  )
  max(known_failures, estimated_failures) * 1000 < trials
}

// Ties decide the smaller sizes, overload decides the larger ones, and at 180 both matter.
fn main() -> u8 {
  var status: u8 = 0
  for (size, trials) in [(2, 50_000), (30, 20_000), (180, 10_000), (1000, 2000), (10_000, 400)] {
    if not is_reliable(size, trials) { status = 1 }
  }

  status
}
