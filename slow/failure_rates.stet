// Measures how often a table of the recommended size is too small, with more sizes and seeds than
// the gate has time for. Build this with optimization, and run it after a change to hashing or
// sizing.

import ../test/failure_rates { is_reliable }

fn main() -> u8 {
  var status: u8 = 0
  for size in [2, 3, 5, 10, 30, 100, 180, 300, 1000, 10_000] {
    if not is_reliable(size, (10_000_000 / size).clamp(4000, 50_000)) { status = 1 }
  }

  // At this size `cells_for` has little to spare, so a suggestion depends on its own margin.
  if not is_reliable(100_000, 1000) { status = 1 }
  status
}
