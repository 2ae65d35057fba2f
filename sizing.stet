// Says how large a table has to be.

part of iblt

// This is about as many entries as the largest table can list.
const max_difference_size = 3_000_000_000

// A number of entries to list, from 0 to 3 billion.
pub type DifferenceSize = Int where 0 <= it <= max_difference_size

// Returns a number of cells that will list this many entries for more than 999 seeds in 1,000.
// Count the entries of both sides, so a changed value counts twice.
pub fn cells_for(difference_size: DifferenceSize) -> CellCount {
  // A small table gets stuck when two entries have the same four cells. For n entries in m cells,
  // the chance of that is about 128 n^2 / m^4, which this keeps near 1 in 3,000.
  against_ties = (600 * difference_size).isqrt()

  // A large one gets stuck below 1.295 cells for each entry. The root allows for bad luck, and was
  // chosen by experiment.
  against_overload = difference_size * 13 / 10 + (49 * difference_size).isqrt()
  max(hashing.cells_per_entry, max(against_ties, against_overload))
}

// This is public for importers' proofs (see iblt.stet).
pub proof fn more_entries_never_get_fewer_cells(fewer: DifferenceSize, more: DifferenceSize) {
  require fewer <= more
  claim cells_for(fewer) <= cells_for(more)
}
