// Gives smaller copies of a table, so that a device can keep a large one and send only as much as
// the difference needs. The other device may have chosen any of the numbers here.

part of iblt

// A number of cells that a table can't shrink to.
pub data CantShrink { cell_count: CellCount, requested: Int }

CantShrink is Shown {
  fn text(self) -> Text {
    "a table of {@cell_count} cells can't shrink to {@requested}, "
      + "only to its own size or a positive multiple of 4 that divides it"
  }
}

// Whether this is the table's own size, or a positive multiple of 4 that divides it.
pub fn Table.can_shrink_to(self, cell_count: Int) -> Bool {
  claim result == is_size_of(cell_count, @cell_count)

  cell_count == @cell_count or splits_evenly(cell_count, @cell_count)
}

// Returns the table that the same additions and removals would have made at this size. It takes
// time in proportion to this table's cells.
pub fn Table.shrunk_to(self, cell_count: Int) -> Table fails CantShrink {
  claim succeeds == is_size_of(cell_count, @cell_count)
  claim if succeeds {
    result.cell_count == cell_count and result.is_shrunk_from(self)
  }

  if not @can_shrink_to(cell_count) {
    fail CantShrink { cell_count: @cell_count, requested: cell_count }
  }

  @folded(cell_count)
}

// Returns the smallest size that the table can shrink to with at least this many cells, such as an
// estimator's suggestion. It's none if the table itself has fewer.
pub fn Table.size_for(self, min_cells: Int) -> CellCount? {
  claim if result is some(chosen) { chosen >= min_cells and is_size_of(chosen, @cell_count) }
  claim every other: Int {
    if other >= min_cells and is_size_of(other, @cell_count) {
      result is some(chosen) and chosen <= other
    }
  }

  for size in max(min_cells, hashing.cells_per_entry)..=@cell_count {
    if @can_shrink_to(size) { return size }
  }

  none
}

// Returns the size to try when a listing was incomplete, which is the smallest larger multiple of
// `tried` that the table can shrink to. It's none if there isn't one, or if the table can't shrink
// to `tried`.
pub fn Table.size_after(self, tried: Int) -> CellCount? {
  claim if result is some(chosen) { is_step_of(tried, chosen, @cell_count) }
  claim every other: Int {
    if is_step_of(tried, other, @cell_count) { result is some(chosen) and chosen <= other }
  }

  if not @can_shrink_to(tried) { return none }
  for factor in 2..=@cell_count / tried {
    if @can_shrink_to(factor * tried) { return factor * tried }
  }

  none
}

fn Table.folded(self, cell_count: CellCount) -> Table {
  require @can_shrink_to(cell_count)
  claim result.cell_count == cell_count and result.is_shrunk_from(self)

  (factor, width) = (@cell_count / cell_count, @format.words_per_cell())
  words = folding.fold(@words, cell_count, factor, width)
  proof folding.folding_keeps_the_balance(words, @words, cell_count, factor, width)
  Table { format: @format, cell_count, words }
}

// Whether each cell of the smaller table stands for equally many of the larger one's, which are all
// in the same quarter.
fn splits_evenly(smaller: Int, larger: Int) -> Bool {
  smaller > 0 and smaller % hashing.cells_per_entry == 0 and larger % smaller == 0
}

// The terms of the claims above. Those that are public are for importers' proofs (see iblt.stet).

// Whether a table of `kept` cells can shrink to this size.
pub spec fn is_size_of(size: Int, kept: Int) -> Bool {
  size > 0 and (size == kept or (size % 4 == 0 and kept % size == 0))
}

// Whether a table of `kept` cells can shrink to both sizes, and the second is a larger multiple.
pub spec fn is_step_of(from: Int, to: Int, kept: Int) -> Bool {
  is_size_of(from, kept) and is_size_of(to, kept) and to > from and to % from == 0
}

// Whether each of this table's cells is the total of its group in the other one. proved.stet shows
// that this makes it the table that the same entries would make.
pub spec fn Table.is_shrunk_from(self, kept: Table) -> Bool {
  @format == kept.format
    and is_size_of(@cell_count, kept.cell_count)
    and folding.is_fold(
      @words,
      kept.words,
      @cell_count,
      kept.cell_count / @cell_count,
      @format.words_per_cell(),
    )
}
