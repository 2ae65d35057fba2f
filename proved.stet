// The laws that take several calls to state. Each makes the real calls, for any table and entries.
// This file has no "pub module" line, so the package's users can't import it. But it uses only
// public names, so they can claim any of these laws in the same way.

import ./iblt { BadEntry, CellCount, Estimator, Extension, Format, Table, reduced }

pub data Change { key: List<u8>, value: List<u8>, is_removal: Bool }

pub fn removing_undoes_adding(edit table: Table, key: [u8], value: [u8]) {
  claim table == old table

  table.add(key, value)
  table.remove(key, value)
}

pub fn adding_undoes_removing(edit table: Table, key: [u8], value: [u8]) {
  claim table == old table

  table.remove(key, value)
  table.add(key, value)
}

pub fn order_never_matters(
  format: Format,
  cell_count: CellCount,
  a: [Change],
  b: [Change],
) -> Bool {
  proved require is_permutation(a, b)
  claim succeeds == all_fit(format, a)
  claim if succeeds { result }

  table_after(format, cell_count, a) == table_after(format, cell_count, b)
}

// By the law above, it doesn't matter that the shared changes come first.
pub fn what_is_shared_cancels(
  format: Format,
  cell_count: CellCount,
  common: [Change],
  ours: [Change],
  theirs: [Change],
) -> Bool {
  claim succeeds == all_fit(format, common + ours + theirs)
  claim if succeeds { result }

  with_common = table_after(format, cell_count, common + ours)
    .minus(table_after(format, cell_count, common + theirs))
  with_common
    == table_after(format, cell_count, ours).minus(table_after(format, cell_count, theirs))
}

pub fn subtracting_the_other_way_swaps_the_sides(ours: Table, theirs: Table) -> ProofOnly<Bool> {
  claim succeeds == ours.is_like(theirs)
  claim if succeeds { result }

  (one_way, other_way) = (ours.minus(theirs), theirs.minus(ours))
  (listing, other_listing) = (one_way.list_by_key(), other_way.list_by_key())
  proof iblt.opposite_tables_list_alike_by_key(other_way, one_way)
  proof_only(other_listing == listing.swapped())
}

pub fn a_copy_is_the_table_of_its_size(
  format: Format,
  kept_size: CellCount,
  size: CellCount,
  changes: [Change],
) -> Bool {
  proved require iblt.is_size_of(size, kept_size)
  claim succeeds == all_fit(format, changes)
  claim if succeeds { result }

  var kept = Table.new(format, kept_size), made = Table.new(format, size)
  proof iblt.empty_shrinks_to_empty(made, kept)
  for change in changes {
    // Each change lands in the same group of cells in both tables.
    invariant made.is_shrunk_from(kept)

    spec (made_before, kept_before) = (made, kept)
    if change.is_removal {
      kept.remove(change.key, change.value)
      made.remove(change.key, change.value)
    } else {
      kept.add(change.key, change.value)
      made.add(change.key, change.value)
    }

    proof iblt.changes_keep_a_copy(
      made,
      kept,
      made_before,
      kept_before,
      change.key,
      change.value,
      if change.is_removal { -1 } else { 1 },
    )
  }

  kept.shrunk_to(size) == made
}

pub fn a_copy_of_a_difference_is_the_difference_of_copies(
  ours: Table,
  theirs: Table,
  size: Int,
) -> Bool {
  claim succeeds == (ours.is_like(theirs) and iblt.is_size_of(size, ours.cell_count))
  claim if succeeds { result }

  (our_copy, their_copy) = (ours.shrunk_to(size), theirs.shrunk_to(size))
  (whole, of_copies) = (ours.minus(theirs), our_copy.minus(their_copy))
  proof iblt.subtracting_keeps_a_copy(of_copies, whole, our_copy, ours, their_copy, theirs)
  whole.shrunk_to(size) == of_copies
}

pub fn joining_gives_the_larger_copy(kept: Table, from: Int, to: Int) -> Bool {
  claim succeeds == iblt.is_step_of(from, to, kept.cell_count)
  claim if succeeds { result }

  extension = kept.extension(from, to)
  (smaller, larger) = (kept.shrunk_to(from), kept.shrunk_to(to))
  proof iblt.copy_of_a_copy(smaller, larger, kept)
  prove larger.shrunk_to(from) == smaller
  joined = smaller.joined(extension)
  proof iblt.both_parts_decide_a_table(joined, larger, smaller, extension)
  joined == larger
}

// An entry only cancels itself, even if another one has the same hash.
pub fn entries_that_differ_never_cancel(
  before: Table,
  key: [u8],
  value: [u8],
  other_key: [u8],
  other_value: [u8],
) -> Bool {
  claim succeeds == (before.format.fits(key, value) and before.format.fits(other_key, other_value))
  claim if succeeds { result }

  var table = before
  table.add(key, value)
  table.remove(other_key, other_value)
  if table == before {
    proof iblt.shares_belong_to_one_entry(table, key, value, other_key, other_value)
  }

  (table == before) == (key == other_key and value == other_value)
}

pub fn removing_undoes_adding_in_an_estimator(edit estimator: Estimator, key: [u8], value: [u8]) {
  claim estimator == old estimator

  estimator.add(key, value)
  estimator.remove(key, value)
}

pub fn adding_undoes_removing_in_an_estimator(edit estimator: Estimator, key: [u8], value: [u8]) {
  claim estimator == old estimator

  estimator.remove(key, value)
  estimator.add(key, value)
}

pub fn order_never_matters_in_an_estimator(seed: u64, a: [Change], b: [Change]) -> Bool {
  proved require is_permutation(a, b)
  claim result

  estimator_after(seed, a) == estimator_after(seed, b)
}

pub fn what_is_shared_cancels_in_an_estimate(
  seed: u64,
  common: [Change],
  ours: [Change],
  theirs: [Change],
) -> Bool {
  claim succeeds and result

  (all_ours, all_theirs) =
    (estimator_after(seed, common + ours), estimator_after(seed, common + theirs))
  (only_ours, only_theirs) = (estimator_after(seed, ours), estimator_after(seed, theirs))
  prove every at in 0..all_ours.all_counters().size {
    all_ours.squared_gap(all_theirs, at) == only_ours.squared_gap(only_theirs, at)
  } by {
    prove all_ours.lead(all_theirs, at) == only_ours.lead(only_theirs, at)
  }

  all_ours.estimate(all_theirs) == only_ours.estimate(only_theirs)
}

// An estimator that ignored its entries would keep all of the laws above, but not this one.
pub fn one_difference_is_estimated_exactly(before: Estimator, key: [u8], value: [u8]) -> Bool {
  claim succeeds and result

  var after = before
  after.add(key, value)

  // The entry's own counter is the only one that has moved.
  spec moved = iblt.counter_of(before.seed, key, value)
  prove every at in 0..before.all_counters().size {
    after.squared_gap(before, at) == before.squared_gap(after, at)
      and after.squared_gap(before, at) == if at == moved { 1 } else { 0 }
  }

  before.estimate(before) == 0 and after.estimate(before) == 1 and before.estimate(after) == 1
}

// Equal estimators get the smallest suggestion, so they show which limits are always refused.
pub fn any_limit_will_do(ours: Estimator, theirs: Estimator, max_cells: Int) -> CellCount {
  claim never panics
  claim if succeeds { 48 <= result <= max_cells }
  claim if ours == theirs and max_cells >= 48 { succeeds and result == 48 }

  ours.suggest_cells(theirs, max_cells)
}

pub fn what_is_sent_arrives(table: Table, estimator: Estimator, extension: Extension) -> Bool {
  claim succeeds and result

  Table.from_bytes(table.to_bytes()) == table
    and Estimator.from_bytes(estimator.to_bytes()) == estimator
    and Extension.from_bytes(extension.to_bytes()) == extension
}

fn table_after(format: Format, cell_count: CellCount, changes: [Change]) -> Table fails BadEntry {
  claim succeeds == all_fit(format, changes)
  claim if succeeds { is_total_of(result, format, cell_count, changes) }

  var table = Table.new(format, cell_count)
  for done, change in changes {
    invariant is_total_of(table, format, cell_count, changes[..done])

    if change.is_removal {
      table.remove(change.key, change.value)
    } else {
      table.add(change.key, change.value)
    }
  }

  table
}

spec fn all_fit(format: Format, changes: [Change]) -> Bool {
  changes.all(change => format.fits(change.key, change.value))
}

spec fn is_total_of(
  table: Table,
  format: Format,
  cell_count: CellCount,
  changes: [Change],
) -> Bool {
  table.format == format
    and table.cell_count == cell_count
    and every at, word in table.all_words() {
      word == reduced(changes.sum(change => effect(format, cell_count, change, at)))
    }
}

spec fn effect(format: Format, cell_count: CellCount, change: Change, at: Int) -> Int {
  share = iblt.share(format, cell_count, change.key, change.value, at)
  if change.is_removal { -share } else { share }
}

fn estimator_after(seed: u64, changes: [Change]) -> Estimator {
  claim is_pulled_by(result, seed, changes)

  var estimator = Estimator.new(seed)
  for change in changes {
    if change.is_removal {
      estimator.remove(change.key, change.value)
    } else {
      estimator.add(change.key, change.value)
    }
  }

  estimator
}

spec fn is_pulled_by(estimator: Estimator, seed: u64, changes: [Change]) -> Bool {
  estimator.seed == seed and every at, counter in estimator.all_counters() {
    counter == iblt.wrapped(changes.sum(change => pull(seed, change, at)))
  }
}

spec fn pull(seed: u64, change: Change, at: Int) -> Int {
  one_copy = iblt.pull_on(seed, change.key, change.value, at)
  if change.is_removal { -one_copy } else { one_copy }
}
