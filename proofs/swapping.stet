// Proves that subtracting the other way round only swaps the sides, even if the listing is
// incomplete or the table is forged. The lemmas follow the loops of `list` and `by_key` on both
// tables at once, a pass at a time.

part of iblt

// This and `is_opposite_of` are public so that an importer can claim the law, as proved.stet does.
pub proof fn opposite_tables_list_alike_by_key(one: Table, other: Table) {
  require one.is_opposite_of(other)
  require one.list_by_key() returns _, other.list_by_key() returns _
  claim one.list_by_key() == other.list_by_key().swapped()

  opposite_tables_list_alike(one, other)
  match (one.list(), other.list()) {
    (:complete(a), :complete(b)) | (:incomplete(a), :incomplete(b)) =>
      swapped_listings_group_alike(a, b)
    else => {}
  }
}

// Whether each word is the negative of the other table's, as after subtracting the other way round.
pub spec fn Table.is_opposite_of(self, other: Table) -> Bool {
  @is_like(other) and every at, word in @words { word == reduced(-other.words[at]) }
}

proof fn opposite_tables_list_alike(one: Table, other: Table) {
  require one.is_opposite_of(other)
  require one.list() returns _, other.list() returns _
  claim match (one.list(), other.list()) {
    (:complete(a), :complete(b)) | (:incomplete(a), :incomplete(b)) => a == b.swapped()
    else => false
  }

  last_peeling_pass(one)
  last_peeling_pass(other)
  (passes, other_passes) = (Table.list.given(one).passes(), Table.list.given(other).passes())
  peeling_stays_opposite(one, other, min(passes, other_passes))
  prove passes == other_passes
}

proof fn peeling_stays_opposite(one: Table, other: Table, passes: Int) {
  require one.is_opposite_of(other), passes >= 0
  require Table.list.given(one).reaches(passes), Table.list.given(other).reaches(passes)
  decreases passes

  spec rest = Table.list.given(one).after(passes).rest
  spec other_rest = Table.list.given(other).after(passes).rest
  claim rest.is_opposite_of(other_rest)
  claim Table.list.given(one).after(passes).found
    == Table.list.given(other).after(passes).found.swapped()
  claim Table.list.given(one).after(passes).is_peeled
    == Table.list.given(other).after(passes).is_peeled
  claim Table.list.given(one).after(passes).pending == Table.list.given(other).after(passes).pending

  if passes > 0 {
    peeling_stays_opposite(one, other, passes - 1)
    one_peeling_pass(one, passes - 1)
    one_peeling_pass(other, passes - 1)
    before = Table.list.given(one).after(passes - 1).rest
    other_before = Table.list.given(other).after(passes - 1).rest
    is_peeled = Table.list.given(one).after(passes - 1).is_peeled
    pending = Table.list.given(one).after(passes - 1).pending
    cell = pending[pending.size - 1]
    opposite_cells_hold_opposite_entries(before, other_before, cell)
    if before.sole_entry(cell) is some(entry) and other_before.sole_entry(cell) is some(opposite) {
      cells = one.cells_of(entry)
      prove cells == other.cells_of(opposite)
      if cells.has(cell) and not cells.any(at => is_peeled[at]) {
        opposite_changes(rest, other_rest, before, other_before, entry)
      }
    }
  }
}

proof fn one_peeling_pass(table: Table, passes: Int) {
  require passes >= 0, Table.list.given(table).reaches(passes + 1)

  spec rest = Table.list.given(table).after(passes).rest
  spec found = Table.list.given(table).after(passes).found
  spec is_peeled = Table.list.given(table).after(passes).is_peeled
  spec pending = Table.list.given(table).after(passes).pending
  spec next_rest = Table.list.given(table).after(passes + 1).rest
  spec next_found = Table.list.given(table).after(passes + 1).found
  spec next_is_peeled = Table.list.given(table).after(passes + 1).is_peeled
  spec next_pending = Table.list.given(table).after(passes + 1).pending
  spec top = pending.size - 1
  claim top >= 0 and 0 <= pending[top] < rest.cell_count and rest.sole_entry(pending[top]) returns _
  claim if rest.sole_entry(pending[top]) is some(entry)
      and table.cells_of(entry).has(pending[top])
      and not table.cells_of(entry).any(at => is_peeled[at]) {
    next_rest.has_gained(rest, entry.key, entry.value, -entry.copies)
      and next_pending == pending[..top] + table.cells_of(entry)
      and next_is_peeled == is_peeled.with_item_at(pending[top], true)
      and if entry.copies > 0 {
        next_found.ours == found.ours + [entry] and next_found.theirs == found.theirs
      } else {
        next_found.ours == found.ours and next_found.theirs == found.theirs + [entry.negated()]
      }
  } else {
    next_rest == rest
      and next_found == found
      and next_is_peeled == is_peeled
      and next_pending == pending[..top]
  }
}

proof fn last_peeling_pass(table: Table) {
  require table.list() returns _

  spec passes = Table.list.given(table).passes()
  spec rest = Table.list.given(table).after(passes).rest
  spec found = Table.list.given(table).after(passes).found
  claim passes >= 0 and Table.list.given(table).reaches(passes)
  claim Table.list.given(table).after(passes).pending.is_empty()
  claim every done in 0..passes {
    Table.list.given(table).reaches(done)
      and not Table.list.given(table).after(done).pending.is_empty()
  }

  claim table.list() == if rest.is_empty() { :complete(found) } else { :incomplete(found) }
}

spec fn Entry.negated(self) -> Entry {
  require @copies.abs() <= residue.modulus / 2

  Entry { ..self, copies: -@copies }
}

proof fn opposite_cells_hold_opposite_entries(one: Table, other: Table, cell: Size) {
  require one.is_opposite_of(other), cell < one.cell_count
  claim if one.sole_entry(cell) returns found and other.sole_entry(cell) returns opposite {
    match found {
      some(entry) => opposite == entry.negated()
      none => opposite is none
    }
  }

  if one.sole_entry(cell) is some(entry) {
    prove other.format.is_just(other.cell(cell), entry.negated())
  }

  if other.sole_entry(cell) is some(entry) {
    prove one.format.is_just(one.cell(cell), entry.negated())
  }
}

proof fn opposite_changes(
  one: Table,
  other: Table,
  one_before: Table,
  other_before: Table,
  entry: Entry,
) {
  require one_before.is_opposite_of(other_before)
  require one.has_gained(one_before, entry.key, entry.value, -entry.copies)
  require other.has_gained(other_before, entry.key, entry.value, entry.copies)
  claim one.is_opposite_of(other)
}

proof fn swapped_listings_group_alike(one: Difference, other: Difference) {
  require one == other.swapped(), are_listable(one.ours, one.theirs)
  require one.by_key() returns _, other.by_key() returns _
  claim one.by_key() == other.by_key().swapped()

  (passes, other_passes) =
    (Difference.by_key.given(one).passes(), Difference.by_key.given(other).passes())
  grouping_stays_swapped(one, other, min(passes, other_passes))
  prove passes == other_passes
}

proof fn grouping_stays_swapped(one: Difference, other: Difference, passes: Int) {
  require one == other.swapped(), are_listable(one.ours, one.theirs), passes >= 0
  require Difference.by_key.given(one).reaches(passes),
    Difference.by_key.given(other).reaches(passes)
  decreases passes
  claim Difference.by_key.given(one).after(passes).ours
    == Difference.by_key.given(other).after(passes).theirs
  claim Difference.by_key.given(one).after(passes).theirs
    == Difference.by_key.given(other).after(passes).ours
  claim Difference.by_key.given(one).after(passes).keys
    == Difference.by_key.given(other).after(passes).keys.swapped()

  if passes > 0 { grouping_stays_swapped(one, other, passes - 1) }
}
