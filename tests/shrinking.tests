import iblt { CantShrink, Difference, Entry, Estimator, Format, Table }
import ./helpers { Between, Step, in_order, record, record_format, records, table_after, table_of }

const format = record_format(1)
const sizes_of_240 = [4, 8, 12, 16, 20, 24, 40, 48, 60, 80, 120, 240]

test "a copy has the same bytes as a table that was made at its size" {
  kept = table_of(format, 240, records(0, 1000))
  for size in sizes_of_240 {
    expect kept.shrunk_to(size).to_bytes() == table_of(format, size, records(0, 1000)).to_bytes()
  }
}

test "a table shrinks only to its own size, or a positive multiple of 4 that divides it" {
  (cell_count, sizes) = each((240, copy sizes_of_240[..]), (97, [97]), (30, [30]), (4, [4]))
  kept = table_of(format, cell_count, records(0, 1000))
  expect kept.shrunk_to(cell_count) == kept
  for size in List.filled_by(1000, at => at - 500) + [1 << 40, Int.min_value(), Int.max_value()] {
    expect kept.can_shrink_to(size) == sizes.has(size)
    if not sizes.has(size) {
      expect kept.shrunk_to(size) fails e and e == CantShrink { cell_count, requested: size }
    }
  }
}

test "a refusal says which sizes are allowed" {
  expect Table.new(format, 240).shrunk_to(30) fails e
    and "{e}"
      == "a table of 240 cells can't shrink to 30, "
        + "only to its own size or a positive multiple of 4 that divides it"
}

test "a table that was read from bytes shrinks with its copies and removals" {
  (one, two) = (record(1), record(2))
  var kept = table_of(format, 240, [one, one, one])
  kept.remove(two.key, two.value)
  expect Table.from_bytes(kept.to_bytes()).shrunk_to(24).list()
    == :complete(Difference { ours: [Entry { ..one, copies: 3 }], theirs: [two] })
}

test "a shrunk difference is the difference of tables that were made at that size" (
  ours: List<Step>,
  theirs: List<Step>,
  quarter_size: Between<1, 12>,
  factor: Between<1, 12>,
  spare_key_size: u8,
  seed: u64,
) {
  pool = records(0, 40)
  wide = Format { max_key_size: 8 + Int(spare_key_size), value_size: 4, seed }
  (small, large) = (4 * quarter_size, 4 * quarter_size * factor)
  expect table_after(wide, large, pool, ours)
      .minus(table_after(wide, large, pool, theirs))
      .shrunk_to(small)
    == table_after(wide, small, pool, ours).minus(table_after(wide, small, pool, theirs))
}

test "the size for a number of cells is the smallest that has at least that many" {
  kept = Table.new(format, 240)
  expect kept.size_for(0) == 4 and kept.size_for(24) == 24 and kept.size_for(25) == 40
  expect kept.size_for(121) == 240 and kept.size_for(241) is none
  expect kept.size_for(Int.min_value()) == 4 and kept.size_for(Int.max_value()) is none
}

test "the next size is the smallest larger multiple of the one that was tried" {
  kept = Table.new(format, 240)
  expect kept.size_after(4) == 8 and kept.size_after(16) == 48 and kept.size_after(48) == 240
  expect kept.size_after(each(240, 30, 0, -4, Int.min_value(), Int.max_value())) is none
}

test "both choices agree with a plain list of sizes, for every small table" {
  for cell_count in 4..=130 {
    kept = Table.new(format, cell_count)
    sizes = List
      .filled_by(cell_count, at => at + 1)
      .filter(size => size == cell_count or (size % 4 == 0 and cell_count % size == 0))
    for asked in -5..140 {
      expect kept.size_for(asked) == sizes.filter(size => size >= asked).min()
      expect kept.size_after(asked)
        == sizes.filter(size => sizes.has(asked) and size > asked and size % asked == 0).min()
    }
  }
}

test "tables whose sizes don't divide each other choose on a copy of their common size" {
  (ours, theirs) = (Table.new(format, 4480), Table.new(format, 221_760))
  expect theirs.size_for(130) == 132
  expect ours.shrunk_to(132) fails CantShrink { cell_count: 4480, requested: 132 }

  common = ours.shrunk_to(2240)
  expect common.size_for(130) == 140
  expect [140, 280, 560, 1120].map(tried => common.size_after(tried)) == [280, 560, 1120, 2240]
  expect common.size_after(2240) is none
}

// Returns a table and an estimator of a million records, as a device would keep them.
fn million_from(first: Int, cell_count: Int) -> (Table, Estimator) {
  var table = Table.new(format, cell_count), estimator = Estimator.new(format.seed)
  for number in first..first + 1_000_000 {
    (key, value) = (u64(number).be_bytes(), u32(number).be_bytes())
    table.add(key, value)
    estimator.add(key, value)
  }

  (table, estimator)
}

test "devices that keep tables of different sizes find ten differences in a million records" {
  set_time_limit(120s)
  (ours, our_estimator) = million_from(0, 4480)
  (theirs, their_estimator) = million_from(5, 221_760)
  expect their_estimator.suggest_cells(our_estimator, theirs.cell_count) == 97
  expect theirs.size_for(97) == 112

  sent = theirs.shrunk_to(112).to_bytes()
  expect sent.size == 3615
  expect ours.shrunk_to(112).minus(Table.from_bytes(sent)).list() is :complete(found)
    and in_order(found) == Difference { ours: records(0, 5), theirs: records(1_000_000, 1_000_005) }
}
