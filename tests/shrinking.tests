import iblt { CantShrink, Difference, Entry, Format, Table }
import ./helpers { Step, numbered_format, records, table_after, table_of }

const format = numbered_format(1)
const sizes_of_240 = [4, 8, 12, 16, 20, 24, 40, 48, 60, 80, 120, 240]

test "a copy has the same bytes as a table that was made at its size" {
  kept = table_of(format, 240, records(0, 1000))
  for size in sizes_of_240 {
    expect kept.shrunk_to(size).to_bytes() == table_of(format, size, records(0, 1000)).to_bytes()
  }
}

test "a table shrinks only to its own size, or a positive multiple of 4 that divides it" {
  (cell_count, sizes) = each((240, copy sizes_of_240[..]), (97, [97]), (30, [30]), (4, [4]))
  kept = table_of(format, cell_count, records(0, 1000))
  expect kept.shrunk_to(cell_count) == kept
  for size in List.filled_by(1000, at => at - 500) + [1 << 40, Int.min_value(), Int.max_value()] {
    expect kept.can_shrink_to(size) == sizes.has(size)
    if not sizes.has(size) {
      expect kept.shrunk_to(size) fails e and e == CantShrink { cell_count, requested: size }
    }
  }
}

test "a refusal says which sizes are allowed" {
  expect Table.new(format, 240).shrunk_to(30) fails e
    and "{e}"
      == "a table of 240 cells can't shrink to 30, "
        + "only to its own size or a positive multiple of 4 that divides it"
}

test "a table that was read from bytes shrinks with its copies and removals" {
  (one, two) = (records(1, 2)[0], records(2, 3)[0])
  var kept = table_of(format, 240, [one, one, one])
  kept.remove(two.key, two.value)
  expect Table.from_bytes(kept.to_bytes()).shrunk_to(24).list()
    == :complete(Difference { ours: [Entry { ..one, copies: 3 }], theirs: [two] })
}

type Few = Int where 1 <= it <= 12

test "a shrunk difference is the difference of tables that were made at that size" (
  ours: List<Step>,
  theirs: List<Step>,
  quarter_size: Few,
  factor: Few,
  spare_key_size: u8,
  seed: u64,
) {
  wide = Format { max_key_size: 8 + Int(spare_key_size), value_size: 4, seed }
  (small, large) = (4 * quarter_size, 4 * quarter_size * factor)
  expect table_after(wide, large, ours).minus(table_after(wide, large, theirs)).shrunk_to(small)
    == table_after(wide, small, ours).minus(table_after(wide, small, theirs))
}
