import iblt { DifferenceSize, cells_for }
import ./helpers { record_format, records, table_of }

expect cells_for(0) == 4 and cells_for(100) == 244 and cells_for(1_000_000) == 1_307_000

test "a larger difference never gets a smaller table" (a: DifferenceSize, b: DifferenceSize) {
  expect cells_for(min(a, b)) <= cells_for(max(a, b))
}

test "a table that's sized for a difference lists it" {
  entries = records(0, each(0, 1, 2, 10, 100, 230, 1000))
  table = table_of(record_format(each(0..5)), cells_for(entries.size), entries)
  expect table.list() is :complete(found) and found.ours.size == entries.size
}
