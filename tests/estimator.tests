import iblt { Estimator, Table, TooDifferent }
import ./helpers { estimator_of, record_format, records, table_of }

test "shared entries count for nothing, and a changed value counts twice" {
  var ours = estimator_of(1, records(0, 3000))
  var theirs = estimator_of(1, records(0, 3000).reversed())
  expect ours == theirs and ours.estimate(theirs) == 0
  ours.add("ash", "v1")
  expect ours.estimate(theirs) == 1
  theirs.add("ash", "v2")
  expect ours.estimate(theirs) == 2 and theirs.estimate(ours) == 2
}

test "removing an entry undoes adding it" (key: List<u8>, value: List<u8>, entry_count: u8) {
  before = estimator_of(1, records(0, entry_count))
  var estimator = copy before
  estimator.add(key, value)
  expect estimator != before
  estimator.remove(key, value)
  expect estimator == before
}

test "copies of an entry count as the square of their number, up to 32,768" {
  (copies, estimate) =
    each((5, 25), (1000, 1_000_000), (32_768, 32_768 * 32_768), (32_769, 32_767 * 32_767))
  var ours = Estimator.new(1)
  for _ in 0..copies { ours.add("ash", "v1") }
  expect ours.estimate(Estimator.new(1)) == estimate
}

test "copies are forgotten when their number wraps a counter, but the table still has room" {
  var ours = Estimator.new(1)
  for _ in 0..65_536 { ours.add("ash", "v1") }
  expect ours.estimate(Estimator.new(1)) == 0
  expect ours.suggest_cells(Estimator.new(1), 1000) >= iblt.cells_for(1)
}

// Each key's copies move one counter as far as it can go, and so add 2^30 to the estimate.
fn far_estimator(keys: [Str]) -> Estimator {
  var estimator = Estimator.new(1)
  for key in keys {
    for _ in 0..32_768 { estimator.add(key, "") }
  }

  estimator
}

test "an estimate above 3 billion is given as 3 billion, and can be turned into cells" {
  (ours, theirs) = (Estimator.new(1), far_estimator(["a", "b", "c"]))
  cells = iblt.cells_for(ours.estimate(theirs))
  expect ours.estimate(theirs) == 3_000_000_000 and cells == 3_900_383_405
  expect Table.new(record_format(1), 221_760).size_for(cells) is none
  expect ours.suggest_cells(theirs, each(48, 221_760, (1 << 32) - 1)) fails TooDifferent { .. }
  expect ours.estimate(far_estimator(["a", "b"])) == 2_147_483_648
}

test "the estimate is within 15%, and the suggested table lists the difference" {
  (size, seed) = (each(20, 300, 4000), each(0..4))
  (ours, theirs) = (records(0, size), records(size / 2, size * 3 / 2))
  (our_estimator, their_estimator) = (estimator_of(seed, ours), estimator_of(seed, theirs))
  expect (our_estimator.estimate(their_estimator) - size).abs() <= size * 15 / 100

  cells = our_estimator.suggest_cells(their_estimator, 10_000)
  format = record_format(seed)
  expect table_of(format, cells, ours).minus(table_of(format, cells, theirs)).list()
      is :complete(found)
    and found.ours.size == size / 2
    and found.theirs.size == size / 2
}

// The last line shows that some of these seeds do need the margin.
test "a suggestion has room for the real difference, even when the estimate is low" {
  entries = records(0, each(10, 100, 2000))
  var lowest = entries.size
  for seed in 0..300 {
    (ours, theirs) = (estimator_of(seed, entries), Estimator.new(u64(seed)))
    lowest = min(lowest, ours.estimate(theirs))
    expect ours.suggest_cells(theirs, 10_000) >= iblt.cells_for(entries.size)
  }

  expect lowest <= entries.size * 9 / 10
}

test "a suggestion may reach the caller's limit, but not pass it" {
  (ours, theirs) = (estimator_of(1, records(0, 10)), Estimator.new(1))
  cells = ours.suggest_cells(theirs, 1000)
  expect ours.suggest_cells(theirs, cells) == cells
  expect ours.suggest_cells(theirs, cells - 1) fails TooDifferent { estimate: 10, .. }
}

// Returns the number of cells that's suggested, or the message of the refusal.
fn suggestion(ours: Estimator, theirs: Estimator, max_cells: Int) -> Text {
  cells = ours.suggest_cells(theirs, max_cells) catch TooDifferent(refusal) { return "{refusal}" }
  "{cells}"
}

test "a limit below 48 cells is refused, and the message gives that minimum" {
  limit = each(-1, 0, 3, 10, 47)
  expect suggestion(Estimator.new(1), Estimator.new(1), limit)
    == "a suggestion takes at least 48 cells, which is too many for a max_cells of {limit}"
}

test "equal estimators get 48 cells, however high the limit is" {
  expect suggestion(Estimator.new(1), Estimator.new(1), each(48, 1 << 32, Int.max_value())) == "48"
}

test "a limit of 48 or more is refused by how many entries differ" {
  (ours, theirs) = (estimator_of(1, records(0, 100)), Estimator.new(1))
  expect suggestion(ours, theirs, 1000) == "277"
  expect suggestion(ours, theirs, 48)
    == "about 104 entries differ, which is too many for a max_cells of 48"
}

test "any limit gets the same suggestion, or the real reason why not" (
  entry_count: u8,
  limit: Int,
) {
  (ours, theirs) = (estimator_of(1, records(0, entry_count)), Estimator.new(1))
  needed = ours.suggest_cells(theirs, 10_000)
  for max_cells in [limit, limit % 100, limit % 1000] {
    answer = suggestion(ours, theirs, max_cells)
    if max_cells >= needed {
      expect answer == "{needed}"
    } else if max_cells < 48 {
      expect answer.starts_with("a suggestion takes at least 48 cells")
    } else {
      expect answer.starts_with("about {ours.estimate(theirs)} entries differ")
    }
  }
}

test "estimators with different seeds can't be compared" {
  expect Estimator.new(1).estimate(Estimator.new(2)) fails :seed
  expect Estimator.new(1).suggest_cells(Estimator.new(2), 1000) fails iblt.Mismatch.seed
}

test "a suggestion is refused for the seeds, even if its limit is too low as well" {
  expect Estimator.new(1).suggest_cells(Estimator.new(2), 0) fails iblt.Mismatch(e)
    and "{e}" == "the two sides have different seeds"
}
