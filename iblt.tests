import random

const small = Format { max_key_size: 8, value_size: 1, seed: 1 }

// There are only a few keys and values, so that steps often name the same entry.
type Step { is_removal: Bool, key: Int where 0 <= it < 6, value: u8 where it < 2 }

fn Table.apply(edit self, step: Step) {
  key = "k".repeat(step.key)
  if step.is_removal { @remove(key, [step.value]) } else { @add(key, [step.value]) }
}

fn after(steps: [Step]) -> Table {
  var table = Table.new(small, 13)
  for step in steps { table.apply(step) }
  table
}

test "an entry is counted in four cells" {
  var table = Table.new(small, 13)
  expect table.is_empty()
  table.add("key", "v")
  counts = table.words.chunks(small.words_per_cell()).map(cell => cell[0])
  expect counts.count(count => count == 1) == 4 and counts.sum() == 4
  expect not table.is_empty()
}

test "adding and removing an entry, in either order, restores every cell" (
  steps: List<Step>,
  step: Step,
) {
  undo = Step { ..step, is_removal: not step.is_removal }
  expect after(steps + [step]) != after(steps)
  expect after(steps + [step, undo]) == after(steps)
}

test "order doesn't matter" (steps: List<Step>, seed: u8) {
  var shuffled = copy steps, rng = random.new(seed)
  rng.shuffle(edit shuffled)
  expect after(shuffled) == after(steps)
}

test "subtracting is the same as removing, so what's shared cancels" (
  common: List<Step>,
  ours: List<Step>,
  theirs: List<Step>,
) {
  undone = theirs.map(step => Step { ..step, is_removal: not step.is_removal })
  expect after(common + ours).minus(after(theirs + common)) == after(ours + undone)
}

test "an entry of the wrong size is refused, and changes nothing" {
  var table = Table.new(small, 13)
  (key, value) = each(("123456789", "v"), ("key", ""), ("key", "vv"))
  expect table.add(key, value) fails BadEntry { .. }
  expect table.remove(key, value) fails BadEntry { .. }
  expect table.is_empty()
}

test "a refusal says which size is wrong" {
  (key, value, message) = each(
    ("123456789", "v", "the key has 9 bytes, and the format's max_key_size is 8"),
    ("12345678", "vv", "the value has 2 bytes, and the format's value_size is 1"),
  )

  expect small.check(key, value) fails e and "{e}" == message
}

test "tables that weren't set up alike can't be subtracted" {
  ours = Table.new(small, 13)
  expect ours.minus(Table.new(Format { ..small, seed: 2 }, 13)) fails :seed
  expect ours.minus(Table.new(Format { ..small, max_key_size: 9 }, 13)) fails :entry_size
  expect ours.minus(Table.new(Format { ..small, value_size: 2 }, 13)) fails :entry_size
  expect ours.minus(Table.new(small, 14)) fails :cell_count
}

test "a refused subtraction names the seed first, then the entry size, then the number of cells" {
  format = Format { max_key_size: 8, value_size: 4, seed: 1 }
  (theirs, message) = each(
    (format, "the two sides have different numbers of cells"),
    (Format { ..format, value_size: 5 }, "the two sides have different sizes of key or value"),
    (Format { ..format, value_size: 5, seed: 2 }, "the two sides have different seeds"),
  )

  expect Table.new(format, 240).minus(Table.new(theirs, 120)) fails e and "{e}" == message
}

// Returns a table of one entry and two cells in each quarter, which change places from this quarter
// on. The quarters still add up, so another device could send it.
fn misplaced_from(quarter: Int) -> Table {
  var table = Table.new(small, 8)
  table.add("key", "v")
  width = small.words_per_cell()
  for cell in 2 * quarter..8 by 2 {
    for at in cell * width..(cell + 1) * width { table.words.swap(at, at + width) }
  }

  Table.from_bytes(table.to_bytes())
}

// Taking such an entry out leaves its negative in the other cells, and taking that out puts it
// back.
test "an entry that's missing from some of its cells is listed just once, as incomplete" {
  expect misplaced_from(each(1..4)).list()
    == :incomplete(Difference { ours: [Entry { key: "key", value: "v" }] })
}

test "an entry that's in a cell where it doesn't belong isn't listed" {
  expect misplaced_from(0).list() == :incomplete(Difference {})
}

// A cell has room for a few more bytes than the format allows.
test "a forged entry whose key is too long isn't listed" {
  var table = Table.new(small, 8)
  table.add_copies("123456789", "v", 1)
  expect Table.from_bytes(table.to_bytes()).list() == :incomplete(Difference {})
}

// The fields of a Table, without its limits.
data Forgery is Bytes { format: Format, cell_count: Int, words: List<Int> }

fn Forgery.to_bytes(self) -> List<u8> { checksum.append(bytes.encode(self)) }

test "a forged table is refused if its cells are too few, missing or out of range" {
  honest = Forgery { format: small, cell_count: 4, words: List.filled(16, 0) }
  expect Table.from_bytes(honest.to_bytes()) == Table.new(small, 4)
  forgery = each(
    Forgery { ..honest, cell_count: 0, words: [] },
    Forgery { ..honest, cell_count: (1 << 32) - 1 },
    Forgery { ..honest, format: Format { ..small, value_size: 1 << 24 } },
    Forgery { ..honest, words: List.filled(16, -1) },
    Forgery { ..honest, words: List.filled(16, residue.modulus) },
  )

  expect Table.from_bytes(forgery.to_bytes()) fails Malformed {}
}

data EstimatorForgery is Bytes { seed: u64, counters: List<Int> }

fn EstimatorForgery.to_bytes(self) -> List<u8> { checksum.append(bytes.encode(self)) }

test "a forged estimator is refused if its counters are too few, too many or out of range" {
  honest = EstimatorForgery { seed: 1, counters: List.filled(counter_count, 0) }
  expect Estimator.from_bytes(honest.to_bytes()) == Estimator.new(1)
  counters = each(
    List.filled(counter_count - 1, 0),
    List.filled(counter_count + 1, 0),
    List.filled(counter_count, -1),
    List.filled(counter_count, 1 << 16),
  )

  expect Estimator.from_bytes(EstimatorForgery { seed: 1, counters }.to_bytes()) fails Malformed {}
}

test "counters that wrap give the same estimate" {
  var ours = Estimator { seed: 1, counters: [each(u16(0), 0x7fff, 0x8000, 0xffff); counter_count] }
  theirs = copy ours
  for key in ["a", "b", "c", "d", "e", "f"] { ours.add(key, "") }
  expect ours.estimate(theirs) == 6
}

test "the most distant estimator that can be forged is too different for any table" {
  forged = Estimator { seed: 1, counters: [0x8000; counter_count] }
  expect Estimator.new(1).suggest_cells(forged, (1 << 32) - 1) fails TooDifferent {
    estimate: 3_000_000_000,
    ..,
  }
}
