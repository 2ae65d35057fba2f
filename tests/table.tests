// Adding, removing and subtracting.

import iblt { BadEntry, Entry, Format, Table }
import random
import ./helpers { Step, record_format, table_after }

const small = Format { max_key_size: 8, value_size: 1, seed: 1 }

// Six keys of different lengths, each with two values.
const pool = List.filled_by(12, at => Entry { key: "k".repeat(at / 2).bytes, value: [u8(at % 2)] })

fn after(steps: [Step]) -> Table { table_after(small, 13, pool, steps) }

test "adding and removing an entry, in either order, restores every cell" (
  steps: List<Step>,
  step: Step,
) {
  undo = Step { ..step, is_removal: not step.is_removal }
  expect after(steps + [step]) != after(steps)
  expect after(steps + [step, undo]) == after(steps)
}

test "order doesn't matter" (steps: List<Step>, seed: u8) {
  var shuffled = copy steps, rng = random.new(seed)
  rng.shuffle(edit shuffled)
  expect after(shuffled) == after(steps)
}

test "subtracting is the same as removing, so what's shared cancels" (
  common: List<Step>,
  ours: List<Step>,
  theirs: List<Step>,
) {
  undone = theirs.map(step => Step { ..step, is_removal: not step.is_removal })
  expect after(common + ours).minus(after(theirs + common)) == after(ours + undone)
}

test "an entry of the wrong size is refused, and changes nothing" {
  var table = Table.new(small, 13)
  (key, value) = each(("123456789", "v"), ("key", ""), ("key", "vv"))
  expect table.add(key, value) fails BadEntry { .. }
  expect table.remove(key, value) fails BadEntry { .. }
  expect table.is_empty()
}

test "a refusal says which size is wrong" {
  (key, value, message) = each(
    ("123456789", "v", "the key has 9 bytes, and the format's max_key_size is 8"),
    ("12345678", "vv", "the value has 2 bytes, and the format's value_size is 1"),
  )

  var table = Table.new(small, 13)
  expect table.add(key, value) fails e and "{e}" == message
}

test "tables that weren't set up alike can't be subtracted" {
  ours = Table.new(small, 13)
  expect ours.minus(Table.new(Format { ..small, seed: 2 }, 13)) fails :seed
  expect ours.minus(Table.new(Format { ..small, max_key_size: 9 }, 13)) fails :entry_size
  expect ours.minus(Table.new(Format { ..small, value_size: 2 }, 13)) fails :entry_size
  expect ours.minus(Table.new(small, 14)) fails :cell_count
}

test "a refused subtraction names the seed first, then the entry size, then the number of cells" {
  format = record_format(1)
  (theirs, message) = each(
    (format, "the two sides have different numbers of cells"),
    (Format { ..format, value_size: 5 }, "the two sides have different sizes of key or value"),
    (Format { ..format, value_size: 5, seed: 2 }, "the two sides have different seeds"),
  )

  expect Table.new(format, 240).minus(Table.new(theirs, 120)) fails e and "{e}" == message
}
