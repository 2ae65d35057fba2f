// iblt.tests also compares listings with a model of peeling, which needs private names.

import iblt { Difference, Entry, Format, Table }
import ./helpers { Between, Step, in_order, record, record_format, records, table_after, table_of }

const names = Format { max_key_size: 10, value_size: 2, seed: 1 }

fn entry(key: [u8], value: [u8], copies: Int = 1) -> Entry { Entry { key, value, copies } }

expect Table.new(names, 4).list() == :complete(Difference {})

test "the entries that differ are listed by side, and a changed value is on both" {
  ours = table_of(names, 40, [entry("ash", "v1"), entry("birch", "v1"), entry("cedar", "v1")])
  theirs = table_of(names, 40, [entry("ash", "v1"), entry("cedar", "v2"), entry("elm", "v1")])
  expect ours.minus(theirs).list() is :complete(found)
    and in_order(found) == Difference {
      ours: [entry("birch", "v1"), entry("cedar", "v1")],
      theirs: [entry("cedar", "v2"), entry("elm", "v1")],
    }
}

test "keys that differ only by trailing zeros are different entries" {
  entries = [entry("", "\0\0"), entry("\0", "\0\0"), entry("\0\0", "\0\0")]
  expect table_of(names, 40, entries).list() is :complete(found) and in_order(found).ours == entries
}

test "a format with no bytes at all has one possible entry" {
  table = table_of(Format { max_key_size: 0, value_size: 0, seed: 0 }, 4, [entry("", "")])
  expect table.list() == :complete(Difference { ours: [entry("", "")] })
}

test "an entry that was added or removed many times is listed with its number of copies" {
  copies = each(2, 3, 256, 1000)
  var table = Table.new(names, 40)
  for _ in 0..copies {
    table.add("ash", "v1")
    table.remove("elm", "v2")
  }

  expect table.list() == :complete(Difference {
    ours: [entry("ash", "v1", copies)],
    theirs: [entry("elm", "v2", copies)],
  })
}

test "an overloaded table can be listed again once enough has been removed" {
  var table = table_of(record_format(1), 40, records(0, 5000))
  expect table.list() == :incomplete(Difference {})
  for gone in records(10, 5000) { table.remove(gone.key, gone.value) }
  expect table.list() is :complete(found) and in_order(found).ours == records(0, 10)
}

test "an overloaded table returns the true entries that it recovered, and says it's incomplete" {
  format = record_format(each(0..20))
  (ours, theirs) = (records(0, 100), records(100, 200))
  expect table_of(format, 200, ours).minus(table_of(format, 200, theirs)).list()
      is :incomplete(found)
    and not found.ours.is_empty()
    and found.ours.all(listed => ours.has(listed))
    and not found.theirs.is_empty()
    and found.theirs.all(listed => theirs.has(listed))
}

// With four cells, every entry is in all of them. The counts and contents of these mixtures are
// exactly those of entry 2, which was never added.
test "a mixture that looks like one entry isn't listed" {
  average = table_of(record_format(1), 4, [record(1), record(3)])
  expect average.list() == :incomplete(Difference {})

  var sum = table_of(record_format(1), 4, [record(1), record(5)])
  sum.remove(record(4).key, record(4).value)
  expect sum.list() == :incomplete(Difference {})
}

test "entries whose counts cancel don't make a table look empty" {
  var table = Table.new(names, 4)
  table.add("ash", "v1")
  table.remove("ash", "v2")
  expect table.list() == :incomplete(Difference {})
}

test "a listing agrees with a plain count of each entry, and is complete exactly when it has them all" (
  steps: List<Step>,
  cell_count: Between<4, 40>,
  seed: u8,
) {
  pool = records(0, 12)
  var counts = List.filled(pool.size, 0)
  for step in steps {
    counts[step.position_in(pool)] += if step.is_removal { -1 } else { 1 }
  }

  var expected = Difference {}
  for number, count in counts {
    if count > 0 {
      expected.ours.push(Entry { ..record(number), copies: count })
    }

    if count < 0 {
      expected.theirs.push(Entry { ..record(number), copies: -count })
    }
  }

  match table_after(record_format(seed), cell_count, pool, steps).list() {
    :complete(found) => expect in_order(found) == expected
    :incomplete(found) => {
      expect in_order(found) != expected
      expect found.ours.all(listed => expected.ours.has(listed))
      expect found.theirs.all(listed => expected.theirs.has(listed))
    }
  }
}
