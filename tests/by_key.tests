import codec
import iblt {
  ChangedKey, Difference, Entry, Format, KeyDifference, PartialKeyDifference, RepeatedKey, Table,
}
import ./helpers { estimator_of, record, record_format, records, table_of }

fn key(number: Int) -> List<u8> { record(number).key }
fn value(number: Int) -> List<u8> { record(number).value }

fn entry(key_number: Int, value_number: Int, copies: Int = 1) -> Entry {
  Entry { key: key(key_number), value: value(value_number), copies }
}

fn changed(key_number: Int, ours: Int, theirs: Int) -> ChangedKey {
  ChangedKey { key: key(key_number), ours: value(ours), theirs: value(theirs) }
}

fn holding(entries: [Entry]) -> Table { table_of(record_format(1), 240, entries) }

fn before_edits() -> Table { holding(records(0, 100)) }

// Two records were deleted, two were added, and two were changed.
fn after_edits() -> Table {
  holding(records(2, 7) + records(8, 50) + records(51, 102) + [entry(50, 1050), entry(7, 1007)])
}

test "each key is only ours, only theirs or changed, in a table or a copy of it" {
  cell_count = each(240, 48)
  difference = before_edits().shrunk_to(cell_count).minus(after_edits().shrunk_to(cell_count))
  expect difference.list_by_key() == :complete(KeyDifference {
    only_ours: records(0, 2),
    only_theirs: records(100, 102),
    changed: [changed(7, 7, 1007), changed(50, 50, 1050)],
  })

  expect difference.list() is :complete(found) and found.ours.size == 4 and found.theirs.size == 4
}

test "subtracting the other way round swaps ours and theirs" {
  expect after_edits().minus(before_edits()).list_by_key() == :complete(KeyDifference {
    only_ours: records(100, 102),
    only_theirs: records(0, 2),
    changed: [changed(7, 1007, 7), changed(50, 1050, 50)],
  })
}

expect before_edits().minus(before_edits()).list_by_key() == :complete(KeyDifference {})

fn hex_entry(hex: Str, value_number: Int) -> Entry {
  Entry { key: codec.from_hex(hex) else panic("that isn't hex"), value: value(value_number) }
}

test "keys are in order of their unsigned bytes, and one that's longer is another key" {
  common = ["ff", "62", "6162", "6100", "61", ""]
  ours = holding(common.map(hex => hex_entry(hex, 1)) + [hex_entry("63", 1)])
  theirs = holding(common.map(hex => hex_entry(hex, 2)) + [hex_entry("6300", 2)])
  expect ours.minus(theirs).list_by_key() == :complete(KeyDifference {
    only_ours: [hex_entry("63", 1)],
    only_theirs: [hex_entry("6300", 2)],
    changed: ["", "61", "6100", "6162", "62", "ff"].map(hex => ChangedKey {
      key: hex_entry(hex, 1).key,
      ours: value(1),
      theirs: value(2),
    }),
  })
}

test "a key with several values or copies on one side is repeated, and isn't paired" {
  ours = holding([entry(1, 11), entry(1, 10)] + records(2, 4) + records(2, 5))
  theirs = holding([entry(1, 12), entry(3, 30), entry(4, 40)])
  expect ours.minus(theirs).list_by_key() == :complete(KeyDifference {
    changed: [changed(4, 4, 40)],
    repeated: [
      RepeatedKey { key: key(1), ours: [entry(1, 10), entry(1, 11)], theirs: [entry(1, 12)] },
      RepeatedKey { key: key(2), ours: [entry(2, 2, copies: 2)] },
      RepeatedKey { key: key(3), ours: [entry(3, 3, copies: 2)], theirs: [entry(3, 30)] },
    ],
  })
}

test "a key that's held twice isn't repeated if one of its values cancels" {
  expect holding([entry(1, 10), entry(1, 11)]).minus(holding([entry(1, 10)])).list_by_key()
    == :complete(KeyDifference { only_ours: [entry(1, 11)] })
}

// README.md warns of this, since a caller would restore the record.
test "a record that both devices delete, and that we remove twice, is listed as only theirs" {
  var ours = holding(records(0, 100)), our_estimator = estimator_of(1, records(0, 100))
  var theirs = copy ours, their_estimator = copy our_estimator
  theirs.remove(key(7), value(7))
  their_estimator.remove(key(7), value(7))
  for _ in 0..2 {
    ours.remove(key(7), value(7))
    our_estimator.remove(key(7), value(7))
  }

  expect ours.minus(theirs).list_by_key() == :complete(KeyDifference { only_theirs: [entry(7, 7)] })
  expect our_estimator.estimate(their_estimator) == 1

  ours.add(key(7), value(7))
  expect ours.minus(theirs).is_empty()
}

test "a plain set of keys is listed by key" {
  format = Format { ..record_format(1), value_size: 0 }
  keys = List.filled_by(4, number => Entry { key: key(number), value: [] })
  expect table_of(format, 240, keys[1..3]).minus(table_of(format, 240, keys[2..4])).list_by_key()
    == :complete(KeyDifference { only_ours: [keys[1]], only_theirs: [keys[3]] })
}

expect table_of(record_format(1), 40, records(0, 5000)).list_by_key()
  == :incomplete(PartialKeyDifference {})

// Every key here was edited, so it would be false to call any of them only ours or only theirs.
test "an incomplete listing leaves a key unpaired if just one of its values was recovered" {
  format = record_format(each(0..20))
  (ours, theirs) = (records(0, 100), List.filled_by(100, number => entry(number, number + 1000)))
  difference = table_of(format, 220, ours).minus(table_of(format, 220, theirs))
  :incomplete(found) = difference.list() else panic("the table should be overloaded")

  var expected = PartialKeyDifference {}
  for number in 0..100 {
    match (found.ours.has(ours[number]), found.theirs.has(theirs[number])) {
      (true, true) => expected.changed.push(changed(number, number, number + 1000))
      (true, false) => expected.unpaired.ours.push(ours[number])
      (false, true) => expected.unpaired.theirs.push(theirs[number])
      (false, false) => {}
    }
  }

  expect not expected.unpaired.ours.is_empty() and not expected.unpaired.theirs.is_empty()
  expect difference.list_by_key() == :incomplete(expected)
}
