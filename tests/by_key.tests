import codec
import iblt {
  CellCount, ChangedKey, Difference, Entry, Format, KeyDifference, KeyListing, PartialKeyDifference,
  RepeatedKey, Table,
}
import random
import ./helpers { Between, estimator_of, record, record_format, records, table_of }
import ./tampering { with_cells_exchanged }

fn key(number: Int) -> List<u8> { record(number).key }
fn value(number: Int) -> List<u8> { record(number).value }

fn entry(key_number: Int, value_number: Int, copies: Int = 1) -> Entry {
  Entry { key: key(key_number), value: value(value_number), copies }
}

fn changed(key_number: Int, ours: Int, theirs: Int) -> ChangedKey {
  ChangedKey { key: key(key_number), ours: value(ours), theirs: value(theirs) }
}

fn holding(entries: [Entry]) -> Table { table_of(record_format(1), 240, entries) }

fn before_edits() -> Table { holding(records(0, 100)) }

// Two records were deleted, two were added, and two were changed.
fn after_edits() -> Table {
  holding(records(2, 7) + records(8, 50) + records(51, 102) + [entry(50, 1050), entry(7, 1007)])
}

test "each key is only ours, only theirs or changed, in a table or a copy of it" {
  cell_count = each(240, 48)
  difference = before_edits().shrunk_to(cell_count).minus(after_edits().shrunk_to(cell_count))
  expect difference.list_by_key() == :complete(KeyDifference {
    only_ours: records(0, 2),
    only_theirs: records(100, 102),
    changed: [changed(7, 7, 1007), changed(50, 50, 1050)],
  })

  expect difference.list() is :complete(found) and found.ours.size == 4 and found.theirs.size == 4
}

test "subtracting the other way round swaps ours and theirs" {
  expect after_edits().minus(before_edits()).list_by_key() == :complete(KeyDifference {
    only_ours: records(100, 102),
    only_theirs: records(0, 2),
    changed: [changed(7, 1007, 7), changed(50, 1050, 50)],
  })
}

expect before_edits().minus(before_edits()).list_by_key() == :complete(KeyDifference {})

fn hex_entry(hex: Str, value_number: Int) -> Entry {
  Entry { key: codec.from_hex(hex) else panic("that isn't hex"), value: value(value_number) }
}

test "keys are in order of their unsigned bytes, and one that's longer is another key" {
  common = ["ff", "62", "6162", "6100", "61", ""]
  ours = holding(common.map(hex => hex_entry(hex, 1)) + [hex_entry("63", 1)])
  theirs = holding(common.map(hex => hex_entry(hex, 2)) + [hex_entry("6300", 2)])
  expect ours.minus(theirs).list_by_key() == :complete(KeyDifference {
    only_ours: [hex_entry("63", 1)],
    only_theirs: [hex_entry("6300", 2)],
    changed: ["", "61", "6100", "6162", "62", "ff"].map(hex => ChangedKey {
      key: hex_entry(hex, 1).key,
      ours: value(1),
      theirs: value(2),
    }),
  })
}

test "a key with several values or copies on one side is repeated, and isn't paired" {
  ours = holding([entry(1, 11), entry(1, 10)] + records(2, 4) + records(2, 5))
  theirs = holding([entry(1, 12), entry(3, 30), entry(4, 40)])
  expect ours.minus(theirs).list_by_key() == :complete(KeyDifference {
    changed: [changed(4, 4, 40)],
    repeated: [
      RepeatedKey { key: key(1), ours: [entry(1, 10), entry(1, 11)], theirs: [entry(1, 12)] },
      RepeatedKey { key: key(2), ours: [entry(2, 2, copies: 2)] },
      RepeatedKey { key: key(3), ours: [entry(3, 3, copies: 2)], theirs: [entry(3, 30)] },
    ],
  })
}

test "a key that's held twice isn't repeated if one of its values cancels" {
  expect holding([entry(1, 10), entry(1, 11)]).minus(holding([entry(1, 10)])).list_by_key()
    == :complete(KeyDifference { only_ours: [entry(1, 11)] })
}

// README.md warns of this, since a caller would restore the record.
test "a record that both devices delete, and that we remove twice, is listed as only theirs" {
  var ours = holding(records(0, 100)), our_estimator = estimator_of(1, records(0, 100))
  var theirs = copy ours, their_estimator = copy our_estimator
  theirs.remove(key(7), value(7))
  their_estimator.remove(key(7), value(7))
  for _ in 0..2 {
    ours.remove(key(7), value(7))
    our_estimator.remove(key(7), value(7))
  }

  expect ours.minus(theirs).list_by_key() == :complete(KeyDifference { only_theirs: [entry(7, 7)] })
  expect our_estimator.estimate(their_estimator) == 1

  ours.add(key(7), value(7))
  expect ours.minus(theirs).is_empty()
}

test "a plain set of keys is listed by key" {
  format = Format { ..record_format(1), value_size: 0 }
  keys = List.filled_by(4, number => Entry { key: key(number), value: [] })
  expect table_of(format, 240, keys[1..3]).minus(table_of(format, 240, keys[2..4])).list_by_key()
    == :complete(KeyDifference { only_ours: [keys[1]], only_theirs: [keys[3]] })
}

expect table_of(record_format(1), 40, records(0, 5000)).list_by_key()
  == :incomplete(PartialKeyDifference {})

// Every key here was edited, so it would be false to call any of them only ours or only theirs.
test "an incomplete listing leaves a key unpaired if just one of its values was recovered" {
  format = record_format(each(0..20))
  (ours, theirs) = (records(0, 100), List.filled_by(100, number => entry(number, number + 1000)))
  difference = table_of(format, 220, ours).minus(table_of(format, 220, theirs))
  :incomplete(found) = difference.list() else panic("the table should be overloaded")

  var expected = PartialKeyDifference {}
  for number in 0..100 {
    match (found.ours.has(ours[number]), found.theirs.has(theirs[number])) {
      (true, true) => expected.changed.push(changed(number, number, number + 1000))
      (true, false) => expected.unpaired.ours.push(ours[number])
      (false, true) => expected.unpaired.theirs.push(theirs[number])
      (false, false) => {}
    }
  }

  expect not expected.unpaired.ours.is_empty() and not expected.unpaired.theirs.is_empty()
  expect difference.list_by_key() == :incomplete(expected)
}

// The rest compare listings by key with a plain model, which looks each key up and has its own
// sort.

fn comes_before(a: [u8], b: [u8]) -> Bool {
  for at in 0..min(a.size, b.size) {
    if a[at] != b[at] { return Int(a[at]) < Int(b[at]) }
  }

  a.size < b.size
}

// Returns each of these once, in order.
fn ordered(items: [List<u8>]) -> List<List<u8>> {
  var done = List<List<u8>>()
  for item in items {
    if not done.has(item) {
      done.insert(done.count(other => comes_before(other, item)), item)
    }
  }

  done
}

fn entries_of(side: [Entry], key: [u8]) -> List<Entry> {
  found = side.filter(entry => entry.key == key)
  ordered(found.map(entry => entry.value))
    .flat_map(value => found.filter(entry => entry.value == value))
}

fn plain_by_key(listed: Difference) -> KeyDifference {
  var keys = KeyDifference {}
  for key in ordered((listed.ours + listed.theirs).map(entry => entry.key)) {
    (ours, theirs) = (entries_of(listed.ours, key), entries_of(listed.theirs, key))
    match (ours.sum(entry => entry.copies), theirs.sum(entry => entry.copies)) {
      (1, 0) => keys.only_ours.push(ours[0])
      (0, 1) => keys.only_theirs.push(theirs[0])
      (1, 1) => keys.changed.push(ChangedKey { key, ours: ours[0].value, theirs: theirs[0].value })
      else => keys.repeated.push(RepeatedKey { key, ours, theirs })
    }
  }

  keys
}

// An unpaired key is taken as one side's only, so that both kinds of listing are checked alike.
fn keys_in(listing: KeyListing) -> KeyDifference {
  match listing {
    :complete(keys) => keys
    :incomplete(PartialKeyDifference { unpaired, changed, repeated }) => KeyDifference {
      only_ours: unpaired.ours,
      only_theirs: unpaired.theirs,
      changed,
      repeated,
    }
  }
}

fn swapped(keys: KeyDifference) -> KeyDifference {
  KeyDifference {
    only_ours: keys.only_theirs,
    only_theirs: keys.only_ours,
    changed: keys.changed.map(was => ChangedKey { ..was, ours: was.theirs, theirs: was.ours }),
    repeated: keys.repeated.map(was => RepeatedKey { ..was, ours: was.theirs, theirs: was.ours }),
  }
}

// Lists the difference by key, and checks that against the model and the rules that must hold.
fn checked_by_key(ours: Table, theirs: Table) -> KeyListing {
  listing = ours.minus(theirs).list_by_key()
  keys = keys_in(listing)
  match ours.minus(theirs).list() {
    :complete(listed) => expect listing == :complete(plain_by_key(listed))
    :incomplete(listed) => expect listing is :incomplete(_) and keys == plain_by_key(listed)
  }

  reported = (keys.only_ours + keys.only_theirs).map(entry => entry.key)
    + keys.changed.map(changed => changed.key)
    + keys.repeated.map(repeated => repeated.key)
  expect Set.of(reported).size == reported.size

  other_way = theirs.minus(ours).list_by_key()
  expect (other_way is :complete(_)) == (listing is :complete(_))
  expect keys_in(other_way) == swapped(keys)
  listing
}

// There are only a few bytes to choose from, so that keys often meet or begin with one another.
fn some_bytes(edit rng: random.Rng, size: Size) -> List<u8> {
  List.filled_by(size, _ => [u8(0), 0x7f, 0x80, 0xff][rng.below(4)])
}

fn random_table(edit rng: random.Rng, entry_count: Size, cell_count: CellCount) -> Table {
  var table = Table.new(Format { max_key_size: 4, value_size: 2, seed: 1 }, cell_count)
  for _ in 0..entry_count {
    key_size = rng.below(5)
    (key, value) = (some_bytes(edit rng, key_size), some_bytes(edit rng, 2))
    table.add(key, value)
  }

  table
}

test "a listing by key agrees with the model, either way round" (
  our_count: Between<0, 100>,
  their_count: Between<0, 100>,
  cell_count: Between<4, 300>,
  seed: u64,
) {
  var rng = random.new(seed)
  ours = random_table(edit rng, our_count, cell_count)
  _ = checked_by_key(ours, random_table(edit rng, their_count, cell_count))
}

test "so does that of a table that's about as full as it can be" {
  var rng = random.new(1)
  listings = List.filled_by(40, _ => {
    ours = random_table(edit rng, 100, 220)
    checked_by_key(ours, random_table(edit rng, 100, 220))
  })

  // The tables include ones that peel all the way, and ones that get stuck partway.
  for is_complete in [true, false] {
    expect listings.any(listing => {
      keys = keys_in(listing)
      (listing is :complete(_)) == is_complete
        and not keys.only_ours.is_empty()
        and not keys.only_theirs.is_empty()
        and not keys.changed.is_empty()
        and not keys.repeated.is_empty()
    })
  }
}

test "so does that of a forged table, in which two cells of one quarter have changed places" (
  entry_count: Between<0, 100>,
  seed: u64,
) {
  var rng = random.new(seed)
  honest = random_table(edit rng, entry_count, 160)
  (first, second) = (rng.below(40), rng.below(40))
  _ = checked_by_key(random_table(edit rng, 20, 160), with_cells_exchanged(honest, first, second))
}
