import iblt { CantExtend, Difference, Entry, Extension, Format, OtherContents, Table }
import ./helpers { Between, Step, in_order, record, record_format, records, table_after, table_of }

const format = record_format(1)

fn kept_with(entries: [Entry]) -> Table { table_of(format, 240, entries) }

test "a copy that's too small is extended until the listing is complete" {
  (ours, theirs) = (kept_with(records(0, 100)), kept_with(records(20, 120)))
  var received = theirs.shrunk_to(24)
  expect ours.shrunk_to(24).minus(received).list() is :incomplete(_)

  first = theirs.extension(24, 48).to_bytes()
  expect first.size <= 868
  received = received.joined(Extension.from_bytes(first))
  expect ours.shrunk_to(48).minus(received).list() is :incomplete(_)

  second = theirs.extension(48, 240).to_bytes()
  expect second.size <= 6244
  received = received.joined(Extension.from_bytes(second))
  expect received == theirs
  expect ours.minus(received).list() is :complete(found)
    and in_order(found) == Difference { ours: records(0, 20), theirs: records(100, 120) }
}

test "there's an extension only between two sizes that a table shrinks to, one a multiple of the other" {
  cell_count = each(240, 97, 30, 4)
  kept = table_of(format, cell_count, records(20, 120))
  sizes = if cell_count == 240 {
    copy [4, 8, 12, 16, 20, 24, 40, 48, 60, 80, 120, 240][..]
  } else {
    [cell_count]
  }

  numbers =
    sizes + [Int.min_value(), -24, -4, 0, 1, 6, 15, 30, 72, 194, 480, 1 << 40, Int.max_value()]
  for from in numbers {
    for to in numbers {
      if sizes.has(from) and sizes.has(to) and to > from and to % from == 0 {
        expect kept.shrunk_to(from).joined(kept.extension(from, to))
          == table_of(format, to, records(20, 120))
      } else {
        expect kept.extension(from, to) fails e and e == CantExtend { cell_count, from, to }
      }
    }
  }
}

test "an extension doesn't join if the records have changed since the copy was sent" {
  var theirs = kept_with(records(20, 120))
  received = theirs.shrunk_to(24)
  added = record(120)
  theirs.add(added.key, added.value)
  expect received.joined(theirs.extension(24, 48)) fails OtherContents {}

  theirs.remove(added.key, added.value)
  expect received.joined(theirs.extension(24, 48)) == theirs.shrunk_to(48)
}

test "an extension doesn't join to any other table, and says what differs" {
  (ours, theirs) = (kept_with(records(0, 100)), kept_with(records(20, 120)))
  extension = theirs.extension(24, 48)
  expect ours.shrunk_to(24).joined(extension) fails OtherContents {}
  expect ours.shrunk_to(24).minus(theirs.shrunk_to(24)).joined(extension) fails OtherContents {}
  expect theirs.shrunk_to(48).joined(extension) fails :cell_count
  expect table_of(record_format(2), 24, records(20, 120)).joined(extension) fails :seed

  // These cells are just as wide, and hold the same words.
  expect table_of(Format { ..format, max_key_size: 9 }, 24, records(20, 120))
    .joined(extension) fails :entry_size

  // If several things differ, it's the one that subtracting would report.
  expect Table.new(Format { max_key_size: 1, value_size: 0, seed: 2 }, 4)
    .joined(extension) fails :seed
  expect Table.new(Format { ..format, value_size: 0 }, 4).joined(extension) fails :entry_size
}

// Every cell of the smallest copy keeps its count.
test "an extension doesn't join if just one value has changed" {
  var theirs = kept_with(records(20, 120))
  received = theirs.shrunk_to(4)
  edited = record(20)
  theirs.remove(edited.key, edited.value)
  theirs.add(edited.key, "edit")
  expect received.joined(theirs.extension(4, 8)) fails OtherContents {}
}

test "the refusals say what's wrong" {
  expect kept_with(records(20, 120)).extension(24, 40) fails e
    and "{e}".starts_with("a table of 240 cells has no extension from 24 to 40, ")
  expect "{OtherContents {}}" == "the extension was made for a table with other contents"
}

test "a copy that's extended twice is the table that's made at that size" (
  steps: List<Step>,
  quarter_size: Between<1, 5>,
  more: [Between<1, 5>; 3],
  spare_key_size: u8,
  seed: u64,
) {
  pool = records(0, 40)
  wide = Format { max_key_size: 8 + Int(spare_key_size), value_size: 4, seed }
  first = 4 * quarter_size
  second = first * (1 + more[0])
  third = second * (1 + more[1])
  kept = table_after(wide, third * more[2], pool, steps)

  once = kept.shrunk_to(first).joined(kept.extension(first, second))
  expect once == table_after(wide, second, pool, steps)
  expect once.joined(kept.extension(second, third)) == table_after(wide, third, pool, steps)
}

test "an empty table's extension reads back and joins" {
  extension = Table.new(format, 8).extension(4, 8)
  received = Extension.from_bytes(extension.to_bytes())
  expect received == extension
  expect Table.new(format, 4).joined(received) == Table.new(format, 8)
}
