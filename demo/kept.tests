import iblt { Entry }
import /tests/helpers { Between, estimator_of, in_order, record, record_format, records, table_of }

fn kept_of(entries: [Entry]) -> Kept {
  var kept = Kept.new(record_format(1))
  for entry in entries { kept.add(entry.key, entry.value) }
  kept
}

fn kept_in(cell_count: Int, seed: Int, entries: [Entry]) -> Kept {
  Kept {
    table: table_of(record_format(seed), cell_count, entries),
    estimator: estimator_of(seed, entries),
  }
}

test "a sync lists what differs" {
  found = find_difference(kept_of(records(0, 1000)), kept_of(records(5, 1010)))
  expect found.map(in_order) == Difference { ours: records(0, 5), theirs: records(1000, 1010) }
}

test "removing a record takes it out of both the table and the estimator" {
  var kept = kept_in(48, 1, records(0, 10))
  for gone in records(5, 10) { kept.remove(gone.key, gone.value) }
  expect kept == kept_in(48, 1, records(0, 5))
}

test "a copy that's too small is extended, or replaced if their records have changed" {
  (ours, theirs) = (kept_of(records(0, 100)), kept_of(records(50, 150)))
  (first, expected) = each(
    (records(50, 150), [Retry.extension(48, 96), :extension(96, 192)].list()),
    (records(50, 149), [Retry.extension(48, 96), :whole_table(96), :extension(96, 192)].list()),
  )

  var asked = List<Retry>()
  found = ours.list_against(
    table_of(record_format(1), 48, first).to_bytes(),
    complete_entries,
    retry => {
      asked.push(retry)
      theirs.answer(retry)
    },
  )

  expect found.map(in_order) == Difference { ours: records(0, 50), theirs: records(100, 150) }
  expect asked == expected
}

test "a difference that's too large for a suggestion is listed from the whole kept tables" {
  set_time_limit(120s)
  ours = kept_of(records(0, 1_000_000))
  expect find_difference(ours, kept_of(records(75_000, 1_075_000))).map(in_order)
    == Difference { ours: records(0, 75_000), theirs: records(1_000_000, 1_075_000) }
  expect find_difference(ours, kept_of(records(100_000, 1_100_000))) is none
}

test "many copies of one entry are listed, though the estimate is the square of their number" {
  ours = kept_of(records(0, 100) + List.filled(380, record(7)))
  expect find_difference(ours, kept_of(records(0, 100)))
    == Difference { ours: [Entry { ..record(7), copies: 380 }] }
}

test "kept tables that are smaller than any suggestion still sync" {
  expect find_difference(kept_in(24, 1, records(0, 100)), kept_in(24, 1, records(1, 101)))
    == Difference { ours: records(0, 1), theirs: records(100, 101) }
}

test "a sync lists whatever the whole kept tables can, and gives up only if they can't" (
  seed: u16,
  only_ours: Between<0, 200>,
  only_theirs: Between<0, 200>,
  extra_copies: Between<0, 200>,
) {
  cell_count = each(4, 24, 48, 97, 240, 480)
  copies = List.filled(extra_copies, record(0))
  ours = kept_in(cell_count, seed, records(0, 10 + only_ours) + copies)
  theirs = kept_in(cell_count, seed, records(0, 10) + records(1000, 1000 + only_theirs))
  found = find_difference(ours, theirs)
  match ours.table.minus(theirs.table).list() {
    :complete(difference) => expect found.map(in_order) == in_order(difference)
    :incomplete(_) => expect found is none
  }

  reply = theirs.copy_for(ours.estimator.to_bytes()).to_bytes()
  by_key = ours.list_against(reply, complete_keys, retry => theirs.answer(retry))
  match ours.table.minus(theirs.table).list_by_key() {
    :complete(keys) => expect by_key == keys
    :incomplete(_) => expect by_key is none
  }
}

test "a sync fails if a retry is answered with the first copy again, and asks for no more" {
  (theirs, changed) = (kept_of(records(500, 1500)), kept_of(records(500, 1501)))
  first = theirs.table.shrunk_to(48).to_bytes()
  var asked = List<Retry>()
  expect kept_of(records(0, 1000)).list_against(first, complete_entries, retry => {
    asked.push(retry)
    expect asked.size <= 2
    if retry is :extension(_, _) { changed.answer(retry) } else { first }
  }) fails WrongSize { asked_for: 96, sent: 48 }

  expect asked == [:extension(48, 96), :whole_table(96)]
}

test "a sync goes on if that retry is answered with the size that was asked for" {
  (theirs, changed) = (kept_of(records(500, 1500)), kept_of(records(500, 1501)))
  found = kept_of(records(0, 1000))
    .list_against(theirs.table.shrunk_to(48).to_bytes(), complete_entries, retry => {
      if retry is :extension(48, 96) { changed.answer(retry) } else { theirs.answer(retry) }
    })

  expect found.map(in_order) == Difference { ours: records(0, 500), theirs: records(1000, 1500) }
}

test "a sync takes an extension to another size, if our kept table can shrink to it" {
  theirs = kept_of(records(500, 1500))
  var asked = List<Retry>()
  found = kept_of(records(0, 1000))
    .list_against(theirs.answer(:whole_table(48)), complete_entries, retry => {
      asked.push(retry)
      theirs.answer(:extension(48, 2880))
    })

  expect found.map(in_order) == Difference { ours: records(0, 500), theirs: records(1000, 1500) }
  expect asked == [:extension(48, 96)]
}

test "a sync fails if our kept table can't shrink to an extension's size, and asks for no more" {
  theirs = kept_in(384, 1, records(500, 1500))
  var asked = List<Retry>()
  expect kept_of(records(0, 1000))
    .list_against(theirs.answer(:whole_table(48)), complete_entries, retry => {
      asked.push(retry)
      theirs.answer(:extension(48, 384))
    }) fails iblt.CantShrink { cell_count: 221_760, requested: 384 }

  expect asked == [:extension(48, 96)]
}

// A table of as many cells in our format would take 2 TB.
test "a table of another format or size is refused, and none of ours is made to match it" {
  narrow = Format { max_key_size: 0, value_size: 0, seed: 1 }
  wide = Format { max_key_size: 16, value_size: 1 << 24, seed: 1 }
  ours = Kept { table: Table.new(wide, 4), estimator: Estimator.new(1) }
  (large, small) = (Table.new(narrow, 100_000).to_bytes(), Table.new(narrow, 4).to_bytes())
  expect ours.list_against(large, complete_keys, _ => []) fails iblt.CantShrink { .. }
  expect ours.list_against(small, complete_keys, _ => []) fails :entry_size
}

// Both devices keep this many cells when the peer is scripted.
const scripted_cells = 192

// They can shrink to all but the last two of these.
const other_sizes = [4, 8, 12, 16, 24, 32, 48, 64, 96, scripted_cells, 97, 2 * scripted_cells]

// How the peer answers one retry. Its records may have changed, and it may send another size.
type Move { has_changed: Bool = false, other_size: OtherSize? = none }
type OtherSize = Int where 0 <= it < other_sizes.size

fn Move.table_size(self, asked_for: Int) -> Int {
  @other_size.map(at => other_sizes[at]) else asked_for
}

// An extension of another size is sent only if the peer has one.
fn Move.extension_size(self, from: Int, to: Int) -> Int {
  size = @table_size(to)
  if size > from and size % from == 0 and scripted_cells % size == 0 { size } else { to }
}

test "whatever a peer sends, each round tries more cells, and only a wrong size fails" (
  only_ours: Between<0, 200>,
  moves: List<Move>,
) {
  ours = kept_in(scripted_cells, 1, records(0, only_ours))
  var their_records = List<Entry>(), asks = 0, tried = 0, sent = 4, was_wrong = false
  found = ours.list_against(kept_in(sent, 1, []).table.to_bytes(), complete_entries, retry => {
    expect not was_wrong
    move = moves.get(asks) else Move {}
    asks += 1
    if move.has_changed { their_records.push(record(1000 + asks)) }
    match retry {
      :extension(from, to) => {
        expect from > tried
        (tried, sent) = (from, move.extension_size(from, to))
        kept_in(scripted_cells, 1, their_records).answer(:extension(from, sent))
      }
      :whole_table(size) => {
        sent = move.table_size(size)
        was_wrong = sent != size
        kept_in(sent, 1, their_records).table.to_bytes()
      }
    }
  }) catch _ {
    expect was_wrong
    return
  }

  expect not was_wrong
  expect found is not none or sent == scripted_cells
}
