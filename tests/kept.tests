// README.md's example of keeping one table. test/kept_example.sh checks that it's the same.

import iblt { Difference, Entry, Estimator, Extension, Format, OtherContents, Table, TooDifferent }
import ./helpers { Move, estimator_of, in_order, numbered_format, records, table_of }

type Kept { table: Table, estimator: Estimator }

fn Kept.new(format: Format) -> Kept {
  Kept { table: Table.new(format, 221_760), estimator: Estimator.new(format.seed) }
}

// Call this for each new record, and `remove` on both for each that's deleted or replaced.
fn Kept.add(edit self, key: [u8], value: [u8]) {
  @table.add(key, value)
  @estimator.add(key, value)
}

// Returns none only if the whole kept tables were tried, and their listing is incomplete.
fn find_difference(ours: Kept, theirs: Kept) -> Difference? {
  // 1. We send our estimator, and they reply with a copy that should be large enough. If the
  // estimate is too high for any copy, the whole table may still do.
  request = Estimator.from_bytes(ours.estimator.to_bytes())
  whole = theirs.table.cell_count
  suggested = theirs.estimator.suggest_cells(request, whole) catch TooDifferent(_) { whole }
  size = theirs.table.size_for(suggested) else whole
  ours.list_against(theirs.table.shrunk_to(size).to_bytes(), retry => theirs.answer(retry))
}

// What we ask for when their copy is too small. The numbers are of cells.
type Retry = extension(Int, Int) | whole_table(Int)

// They answered with a whole table that has another number of cells.
data WrongSize { asked_for: Int, sent: Int }

fn Kept.answer(self, retry: Retry) -> List<u8> {
  match retry {
    :extension(from, to) => @table.extension(from, to).to_bytes()
    :whole_table(size) => @table.shrunk_to(size).to_bytes()
  }
}

// `ask` sends a retry to the other device, and returns its answer.
fn Kept.list_against<E>(self, reply: [u8], ask: fn(Retry) -> List<u8> fails E) -> Difference? {
  var received = Table.from_bytes(reply)
  loop {
    decreases @table.cell_count - received.cell_count

    // 2. We subtract their copy from our own of that size.
    listing = @table.shrunk_to(received.cell_count).minus(received).list()
    if listing is :complete(difference) { return difference }

    // 3. That was too small, so we ask for an extension, and join it to what they sent.
    next = try @table.size_after(received.cell_count)
    more = ask(:extension(received.cell_count, next))
    received = received.joined(Extension.from_bytes(more)) catch OtherContents(_) {
      // 4. Their records have changed since, so we ask for a whole table. If we took one of any
      // size, they could keep us here for ever.
      table = Table.from_bytes(ask(:whole_table(next)))
      if table.cell_count != next { fail WrongSize { asked_for: next, sent: table.cell_count } }
      table
    }
  }
}

// The example ends here.

fn kept_of(entries: [Entry]) -> Kept {
  var kept = Kept.new(numbered_format(1))
  for entry in entries { kept.add(entry.key, entry.value) }
  kept
}

fn kept_in(cell_count: Int, seed: Int, entries: [Entry]) -> Kept {
  Kept {
    table: table_of(numbered_format(seed), cell_count, entries),
    estimator: estimator_of(seed, entries),
  }
}

test "a sync lists what differs" {
  found = find_difference(kept_of(records(0, 1000)), kept_of(records(5, 1010)))
  expect found.map(in_order) == Difference { ours: records(0, 5), theirs: records(1000, 1010) }
}

test "a copy that's too small is extended, or replaced if their records have changed" {
  (ours, theirs) = (kept_of(records(0, 100)), kept_of(records(50, 150)))
  (first, expected) = each(
    (records(50, 150), [Retry.extension(48, 96), :extension(96, 192)].list()),
    (records(50, 149), [Retry.extension(48, 96), :whole_table(96), :extension(96, 192)].list()),
  )

  var asked = List<Retry>()
  found = ours.list_against(table_of(numbered_format(1), 48, first).to_bytes(), retry => {
    asked.push(retry)
    theirs.answer(retry)
  })

  expect found.map(in_order) == Difference { ours: records(0, 50), theirs: records(100, 150) }
  expect asked == expected
}

test "a difference that's too large for a suggestion is listed from the whole kept tables" {
  set_time_limit(120s)
  ours = kept_of(records(0, 1_000_000))
  expect find_difference(ours, kept_of(records(75_000, 1_075_000))).map(in_order)
    == Difference { ours: records(0, 75_000), theirs: records(1_000_000, 1_075_000) }
  expect find_difference(ours, kept_of(records(100_000, 1_100_000))) is none
}

test "many copies of one entry are listed, though the estimate is the square of their number" {
  [seventh] = records(7, 8) else panic("there's one record")
  ours = kept_of(records(0, 100) + List.filled(380, seventh))
  expect find_difference(ours, kept_of(records(0, 100)))
    == Difference { ours: [Entry { ..seventh, copies: 380 }] }
}

test "kept tables that are smaller than any suggestion still sync" {
  expect find_difference(kept_in(24, 1, records(0, 100)), kept_in(24, 1, records(1, 101)))
    == Difference { ours: records(0, 1), theirs: records(100, 101) }
}

type Few = Int where 0 <= it <= 200

test "a sync lists whatever the whole kept tables can, and gives up only if they can't" (
  seed: u16,
  only_ours: Few,
  only_theirs: Few,
  extra_copies: Few,
) {
  cell_count = each(4, 24, 48, 97, 240, 480)
  copies = List.filled(extra_copies, records(0, 1)[0])
  ours = kept_in(cell_count, seed, records(0, 10 + only_ours) + copies)
  theirs = kept_in(cell_count, seed, records(0, 10) + records(1000, 1000 + only_theirs))
  found = find_difference(ours, theirs)
  match ours.table.minus(theirs.table).list() {
    :complete(difference) => expect found.map(in_order) == in_order(difference)
    :incomplete(_) => expect found is none
  }
}

test "a sync fails if a retry is answered with the first copy again, and asks for no more" {
  (theirs, changed) = (kept_of(records(500, 1500)), kept_of(records(500, 1501)))
  first = theirs.table.shrunk_to(48).to_bytes()
  var asked = List<Retry>()
  expect kept_of(records(0, 1000)).list_against(first, retry => {
    asked.push(retry)
    expect asked.size <= 2
    if retry is :extension(_, _) { changed.answer(retry) } else { first }
  }) fails WrongSize { asked_for: 96, sent: 48 }

  expect asked == [:extension(48, 96), :whole_table(96)]
}

test "a sync goes on if that retry is answered with the size that was asked for" {
  (theirs, changed) = (kept_of(records(500, 1500)), kept_of(records(500, 1501)))
  found = kept_of(records(0, 1000)).list_against(theirs.table.shrunk_to(48).to_bytes(), retry => {
    if retry is :extension(48, 96) { changed.answer(retry) } else { theirs.answer(retry) }
  })

  expect found.map(in_order) == Difference { ours: records(0, 500), theirs: records(1000, 1500) }
}

test "a sync takes an extension to another size, if our kept table can shrink to it" {
  theirs = kept_of(records(500, 1500))
  var asked = List<Retry>()
  found = kept_of(records(0, 1000)).list_against(theirs.answer(:whole_table(48)), retry => {
    asked.push(retry)
    theirs.answer(:extension(48, 2880))
  })

  expect found.map(in_order) == Difference { ours: records(0, 500), theirs: records(1000, 1500) }
  expect asked == [:extension(48, 96)]
}

test "a sync fails if our kept table can't shrink to an extension's size, and asks for no more" {
  theirs = kept_in(384, 1, records(500, 1500))
  var asked = List<Retry>()
  expect kept_of(records(0, 1000)).list_against(theirs.answer(:whole_table(48)), retry => {
    asked.push(retry)
    theirs.answer(:extension(48, 384))
  }) fails iblt.CantShrink { cell_count: 221_760, requested: 384 }

  expect asked == [:extension(48, 96)]
}

test "whatever a peer sends, each round tries more cells, and only a wrong size fails" (
  only_ours: Few,
  moves: List<Move>,
) {
  ours = kept_in(192, 1, records(0, only_ours))
  var theirs = kept_in(192, 1, []), asks = 0, tried = 0, sent = 4, was_wrong = false
  found = ours.list_against(theirs.answer(:whole_table(sent)), retry => {
    expect not was_wrong
    move = moves.get(asks) else Move {}
    asks += 1
    if move.has_changed { theirs.add("{asks}", "new!") }
    match retry {
      :extension(from, to) => {
        expect from > tried
        (tried, sent) = (from, move.extension_size(from, to))
        theirs.answer(:extension(from, sent))
      }
      :whole_table(size) => {
        sent = move.table_size(size)
        was_wrong = sent != size
        if was_wrong { Table.new(ours.table.format, sent).to_bytes() } else { theirs.answer(retry) }
      }
    }
  }) catch _ {
    expect was_wrong
    return
  }

  expect not was_wrong
  expect found is not none or sent == 192
}
