// The sync that README.md shows for callers to copy, and that the demo runs. Change it here, and
// copy it there. test/readme.sh checks that the two are the same.

import iblt {
  Difference, Estimator, Extension, Format, KeyDifference, OtherContents, Table, TooDifferent,
}

pub data Kept { table: Table, estimator: Estimator }

// What we ask for when their copy is too small. The numbers are of cells.
pub type Retry = extension(Int, Int) | whole_table(Int)

// They answered with a whole table that has another number of cells.
pub data WrongSize { asked_for: Int, sent: Int }

// This size has many divisors, so there's always a copy that's about as small as a sync needs.
pub fn Kept.new(format: Format) -> Kept {
  Kept { table: Table.new(format, 221_760), estimator: Estimator.new(format.seed) }
}

pub fn Kept.add(edit self, key: [u8], value: [u8]) {
  @table.add(key, value)
  @estimator.add(key, value)
}

// Call this just once for a record that's deleted or replaced, with the value that it had.
pub fn Kept.remove(edit self, key: [u8], value: [u8]) {
  @table.remove(key, value)
  @estimator.remove(key, value)
}

// A whole sync, with both devices in one program. Only bytes and retries pass between them.
pub fn find_difference(ours: Kept, theirs: Kept) -> Difference? {
  reply = theirs.copy_for(ours.estimator.to_bytes()).to_bytes()
  ours.list_against(reply, complete_entries, retry => theirs.answer(retry))
}

// 1. We send our estimator, and they reply with a copy that should be large enough. If the estimate
// is too high for any copy, the whole table may still do.
pub fn Kept.copy_for(self, request: [u8]) -> Table {
  (other, whole) = (Estimator.from_bytes(request), @table.cell_count)
  suggested = @estimator.suggest_cells(other, whole) catch TooDifferent(_) { whole }
  @table.shrunk_to(@table.size_for(suggested) else whole)
}

// Returns none only if the whole kept tables were tried, and their listing is incomplete. `list` is
// `complete_entries` or `complete_keys`, and `ask` sends a retry and returns the answer.
pub fn Kept.list_against<Found: Owned, E>(
  self,
  reply: [u8],
  list: fn(Table) -> Found?,
  ask: fn(Retry) -> List<u8> fails E,
) -> Found? {
  var received = Table.from_bytes(reply)
  loop {
    decreases @table.cell_count - received.cell_count

    // 2. We subtract their copy from our own of that size, which is never larger than we keep.
    found = list(@table.shrunk_to(received.cell_count).minus(received))
    if found is not none { return found }

    // 3. That was too small, so we ask for an extension, and join it to what they sent.
    next = try @table.size_after(received.cell_count)
    more = ask(:extension(received.cell_count, next))
    received = received.joined(Extension.from_bytes(more)) catch OtherContents(_) {
      // 4. Their records have changed since, so we ask for a whole table. If we took one of any
      // size, they could keep us here for ever.
      table = Table.from_bytes(ask(:whole_table(next)))
      if table.cell_count != next { fail WrongSize { asked_for: next, sent: table.cell_count } }
      table
    }
  }
}

pub fn Kept.answer(self, retry: Retry) -> List<u8> {
  match retry {
    :extension(from, to) => @table.extension(from, to).to_bytes()
    :whole_table(size) => @table.shrunk_to(size).to_bytes()
  }
}

pub fn complete_entries(difference: Table) -> Difference? {
  if difference.list() is :complete(entries) { entries } else { none }
}

pub fn complete_keys(difference: Table) -> KeyDifference? {
  if difference.list_by_key() is :complete(keys) { keys } else { none }
}
