// Lists a table by peeling it. A cell that holds a single entry gives that entry away, and taking
// it out of its other cells may leave more such cells.

part of iblt

// `copies` is how many more of the entry its side has than the other side. That's 1 unless the same
// key and value were added more than once.
pub data Entry { key: List<u8>, value: List<u8>, copies: Int = 1 }

// The entries that only one side has, in no particular order. Ours were added, and theirs were
// removed or subtracted. A key whose value differs is in both lists, with each side's value.
pub data Difference { ours: List<Entry> = [], theirs: List<Entry> = [] }

// An incomplete listing has the entries that could be recovered, but others are missing. A key
// that's on one side of it may also be on the other, among those that are missing.
pub type Listing = complete(Difference) | incomplete(Difference)

// Lists the table's entries, and leaves it as it is. If that's incomplete, there are too many of
// them for its cells, so remove some, or try a larger table or an extension.
pub fn Table.list(self) -> Listing {
  claim terminates

  // A listing is complete exactly when taking its entries out would empty every cell.
  claim match result {
    :complete(listed) => @consists_of(listed) and @could_hold(listed)
    :incomplete(listed) => not @consists_of(listed) and @could_hold(listed)
  }

  // It never stops early, since nothing can be peeled from the table that's left. And each entry
  // accounts for one of its cells in full, checksum and all, which a made-up one is unlikely to do.
  claim match result {
    :complete(listed) | :incomplete(listed) => any left: Table {
      left.is_rest_of(self, listed) and left.is_stuck() and left.has_empty_cell_for_each(listed)
    }
  }

  // No entry is listed twice, or on both sides.
  claim match result {
    :complete(listed) | :incomplete(listed) => listed.has_no_repeats()
  }

  var rest = self, found = Difference {}
  var is_peeled = List.filled(@cell_count, false)
  var pending = List.filled_by(@cell_count, cell => cell)
  while pending.pop() is some(cell) {
    invariant rest.is_rest_of(self, found) and @could_hold(found) and found.has_no_repeats()
    invariant rest.marks_empty_cells(is_peeled) and @marks_a_cell_of_each(is_peeled, found)
    invariant every at in 0..@cell_count {
      pending.has(at) or @format.is_settled(rest.cell(at), at, is_peeled)
    }

    decreases (is_peeled.count(peeled => not peeled), pending.size)

    entry = rest.sole_entry(cell) else continue
    cells = hashing.cells_of(hashing.hash_entry(@format.seed, entry.key, entry.value), @cell_count)

    // A peeled cell has no entries left, so only a damaged or forged table has one that belongs
    // there. Such an entry could be passed back and forth between its cells forever.
    if not cells.has(cell) or cells.any(other => is_peeled[other]) { continue }

    prove every listed in found.ours + found.theirs {
      listed.key != entry.key or listed.value != entry.value
    }

    spec before = rest
    proof settled_cells_stay_settled(rest, is_peeled, cell)
    is_peeled[cell] = true
    rest.add_copies(entry.key, entry.value, -entry.copies)
    proof peeling_clears_the_cell(before, rest, cell, entry)
    proof other_cells_are_unchanged(before, rest, entry)
    pending.extend(cells)
    if entry.copies > 0 {
      found.ours.push(entry)
    } else {
      found.theirs.push(Entry { ..entry, copies: -entry.copies })
    }
  }

  prove rest.is_stuck()
  if rest.is_empty() { :complete(found) } else { :incomplete(found) }
}

// Returns the entry in a cell that holds nothing but copies of one entry. Their number is negative
// if the entry is theirs.
fn Table.sole_entry(self, cell: Size) -> Entry? {
  require cell < @cell_count
  claim if result is some(entry) { @format.is_just(@cell(cell), entry) }
  claim every entry: Entry {
    if @format.is_just(@cell(cell), entry) { result == entry }
  }

  width = @format.words_per_cell()
  totals = @words[cell * width..(cell + 1) * width]
  count = totals[packing.count_word]
  if count == 0 { return none }

  inverse = residue.invert(count)
  words = totals.map(total => residue.multiply(total, inverse))
  proof dividing_gives_one_copy(@format, totals, inverse, words)
  (key, value) = try packing.unpack(words, @format.value_size)
  if not @format.fits(key, value) { return none }

  // A mixture of entries can look like one, but its checksum won't match.
  hash = hashing.hash_entry(@format.seed, key, value)

  // If the cell does hold just one entry, it's this one, and so it passes the test below.
  prove every entry: Entry {
    if @format.is_just(@cell(cell), entry) {
      entry == Entry { key, value, copies: residue.signed(count) }
        and packing.is_packing_of(words, key, value, hash)
    }
  }

  for at, word in words {
    if word != packing.word_at(at, key, value, hash) { return none }
  }

  prove every at, total in totals { total == reduced(residue.signed(count) * words[at]) } by {
    residue.multiplying_undoes_dividing(total, residue.signed(count), inverse)
  }

  Entry { key, value, copies: residue.signed(count) }
}

// The terms of the claims above. Those that are public are for importers' proofs (see iblt.stet).

// Whether every word of every cell is just what these entries would make it.
pub spec fn Table.consists_of(self, difference: Difference) -> Bool {
  every at, word in @words { word == reduced(@share_of(difference, at)) }
}

// Whether these entries all fit the format, and each has at least one copy.
pub spec fn Table.could_hold(self, difference: Difference) -> Bool {
  every entry in difference.ours + difference.theirs {
    entry.copies >= 1 and @format.fits(entry.key, entry.value)
  }
}

// What these entries add to the word at this position. Theirs count as negative.
spec fn Table.share_of(self, difference: Difference, at: Int) -> Int {
  @share_of_side(difference.ours, at) - @share_of_side(difference.theirs, at)
}

spec fn Table.share_of_side(self, entries: [Entry], at: Int) -> Int {
  entries.sum(entry => entry.copies * share(@format, @cell_count, entry.key, entry.value, at))
}

spec fn Table.cell(self, cell: Int) -> [Residue] {
  width = @format.words_per_cell()
  if 0 <= cell < @cell_count { @words[cell * width..(cell + 1) * width] } else { [] }
}

// Whether a cell with these totals holds this entry and nothing else. As in `sole_entry`, the
// number of copies is negative if the entry is theirs.
spec fn Format.is_just(self, totals: [Residue], entry: Entry) -> Bool {
  @fits(entry.key, entry.value)
    and 1 <= entry.copies.abs() <= residue.modulus / 2
    and totals.size == @words_per_cell()
    and every at, total in totals {
      total == reduced(entry.copies * packing.word_at(at, entry.key, entry.value, @hash_of(entry)))
    }
}

spec fn Format.hash_of(self, entry: Entry) -> u64 {
  hashing.hash_entry(@seed, entry.key, entry.value)
}

// The four cells that an entry goes in, in a table of this size.
spec fn Format.cells_of(self, entry: Entry, cell_count: CellCount) -> [Int; 4] {
  hashing.cells_of(@hash_of(entry), cell_count)
}

spec fn Table.cells_of(self, entry: Entry) -> [Int; 4] { @format.cells_of(entry, @cell_count) }

// Whether this table is what's left of `whole` when these entries are taken out.
pub spec fn Table.is_rest_of(self, whole: Table, taken: Difference) -> Bool {
  @is_like(whole)
    and every at, word in @words { word == reduced(whole.words[at] - whole.share_of(taken, at)) }
}

// Whether no entry is alone in one of its cells. It doesn't count if another of its cells is empty,
// since then it can't really be in the table.
pub spec fn Table.is_stuck(self) -> Bool {
  every cell in 0..@cell_count {
    every entry: Entry {
      cells = @cells_of(entry)
      if cells.has(cell) and @format.is_just(@cell(cell), entry) {
        cells.any(other => @is_clear(other))
      }
    }
  }
}

// Whether each of these entries has a cell that's empty in this table.
pub spec fn Table.has_empty_cell_for_each(self, difference: Difference) -> Bool {
  every entry in difference.ours + difference.theirs {
    @cells_of(entry).any(cell => @is_clear(cell))
  }
}

// Whether no entry is here twice, on one side or on both.
pub spec fn Difference.has_no_repeats(self) -> Bool {
  (@ours + @theirs).all_distinct(entry => (entry.key, entry.value))
}

spec fn Table.is_clear(self, cell: Int) -> Bool {
  every total in @cell(cell) { total == 0 }
}
