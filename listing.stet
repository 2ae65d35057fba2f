// Lists a table by peeling it. A cell that holds a single entry gives that entry away, and taking
// it out of its other cells may leave more such cells.

part of iblt

// `copies` is how many more of the entry its side has than the other side. That's 1 unless the same
// key and value were added more than once.
pub data Entry { key: List<u8>, value: List<u8>, copies: Int = 1 }

// The entries that only one side has, in no particular order. Ours were added, and theirs were
// removed or subtracted. A key whose value differs is in both lists, with each side's value.
pub data Difference { ours: List<Entry> = [], theirs: List<Entry> = [] }

// An incomplete listing has the entries that could be recovered, but others are missing. A key
// that's on one side of it may also be on the other, among those that are missing.
pub type Listing = complete(Difference) | incomplete(Difference)

// Lists the table's entries, and leaves it as it is. If that's incomplete, there are too many of
// them for its cells, so remove some or start again with a larger table.
pub fn Table.list(self) -> Listing {
  claim terminates

  // A listing is complete exactly when taking its entries out would empty every cell.
  claim match result {
    :complete(listed) => @consists_of(listed) and @could_hold(listed)
    :incomplete(listed) => not @consists_of(listed) and @could_hold(listed)
  }

  var rest = self, found = Difference {}
  var is_peeled = List.filled(@cell_count, false)
  var pending = List.filled_by(@cell_count, cell => cell)
  while pending.pop() is some(cell) {
    invariant rest.is_like(self) and @could_hold(found)
    invariant every at, word in rest.words { word == reduced(@words[at] - @share_of(found, at)) }

    decreases (is_peeled.count(peeled => not peeled), pending.size)

    entry = rest.sole_entry(cell) else continue
    cells = hashing.cells_of(hashing.hash_entry(@format.seed, entry.key, entry.value), @cell_count)

    // A peeled cell has no entries left, so only a damaged or forged table has one that belongs
    // there. Such an entry could be passed back and forth between its cells forever.
    if not cells.has(cell) or cells.any(other => is_peeled[other]) { continue }

    is_peeled[cell] = true
    rest.add_copies(entry.key, entry.value, -entry.copies)
    pending.extend(cells)
    if entry.copies > 0 {
      found.ours.push(entry)
    } else {
      found.theirs.push(Entry { ..entry, copies: -entry.copies })
    }
  }

  if rest.is_empty() { :complete(found) } else { :incomplete(found) }
}

// Returns the entry in a cell that holds nothing but copies of one entry. Their number is negative
// if the entry is theirs.
fn Table.sole_entry(self, cell: Size) -> Entry? {
  require cell < @cell_count
  claim if result is some(entry) { @format.is_just(@cell(cell), entry) }
  claim every entry: Entry {
    if @format.is_just(@cell(cell), entry) { result == entry }
  }

  width = @format.words_per_cell()
  totals = @words[cell * width..(cell + 1) * width]
  count = totals[packing.count_word]
  if count == 0 { return none }

  inverse = residue.invert(count)
  words = totals.map(total => residue.multiply(total, inverse))
  proof dividing_gives_one_copy(@format, totals, inverse, words)
  (key, value) = try packing.unpack(words, @format.value_size)
  if not @format.fits(key, value) { return none }

  // A mixture of entries can look like one, but its checksum won't match.
  hash = hashing.hash_entry(@format.seed, key, value)
  for at, word in words {
    if word != packing.word_at(at, key, value, hash) { return none }
  }

  prove every at, total in totals { total == reduced(residue.signed(count) * words[at]) } by {
    residue.multiplying_undoes_dividing(total, residue.signed(count), inverse)
  }

  Entry { key, value, copies: residue.signed(count) }
}

// Whether every word of every cell is just what these entries would make it.
pub spec fn Table.consists_of(self, difference: Difference) -> Bool {
  every at, word in @words { word == reduced(@share_of(difference, at)) }
}

// Whether these entries all fit the format, and each has at least one copy.
pub spec fn Table.could_hold(self, difference: Difference) -> Bool {
  every entry in difference.ours + difference.theirs {
    entry.copies >= 1 and @format.fits(entry.key, entry.value)
  }
}

spec fn Table.share_of(self, difference: Difference, at: Int) -> Int {
  @share_of_side(difference.ours, at) - @share_of_side(difference.theirs, at)
}

spec fn Table.share_of_side(self, entries: [Entry], at: Int) -> Int {
  entries.sum(entry => entry.copies * share(@format, @cell_count, entry.key, entry.value, at))
}

spec fn Table.cell(self, cell: Int) -> [Residue] {
  width = @format.words_per_cell()
  if 0 <= cell < @cell_count { @words[cell * width..(cell + 1) * width] } else { [] }
}

// Whether a cell with these totals holds this entry and nothing else. As in `sole_entry`, the
// number of copies is negative if the entry is theirs.
spec fn Format.is_just(self, totals: [Residue], entry: Entry) -> Bool {
  @fits(entry.key, entry.value)
    and 1 <= entry.copies.abs() <= residue.modulus / 2
    and totals.size == @words_per_cell()
    and every at, total in totals {
      total == reduced(entry.copies * packing.word_at(at, entry.key, entry.value, @hash_of(entry)))
    }
}

spec fn Format.hash_of(self, entry: Entry) -> u64 {
  hashing.hash_entry(@seed, entry.key, entry.value)
}
