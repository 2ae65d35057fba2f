// The lemmas about a table's cells, for the proofs in listing.stet and proved.stet.

part of iblt

proof fn dividing_gives_one_copy(
  format: Format,
  totals: [Residue],
  inverse: Residue,
  words: [Residue],
) {
  require totals.size > 0, reduced(totals[packing.count_word] * inverse) == 1
  require words.size == totals.size,
    every at, word in words { word == reduced(totals[at] * inverse) }
  claim every entry: Entry {
    if format.is_just(totals, entry) {
      packing.is_packing_of(words, entry.key, entry.value, format.hash_of(entry))
        and if packing.unpack(words, format.value_size) returns unpacked {
          unpacked is some((key, value)) and key == entry.key and value == entry.value
        }
    }
  } by {
    hash = format.hash_of(entry)
    prove every at, word in words { word == packing.word_at(at, entry.key, entry.value, hash) } by {
      residue.dividing_undoes_multiplying(
        packing.word_at(at, entry.key, entry.value, hash),
        entry.copies,
        inverse,
      )
    }

    packing.unpacking_undoes_packing(words, entry.key, entry.value, hash)
  }
}

spec fn Table.marks_empty_cells(self, is_peeled: [Bool]) -> Bool {
  is_peeled.size == @cell_count
    and every cell, peeled in is_peeled { not peeled or @is_clear(cell) }
}

spec fn Table.marks_a_cell_of_each(self, is_peeled: [Bool], found: Difference) -> Bool {
  is_peeled.size == @cell_count
    and every entry in found.ours + found.theirs { @cells_of(entry).any(cell => is_peeled[cell]) }
}

// Whether a cell with these totals has no need to be looked at again until they change.
spec fn Format.is_settled(self, totals: [Residue], cell: Int, is_peeled: [Bool]) -> Bool {
  4 <= is_peeled.size < 1 << 32 and every entry: Entry {
    cells = @cells_of(entry, is_peeled.size)
    if cells.has(cell) and @is_just(totals, entry) { cells.any(other => is_peeled[other]) }
  }
}

proof fn peeling_clears_the_cell(before: Table, after: Table, cell: Int, entry: Entry) {
  require before.format.is_just(before.cell(cell), entry)
  require before.cells_of(entry).has(cell)
  require after.has_gained(before, entry.key, entry.value, -entry.copies)
  claim after.is_clear(cell)
}

proof fn other_cells_are_unchanged(before: Table, after: Table, entry: Entry) {
  require after.has_gained(before, entry.key, entry.value, -entry.copies)

  spec cells = before.cells_of(entry)
  claim every cell in 0..before.cell_count {
    cells.has(cell) or after.cell(cell) == before.cell(cell)
  }
}

proof fn settled_cells_stay_settled(table: Table, is_peeled: [Bool], peeled: Int) {
  require 0 <= peeled < is_peeled.size
  claim every cell in 0..table.cell_count {
    if table.format.is_settled(table.cell(cell), cell, is_peeled) {
      table.format.is_settled(table.cell(cell), cell, is_peeled.with_item_at(peeled, true))
    }
  }
}

// Two entries that add the same to every word are the same entry. It's public so that an importer
// can claim `entries_that_differ_never_cancel`, as proved.stet does.
pub proof fn shares_belong_to_one_entry(
  table: Table,
  key: [u8],
  value: [u8],
  other_key: [u8],
  other_value: [u8],
) {
  // This spells out `Format.fits`. A lemma's slices can be longer than real ones, so passing them
  // to real code before they're bounded would make its proof conditional. Everything would still
  // pass here, but `stet publish` would leave importers to prove all of the package's claims again.
  require key.size <= table.format.max_key_size, other_key.size <= table.format.max_key_size
  require value.size == other_value.size == table.format.value_size
  require every at in 0..table.all_words().size {
    share(table.format, table.cell_count, key, value, at)
      == share(table.format, table.cell_count, other_key, other_value, at)
  }

  claim key == other_key and value == other_value

  hash = hashing.hash_entry(table.format.seed, key, value)
  other_hash = hashing.hash_entry(table.format.seed, other_key, other_value)
  width = table.format.words_per_cell()

  // The count shows that the other entry is in this cell too.
  cell = hashing.cells_of(hash, table.cell_count)[0]
  index_splits(cell, packing.count_word, width)
  prove share(table.format, table.cell_count, other_key, other_value, cell * width) == 1
  words = range_list(0, width).map(column => packing.word_at(column, key, value, hash))
  prove every column, word in words {
    word == packing.word_at(column, other_key, other_value, other_hash)
  } by {
    prove share(table.format, table.cell_count, other_key, other_value, cell * width + column)
      == word
  }

  packing.words_belong_to_one_entry(words, key, value, hash, other_key, other_value, other_hash)
}

proof fn adding_keeps_the_balance(
  after: [Residue],
  before: [Residue],
  format: Format,
  cell_count: CellCount,
  key: [u8],
  value: [u8],
  copies: Int,
) {
  spec width = format.words_per_cell()

  // A lemma's slices can be longer than real ones, and those have no hash.
  require key.size <= Size.max_items(), value.size <= Size.max_items()
  require after.size == before.size == cell_count * width
  require every at, word in after {
    word == reduced(before[at] + copies * share(format, cell_count, key, value, at))
  }

  require quarters.is_balanced(before, cell_count, width)

  claim quarters.is_balanced(after, cell_count, width)

  hash = hashing.hash_entry(format.seed, key, value)
  entry = range_list(0, width).map(column => Int(packing.word_at(column, key, value, hash)))
  shares = range_list(0, after.size).map(at => share(format, cell_count, key, value, at))
  quarters.one_entry_is_balanced(shares, entry, hash, cell_count)
  quarters.combining_keeps_the_balance(after, before, shares, copies, cell_count, width)
}
