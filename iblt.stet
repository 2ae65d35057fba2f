// An invertible Bloom lookup table. It absorbs any number of entries in fixed space, and lists them
// again once few enough remain.

pub module

// Tables and estimators come from another device, which may be faulty or hostile.
must not panic

part by_key
part estimator
part extension
part listing
part sending
part shrinking
part sizing
part proofs/by_key
part proofs/cells
part proofs/shrinking
part proofs/swapping

import bytes { Bytes }
import ./checksum
import ./folding
import ./hashing
import ./packing
import ./quarters { quarters_agree }
import ./residue { Residue }

pub type CellCount = hashing.CellCount
pub type Width = packing.Width

// What two devices have to agree on before they fill their tables. Sizes are in bytes. A key can be
// shorter than its limit, and for a plain set of keys, `value_size` is 0.
//
// Choose the seed at random. Someone who knows it can make up records that can't be listed, or
// whose differences a complete listing misses. A table that's kept keeps its seed too.
pub data Format { max_key_size: Width, value_size: Width, seed: u64 }

// The cells are stored one after another in `words`. Each word of a cell is the total of that word
// over the cell's entries, as packing.stet describes.
pub type Table {
  pub readonly format: Format,
  pub readonly cell_count: CellCount,
  words: List<Residue>,
} where words.size == cell_count * format.words_per_cell()
  // Each entry is in one cell of each quarter, so the quarters have the same totals. Bytes are
  // tested against this as they're read, since anyone can give them a correct checksum.
  claim quarters_agree(@words, @cell_count, @format.words_per_cell())

pub Table is Equal

// This is private, or a caller could write and read a table without its checksum.
Table is Bytes

// An entry that doesn't fit the table's format.
pub data BadEntry {
  key_size: Size,
  value_size: Size,
  max_key_size: Width,
  expected_value_size: Width,
}

BadEntry is Shown {
  fn text(self) -> Text {
    if @key_size > @max_key_size {
      "the key has {@key_size} bytes, and the format's max_key_size is {@max_key_size}"
    } else {
      "the value has {@value_size} bytes, and the format's value_size is {@expected_value_size}"
    }
  }
}

// What differs between two things that had to be set up alike.
pub type Mismatch = seed | entry_size | cell_count

Mismatch is Shown {
  fn text(self) -> Text {
    match self {
      :seed => "the two sides have different seeds"
      :entry_size => "the two sides have different sizes of key or value"
      :cell_count => "the two sides have different numbers of cells"
    }
  }
}

// Whether a table of this format can hold this entry.
pub fn Format.fits(self, key: [u8], value: [u8]) -> Bool {
  key.size <= @max_key_size and value.size == @value_size
}

fn Format.words_per_cell(self) -> packing.WordIndex {
  packing.words_per_cell(@max_key_size, @value_size)
}

// Returns an empty table. Its size never changes.
pub fn Table.new(format: Format, cell_count: CellCount) -> Table {
  claim result.format == format and result.cell_count == cell_count and result.is_empty()

  Table { format, cell_count, words: List.filled(cell_count * format.words_per_cell(), 0) }
}

// Whether every cell is empty. After `minus`, that means that the two sides agree.
pub fn Table.is_empty(self) -> Bool { @words.all(word => word == 0) }

// Adds an entry. A table can't tell what it already holds, so adding one again makes two copies.
pub fn Table.add(edit self, key: [u8], value: [u8]) fails BadEntry {
  claim succeeds == (key.size <= @format.max_key_size and value.size == @format.value_size)
  claim if succeeds { @has_gained(old self, key, value, 1) } else { self == old self }

  @format.check(key, value)
  @add_copies(key, value, 1)
}

// Takes out one copy of an entry, which needs the value that it was added with. If the table has no
// such entry, it's listed as theirs from then on, until it's added.
pub fn Table.remove(edit self, key: [u8], value: [u8]) fails BadEntry {
  claim succeeds == (key.size <= @format.max_key_size and value.size == @format.value_size)
  claim if succeeds { @has_gained(old self, key, value, -1) } else { self == old self }

  @format.check(key, value)
  @add_copies(key, value, -1)
}

// Returns a table of what differs. The entries that both tables hold cancel each other.
pub fn Table.minus(self, theirs: Table) -> Table fails Mismatch {
  claim succeeds == @is_like(theirs)
  claim if succeeds {
    result.is_like(self)
      and every at, word in result.words { word == reduced(@words[at] - theirs.words[at]) }
  }

  @check_is_like(theirs.format, theirs.cell_count)

  words =
    List.filled_by(@words.size, at => residue.add(@words[at], residue.negate(theirs.words[at])))
  proof quarters.combining_keeps_the_balance(
    words,
    @words,
    theirs.words,
    -1,
    @cell_count,
    @format.words_per_cell(),
  )
  Table { format: @format, cell_count: @cell_count, words }
}

// Writes the table with its format and a checksum, to send, to save or to put in a message. A cell
// takes 16 bytes, and 8 more for every 7 bytes of key and value.
pub fn Table.to_bytes(self) -> List<u8> { encode_with_checksum(self) }

// Reads what `to_bytes` wrote. It refuses bytes that were damaged, and cells that don't add up even
// if their checksum is right.
pub fn Table.from_bytes(encoded: [u8]) -> Table fails Malformed {
  claim if succeeds { checksum.is_right(encoded) }

  table = decode_with_checksum<Table>(encoded)

  // Cells that were all wiped before the checksum was computed still add up. But a table that's
  // really empty is written in fewer bytes, with one for each word.
  if table.is_empty() and encoded != table.to_bytes() { fail Malformed {} }
  table
}

fn Table.check_is_like(self, format: Format, cell_count: CellCount) fails Mismatch {
  if @format.seed != format.seed { fail :seed }
  if @format != format { fail :entry_size }
  if @cell_count != cell_count { fail :cell_count }
}

fn Format.check(self, key: [u8], value: [u8]) fails BadEntry {
  if not @fits(key, value) {
    fail BadEntry {
      key_size: key.size,
      value_size: value.size,
      max_key_size: @max_key_size,
      expected_value_size: @value_size,
    }
  }
}

// This is inlined so that the multiplication folds away when there's one copy.
inline fn Table.add_copies(edit self, key: [u8], value: [u8], copies: Int) {
  claim @has_gained(old self, key, value, copies)

  hash = hashing.hash_entry(@format.seed, key, value)
  cells = hashing.cells_of(hash, @cell_count)
  width = @format.words_per_cell()
  for column in 0..width {
    invariant every at, word in @words {
      added = if at % width < column { share(@format, @cell_count, key, value, at) } else { 0 }
      word == reduced(old @words[at] + copies * added)
    }

    amount = residue.scale(packing.word_at(column, key, value, hash), copies)
    spec before = @words
    for done, cell in cells {
      invariant every at, word in @words {
        is_done = at % width == column and cells[..done].has(at / width)
        word == if is_done { reduced(before[at] + amount) } else { before[at] }
      }

      proof index_splits(cell, column, width)
      edit word = @words[cell * width + column]
      word = residue.add(word, amount)
    }
  }

  proof adding_keeps_the_balance(@words, old @words, @format, @cell_count, key, value, copies)
}

// The claims are written in terms of these definitions, which are never compiled.
//
// Here and in the other parts, a spec function or a lemma is public so that an importer can use it,
// to build on a call's claims or to claim a law of proved.stet. So it's part of the package's
// interface, even if nothing here calls it, and a change to it can break a caller's proof.

// Lets a claim outside this module speak of the cells, whose field is private.
pub spec fn Table.all_words(self) -> [Int] { @words }

// What a word of a cell holds when its exact total is this number. It's named again here because
// importers can't reach residue.stet.
pub spec fn reduced(total: Int) -> Int { residue.reduced(total) }

// Whether the tables were set up alike, so that one can be subtracted from the other.
pub spec fn Table.is_like(self, other: Table) -> Bool {
  @format == other.format and @cell_count == other.cell_count
}

// Whether this table is `before` with so many more copies of an entry, and no other change.
pub spec fn Table.has_gained(self, before: Table, key: [u8], value: [u8], copies: Int) -> Bool {
  @is_like(before) and every at, word in @words {
    word == reduced(before.words[at] + copies * share(@format, @cell_count, key, value, at))
  }
}

// What one copy of an entry adds to the word at this position in a table.
pub spec fn share(format: Format, cell_count: CellCount, key: [u8], value: [u8], at: Int) -> Int {
  hash = hashing.hash_entry(format.seed, key, value)
  width = format.words_per_cell()
  if at >= 0 and hashing.cells_of(hash, cell_count).has(at / width) {
    packing.word_at(at % width, key, value, hash)
  } else {
    0
  }
}
