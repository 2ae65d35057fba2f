// Turns a copy that was too small into a larger one, without sending its cells again.

part of iblt

// The cells that a table's copy of `to` cells has beyond its copy of `from` cells.
pub type Extension {
  pub readonly format: Format,
  pub readonly from: CellCount,
  pub readonly to: CellCount,
  // Of the smaller copy. Joined to any other table, the cells would give nonsense that adds up.
  fingerprint: checksum.Checksum,
  total: Residue,
  words: List<Residue>,
}
  where from < to
    and splits_evenly(from, to)
    and words.size == (to - from) * format.words_per_cell()
  // Whatever these cells hold, the joined table's quarters agree, so that can't show that they were
  // changed or wiped. Bytes are tested against this instead, even if their checksum is right.
  claim @total == weighted_total(@words)

pub Extension is Equal

// This is private, or a caller could write and read an extension without its checksum.
Extension is Bytes

// Two numbers of cells that a table has no extension between.
pub data CantExtend { cell_count: CellCount, from: Int, to: Int }

CantExtend is Shown {
  fn text(self) -> Text {
    "a table of {@cell_count} cells has no extension from {@from} to {@to}, "
      + "which have to be sizes that it can shrink to, the second a larger multiple of the first"
  }
}

// A table that's set up like the one that an extension was made for, but holds other entries. The
// records have probably changed since it was sent, so ask for a whole table.
pub data OtherContents {}

OtherContents is Shown {
  fn text(self) -> Text { "the extension was made for a table with other contents" }
}

// Returns what turns this table's copy of `from` cells into its copy of `to` cells. It has to be
// able to shrink to both, and `to` has to be a larger multiple of `from`.
pub fn Table.extension(self, from: Int, to: Int) -> Extension fails CantExtend {
  claim succeeds == is_step_of(from, to, @cell_count)
  claim if succeeds {
    result.format == @format and result.from == from and result.to == to
  }

  claim if succeeds { result.is_extra_of(@folded(to)) }
  claim if succeeds { result.fingerprint == @folded(to).folded(from).fingerprint() }

  if not (@can_shrink_to(from) and @can_shrink_to(to) and from < to and to % from == 0) {
    fail CantExtend { cell_count: @cell_count, from, to }
  }

  larger = @folded(to)
  words = folding.extra_cells(larger.words, from, to / from, @format.words_per_cell())
  Extension {
    format: @format,
    from,
    to,
    fingerprint: larger.folded(from).fingerprint(),
    total: weighted_total(words),
    words,
  }
}

// Returns the larger copy, if this table is the smaller one that the extension was made for. So
// join it to the table that you received, and not to what `minus` made of that.
pub fn Table.joined(self, extension: Extension) -> Table fails Mismatch | OtherContents {
  claim if @format != extension.format or @cell_count != extension.from {
    fails Mismatch
  } else if @fingerprint() != extension.fingerprint {
    fails OtherContents
  } else {
    succeeds and @is_shrunk_from(result) and extension.is_extra_of(result)
  }

  @check_is_like(extension.format, extension.from)
  if @fingerprint() != extension.fingerprint { fail OtherContents {} }

  (factor, width) = (extension.to / extension.from, @format.words_per_cell())
  words = folding.unfold(@words, extension.words, @cell_count, factor, width)
  proof folding.folding_keeps_the_balance(@words, words, @cell_count, factor, width)
  Table { format: @format, cell_count: extension.to, words }
}

// Writes the extension with a checksum. That takes what its `to - from` cells take in a table, and
// at most 100 bytes more.
pub fn Extension.to_bytes(self) -> List<u8> { encode_with_checksum(self) }

// Reads what `to_bytes` wrote. It refuses bytes that were damaged, and cells that don't add up even
// if their checksum is right.
pub fn Extension.from_bytes(encoded: [u8]) -> Extension fails Malformed {
  claim if succeeds { checksum.is_right(encoded) }

  decode_with_checksum<Extension>(encoded)
}

// This is the checksum that the table's bytes end with, so it's the same in every version.
fn Table.fingerprint(self) -> checksum.Checksum { checksum.checksum_of(bytes.encode(self)) }

// Weighs each word by a different power of 37, so that words which change places show too. That's
// the smallest number whose powers reach every residue but 0.
fn weighted_total(words: [Residue]) -> Residue {
  var total: Residue = 0
  for word in words { total = residue.add(residue.multiply(total, 37), word) }
  total
}

// Whether the extension's cells are those of this larger copy. It's public for importers' proofs
// (see iblt.stet).
pub spec fn Extension.is_extra_of(self, larger: Table) -> Bool {
  larger.format == @format
    and larger.cell_count == @to
    and folding.is_extra(@words, larger.words, @from, @to / @from, @format.words_per_cell())
}
