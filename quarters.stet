// Checks that a table's cells add up. Each entry is in one cell of each quarter of the table, so
// all four quarters have the same totals, unless something else has written to them.
//
// folding.stet adds up runs of cells in the same way, and so shares the sums here and their lemmas.

part proofs/quarters

import ./hashing { CellCount }
import ./packing { WordIndex }
import ./residue { Residue, reduced }

// Whether the quarters have the same total of each word. A cell has `width` words.
pub fn quarters_agree(words: [Residue], cell_count: CellCount, width: WordIndex) -> Bool {
  require words.size == cell_count * width
  claim result == is_balanced(words, cell_count, width)

  for column in 0..width {
    first = add_up(words, width, column, 0, cell_count / 4)

    // Each total is matched to its quarter here, which would otherwise take a long search.
    prove first == quarter_total(words, cell_count, width, column, 0)
    for quarter in 1..4 {
      (from, to) = (cell_count * quarter / 4, cell_count * (quarter + 1) / 4)
      total = add_up(words, width, column, from, to)
      prove total == quarter_total(words, cell_count, width, column, quarter)  // Likewise.
      if total != first { return false }
    }
  }

  true
}

// Returns one word's total over the cells from `from`, up to but not including `to`.
pub fn add_up(words: [Residue], width: WordIndex, column: Size, from: Size, to: Size) -> Residue {
  require column < width, from <= to < 1 << 32, to * width <= words.size
  claim result == reduced(column_sum(words, width, column, from, to))

  var total: Residue = 0
  for cell in from..to { total = residue.add(total, words[cell * width + column]) }

  total
}

pub spec fn is_balanced(words: [Int], cell_count: Int, width: Int) -> Bool {
  every column in 0..width {
    every quarter in 1..4 {
      quarter_total(words, cell_count, width, column, quarter)
        == quarter_total(words, cell_count, width, column, 0)
    }
  }
}

pub spec fn quarter_total(
  words: [Int],
  cell_count: Int,
  width: Int,
  column: Int,
  quarter: Int,
) -> Int {
  reduced(
    column_sum(words, width, column, cell_count * quarter / 4, cell_count * (quarter + 1) / 4)
  )
}

// The same total as `add_up`'s, before it's reduced.
pub spec fn column_sum(words: [Int], width: Int, column: Int, from: Int, to: Int) -> Int {
  range_list(from, to).sum(cell => words.get(cell * width + column) else 0)
}
