// Turns a table's words into those of a smaller table, and back again.
//
// An entry's place in a quarter is its hash scaled to the quarter's size. So if each quarter is
// made `factor` times smaller, the entries of `factor` neighbouring cells all land in one. Those
// cells are called a group, and their total is the smaller table's cell.

part proofs/folding

import ./hashing { CellCount }
import ./packing { WordIndex }
import ./quarters { add_up, column_sum, is_balanced, quarter_total }
import ./residue { Residue, reduced }

// Returns the total of each group. A cell has `width` words.
pub fn fold(
  words: [Residue],
  group_count: CellCount,
  factor: Size,
  width: WordIndex,
) -> List<Residue> {
  require factor >= 1, group_count * factor < 1 << 32, words.size == group_count * factor * width
  claim is_fold(result, words, group_count, factor, width)

  List.filled_by(group_count * width, at => {
    group = at / width
    add_up(words, width, at % width, group * factor, (group + 1) * factor)
  })
}

// Returns all but the last cell of each group, which is what `fold` loses.
pub fn extra_cells(
  words: [Residue],
  group_count: CellCount,
  factor: Size,
  width: WordIndex,
) -> List<Residue> {
  require factor >= 2, group_count * factor < 1 << 32, words.size == group_count * factor * width
  claim is_extra(result, words, group_count, factor, width)

  List.filled_by(group_count * (factor - 1) * width, at => {
    group = at / width / (factor - 1)
    words[at + group * width]
  })
}

// Puts together again what `fold` and `extra_cells` returned. The last cell of each group is what's
// left of its total.
pub fn unfold(
  totals: [Residue],
  extra: [Residue],
  group_count: CellCount,
  factor: Size,
  width: WordIndex,
) -> List<Residue> {
  require factor >= 2, group_count * factor < 1 << 32
  require totals.size == group_count * width, extra.size == group_count * (factor - 1) * width
  claim is_fold(totals, result, group_count, factor, width)
  claim is_extra(extra, result, group_count, factor, width)

  words = List.filled_by(group_count * factor * width, at => {
    (cell, column) = (at / width, at % width)
    group = cell / factor
    if cell % factor < factor - 1 {
      extra[at - group * width]
    } else {
      others = add_up(extra, width, column, group * (factor - 1), (group + 1) * (factor - 1))
      residue.add(totals[group * width + column], residue.negate(others))
    }
  })

  proof unfolding_keeps_both_parts(words, totals, extra, group_count, factor, width)
  words
}

// Whether each cell of `totals` is the total of its group in `words`.
pub spec fn is_fold(
  totals: [Int],
  words: [Int],
  group_count: Int,
  factor: Int,
  width: Int,
) -> Bool {
  group_count >= 1
    and factor >= 1
    and width >= 0
    and totals.size == group_count * width
    and words.size == group_count * factor * width
    and every at, total in totals {
      total == group_total(words, factor, width, at / width, at % width)
    }
}

spec fn group_total(words: [Int], factor: Int, width: Int, group: Int, column: Int) -> Int {
  reduced(column_sum(words, width, column, group * factor, (group + 1) * factor))
}

// Whether `extra` has all but the last cell of each group in `words`.
pub spec fn is_extra(
  extra: [Int],
  words: [Int],
  group_count: Int,
  factor: Int,
  width: Int,
) -> Bool {
  extra.size == group_count * (factor - 1) * width and every group in 0..group_count {
    every member in 0..factor - 1 {
      every column in 0..width {
        word_in(extra, width, group * (factor - 1) + member, column)
          == word_in(words, width, group * factor + member, column)
      }
    }
  }
}

spec fn word_in(words: [Int], width: Int, cell: Int, column: Int) -> Int {
  words.get(cell * width + column) else 0
}
