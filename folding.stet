// Turns a table's words into those of a smaller table.
//
// An entry's place in a quarter is its hash scaled to the quarter's size. So if each quarter is
// made `factor` times smaller, the entries of `factor` neighbouring cells all land in one. Those
// cells are called a group, and their total is the smaller table's cell.

part of quarters

// Returns the total of each group. A cell has `width` words.
pub fn fold(
  words: [Residue],
  group_count: CellCount,
  factor: Size,
  width: WordIndex,
) -> List<Residue> {
  require factor >= 1, group_count * factor < 1 << 32, words.size == group_count * factor * width

  List.filled_by(group_count * width, at => {
    group = at / width
    add_up(words, width, at % width, group * factor, (group + 1) * factor)
  })
}

// Returns all but the last cell of each group, which is what `fold` loses.
pub fn extra_cells(
  words: [Residue],
  group_count: CellCount,
  factor: Size,
  width: WordIndex,
) -> List<Residue> {
  require factor >= 2, group_count * factor < 1 << 32, words.size == group_count * factor * width

  List.filled_by(group_count * (factor - 1) * width, at => {
    group = at / width / (factor - 1)
    words[at + group * width]
  })
}

// Puts together again what `fold` and `extra_cells` returned. The last cell of each group is what's
// left of its total.
pub fn unfold(
  totals: [Residue],
  extra: [Residue],
  group_count: CellCount,
  factor: Size,
  width: WordIndex,
) -> List<Residue> {
  require factor >= 2, group_count * factor < 1 << 32
  require totals.size == group_count * width, extra.size == group_count * (factor - 1) * width

  List.filled_by(group_count * factor * width, at => {
    (cell, column) = (at / width, at % width)
    group = cell / factor
    if cell % factor < factor - 1 {
      extra[at - group * width]
    } else {
      others = add_up(extra, width, column, group * (factor - 1), (group + 1) * (factor - 1))
      residue.add(totals[group * width + column], residue.negate(others))
    }
  })
}
