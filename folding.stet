// Turns a table's words into those of a smaller table.
//
// An entry's place in a quarter is its hash scaled to the quarter's size. So if each quarter is
// made `factor` times smaller, the entries of `factor` neighbouring cells all land in one. Those
// cells are called a group, and their total is the smaller table's cell.

part of quarters

// Returns the total of each group. A cell has `width` words.
pub fn fold(
  words: [Residue],
  group_count: CellCount,
  factor: Size,
  width: WordIndex,
) -> List<Residue> {
  require factor >= 1, group_count * factor < 1 << 32, words.size == group_count * factor * width

  List.filled_by(group_count * width, at => {
    group = at / width
    add_up(words, width, at % width, group * factor, (group + 1) * factor)
  })
}
