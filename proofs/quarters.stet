// The lemmas that show why a table's quarters always have the same totals.

part of quarters

// This covers both adding copies of an entry and subtracting a table, which is adding -1 copies of
// it.
pub proof fn combining_keeps_the_balance(
  combined: [Int],
  a: [Int],
  b: [Int],
  copies: Int,
  cell_count: Int,
  width: Int,
) {
  require combined.size == a.size == b.size
  require every at, word in combined { word == reduced(a[at] + copies * b[at]) }
  require is_balanced(a, cell_count, width), is_balanced(b, cell_count, width)
  claim is_balanced(combined, cell_count, width)

  prove every column in 0..width {
    every quarter in 0..4 {
      quarter_total(combined, cell_count, width, column, quarter) == reduced(
        quarter_total(a, cell_count, width, column, quarter)
          + copies * quarter_total(b, cell_count, width, column, quarter)
      )
    }
  } by {
    sums_combine(
      combined,
      a,
      b,
      copies,
      width,
      column,
      cell_count * quarter / 4,
      cell_count * (quarter + 1) / 4,
    )
  }
}

pub proof fn sums_combine(
  combined: [Int],
  a: [Int],
  b: [Int],
  copies: Int,
  width: Int,
  column: Int,
  from: Int,
  to: Int,
) {
  require combined.size == a.size == b.size
  require every at, word in combined { word == reduced(a[at] + copies * b[at]) }
  claim reduced(column_sum(combined, width, column, from, to)) == reduced(
    column_sum(a, width, column, from, to) + copies * column_sum(b, width, column, from, to)
  )
  decreases to - from

  if from < to {
    sums_combine(combined, a, b, copies, width, column, from, to - 1)

    // The last cell is added by arithmetic alone, which is quicker to prove without the lists.
    at = (to - 1) * width + column
    totals_combine(
      column_sum(combined, width, column, from, to - 1),
      column_sum(a, width, column, from, to - 1),
      column_sum(b, width, column, from, to - 1),
      a.get(at) else 0,
      b.get(at) else 0,
      copies,
    )
  }
}

proof fn totals_combine(total: Int, a_total: Int, b_total: Int, a: Int, b: Int, copies: Int) {
  require reduced(total) == reduced(a_total + copies * b_total)
  claim reduced(total + reduced(a + copies * b)) == reduced(a_total + a + copies * (b_total + b))
}

// The words of a table that holds just one entry, whose own words are `entry`.
pub proof fn one_entry_is_balanced(words: [Int], entry: [Int], hash: u64, cell_count: CellCount) {
  spec width = entry.size
  spec cells = hashing.cells_of(hash, cell_count)

  require words.size == cell_count * width
  require every at, word in words {
    word == if cells.has(at / width) { entry[at % width] } else { 0 }
  }

  claim is_balanced(words, cell_count, width)

  prove every column in 0..width {
    every quarter in 0..4 {
      quarter_total(words, cell_count, width, column, quarter) == reduced(entry[column])
    }
  } by {
    (from, to) = (cell_count * quarter / 4, cell_count * (quarter + 1) / 4)
    sum_of_one_cell(words, width, column, from, to, cells[quarter], entry[column])
  }
}

pub proof fn sum_of_one_cell(
  words: [Int],
  width: Int,
  column: Int,
  from: Int,
  to: Int,
  only: Int,
  word: Int,
) {
  require every cell in from..to {
    (words.get(cell * width + column) else 0) == if cell == only { word } else { 0 }
  }

  claim column_sum(words, width, column, from, to) == if from <= only < to { word } else { 0 }
  decreases to - from

  if from < to {
    sum_of_one_cell(words, width, column, from, to - 1, only, word)
  }
}
