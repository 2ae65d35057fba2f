// The lemmas about the groups of cells that folding.stet adds up.

part of folding

pub proof fn folding_keeps_the_balance(
  totals: [Int],
  words: [Int],
  group_count: Int,
  factor: Int,
  width: Int,
) {
  require is_fold(totals, words, group_count, factor, width), factor == 1 or group_count % 4 == 0
  claim is_balanced(totals, group_count, width) == is_balanced(words, group_count * factor, width)

  prove every column in 0..width {
    every quarter in 0..4 {
      quarter_total(totals, group_count, width, column, quarter)
        == quarter_total(words, group_count * factor, width, column, quarter)
    }
  } by {
    quarters_start_at_groups(group_count, factor, quarter)
    sum_of_groups(
      totals,
      words,
      group_count,
      factor,
      width,
      column,
      group_count * quarter / 4,
      group_count * (quarter + 1) / 4,
    )
  }
}

proof fn quarters_start_at_groups(group_count: Int, factor: Int, quarter: Int) {
  require group_count >= 1, factor >= 1, 0 <= quarter <= 4, factor == 1 or group_count % 4 == 0
  claim group_count * factor * quarter / 4 == group_count * quarter / 4 * factor
}

proof fn sum_of_groups(
  totals: [Int],
  words: [Int],
  group_count: Int,
  factor: Int,
  width: Int,
  column: Int,
  from: Int,
  to: Int,
) {
  require is_fold(totals, words, group_count, factor, width)
  require 0 <= column < width, 0 <= from <= to <= group_count
  claim reduced(column_sum(totals, width, column, from, to))
    == reduced(column_sum(words, width, column, from * factor, to * factor))
  decreases to - from

  if from < to {
    sum_of_groups(totals, words, group_count, factor, width, column, from, to - 1)
    total_of_one_group(totals, words, group_count, factor, width, to - 1, column)
    sum_splits(totals, width, column, from, to - 1, to)
    sum_splits(words, width, column, from * factor, (to - 1) * factor, to * factor)
  }
}

proof fn total_of_one_group(
  totals: [Int],
  words: [Int],
  group_count: Int,
  factor: Int,
  width: Int,
  group: Int,
  column: Int,
) {
  require is_fold(totals, words, group_count, factor, width)
  require 0 <= group < group_count, 0 <= column < width
  claim column_sum(totals, width, column, group, group + 1)
    == group_total(words, factor, width, group, column)

  index_splits(group, column, width)
}

proof fn sum_splits(words: [Int], width: Int, column: Int, from: Int, middle: Int, to: Int) {
  require from <= middle <= to
  claim column_sum(words, width, column, from, to)
    == column_sum(words, width, column, from, middle) + column_sum(words, width, column, middle, to)
  decreases to - middle

  if middle < to { sum_splits(words, width, column, from, middle, to - 1) }
}

// This covers both adding copies of an entry and subtracting a table.
pub proof fn combining_keeps_a_fold(
  totals: [Int],
  words: [Int],
  a_totals: [Int],
  a: [Int],
  b_totals: [Int],
  b: [Int],
  copies: Int,
  group_count: Int,
  factor: Int,
  width: Int,
) {
  require is_fold(a_totals, a, group_count, factor, width),
    is_fold(b_totals, b, group_count, factor, width)
  require totals.size == a_totals.size, words.size == a.size
  require every at, total in totals { total == reduced(a_totals[at] + copies * b_totals[at]) }
  require every at, word in words { word == reduced(a[at] + copies * b[at]) }
  claim is_fold(totals, words, group_count, factor, width)

  prove every at, total in totals {
    total == group_total(words, factor, width, at / width, at % width)
  } by {
    (column, from, to) = (at % width, at / width * factor, (at / width + 1) * factor)
    quarters.sums_combine(words, a, b, copies, width, column, from, to)
    terms_can_be_reduced(
      column_sum(a, width, column, from, to),
      column_sum(b, width, column, from, to),
      copies,
    )
  }
}

proof fn terms_can_be_reduced(a: Int, b: Int, copies: Int) {
  claim reduced(reduced(a) + copies * reduced(b)) == reduced(a + copies * b)
}

// The words of two tables that hold just one entry, whose own words are `entry`.
pub proof fn one_entry_folds(
  totals: [Int],
  words: [Int],
  entry: [Residue],
  hash: u64,
  group_count: CellCount,
  cell_count: CellCount,
  factor: Int,
) {
  spec width = entry.size
  spec groups = hashing.cells_of(hash, group_count)
  spec cells = hashing.cells_of(hash, cell_count)

  require cell_count == group_count * factor, factor == 1 or group_count % 4 == 0
  require totals.size == group_count * width, words.size == cell_count * width
  require every at, total in totals {
    total == if groups.has(at / width) { entry[at % width] } else { 0 }
  }

  require every at, word in words {
    word == if cells.has(at / width) { entry[at % width] } else { 0 }
  }

  claim is_fold(totals, words, group_count, factor, width)

  hashing.cells_fall_in_groups(hash, group_count, cell_count, factor)
  prove every at, total in totals {
    total == group_total(words, factor, width, at / width, at % width)
  } by {
    (group, column) = (at / width, at % width)
    (from, to) = (group * factor, (group + 1) * factor)
    only = cell_in_group(groups, cells, factor, group)
    prove every cell in from..to {
      (words.get(cell * width + column) else 0) == if cell == only { total } else { 0 }
    } by {
      index_splits(cell, column, width)
      prove cell / factor == group
    }

    quarters.sum_of_one_cell(words, width, column, from, to, only, total)
  }
}

// The entry's cell that's in this group, or else any of the group's.
spec fn cell_in_group(groups: [Int; 4], cells: [Int; 4], factor: Int, group: Int) -> Int {
  if groups.find(group) is some(quarter) { cells[quarter] } else { group * factor }
}

proof fn unfolding_keeps_both_parts(
  words: [Int],
  totals: [Residue],
  extra: [Int],
  group_count: Int,
  factor: Int,
  width: Int,
) {
  require group_count >= 1, factor >= 2, width >= 0, words.size == group_count * factor * width
  require totals.size == group_count * width, extra.size == group_count * (factor - 1) * width
  require every at, word in words {
    word == unfolded_word(totals, extra, factor, width, at / width, at % width)
  }

  claim is_extra(extra, words, group_count, factor, width)
    and is_fold(totals, words, group_count, factor, width)

  prove every at, total in totals {
    total == group_total(words, factor, width, at / width, at % width)
  } by {
    (group, column) = (at / width, at % width)
    group_is_extra_and_last(extra, words, group_count, factor, width, group, column)
    index_splits(group, factor - 1, factor)
    prove word_in(words, width, group * factor + (factor - 1), column)
      == reduced(total - extra_total(extra, factor, width, group, column))
  }
}

spec fn unfolded_word(
  totals: [Int],
  extra: [Int],
  factor: Int,
  width: Int,
  cell: Int,
  column: Int,
) -> Int {
  (group, member) = if factor > 0 { (cell / factor, cell % factor) } else { (0, 0) }
  if member < factor - 1 {
    word_in(extra, width, group * (factor - 1) + member, column)
  } else {
    reduced(
      word_in(totals, width, group, column) - extra_total(extra, factor, width, group, column)
    )
  }
}

spec fn extra_total(extra: [Int], factor: Int, width: Int, group: Int, column: Int) -> Int {
  column_sum(extra, width, column, group * (factor - 1), (group + 1) * (factor - 1))
}

proof fn group_is_extra_and_last(
  extra: [Int],
  words: [Int],
  group_count: Int,
  factor: Int,
  width: Int,
  group: Int,
  column: Int,
) {
  require is_extra(extra, words, group_count, factor, width)
  require factor >= 2, 0 <= group < group_count, 0 <= column < width
  claim column_sum(words, width, column, group * factor, (group + 1) * factor)
    == extra_total(extra, factor, width, group, column)
      + word_in(words, width, group * factor + (factor - 1), column)

  sums_match(extra, words, width, column, group * (factor - 1), group * factor, factor - 1)
}

proof fn sums_match(
  a: [Int],
  b: [Int],
  width: Int,
  column: Int,
  a_from: Int,
  b_from: Int,
  count: Int,
) {
  require every member in 0..count {
    word_in(a, width, a_from + member, column) == word_in(b, width, b_from + member, column)
  }

  claim column_sum(a, width, column, a_from, a_from + count)
    == column_sum(b, width, column, b_from, b_from + count)
  decreases count

  if count > 0 { sums_match(a, b, width, column, a_from, b_from, count - 1) }
}

pub proof fn folding_twice(
  small: [Int],
  middle: [Int],
  large: [Int],
  group_count: Int,
  first: Int,
  second: Int,
  width: Int,
) {
  require first >= 1, is_fold(small, large, group_count, first * second, width)
  require is_fold(middle, large, group_count * first, second, width)
  claim is_fold(small, middle, group_count, first, width)

  prove every at, total in small {
    total == group_total(middle, first, width, at / width, at % width)
  } by {
    group = at / width
    sum_of_groups(
      middle,
      large,
      group_count * first,
      second,
      width,
      at % width,
      group * first,
      (group + 1) * first,
    )
  }
}

pub proof fn both_parts_decide_the_words(
  a: [Residue],
  b: [Residue],
  totals: [Int],
  extra: [Int],
  group_count: Int,
  factor: Int,
  width: Int,
) {
  require factor >= 2
  require is_fold(totals, a, group_count, factor, width),
    is_extra(extra, a, group_count, factor, width)
  require is_fold(totals, b, group_count, factor, width),
    is_extra(extra, b, group_count, factor, width)
  claim a == b

  prove every at, word in a { word == b[at] } by {
    (cell, column) = (at / width, at % width)
    (group, member) = (cell / factor, cell % factor)
    both_parts_decide_a_word(a, totals, extra, group_count, factor, width, group, member, column)
    both_parts_decide_a_word(b, totals, extra, group_count, factor, width, group, member, column)
  }
}

proof fn both_parts_decide_a_word(
  words: [Residue],
  totals: [Int],
  extra: [Int],
  group_count: Int,
  factor: Int,
  width: Int,
  group: Int,
  member: Int,
  column: Int,
) {
  require is_fold(totals, words, group_count, factor, width),
    is_extra(extra, words, group_count, factor, width)
  require factor >= 2, 0 <= group < group_count, 0 <= member < factor, 0 <= column < width
  claim word_in(words, width, group * factor + member, column)
    == unfolded_word(totals, extra, factor, width, group * factor + member, column)

  index_splits(group, member, factor)
  if member == factor - 1 {
    group_is_extra_and_last(extra, words, group_count, factor, width, group, column)
  }
}
