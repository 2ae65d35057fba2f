// The lemmas about a table's smaller copies, for the laws in proved.stet. They're public so that an
// importer can claim those laws too.

part of iblt

// An empty table is the copy of any larger empty one that can shrink to its size.
pub proof fn empty_shrinks_to_empty(small: Table, kept: Table) {
  require small.format == kept.format, is_size_of(small.cell_count, kept.cell_count)
  require small.is_empty(), kept.is_empty()
  claim small.is_shrunk_from(kept)
}

// A copy is still a copy after both tables gain or lose the same entry.
pub proof fn changes_keep_a_copy(
  small: Table,
  kept: Table,
  small_before: Table,
  kept_before: Table,
  key: [u8],
  value: [u8],
  copies: Int,
) {
  // A lemma's slices can be longer than real ones, and those have no hash.
  require key.size <= Size.max_items(), value.size <= Size.max_items()
  require small_before.is_shrunk_from(kept_before)
  require small.has_gained(small_before, key, value, copies),
    kept.has_gained(kept_before, key, value, copies)
  claim small.is_shrunk_from(kept)

  (format, factor) = (kept.format, kept.cell_count / small.cell_count)
  hash = hashing.hash_entry(format.seed, key, value)
  entry =
    range_list(0, format.words_per_cell()).map(column => packing.word_at(column, key, value, hash))
  small_shares =
    range_list(0, small.words.size).map(at => share(format, small.cell_count, key, value, at))
  kept_shares =
    range_list(0, kept.words.size).map(at => share(format, kept.cell_count, key, value, at))
  folding.one_entry_folds(
    small_shares, kept_shares, entry, hash, small.cell_count, kept.cell_count, factor,
  )
  folding.combining_keeps_a_fold(
    small.words, kept.words, small_before.words, kept_before.words, small_shares, kept_shares,
    copies, small.cell_count, factor, entry.size,
  )
}

// The difference of two copies is a copy of the difference.
pub proof fn subtracting_keeps_a_copy(
  small: Table,
  whole: Table,
  our_copy: Table,
  ours: Table,
  their_copy: Table,
  theirs: Table,
) {
  require our_copy.is_shrunk_from(ours), their_copy.is_shrunk_from(theirs)
  require small.is_like(our_copy),
    small.is_like(their_copy),
    whole.is_like(ours),
    whole.is_like(theirs)
  require every at, word in small.words {
    word == reduced(our_copy.words[at] - their_copy.words[at])
  }

  require every at, word in whole.words { word == reduced(ours.words[at] - theirs.words[at]) }
  claim small.is_shrunk_from(whole)

  folding.combining_keeps_a_fold(
    small.words,
    whole.words,
    our_copy.words,
    ours.words,
    their_copy.words,
    theirs.words,
    -1,
    small.cell_count,
    whole.cell_count / small.cell_count,
    whole.format.words_per_cell(),
  )
}

// The smaller of two copies is a copy of the larger, if one size is a multiple of the other.
pub proof fn copy_of_a_copy(smaller: Table, larger: Table, kept: Table) {
  require smaller.is_shrunk_from(kept), larger.is_shrunk_from(kept)
  require is_step_of(smaller.cell_count, larger.cell_count, kept.cell_count)
  claim smaller.is_shrunk_from(larger)

  (first, second) = (larger.cell_count / smaller.cell_count, kept.cell_count / larger.cell_count)
  folding.folding_twice(
    smaller.words,
    larger.words,
    kept.words,
    smaller.cell_count,
    first,
    second,
    kept.format.words_per_cell(),
  )
}

// Only one table has both this smaller copy and this extension.
pub proof fn both_parts_decide_a_table(a: Table, b: Table, smaller: Table, extension: Extension) {
  require smaller.cell_count == extension.from, smaller.is_shrunk_from(a), smaller.is_shrunk_from(b)
  require extension.is_extra_of(a), extension.is_extra_of(b)
  claim a == b

  folding.both_parts_decide_the_words(
    a.words,
    b.words,
    smaller.words,
    extension.words,
    extension.from,
    extension.to / extension.from,
    a.format.words_per_cell(),
  )
}
