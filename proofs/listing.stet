// The lemmas that listing.stet's proofs use.

part of iblt

proof fn dividing_gives_one_copy(
  format: Format,
  totals: [Residue],
  inverse: Residue,
  words: [Residue],
) {
  require totals.size > 0, reduced(totals[packing.count_word] * inverse) == 1
  require words.size == totals.size,
    every at, word in words { word == reduced(totals[at] * inverse) }
  claim every entry: Entry {
    if format.is_just(totals, entry) {
      packing.is_packing_of(words, entry.key, entry.value, format.hash_of(entry))
        and if packing.unpack(words, format.value_size) returns unpacked {
          unpacked is some((key, value)) and key == entry.key and value == entry.value
        }
    }
  } by {
    hash = format.hash_of(entry)
    prove every at, word in words { word == packing.word_at(at, entry.key, entry.value, hash) } by {
      residue.dividing_undoes_multiplying(
        packing.word_at(at, entry.key, entry.value, hash),
        entry.copies,
        inverse,
      )
    }

    packing.unpacking_undoes_packing(words, entry.key, entry.value, hash)
  }
}
