// Proves that packing loses nothing.

part of packing

pub proof fn unpacking_undoes_packing(words: [Residue], key: [u8], value: [u8], hash: u64) {
  require value.size <= 1 << 24, is_packing_of(words, key, value, hash)
  claim unpack(words, value.size) is some((k, v)) and k == key and v == value

  first_words_read_back(words, key, value, hash, words.size - header_words)
}

// This doesn't depend on the checksum, so it holds even for entries that have the same hash.
pub proof fn words_belong_to_one_entry(
  words: [Residue],
  key: [u8],
  value: [u8],
  hash: u64,
  other_key: [u8],
  other_value: [u8],
  other_hash: u64,
) {
  require value.size == other_value.size <= 1 << 24
  require is_packing_of(words, key, value, hash),
    is_packing_of(words, other_key, other_value, other_hash)
  claim key == other_key and value == other_value

  first_words_read_back(words, key, value, hash, words.size - header_words)
  first_words_read_back(words, other_key, other_value, other_hash, words.size - header_words)
}

proof fn first_words_read_back(words: [Residue], key: [u8], value: [u8], hash: u64, count: Int) {
  require is_packing_of(words, key, value, hash), 0 <= count <= words.size - header_words
  decreases count

  spec first = words[header_words..][..count]
  claim first.all(has_marker)
  claim first.flat_map(bytes_in)
    == (value + key)[..min(count * bytes_per_word, value.size + key.size)]

  if count > 0 {
    first_words_read_back(words, key, value, hash, count - 1)
    word_reads_back(header_words + count - 1, key, value, hash)
  }
}

proof fn word_reads_back(at: WordIndex, key: [u8], value: [u8], hash: u64) {
  require at >= header_words, key.size + value.size < 1 << 32

  spec start = (at - header_words) * bytes_per_word
  spec size = value.size + key.size
  claim has_marker(word_at(at, key, value, hash))
  claim bytes_in(word_at(at, key, value, hash))
    == (value + key)[min(start, size)..min(start + bytes_per_word, size)]

  low = window(value, start)
  high = window(key, start - value.size)
  joined_word_reads_back(low, high, word_at(at, key, value, hash))
}

proof fn joined_word_reads_back(low: [u8], high: [u8], word: Residue) {
  require low.size + high.size <= bytes_per_word
  require word == Int(
    low.load_le64_padded()
      | (high.load_le64_padded() << (8 * low.size))
      | (u64(1) << (8 * (low.size + high.size)))
  )
  claim has_marker(word) and bytes_in(word) == low + high

  prove u64(word).bit_width() == 8 * (low.size + high.size) + 1
  prove every k in 0..low.size + high.size { byte_of(u64(word), k) == (low + high)[k] } by {
    byte_of_joined(low.load_le64_padded(), high.load_le64_padded(), low.size, high.size, k)
  }
}

proof fn byte_of_joined(low: u64, high: u64, low_size: Int, high_size: Int, k: Int) {
  require low_size >= 0, high_size >= 0, 0 <= k < low_size + high_size <= bytes_per_word

  spec word = low | (high <<% (8 * low_size)) | (u64(1) << (8 * (low_size + high_size)))
  claim byte_of(word, k)
    == if k < low_size { byte_of(low, k) } else { byte_of(low, k) | byte_of(high, k - low_size) }

  // The word is taken apart an operation at a time, since all at once takes a long search.
  (shifted, marker) = (high <<% (8 * low_size), u64(1) << (8 * (low_size + high_size)))
  byte_of_shifted(high, low_size, k)
  byte_of_shifted(1, low_size + high_size, k)  // The marker is in none of these bytes.
  byte_of_union(low, shifted, k)
  byte_of_union(low | shifted, marker, k)
}

proof fn byte_of_shifted(word: u64, by_bytes: Int, k: Int) {
  require 0 <= by_bytes < 8, 0 <= k < 8
  claim byte_of(word <<% (8 * by_bytes), k)
    == if k < by_bytes { 0 } else { byte_of(word, k - by_bytes) }
}

proof fn byte_of_union(a: u64, b: u64, k: Int) {
  require 0 <= k < 8
  claim byte_of(a | b, k) == byte_of(a, k) | byte_of(b, k)
}
