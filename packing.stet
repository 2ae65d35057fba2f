// Turns an entry into the words that it adds to each of its cells, and back again.
//
// The first word is 1, so a cell's total of it is a count. The second is a checksum. The rest hold
// the value and then the key, seven bytes to a word. Above its bytes each has a marker bit that
// shows how many there are, so the key's size doesn't need a word of its own.

part proofs/packing

import ./residue { Residue }

pub const count_word = 0
const checksum_word = 1
const header_words = 2
const bytes_per_word = 7

// Which of a cell's words is meant. The limit is far above what the widest entry needs.
pub type WordIndex = Int where 0 <= it < 1 << 23

// The size of a key or a value in bytes. At the limit of 16 MB, each cell is larger than that too.
pub type Width = Int where 0 <= it <= 1 << 24

pub fn words_per_cell(max_key_size: Width, value_size: Width) -> WordIndex {
  claim result >= header_words
  claim (result - header_words) * bytes_per_word >= max_key_size + value_size

  header_words + (max_key_size + value_size + bytes_per_word - 1) / bytes_per_word
}

// Returns one word of the entry that has this key, value and hash.
pub fn word_at(at: WordIndex, key: [u8], value: [u8], hash: u64) -> Residue {
  if at == count_word { return 1 }
  if at == checksum_word { return Int(hash % residue.modulus) }

  start = (at - header_words) * bytes_per_word
  low = window(value, start)
  high = window(key, start - value.size)

  // So the marker is below the modulus. Keep this line, though `stet prove` has a note about it and
  // passes without it, or a caller's release takes about twice as long.
  prove low.size + high.size <= bytes_per_word
  marker = u64(1) << (8 * (low.size + high.size))
  Int(low.load_le64_padded() | (high.load_le64_padded() << (8 * low.size)) | marker)
}

// Returns the part of `bytes` that's in the word that begins at `start`, which may be outside them.
fn window(bytes: [u8], start: Int) -> [u8] {
  require start < 1 << 32

  bytes[start.clamp(0, bytes.size)..(start + bytes_per_word).clamp(0, bytes.size)]
}

// Returns the key and the value that these words would hold if they were a single entry's. Words
// that are a mixture of entries give none or nonsense, so the caller has to check the result.
pub fn unpack(words: [Residue], value_size: Width) -> (List<u8>, List<u8>)? {
  require header_words <= words.size < 1 << 23
  spec body = words[header_words..]
  claim (result is not none)
    == (body.all(has_marker) and body.flat_map(bytes_in).size >= value_size)
  claim if result is some((key, value)) {
    value.size == value_size and value + key == body.flat_map(bytes_in)
  }

  var contents = List<u8>()
  for done, word in words[header_words..] {
    invariant body[..done].all(has_marker) and contents == body[..done].flat_map(bytes_in)
    invariant contents.size <= done * bytes_per_word  // So it can't outgrow a list.

    marker_at = u64(word).bit_width() - 1
    if marker_at < 0 or marker_at % 8 != 0 { return none }
    contents.extend(u64(word).le_bytes()[..marker_at / 8])
  }

  if contents.size < value_size { return none }
  key = contents.split_off(value_size)
  (key, contents)
}

// Whether these are the words of this entry, and there are enough of them to hold it.
pub spec fn is_packing_of(words: [Residue], key: [u8], value: [u8], hash: u64) -> Bool {
  header_words <= words.size < 1 << 23
    and key.size + value.size <= (words.size - header_words) * bytes_per_word
    and every at, word in words { word == word_at(at, key, value, hash) }
}

spec fn has_marker(word: Residue) -> Bool { u64(word).bit_width() % 8 == 1 }

// The bytes that are below a word's marker.
spec fn bytes_in(word: Residue) -> [u8] { u64(word).le_bytes()[..(u64(word).bit_width() - 1) / 8] }
