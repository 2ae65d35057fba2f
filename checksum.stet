// The checksum at the end of the bytes of a table, an estimator or an extension. It only reveals
// accidents, since anyone can compute it. Two devices have to agree on it, so it can never change.

import siphash

const checksum_size = 8

pub type Checksum = [u8; checksum_size]

// Returns these bytes, followed by their checksum.
pub fn append(take contents: List<u8>) -> List<u8> {
  claim result == old contents + checksum_of(old contents)

  contents.extend(checksum_of(contents))
  contents
}

// Returns the bytes that come before the checksum, or none if it isn't theirs.
pub fn strip(encoded: [u8]) -> [u8]? {
  claim (result is not none) == is_right(encoded)
  claim if result is some(contents) { contents == encoded[..encoded.size - checksum_size] }

  if encoded.size < checksum_size { return none }
  contents = encoded[..encoded.size - checksum_size]
  if encoded[contents.size..] == checksum_of(contents) { contents } else { none }
}

// Whether these bytes end with the checksum of all of the others.
pub spec fn is_right(encoded: [u8]) -> Bool {
  end = encoded.size - checksum_size
  end >= 0 and encoded[end..] == checksum_of(encoded[..end])
}

// This isn't a CRC, because that's linear, and so is weaker against some kinds of damage than
// others, such as blocks that are exchanged at certain distances.
pub fn checksum_of(contents: [u8]) -> Checksum {
  siphash.siphash13([0; 16], 0, contents).le_bytes()
}
