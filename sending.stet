// How a table, an estimator or an extension is written: its fields, and then their checksum.

part of iblt

// Bytes that aren't what `to_bytes` writes.
pub data Malformed {}

Malformed is Shown {
  fn text(self) -> Text { "the bytes are cut short, damaged or of another kind" }
}

fn encode_with_checksum<T: Bytes<bytes.Anywhere>>(value: T) -> List<u8> {
  checksum.append(bytes.encode(value))
}

// Decoding also tests the value against its type's `where` and claims, which refuses a forgery
// whose checksum is right.
fn decode_with_checksum<T: Bytes<bytes.Anywhere>>(encoded: [u8]) -> T fails Malformed {
  contents = checksum.strip(encoded) else fail Malformed {}
  bytes.try_decode<T>(contents) else fail Malformed {}
}
