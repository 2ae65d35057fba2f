fn packed(key: [u8], value: [u8], max_key_size: Width) -> List<Residue> {
  List.filled_by(words_per_cell(max_key_size, value.size), at => word_at(at, key, value, 99))
}

test "the words are a count, a checksum, and then the value and the key with their markers" {
  expect packed("\x06\x07\x08", "\x01\x02\x03\x04\x05", 10)
    == [1, 99, 0x01_07_06_05_04_03_02_01, 0x01_08, 0x01]
}

test "any entry is unpacked as it was" (key: List<u8>, value: List<u8>, spare_room: u8) {
  expect unpack(packed(key, value, key.size + spare_room), value.size) == (key, value)
}

test "a key or a value can end anywhere in a word, and be all zeros or all ones" {
  byte = each(u8(0), u8(0xff))
  key = List.filled(each(0..16), byte)
  value = List.filled(each(0..16), byte)
  expect unpack(packed(key, value, 15), value.size) == (key, value)
}

test "words with no marker, a misplaced one or too few bytes aren't an entry" {
  expect unpack([1, 99, each(0, 0x02_41, 0x01)], 1) is none
}
