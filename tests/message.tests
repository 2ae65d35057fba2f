// A table inside a caller's own saved type.

import bytes { Bytes }
import iblt { Table }
import ./helpers { numbered_format, records, table_of }

data Message is Bytes { sender: Text, table: Table }

test "a message whose end was lost isn't read as an empty table" {
  for seed in 0..1000 {
    table = table_of(numbered_format(seed), 1000, records(1, 2))
    var saved = bytes.encode(Message { sender: "phone", table })
    saved[4096..].fill(0)
    expect bytes.try_decode<Message>(saved) is none
  }
}
