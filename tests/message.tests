// A table inside a caller's own type, held as bytes, as README.md says.

import bytes { Bytes }
import iblt { Malformed, Table }
import ./helpers { record_format, records, table_of }

data Message is Bytes { sender: Text, table: List<u8> }

fn write(sender: Str, table: Table) -> List<u8> {
  bytes.encode(Message { sender, table: table.to_bytes() })
}

fn read_table(received: [u8]) -> Table {
  message = bytes.try_decode<Message>(received) else fail Malformed {}
  Table.from_bytes(message.table)
}

test "a message whose end was lost isn't read as an empty table" {
  for seed in 0..1000 {
    table = table_of(record_format(seed), 1000, records(1, 2))
    var saved = write("phone", table)
    expect read_table(saved) == table
    saved[4096..].fill(0)

    // The message itself still reads, so it's the table's own check that refuses it.
    expect bytes.try_decode<Message>(saved) is not none
    expect read_table(saved) fails Malformed {}
  }
}
