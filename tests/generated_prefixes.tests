// Where a prefix ends, tried on numbers that could be on either side of it.
import hexdump { read_all }
import ./helpers { is_only }
import ./printer { Chunk, Format, Table, bytes_of, paste }

table Ending | text: Str {
  zero       | "0:"
  one        | "1:"
  padded     | "007"
  address    | "0x7f3a10:"
  byte       | "00"
  space      | "20"
  group      | "0000"
  two_zeros  | "0 0:"
}

// Offsets that a preview wouldn't show, or would show as its frame, if they were data.
table Unseen | address: Int | digits: Int {
  space      | 0x20         | 2
  bar        | 0x7c         | 2
  spaces     | 0x2020       | 4
  wide       | 0x20202020   | 8
}

test "rows that carry straight on behind a prefix are one dump, whatever number it ends in" (
  any_format: Format,
  ending: Ending,
  unseen: Unseen,
  rows_before: u8,
  chunks: List<Chunk>,
  is_squeezed: Bool,
) {
  format = Format {
    ..any_format.with_offsets().with_preview(),
    offset_width: :eight,
    base: :hexadecimal,
  }

  size = format.row_size.bytes
  start = unseen.address - Int(rows_before) % 2 * size
  bytes = concat([format.opening()[..size], "x", bytes_of(chunks).first_items(2 * size)])
  prefix = "[ 3.100001] port {ending.text}"
  lines = format.lines(start, bytes).map(line => {
    row = if line == "*" { line[..] } else { line[8 - unseen.digits..] }
    paste(["{prefix} {row}"], is_squeezed)
  })

  all = read_all(paste(lines), format.hints())
  expect all.dumps.size == 1 and all.leftovers == []
  expect all.dumps[0].prefix == prefix.bytes and is_only(all.dumps[0].dump, start, bytes)
}

test "no part of a table's rows is a prefix, whichever of its columns keep in step" (
  any_format: Format,
  numbers: Table,
  count: u8,
  first_row: u16,
  loses_row: Bool,
) {
  format = Format {
    ..any_format,
    has_repeat_marks: false,
    offsets: each(any_format.offsets, :absent),
  }

  for step in 1..=8 {
    bytes = numbers.bytes(format, 1 + Int(count) % 24, step)
    var lines = format.lines(Int(first_row) * format.row_size.bytes, bytes)
    if loses_row and lines.size > 2 { lines.remove(1) }
    expect read_all(paste(lines)).dumps.all(found => found.prefix.is_empty())
  }
}
