// Tables of numbers, whose columns can keep in step as offsets do.
import hexdump { Hints, read, read_all }
import ./helpers { both_calls, is_only }
import ./printer { Format, Table, paste }

test "a first column that keeps in step is offsets, unless a hint says that there are none" {
  text = " 00000000 00000003 00000006 00000009\n 0000000c 0000000f 00000012 00000015"
  has_offsets: Bool? = each(none, some(false))
  numbers: List<u32> = if has_offsets is none {
    [3, 6, 9, 15, 18, 21]
  } else {
    [0, 3, 6, 9, 12, 15, 18, 21]
  }

  bytes = numbers.flat_map(number => number.le_bytes().list())
  for dump in both_calls(text, Hints { byte_order: :little, has_offsets }) {
    expect dump.layout.has_offsets.value() == (has_offsets else true)
    expect is_only(dump, 0, bytes) and dump.bytes() == bytes
  }
}

// Whether a row's first number is above the one before by the size of the other groups, in some
// base. README.md says that this can't be told from a dump with offsets.
fn has_rows_in_step(lines: [Text], group_size: Size) -> Bool {
  rows = lines.map(line => line.words().list()).filter(words => words.size > 1)
  List.filled_by(max(rows.size - 1, 0), i => i).any(i => [8, 10, 16].any(radix => {
    (some(top), some(bottom)) =
      (rows[i][0].parse_digits(radix), rows[i + 1][0].parse_digits(radix)) else return false

    bottom - top == (rows[i].size - 1) * group_size
  }))
}

test "a table with no offsets is never accepted with other bytes, by either call" (
  any_format: Format,
  numbers: Table,
  rows: u8,
  last_row_size: u8?,
  is_order_given: Bool,
) {
  format = Format { ..any_format, offsets: :absent, preview: each(any_format.preview, :absent) }
  per_row = format.row_size.bytes / format.group_size.bytes
  count = Int(rows) % 4 * per_row + 1 + Int(last_row_size else 0) % per_row
  hints = Hints { byte_order: if is_order_given { format.order } else { none } }
  for step in 1..=8 {
    bytes = numbers.bytes(format, count, step)
    lines = format.lines(0, bytes)
    if has_rows_in_step(lines, format.group_size.bytes) { continue }
    var dumps = read_all(paste(lines), hints).dumps.map(found => copy found.dump)
    _ = dumps.push(read(paste(lines), hints)) catch :no_dump {}
    for dump in dumps {
      accepted = dump.bytes() catch _ { continue }
      expect accepted == bytes
    }
  }
}
