import hexdump { Gap, Hints, read }
import ./helpers { is_only, run }
import ./printer { Format, paste }

test "a mark is filled up to the next row, or to the end offset" {
  dump = read("00  61 62  |ab|\n*\n06  63 64  |cd|\n*\n*\n0c")
  expect is_only(dump, 0, "abababcdcdcd")
}

test "a fill stops at the next offset, even partway through a row" (extra: u8) {
  dump = read("0x000: 61 62 63  abc\n*\n0x{(3 + Int(extra)).hex(3)}: 7a        z")
  expect is_only(dump, 0, "abc".repeat(100).first_bytes(3 + Int(extra)) + "z")
}

test "a repeated row is filled in its byte order" {
  expect is_only(read("0000 6261  >ab<\n*\n0005"), 0, "ababa")
}

test "whole repeats suggest that the offsets are decimal, but don't show it" {
  text = "0000000{" 00".repeat(16)}\n*\n0000064"
  dump = read(text)
  expect is_only(dump, 0, List.filled(64, u8(0)))
  expect dump.layout.offset_base == :assumed(:decimal)
  expect dump.bytes() fails :assumed_base
  expect read(text, Hints { offset_base: :hexadecimal }).bytes() == List.filled(100, u8(0))
  expect read(text, Hints { offset_base: :decimal }).bytes() == List.filled(64, u8(0))
}

test "a hexadecimal dump that folds a short last row gives its bytes, or assumes its base" (
  any_format: Format,
  first_row: u8,
  repeated_rows: u8,
) {
  format = Format { ..any_format, offsets: :closed, base: :hexadecimal, has_repeat_marks: true }
  row_size = format.row_size.bytes
  row = format.opening()[..row_size].list()
  start = Int(first_row) * row_size
  for extra in 1..=row_size {
    bytes = List.filled_by((1 + Int(repeated_rows)) * row_size + extra, i => row[i % row_size])
    lines = format.lines(start, bytes)
    dump = read(paste([lines[0], "*", lines[lines.size - 1]]), Hints {
      ..format.hints(),
      offset_base: none,
    })

    recovered = dump.bytes() catch :assumed_base { continue }
    expect recovered == bytes and dump.runs[0].address == start
  }
}

test "whole repeats show hexadecimal and octal, and a step between rows shows decimal" {
  zeros = " 00".repeat(16)
  expect read("0000000{zeros}\n*\n0000090").layout.offset_base == :inferred(:hexadecimal)
  expect read("0000000{" 00".repeat(24)}\n*\n0000110").layout.offset_base == :inferred(:octal)
  expect read("0000000{zeros}\n0000016{zeros}\n*\n0000064").layout.offset_base
    == :inferred(:decimal)
}

test "a mark with no offset after it, or no row before it, is unread" {
  dump = read("*\n04: 61 62  ab\n*")
  expect dump.runs == [run(4, "ab")] and dump.unread_lines == [1, 3]
}

test "a mark isn't filled across a line that may have stood for other rows" {
  middle = each("*\n[snip]", "[snip]\n*", "*\n0g: 63 64  cd", "0g: 63 64  cd\n*")
  dump = read("00: 61 62  ab\n{middle}\n0a: 65 66  ef")
  expect dump.runs == [run(0, "ab"), run(10, "ef")]
  expect dump.gaps == [Gap { start: 2, end: 10 }] and not dump.unread_lines.is_empty()
}

test "two marks aren't filled if a row could have been lost between them" {
  dump = read("00: 61 62  ab\n*\n*\n0a:")
  expect dump.runs == [run(0, "ab")] and dump.unread_lines == [2]
  expect dump.gaps == [Gap { start: 2, end: 10 }]
}

test "a row with a byte missing isn't repeated" {
  dump = read("00: 61 62  ab\n02: {each("63 ??  c?", "63     c")}\n*\n0a: 65 66  ef")
  expect dump.runs == [run(0, "abc"), run(10, "ef")] and dump.unread_lines == [3]
}

test "a mark doesn't fill backward" {
  dump = read("0a: 61 62  ab\n*\n00: 63 64  cd")
  expect dump.runs == [run(0, "cd"), run(10, "ab")] and dump.unread_lines == [2]
}

test "an end offset that a fill runs past is unread" {
  expect read("00: 61 62  ab\n*\n0a:\n06:").unread_lines == [4]
}

test "max_bytes counts what the marks stand for" {
  text = "00: 61 62  ab\n*\n0a:"
  expect is_only(read(text, max_bytes: 10), 0, "ababababab")
  expect read(text, max_bytes: 9) fails :too_large(9)
  expect read("00: 61 62  ab\n*\nffffffffffffffff:") fails :too_large(_)
}
