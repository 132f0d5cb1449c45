// With no closing offset, a preview that has both ends of its frame shows a last group's padding.
import hexdump { Mismatch, read }
import ./helpers { both_calls, is_only, run }
import ./printer { Chunk, Format, Preview, bytes_of, paste, preview_of }

test "a first group that starts with a space isn't taken for an offset" {
  dump = read(" eb20 2e43 d794 e2e6 a7f6 0086            > .C........<")
  expect dump.layout.has_offsets == :inferred(false)
  expect dump.layout.byte_order == :inferred(:little)
  expect dump.bytes() == [0x20, 0xeb, 0x43, 0x2e, 0x94, 0xd7, 0xe6, 0xe2, 0xf6, 0xa7, 0x86]
  expect dump.runs[0].address == 0
}

test "a lone row is found, and keeps the zeros that its preview shows" {
  expect read(" 6568 6c6c 006f                           >hello<").bytes() == "hello".bytes
  expect read(" 6568 6c6c 006f                           >hello.<").bytes() == "hello\u{0}".bytes
}

test "a last zero after spaces is padding, even if the frame has a blank for it" {
  text = """
    00000000: 6162 6364 6566 6768  |abcdefgh|
    00000008: 6578 2020 2020 2000  |ex      |
    """

  bytes = "abcdefghex     ".bytes
  for dump in both_calls(text) { expect is_only(dump, 0, bytes) and dump.bytes() == bytes }
}

test "square brackets are a whole frame, which shows padding" {
  for dump in both_calls("0000: 6568 6c6c  [hell]\n0004: 006f       [o]") {
    expect is_only(dump, 0, "hello") and dump.bytes() == "hello".bytes
    expect dump.layout.byte_order == :inferred(:little)
  }
}

const first_row = "0000000 6568 6c6c 206f 6f77 6c72 2c64 7420 6968  >hello world, thi<\n"
const last_groups = "0000020 2073 7369 0021                           "

test "a padded last row isn't a mismatch" {
  expect read(first_row + last_groups + ">s is!<").bytes() == "hello world, this is!".bytes
}

test "a closing offset outranks the preview, and half a frame or none drops nothing" {
  dump = read(first_row + last_groups + each(">s is!<\n0000026", ">s is!", "s is!<", "s is!"))
  expect dump.runs == [run(0, "hello world, this is!\u{0}")]
  expect dump.mismatches == [Mismatch { line: 2, address: 16 }]
}

test "an offset that holds a 20 isn't traded for zeros" {
  dump = read("0020 0000 0000  >....<")
  expect dump.layout.has_offsets == :inferred(true) and dump.runs == [run(0x20, [0, 0, 0, 0])]

  // These blanks suit neither reading.
  expect read("0020 0000 0000  | .... |").layout.has_offsets == :assumed(true)
}

test "a space isn't traded for a zero to suit the other byte order" {
  expect read("00: 2061 0000  > a..<").bytes() == " a\u{0}\u{0}".bytes
}

test "a padded row is one vote for its order, and drops nothing in the other" {
  expect read("00: 6162 6364  >abcd<\n04: 6665 0067  >efg<").layout.byte_order == :assumed(:big)
  dump = read("00: 6162 6364  >abcd<\n04: 6162 6364  >abcd<\n08: 6665 0000  >ef.<")
  expect dump.runs == [run(0, "abcdabcdfe\u{0}\u{0}")] and dump.mismatches.size == 1
}

test "other text can follow the last row, but a repeat mark or a damaged row can't" {
  rows = "00: 6162 6364  >abcd<\n04: 6566 6700  >efg<"
  expect read("{rows}\nThanks,\nEd").bytes() == "abcdefg".bytes
  expect read("{rows}\n{each("*", "0g: 6869  >hi<")}").runs == [run(0, "abcdefg\u{0}")]
}

fn framed(format: Format) -> Format {
  preview: Preview = if format.preview == :barred { :barred } else { :angled }
  Format { ..format, preview, has_repeat_marks: false }
}

// Prints a dump whose last group is filled up with zeros, as od's is.
fn padded_lines(format: Format, bytes: [u8]) -> List<Text> {
  start = (bytes.size - 1) / format.row_size.bytes * format.row_size.bytes
  var lines = format.lines(0, bytes), row = bytes[start..].list()
  row.grow_to(row.size.round_up(format.group_size.bytes), 0)
  lines[start / format.row_size.bytes] = format.row(start, row, preview_of(bytes[start..]))
  lines
}

test "a padded dump of any size is read exactly, or an assumption is marked" (
  any_format: Format,
  chunks: List<Chunk>,
  is_squeezed: Bool,
) {
  format = framed(any_format)
  content = concat([each("", " ", "  "), bytes_of(chunks), format.opening()])
  for size in 1..=format.row_size.bytes + format.group_size.bytes {
    bytes = content[..size]
    text = paste(padded_lines(format, bytes), is_squeezed)
    expect is_only(read(text, format.hints()), 0, bytes)
    recovered = read(text).bytes() catch doubt {
      expect doubt is :assumed_offsets | :assumed_base | :assumed_byte_order
      continue
    }

    expect recovered == bytes and read(text).runs[0].address == 0
  }
}

test "a padded row shows the columns and the byte order, as any row does" (
  any_format: Format,
  extra: u8,
) {
  format = Format { ..framed(any_format), offsets: :absent }
  bytes = concat([each("", " "), format.opening()])[..3 + Int(extra) % format.row_size.bytes].list()
  expect read(paste(padded_lines(format, bytes))).bytes() == bytes
}

test "a preview that lost characters hides only zeros at the end of the dump's last group" (
  any_format: Format,
  chunks: List<Chunk>,
  zeros: u8,
  lost: u8,
) {
  format = framed(any_format)
  (row_size, group_size) = (format.row_size.bytes, format.group_size.bytes)
  content = concat(["x", bytes_of(chunks).first_items(20), "y", List.filled(zeros % 10, u8(0))])
  row = content.last_items(row_size)
  shown = row[..row.size - 1 - Int(lost) % min(row.size, 9)]
  head = format.opening()
  var lines = format.lines(0, concat([head, row]))
  lines[8] = format.row(head.size, row, preview_of(shown))
  is_last = row.size < row_size or each(true, false)
  later = if is_last { "" } else { "z" }
  if not is_last {
    lines = lines[..9] + format.lines(head.size + row_size, later)
  }

  dump = read(paste(lines))
  is_padding = is_last
    and format.offsets != :closed
    and row[shown.size..].all(byte => byte == 0)
    and shown.size > (row.size - 1) / group_size * group_size

  expect dump.runs == [run(0, concat([head, if is_padding { shown } else { row }, later]))]
  expect dump.mismatches.size == Int(not is_padding)
}
