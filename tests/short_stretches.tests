// Undamaged dumps that have few full rows, since they show small stretches of memory.
import hexdump { Hints, Run, read }
import ./helpers { both_calls, is_only, run }
import ./printer { Chunk, Format, bytes_of, paste, preview_of }

test "two short stretches don't set the width of a longer one" {
  dump = read("""
    00000000  61 62 63 64 65 66 67 68                           |abcdefgh|
    000000a0  61 62 63 64 65 66 67 68                           |abcdefgh|
    000000f0  61 62 63 64 65 66 67 68  69 6a 6b                 |abcdefghijk|
    """)

  expect dump.runs == [run(0, "abcdefgh"), run(0xa0, "abcdefgh"), run(0xf0, "abcdefghijk")]
  expect dump.mismatches == []
}

test "two short stretches don't set the size of a longer one's groups" {
  dump = read("0x00: 61\n0x10: 62\n0x20: 6364 6566", Hints { byte_order: :big })
  expect dump.runs == [run(0, "a"), run(0x10, "b"), run(0x20, "cdef")]
}

test "stretches of any sizes come back at their addresses" (
  any_format: Format,
  usual_size: u8,
  other_sizes: [u8?; 4],
  chunks: List<Chunk>,
  is_squeezed: Bool,
) {
  format = any_format.with_offsets()
  content = concat(["x", bytes_of(chunks), format.opening()])
  var runs = List<Run>(), lines = List<Text>()
  for i, other_size in other_sizes {
    bytes = content[..1 + Int(other_size else usual_size) % (3 * format.row_size.bytes)]
    runs.push(run(256 * i, bytes))
    lines.append(format.lines(256 * i, bytes))
  }

  dump = read(paste(lines, is_squeezed), format.hints())
  expect dump.runs == runs and dump.mismatches == [] and dump.unread_lines == []
}

test "a stretch that starts partway along a row needs no full row to place it" {
  dump = read("""
    1000     62 63 64   bcd
    1004  65           e
    """)

  expect is_only(dump, 0x1001, "bcde")
}

test "a stretch can start at any group of a row, and end anywhere after that row" (
  any_format: Format,
  skipped_groups: u8,
  extra: u8,
  chunks: List<Chunk>,
) {
  format = any_format.with_offsets()
  (size, group_size) = (format.row_size.bytes, format.group_size.bytes)
  indent = Int(skipped_groups) * group_size % size
  top = format.opening()[..size - indent].list()
  rest = (bytes_of(chunks) + format.opening())[..1 + Int(extra) % (2 * size)].list()

  // The skipped groups are printed as "ff", and then blanked out.
  first_line = format.row(
    0,
    List.filled(indent, u8(0xff)) + top,
    " ".repeat(indent) + preview_of(top),
  ).replace(if format.is_upper_case { "FF" } else { "ff" }, "  ")

  dump = read(paste([first_line] + format.lines(size, rest)), format.hints())
  expect is_only(dump, indent, top + rest)
}

test "a few stray blanks don't move a row" {
  dump = read("0000000    61616161 61616161 61616161 61616161\n0000020 62626262\n0000024")
  expect is_only(dump, 0, "a".repeat(16) + "bbbb")
}

test "the tail of a broken row isn't a fuller row" {
  dump = read("0000: 61\n0010: 62\n0020: 63\n64: 65 66")
  expect dump.runs.size == 3 and dump.unread_lines == [4]
}

test "short pieces a row apart keep their gaps, though another base would close them" (
  any_format: Format,
  pieces: u8,
  last_size: u8,
  chunks: List<Chunk>,
  is_squeezed: Bool,
) {
  format = Format { ..any_format, offsets: :open, base: :hexadecimal, row_size: :usual }

  // With its spaces squeezed away, a longer row's last groups could be a short row's preview.
  middle = bytes_of(chunks).filter(byte => not (is_squeezed and byte == ' '))
  content = concat(["The ", middle, format.opening()])

  // From 0 to 10 is eight bytes in octal, and ten in decimal.
  size = each(8, 10)

  // Something has to show that a row is short: the blanks before its preview, or a row with more
  // whole groups. Part of a group could be other text.
  is_padded = format.preview != :absent and not is_squeezed
  longer = (16 - Int(last_size) % (16 - size)).round_up(format.group_size.bytes)
  end = if is_padded { 1 + Int(last_size) % 16 } else { longer }
  count = 1 + Int(pieces) % 4
  runs = List.filled_by(count + 1, i => run(16 * i, content[..if i < count { size } else { end }]))
  text = paste(runs.flat_map(piece => format.lines(Int(piece.address), piece.bytes)), is_squeezed)
  for dump in both_calls(text, Hints { ..format.hints(), offset_base: none }) {
    expect dump.runs == runs and dump.gaps.size == count and dump.bytes() fails _
  }
}
