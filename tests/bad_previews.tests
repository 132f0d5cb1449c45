// A row whose preview disagrees or is missing is read only if something shows where its data stops.
import hexdump { Dump, Mismatch, read }
import ./helpers { is_only, run }
import ./printer { Blanks, Chunk, Format, bytes_of, lookalike, paste, preview_of }

const squeezed = """
  00000000 47 45 54 20 2f 69 6e 64 65 78 2e 68 74 6d 6c 20 GET /index.html
  00000010 48 54 54 50 2f 31 2e 31 0d 0a 48 6f 73 74 3a 20 HTTP/1.1..Host:
  """

const framed = """
  00000000 47 45 54 20 2f 69 6e 64 65 78 2e 68 74 6d 6c 20 |GET /index.html |
  00000010 48 54 54 50 2f 31 2e 31 0d 0a 48 6f 73 74 3a 20 |HTTP/1.1..Host: |
  """

const request = "GET /index.html HTTP/1.1\r\nHost: "

// Whether the row after these bytes was read as a mismatch, and nothing else is amiss.
fn reads_row(dump: Dump, head: [u8], row: [u8]) -> Bool {
  line = head.size / dump.layout.row_size + 1
  dump.runs == [run(0, concat([head, row]))]
    and dump.mismatches == [Mismatch { line, address: head.size }]
    and dump.unread_lines == []
}

// Whether the row after these bytes is unread, and gave nothing.
fn leaves_row(dump: Dump, head: [u8]) -> Bool {
  line = head.size / dump.layout.row_size + 1
  dump.runs == [run(0, head)] and dump.mismatches == [] and dump.unread_lines == [line]
}

test "a squeezed last row is unread if it has a remark after it, or has lost its preview" {
  row = each("61 62 20 63 64 20 ab cd (end)", "63 61 66 65 20 31 32 33")
  dump = read("{squeezed}\n00000020 {row}")
  expect leaves_row(dump, request)
  expect dump.bytes() fails :unread_line(3)
}

test "the next offset shows where the data of a row with a bad preview stops" {
  dump = read("{squeezed}\n00000020 61 62 20 63 64 20 ab cd (end)\n00000026")
  expect reads_row(dump, request, "ab cd ")
}

test "the frame shows where the data of a row with a bad preview stops" {
  expect reads_row(read("{framed}\n00000020 61 5a 20 63 64 |ab cd|"), request, "aZ cd")
}

test "a frame shows nothing if the row lacks it, or the other rows do" {
  expect leaves_row(
    read("{framed}\n00000020 {each("61 62 ab", "33 33 33", "61 5a >ab<")}"),
    request,
  )
  expect leaves_row(read("{squeezed}\n00000020 61 5a |ab|"), request)
}

test "a dump has a frame even if none of its previews agrees" {
  expect reads_row(read("00: 61 5a 20 63 64 |ab cd|"), "", "aZ cd")
}

test "a bar between blocks doesn't open the frame" {
  text = "00: 61 62 | 63 64 |abcd|\n04: 61 62 | 63 64 |abcd|\n08: 61 62 | 63 |abz|"
  expect reads_row(read(text), "abcdabcd", "abc")
}

test "a row's own spacing shows where its data stops" {
  gap = " ".repeat(each(2, 3, 31))
  preview = each("ab ce", "xyz", "ab cd (end)")
  expect reads_row(read("{squeezed}\n00000020 61 62 20 63 64 20{gap}{preview}"), request, "ab cd ")
}

test "a gap inside the preview or after it doesn't show where the data stops" {
  rest = each("ab  c", "ab cd  (end)", "ab ce   <-- wrong")
  expect leaves_row(read("{squeezed}\n00000020 61 62 20 63 64 20 {rest}"), request)
}

test "a preview that starts with a space doesn't widen the dump's gutter" {
  text = "00: 20 61 62 63  abc\n04: 61 62 63 64 abcd\n08: 61 62 ac"
  expect leaves_row(read(text), " abcabcd")
}

test "a repeat mark shows that a row is full, even with no offsets" {
  rows = "61 62 63 64 abcd\n61 62 63 64 abcd\n61 62 63 65 abcd"
  expect leaves_row(read(rows), "abcdabcd")
  expect read("{rows}\n*").runs == [run(0, "abcdabcdabce")]
  dump = read("00: 61 62 ab\n02: 61 62 ab\n04: 61 63 ab\n*\n08:")
  expect dump.runs == [run(0, "ababacac")] and dump.mismatches.size == 1
}

test "an offset shows nothing unless the row could stop there" {
  after = each("00000030", "00000020", "00000030 21 !", "*\n00000040")
  dump = read("{squeezed}\n00000020 61 62 20 63 64 20 ab cd (end)\n{after}")
  expect dump.runs[0] == run(0, request) and dump.mismatches == [] and dump.unread_lines.has(3)
  expect leaves_row(read("00: 6162 6364 abcd\n04: 6162 6364 abcd\n08: 6162 abce\n0b:"), "abcdabcd")
}

test "other text can stand before the next offset" {
  dump = read("{squeezed}\n00000020 63 61 66 65\nand then\n00000024")
  expect reads_row(dump, request, "cafe")
}

test "an offset doesn't lengthen a row whose frame or spacing shows its end" {
  text =
    each("{framed}\n00000020 61 5a 20 63 64 | ab cd|", "{squeezed}\n00000020 61 5a 20 63 64  ab cd")
  expect reads_row(read("{text}\n00000026"), request, "aZ cd")
}

test "a preview in the wrong byte order disagrees like any other" {
  text = "00: 6162 6364 abcd\n04: 6162 6364 abcd\n08: 6162 6364 badc"
  expect leaves_row(read(text), "abcdabcd")
}

test "the groups before a broken one are kept if the row has its frame or its gutter" {
  (gutter, bar) = each(("  ", ""), (" ", "|"))
  rows = ["00: 61 62 63 64", "04: 61 62 63 64", "08: 61 62 6 64"]
  text = rows.map(row => "{row}{gutter}{bar}abcd{bar}").join("\n")
  expect reads_row(read(text), "abcdabcd", "ab")
}

expect read("00: 61 62 63 xyz") fails :no_dump

// Prints the opening and one more row, which has this preview. With no gutter, that row is padded.
fn lines_ending_in(format: Format, gutter: Blanks?, row: [u8], preview: Str) -> List<Text> {
  size = format.row_size.bytes
  bytes = concat([format.opening(), row])
  var lines = Format { ..format, has_repeat_marks: false }.lines(0, bytes)
  for i, part in bytes.chunks(size).list() {
    shown: Text = if i < 8 { preview_of(part) } else { preview }
    lines[i] = match gutter {
      some(blanks) => format.unpadded_row(i * size, part, blanks, shown)
      none => format.row(i * size, part, shown)
    }
  }

  lines
}

// A damaged row is read whole or not at all, and it's read if its end is plain to see.
fn check_last_row(format: Format, lines: [Text], row: [u8], is_padded: Bool, is_squeezed: Bool) {
  dump = read(paste(lines, is_squeezed))
  is_shown = format.offsets == :closed
    or (format.offsets == :open and format.preview != :bare)
    or (is_padded and not is_squeezed and lines[8].contains("  z"))

  if is_shown or dump.unread_lines == [] {
    expect reads_row(dump, format.opening(), row)
    expect is_shown or format.preview != :bare or not is_squeezed
  } else {
    expect leaves_row(dump, format.opening())
  }
}

// A framed preview that has lost just the dots of its last group's final zeros leaves a good dump,
// in which those are padding. Spaces before them don't show.
fn padding_shown(format: Format, row: [u8], preview_size: Size) -> Size {
  lost = row[preview_size..].trim_start_chars(" ")
  is_padding = format.offsets != :closed
    and format.preview != :bare
    and lost.all(byte => byte == 0)
    and lost.size <= (row.size - 1) % format.group_size.bytes

  if is_padding { lost.size } else { 0 }
}

expect read("6162 6364  |abcd|\n6162 6364  |abcd|\n7800       |x|").bytes() == "abcdabcdx".bytes

type BadPreview = cut_off(u8) | first_changed | replaced([(u8, Blanks); 11])

test "whatever became of its preview, a last row gives its own bytes or none" (
  any_format: Format,
  gutter: Blanks?,
  chunks: List<Chunk>,
  damage: BadPreview,
  is_squeezed: Bool,
) {
  format = any_format.with_preview()

  // No digit shows an "x". Without one, "33 33 33" could be a good row of two bytes.
  content = concat(["x", bytes_of(chunks), format.opening()])
  for size in 1..=format.row_size.bytes {
    row = content[..size]
    preview: Text = match damage {
      :cut_off(pick) => preview_of(row[..Int(pick) % row.trim_chars(" ").size])
      :first_changed => "z{preview_of(row[1..])}"
      :replaced(words) => lookalike(format, words).first_bytes(size)
    }

    lines = lines_ending_in(format, gutter, row, preview)
    padding = if damage is :cut_off(_) { padding_shown(format, row, preview.size) } else { 0 }
    if padding > 0 {
      kept = concat([format.opening(), row[..size - padding]])
      expect is_only(read(paste(lines, is_squeezed)), 0, kept)
    } else {
      check_last_row(format, lines, row, gutter is none, is_squeezed)
    }
  }
}

test "a remark never brings the preview before it into the data" (
  any_format: Format,
  gutter: Blanks?,
  words: [(u8, Blanks); 11],
  blanks: Blanks,
  remark_size: u8,
  is_squeezed: Bool,
) {
  format = any_format.with_preview()
  remark = "{" ".repeat(blanks)}({"n".repeat(Int(remark_size) % 40)})"
  for size in 1..=format.row_size.bytes {
    row = lookalike(format, words).bytes[..size].list()
    var lines = lines_ending_in(format, gutter, row, preview_of(row))

    // The remark is typed after the dump is pasted.
    lines = lines.map(line => paste([line], is_squeezed))
    lines[8].add(remark)
    dump = read(paste(lines))
    expect reads_row(dump, format.opening(), row) or leaves_row(dump, format.opening())
  }
}
