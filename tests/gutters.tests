// Rows whose spacing doesn't show where the data stops and the preview starts.
import hexdump { Mismatch, read }
import ./helpers { is_only, run }
import ./printer { Blanks, Chunk, Format, bytes_of, lookalike, paste, preview_of }

const two_rows = "00: 61 62 63 64 65 66 67 68 abcdefgh\n08: 61 62 63 64 65 66 67 68 abcdefgh\n"
const letters = "abcdefghabcdefgh"

test "two blanks in the preview of an unpadded row aren't its gutter" {
  expect is_only(read(two_rows + "10: 61 62 20 20 63 64 65 ab  cde"), 0, letters + "ab  cde")
}

test "a preview that follows its data directly is never read as data" (
  any_format: Format,
  gutter: Blanks,
  words: [(u8, Blanks); 11],
) {
  format = Format { ..any_format.with_preview(), has_repeat_marks: false }
  size = format.row_size.bytes
  for last_size in 1..=size {
    bytes = format.opening() + lookalike(format, words).bytes[..last_size].list()
    var lines = format.lines(0, bytes)
    for i, row in bytes.chunks(size).list() {
      lines[i] = format.unpadded_row(i * size, row, gutter, preview_of(row))
    }

    expect is_only(read(paste(lines)), 0, bytes)
  }
}

test "a preview isn't read as data to make the row agree with it" {
  text = two_rows + "10: 20 20 20 20 20 20 20 20 41 A"
  expect read(text).runs == [run(0, letters)] and read(text).unread_lines == [3]
  dump = read(text + "\n18:")
  expect dump.runs == [run(0, letters + " ".repeat(8))]
  expect dump.bytes() fails :mismatch(Mismatch { line: 3, address: 16 })
}

test "no text that fits in the preview column lengthens a full row" (
  any_format: Format,
  gutter: Blanks,
  start: [u8; 2],
  extra: [u8; 8],
) {
  format = any_format.with_offsets().with_preview()
  size = format.row_size.bytes
  head = format.opening()
  var row = start[..each(0..=2)].list()
  row.grow_to(size, ' ')

  // This is how the line would go on if the row had one more group.
  group = extra[..format.group_size.bytes].list()
  preview = "{group.map(byte => byte.hex(2)).join("")} {preview_of(row).trim()} {preview_of(group)}"
  line = Format { ..format, preview: :bare }.unpadded_row(
    head.size,
    row,
    gutter,
    preview.first_bytes(size),
  )
  dump = read(paste(format.lines(0, head)[..8] + [line]))
  expect dump.runs.all(found => found.end() <= head.size + size)
}

test "a full row keeps its data when its preview is wrong or lost" {
  preview = each(" 2b0defg", " 2Z", "")
  dump = read(two_rows + "10: 32 5a 30 64 65 66 67 20{preview}\n18: 21 !")
  expect dump.runs == [run(0, letters + "2Z0defg !")]
  expect dump.mismatches == [Mismatch { line: 3, address: 16 }]
}

type PreviewChange = cut_off(u8) | replaced([(u8, Blanks); 11])

test "no preview changes the data of a row that has an offset after it" (
  any_format: Format,
  gutter: Blanks,
  chunks: List<Chunk>,
  change: PreviewChange,
  is_squeezed: Bool,
) {
  format = Format { ..any_format.with_preview(), offsets: :closed }
  head = format.opening()

  // No digit shows an "x". Without one, "33 33 33" could be a good row of two bytes.
  tail = concat(["x", bytes_of(chunks).first_items(each(format.row_size.bytes - 2, 100))])
  row = tail.first_items(format.row_size.bytes)
  preview: Text = match change {
    :cut_off(pick) => preview_of(row[..Int(pick) % row.size])
    :replaced(words) => lookalike(format, words).first_bytes(row.size)
  }

  var lines = format.lines(0, head + tail)
  lines[8] = format.unpadded_row(head.size, row, gutter, preview)
  dump = read(paste(lines, is_squeezed))
  expect dump.runs == [run(0, head + tail)] and dump.gaps == []
  expect dump.mismatches
    == if preview.trim() == preview_of(row).trim() {
      []
    } else {
      [Mismatch { line: 9, address: head.size }]
    }
}
