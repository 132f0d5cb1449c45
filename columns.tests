// The columns of " 61 62 63 64  abcd".
const four_bytes = Columns {
  group: GroupShape { size: 1, has_prefix: false },
  slots: List.filled_by(4, i => Span { start: 1 + 3 * i, end: 3 + 3 * i }),
  row_size: 4,
  has_preview: true,
  gutter: 2,
}

// Shows a split as data/preview, with _ for each byte of indent and ? for each missing one.
fn split(text: Str, columns: Columns = four_bytes) -> Text? {
  body = try columns.split(text)
  cells = body.cells.map(cell => cell else '?')
  "{"_".repeat(body.indent)}{cells.utf8_lossy()}/{body.preview.utf8_lossy()}"
}

expect split(" 61 62 63 64  abcd") == "abcd/abcd"
expect split(" 61 62        ab") == "ab/ab"
expect split(" 61 62 63") == "abc/"
expect split(" hello") is none

test "a byte keeps its place when others are blank or unreadable" {
  expect split("       63 64    cd") == "__cd/cd"
  expect split(" 61    ?? 64  a ?d") == "a??d/a ?d"
}

test "a line that has lost its spacing is split by its preview" {
  expect split(" 61 62 ab") == "ab/ab"
  expect split(" 20 30 30 | 00|") == " 00/| 00|"
  expect split(" 20 | |") == " /| |"
  expect split(" 61 62 63 64 65 66  abcdef") == "abcdef/abcdef"
  expect split(" 61 62 ac", Columns { ..four_bytes, gutter: 1 }) == "ab/ac"
}

test "the preview doesn't stand in for a group that was deleted" {
  expect split(" 61 62 64  ab d") == "abd/ab d"
}

test "without a preview, a row can be of any length" {
  expect split(" 33 33 33 33 33 33", Columns { ..four_bytes, has_preview: false }) == "333333/"
  expect split(" 20 20 33 33 33", Columns { ..four_bytes, has_preview: false }) == "  333/"
}

type RowSize = Int where 1 <= it <= 4

test "nothing in the preview column is read as data" (size: RowSize, words: List<u8>) {
  preview = words.map(word => word.hex(2)).join(" ") + each("", " A", "ab")
  line = "{" 61".repeat(size).pad_end(12)}  {preview}".trim_end()
  expect split(line) == "{"a".repeat(size)}/{preview.trim()}"
}
