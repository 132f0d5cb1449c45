// Other text around a dump, or inside it, never changes the bytes that are vouched for.
import hexdump { read }
import ./helpers { is_only, run }
import ./printer { Chunk, Format, bytes_of, paste }

const top = "48 65 6c 6c 6f 20 77 6f"
const bottom = "72 6c 64 21 0a 00 01 02"
const message = "Hello world!\n\u{0}\u{1}\u{2}"

test "a row behind a label is unread" {
  expect read("{each("data: ", "data=", "[")}{top}\n{bottom}").bytes() fails :unread_line(1)
  expect read("data: 4865 6c6c\n6f").unread_lines == [1]
}

test "with no offsets, a line between two rows may stand for others" {
  middle = each("...", "[snip]", "--", "?? ?? ?? ?? ?? ?? ?? ??")
  dump = read("{top}\n{middle}\n{bottom}")
  expect dump.runs == [run(0, message)] and dump.unread_lines == [2]
}

test "a heading isn't a mangled row" {
  heading = each("len=4", "0  1  2  3", "4 bytes:")
  expect read("{heading}\n0100: 61 62 63 64  abcd").bytes() == "abcd".bytes
  expect read("2027-01-08\n0000: 61 62 63 64  abcd").bytes() == "abcd".bytes
}

test "a signature isn't a row" {
  dump = read("Ed wrote:\n{top}\n{bottom}\n{each("\nThanks,\n", "")}Ed")
  expect is_only(dump, 0, message)
}

test "a word that could be a row is unread if it stands apart" {
  dump = read("{top}\n{bottom}\n{each("", "Thanks,")}\n{each("ed", "42")}")
  expect dump.runs == [run(0, message)] and dump.unread_lines == [4]
  expect read("42\n{top}\n{bottom}").bytes() fails :unread_line(1)
}

test "a row that isn't the size of most others is unread, unless it's a short last one" {
  expect read("{top}\n{each("00 01", "{top} 00")}\n{bottom}").bytes() fails :unread_line(2)
  expect read("48\n65 6c 6c\n6f 21").bytes() == "Hello!".bytes
  expect read("{top}\n\n{bottom}\n\n21").bytes() == "{message}!".bytes
}

table Prose | text: Str {
  blank     | ""
  greeting  | "Hi all,"
  sentence  | "It crashed on this input, which has 12 bad records:"
  prompt    | "$ xxd -l 256 face.bin"
  label     | "data:"
  date      | "Date: Fri, 08 Jan 2027 12:30:45"
  fence     | "```"
  ellipsis  | "..."
  snip      | "[snip]"
  dashes    | "--"
  thanks    | "Thanks,"
  signature | "Ed"
}

// These could pass for part of a dump.
table Lookalike | text: Str {
  word          | "ed"
  longer_word   | "cafe"
  number        | "42"
  year          | "2027"
  count         | "12 bytes"
  words         | "be ad"
  packet        | "12:00:01.000000 IP 10.0.0.1.53 > 10.0.0.2.4000: UDP, length 24"
}

fn lines_of(texts: [Prose]) -> List<Text> { texts.map(prose => copy prose.text) }

test "ordinary text around a dump is ignored" (
  format: Format,
  chunks: List<Chunk>,
  before: List<Prose>,
  after: List<Prose>,
  is_squeezed: Bool,
) {
  bytes = format.opening() + bytes_of(chunks)
  lines = lines_of(before.first_items(6)) + format.lines(0, bytes) + lines_of(after.first_items(6))
  expect read(paste(lines, is_squeezed), format.needed_hints()).bytes() == bytes
}

test "a line that looks like data is never added to the bytes" (
  format: Format,
  chunks: List<Chunk>,
  stray: Lookalike,
  between: Prose,
  is_before: Bool,
) {
  bytes = format.opening() + bytes_of(chunks)
  var parts: List<Text> = [paste(format.lines(0, bytes)), between.text, stray.text]
  if is_before { parts.reverse() }
  dump = read(paste(parts), format.needed_hints())
  expect (dump.bytes() catch _ { return }) == bytes
}

test "rows that were replaced by other text are reported" (format: Format, prose: Prose, pick: u8) {
  size = format.row_size.bytes
  lost = 1 + Int(pick) % 6
  var lines = format.lines(0, format.opening())
  lines[lost] = if prose == :blank { "(cut)" } else { prose.text }
  dump = read(paste(lines), format.needed_hints())
  if format.offsets == :absent {
    expect dump.unread_lines == [lost + 1]
  } else {
    expect dump.gaps.map(gap => (gap.start, gap.end)) == [(lost * size, (lost + 1) * size)]
  }
}

test "any row behind a label is unread" (format: Format, pick: u8) {
  at = Int(pick) % 8
  var lines = format.lines(0, format.opening())
  lines[at] = "data: {lines[at].trim()}"
  expect read(paste(lines)).unread_lines == [at + 1]
}
