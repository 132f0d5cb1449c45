// A remark after a correct preview makes its row a mismatch, and costs no bytes.
import hexdump { Dump, Hints, Mismatch, read, read_all }
import ./helpers { both_calls, is_only, run }
import ./loggers { Logger }
import ./printer { Blanks, Chunk, Format, bytes_of, lookalike, paste }

test "a remark doesn't cost a row whose preview starts like a group" {
  text = """
     2000 31322061 70706c65 7320616e 64207065  12 apples and pe  <-- here
     2010 617273                               ars
    """

  for dump in both_calls(text) {
    expect dump.runs == [run(0x2000, "12 apples and pears")] and dump.gaps == []
    expect dump.mismatches == [Mismatch { line: 1, address: 0x2000 }]
    expect dump.bytes() fails :mismatch(_)
  }
}

test "a remark doesn't make data of a preview that starts like a group" {
  text = """
    00000000: 3230 3237 2020 2020 2020 2020 2020 2020  2027              <-- here
    00000010: 746f 7461 6c20 6973 2031 3520 4555 522e  total is 15 EUR.
    00000020: 0a                                       .
    """

  for dump in both_calls(text) {
    expect dump.runs == [run(0, "{"2027".pad_end(16)}total is 15 EUR.\n")] and dump.conflicts == []
    expect dump.mismatches == [Mismatch { line: 1, address: 0 }]
  }
}

table Remark | text: Str {
  arrow      | "<-- here"
  sentence   | "(this is where the length goes wrong, I think, since it should be 12)"
  label      | "bad length:"
  numbers    | "12 3456 or so"
  row        | "<-- should be 0010: 61 62  ab"
}

// What a row holds. Its preview may look like the groups of the dump, or like shorter ones.
type RowContent = words([(u8, Blanks); 11]) | number(u8) | chunks([Chunk; 2])

fn RowContent.bytes(self, format: Format) -> List<u8> {
  start = match self {
    :words(words) => copy lookalike(format, words).bytes
    :number(byte) => copy "{byte.hex(2)} apples ".bytes
    :chunks(chunks) => concat(["x", bytes_of(chunks)])
  }

  (start + format.opening())[..format.row_size.bytes].list()
}

test "a remark on a row that has an offset after it changes no run, in either call" (
  any_format: Format,
  contents: [RowContent; 3],
  size: u8,
  pick: u8,
  remark: Remark,
  blanks: Blanks,
  logger: Logger,
  is_squeezed: Bool,
) {
  format = any_format.with_offsets().with_preview()
  row_size = format.row_size.bytes
  least = if format.offsets == :closed { 1 } else { row_size + 1 }
  bytes = contents.flat_map(content => content.bytes(format))[..least + Int(size) % (2 * row_size)]
  plain = format.lines(0x2000, bytes).map(line => paste([line], is_squeezed))
  at = Int(pick) % (plain.size - 1)
  if plain[at] == "*" { return }
  var lines = copy plain
  lines[at] = "{lines[at].trim_end()}{" ".repeat(blanks)}{remark.text}"

  // A dump of a row or two may not show its layout even with no remark.
  if read(paste(plain)).runs[0].bytes != bytes { return }
  check_remarked(read(paste(lines)), read(paste(plain)), at + 1)
  [model] = read_all(logger.log(plain)).dumps else return
  [found] = read_all(logger.log(lines)).dumps else panic("the log should have one dump")
  check_remarked(found.dump, model.dump, at + 1)
}

fn check_remarked(dump: Dump, model: Dump, line: Int) {
  expect dump.runs == model.runs and dump.gaps == model.gaps and dump.conflicts == []
  expect dump.mismatches.map(mismatch => mismatch.line) == [line] and dump.unread_lines == []
}

test "a remark costs neither the byte order that its preview shows, nor a repeat" {
  for dump in both_calls("0000: 6261 6463  abcd  <-- here\n*\n0008:   0a       .") {
    expect dump.runs == [run(0, "abcdabcd\n")] and dump.layout.byte_order == :inferred(:little)
    expect dump.mismatches == [Mismatch { line: 1, address: 0 }]
  }
}

test "a row keeps its prefix if other text, or a remark on every row, stands before the next" {
  rows = ["10 3132 2061  12 a  <-- this one", "and then", "14 62         b  <-- and this", "15"]
  [found] = read_all(rows.map(row => "spi: {row}").join("\n")).dumps else panic("there's one")
  expect found.dump.runs == [run(0x10, "12 ab")] and found.prefix == "spi:".bytes
  expect found.dump.mismatches.map(mismatch => mismatch.line) == [1, 3]
}

test "a row of threes can have a remark that starts with a digit" {
  for dump in both_calls("2000 33333333 3333 {each("bad length", "12 or so")}\n2004 30 0") {
    expect dump.runs == [run(0x2000, "33330")] and dump.mismatches.size == 1
  }
}

test "neither groups that spell those before them nor a wrong preview of spaces are a remark" {
  threes = "00: 61 62 63 64 65 66 67 68  abcdefgh\n08: 33 33 33 33 33 33 00 00  33333..\n10: 21  !"
  expect read(threes).runs == [run(0, "abcdefgh333333\u{0}\u{0}!")]
  broken = read("00: 6162 6364 6566 6768  abcdefgh\n08: 3333 3333 3333 3333x  33333333\n*\n20:")
  expect broken.runs == [run(0, "abcdefgh333333")]
  spaces = read("00: 20 20 20 20  {each("| 7  |", "|", "0|    |")}\n04: 20 20        |  |")
  expect spaces.mismatches == [Mismatch { line: 1, address: 0 }]
}

test "no remark is cut off a line of other text, in a dump that has no offsets" {
  text = "0x2000 - 54 68 65 The |x|\n0x2003 - and so on\n\n61 62 63 64 65 66 67 68"
  dump = read(text, Hints { has_offsets: false })
  expect is_only(dump, 0, "abcdefgh") and dump.ignored_lines == [1, 2]
}
