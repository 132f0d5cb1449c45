// Rulers that number a dump's columns are passed over, and rows that look like them aren't.
import codec
import hexdump { Mismatch, read, read_all }
import ./helpers { both_calls, is_only, listing, only_dump, run }

// Expects both calls to give these bytes, with these lines ignored.
fn check_gives(text: Str, address: Int, bytes: [u8], ignored: [Int]) {
  for dump in both_calls(text) {
    expect dump.bytes() == bytes and is_only(dump, address, bytes)
  }

  expect read(text).ignored_lines == ignored

  // A dump in a log lists only the lines between its first and last.
  found = only_dump(text)
  expect found.dump.ignored_lines
    == ignored.filter(line => found.first_line < line < found.last_line)
}

test "a ruler with captions is passed over" {
  text = """
    Offset(h) 00 01 02 03 04 05 06 07  Decoded text

    00000000  68 65 6C 6C 6F 20 77 6F  hello wo
    00000008  72 6C 64                 rld
    """

  check_gives(text, 0, "hello world", [1])
  expect listing(text) == ["3-4 hello world"]
}

test "a ruler with no captions is passed over, unless its count goes wrong" {
  text = """
               00 01 02 03 04 05 06 07
    00000100   68 65 6C 6C 6F 20 77 6F  hello wo
    00000108   72 6C 64                 rld
    """

  check_gives(text, 0x100, "hello world", [1])
  expect listing(text) == ["2-3 @100 hello world"]
  wrong = text.replace("01 02 03 04 05 06 07", each("01 02 03 04 05 07 06", "02 04 06 08 0a 0c 0e"))
  expect read(wrong).unread_lines == [1] and read_all(wrong).dumps[0].dump.unread_lines == [1]
}

test "a ruler doesn't stop a mark from filling" {
  text = """
    00000000  00 00 00 00 00 00 00 00  |........|
    *
              00 01 02 03 04 05 06 07  01234567
    00000018  65 6e 64                 |end|
    0000001b
    """

  check_gives(text, 0, "{"\u{0}".repeat(24)}end", [3])
}

test "a ruler in decimal is passed over" {
  text = """
    Offset(d) 00 01 02 03 04 05 06 07 08 09 10 11
    00000000  68 65 6C 6C 6F 20 77 6F 72 6C 64 2C  hello world,
    00000012  20 68 69                              hi
    """

  check_gives(text, 0, "hello world, hi", [1])
}

test "a ruler that counts by the size of a group is passed over" {
  text = """
    Offset(h) 00   02   04   06
    00000000  6865 6C6C 6F20 776F  hello wo
    00000008  726C 64              rld
    """

  check_gives(text, 0, "hello world", [1])
}

test "a caption is no evidence of the layout" {
  rows = "0010: 61 62 63 64"
  ruler = each("Offset(d) 00 01 02 03  Text", "dec 00 01 02 03", "face 0 1 2 3")
  expect read("{ruler}\n{ruler}\n{rows}").layout == read(rows).layout
  check_gives("{ruler}\n{rows}", 0x10, "abcd", [1])
}

test "a ruler makes no dump" {
  expect read(each("Offset(h) 00 01 02 03", "00 01 02 03  0123", "0 1 2 3")) fails :no_dump
}

test "a ruler doesn't set a mangled row apart from its dump" {
  text = "0000: 61 62 63 64\n0004: 65\n      00 01 02 03\n1.2"
  expect read(text).unread_lines == [4] and read_all(text).dumps[0].dump.unread_lines == [4]
}

test "with no offsets, a ruler that can't be a row is passed over" {
  ruler = each(" 0  1  2  3", "00 01 02 03  0123", "Offset 00 01 02 03  |0123|")
  check_gives("{ruler}\n61 62 63 64  abcd\n{ruler}\n65 66 67 68  efgh", 0, "abcdefgh", [1, 3])
  check_gives("00   02   04   06\n6162 6364 6566 6768  abcdefgh", 0, "abcdefgh", [1])
}

test "with no offsets, a row that counts up keeps its bytes" {
  check_gives("00 01 02 03", 0, [0, 1, 2, 3], [])
  check_gives("00 01 02 03\n04", 0, [0, 1, 2, 3, 4], [])
  check_gives("09 09 09 09\n00 02 04 06\n00 01 02 03", 0, [9, 9, 9, 9, 0, 2, 4, 6, 0, 1, 2, 3], [])
}

test "a damaged row that counts up is reported" {
  labeled = "data: 00 01 02 03\n04 05 06 07"
  expect read(labeled).unread_lines == [1] and read_all(labeled).dumps[0].dump.unread_lines == [1]
  expect read("Offset 00 01 02 03\n61 62 63 64  abcd").unread_lines == [1]
  expect read("00 01 02 03  |abcd|\n65 66 67 68  |efgh|").bytes() fails :mismatch(_)
  expect read("00 01 02 03  ....\n0004: 65 66 67 68  efgh").unread_lines == [1]
}

test "a row that counts up keeps its bytes if its offset could be a caption or the first number" {
  check_gives("face: 00 01 02 03", 0xface, [0, 1, 2, 3], [])
  check_gives("fffc  00 01 02 03\n10000  04", 0xfffc, [0, 1, 2, 3, 4], [])
  check_gives("fff8: 09 09 09 09\nfffc: 00 01 02 03", 0xfff8, [9, 9, 9, 9, 0, 1, 2, 3], [])
  check_gives("00  01 02 03 04\n04  05", 0, [1, 2, 3, 4, 5], [])
  for dump in both_calls("00  01 02 03 04\n*\n08  05\n09") {
    expect is_only(dump, 0, [1, 2, 3, 4, 1, 2, 3, 4, 5]) and dump.ignored_lines == []
    expect dump.layout.has_offsets == :assumed(true)
  }
}

test "rulers behind a prefix are passed over" {
  text = """
    [    3.100000] eeprom:        0  1  2  3  4  5  6  7
    [    3.100001] eeprom: 0040: 68 65 6c 6c 6f 20 77 6f  hello wo
    [    3.100002] eeprom:       00 01 02 03 04 05 06 07
    [    3.100003] eeprom: 0048: 72 6c 64                 rld
    """

  all = read_all(text)
  expect listing(text) == ["2-4 @40 hello world"]
  expect all.dumps[0].dump.ignored_lines == [3] and all.leftovers == []
}

test "a ruler doesn't come between a heading and its dump" {
  text = """
    boot:
              00 01 02 03
    00000000: 70 69 6e 67  |ping|
    config:
              00 01 02 03
    00000040: 70 6f 6e 67  |pong|
    """

  expect listing(text) == ["3-3 ping", "6-6 @40 pong"] and read_all(text).leftovers == []
}

test "a ruler that ends in a colon is no heading" {
  expect read_all("0000: 61  a\n0 1 2 3  text:\n0008: 62  b").dumps.size == 1
}

test "a ruler that has no dump isn't a leftover, unless it could be a key" {
  numbers = each("00 01 02 03  0123", "0 1 2 3", "00 04 08 0c")
  all = read_all("up\n{each("Offset(h)", "10:00:00 spi:")} {numbers}")
  expect all.dumps.is_empty() and all.leftovers == []
  expect read_all("code: {each("00 11 22 33", "00 01 02 03 05")}").leftovers == [1]
  expect read_all("up\n{each("Offset(h)", "10:00:00 spi:")} 00 01 02 03").leftovers == [2]
}

test "each dump lists the rulers among its lines, whatever their prefix" {
  ruler = "{each("rx", "tx", "other", "")} 00 01 02 03"
  text = "rx 00: 61 62 63 64  abcd\ntx 00: 65  e\nrx *\n{ruler}\nrx 08:\ntx 01: 66  f"
  all = read_all(text)
  expect listing(text) == ["1-5 abcdabcd", "2-6 ef"]
  expect all.dumps.all(found => found.dump.ignored_lines == [4]) and all.leftovers == []
}

test "a row that counts up keeps its bytes near a dump with offsets" {
  (row, ping) = ("00 01 02 03", "0000: 70 69 6e 67  ping")
  expect listing("key:\n  {row}\n{each("sent:", "$ xxd a")}\n{ping}")
    == ["2-2 \u{0}\u{1}\u{2}\u{3}", "4-4 ping"]
  expect listing("ff ff ff ff\n{row}\n{ping}") == ["1-2 ffffffff00010203", "3-3 ping"]
  expect listing("{ping}\n0004:\n{row}\nff") == ["1-2 ping", "3-4 00010203ff"]
}

test "a line that counts up is a dump's ruler if it's nearer to it, or stands over its groups" {
  (ruler, ping) = ("00 01 02 03", "0000: 70 69 6e 67  ping")
  middle = each("\n{ruler}", "      {ruler}\npage one")
  expect listing("ff ff ff ff\n{middle}\n{ping}") == ["1-1 ffffffff", "4-4 ping"]
  expect listing("{ruler}\n-----------\n{ping}") == ["3-3 ping"]
}

test "the times before two rulers aren't offsets, even if they keep in step" {
  lines = ["0 1 2 3", "00: 61 62", "02: 63 64", "04: 65 66", "0 1 2 3", "06: 67 68"]
  text = List.filled_by(lines.size, i => "{1799402401 + i} dead beef cafe: {lines[i]}").join("\n")
  expect listing(text) == ["2-6 abcdefgh"]
}

test "a short row whose preview is like a group doesn't set the size that a ruler counts by" {
  text = "rx 00: 64636261 68676665  abcdefgh\nrx 08:     3030           00\nrx 00 04 08 0c\nrx 0a:"
  expect listing(text) == ["1-4 abcdefgh00"]
}

test "a key that counts up doesn't lose its first row to a label" {
  text = "Key   00 01 02 03 04 05 06 {each("07", "ff")}\n      08 09 0a 0b 0c 0d 0e 0f"
  for dump in both_calls(text) {
    expect dump.runs == [run(0, [8, 9, 10, 11, 12, 13, 14, 15])] and dump.unread_lines == [1]
    expect dump.bytes() fails :unread_line(1)
  }
}

test "a key that counts up doesn't lose a middle row to a word after it" {
  text = """
    de ad be ef 11 22 33 44
    00 01 02 03 04 05 06 07  payload
    ca fe ba be 55 66 77 88
    """

  bytes = codec.from_hex("deadbeef112233440001020304050607cafebabe55667788") else panic("not hex")
  for dump in both_calls(text) {
    expect dump.runs == [run(0, bytes)] and dump.gaps == []
    expect dump.mismatches == [Mismatch { line: 2, address: 8 }]
    expect dump.bytes() fails :mismatch(_)
  }
}

test "a key that counts up is a leftover, if it numbers no dump" {
  below = each("", "\n2027001", "\n10:00:01 link up\n10:00:02 rx: 0000: 70 69 6e 67  |ping|")
  all = read_all("10:00:00 key: 00 01 02 03 04 05 06 07{below}")
  expect all.dumps.size == below.count("ping") and all.leftovers == [1]
}

test "a ruler with captions numbers a dump that's beside it, around it or under its numbers" {
  (ruler, ping) = ("Addr: 00 01 02 03  Text", "0010: 70 69 6e 67  ping")
  text = each(
    "ff ff ff ff\nAddr 00 01 02 03\n{ping}",
    "{ruler}\n000c: 7 69 6e 67  ping\n{ping}",
    "{ping}\npage two\n{ruler.replace(":", "ess")}\nstill here\n0014: 21  !",
    "{ruler}\nsent:\n{ping}",
  )

  expect read_all(text).leftovers == [] and read_all(text).dumps.last()?.dump.runs.size == 1
}
