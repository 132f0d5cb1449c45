// Dumps behind prefixes, from one source or several.
import hexdump { Gap, Hints, Mismatch, read_all }
import ./helpers { listing, run }

fn prefixes(text: [u8]) -> List<Text> {
  read_all(text).dumps.map(found => found.prefix.utf8_lossy())
}

test "two sources that interleave in dmesg each give their own dump" {
  text = """
    [    9.999998] eth0 rx: 00000000: 68 65 6c 6c 6f 20 77 6f  hello wo
    [    9.999999] eth0 tx: 00000000: 63 61 66 65 20 31 32 33  cafe 123
    [   10.000001] usb 1-1: new device number 12
    [   10.000002] eth0 rx: 00000008: 72 6c 64                 rld
    [   10.000003] eth0 tx: 00000008: 34 0a                    4.
    """

  expect listing(text) == ["1-4 hello world", "2-5 cafe 1234\n"]
  expect prefixes(text) == ["[    9.999998] eth0 rx:", "[    9.999999] eth0 tx:"]
  all = read_all(text)
  expect all.dumps.all(found => found.dump.ignored_lines == [3]) and all.leftovers == []
}

test "a mark and a closing offset have prefixes too" {
  [a, b, c] = each(
    ["Jan 31 23:59:59 app[12]: ", "Feb  1 00:00:00 app[12]: ", "Feb  1 00:00:01 app[12]: "],
    [" * "; 3],
    ["+"; 3],
    ["2027-01-08 10:00:00.120 DEBUG "; 3],
  )

  text = """
    {a}00000000  00 00 00 00 00 00 00 00  |........|
    {a}*
    {b}00000018  65 6e 64                 |end|
    {b}0000001b
    {c}00000040  6f 6b                    |ok|
    """

  expect listing(text) == ["1-4 {"\u{0}".repeat(24)}end", "5-5 @40 ok"]
  expect prefixes(text) == [a.trim(), c.trim()] and read_all(text).leftovers == []
  expect read_all(text, max_bytes: 29).dumps.map(found => found.dump.bytes().size) == [27, 2]
  expect read_all(text, max_bytes: 28) fails :too_large(28)
}

test "in logcat, damage in one dump doesn't spoil the next" {
  text = """
    01-08 10:00:00.123  1234  1234 D Net : 0000: 70 69 6e 67  |ping|
    01-08 10:00:00.125  1234  1234 D Net : 0008: 5a 62        |ab|
    01-08 10:00:01.001  1234  1234 D Net : 0000: 70 69 6e 67  |ping|
    01-08 10:00:01.002  1234  1234 D Net : 0004: 20 32        | 2|
    """

  expect listing(text) == ["1-2 the preview on line 2 disagrees with its data", "3-4 ping 2"]
  all = read_all(text)
  damaged = all.dumps[0].dump
  expect damaged.runs == [run(0, "ping"), run(8, "Zb")] and all.leftovers == []
  expect damaged.gaps == [Gap { start: 4, end: 8 }]
  expect damaged.mismatches == [Mismatch { line: 2, address: 8 }]
}

test "behind a prefix, a dump needs offsets and evidence" {
  top = """
    2027-01-08 10:00:00 INFO retrying after 10 20 40 seconds
    2027-01-08 10:00:01 WARN code: 48 89 e5 41 57 41 56 53
    """

  text = """
    {top}
    2027-01-08 10:00:02 DEBUG spi 0000: de ad be ef
    2027-01-08 10:00:02 DEBUG spi 0004: 01 02
    2027-01-08 10:00:03 DEBUG uart 0000: 11 22 33 44
    """

  expect listing(text) == ["3-4 deadbeef0102"] and read_all(text).leftovers == [2, 5]
  expect listing(top) == [] and read_all(top).leftovers == [2]
  expect listing(text, Hints { has_offsets: false }) == []
}

test "the evidence of one dump doesn't serve for the next" {
  rows = each("0000: 11 22 33 44", "got:\nspi 11 22 33 44  .\"3D")
  text = "spi 0000: 6f 6b  ok\nspi {rows}"
  expect listing(text) == ["1-1 ok"] and read_all(text).leftovers == [text.lines().size]
}

test "another source's dump doesn't stop a mark, but other text does" {
  (top, bottom) = ("rx 00: 61 62  ab\nrx *", "rx 06:")
  expect listing("{top}\n{each("tx ", "")}00: 63  c\n{bottom}") == ["1-4 ababab", "3-3 c"]
  between = each("link is down", "rx link is down", "tx 00: 63")
  expect read_all("{top}\n{between}\n{bottom}").dumps[0].dump.runs == [run(0, "ab")]
}

test "a mark or a row without the prefix is unread" {
  [found] = read_all("rx 00: 61 62  ab\n{each("*", "02: 63 64 xyz")}\nrx 04: 65  e").dumps
    else panic("there's one")

  expect found.dump.runs == [run(0, "ab"), run(4, "e")] and found.dump.unread_lines == [2]
}

test "a heading counts behind any prefix, and for every source below it" {
  heading = each("rx again:", "kernel: again:", "again:")
  expect listing("rx 00: 61  a\ntx 00: 62  b\n{heading}\nrx 08: 63  c\ntx 08: 64  d")
    == ["1-1 a", "2-2 b", "4-4 @8 c", "5-5 @8 d"]
}

test "a line with nothing but the prefix is blank, even if that's an asterisk" {
  text = "00: 7a  z\n/*\n * 00: 61 62  ab\n *\n * 04: 63 64  cd\n */"
  expect listing(text) == ["1-1 z", "3-5 the dump lacks 2 of its bytes, from 0x2"]
}

test "what read skips is no prefix by itself, but can be part of one" {
  text = "> 00: 61  a\n// 01: 62  b\n > é\u{a0}rx> 00: 63  c"
  expect listing(text) == ["1-2 ab", "3-3 c"] and prefixes(text) == ["", "> é\u{a0}rx>"]
}

test "each dump judges the other text by its own layout, and by where it stands" {
  between = "1.2\nup\nit is 01 02\n1.2\nit is 03 04\ndown\nout"
  text = "rx 00: 61 62  ab\ntx 00: 6162  ab\n{between}\nrx 02: 63  c\ntx 02: 63  c"
  [rx, tx] = read_all(text).dumps else panic("there are two")
  expect rx.dump.unread_lines == [3, 5, 7] and rx.dump.ignored_lines == [4, 6, 8, 9]
  expect tx.dump.unread_lines == [3] and tx.dump.ignored_lines == [4, 5, 6, 7, 8, 9]
}

test "no part of a prefix, or of a row that has no offset, passes for an offset" {
  text = each(
    "1799402401 00000000  42c53301",
    "     1\t0000  4444 a7",
    "10:00:00 68 65 6c 6c  hell\n10:00:04 6f 20 77 6f  o wo",
    "rx: 17 49 73 66\nrx: 20 10",
    "pid 1234 20 32 30 20 30 30 20 30   20 00 0\npid 1234 30 20 36 30 20           0 60",
    "rx: 31382030 6620c714 18 0f ..",
    "+ 2020 2020 2020 2020 2020 2020 2020 3920                 9\n"
      + "+ 5232 3030 3020 2030 3030 3020 2030 3030  2R00 00 00 00 00",
    "rx: 30 20 30 30 20 30 30 20  0 00 00\nrx: 30 30 20 30 30 20 30 30  00 00 00\nrx: 36 30 20  60",
  )

  expect listing(text) == []
}

test "an offset that could be a port, or data that could be a row, is settled by the next offset" {
  expect listing("a.log:1:9170: 33 33 33 33\na.log:2:9174:") == ["1-2 @9170 3333"]
}

test "a damaged row keeps a prefix of just an asterisk or a number, between another source's rows" {
  prefix = each(" * ", "12 ")
  text = "{prefix}00: 61  a\nrx 00: 62  b\n{prefix}0O: 61  a\nrx 01: 63  c"
  expect read_all(text).dumps.map(found => copy found.dump.unread_lines) == [[3], []]
}

test "a row that makes no dump is other text, and so comes between a heading and a row" {
  expect read_all("rx 00: 61  a\nagain:\ntx 00: 62\nrx 08: 63  c").dumps.size == 1
}

test "a group is a prefix only if previews leave it out, and there may be offsets" {
  text = "3132 0000 6162 6364\n3132 0004 6566 6768"
  expect prefixes(text) == [""]
  with_previews = "3132 0000 6162 6364  |abcd|\n3132 0004 6566 6768  |efgh|"
  expect prefixes(with_previews) == ["3132"]
  expect listing(with_previews, Hints { has_offsets: false }) == []
  expect listing(text, Hints { has_offsets: false, byte_order: :big })
    == ["1-2 12\u{0}\u{0}abcd12\u{0}\u{4}efgh"]
}

test "a time with nothing after it isn't a row" {
  expect listing("1799402401\n1799402402 00: 61  a") == ["2-2 a"]
}

test "a number at the end of a prefix isn't an offset, even before the offset 20" {
  prefix = "[ 3.100001] {each("port 0:", "port 1:", "conn 0x7f3a10:")}"
  text = """
    {prefix} 10  66 6f 78 20 6a 75 6d 70  |fox jump|
    {prefix} 18  73 20 6f 76 65 72 20 74  |s over t|
    {prefix} 20  68 65 20 6c 61 7a 79 20  |he lazy |
    """

  expect listing(text) == ["1-3 @10 fox jumps over the lazy "]
  expect prefixes(text) == [copy prefix] and read_all(text).leftovers == []
}

test "a lone row at 20 goes by its source, or makes no dump if 20 is plainly not its first byte" {
  expect listing("port 0: 00 61  a\nport 0: 01 62  b\nand:\nport 0: 20  63 64  cd")
    == ["1-2 ab", "4-4 @20 nothing shows whether the first column is offsets or data"]
  expect listing("port 0: 20{each("  61 62 63  abc", " 61 62 63  |abc|")}") == []
  expect listing("port 0: 20 61 62 63  {each(" abc", "| abc|")}") == ["1-1  abc"]
}

test "a first row of spaces doesn't go by the prefix that a damaged row seems to have" {
  rows = [
    "0000 2020 2020  |    |",
    "0004 20720 6162  |ab|",
    "0008 6162 6364  |abcd|",
    "000c 65  |e|",
  ]
  [found] = read_all(rows.map(row => "rx {row}").join("\n")).dumps else panic("there's one")
  expect found.first_line == 1 and found.dump.runs[0] == run(0, "    ")
}

test "a byte order mark is no part of a prefix, and CR LF is no part of a preview" {
  text = "\u{feff}rx 0000: 63 61 66 e9  |café|\r\nrx 0004: 21           |!|\r\n"
  expect listing(text) == ["1-2 636166e921"] and prefixes(text) == ["rx"]
  expect read_all(text).leftovers == []
}

test "two sources each judge a shared message, among rulers, a remark and a leftover" {
  text = """
    10:00:00 rx:       00 01 02 03
    10:00:00 rx: 0000: 70 69 6e 67  |ping|  <-- here
    10:00:01 tx: 0000: 70 6f 6e 67  |pong|
    10:00:01 retrying after 10 20 40 seconds
    10:00:02 rx:       00 01 02 03
    10:00:02 rx: 0004: 20 32        | 2|
    10:00:03 tx: 0008: 21           |!|
    10:00:04 code: 48 89 e5 41
    """

  all = read_all(text)
  expect all.dumps.map(found => (found.first_line, found.last_line)) == [(2, 6), (3, 7)]
  expect prefixes(text) == ["10:00:00 rx:", "10:00:01 tx:"] and all.leftovers == [8]

  rx = all.dumps[0].dump
  expect rx.runs == [run(0, "ping 2")] and rx.gaps == []
  expect rx.mismatches == [Mismatch { line: 2, address: 0 }] and rx.bytes() fails :mismatch(_)
  expect rx.unread_lines == [] and rx.ignored_lines == [4, 5]

  tx = all.dumps[1].dump
  expect tx.runs == [run(0, "pong"), run(8, "!")] and tx.gaps == [Gap { start: 4, end: 8 }]
  expect tx.mismatches == [] and tx.bytes() fails :unread_line(4)
  expect tx.unread_lines == [4] and tx.ignored_lines == [5]
}
