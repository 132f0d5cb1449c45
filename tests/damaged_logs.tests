// A damaged row counts against its own dump, wherever it stands in it, and against no other.
import hexdump { read_all }
import ./helpers { listing }

const first = "0000: 61 62 63 64  abcd"
const second = "0004: 65 66 67 68  efgh"

fn unread(line: Int) -> Text {
  "line {line} seems to belong to the dump, but couldn't be used"
}

test "a mangled last row is unread" {
  last = each(
    "0O04: 65  e",
    "0004: 6da296a",
    "00 04: 65",
    "0004:65 66",
    "000: 65 66",
    "????: 65 66 67 68",
    "*",
  )
  expect listing("{first}\n{last}\n{first}") == ["1-2 {unread(2)}", "3-3 abcd"]
}

test "a last row whose offset is mistyped is unread, even after other text" {
  expect listing("{first}\nand then\n0O04: 65 66  ef") == ["1-3 {unread(3)}"]
}

test "a mangled first row goes with the rows below it" {
  top = each("0O00: 61 62 63 64  abcd", "0000: 6da296a")
  expect listing("{first}\n{each("got:", "0004:")}\n{top}\n{second}")[1] == "3-4 @4 {unread(3)}"
  expect listing("{first}\n0000: 6da296a\n{second}") == ["1-1 abcd", "2-3 @4 {unread(2)}"]
  expect listing("{first}\n0004:\n0000:61 62 63 64\n{second}") == ["1-2 abcd", "3-4 @4 {unread(3)}"]
}

test "damage doesn't cut rows with no offsets in two" {
  row = "61 62 63 64 65 66 67 68"
  middle = each("0000 00 00 00 00 00 00", "48 6 73 74 3a 20 20 3a  Host:  :")
  expect listing("{row}\n{middle}\n{row}") == ["1-3 {unread(2)}"]
}

test "a first row behind a label is missed, where no offset would show that it's lost" {
  label = each("data: ", "10:00:00 INFO payload=")
  expect listing("{label}61 62 63 64\n65 66 67 68") == ["1-2 {unread(1)}"]
}

test "a log's other lines don't count against the dump beside them" {
  other = each("2027-01-08 10:00:01 WARN code:", "Jan 31 23:59:59 app:", "code:") + " 48 89 e5 41"
  text = "{other}\n{second}\n{other}"
  expect listing(text) == ["2-2 @4 efgh"] and read_all(text).leftovers == [1, 3]
}

expect listing("12 bytes\n{second}\n\nThanks,\nEd") == ["2-2 @4 efgh"]

test "a stray character in an offset doesn't make a prefix of the digits before it" {
  prefix = each("", "rx: ")
  last = each("0?04: 65 66  ef", "00 04: 65 66  ef")
  expect listing("{prefix}{first}\n{prefix}{last}") == ["1-2 {unread(2)}"]
}

test "a mangled closing offset is no heading" {
  expect listing("{first}\n{each("00O4:", "00 04:", "004:")}") == ["1-2 {unread(2)}"]
}

test "a bad group doesn't take a last row that has no offset out of its dump" {
  row = "61 62 63 64 65 66 67 68"
  expect listing("{row}\n{row}\n{each("caO", "O")} 59 27 b8 33 20") == ["1-3 {unread(3)}"]
  all = read_all("5468 6520 6b2? 6272\n666f 7820 6a75 6d70\n43c6 977a")
  expect all.dumps.map(found => found.last_line) == [3]
}
