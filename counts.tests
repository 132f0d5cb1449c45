// How many numbers a ruler has, and what it counts by.
fn counted(line: Str) -> (Int, Int)? { count_of_ruler(line).map(count => (count.size, count.step)) }

test counted {
  "0 1 2 3"                                   => (4, 1)
  "00 01 02 03 04 05 06 07-08 09 0a 0B"       => (12, 1)
  "0  1  2  3  4  5  6  7 | 8  9 10 11 |"     => (12, 1)
  "Offset(h) 00   02   04   06  Decoded text" => (4, 2)
  "00 04 08 12"                               => (4, 4)
  "00 08 10 18"                               => (4, 8)
  "0 1 2"                                     => none
  "1 2 3 4"                                   => none
  "00 00 00 00"                               => none
  "000 001 002 003"                           => none
  "00 01 02 03 04 05 06 07 08 09 0a 11"       => none
}

expect counted("0 1 2 3 \n") == (4, 1)

test "a ruler can have a caption on either side, and a prefix" {
  before = each(
    "",
    "Offset(d)",
    "ADDR:",
    "- offset -",
    "Bank 0",
    "[    3.100000] eeprom:",
    "2027-01-08 10:00:00",
    "Dec 12 23:59:59 app[12]:",
    "01-08 10:00:00.123  1234  1234 D Net :",
  )

  after = each("", "ASCII", "0123", "|01234567 89ABCDEF|", "UTF-8", "page 2", "text:")
  expect counted("{before} 00 01 02 03  {after}".trim()) == (4, 1)
}

test "a count that goes wrong has no caption" {
  after = each("05 04", "03", "ff", "??", "O4", "0405", "004", "04]", "xyz 05 06", "0 1 2 3")
  expect counted("00 01 02 03 {after}") is none
  expect counted("{each("ff", "00", "code: 48", "48 89 e5 41 and")} 00 01 02 03") is none
  expect counted("10:00:00 01 02 03 04") is none
}

test "a row whose bytes count up is no ruler, even if it's damaged" {
  before = each(
    "0000:",
    "7ff0",
    "8:",
    "0x4050 <a+8>:",
    "0O10:",
    "1O00",
    "rx 0010:",
    "+44",
    "a.log:3:0010",
    "rx 0x10 <a>:",
    "0000: ??",
    "0000: 7",
    "100a :",
  )
  expect counted("{before} 00 01 02 03") is none
  expect counted(each("00: 01 02 03 04", "00| 01 02 03 04")) is none
  expect counted(each("00 01 02 03  |....|", "00 01 02 03  |..O.|", "00  01 02 03 04  ...."))
    is none
}

test "a row whose preview counts up is no ruler" {
  before = each("", "0000: ", "rx 7ff0: ")
  groups = each("78 20 30 20 31 20 32 20 33", "78203020 31203220 33", "7820302031203220 33")
  expect counted("{before}{groups}  {each("x 0 1 2 3", "|x 0 1 2 3|")}") is none
}

fn could_be_row(line: Str) -> Bool {
  (count_of_ruler(line) else panic("no count")).could_be_row(line)
}

expect could_be_row(each("00 01 02 03", "data: 00 01 02 03", "00  1 02 03", "00 01 02 03  |abcd|"))
expect not could_be_row(each("0 1 2 3", "Offset 00 01 02 03", "00 01 02 03  0123"))
