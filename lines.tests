fn tidied(text: [u8]) -> List<Text> { tidy_lines(text).map(line => line.utf8_lossy()) }

expect tidied("\u{feff}  00 41  \r\n> > 10 42\n// *\n#") == ["00 41", "10 42", "*", ""]
expect tidied("\u{a0}00\u{a0}\u{a0}41") == ["00  41"]

test "a character outside ASCII takes one column, in UTF-8 or not" {
  expect tidy_lines("a·b") == [['a', other_character, 'b']]
  expect tidy_lines(['a', 0xb7, 'b']) == [['a', other_character, 'b']]
}

fn hex_offset(line: Str) -> u64? { (try leading_offset(line)).value(16) }

expect hex_offset("0000020 41") == 0x20
expect hex_offset("0x001A:  4142") == 0x1a
expect hex_offset("00000010| 41") == 0x10
expect hex_offset("0x401126 <main+4>:\t0x55") == 0x401126
expect hex_offset("00007ff6`00001000  4d") == 0x7ff6_0000_1000
expect hex_offset("ffffffffffffffff") == 0xffff_ffff_ffff_ffff

expect hex_offset(each("10000000000000000", "adding 12", "12:30", "2027-01-08", "0x", "```", ""))
  is none

table SymbolPart | text: Str {
  word           | "Box"
  scope          | "::get"
  template       | "<int, char>"
  operator       | "operator>>"
  signature      | "(int) const"
  displacement   | "+12"
}

test "an offset takes in the whole of any symbol" (parts: List<SymbolPart>) {
  label = "0x4050 <{parts.map(part => part.text).join("")}>:"
  expect leading_offset(label + each("", "\t0x48", " 3e 3a  >:"))?.end == label.size
}

fn words_of(text: Str) -> List<Str> { find_words(text).map(word => text[word.start..word.end]) }

expect words_of(" - 06 07-08 | 09\t-- 0a-  x-y") == ["06", "07", "08", "09", "--", "0a", "x-y"]
