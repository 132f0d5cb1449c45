// Takes one line apart into an offset and words, without yet deciding which words are data.

// Stands for any character outside ASCII, so that each character of a line takes one column.
pub const other_character: u8 = 0x80

const no_break_space = '\u{a0}'
const byte_order_mark = "\u{feff}"

pub const blanks = ascii_set(" \t")
pub const decimal_digits = ascii_set("0123456789")
pub const letters = ascii_set_where(c => c is 'a'..='z' | 'A'..='Z')
pub const hex_digits = ascii_set("0123456789abcdefABCDEF")
pub const letters_and_digits = ascii_set_where(c => c is '0'..='9' | 'a'..='z' | 'A'..='Z')

// What may come before a row, when it's indented, quoted in an e-mail or kept in a comment.
const margin = ascii_set(" \t>#/|")

// WinDbg puts a backtick in the middle of an address.
pub const offset_digits = ascii_set("0123456789abcdefABCDEF`")

// Splits pasted text into lines of one byte for each character, without margins or trailing blanks.
pub fn tidy_lines(text: [u8]) -> List<List<u8>> { split_lines(text).map(line => tidy(line)) }

pub fn split_lines(text: [u8]) -> List<[u8]> {
  (text.strip_prefix(byte_order_mark) else text).lines()
}

pub fn tidy(line: [u8]) -> List<u8> {
  if line.is_ascii() { return copy trimmed(line) }
  var narrow = List<u8>(), at = 0
  while at < line.size {
    (character, size) = character_at(line, at)
    narrow.push(one_byte_for(character))
    at += size
  }

  copy trimmed(narrow)
}

// Where a line has the character that's at this column once it's tidied.
pub fn position_of(line: [u8], column: Size) -> Size {
  var at: Size = 0, passed = 0
  loop {
    (character, size) = character_at(line, at)
    if passed > 0 or not margin.has(one_byte_for(character)) { passed += 1 }
    if passed > column { return at }
    at += size
  }
}

// A byte that isn't UTF-8 is a character of some older encoding.
fn character_at(line: [u8], at: Size) -> (Char, Size) {
  line.decode_char(at) else (Char(line[at]), 1)
}

fn one_byte_for(character: Char) -> u8 {
  if character == no_break_space { return ' ' }  // Web pages use these to keep their columns.
  if Int(character) < 0x80 { u8(Int(character)) } else { other_character }
}

fn trimmed(line: [u8]) -> [u8] { line[line.skip(0, margin)..].trim_end() }

// The number at the start of a line, whose base isn't known yet.
pub data Offset {
  digits: [u8],
  // Whether it begins with 0x.
  has_prefix: Bool,
  // Whether it ends with a colon or a bar.
  has_suffix: Bool,
  // The column after the offset and its punctuation.
  end: Size,
}

// Reads an offset such as "0000020", "0x0010:" or "0x401126 <main+4>:".
pub fn leading_offset(line: [u8]) -> Offset? {
  claim if result is some(offset) { offset.end <= line.size }

  has_prefix = has_hex_prefix(line)
  start = if has_prefix { 2 } else { 0 }
  var end = line.skip(start, offset_digits)
  digits = line[start..end]
  if digits.is_empty() or digits[0] == '`' { return none }

  end += symbol_size(line[end..])
  has_suffix = line.get(end) is some(':' | '|')
  if has_suffix { end += 1 }
  if end < line.size and not blanks.has(line[end]) { return none }
  Offset { digits, has_prefix, has_suffix, end }
}

// The size of a symbol such as " <Box<int>::data+8>" that has a colon after it, or else 0.
fn symbol_size(text: [u8]) -> Size {
  claim result <= text.size

  if not text.starts_with(" <") { return 0 }
  for at in 0..text.size {
    if text[at..].starts_with(">:") and not text[at..].starts_with(">::") { return at + 1 }
  }

  0
}

// Returns none if a digit doesn't belong to the radix, or the number needs more than 64 bits.
pub fn Offset.value(self, radix: Int) -> u64? {
  require 2 <= radix <= 16

  if @digits.has('`') { return @digits.replace("`", "").parse_digits_u64(radix) }
  @digits.parse_digits_u64(radix)
}

// A key that puts offsets of one base in order, whichever base that is.
pub fn Offset.rank(self) -> (Int, List<u8>) {
  digits = @digits.replace("`", "").trim_start_chars("0").lower_ascii()
  (digits.size, digits)
}

// Whether the offset could be a word such as "feed" or "decade".
pub fn Offset.could_be_word(self) -> Bool {
  not @has_prefix and @digits.size < 8 and @digits.all(digit => digit.is_letter())
}

// Whether this could come after the other offset in one dump. Offsets never get shorter.
pub fn Offset.is_printed_like(self, earlier: Offset) -> Bool {
  @has_prefix == earlier.has_prefix
    and @has_suffix == earlier.has_suffix
    and @digits.size >= earlier.digits.size
}

// Whether a word could be a time since 1970, in seconds or milliseconds.
pub fn is_like_time(word: [u8]) -> Bool {
  word.size is 10 | 13 and word.all(character => character.is_digit())
}

pub fn count_visible(text: [u8]) -> Size { text.count(character => not blanks.has(character)) }

pub fn has_hex_prefix(text: [u8]) -> Bool { text.starts_with("0x") or text.starts_with("0X") }

// The columns from start up to end.
pub data Span { start: Size, end: Size } where start <= end

pub fn Span.width(self) -> Size { @end - @start }

// Few lines have more. Making room for so many at once is quicker than letting a list grow.
pub const usual_max_words = 20

// Finds the words of a text. A dash on its own or after a digit, as in "07-08", and a bar on its
// own only separate them.
pub fn find_words(text: [u8]) -> List<Span> {
  var spans = List<Span>(), at = text.skip(0, blanks)
  spans.reserve(min(text.size, usual_max_words))
  while at < text.size {
    start = at
    at += 1
    while at < text.size and not blanks.has(text[at]) and not is_joining_dash(text, at) { at += 1 }
    if not (at == start + 1 and text[start] is '-' | '|') { spans.push(Span { start, end: at }) }
    if is_joining_dash(text, at) { at += 1 }
    at = text.skip(at, blanks)
  }

  spans
}

// Whether there's a dash at this column that directly follows a digit.
pub fn is_joining_dash(text: [u8], at: Size) -> Bool {
  0 < at < text.size and text[at] == '-' and hex_digits.has(text[at - 1])
}

// The item at a position, and up to so many on each side of it.
pub fn around<T>(items: [T], at: Size, reach: Size) -> [T] {
  items[max(at - reach, 0)..min(at + reach + 1, items.size)]
}
