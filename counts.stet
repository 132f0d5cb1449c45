// Finds numbers that count up from 0 in one line, and tells captions from the other parts of a row.
import ./entries { starts_with_name }
import ./groups { GroupShape, agrees_as_data }
import ./leftovers { has_data, joins_numbers }
import ./lines { Span, blanks, hex_digits, leading_offset, letters_and_digits }
import ./preview { styles }
import ./remains { count_strays, is_mistyped_offset }
import ./signs { is_unlike_number }
import ./starts { earliest_preview, find_starts, offset_start }

const min_numbers = 4
pub const dividers = ascii_set(" \t|-")

// `size` numbers that stand in the columns from start up to end.
pub data Count { start: Size, end: Size, size: Size, step: Int, single_digits: Size }

// Finds a count that has nothing after it but a caption. Anything may stand before it.
pub fn find_count(line: [u8]) -> Count? {
  for start, character in line {
    if character != '0' or (start > 0 and letters_and_digits.has(line[start - 1])) { continue }
    if line[start..].starts_with("00 00") { continue }  // This saves time on rows of zeros.
    hexadecimal = count_from(line, start, 16)
    if hexadecimal.size < 2 or joins_numbers(line, start - 1) { continue }
    decimal = count_from(line, start, 10)
    count = if decimal.size > hexadecimal.size { decimal } else { hexadecimal }
    if count.size >= min_numbers {
      return if count.ends_as_ruler(line) { count } else { none }
    }
  }

  none
}

// The same, if it has nothing before it but a caption either.
pub fn count_of_ruler(line: [u8]) -> Count? {
  count = try find_count(line)
  if count.starts_as_ruler(line) { count } else { none }
}

fn count_from(line: [u8], start: Size, radix: Int) -> Count {
  require 2 <= radix <= 16

  var count = Count { start, end: start, size: 0, step: 1, single_digits: 0 }, at = start
  loop {
    end = line.skip(at, letters_and_digits)
    if end - at > 2 { return count }
    value = line[at..end].parse_digits(radix) else return count
    if count.size == 1 and value > 0 { count.step = value }
    if value != count.size * count.step { return count }
    count.size += 1
    count.end = end
    if end - at < 2 { count.single_digits += 1 }

    // A bar directly after the first number makes an offset of it.
    if count.size == 1 and line.get(end) == '|' { return count }
    at = line.skip(end, blanks)
    if line.get(at) is some('-' | '|') { at = line.skip(at + 1, blanks) }
  }
}

pub fn Count.before(self, line: [u8]) -> [u8] {
  require @start <= line.size

  line[..@start].trim_end_chars(dividers)
}

fn Count.after(self, line: [u8]) -> [u8] { line[@end..].trim_start_chars(dividers).trim_end() }

fn Count.ends_as_ruler(self, line: [u8]) -> Bool {
  caption = @after(line)
  if caption.is_empty() or numbers_preview(caption) { return true }

  // Such bytes are shown as dots, even by a preview that's damaged.
  if 2 * caption.count(character => character == '.') >= caption.size { return false }

  // The first number may be a group or an offset.
  if [@start, line.skip(@start, hex_digits)].any(start => agrees_as_data(line[start..])) {
    return false
  }

  words = caption.words().list()
  goes_wrong = not dividers.has(line[@end]) or could_be_number(words[0])
  not goes_wrong
    and words.split_where(word => leading_offset(word) is none).all(numbers => numbers.size < 2)
}

// Whether a caption numbers the columns of the preview, as "0123456789ABCDEF" does.
fn numbers_preview(caption: [u8]) -> Bool {
  ["0123", "0246", "048"].any(start => unframed(caption).starts_with(start))
}

fn unframed(caption: [u8]) -> [u8] {
  caption[caption.first_items(1).count(character => not letters_and_digits.has(character))..]
}

// Whether a word could be one more of a count's numbers, mistyped or blotted out.
fn could_be_number(word: [u8]) -> Bool {
  word.size <= 2 or (count_strays(word) <= 1 and word.any(character => character.is_digit()))
}

// A caption may include a log's prefix, so it can have numbers of other kinds than a row has.
fn Count.starts_as_ruler(self, line: [u8]) -> Bool {
  caption = @before(line).strip_suffix(" :")?.trim_end() else @before(line)
  if caption.is_empty() { return true }
  first_number = line[@start..line.skip(@start, hex_digits)]
  not (starts_as_row(caption)
    or ends_as_offset(caption, first_number.size)
    or has_data(caption)
    or @could_be_in_preview(line))
}

fn Count.could_be_in_preview(self, line: [u8]) -> Bool {
  earliest_preview(line) <= @start
    or find_starts(line)
      .any(start => start.item is :row(_, signs) and signs.agreement == :shows_start)
}

// A word such as "face" passes here, since only the lines around it can show that it's an offset.
fn starts_as_row(caption: [u8]) -> Bool {
  offset = leading_offset(caption) else return false
  next = caption[offset.end..].words().first() else return not offset.could_be_word()
  not starts_with_name(caption) and (GroupShape.of_digits(next) is not none or next.size <= 2)
}

// Whether a caption ends in an offset, or in a number as wide as the first of the count.
fn ends_as_offset(caption: [u8], width: Size) -> Bool {
  start = (caption.find_last_where(character => blanks.has(character)) else -1) + 1
  column = offset_start(caption, Span { start, end: caption.size }) else start
  word = caption[column..]
  offset = leading_offset(word) else {
    is_nearly_number = count_strays(word) == 1 and word.count(digit => digit.is_digit()) >= 3
    return is_nearly_number or is_mistyped_offset(word)
  }

  (word.size == width and not offset.has_suffix)
    or (word[0] == '0' and offset.digits.size > 1)
    or is_unlike_number(offset, caption[..column])
}

// Whether the numbers could be bytes that count up, as a test key's do, whatever stands beside
// them.
pub fn Count.could_be_key(self, line: [u8]) -> Bool {
  require @end <= line.size

  @step == 1 and @single_digits == 0 and not unframed(@after(line)).starts_with("0123")
}

// Whether the line could as well be a row of single bytes with no offset. It may be behind a label
// such as "data:", have lost a digit, or have a preview that disagrees.
pub fn Count.could_be_row(self, line: [u8]) -> Bool {
  require @start <= @end <= line.size

  rest = line[@end..].trim()
  is_like_preview = rest.has('.') or styles.any(style => style.unframed(rest)?.size == @size)
  @single_digits <= 1
    and @before(line).last() is none | some(':' | '=' | '[')
    and (@after(line).is_empty() or (is_like_preview and not numbers_preview(@after(line))))
}
