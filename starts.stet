// Finds the places in a line where a row, a mark or a closing offset could start, behind any
// prefix.
import ./groups { GroupShape, Stretch, agrees_as_data }
import ./leftovers { groups_of_data }
import ./lines {
  Offset, Span, blanks, find_words, leading_offset, letters_and_digits, offset_digits,
}
import ./signs { PossibleRow, Signs, WholeLine }

// The column is one of the tidied line.
pub data Start { column: Size, item: Item }

pub type Item = row(Offset, Signs) | lone_offset(Offset) | mark

// Returns them from left to right.
pub fn find_starts(line: [u8]) -> List<Start> {
  words = find_words(line)
  preview = earliest_preview(line)
  var starts = List<Start>(), row_spans = List<Span>(), whole_line: WholeLine? = none
  for column in offsets_before_groups(line, words) {
    offset = leading_offset(line[column..]) else continue
    stretch = Stretch.read(line[column + offset.end..]) else continue
    if stretch.full_groups() == 0 { continue }
    row = PossibleRow { line, column, offset, stretch }
    outer = row_spans.filter(span => column < span.end).map(span => span.start)
    signs = row.signs(outer, preview, whole_line)
    starts.push(Start { column, item: :row(offset, signs) })

    // Nothing in the data or the preview of so plain a row is worth weighing.
    is_whole = signs.agreement == :shows_start or (stretch.fills_line() and stretch.groups.size > 2)
    if is_whole
        and row.has_leading_zero()
        and signs.as_group is none
        and not signs.could_end_prefix {
      return starts
    }

    data_end = row.data_end(stretch.last_cut())
    row_spans.push(Span { start: column, end: data_end })
    if column == 0 {
      whole_line = WholeLine {
        first_word: offset,
        is_like_group: signs.as_group is not none,
        size: signs.size,
        data_end,
      }
    }
  }

  if line.size > 1 and line.ends_with("*") {
    starts.push(Start { column: line.size - 1, item: :mark })
  } else if words.last() is some(word)
      and offset_start(line, word) is some(column)
      and leading_offset(line[column..]) is some(offset) {
    starts.push(Start { column, item: :lone_offset(offset) })
  }

  starts
}

// Only groups that leave no more than a preview can be a row's, and only the first few of them can
// be of its prefix. So a long line doesn't take quadratic time.
fn offsets_before_groups(line: [u8], words: [Span]) -> List<Size> {
  var columns = List<Size>(), first = 0, visible_after = words.sum(word => word.width())
  for run in words.chunks_by(word => word.width()) {
    width = run[0].width()
    visible_after -= run.size * width

    // There may be a short group, a character for each byte, and a frame.
    if visible_after <= width + (run.size + 1) * width / 2 + 2 {
      numbers = words[max(first - 1, 0)..first + run.size - 1].filter(
        word => offset_digits.has(line[word.end - 1]) or line[word.end - 1] is ':' | '|'
      )
      columns.append(
        numbers.first_items(groups_of_data).filter_map(word => offset_start(line, word))
      )
    }

    first += run.size
  }

  // Two words of one symbol lead to the same offset.
  columns.sort()
  columns.dedup()
  columns
}

// Where an offset starts that ends with this word, which may be the symbol after its digits.
pub fn offset_start(line: [u8], word: Span) -> Size? {
  has_suffix = line[word.end - 1] is ':' | '|'
  end = if line[..word.end].ends_with(">:") {
    try line[..word.end].find_last_bytes(" <")
  } else {
    word.end - Int(has_suffix)
  }

  var before = line[..end].trim_end_chars(offset_digits)
  before = before.strip_suffix("0x") else before.strip_suffix("0X") else before
  number = line[before.size..end]
  if number.is_empty() or belongs_to_prefix(before, number) { none } else { before.size }
}

// Whether a number is part of what's before it, as in "eth0", "i2c-0", "10:00:00.120" or a time
// zone.
fn belongs_to_prefix(before: [u8], number: [u8]) -> Bool {
  joint = before.last() else return false
  if letters_and_digits.has(joint) { return true }
  earlier = before[..before.size - 1]
  if not earlier.last_items(1).any(character => letters_and_digits.has(character)) {
    follows_digit = earlier.trim_end().last() is some('0'..='9')
    return joint is '+' | '-' and number.size == 4 and follows_digit
  }

  // grep puts a colon directly before a line, but an offset is wider than a field of a time.
  if joint is ':' | '=' { return number.size < 4 }
  joint is '.' | ',' | '-' | '+' | '_' | '/'
}

// The first column from which the rest of a line could be the preview of groups before it. That
// allows two characters for a byte, since a damaged row may have lost some of its groups.
pub fn earliest_preview(line: [u8]) -> Size {
  var at: Size = 0, room = 0, previous: [u8] = []
  while at < line.size {
    word = line[at..].cut_in(blanks).0
    next = line.skip(at + word.size, blanks)
    rest_size = line.size - next
    if GroupShape.of_digits(word) is not none {
      follows_offset = previous.starts_with("0") and leading_offset(previous) is not none
      previous_digits = previous.size - previous.trim_end_chars(letters_and_digits).size
      if previous_digits == word.size or follows_offset { room += word.size }
      if room > 0 and rest_size <= room + 2 { return next }
      if rest_size <= word.size and agrees_as_data(line[at..]) { return next }
    }

    (at, previous) = (next, word)
  }

  line.size
}
