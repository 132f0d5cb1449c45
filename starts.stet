// Finds the places in a line where a row, a mark or a closing offset could start, behind any
// prefix.
import ./groups { Cut, GroupShape, Stretch }
import ./leftovers { groups_of_data }
import ./lines {
  Offset, Span, blanks, find_words, leading_offset, letters_and_digits, offset_digits,
}

// The column is one of the tidied line.
pub data Start { column: Size, item: Item }

pub type Item = row(Offset, Signs) | lone_offset(Offset) | mark

// What one line shows of a row that may start in it.
pub data Signs {
  group_size: Size,
  // How many bytes the row has if it has a preview, and if all its groups are data.
  sizes: [Size; 2],
  has_agreeing_preview: Bool,
  // Whether the preview agrees at all, and whether it does as well with the offset as data.
  has_fitting_preview: Bool,
  agrees_with_no_offset: Bool,
  // Whether the row has nothing but spaces, so that there may be no preview to see.
  is_blank: Bool,
  // Whether the offset could be the end of a prefix, and the first group the real offset.
  could_end_prefix: Bool,
  // Whether the offset is unlike a count, a year or a process id.
  is_plain: Bool,
  // Whether the row is more than two numbers that a log could have, as in "attempt 7 10".
  is_substantial: Bool,
  // Whether the offset could be one of the groups.
  is_like_group: Bool,
  // Whether it's so like one that most such lines have to pass a check for any of them to count.
  needs_majority: Bool,
  // Whether it's likelier to be a group of a row that starts further left.
  is_likely_data: Bool,
  // Whether the row could be in the preview of groups further left.
  could_be_preview: Bool,
  // The row that the whole line is, if that has this one's offset and data among its groups.
  whole_line: WholeLine?,
}

// A line read with no prefix. Its first word is an offset, or one more group if it's like them.
pub data WholeLine { first_word: Offset, is_like_group: Bool, size: Size, data_end: Size }

// Returns them from left to right.
pub fn find_starts(line: [u8]) -> List<Start> {
  words = find_words(line)
  preview = earliest_preview(line)
  var starts = List<Start>(), row_spans = List<Span>(), whole_line: WholeLine? = none
  for column in offsets_before_groups(line, words) {
    offset = leading_offset(line[column..]) else continue
    stretch = Stretch.read(line[column + offset.end..]) else continue
    if stretch.full_groups() == 0 { continue }
    outer = row_spans.filter(row => column < row.end).map(row => row.start)
    signs = Signs.of(line, column, offset, stretch, outer, preview, whole_line)
    starts.push(Start { column, item: :row(offset, signs) })

    // Nothing in the data or the preview of so plain a row is worth weighing.
    is_whole = signs.has_agreeing_preview or (stretch.fills_line() and stretch.groups.size > 2)
    if is_whole and line[column] == '0' and not (signs.is_like_group or signs.could_end_prefix) {
      return starts
    }

    data_end = column + offset.end + stretch.groups[stretch.groups.size - 1].end
    row_spans.push(Span { start: column, end: data_end })
    if column == 0 {
      whole_line = WholeLine {
        first_word: offset,
        is_like_group: signs.is_like_group,
        size: signs.sizes[0],
        data_end,
      }
    }
  }

  if line.size > 1 and line.ends_with("*") {
    starts.push(Start { column: line.size - 1, item: :mark })
  } else if words.last() is some(word)
      and offset_start(line, word) is some(column)
      and leading_offset(line[column..]) is some(offset) {
    starts.push(Start { column, item: :lone_offset(offset) })
  }

  starts
}

// Only groups that leave no more than a preview can be a row's, and only the first few of them can
// be of its prefix. So a long line doesn't take quadratic time.
fn offsets_before_groups(line: [u8], words: [Span]) -> List<Size> {
  var columns = List<Size>(), first = 0, visible_after = words.sum(word => word.width())
  for run in words.chunks_by(word => word.width()) {
    width = run[0].width()
    visible_after -= run.size * width

    // There may be a short group, a character for each byte, and a frame.
    if visible_after <= width + (run.size + 1) * width / 2 + 2 {
      numbers = words[max(first - 1, 0)..first + run.size - 1].filter(
        word => offset_digits.has(line[word.end - 1]) or line[word.end - 1] is ':' | '|'
      )
      columns.append(
        numbers.first_items(groups_of_data).filter_map(word => offset_start(line, word))
      )
    }

    first += run.size
  }

  // Two words of one symbol lead to the same offset.
  columns.sort()
  columns.dedup()
  columns
}

// Where an offset starts that ends with this word, which may be the symbol after its digits.
pub fn offset_start(line: [u8], word: Span) -> Size? {
  has_suffix = line[word.end - 1] is ':' | '|'
  end = if line[..word.end].ends_with(">:") {
    try line[..word.end].find_last_bytes(" <")
  } else {
    word.end - Int(has_suffix)
  }

  var before = line[..end].trim_end_chars(offset_digits)
  before = before.strip_suffix("0x") else before.strip_suffix("0X") else before
  number = line[before.size..end]
  if number.is_empty() or belongs_to_prefix(before, number) { none } else { before.size }
}

// Whether a number is part of what's before it, as in "eth0", "i2c-0", "10:00:00.120" or a time
// zone.
fn belongs_to_prefix(before: [u8], number: [u8]) -> Bool {
  joint = before.last() else return false
  if letters_and_digits.has(joint) { return true }
  earlier = before[..before.size - 1]
  if not earlier.last_items(1).any(character => letters_and_digits.has(character)) {
    follows_digit = earlier.trim_end().last() is some('0'..='9')
    return joint is '+' | '-' and number.size == 4 and follows_digit
  }

  // grep puts a colon directly before a line, but an offset is wider than a field of a time.
  if joint is ':' | '=' { return number.size < 4 }
  joint is '.' | ',' | '-' | '+' | '_' | '/'
}

// The first column from which the rest of a line could be the preview of groups before it. That
// allows two characters for a byte, since a damaged row may have lost some of its groups.
pub fn earliest_preview(line: [u8]) -> Size {
  var at: Size = 0, room = 0, previous: [u8] = []
  while at < line.size {
    word = line[at..].cut_in(blanks).0
    next = line.skip(at + word.size, blanks)
    rest_size = line.size - next
    if GroupShape.of_digits(word) is not none {
      follows_offset = previous.starts_with("0") and leading_offset(previous) is not none
      previous_digits = previous.size - previous.trim_end_chars(letters_and_digits).size
      if previous_digits == word.size or follows_offset { room += word.size }
      if room > 0 and rest_size <= room + 2 { return next }
      if rest_size <= word.size and agrees_as_data(line[at..]) { return next }
    }

    (at, previous) = (next, word)
  }

  line.size
}

pub fn agrees_as_data(text: [u8]) -> Bool { Stretch.read(text)?.agreeing_cut() is not none }

// `outer` has the columns of the rows that have the offset among their groups.
fn Signs.of(
  line: [u8],
  column: Size,
  offset: Offset,
  stretch: Stretch,
  outer: [Size],
  preview: Size,
  whole_line: WholeLine?,
) -> Signs {
  from whole_line

  before = line[..column].trim_end()
  is_padded = line[column] == '0'
  shape = GroupShape.of_digits(line[column..column + offset.end])
  is_like_group = shape == stretch.shape
    or (stretch.groups.size == 1 and shape is some(wider) and wider.size > stretch.shape.size)

  word_before = before[(before.find_last_where(character => blanks.has(character)) else -1) + 1..]
  is_among_groups = is_like_group and GroupShape.of_digits(word_before) == shape
  is_in_row = is_like_group
    and outer.first() is some(start)
    and (line[start] == '0' or offset.digits.size == 2)

  agreeing = stretch.agreeing_cut()
  likeliest = stretch.likeliest_cut(stretch.cuts.size)
  cut = agreeing else if stretch.stands_out(likeliest) { likeliest } else { stretch.last_cut() }
  known = stretch.cells.count(cell => cell is not none)

  // A preview agrees just as well without a first group of spaces.
  could_be_spaces = not offset.has_suffix and offset.digits.chunks(2).all(pair => pair == "20")
  agrees_with_no_offset = is_like_group
    and agreeing is not none
    and (agrees_as_data(line[column..]) or outer.any(start => agrees_as_data(line[start..])))

  could_be_all_data = agrees_with_no_offset or (is_like_group and not stretch.stands_out(cut))

  // A preview that shows the first group doesn't agree without it.
  could_end_prefix = (agreeing is none
      or stretch.cuts[0].space_count > 0
      or stretch.cells[0] == '|')
    and stretch.agrees_without_first_group()

  ends_prefix = could_end_prefix and sets_first_group_apart(stretch, cut)
  data_end = column + offset.end + stretch.groups[cut.group_count - 1].end
  could_be_byte = is_like_group and offset.digits.size == 2
  Signs {
    group_size: stretch.shape.size,
    sizes: [cut.cell_count, stretch.cells.size],
    has_agreeing_preview: agreeing is not none
      and not (could_be_spaces or could_be_all_data or ends_prefix),
    has_fitting_preview: agreeing is not none,
    agrees_with_no_offset,
    is_blank: stretch.fills_line() and stretch.last_cut().space_count == stretch.cells.size,
    could_end_prefix,
    is_plain: (is_padded and offset.end > 1) or is_unlike_number(offset, line[..column]),
    is_substantial: is_padded or (offset.digits.size > 1 and known > 1 and not could_be_byte),
    is_like_group,
    needs_majority: is_among_groups or could_be_byte,
    is_likely_data: is_in_row or (is_among_groups and not is_padded),
    could_be_preview: column + offset.end + stretch.groups[0].start >= preview,
    whole_line: if whole_line is some(whole) and data_end <= whole.data_end { whole } else { none },
  }
}

// Whether the first group stands further off than the others, or has no blank inside the frame to
// show for it.
fn sets_first_group_apart(stretch: Stretch, cut: Cut) -> Bool {
  is_framed = cut.excess() > 0 and stretch.cells[0] == ' '
  (is_framed and stretch.rest(cut).get(1) != ' ')
    or (cut.group_count > 2 and stretch.cuts[0].extra_gap > stretch.cuts[1].extra_gap)
}

// Whether an offset with no leading zero is unlike what a prefix may end in, such as "pid 1234:".
pub fn is_unlike_number(offset: Offset, before: [u8]) -> Bool {
  if offset.digits.size < 2 or offset.could_be_word() { return false }
  if offset.digits.size >= 7 { return true }
  if before.last() is some(':' | '=') { return false }  // It could be a port or a setting.
  is_like_address = offset.digits.ends_with("0") or offset.digits.any(digit => digit.is_letter())
  (offset.digits.size >= 4 and is_like_address)
    or (offset.has_suffix and before.trim_end().last() is not some('a'..='z' | '0'..='9'))
}
