// Says what each line of a text is, now that the dump's columns are known.
import ./columns { Body, Columns }
import ./groups { could_show }
import ./lines { Offset, blanks, find_words, hex_digits, leading_offset, letters_and_digits }
import ./offsets { Step, distance }
import ./preview { Cell }
import ./survey { OffsetShape, Survey }

pub type Kind =
  | row(Offset?, Body)
  // An offset on its own, which says where the dump ends.
  | end(Offset)
  // An asterisk, which stands for more rows like the one above, and how many of them follow
  // each other.
  | repeat(Int)
  // A line that looks like a row, but can't be read as one.
  | damaged
  | other_text

// Lines are numbered from 1.
pub data Entry { line: Int, kind: Kind }

// Blank lines get no entry.
pub fn classify(lines: [List<u8>], survey: Survey) -> List<Entry> {
  var entries = List<Entry>()
  for i, line in lines {
    if line.is_empty() { continue }
    kind = kind_of(line, survey)
    if kind is :repeat(_) and entries.last()?.kind is some(:repeat(marks)) {
      entries[entries.size - 1].kind = :repeat(marks + 1)
    } else {
      entries.push(Entry { line: i + 1, kind })
    }
  }

  entries
}

pub fn kind_of(line: [u8], survey: Survey) -> Kind {
  if line == "*" { return :repeat(1) }
  match survey.offset_shape {
    some(shape) => kind_with_offset(line, shape, survey.columns)
    none => kind_without_offset(line, survey.columns)
  }
}

fn kind_without_offset(line: [u8], columns: Columns) -> Kind {
  if columns.split(line) is some(body) {
    known = body.cells.count(cell => cell is not none)
    if known <= columns.group.size and starts_with_name(line) { return kind_of_text(line, columns) }
    has_gutter = columns.has_preview and line[..line.size - body.preview.size].ends_with("  ")
    is_well_formed = known == body.cells.size and (body.preview.is_empty() or has_gutter)
    if is_well_formed or 2 * known > columns.row_size or is_convincing(body, columns) {
      return :row(none, body)
    }

    if known > 0 or line.starts_with("??") or is_blotted_out(line, columns) { return :damaged }
  }

  kind_of_text(line, columns)
}

// Whether the line starts with groups such as "-- --" or "xx xx". One "--" could start a signature.
fn is_blotted_out(line: [u8], columns: Columns) -> Bool {
  count = min(columns.slots.size, 2)
  blot = List.filled(columns.group.width(), line[0])
  line.words().list().first_items(count).count(word => word == blot) == count
}

// No tool mixes cases as "Ed" does.
pub fn starts_with_name(line: [u8]) -> Bool { line is ['A'..='F', 'a'..='f', ..] }

// A line with more than half a row of digits together may be a row behind a label, such as "data:".
fn kind_of_text(line: [u8], columns: Columns) -> Kind {
  var digit_count = 0, at = 0
  while at < line.size {
    end = max(line.skip(at, letters_and_digits), at + 1)
    word = line[at..end].strip_prefix("0x") else line[at..end]
    digit_count = if word.skip(0, hex_digits) == word.size { digit_count + word.size } else { 0 }
    if digit_count > columns.row_size { return :damaged }
    at = line.skip(end, blanks)
  }

  if ends_like_row(line, columns) { :damaged } else { :other_text }
}

fn kind_with_offset(line: [u8], shape: OffsetShape, columns: Columns) -> Kind {
  if leading_offset(line) is some(offset) {
    is_usual = shape.matches(offset)
    if is_usual and offset.end == line.size { return :end(offset) }

    // A selection often starts partway through the first offset, so a good row can have an odd one.
    if columns.split(line[offset.end..]) is some(body)
        and (is_usual or is_convincing(body, columns)) {
      return :row(offset, body)
    }

    // A sentence can start with a number, but hardly with a padded or punctuated one.
    if is_usual and (line[0] == '0' or offset.has_suffix) { return :damaged }
  }

  if resembles_row(line, shape, columns) { :damaged } else { :other_text }
}

// Whether a line is a row, to judge by what follows its offset.
pub fn is_convincing(body: Body, columns: Columns) -> Bool {
  if body.cells.has(none) { return false }
  if body.preview.is_empty() { return body.cells.size == columns.row_size }
  could_show(body.cells, columns.group.size, body.preview)
}

// Whether a line without a good offset may have been a row. A lost first or last row leaves no gap,
// so this is all that keeps it from passing for other text.
fn resembles_row(line: [u8], shape: OffsetShape, columns: Columns) -> Bool {
  group = columns.group
  words = line.words().list()
  group_count = words.count(word => word.size == group.width() and group.digits(word) is not none)
  if 2 * group_count > columns.slots.size { return true }

  // An offset may have run into its data, been wrapped away from it, or been split in two.
  if line.starts_with("00") and line.skip(0, hex_digits) > 2 { return true }
  if ends_like_row(line, columns) { return true }

  [first, second, ..] = words else return false
  digit_count = first.count(character => hex_digits.has(character))
  has_offset = 2 * digit_count > first.size
    and first.size >= shape.min_digits
    and first.any(character => character.is_digit())

  has_offset and (group_count > 0 or group.digits(second) is not none)
}

// Whether the line has groups and their preview, perhaps after a word or two.
fn ends_like_row(line: [u8], columns: Columns) -> Bool {
  has_agreeing_preview(line, columns)
    or find_words(line).first_items(2).any(word => has_agreeing_preview(line[word.end..], columns))
}

fn has_agreeing_preview(text: [u8], columns: Columns) -> Bool {
  body = columns.split(text) else return false
  not body.preview.is_empty() and is_convincing(body, columns)
}

pub fn Entry.offset(self) -> Offset? {
  match @kind {
    :row(offset, _) => offset
    :end(offset) => offset
    :repeat(_) | :damaged | :other_text => none
  }
}

// How many cells the line has, if it's a row.
pub fn Entry.row_size(self) -> Size? {
  if @kind is :row(_, body) { body.cells.size } else { none }
}

// Pairs each row with the next offset, which is the evidence for the base of the offsets.
pub fn steps_between(entries: [Entry], columns: Columns) -> List<Step> {
  full_size = full_row_size(entries, columns)
  var steps = List<Step>()
  for i, entry in entries {
    :row(some(from), body) = entry.kind else continue
    next = entries[i + 1..].first_where(later => later.offset() is not none) else break
    to = next.offset() else panic("it was found by its offset")
    row_size = body.indent + body.cells.size
    is_short = row_size < full_size or is_padded_out(from, body, to, columns)
    steps.push(Step {
      from,
      to,
      row_size,
      is_after_short_row: is_short and next.kind is :row(_, _),
      is_repeated: entries[i + 1].kind is :repeat(_),
      max_padding: if next.kind is :end(_) {
        outer_zeros(body.cells.last_items(columns.group.size))
      } else {
        0
      },
    })
  }

  steps
}

// Short rows that keep in step set the columns, so a full row may be longer than those. But so may
// a damaged one, unless any preview agrees, and any offset after it bears it out in hexadecimal.
fn full_row_size(entries: [Entry], columns: Columns) -> Size {
  var size = columns.row_size
  for i, entry in entries {
    :row(some(from), body) = entry.kind else continue
    if body.cells.size <= size { continue }
    next = entries[i + 1..].first_where(later => later.offset() is not none)?.offset()
    is_in_step = next.map(to => distance(from, to, :hexadecimal) == body.cells.size) else true
    if is_in_step and (body.preview.is_empty() or is_convincing(body, columns)) {
      size = body.cells.size
    }
  }

  size
}

// Even the longest rows are short if the blanks before their previews have room for all the bytes
// that lie between two of them in hexadecimal.
fn is_padded_out(from: Offset, body: Body, to: Offset, columns: Columns) -> Bool {
  missing = (distance(from, to, :hexadecimal) else return false) - body.indent - body.cells.size

  // In either byte order, a preview starts with blanks for the groups that are all spaces.
  spaces = body.cells.find_where(cell => cell is not some(' ')) else body.cells.size
  0 < 2 * missing < columns.spare_blanks() - (spaces - spaces % columns.group.size)
}

// The most zeros that could pad a group, in either byte order. One of its bytes has to be real.
pub fn outer_zeros(group: [Cell]) -> Size {
  leading = group.find_where(cell => cell is not some(0)) else return max(group.size - 1, 0)
  last = group.find_last_where(cell => cell is not some(0)) else panic("one was found")
  max(leading, group.size - 1 - last)
}
