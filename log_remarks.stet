// Finds the remarks that keep a log's rows from showing where their prefixes end.
import ./groups { GroupShape, Stretch }
import ./lines { Span, find_words, leading_offset, letters_and_digits, position_of, tidy }
import ./prefixes { Split }
import ./preview { Cell, can_show }
import ./remarks { Next, Remark, could_end_before_remark, end_before_remark }
import ./sources { Sources, no_prefix }
import ./starts { offset_start }

// A row that may start at this column of the tidied line, and has yet to meet its next offset.
data Waiting { at: Size, column: Size, is_after_mark: Bool = false }

// The splits are those of the lines as they were printed.
pub fn find_remarks(printed: [[u8]], splits: [Split]) -> List<Remark> {
  var remarks = List<Remark>(), sources = Sources.new(), waiting = Map<Size, Waiting>()
  for at, split in splits {
    // A remark that quotes a row makes a prefix of the row that it's about.
    unexplained = if split is :shown(prefix) { prefix.size } else { printed[at].size }
    columns = find_row_starts(printed[at], unexplained)
    if waiting.is_empty() and columns.is_empty() { continue }
    line = tidy(printed[at])
    for prefix in [no_prefix] + sources.prefixes_of(line) {
      edit row = waiting.get(prefix.source) else continue
      text = line[prefix.size..].trim_start()
      if text == "*" { row.is_after_mark = true }
      if leading_offset(text) is none { continue }
      if row.remark(printed[row.at], text) is some(remark) { remarks.push(remark) }
      _ = waiting.swap_remove(prefix.source)
    }

    for column in columns {
      waiting[sources.add(line[..column]).source] = Waiting { at, column }
    }
  }

  remarks
}

fn Waiting.remark(self, printed: [u8], below: [u8]) -> Remark? {
  row = tidy(printed)
  offset = try leading_offset(row[@column..])
  stretch = try Stretch.read(row[@column + offset.end..])
  end = try end_before_remark(stretch, offset, try Next.of(below, offset, @is_after_mark))
  Remark { line: @at + 1, row_end: position_of(printed, @column + offset.end + end) }
}

// Only the first few groups can be of a prefix, so a long line doesn't take quadratic time.
const max_groups = 8

const offset_ends = ascii_set("0123456789abcdefABCDEF:|-")
const plain_data = ascii_set("0123456789abcdefABCDEF ")

// The columns of the offsets in a line's first `size` bytes whose groups may have a preview and a
// remark after them. find_starts won't do here, since it passes over groups that have more than a
// preview after them, and those are just the rows that are wanted.
fn find_row_starts(printed: [u8], size: Size) -> List<Size> {
  line = tidy(printed[..size])
  if not has_group_after_number(line) or line.skip(0, plain_data) == line.size { return [] }
  var columns = List<Size>(), groups = List<Size>()
  words = find_words(line)
  for i, word in words {
    // The first group may touch its prefix.
    start = line[..word.end].trim_end_chars(letters_and_digits).size
    if GroupShape.of_digits(line[start..word.end]) is none { continue }
    groups.push(start)
    if i > 0
        and offset_start(line, words[i - 1]) is some(column)
        and could_have_preview(line, words[i..])
        and not (line[start..word.end].contains("20") and is_ruled_out(tidy(printed)[column..])) {
      if groups.any(first => Stretch.read(line[first..])?.is_good_row() == true) { break }
      columns.push(column)
    }

    if groups.size == max_groups { break }
  }

  columns
}

// A quick test that most other text fails.
fn has_group_after_number(line: [u8]) -> Bool {
  var is_after_number = false
  for word in line.words() {
    if is_after_number and GroupShape.of_digits(word) is not none { return true }
    is_after_number = offset_ends.has(word[word.size - 1])
  }

  false
}

// Whether a byte of the first group shows at the start of a word that only groups come before, or
// just inside its frame.
fn could_have_preview(line: [u8], words: [Span]) -> Bool {
  var cells = List<Cell>()
  first = line[words[0].start..words[0].end]
  shape = GroupShape.of_digits(first) else return false
  _ = shape.read(first, edit cells)
  for word in words[1..] {
    start = line[word.start..].first_items(2)
    if cells.any(cell => cell is some(' ') or start.any(character => can_show(cell, character))) {
      return true
    }

    if shape.digits(line[word.start..word.end]) is none { return false }
  }

  false
}

// A first group that has a space passes the test above, as in "after 10 20 40 seconds". It's much
// quicker to rule out such a message here than to wait for its next offset.
fn is_ruled_out(row: [u8]) -> Bool {
  leading_offset(row) is some(offset)
    and Stretch.read(row[offset.end..]) is some(stretch)
    and not could_end_before_remark(stretch)
}
