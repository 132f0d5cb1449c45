// Says what each line of a text is, now that the dump's columns are known.
import ./columns { Body, Columns }
import ./groups { could_show }
import ./lines { Offset, hex_digits, leading_offset }
import ./survey { Survey }

pub type Kind =
  | row(Offset, Body)
  // An offset on its own, which says where the dump ends.
  | end(Offset)
  // A line that looks like a row, but can't be read as one.
  | damaged
  | other_text

// Lines are numbered from 1.
pub data Entry { line: Int, kind: Kind }

// Blank lines get no entry.
pub fn classify(lines: [List<u8>], survey: Survey) -> List<Entry> {
  var entries = List<Entry>()
  for i, line in lines {
    if not line.is_empty() {
      entries.push(Entry { line: i + 1, kind: kind_of(line, survey) })
    }
  }

  entries
}

fn kind_of(line: [u8], survey: Survey) -> Kind {
  columns = survey.columns
  if leading_offset(line) is some(offset) {
    is_usual = survey.offset_shape.matches(offset)
    if is_usual and offset.end == line.size { return :end(offset) }

    // A selection often starts partway through the first offset, so a good row can have an odd one.
    if columns.split(line[offset.end..]) is some(body)
        and (is_usual or is_convincing(body, columns)) {
      return :row(offset, body)
    }
  }

  if resembles_row(line, survey) { :damaged } else { :other_text }
}

// Whether a line is a row, to judge by what follows its offset.
fn is_convincing(body: Body, columns: Columns) -> Bool {
  if body.cells.has(none) { return false }
  if body.preview.is_empty() { return body.cells.size == columns.row_size }
  could_show(body.cells, columns.group.size, body.preview)
}

// Whether a line has half a row of groups, or starts with what could be a mistyped offset.
fn resembles_row(line: [u8], survey: Survey) -> Bool {
  group = survey.columns.group
  words = line.words().list()
  group_count = words.count(word => word.size == group.width() and group.digits(word) is not none)
  if 2 * group_count > survey.columns.slots.size { return true }

  [first, second, ..] = words else return false
  digit_count = first.count(character => hex_digits.has(character))
  has_offset = 2 * digit_count > first.size and first.size >= survey.offset_shape.min_digits
  has_offset and (group_count > 0 or group.digits(second) is not none)
}
