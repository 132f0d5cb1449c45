// Revises what each line was taken for, by where it stands among the rows.
import ./columns { Columns }
import ./entries { Entry, is_convincing, kind_of, starts_with_name }
import ./groups { GroupShape }
import ./lines { Offset, blanks, hex_digits }
import ./offsets { Base, distance }
import ./sorted { between }
import ./survey { Survey }

pub fn mark_doubtful_lines(
  edit entries: [Entry],
  lines: [List<u8>],
  survey: Survey,
  rulers: [Int],
) {
  if survey.offset_shape is none { check_sequence(edit entries, survey.columns) }
  row_size = survey.columns.row_size
  for i in 0..entries.size {
    if entries[i].kind is :other_text
        and touches_dump(entries, i, row_size, rulers)
        and could_be_remains(lines[entries[i].line - 1], row_size) {
      entries[i].kind = :damaged
    }
  }
}

// Where a line that can't be used counts as unread, and not as other text.
pub type Suspicion = anywhere | beside_rows | nowhere

pub fn suspicion_of(line: [u8], survey: Survey) -> Suspicion {
  if kind_of(line, survey) is not :other_text { return :anywhere }
  if could_be_remains(line, survey.columns.row_size) { :beside_rows } else { :nowhere }
}

// What a log knows of a line, whose text may be missing or cut short when its dump is read.
pub data Verdict { suspicion: Suspicion = :nowhere, is_message: Bool = false }

pub fn mark_suspects(
  edit entries: [Entry],
  verdicts: Map<Int, Verdict>,
  row_size: Size,
  rulers: [Int],
) {
  for i in 0..entries.size {
    verdict = verdicts.get(entries[i].line) else continue
    is_unread = match verdict.suspicion {
      :anywhere => true
      :beside_rows => touches_dump(entries, i, row_size, rulers)
      :nowhere => false
    }

    if is_unread { entries[i].kind = :damaged }
  }
}

// Whether a line is beside the rows, where one more of them could have been.
fn touches_dump(entries: [Entry], at: Size, row_size: Size, rulers: [Int]) -> Bool {
  [-1, 1].any(side => {
    neighbor = entries.get(at + side) else return false
    if side == 1 and neighbor.offset()?.value(16) == 0 { return false }

    // Beside a full row, a blank line may come between.
    reach = if neighbor.row_size() == row_size { 2 } else { 1 }
    (top, bottom) = (min(neighbor.line, entries[at].line), max(neighbor.line, entries[at].line))

    // Adding a ruler to a dump with offsets mustn't clear it of a doubt.
    added = if neighbor.offset() is none { 0 } else { between(rulers, top, bottom).size }
    neighbor.kind is :row(_, _) | :end(_) and bottom - top - added <= reach
  })
}

// A mangled first or last row leaves no gap, so it takes less for a line there to be suspected:
// just digits with a stray character or two, and then nothing but what could be a preview.
fn could_be_remains(line: [u8], row_size: Size) -> Bool {
  // A heading can number the columns.
  if line.words().list().first_items(3).join(" ") == "0 1 2".bytes { return false }

  gutter = find_gutter(line, row_size)
  front = line[..gutter else line.size]
  strays =
    front.count(character => character is not ' ' | '\t' | ':' and not hex_digits.has(character))
  if gutter is not none or front.any(character => character.is_digit()) { return strays <= 2 }

  // Words such as "data" are mostly digits too.
  8 * strays <= front.size and not starts_with_name(line)
}

// Finds a gap that's near enough to the end of the line to stand before a preview. One blank is
// enough in a line that's unlike prose.
fn find_gutter(line: [u8], row_size: Size) -> Size? {
  tail = line.last_items(row_size + 4)  // The gutter and the frame take two columns each.
  digit_count = line.skip(0, hex_digits)
  (_, after_word) = line.cut(' ')
  is_unlike_prose =
    digit_count >= 8 or after_word?.size == digit_count / 2 or line.last() is some('|' | '<')
  line.size - tail.size + try tail.find_bytes(if is_unlike_prose { " " } else { "  " })
}

// With no offsets, a lost row leaves no gap, and a stray word gets an address like any row. So the
// rows have to stand together, and be of one size if most of them are.
fn check_sequence(edit entries: [Entry], columns: Columns) {
  is_even = has_even_rows(entries, columns.row_size)
  (first, last) = find_extent(entries, columns, is_even) else return
  for i in 0..entries.size {
    is_doubtful = match entries[i].row_size() {
      none => first < i < last
      some(size) => {
        is_odd = size > columns.row_size or (size < columns.row_size and i < last)
        i < first or i > last or (is_even and is_odd)
      }
    }

    if is_doubtful { entries[i].kind = :damaged }
  }
}

// Bytes that were written out by hand often have a field on each line, of whatever size.
fn has_even_rows(entries: [Entry], row_size: Size) -> Bool {
  sizes = entries.filter_map(entry => entry.row_size())
  odd = sizes.first_items(max(sizes.size - 1, 0)).count(size => size != row_size)
  sizes.count(size => size == row_size) >= 2 * odd
}

// The positions of the dump's first and last lines. They take in those that are surely part of it,
// and the rows that carry straight on from those.
fn find_extent(entries: [Entry], columns: Columns, is_even: Bool) -> (Int, Int)? {
  var first = try entries.find_where(entry => is_sure(entry, columns))
  last_sure = try entries.find_last_where(entry => is_sure(entry, columns))

  // Pasting can put a blank line after every row.
  spacing = if first < last_sure { entries[first + 1].line - entries[first].line } else { 1 }
  var last = last_sure
  while (last == last_sure or not is_even) and carries_on(entries, last + 1, spacing) { last += 1 }
  while not is_even and carries_on(entries, first, spacing) { first -= 1 }
  (first, last)
}

fn is_sure(entry: Entry, columns: Columns) -> Bool {
  :row(_, body) = entry.kind else return entry.kind is :repeat(_)
  body.cells.size == columns.row_size or is_convincing(body, columns)
}

// Whether there's a row at this position that follows another, at most `spacing` lines down.
fn carries_on(entries: [Entry], at: Int, spacing: Int) -> Bool {
  0 < at < entries.size
    and entries[at - 1..at + 1].all(entry => entry.kind is :row(_, _) | :repeat(_))
    and entries[at].line - entries[at - 1].line <= spacing
}

// A dump that starts partway along a row may have no full row to give the columns. Then the next
// row shows how many groups were left blank, if its offset bears that out.
pub fn find_indents(edit entries: [Entry], lines: [List<u8>], group: GroupShape) {
  for i in 0..entries.size - 1 {
    :row(some(offset), body) = entries[i].kind else continue
    :row(some(next_offset), next) = entries[i + 1].kind else continue
    shift = data_start(lines[entries[i].line - 1], offset)
      - data_start(lines[entries[i + 1].line - 1], next_offset)

    // The next row's group may be short, and set against the right of its slot.
    missing_digits = 2 * max(group.size - next.cells.size, 0)
    indent = (shift + missing_digits) / (group.width() + 1) * group.size
    if indent > body.indent
        and Base.all.any(base => distance(offset, next_offset, base) == indent + body.cells.size) {
      if edit entries[i].kind is :row(_, indented) { indented.indent = indent }
    }
  }
}

// How many columns stand between a row's offset and its first group.
fn data_start(line: [u8], offset: Offset) -> Int {
  body = line[offset.end..]
  at = body.skip(0, blanks)
  if body[at..] is ['-' | '|', ' ', ..] { body.skip(at + 1, blanks) } else { at }
}
