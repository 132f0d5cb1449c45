// Picks out the rulers that number a dump's columns. A row can look just like one, so that takes
// the lines around it.
import ./counts { Count, count_of_ruler, dividers }
import ./groups { GroupShape }
import ./lines { Offset, around, find_words, leading_offset }
import ./offsets { Base, step_fits }
import ./sorted { between }
import ./survey { Survey }

// A line that's a ruler, unless the layout of its dump says otherwise. `at` is its position.
pub data PossibleRuler {
  at: Size,
  // The column of its first number.
  start: Size,
  step: Int,
  could_be_row: Bool,
  // If so, it's a ruler only of a dump that has offsets.
  could_be_key: Bool,
}

// The lines are those of one source, without their prefixes.
pub fn find_possible_rulers(lines: [[u8]]) -> List<PossibleRuler> {
  var counts = Map<Size, Count>()
  for at, line in lines {
    if count_of_ruler(line) is some(count) and not is_among_like_rows(lines, at, count) {
      counts[at] = count
    }
  }

  if counts.is_empty() { return [] }
  var offsets = List<(Int, Offset)>(), marks = List<Int>()
  for at, line in lines {
    if line == "*" { marks.push(at) }
    if offset_of_row(line) is some(offset) and not counts.has(at) { offsets.push((at, offset)) }
  }

  var candidates = List<PossibleRuler>()
  for at, count in counts {
    line = lines[at]
    below = offsets.partition_point(((position, _)) => position < at)
    has_offset = if count.start == 0 {
      offsets.get(below) is some((position, next))
        and bears_out_row(next, count.size - 1, not between(marks, at, position).is_empty())
    } else {
      leading_offset(line) is some(word)
        and word.end >= count.before(line).size
        and is_usual(word, [below - 1, below].filter_map(i => (try offsets.get(i)).1))
    }

    if has_offset { continue }
    candidates.push(PossibleRuler {
      at,
      start: count.start,
      step: count.step,
      could_be_row: count.could_be_row(line),
      could_be_key: count.could_be_key(line),
    })
  }

  candidates
}

const rows_to_show_layout = 4

// Whether the rows near a count are all spaced just as it is. A long dump with no offsets would
// otherwise be surveyed twice, to find that such a line is one of its rows.
fn is_among_like_rows(lines: [[u8]], at: Size, count: Count) -> Bool {
  line = lines[at]
  if count.start > 0 or count.end < line.size or count.single_digits > 0 { return false }
  rows = around(lines, at, rows_to_show_layout).filter(near => offset_of_row(near) is not none)
  rows.all(row => row.size == line.size and find_words(row) == find_words(line))
    and rows.count(row => count_of_ruler(row) is none) >= rows_to_show_layout
}

// The offset of a line that could be a row or a closing offset.
fn offset_of_row(line: [u8]) -> Offset? {
  offset = try leading_offset(line)
  word = line[offset.end..].trim_start_chars(dividers).words().first() else return offset
  if GroupShape.of_digits(word) is none { none } else { offset }
}

// Whether the next offset shows that a line such as "00 01 02 03 04" is a row at offset 0.
fn bears_out_row(next: Offset, row_size: Size, has_mark: Bool) -> Bool {
  // The row's own offset is a bare "0" or "00", which the next may have outgrown.
  if next.has_prefix or next.has_suffix or (next.digits.size > 2 and next.digits[0] == '0') {
    return false
  }

  // Many offsets are multiples of 3 or 7, but few rows are of such a size. A ruler may stand before
  // the mark.
  is_repeated = has_mark and row_size % 2 == 0
  Base.all.any(
    base => next.value(base.radix) is some(step) and step_fits(step, row_size, is_repeated)
  )
}

// A word such as "face" is an offset, unless those around it are printed differently.
fn is_usual(offset: Offset, neighbors: [Offset]) -> Bool {
  neighbors.is_empty() or neighbors.any(other => {
    has_grown = other.digits.size == offset.digits.size + 1 and other.digits[0] != '0'
    other.has_suffix == offset.has_suffix and (other.digits.size == offset.digits.size or has_grown)
  })
}

// A row's only group may be a short one.
pub fn PossibleRuler.could_number(self, group_size: Size, group_count: Size) -> Bool {
  @step == 1 or @step == group_size or (group_count == 1 and group_size < @step and @is_common())
}

// Whether it counts by a size of group that tools commonly print.
pub fn PossibleRuler.is_common(self) -> Bool { @step is 1 | 2 | 4 | 8 }

// The layout is that of the other lines, if they have a row.
pub fn PossibleRuler.is_ruler_of(self, layout: Survey?) -> Bool {
  if @could_be_key { return layout?.has_offsets.value() == true }
  found = layout else return not @could_be_row
  columns = found.columns
  has_such_rows = not found.has_offsets.value()
    and (columns.group == GroupShape { size: 1, has_prefix: false } or columns.row_size < 4)

  @could_number(columns.group.size, columns.slots.size) and not (@could_be_row and has_such_rows)
}
