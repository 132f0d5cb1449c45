// Cuts the lines of one source where one dump ends and another starts.
import ./cleared { Cleared }
import ./drafts { Draft }
import ./layout { Hints }
import ./lines { Offset }
import ./roles { Line }

// The positions of a dump's lines, from its first row or offset up to the line after its last.
pub data Section {
  start: Size,
  end: Size,
  numbered_rows: List<Size> = [],
  // These are kept, since each later line is compared with them. With no offsets, it starts at 0.
  first_rank: (Int, List<u8>) = (0, []),
  last_offset: Offset? = none,
  // Whether its first rows have no offsets.
  starts_bare: Bool = false,
  is_closed: Bool = false,
}

pub fn Section.has_rows(self) -> Bool { @starts_bare or not @numbered_rows.is_empty() }

pub fn find_sections(lines: [Line], hints: Hints) -> List<Section> {
  // No line is in two sections.
  claim every section in result { section.start < section.end <= lines.size }
  claim every i in 1..result.size { result[i - 1].end <= result[i].start }

  var sections = List<Section>()
  for at, line in lines {
    invariant every section in sections { section.start < section.end <= at }

    if line.role is not :numbered_row | :bare_row | :damaged_row | :lone_offset { continue }
    if line.is_barred() { continue }
    if sections.last() is some(current) and not current.is_closed {
      if line.role == :lone_offset and not current.could_end_at(line) { continue }
      if not current.stops_before(line, lines, hints) {
        sections[sections.size - 1].add(at, line)
        continue
      }
    }

    var section = Section { start: at, end: at }
    section.add(at, line)
    sections.push(section)
  }

  sections
}

fn Section.add(edit self, at: Size, line: Line) {
  from line

  @end = at + 1
  if line.role == :lone_offset {
    @is_closed = @has_rows()
    if not @is_closed and line.offset() is some(offset) { @first_rank = offset.rank() }
  } else if @offset_of(line) is some(offset) {
    if @numbered_rows.is_empty() { @first_rank = offset.rank() }
    @last_offset = offset
    @numbered_rows.push(at)
  } else if @numbered_rows.is_empty() {
    @starts_bare = true
  }
}

// A number on its own means nothing to a dump whose offsets look different.
fn Section.could_end_at(self, line: Line) -> Bool {
  usual = @last_offset else return not @starts_bare
  line.offset() is some(offset) and offset.is_printed_like(usual)
}

// Whether a line starts another dump, though this one has had no closing offset.
fn Section.stops_before(self, line: Line, lines: [Line], hints: Hints) -> Bool {
  offset = @offset_of(line) else return line.is_under_heading or not @has_rows()
  offset.rank() <= @first_rank or (line.is_under_heading and not @carries_on_to(line, lines, hints))
}

// Returns none for an offset that's likelier to be damage: two groups that have run together among
// rows that have no offsets, or one that has lost digits and is now of a width that no tool prints.
fn Section.offset_of(self, line: Line) -> Offset? {
  from line

  offset = try line.offset()
  is_doubtful = match @last_offset {
    none => @starts_bare and not offset.has_suffix
    some(usual) => offset.digits.size is 1 | 3 | 5 and offset.digits.size < usual.digits.size
  }

  if is_doubtful and not line.is_borne_out { none } else { offset }
}

// This many rows show any base. To read the whole dump at each heading would take quadratic time.
const rows_to_show_base = 4

fn Section.carries_on_to(self, line: Line, lines: [Line], hints: Hints) -> Bool {
  offset = line.offset() else return false
  var sample = @numbered_rows.last_items(rows_to_show_base).map(at => copy lines[at].text)
  sample.push(line.text)
  cleared = Cleared.of(sample, Hints { ..hints, has_offsets: true }) else return false
  draft = Draft.of(cleared, hints) else return false
  address = offset.value(draft.placed.base.radix) else return false
  draft.placed.rows.any(row => row.line == cleared.lines.size - 1 and row.printed_end() == address)
}

// Where the lines start that may be left of rows above the first. None are above offset 0.
pub fn Section.widest_start(self, lines: [Line], limit: Size) -> Size {
  if lines[@start].offset()?.value(16) == 0 { return @start }
  var start = @start
  while start > limit and not lines[start].is_under_heading and could_adjoin(lines[start - 1]) {
    start -= 1
  }

  start
}

// Where those end that may be left of rows below the last.
pub fn Section.widest_end(self, lines: [Line], limit: Size) -> Size {
  if @is_closed { return @end }
  var end = @end
  while end < limit and not lines[end].is_under_heading and could_adjoin(lines[end]) { end += 1 }
  end
}

fn could_adjoin(line: Line) -> Bool { line.role.could_be_in_dump() or line.role == :blank }
