// Finds a remark after a row's correct preview, where the next offset shows the end of the data. It
// can then be cut off, so that the row is read just as it would be without it.
import ./groups { Cut, Stretch }
import ./lines { Offset, blanks, leading_offset, letters_and_digits }
import ./offsets { distances, step_fits }
import ./preview {
  ByteOrder, Cell, Frame, Style, can_show, ends_in_zeros, in_address_order, styles,
}
import ./votes { NumberedRow }

// A line has a remark after its first `row_end` bytes. Lines are numbered from 1.
pub data Remark { line: Int, row_end: Size }

// Reads the line at this position as it would be without its remark, and returns that too. To find
// remarks in a pass of their own would mean reading every row's groups twice.
pub fn read_without_remark(
  lines: [List<u8>],
  at: Size,
  given_preview: Bool?,
) -> (NumberedRow, Remark?)? {
  later = lines[at + 1..]
  row = try NumberedRow.read(lines[at], later, given_preview)
  if given_preview == false { return (row, none) }
  row_end = find_row_end(row, later) else return (row, none)
  cleared =
    NumberedRow.read(lines[at][..row_end], later, given_preview) else panic("the groups are left")

  (cleared, Remark { line: at + 1, row_end })
}

// Returns none if the row has no remark.
fn find_row_end(row: NumberedRow, later: [List<u8>]) -> Size? {
  if not could_have_remark(row) { return none }
  end = try end_before_remark(row.stretch, row.offset, try find_next(later, row.offset))

  // The line may be a good row with no offset.
  if Stretch.read(row.line)?.is_good_row() == true { none } else { row.offset.end + end }
}

// It can't if it's sound and in step as it is, or if the next line's offset fits none of its cuts.
fn could_have_remark(row: NumberedRow) -> Bool {
  if row.vote is some(vote) and vote.is_sound() and row.steps.fit(vote.cut) { return false }
  row.steps.sizes.is_empty() or row.stretch.cuts.any(cut => row.steps.fit(cut))
}

// The offset that follows a row. Other text or a mark may come between them, since a remark also
// takes a correct preview to show it.
pub data Next { offset: Offset, is_closing: Bool, is_after_mark: Bool }

// Returns none if the line is other text to a row with this offset.
pub fn Next.of(line: [u8], above: Offset, is_after_mark: Bool) -> Next? {
  from line

  offset = try leading_offset(line)
  could_be_row = offset.is_printed_like(above) or Stretch.read(line[offset.end..]) is not none
  if could_be_row {
    Next { offset, is_closing: offset.end == line.size, is_after_mark }
  } else {
    none
  }
}

fn find_next(later: [List<u8>], above: Offset) -> Next? {
  from later

  is_after_mark = later.first_where(line => not line.is_empty()) is some(['*'])
  for line in later {
    if Next.of(line, above, is_after_mark) is some(next) { return next }
  }

  none
}

// The sizes that the row could have, if it stops after so many cells. `steps` lead to the next
// offset, each in its own base.
fn Next.row_sizes(self, steps: [i128], cell_count: Size, group_size: Size) -> List<Size> {
  require cell_count > 0

  // Any of the last group could be padding here, since preview_size goes on to check for zeros.
  max_padding = if @is_closing { group_size - 1 } else { 0 }
  fitting = steps.filter(step => step_fits(step, cell_count, @is_after_mark, max_padding))
  if @is_after_mark and not fitting.is_empty() {
    [cell_count]
  } else {
    fitting.map(step => Size(step))
  }
}

// Returns the column of the body at which the preview ends, if a remark follows it.
pub fn end_before_remark(stretch: Stretch, from: Offset, next: Next) -> Size? {
  end = try end_of_preview(stretch, from, next)
  if stretch.agreeing_cut() is some(cut) and stretch.stands_out(cut) { none } else { end }
}

// Returns false only if end_before_remark would find none, whatever the next offset. A preview that
// can be seen starts with a frame, a dot, or a byte of the first group that isn't all spaces.
pub fn could_end_before_remark(stretch: Stretch) -> Bool {
  group_size = stretch.shape.size
  spaces = stretch.cells.find_where(cell => cell is not some(' ')) else stretch.cells.size
  first_shown = stretch.cells[spaces - spaces % group_size..].first_items(group_size)
  stretch.cuts.any(cut => {
    character = stretch.rest(cut).first() else return false
    could_be_padded_spaces = cut.cell_count - cut.space_count < group_size
    character == '.'
      or Frame.all.any(frame => frame.opener.get(0) == character)
      or first_shown.any(cell => can_show(cell, character))
      or (could_be_padded_spaces and ends_groups(stretch, cut))
  })
}

fn end_of_preview(stretch: Stretch, from: Offset, next: Next) -> Size? {
  steps = distances(from, next.offset)
  var is_longest = true  // Whether the next offset fits no longer row.
  for cut in reverse stretch.cuts {
    sizes = next.row_sizes(steps, cut.cell_count, stretch.shape.size)
    least = sizes.min() else continue

    // Text that's no longer than the shortest preview has no room for a remark.
    has_room = cut.excess() + cut.cell_count > least
    shown =
      sizes.filter_map(size => if has_room { preview_size(stretch, cut, size) } else { none }).max()
    if cut.rest_visible == 0 or shown == stretch.rest(cut).size { return none }
    if shown is some(size) and size > 0 and not spells_itself(stretch, cut, size, is_longest) {
      return cut.rest_start + size
    }

    if shown == 0 and is_longest and ends_row_of_spaces(stretch, cut) {
      return stretch.groups[cut.group_count - 1].end
    }

    if sizes.has(cut.cell_count) { is_longest = false }
  }

  none
}

// In the midst of a row, "33 33" is followed by its own preview. More threes give that away, and so
// does a longer row that the next offset fits.
fn spells_itself(stretch: Stretch, cut: Cut, preview_size: Size, is_longest: Bool) -> Bool {
  not cut.is_set_apart()
    and (not is_longest or stretch.rest(cut)[preview_size..].trim_start().starts_with("3"))
    and stretch.cells[..cut.cell_count].all(cell => cell is some('3'))
}

// The preview of spaces can't be seen, so what follows may well be more data, or a wrong preview.
fn ends_row_of_spaces(stretch: Stretch, cut: Cut) -> Bool {
  ends_groups(stretch, cut)
    and Frame.all.all(frame => frame == :bare or not stretch.rest(cut).contains(frame.opener))
}

fn ends_groups(stretch: Stretch, cut: Cut) -> Bool {
  cut == stretch.last_cut() or cut.extra_gap > 2
}

// How much of the text after a cut is a correct preview. Any cells past `size` have to be padding.
fn preview_size(stretch: Stretch, cut: Cut, size: Size) -> Size? {
  ByteOrder.all
    .flat_map(order => {
      cells = in_address_order(stretch.cells[..cut.cell_count], stretch.shape.size, order)
      if not ends_in_zeros(cells, cells.size - size) { return [] }
      styles.filter_map(style => size_in_style(style, cells[..size], stretch.rest(cut)))
    })
    .max()
}

fn size_in_style(style: Style, cells: [Cell], text: [u8]) -> Size? {
  if not text.starts_with(style.frame.opener) { return none }
  frame_size = style.frame.opener.size + style.frame.closer.size
  var end: Size = 0
  for _ in 0..frame_size + cells.count(cell => not style.hides(cell)) {
    end = text.skip(end, blanks) + 1
    if end > text.size { return none }
  }

  // More of the same could be the rest of a longer row's preview.
  goes_on = end > 0
    and style.frame.closer == ""
    and text.get(end) is some(next)
    and (next == '.' or letters_and_digits.has(next))
  if style.agrees(cells, text[..end]) and not goes_on { end } else { none }
}
