// Separates a line's data from its preview, once the columns of the dump are known.
import ./groups { Cut, GroupShape, Stretch, could_show }
import ./lines { Span, blanks, find_words, is_joining_dash }
import ./preview { Cell }

pub data Columns {
  group: GroupShape,
  // Where each group of a full row stands. These count from the end of the offset, so that they
  // don't depend on a line's indentation or on how many digits its offset has.
  slots: List<Span>,
  row_size: Size,
  has_preview: Bool,
  // How many blanks stand before the preview of a full row. It's 2 if none of those has one.
  gutter: Size,
} where slots.size > 0

// If so, pasting has kept the spacing.
pub fn Columns.has_wide_gutter(self) -> Bool { @gutter > 1 }

// The blanks before the preview, and the extra ones before a last group that's set to the right.
pub fn Columns.spare_blanks(self) -> Int {
  [.., before, last] = @slots else return @gutter
  @gutter + last.start - before.end - 1
}

// What a line has after its offset.
pub data Body {
  // How many bytes are left blank at the start, by a dump that begins partway along a row.
  indent: Size = 0,
  // These are in the order that they were printed.
  cells: List<Cell>,
  preview: [u8],
}

pub fn Columns.data_end(self) -> Size { @slots[@slots.size - 1].end }

// Returns none if the text doesn't start with a group. If no preview agrees, the split is only a
// guess, which salvage replaces.
pub fn Columns.split(self, text: [u8]) -> Body? {
  aligned = @split_by_slots(text)
  if aligned is some((body, is_set_apart)) {
    // Nothing past the slots can be taken for data here.
    if is_set_apart { return @check_gutter(text, body) }
    if body.preview.is_empty() and not @has_preview { return body }
    if @has_preview and could_show(body.cells, @group.size, body.preview) { return body }
  }

  // The line has lost its spacing, or its preview isn't where the others are.
  stretch = try Stretch.read(text, @group)
  if not @has_preview and stretch.fills_line() { return Body { cells: stretch.cells, preview: [] } }
  cut = stretch.agreeing_cut() else {
    if not @has_preview { return body_at(stretch, stretch.last_cut()) }
    if aligned is some((body, _)) and body.preview.is_empty() and @has_wide_gutter() { return body }
    return body_at(stretch, stretch.likeliest_cut(@slots.size))
  }

  // A row goes on past the slots only if the text there is too long to be its preview.
  in_slots = stretch.cuts[min(cut.group_count, @slots.size) - 1]
  could_be_preview = @has_preview and stretch.rest(in_slots).size <= @row_size
  body_at(stretch, if could_be_preview { in_slots } else { cut })
}

pub fn body_at(stretch: Stretch, cut: Cut) -> Body {
  Body { cells: copy stretch.cells[..cut.cell_count], preview: stretch.rest(cut) }
}

// If a short row isn't padded, its preview starts among the slots, and two blanks in it can pass
// for the gutter. Such a line hasn't been squeezed, so its preview has one column for each byte.
fn Columns.check_gutter(self, text: [u8], take aligned: Body) -> Body {
  size = aligned.cells.size
  if aligned.preview.size >= size or could_show(aligned.cells, @group.size, aligned.preview) {
    return aligned
  }

  if Stretch.read(text, @group) is some(stretch)
      and stretch.agreeing_cut() is some(cut)
      and aligned.preview.size < stretch.rest(cut).size <= cut.cell_count {
    return body_at(stretch, cut)
  }

  aligned
}

// Reads a line all of whose words, up to the end of the last slot, stand in slots. Also returns
// whether it has a preview that stands past the slots, after a wide gap.
pub fn Columns.split_by_slots(self, text: [u8]) -> (Body, Bool)? {
  data_end = min(@data_end(), text.size)
  var cells = List<Cell>(), indent = 0, next = 0, last_end = 0
  for word in find_words(text) {
    if word.start >= data_end { break }
    if cells.size % @group.size != 0 { return none }  // Only the last group can be short.
    while next < @slots.size and @slots[next].end <= word.start {
      if cells.is_empty() { indent += @group.size } else { cells.grow_by(@group.size, none) }
      next += 1
    }

    if not stands_in(word, try @slots.get(next)) { return none }
    if not @group.read(text[word.start..word.end], edit cells) { return none }
    next += 1
    last_end = word.end
  }

  if cells.is_empty() { return none }
  rest_start = last_end + Int(is_joining_dash(text, last_end))
  rest = text[text.skip(rest_start, blanks)..]

  // A row with no offset loses its indent, which can bring the bar of its preview among the slots.
  if rest.size > text.size - data_end and could_show(cells, @group.size, rest) {
    return (Body { indent, cells, preview: rest }, false)
  }

  in_column = text.skip(max(data_end, rest_start), blanks)
  is_set_apart = in_column < text.size and text[..in_column].ends_with("  ")
  (
    Body { indent, cells, preview: if is_set_apart { text[in_column..] } else { rest } },
    is_set_apart,
  )
}

// A short group is set against one side of its slot, and xxd uses the right for little-endian ones.
pub fn stands_in(word: Span, slot: Span) -> Bool {
  (word.start == slot.start and word.end <= slot.end)
    or (word.end == slot.end and word.start >= slot.start)
}
