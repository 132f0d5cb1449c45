// Finds where the data stops in each row whose preview disagrees or is missing. Such a row was
// split by a guess, so it's split again by what shows its end, and is unread if nothing does.
import ./columns { Body, Columns, body_at }
import ./entries { Entry, outer_zeros }
import ./groups { Cut, Stretch }
import ./notation { Notation }
import ./offsets { Base, distance }
import ./preview { ByteOrder, Cell, Frame, in_address_order, styles }
import ./rows { Outline, Row }

// The outline and the notation are those of the rows as they were first split.
pub fn salvage_rows(
  edit entries: [Entry],
  mismatched_lines: Set<Int>,
  lines: [List<u8>],
  columns: Columns,
  placed: Outline,
  notation: Notation,
) {
  from lines, columns

  frame = find_frame(placed.rows, notation)
  may_align_right = notation.order != :inferred(:big)
  for i in 0..entries.size {
    if not mismatched_lines.has(entries[i].line) { continue }
    :row(offset, guess) = entries[i].kind else panic("only a row can be a mismatch")
    text = lines[entries[i].line - 1][(offset?.end else 0)..]
    row = DamagedRow.new(text, guess.indent, columns, frame, may_align_right)
    extent = extent_of(entries[i], entries[i + 1..], columns, placed.base)
    entries[i].kind = if row.split(extent) is some(body) { :row(offset, body) } else { :damaged }
  }
}

// The frame of the previews that agree. If none does, it's the one that most of them have.
fn find_frame(rows: [Row], notation: Notation) -> Frame {
  if rows.any(row => notation.style.agrees(row.cells(notation.order.value()), row.preview)) {
    return notation.style.frame
  }

  framed = styles.first_where(style => {
    style.frame != :bare
      and 2 * rows.count(row => style.unframed(row.preview) is not none) > rows.size
  })

  framed?.frame else :bare
}

// How many addresses a row covers. Before an end offset, its last group may have padding too.
data Extent { size: i128, may_be_padded: Bool = false }

fn extent_of(row: Entry, later: [Entry], columns: Columns, base: Base) -> Extent? {
  if (try later.first()).kind is :repeat(_) { return Extent { size: columns.row_size } }
  next = try later.first_where(entry => entry.kind is not :other_text)
  size = try distance(try row.offset(), try next.offset(), base)
  Extent { size, may_be_padded: next.kind is :end(_) }
}

data DamagedRow {
  columns: read Columns,
  frame: Frame,
  // Whether a short group could be set against the right of its slot, as a little-endian one is.
  may_align_right: Bool,
  stretch: Stretch,
  indent: Size,
  // The places where the data could stop, none of which is in the preview's column.
  cuts: List<Cut>,
  // If the words stand in the slots, this is the row that stops at the last of those places.
  aligned: Body?,
  // Whether that row has text in the preview's column, after a wide gap.
  is_set_apart: Bool,
}

fn DamagedRow.new(
  text: [u8],
  indent: Size,
  columns: Columns,
  frame: Frame,
  may_align_right: Bool,
) -> DamagedRow {
  stretch = Stretch.read(text, columns.group) else panic("a row starts with a group")
  by_slots = columns.split_by_slots(text)
  data_end = if by_slots is none { text.size } else { columns.data_end() }
  count = stretch.groups.first_items(columns.slots.size).count(group => group.start < data_end)
  DamagedRow {
    columns,
    frame,
    may_align_right,
    stretch,
    indent,
    cuts: copy stretch.cuts[..count],
    aligned: by_slots.map(((body, _)) => body),
    is_set_apart: by_slots is some((_, true)),
  }
}

fn DamagedRow.split(self, extent: Extent?) -> Body? {
  @body(try (@cut_at_frame() else @cut_without_frame(extent)))
}

fn DamagedRow.cut_without_frame(self, extent: Extent?) -> Cut? {
  by_offset = if extent is some(known) { @cut_at_size(known) } else { none }
  spaced = @cut_by_spacing() else return by_offset
  other = by_offset else return spaced

  // An offset overstates a row that has a gap after it, and understates one that's overlapped.
  is_firm = if other.cell_count > spaced.cell_count {
    @leaves_preview(spaced)
  } else {
    @is_set_apart and not @leaves_preview(other)
  }

  if is_firm { spaced } else { other }
}

fn DamagedRow.last_cut(self) -> Cut { @cuts[@cuts.size - 1] }

fn DamagedRow.body(self, cut: Cut) -> Body {
  if @aligned is some(body) and cut == @last_cut() {
    return Body { ..body, indent: max(body.indent, @indent) }
  }

  Body { ..body_at(@stretch, cut), indent: @indent }
}

fn DamagedRow.cut_at_frame(self) -> Cut? {
  if @frame == :bare { return none }
  opening = @cuts.first_where(cut => {
    // A bar on its own can also stand between two blocks of groups.
    rest = @stretch.rest(cut)
    rest.starts_with(@frame.opener) and not (rest.starts_with("| ") and @usual_gap(cut) > 2)
  })

  opening else @cut_at_broken_group(" {@frame.opener}")
}

// The groups before a broken one are data, if the row has this sign of its preview further on.
fn DamagedRow.cut_at_broken_group(self, sign: Str) -> Cut? {
  cut = @stretch.last_cut()
  if cut == @last_cut() and @stretch.rest(cut).contains(sign) { cut } else { none }
}

fn DamagedRow.cut_at_size(self, extent: Extent) -> Cut? {
  if extent.size <= @indent { return none }
  cut = if @aligned is some(body) and body.indent + body.cells.size == extent.size {
    @last_cut()
  } else {
    try @cuts.first_where(each_cut => @indent + each_cut.cell_count >= extent.size)
  }

  body = @body(cut)
  zeros = if extent.may_be_padded {
    outer_zeros(body.cells.last_items(@columns.group.size))
  } else {
    0
  }

  if body.indent + body.cells.size - zeros <= extent.size { cut } else { none }
}

fn DamagedRow.cut_by_spacing(self) -> Cut? {
  cut = try @find_gutter()

  // If a short row isn't padded, its preview starts among the slots. A gap inside that preview, or
  // between it and a remark, can then pass for the gutter.
  rivals = @cuts[..cut.group_count - 1].filter(earlier => @could_be_gutter(earlier))
  if rivals.is_empty() { return cut }
  if rivals.any(rival => @leaves_preview(rival)) or @starts_preview(rivals) { return none }

  // Digits echo each other by chance, so that isn't held against a row that's plainly padded.
  is_padded =
    @is_set_apart and (@columns.has_wide_gutter() or cut.rest_start == @columns.data_end() + 1)
  if is_padded or not @has_echo(cut) { cut } else { none }
}

// Finds the gap that sets the preview apart, or the end of a row that would have had one.
fn DamagedRow.find_gutter(self) -> Cut? {
  if @is_set_apart { return @last_cut() }
  gaps = @cuts.filter(cut => @is_wide(cut))
  if @aligned is some(body) {
    is_all_data = @columns.has_wide_gutter() and body.preview.is_empty() and gaps.is_empty()
    return if is_all_data { @last_cut() } else { none }
  }

  first = gaps.first() else {
    return if @columns.has_wide_gutter() { @cut_at_broken_group("  ") } else { none }
  }

  // A stray blank makes a gap too.
  could_go_on = gaps.size > 1 or (first != @last_cut() and @cuts.size == @columns.slots.size)
  if could_go_on and not @leaves_preview(first) { none } else { first }
}

fn DamagedRow.could_be_gutter(self, cut: Cut) -> Bool {
  not @columns.has_wide_gutter()
    or @is_wide(cut)
    or (@frame == :bare and @gap(cut) == @columns.gutter)
}

// Whether the word after one of these cuts spells the row's first bytes.
fn DamagedRow.starts_preview(self, cuts: [Cut]) -> Bool {
  ByteOrder.all.any(order => {
    shown = in_address_order(@stretch.cells, @columns.group.size, order)
      .filter(cell => cell is not some(' '))
    cuts.any(cut => @word(cut.group_count) == shown.first_items(@word(cut.group_count).size))
  })
}

// Whether a word before a cut is mostly made of the bytes before it, as a damaged preview's is.
fn DamagedRow.has_echo(self, cut: Cut) -> Bool {
  var seen = Set<Cell>()
  for i, group in @stretch.cells[..cut.cell_count].chunks(@columns.group.size).list() {
    if 2 * @word(i).count(character => seen.has(character)) > @word(i).size { return true }
    seen.extend(group)
  }

  false
}

// The characters of a group, as the cells that they'd show if it were preview.
fn DamagedRow.word(self, index: Size) -> List<Cell> {
  span = @stretch.groups[index]
  @stretch.body[span.start..span.end].map(character => some(character))
}

// Whether the text after a cut is short enough to be the preview of the groups before it.
fn DamagedRow.leaves_preview(self, cut: Cut) -> Bool { @stretch.rest(cut).size <= cut.cell_count }

// Whether the gap at a cut is wider than it would be between two groups.
fn DamagedRow.is_wide(self, cut: Cut) -> Bool {
  extra = @gap(cut) - @usual_gap(cut)
  next = @stretch.groups.get(cut.group_count) else return extra > 0
  extra > 0 and not (@may_align_right and extra + next.width() == @columns.group.width())
}

// How many blanks follow the group before a cut, and how many do in a full row if it isn't the
// last.
fn DamagedRow.gap(self, cut: Cut) -> Int {
  cut.rest_start - @stretch.groups[cut.group_count - 1].end
}

fn DamagedRow.usual_gap(self, cut: Cut) -> Int {
  next = @columns.slots.get(cut.group_count) else return 1
  next.start - @columns.slots[cut.group_count - 1].end
}
