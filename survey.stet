// Infers the columns of a dump. Each line that could be a row votes for the way that it's laid out.
import ./columns { Columns, stands_in }
import ./finding { Finding }
import ./groups { Fit, GroupShape, Stretch }
import ./lines { Offset, Span, leading_offset }
import ./remarks { Remark, read_without_remark }
import ./votes { NumberedRow, Steps, Vote, judge }

// How a dump prints its offsets.
pub data OffsetShape { has_prefix: Bool, has_suffix: Bool, min_digits: Size }

pub fn OffsetShape.matches(self, offset: Offset) -> Bool {
  offset.has_prefix == @has_prefix
    and offset.has_suffix == @has_suffix
    and offset.digits.size >= @min_digits
}

pub data Survey {
  columns: Columns,
  // This is none if the rows have no offsets.
  offset_shape: OffsetShape?,
  has_offsets: Finding<Bool>,
  has_preview: Finding<Bool>,
}

// Returns none if no line looks like a row.
pub fn survey(
  lines: [List<u8>],
  given_offsets: Bool? = none,
  given_preview: Bool? = none,
) -> Survey? {
  survey_with_remarks(lines, given_offsets, given_preview).0
}

// Also returns the remarks that the rows were read without.
pub fn survey_with_remarks(
  lines: [List<u8>],
  given_offsets: Bool?,
  given_preview: Bool?,
) -> (Survey?, List<Remark>) {
  // The first word of a line may be an offset or a group, so the lines are polled both ways.
  var numbered = Poll { given_preview }, bare = Poll { given_preview }, remarks = List<Remark>()
  for at, line in lines {
    bare.add_without_offset(line)
    if read_without_remark(lines, at, given_preview) is some((row, remark)) {
      numbered.add_with_offset(row)
      if remark is some(found) { remarks.push(found) }
    } else if is_lone_group(line) {
      numbered.explained += line.size
    }
  }

  has_offsets: Finding<Bool> = match given_offsets {
    some(given) => :given(given)
    none => find_offsets(numbered, bare)
  }

  // It takes the next offset to show a remark, so a dump with no offsets has none.
  if has_offsets.value() {
    (numbered.result(has_offsets), remarks)
  } else {
    (bare.result(has_offsets), [])
  }
}

// A number on its own suits both readings, so it counts in one poll if it does in the other.
fn is_lone_group(line: [u8]) -> Bool {
  leading_offset(line)?.end == line.size and Stretch.read(line) is not none
}

fn Poll.add_with_offset(edit self, row: NumberedRow) {
  from row

  NumberedRow { line, offset, stretch, next_line, steps, vote: some(vote) } = row else return
  is_in_step = steps.fit(vote.cut)
  is_before_end = leading_offset(next_line)?.end == next_line.size
  is_full = next_line == "*" or (is_in_step and not is_before_end)
  @add(offset, stretch, vote, is_in_step, is_full)
  if is_in_step and vote.is_sound() and GroupShape.of_digits(next_line) == stretch.shape {
    @steps_to_a_group += 1
  }

  if could_be_a_byte(offset, stretch) { @rows_led_by_a_byte += 1 }
  if steps.sizes.any(step => step <= 0) { @is_rising = false }
  if not (line[0] == '0' or stretch.body.starts_with("  ")) { @looks_like_offsets = false }
}

// In "48 65 6c", nothing sets the 48 apart as an offset.
fn could_be_a_byte(offset: Offset, stretch: Stretch) -> Bool {
  first = stretch.groups[0]
  gap_after_first = stretch.groups.get(1).map(second => second.start - first.end) else 1
  offset.digits.size == 2
    and not offset.has_suffix
    and stretch.shape == GroupShape { size: 1, has_prefix: offset.has_prefix }
    and first.start <= gap_after_first
}

fn Poll.add_without_offset(edit self, line: [u8]) {
  from line

  stretch = Stretch.read(line) else return
  vote = judge(stretch, Steps {}, @given_preview) else return

  // With no offset to mark it as a row, a line has to be all data or agree with its preview.
  is_all_data = vote.cut == stretch.last_cut() and stretch.is_all_data()
  if is_all_data or vote.preview_agrees { @add(none, stretch, vote) }
}

// A word on its own that's printed as a group could be a closing offset or a short last row. The
// step to it may tip the choice, but something else has to show that there are offsets.
fn find_offsets(numbered: Poll, bare: Poll) -> Finding<Bool> {
  finding = compare(numbered, bare)
  if numbered.steps_to_a_group == 0 { return finding }
  without = Poll { ..numbered, rows_in_step: numbered.rows_in_step - numbered.steps_to_a_group }
  if compare(without, bare) == finding { finding } else { :assumed(finding.value()) }
}

// Decides whether there are offsets, by which reading passes more checks or else explains more
// text.
fn compare(numbered: Poll, bare: Poll) -> Finding<Bool> {
  if numbered.rows == 0 {
    // A number on its own could also be the end offset of an empty dump.
    is_lone_number = bare.rows == 1 and numbered.explained == bare.explained
    return if is_lone_number { :assumed(false) } else { :inferred(false) }
  }

  // A byte can keep in step by chance, so it takes every step to suggest that it's an offset.
  could_be_bytes = 2 * numbered.rows_led_by_a_byte > numbered.rows
  if could_be_bytes and numbered.rows_that_agree <= bare.rows_that_agree {
    is_in_step = numbered.rows_in_step >= max(numbered.rows - 1, 1)
    return if is_in_step and bare.rows_that_agree == 0 { :assumed(true) } else { :inferred(false) }
  }

  merit = (numbered.checks_passed(), numbered.explained)
  other_merit = (bare.checks_passed(), bare.explained)
  if merit == other_merit {
    compare_margins(numbered, bare)
      else :assumed(numbered.is_rising and numbered.looks_like_offsets)
  } else if numbered.rests_on_one_step() and other_merit == (0, numbered.explained) {
    :assumed(true)
  } else {
    :inferred(merit > other_merit)
  }
}

// A first group that holds a space can be traded for zeros at the end of the row, so that the row
// agrees both ways. Then only the blanks inside its frame can tell the readings apart.
fn compare_margins(numbered: Poll, bare: Poll) -> Finding<Bool>? {
  (with_offset, without) = (try numbered.last_fit(), try bare.last_fit())
  is_padded = with_offset.needs_padding or without.needs_padding
  if not is_padded or with_offset.keeps_margins == without.keeps_margins { return none }
  :inferred(with_offset.keeps_margins)
}

fn Poll.last_fit(self) -> Fit? { (try Stretch.read(@last_agreeing_body)).fit() }

// A way that a row can be laid out.
data RowShape {
  has_offset_prefix: Bool,
  has_offset_suffix: Bool,
  group: GroupShape,
  slots: List<Span>,
  row_size: Size,
}

fn RowShape.data_end(self) -> Size { @slots[@slots.size - 1].end }

// Whether a row that's laid out this way could be a short row of the other layout.
fn RowShape.is_start_of(self, other: RowShape) -> Bool {
  if @row_size >= other.row_size or @slots.size > other.slots.size { return false }
  for i, slot in @slots {
    if not stands_in(slot, other.slots[i]) { return false }
  }

  @has_offset_prefix == other.has_offset_prefix
    and @has_offset_suffix == other.has_offset_suffix
    and @group.has_prefix == other.group.has_prefix
}

// The lines that are laid out one way.
data Tally {
  rows: Int = 0,
  // A row of spaces looks the same with a preview as without one, so it's in neither count.
  with_preview: Int = 0,
  without_preview: Int = 0,
  // The fewest blanks before one of the previews. There are more if it starts with a space.
  gutter: Size? = none,
  has_agreeing_row: Bool = false,
  // Whether another row or a repeat mark carries straight on from one of the rows.
  has_full_row: Bool = false,
  // Whether a preview or an offset leaves no doubt about where one of the rows stops.
  is_confirmed: Bool = false,
  min_offset_digits: Size,
}

// What the lines say, when they're all read with an offset or all without one.
data Poll {
  given_preview: Bool?,
  tallies: Map<RowShape, Tally> = Map(),
  rows: Int = 0,
  rows_that_agree: Int = 0,
  last_agreeing_body: [u8] = [],
  rows_in_step: Int = 0,
  // How many of those lead to a word on its own that's printed as their groups are.
  steps_to_a_group: Int = 0,
  // How many characters there are in the lines that this reading makes sense of.
  explained: Int = 0,
  // Whether each line's first word is a greater number than the one before.
  is_rising: Bool = true,
  // Whether they all have a leading zero or a wide gap after them.
  looks_like_offsets: Bool = true,
  // How many are printed just as the single bytes after them are.
  rows_led_by_a_byte: Int = 0,
}

fn Poll.add(
  edit self,
  offset: Offset?,
  stretch: Stretch,
  vote: Vote,
  is_in_step: Bool = false,
  is_full: Bool = false,
) {
  from stretch

  cut = vote.cut
  slots = stretch.groups[..cut.group_count]
  shape = RowShape {
    has_offset_prefix: offset?.has_prefix == true,
    has_offset_suffix: offset?.has_suffix == true,
    group: stretch.shape,
    slots: copy slots,
    row_size: cut.cell_count,
  }

  digit_count = offset?.digits.size else 0
  edit tally = @tallies.get_or_insert(shape, Tally { min_offset_digits: digit_count })
  tally.rows += 1
  if is_full { tally.has_full_row = true }
  tally.min_offset_digits = min(tally.min_offset_digits, digit_count)
  if cut.rest_visible > 0 {
    tally.with_preview += 1
    gutter = cut.rest_start - slots[slots.size - 1].end
    tally.gutter = min(gutter, tally.gutter else gutter)
  } else if cut.space_count < cut.cell_count {
    tally.without_preview += 1
  }

  @rows += 1
  @explained += (offset?.end else 0) + stretch.body.size
  if vote.preview_agrees and stretch.stands_out(cut) {
    @rows_that_agree += 1
    @last_agreeing_body = stretch.body
    tally.has_agreeing_row = true
  }

  if is_in_step and vote.is_sound() { @rows_in_step += 1 }
  if (is_in_step or cut.rest_visible > 0) and not vote.is_doubtful { tally.is_confirmed = true }
}

// A few steps in a long dump will fit by chance, so they count only if most of them do, and a
// single one only if no other goes backward. The last row has no step.
fn Poll.checks_passed(self) -> Int {
  steps_count = 2 * @rows_in_step >= @rows - 1 and (@is_rising or @rows_in_step > 1)
  @rows_that_agree + if steps_count { @rows_in_step } else { 0 }
}

// Two groups of text can be just a row apart, as 2020 and 2026 are.
fn Poll.rests_on_one_step(self) -> Bool {
  @rows_in_step == 1 and @rows_that_agree == 0 and not @looks_like_offsets
}

// A row's vote weighs as much as its bytes, up to those of a full row. A preview that agrees is no
// accident, so it has the full weight however short it is.
fn Poll.preview_finding(self, row_size: Size) -> Finding<Bool> {
  if @given_preview is some(given) { return :given(given) }
  var in_favor = 0, against = 0
  for shape, tally in @tallies {
    weight = min(shape.row_size, row_size)
    in_favor += (if tally.has_agreeing_row { row_size } else { weight }) * tally.with_preview
    against += weight * tally.without_preview
  }

  value = in_favor > 0 and in_favor >= against
  is_sure = @tallies.any((_, tally) => tally.with_preview > 0 and tally.is_confirmed)
  if value and not is_sure { :assumed(value) } else { :inferred(value) }
}

fn Poll.result(self, has_offsets: Finding<Bool>) -> Survey? {
  entries = @tallies.entry_list()

  // Rows that share a layout outvote a single line of any length. After that it goes by bytes, so
  // that a full row outvotes a short last one.
  best = try entries.max_by(entry => {
    (entry.value.rows > 1, entry.value.rows * entry.key.row_size, entry.key.row_size)
  })

  // Each stretch of memory can end in a short row, so those can outnumber the full ones. A line
  // that's longer only because its preview passed for data isn't a fuller row. Short rows can keep
  // in step in the wrong base, but then a fuller one fits in the blanks before their previews.
  preview_start = best.key.data_end() + (best.value.gutter else 0)
  fuller = entries.filter(entry => {
    has_offsets.value()
      and (not best.value.has_full_row or entry.key.data_end() < preview_start)
      and best.key.is_start_of(entry.key)
      and entry.value.min_offset_digits >= best.value.min_offset_digits
      and (entry.value.without_preview == 0 or best.value.with_preview == 0)
  })

  fullest = fuller.max_by(entry => entry.key.row_size) else best
  (winner, tally) = (fullest.key, fullest.value)
  has_preview = @preview_finding(winner.row_size)
  offset_shape = OffsetShape {
    has_prefix: winner.has_offset_prefix,
    has_suffix: winner.has_offset_suffix,
    min_digits: best.value.min_offset_digits,
  }

  Survey {
    columns: Columns {
      group: winner.group,
      slots: winner.slots,
      row_size: winner.row_size,
      has_preview: has_preview.value(),
      gutter: tally.gutter else 2,
    },
    offset_shape: if has_offsets.value() { offset_shape } else { none },
    has_offsets,
    has_preview,
  }
}
