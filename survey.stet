// Infers the columns of a dump. Each line that could be a row votes for the way that it's laid out.
import ./columns { Columns }
import ./finding { Finding }
import ./groups { Cut, GroupShape, Stretch }
import ./lines { Offset, Span, leading_offset }
import ./offsets { Base, distance }

// How a dump prints its offsets.
pub data OffsetShape { has_prefix: Bool, has_suffix: Bool, min_digits: Size }

pub fn OffsetShape.matches(self, offset: Offset) -> Bool {
  offset.has_prefix == @has_prefix
    and offset.has_suffix == @has_suffix
    and offset.digits.size >= @min_digits
}

pub data Survey { columns: Columns, offset_shape: OffsetShape, has_preview: Finding<Bool> }

// Returns none if no line looks like a row.
pub fn survey(lines: [List<u8>]) -> Survey? {
  var poll = Poll {}
  for i, line in lines {
    offset = leading_offset(line) else continue
    stretch = Stretch.read(line[offset.end..]) else continue
    vote = judge(stretch, steps_to_next(offset, lines[i + 1..], stretch.shape.size)) else continue
    poll.add(offset, stretch, vote)
  }

  poll.result()
}

// The sizes that a row could have, given the offset on the next line and any base.
fn steps_to_next(offset: Offset, later: [List<u8>], group_size: Size) -> List<i128> {
  line = later.first_where(line => not line.is_empty()) else return []
  next = leading_offset(line) else return []
  steps = Base.all.filter_map(base => distance(offset, next, base))
  if next.end < line.size { return steps }

  // The last group before an end offset may be padded.
  steps + steps.map(step => (step + group_size - 1) / group_size * group_size)
}

// Where one line's data stops, going by that line and the next offset.
data Vote {
  cut: Cut,
  // Whether the line could also be read as all data.
  is_doubtful: Bool = false,
}

fn judge(stretch: Stretch, steps: [i128]) -> Vote? {
  if stretch.cells.all(cell => cell is none) { return none }
  whole = stretch.last_cut()
  agreeing = stretch.agreeing_cut()

  // Data can pass for its own preview, as "33 33 33" does. So where nothing sets a preview apart
  // from the groups, the offsets are heard first.
  if agreeing is some(cut) and (cut.is_set_apart or not stretch.fills_line()) {
    return Vote { cut }
  }

  if stretch.fills_line() and steps.has(whole.cell_count) { return Vote { cut: whole } }
  if agreeing is some(cut) {
    return Vote { cut, is_doubtful: not steps.has(cut.cell_count) }
  }

  stepped = stretch.cuts.last_where(cut => {
    steps.has(cut.cell_count) and (cut == whole or leaves_room_for_preview(stretch, cut))
  })

  if stepped is some(cut) { return Vote { cut } }
  likeliest = stretch.likeliest_cut(stretch.cuts.size)
  if not stretch.fills_line() {
    // A sentence that happens to start like a row goes on for longer than a preview would.
    return if leaves_room_for_preview(stretch, likeliest) { Vote { cut: likeliest } } else { none }
  }

  could_be_preview = likeliest.is_set_apart
    and likeliest.excess().abs() <= 1
    and stretch.rest(likeliest).size <= likeliest.cell_count

  if could_be_preview { Vote { cut: likeliest, is_doubtful: true } } else { Vote { cut: whole } }
}

// A preview has a character for each byte, and may have a frame and a space between its blocks.
fn leaves_room_for_preview(stretch: Stretch, cut: Cut) -> Bool {
  stretch.rest(cut).size <= cut.cell_count + 2 + (cut.cell_count - 1) / 8
}

// A way that a row can be laid out.
data Candidate {
  has_offset_prefix: Bool,
  has_offset_suffix: Bool,
  group: GroupShape,
  slots: List<Span>,
  row_size: Size,
}

// The lines that are laid out one way.
data Tally { rows: Int = 0, wide_gutters: Int = 0, min_offset_digits: Size }

// A vote weighs as much as the bytes in its row, so that a full row outvotes a short last one.
data Poll {
  tallies: Map<Candidate, Tally> = Map(),
  bytes_with_preview: Int = 0,
  bytes_without_preview: Int = 0,
  has_sure_preview: Bool = false,
}

fn Poll.add(edit self, offset: Offset, stretch: Stretch, vote: Vote) {
  cut = vote.cut
  slots = stretch.groups[..cut.group_count]
  candidate = Candidate {
    has_offset_prefix: offset.has_prefix,
    has_offset_suffix: offset.has_suffix,
    group: stretch.shape,
    slots,
    row_size: cut.cell_count,
  }

  edit tally = @tallies.get_or_insert(candidate, Tally { min_offset_digits: offset.digits.size })
  tally.rows += 1
  tally.min_offset_digits = min(tally.min_offset_digits, offset.digits.size)
  if cut.rest_start - slots[slots.size - 1].end > 1 { tally.wide_gutters += 1 }

  // A row of spaces looks the same with a preview as without one, so it isn't counted.
  if cut.rest_visible > 0 {
    @bytes_with_preview += cut.cell_count
    if not vote.is_doubtful { @has_sure_preview = true }
  } else if cut.space_count < cut.cell_count {
    @bytes_without_preview += cut.cell_count
  }
}

fn Poll.preview_finding(self) -> Finding<Bool> {
  value = @bytes_with_preview > 0 and @bytes_with_preview >= @bytes_without_preview
  if value and not @has_sure_preview { :assumed(value) } else { :inferred(value) }
}

fn Poll.result(self) -> Survey? {
  entries = @tallies.entry_list()
  best = try entries.max_by(entry => (entry.value.rows * entry.key.row_size, entry.key.row_size))
  (winner, tally) = (best.key, best.value)
  has_preview = @preview_finding()
  Survey {
    columns: Columns {
      group: winner.group,
      slots: winner.slots,
      row_size: winner.row_size,
      has_preview: has_preview.value(),
      has_wide_gutter: 2 * tally.wide_gutters >= tally.rows,
    },
    offset_shape: OffsetShape {
      has_prefix: winner.has_offset_prefix,
      has_suffix: winner.has_offset_suffix,
      min_digits: tally.min_offset_digits,
    },
    has_preview,
  }
}
