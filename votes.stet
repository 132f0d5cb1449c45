// Judges where one line's data stops, before the dump's columns are known. The survey counts these
// votes.
import ./groups { Cut, Stretch }
import ./lines { Offset, leading_offset }
import ./offsets { distances, step_fits }

// A line that's read as an offset and then groups.
pub data NumberedRow {
  line: [u8],
  offset: Offset,
  stretch: Stretch,
  // The next line that isn't blank. It's empty if there's none.
  next_line: [u8],
  steps: Steps,
  // This is none if the line is likelier to be other text.
  vote: Vote?,
}

pub fn NumberedRow.read(line: [u8], later: [List<u8>], given_preview: Bool?) -> NumberedRow? {
  offset = try leading_offset(line)
  stretch = try Stretch.read(line[offset.end..])
  next_line: [u8] = later.first_where(other => not other.is_empty()) else []
  steps = steps_to_next(offset, next_line, stretch.shape.size)
  vote = judge(stretch, steps, given_preview)
  NumberedRow { line, offset, stretch, next_line, steps, vote }
}

// The steps from a row to the offset on the very next line, one for each base. A step may be all
// that shows where the data stops, so one across a mark or other text is too weak to count.
pub data Steps {
  sizes: List<i128> = [],
  // The size of the row's groups, if that offset is on its own and so may follow padding.
  padded_group: Size? = none,
}

fn steps_to_next(offset: Offset, line: [u8], group_size: Size) -> Steps {
  next = leading_offset(line) else return Steps {}

  // Offsets don't get shorter, but a last group does.
  if next.digits.size < offset.digits.size { return Steps {} }
  Steps {
    sizes: distances(offset, next),
    padded_group: if next.end == line.size { group_size } else { none },
  }
}

// Whether the row could stop at this cut. A short last group hasn't been padded.
pub fn Steps.fit(self, cut: Cut) -> Bool {
  max_padding = if @padded_group is some(size) and cut.cell_count % size == 0 {
    size - 1
  } else {
    0
  }

  @sizes.any(step => step_fits(step, cut.cell_count, max_padding: max_padding))
}

// Where one line's data stops, going by that line and the next offset.
pub data Vote {
  cut: Cut,
  preview_agrees: Bool = false,
  // Whether the line could also be read as all data.
  is_doubtful: Bool = false,
}

// Whether nothing in the line is left unexplained.
pub fn Vote.is_sound(self) -> Bool { @preview_agrees or @cut.rest_visible == 0 }

pub fn judge(stretch: Stretch, steps: Steps, given_preview: Bool?) -> Vote? {
  if stretch.cells.all(cell => cell is none) { return none }
  whole = stretch.last_cut()
  if given_preview == false and stretch.fills_line() { return Vote { cut: whole } }
  agreeing = stretch.agreeing_cut()

  // Data can pass for its own preview, as "33 33 33" does. So where nothing sets a preview apart
  // from the groups, the offsets are heard first.
  if agreeing is some(cut) and stretch.stands_out(cut) { return Vote { cut, preview_agrees: true } }

  is_whole_in_step = stretch.fills_line() and steps.fit(whole)
  if agreeing is some(cut) and steps.fit(cut) {
    // Both readings can be in step, each in its own base.
    return Vote { cut, preview_agrees: true, is_doubtful: is_whole_in_step }
  }

  if is_whole_in_step { return Vote { cut: whole } }
  if agreeing is some(cut) { return Vote { cut, preview_agrees: true, is_doubtful: true } }

  stepped = stretch.cuts.last_where(cut => {
    steps.fit(cut) and (cut == whole or leaves_room_for_preview(stretch, cut))
  })

  if stepped is some(cut) { return Vote { cut } }
  likeliest = stretch.likeliest_cut(stretch.cuts.size)
  if not stretch.fills_line() {
    // A sentence that happens to start like a row goes on for longer than a preview would.
    return if leaves_room_for_preview(stretch, likeliest) { Vote { cut: likeliest } } else { none }
  }

  // Tools put a blank or two between blocks of groups, but a wider gap pads out a short row.
  if stretch.cuts.first_where(cut => cut.extra_gap > 2) is some(cut) {
    return Vote { cut, is_doubtful: true }
  }

  could_be_preview = likeliest.is_set_apart()
    and likeliest.excess().abs() <= 1
    and stretch.rest(likeliest).size <= likeliest.cell_count

  if could_be_preview { Vote { cut: likeliest, is_doubtful: true } } else { Vote { cut: whole } }
}

// A preview has a character for each byte, and may have a frame and a space between its blocks.
pub fn leaves_room_for_preview(stretch: Stretch, cut: Cut) -> Bool {
  stretch.rest(cut).size <= cut.cell_count + 2 + (cut.cell_count - 1) / 8
}
