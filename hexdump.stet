// Recovers bytes from a pasted hexadecimal dump, whichever tool printed it.
//
// The layout is inferred from the dump itself, and its offsets, data and previews are checked
// against each other.

pub module

import system
import ./cleared { Cleared }
import ./drafts { Draft, place }
import ./excerpts { Excerpt, Omitted }
import ./finding
import ./image { any_gap_has, any_run_has, any_run_says, are_apart, gaps_between, total_size }
import ./layout
import ./lines { tidy_lines }
import ./log { LogLines }
import ./mismatches { find_mismatches }
import ./notation { Notation }
import ./offsets { Step }
import ./preview
import ./rows { Outline, Row, any_row_says, expanded_size, lay_out }
import ./survey { Survey }
import ./verdicts { Verdicts }

pub type Hints = layout.Hints
pub type Layout = layout.Layout
pub type Finding<T: Plain> = finding.Finding<T>
pub type Base = offsets.Base
pub type ByteOrder = preview.ByteOrder
pub type Address = image.Address
pub type Run = image.Run
pub type Gap = image.Gap
pub type Conflict = image.Conflict
pub type Mismatch = mismatches.Mismatch

// What was recovered from a text. Its lines are numbered from 1.
pub type Dump {
  pub readonly layout: Layout,
  // These are in address order, and no two of them touch.
  pub readonly runs: List<Run>,
  // The addresses that the dump spans but has no byte for.
  pub readonly gaps: List<Gap>,
  pub readonly mismatches: List<Mismatch>,
  pub readonly conflicts: List<Conflict>,
  // Lines that seem to belong to the dump, but couldn't be used.
  pub readonly unread_lines: List<Int>,
  // Lines of other text, such as a shell prompt or a sentence, and rulers that number the columns.
  pub readonly ignored_lines: List<Int>,
  // The first assumption in the layout that could have changed the bytes.
  guess: Doubt?,
}
  claim are_apart(@runs)
  claim if @gaps.size == 0 { @runs.size == 1 }
  claim if @layout.has_offsets is :assumed(_) or @layout.has_preview is :assumed(_) {
    @guess is not none
  }

  // No address is both recovered and missing, and none between two runs goes unreported.
  claim every address: Int {
    not (any_run_has(@runs, address) and any_gap_has(@gaps, address))
  }
  claim every address: Int {
    if @runs.size > 0 and @runs[0].address <= address < @runs[@runs.size - 1].address {
      any_run_has(@runs, address) or any_gap_has(@gaps, address)
    }
  }

// Returns the dump's bytes as one block, if nothing casts doubt on them. Otherwise `runs` has what
// could be recovered.
pub fn Dump.bytes(self) -> [u8] fails Doubt {
  claim fails
    == (@guess is not none
      or @unread_lines.size + @conflicts.size + @mismatches.size + @gaps.size > 0)
  claim if succeeds { @runs.size == 1 and result == @runs[0].bytes }
  claim never panics

  if @guess is some(doubt) { fail doubt }
  if @unread_lines.first() is some(line) { fail :unread_line(line) }
  if @conflicts.first() is some(conflict) { fail :conflict(conflict) }
  if @mismatches.first() is some(mismatch) { fail :mismatch(mismatch) }
  if @gaps.first() is some(gap) { fail :gap(gap) }
  [run] = @runs else panic("a dump without gaps has one run")
  run.bytes
}

// A reason not to trust a dump's bytes. Each assumption can be settled by one of the Hints.
pub type Doubt =
  | assumed_offsets
  | assumed_preview
  | assumed_base
  | assumed_byte_order
  | unread_line(Int)
  | conflict(Conflict)
  | mismatch(Mismatch)
  | gap(Gap)

Doubt is Shown {
  fn text(self) -> Text {
    match self {
      :assumed_offsets => "nothing shows whether the first column is offsets or data"
      :assumed_preview => "nothing shows whether the last column is a preview or data"
      :assumed_base => "nothing shows which base the offsets are in"
      :assumed_byte_order => "nothing shows the byte order"
      :unread_line(line) => "line {line} seems to belong to the dump, but couldn't be used"
      :conflict(conflict) => "line {conflict.line} contradicts another line"
      :mismatch(mismatch) => "the preview on line {mismatch.line} disagrees with its data"
      :gap(gap) =>
        "the dump lacks {gap.end - gap.start} of its bytes, from 0x{u64(gap.start).hex(1)}"
    }
  }
}

pub type ReadError = no_dump | too_large(Size)

ReadError is Shown {
  fn text(self) -> Text {
    match self {
      :no_dump => "the text has no hexadecimal dump"
      :too_large(max_bytes) => "the dump holds more than max_bytes, which is {max_bytes}"
    }
  }
}

// Reads the dump in a text, which may have other lines around it and needn't be valid UTF-8.
//
// A repeat mark can stand for terabytes, so set max_bytes for text that you don't trust. It's
// tested before any repeat is expanded.
pub fn read(
  text: [u8],
  hints: Hints = Hints {},
  max_bytes: Size = system.default_decode_limit,
) -> Dump fails ReadError {
  claim if succeeds { total_size(result.runs) <= max_bytes }

  // The layout has the byte order that the rows are read in, marked as the evidence warrants.
  claim before recover(placed, notation, layout, _, _) {
    last place(_, _, _, hints.byte_order) returned (placed, notation)
      and layout.byte_order == if layout.group_size > 1 { some(notation.order) } else { none }
  }

  cleared = Cleared.of(tidy_lines(text), hints) else fail :no_dump
  draft = Draft.of(cleared, hints) else fail :no_dump
  if draft.size() > max_bytes { fail :too_large(max_bytes) }
  var dump = recover(draft.placed, draft.notation, draft.layout, draft.steps, cleared.remarks)
  dump.ignored_lines = (dump.ignored_lines + cleared.rulers).sorted()
  dump
}

// One of the dumps in a text. All its line numbers are those of the whole text, and it has only the
// ignored lines that are between its first and last.
pub data FoundDump {
  dump: Dump,
  first_line: Int,
  last_line: Int,
  // What stands before the first row, without outer blanks. It's empty if there's no prefix.
  prefix: List<u8>,
}

pub data AllDumps {
  // These are in order of their first lines.
  dumps: List<FoundDump>,
  // Lines that no dump uses or has as unread, but that have four or more groups of digits together.
  // A ruler is never one.
  leftovers: List<Int>,
}

// Reads every dump in a text, each with its own layout. Their rows may stand behind prefixes, such
// as a log's timestamps, and those of different sources may interleave.
//
// The hints apply to each dump, and max_bytes to all of them together. It fails only with
// :too_large.
pub fn read_all(
  text: [u8],
  hints: Hints = Hints {},
  max_bytes: Size = system.default_decode_limit,
) -> AllDumps fails ReadError {
  claim if succeeds {
    result.dumps.sum(found => total_size(found.dump.runs)) <= max_bytes
  }

  claim if fails { fails :too_large(max_bytes) }
  claim before recover(placed, notation, layout, _, _) {
    last place(_, _, _, hints.byte_order) returned (placed, notation)
      and layout.byte_order == if layout.group_size > 1 { some(notation.order) } else { none }
  }

  log = LogLines.new(text, hints)
  var dumps = List<FoundDump>(), size: i128 = 0, verdicts = Map<Survey, Verdicts>()
  var is_accounted_for = List.filled(log.line_count(), false)
  for site in log.sites {
    invariant dumps.sum(found => total_size(found.dump.runs)) <= size <= max_bytes

    (excerpt, suspects) = log.excerpt(site, hints, edit verdicts) else continue
    draft = site.draft(excerpt, hints) else continue
    size += draft.size()
    if size > max_bytes { fail :too_large(max_bytes) }
    omitted = log.omitted(excerpt, draft, suspects)
    for number in excerpt.numbers_heeded_by(draft) + omitted.unread {
      is_accounted_for[number - 1] = true
    }

    dump = recover(draft.placed, draft.notation, draft.layout, draft.steps, excerpt.cleared.remarks)
    located = locate(dump, excerpt, omitted, log.prefix(site))
    prove dumps.sum(found => total_size(found.dump.runs)) + total_size(located.dump.runs) <= size
    dumps.push(located)
  }

  AllDumps { dumps, leftovers: log.leftovers(is_accounted_for) }
}

// Gives the dump of an excerpt the line numbers of the whole text.
fn locate(take dump: Dump, excerpt: Excerpt, omitted: Omitted, take prefix: List<u8>) -> FoundDump {
  // The dump keeps its bytes, and each of its doubts.
  claim identical(result.dump.runs, (old dump).runs) and result.dump.gaps == (old dump).gaps
  claim result.dump.layout == (old dump).layout and result.dump.guess == (old dump).guess
  claim result.dump.mismatches.size == (old dump).mismatches.size
  claim result.dump.conflicts.size == (old dump).conflicts.size
  claim result.dump.unread_lines.size >= (old dump).unread_lines.size

  for edit mismatch in dump.mismatches { mismatch.line = excerpt.number_of(mismatch.line) }
  for edit conflict in dump.conflicts { conflict.line = excerpt.number_of(conflict.line) }
  dump.unread_lines = excerpt.merge(dump.unread_lines, omitted.unread)
  dump.ignored_lines = excerpt.merge(dump.ignored_lines, omitted.ignored)
  FoundDump { dump, first_line: excerpt.first_number(), last_line: excerpt.last_number(), prefix }
}

// Overlooks a base that would only move the whole dump, and an order in which no group would
// differ.
fn first_guess(layout: Layout, rows: [Row], steps: [Step]) -> Doubt? {
  if layout.has_offsets is :assumed(_) { return :assumed_offsets }
  if layout.has_preview is :assumed(_) { return :assumed_preview }
  if layout.offset_base is some(:assumed(_)) and steps.any(step => step.depends_on_base()) {
    return :assumed_base
  }

  is_order_assumed = layout.byte_order is some(:assumed(_))
  if is_order_assumed and rows.any(row => row.cells(:big) != row.cells(:little)) {
    return :assumed_byte_order
  }

  none
}

// Checks each row against its preview, and lays the rows out by address. `remarks` has the lines
// whose previews had one after them.
fn recover(
  placed: Outline,
  notation: Notation,
  layout: Layout,
  steps: [Step],
  remarks: Set<Int>,
) -> Dump {
  require placed.rows.size > 0

  // Every address that the dump spans is in a run or a gap, even before the first run or after the
  // last, and no other address is.
  claim every address: Int {
    (any_run_has(result.runs, address) or any_gap_has(result.gaps, address))
      == placed.spans(address, notation.order.value())
  }

  // With no conflict, the runs have just what the rows say.
  claim every address: Int, byte: u8 {
    if result.conflicts.size == 0 {
      any_run_says(result.runs, address, byte)
        == any_row_says(placed.rows, notation.order.value(), address, byte)
    }
  }

  // bytes() refuses an assumed order, unless the other would give the same rows.
  claim if layout.byte_order is some(:assumed(_)) and result.guess is none {
    every row in placed.rows { row.content(:big) == row.content(:little) }
  }

  claim are_mismatches_of(
    result.mismatches,
    placed.rows,
    notation,
    layout.has_preview.value(),
    remarks,
  )
  claim every line in placed.unread_lines { result.unread_lines.has(line) }
  claim total_size(result.runs) <= expanded_size(placed.rows, notation.order.value())
  claim result.layout == layout

  order = notation.order.value()
  var unread_lines = copy placed.unread_lines
  for row in placed.rows {
    // The bytes past the end offset weren't zeros, so they were kept and the offset is in doubt.
    if row.padding?.end_line is some(end_line) and row.cells(order).size == row.printed.size {
      unread_lines.push(end_line)
    }
  }

  (start, end) = placed.span(order)
  memory = lay_out(placed.rows, order)
  gaps = gaps_between(memory.runs, start, end)
  prove if memory.runs.size == 0 { any_gap_has(gaps, start) }
  Dump {
    layout,
    gaps,
    runs: memory.runs,
    mismatches: find_mismatches(placed.rows, notation, layout.has_preview.value(), remarks),
    conflicts: memory.conflicts,
    unread_lines: unread_lines.sorted(),
    ignored_lines: placed.ignored_lines,
    guess: first_guess(layout, placed.rows, steps),
  }
}

// Each row that disagrees with its preview or had a remark is listed, and no other.
spec fn are_mismatches_of(
  mismatches: [Mismatch],
  rows: [Row],
  notation: Notation,
  has_preview: Bool,
  remarks: Set<Int>,
) -> Bool {
  every line: Int, address: Int {
    (any mismatch in mismatches { mismatch.line == line and mismatch.address == address })
      == any row in rows {
        row.line == line
          and row.address == address
          and (remarks.has(line)
            or ((has_preview or row.preview.size > 0)
              and not notation.style.agrees(row.content(notation.order.value()), row.preview)))
      }
  }
}
