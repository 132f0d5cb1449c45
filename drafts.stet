// Reads and places a dump's rows, once its columns are known. `Draft.of` shows the stages in order.
import ./cleared { Cleared }
import ./columns { Columns }
import ./context { Verdict, find_indents, mark_doubtful_lines, mark_suspects }
import ./entries { Entry, classify, steps_between }
import ./layout { Hints, Layout }
import ./messages { carries_on_across, find_messages }
import ./mismatches { find_mismatches }
import ./notation { Notation, find_notation, is_fairly_marked }
import ./offsets { Base, Step, find_base }
import ./preview { ByteOrder }
import ./rows { Outline, expanded_size, outline }
import ./salvage { salvage_rows }
import ./survey { Survey }

// A dump whose rows have been read and placed, but whose repeats haven't been expanded.
pub data Draft { placed: Outline, notation: Notation, layout: Layout, steps: List<Step> }

// Returns none if the lines have no row. Only an excerpt of a log has verdicts, by line number.
pub fn Draft.of(cleared: Cleared, hints: Hints, verdicts: Map<Int, Verdict> = Map()) -> Draft? {
  from cleared

  Cleared { lines, survey: found, rulers, .. } = cleared
  var entries = classify(lines, found)
  mark_suspects(edit entries, verdicts, found.columns.row_size, rulers)
  mark_doubtful_lines(edit entries, lines, found, rulers)

  // The rows have to be placed, as if the messages were ignored, to show which of them can be.
  messages = find_messages(entries, lines, found, verdicts)
  if not messages.is_empty() {
    var lenient = copy entries
    for at in messages { lenient[at].kind = :other_text }
    if Draft.of_entries(lenient, lines, found, hints) is some(trial) {
      harmless = messages.filter(at => carries_on_across(trial.placed.rows, entries[at].line))
      if harmless.size == messages.size { return trial }
      for at in harmless { entries[at].kind = :other_text }
    }
  }

  Draft.of_entries(entries, lines, found, hints)
}

fn Draft.of_entries(
  take entries: List<Entry>,
  lines: [List<u8>],
  found: Survey,
  hints: Hints,
) -> Draft? {
  from entries, lines, found

  group_size = found.columns.group.size
  find_indents(edit entries, lines, found.columns.group)
  first = try entries.first_where(entry => entry.kind is :row(_, _))
  steps = steps_between(entries, found.columns)
  base = first.offset().map(offset => find_base(offset, steps, hints.offset_base))
  var (placed, notation) =
    place(entries, base?.value() else :hexadecimal, found.columns, hints.byte_order)
  mismatches = find_mismatches(placed.rows, notation, found.columns.has_preview, Set())
  if found.columns.has_preview and not mismatches.is_empty() {
    mismatched_lines = Set.of(mismatches.map(mismatch => mismatch.line))
    salvage_rows(edit entries, mismatched_lines, lines, found.columns, placed, notation)
    (placed, notation) = place(entries, placed.base, found.columns, hints.byte_order)
  }

  if placed.rows.is_empty() { return none }
  layout = Layout {
    has_offsets: found.has_offsets,
    offset_base: base,
    group_size,
    row_size: found.columns.row_size,
    has_preview: found.has_preview,
    byte_order: if group_size > 1 { notation.order } else { none },
  }

  Draft { placed, notation, layout, steps }
}

// How many bytes count against max_bytes.
pub fn Draft.size(self) -> i128 {
  claim result == expanded_size(@placed.rows, @notation.order.value())

  @placed.rows.sum(row => row.size(@notation.order.value()) + row.repeat_size())
}

// Gives the rows their addresses, and finds how to read them.
pub fn place(
  entries: [Entry],
  base: Base,
  columns: Columns,
  given_order: ByteOrder?,
) -> (Outline, Notation) {
  spec unpadded = outline(entries, base, columns)

  claim is_fairly_marked(result.1.order, unpadded.rows, given_order)
  claim result.0.is_padded_from(unpadded, result.1.order.value(), result.1.style)

  var placed = outline(entries, base, columns)
  notation = find_notation(placed.rows, given_order)
  placed.pad_by_preview(notation.order.value(), notation.style)
  (placed, notation)
}
