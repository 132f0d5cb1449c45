// Recovers bytes from a pasted hexadecimal dump, whichever tool printed it.
//
// The layout is inferred from the dump itself, and its offsets, data and previews are checked
// against each other.

pub module

import ./entries { classify }
import ./finding
import ./image { Piece, assemble, gaps_between }
import ./lines { tidy_lines }
import ./notation { find_style }
import ./rows { outline }
import ./survey { survey }

pub type Address = image.Address
pub type Run = image.Run
pub type Gap = image.Gap
pub type Conflict = image.Conflict
pub type Basis = finding.Basis
pub type Finding<T> = finding.Finding<T>

// How a dump was printed. Sizes are in bytes.
pub data Layout { group_size: Size, row_size: Size, has_preview: Finding<Bool> }

// A line whose preview disagrees with its data. The runs have what the data says.
pub data Mismatch { line: Int, address: Address }

// What was recovered from a text. Its lines are numbered from 1.
pub type Dump {
  pub readonly layout: Layout,
  // These are in address order, and no two of them touch.
  pub readonly runs: List<Run>,
  // The addresses that the dump spans but has no byte for.
  pub readonly gaps: List<Gap>,
  pub readonly mismatches: List<Mismatch>,
  pub readonly conflicts: List<Conflict>,
  // Lines that seem to belong to the dump, but couldn't be used.
  pub readonly unread_lines: List<Int>,
  // Lines of other text, such as a shell prompt or a sentence.
  pub readonly ignored_lines: List<Int>,
}

pub type ReadError = no_dump

ReadError is Shown {
  fn text(self) -> Text {
    match self {
      :no_dump => "the text has no hexadecimal dump"
    }
  }
}

// Reads the dump in a text, which may have other lines around it and needn't be valid UTF-8.
pub fn read(text: [u8]) -> Dump fails ReadError {
  lines = tidy_lines(text)
  found = survey(lines) else fail :no_dump
  columns = found.columns
  entries = classify(lines, found)
  placed = outline(entries, :hexadecimal)
  (start, end) = placed.extent() else fail :no_dump
  style = find_style(placed.rows)

  var pieces = List<Piece>(), mismatches = List<Mismatch>()
  for row in placed.rows {
    pieces.append(row.pieces(row.printed))
    is_checked = columns.has_preview or not row.preview.is_empty()
    if is_checked and not style.agrees(row.printed, row.preview) {
      mismatches.push(Mismatch { line: row.line, address: row.address })
    }
  }

  pieces.sort_by(piece => piece.address)
  memory = assemble(pieces)
  Dump {
    layout: Layout {
      group_size: columns.group.size,
      row_size: columns.row_size,
      has_preview: found.has_preview,
    },
    gaps: gaps_between(memory.runs, start, end),
    runs: memory.runs,
    mismatches,
    conflicts: memory.conflicts,
    unread_lines: placed.unread_lines,
    ignored_lines: placed.ignored_lines,
  }
}
