// Checks each of a dump's rows against its preview.
import ./image { Address }
import ./notation { Notation }
import ./rows { Row }

// A line whose preview disagrees with its data, or has a remark after it. The runs have what the
// data says.
pub data Mismatch { line: Int, address: Address }

// `remarks` has the lines whose previews had one after them.
pub fn find_mismatches(
  rows: [Row],
  notation: Notation,
  has_preview: Bool,
  remarks: Set<Int>,
) -> List<Mismatch> {
  rows.filter_map(row => {
    is_checked = has_preview or not row.preview.is_empty()
    passes = not is_checked or notation.style.agrees(row.cells(notation.order.value()), row.preview)
    if passes and not remarks.has(row.line) { return none }
    Mismatch { line: row.line, address: row.address }
  })
}
