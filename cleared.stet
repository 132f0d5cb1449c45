// Clears a text of its rulers and remarks, so that no later stage has to allow for them. That goes
// together with the survey, since only the layout shows which lines have them.
import ./layout { Hints }
import ./rulers { find_possible_rulers }
import ./survey { Survey, survey_with_remarks }

pub data Cleared {
  // Each ruler is blank here, and each remark has been cut off.
  lines: List<List<u8>>,
  survey: Survey,
  // These have the numbers of those lines, from 1.
  rulers: List<Int>,
  remarks: Set<Int>,
}

// Returns none if no line looks like a row.
pub fn Cleared.of(take lines: List<List<u8>>, hints: Hints) -> Cleared? {
  candidates = find_possible_rulers(lines.map(line => line[..]))
  texts = candidates.map(candidate => replace(edit lines[candidate.at], []))
  var (found, remarks) = survey_with_remarks(lines, hints.has_offsets, hints.has_preview)
  var rulers = List<Int>()
  for i, candidate in candidates {
    if candidate.is_ruler_of(found) {
      rulers.push(candidate.at + 1)
    } else {
      lines[candidate.at] = texts[i]
    }
  }

  if rulers.size < candidates.size {
    (found, remarks) = survey_with_remarks(lines, hints.has_offsets, hints.has_preview)
  }

  survey = try found
  for remark in remarks { lines[remark.line - 1].truncate(remark.row_end) }
  Cleared { lines, survey, rulers, remarks: Set.of(remarks.map(remark => remark.line)) }
}
