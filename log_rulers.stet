// Picks out a log's rulers before it's cut into dumps, so that none of them starts or ends one.
// With no layout to go by, that takes the nearest rows. Each dump then judges those among its own
// lines again, as `read` does.
import ./groups { Stretch }
import ./lines { letters_and_digits, position_of }
import ./roles { Line, assign_roles }
import ./rulers { Candidate, find_candidates }

// Makes the rulers blank, and gives every line its role. Returns, in order, the numbers of the
// lines that are rulers unless a dump has them as rows.
pub fn assign_roles_without_rulers(
  edit sources: [List<Line>],
  printed: [[u8]],
  given_offsets: Bool?,
) -> List<Int> {
  candidates = sources.map(lines => find_candidates(lines.map(line => line.text[..])))
  for source, edit lines in sources {
    for candidate in candidates[source] { lines[candidate.at].text = [] }
    assign_roles(edit lines, given_offsets)
  }

  if candidates.all(found => found.is_empty()) { return [] }
  (rulers, doubted) = weigh(sources, candidates, printed)
  for source, positions in doubted {
    edit lines = sources[source]
    for at in positions { lines[at].text = lines[at].text_in(printed) }
    assign_roles(edit lines, given_offsets)
  }

  rulers.sorted()
}

// Also returns the positions, by source, of the lines that mustn't stay blank.
fn weigh(
  sources: [List<Line>],
  candidates: [List<Candidate>],
  printed: [[u8]],
) -> (List<Int>, Map<Size, List<Size>>) {
  var rulers = List<Int>(), doubted = Map<Size, List<Size>>()
  whole_log = Landmarks.of(sources)
  for source, lines in sources {
    if candidates[source].is_empty() { continue }
    own = Landmarks.of(sources[source..source + 1])
    for candidate in candidates[source] {
      line = lines[candidate.at]
      spot = Spot.of(line.number, own, whole_log)
      has_good_step = spot.allows_step(candidate)
      is_row = candidate.could_be_row and line.prefix_size == 0 and not spot.is_for_ruler(printed)
      if has_good_step { rulers.push(line.number) }
      if is_row or not has_good_step { doubted.get_or_insert(source, []).push(candidate.at) }
    }
  }

  (rulers, doubted)
}

// The lines that have a letter or a digit, and those of them that are rows. Both are in order.
data Landmarks { worded: List<read Line>, rows: List<read Line> }

fn Landmarks.of(sources: [List<Line>]) -> Landmarks {
  var worded = List<read Line>()
  for lines in sources {
    for line in lines {
      if line.text.find_in(letters_and_digits) is not none { worded.push(line) }
    }
  }

  worded.sort_by_int(line => line.number)
  Landmarks { rows: worded.filter(line => line.role is :numbered_row | :bare_row), worded }
}

// The nearest of these lines above a line number, and the nearest below.
fn nearest(lines: [read Line], number: Int) -> List<read Line> {
  below = lines.partition_point(line => line.number < number)
  lines[..below].last_items(1) + lines[below..].first_items(1)
}

// The landmarks nearest to a line. Each list has those of its source, and the last two also have
// those of the whole log.
data Spot {
  number: Int,
  own_neighbors: List<read Line>,
  neighbors: List<read Line>,
  rows: List<read Line>,
}

fn Spot.of(number: Int, own: Landmarks, whole_log: Landmarks) -> Spot {
  from own, whole_log

  Spot {
    number,
    own_neighbors: nearest(own.worded, number),
    neighbors: nearest(own.worded, number) + nearest(whole_log.worded, number),
    rows: nearest(own.rows, number) + nearest(whole_log.rows, number),
  }
}

fn Spot.allows_step(self, candidate: Candidate) -> Bool {
  if candidate.step == 1 { return true }
  is_beside_row = @neighbors.any(line => line.role is :numbered_row | :bare_row)
  (candidate.is_common() and not is_beside_row) or @rows.any(row => {
    stretch = Stretch.read(row.text[(row.offset()?.end else 0)..]) else return candidate.is_common()
    candidate.could_number(stretch.shape.size, stretch.full_groups())
  })
}

// Whether a line that could be a row with no offset belongs with rows that have offsets.
fn Spot.is_for_ruler(self, printed: [[u8]]) -> Bool {
  indent = indent_of(printed, @number)
  closest = @own_neighbors
    .filter(
      line => has_offset(line)
        or (is_row_of_bytes(line) and indent_of(printed, line.number) >= indent)
    )
    .min_by(line => ((line.number - @number).abs(), has_offset(line)))

  if closest is some(line) { return has_offset(line) }
  @neighbors.any(line => has_offset(line))
    or @rows.any(
      row => row.offset() is some(offset) and indent > indent_of(printed, row.number) + offset.end
    )
}

fn indent_of(printed: [[u8]], number: Int) -> Size { position_of(printed[number - 1], 0) }

fn has_offset(line: Line) -> Bool { line.role is :numbered_row | :damaged_row | :lone_offset }

// A short last row is only a stray word while the row above it is blank.
fn is_row_of_bytes(line: Line) -> Bool {
  line.role is :bare_row | :remains
    and Stretch.read(line.text) is some(stretch)
    and stretch.shape.size == 1
    and stretch.full_groups() > 0
}
