// Picks out a log's rulers before it's cut into dumps, so that none of them starts or ends one.
// With no layout to go by, that takes the nearest rows. Each dump then judges those among its own
// lines again, as `read` does.
import ./groups { Stretch }
import ./lines { blanks, letters_and_digits, position_of }
import ./roles { Line, assign_roles }
import ./rulers { PossibleRuler, find_possible_rulers }

// A line that's a ruler, unless a dump has it as a row.
pub data Ruler {
  number: Int,
  // If it could be a key, a dump with offsets has to span one of these lines.
  witnesses: List<Int>?,
}

// `is_spanned` says which of the log's lines are between the first and last of such a dump.
pub fn Ruler.holds(self, is_spanned: [Bool]) -> Bool {
  (@witnesses else return true).any(number => is_spanned[number - 1])
}

// Makes the rulers blank, and gives every line its role. Returns the rulers in order.
pub fn assign_roles_without_rulers(
  edit sources: [List<Line>],
  printed: [[u8]],
  given_offsets: Bool?,
) -> List<Ruler> {
  candidates = sources.map(lines => find_possible_rulers(lines.map(line => line.text[..])))
  for source, edit lines in sources {
    for candidate in candidates[source] { lines[candidate.at].text = [] }
    assign_roles(edit lines, given_offsets)
  }

  if candidates.all(found => found.is_empty()) { return [] }
  (rulers, doubted) = weigh(sources, candidates, printed)
  for source, positions in doubted {
    edit lines = sources[source]
    for at in positions { lines[at].text = lines[at].text_in(printed) }
    assign_roles(edit lines, given_offsets)
  }

  rulers.sorted_by(ruler => ruler.number)
}

// Also returns the positions, by source, of the lines that mustn't stay blank.
fn weigh(
  sources: [List<Line>],
  candidates: [List<PossibleRuler>],
  printed: [[u8]],
) -> (List<Ruler>, Map<Size, List<Size>>) {
  var rulers = List<Ruler>(), doubted = Map<Size, List<Size>>()
  var profiles = Map<Int, Profile>()
  whole_log = Landmarks.of(sources)
  for source, lines in sources {
    if candidates[source].is_empty() { continue }
    own = Landmarks.of(sources[source..source + 1])
    for candidate in candidates[source] {
      line = lines[candidate.at]
      spot = Spot.of(line.number, own, whole_log)
      has_good_step = spot.allows_step(candidate)
      for near in spot.own_neighbors + spot.rows {
        if not profiles.has(near.number) { profiles[near.number] = Profile.of(near, printed) }
      }

      numbered = spot.numbered_line(line, candidate, printed, profiles)
      witnesses = if candidate.could_be_key { some(spot.witnesses(numbered)) } else { none }
      if has_good_step { rulers.push(Ruler { number: line.number, witnesses }) }
      could_be_data = candidate.could_be_row or candidate.could_be_key
      is_row = could_be_data and line.prefix_size == 0 and numbered is none
      if is_row or not has_good_step { doubted.get_or_insert(source, []).push(candidate.at) }
    }
  }

  (rulers, doubted)
}

// The lines that have a letter or a digit, and those of them that are rows. Both are in order.
data Landmarks { worded: List<read Line>, rows: List<read Line> }

fn Landmarks.of(sources: [List<Line>]) -> Landmarks {
  var worded = List<read Line>()
  for lines in sources {
    for line in lines {
      if line.text.find_in(letters_and_digits) is not none { worded.push(line) }
    }
  }

  worded.sort_by_int(line => line.number)
  Landmarks { rows: worded.filter(line => line.role is :numbered_row | :bare_row), worded }
}

// The nearest of these lines above a line number, and the nearest below.
fn nearest(lines: [read Line], number: Int) -> List<read Line> {
  below = lines.partition_point(line => line.number < number)
  lines[..below].last_items(1) + lines[below..].first_items(1)
}

// The landmarks nearest to a line. Each list has those of its source, and the last two also have
// those of the whole log.
data Spot {
  number: Int,
  own_neighbors: List<read Line>,
  neighbors: List<read Line>,
  rows: List<read Line>,
}

fn Spot.of(number: Int, own: Landmarks, whole_log: Landmarks) -> Spot {
  from own, whole_log

  Spot {
    number,
    own_neighbors: nearest(own.worded, number),
    neighbors: nearest(own.worded, number) + nearest(whole_log.worded, number),
    rows: nearest(own.rows, number) + nearest(whole_log.rows, number),
  }
}

fn Spot.allows_step(self, candidate: PossibleRuler) -> Bool {
  if candidate.step == 1 { return true }
  is_beside_row = @neighbors.any(line => line.role is :numbered_row | :bare_row)
  (candidate.is_common() and not is_beside_row) or @rows.any(row => {
    stretch = Stretch.read(row.text[(row.offset()?.end else 0)..]) else return candidate.is_common()
    candidate.could_number(stretch.shape.size, stretch.full_groups())
  })
}

// Returns a line with an offset that the candidate belongs with, or none if it's likelier to be
// data. The profiles include those of the spot's landmarks.
fn Spot.numbered_line(
  self,
  line: Line,
  candidate: PossibleRuler,
  printed: [[u8]],
  profiles: Map<Int, Profile>,
) -> Int? {
  indent = indent_of(printed, @number)

  // A label stands before the first of its rows.
  has_label = candidate.start > 0 and not candidate.could_be_row
  closest = @own_neighbors
    .filter(
      near => has_offset(near)
        or (profiles[near.number].is_row_of_bytes
          and profiles[near.number].indent >= indent
          and not (has_label and near.number < @number))
    )
    .min_by(near => ((near.number - @number).abs(), has_offset(near)))

  if closest is some(near) {
    return if has_offset(near) { near.number } else { none }
  }

  if @neighbors.first_where(near => has_offset(near)) is some(near) { return near.number }
  first_number = position_in(printed, line, candidate.start)
  @rows.first_where(row => {
    profile = profiles[row.number]
    row.role == :numbered_row
      and (indent > profile.indent + profile.offset_end or first_number == profile.first_group)
  })?.number
}

// Where the parts of a landmark stand. It's kept, since any number of rulers can share a long one.
data Profile { indent: Size, offset_end: Size, first_group: Size?, is_row_of_bytes: Bool }

fn Profile.of(line: Line, printed: [[u8]]) -> Profile {
  offset_end = line.offset()?.end else 0
  column = line.text.skip(offset_end, blanks)
  Profile {
    indent: indent_of(printed, line.number),
    offset_end,
    first_group: if column < line.text.size { position_in(printed, line, column) } else { none },
    is_row_of_bytes: is_row_of_bytes(line),
  }
}

// A mangled line may turn out to be a dump's first or last row.
fn Spot.witnesses(self, numbered: Int?) -> List<Int> {
  remains = @own_neighbors.filter(near => near.role == :remains)
  [@number, numbered else @number] + remains.map(near => near.number)
}

// Where a line of the log has the character that's at this column of its text.
fn position_in(printed: [[u8]], line: Line, column: Size) -> Size {
  line.prefix_size + position_of(printed[line.number - 1][line.prefix_size..], column)
}

fn indent_of(printed: [[u8]], number: Int) -> Size { position_of(printed[number - 1], 0) }

fn has_offset(line: Line) -> Bool { line.role is :numbered_row | :damaged_row | :lone_offset }

// A short last row is only a stray word while the row above it is blank.
fn is_row_of_bytes(line: Line) -> Bool {
  line.role is :bare_row | :remains
    and Stretch.read(line.text) is some(stretch)
    and stretch.shape.size == 1
    and stretch.full_groups() > 0
}
