// Picks out the lines of each dump in a log, so that each can be read as a text of its own.
import ./hexdump { Draft, Hints }
import ./leftovers { has_data }
import ./lines { tidy_lines }
import ./roles { Line, assign_roles }
import ./sections { find_sections }

// A dump's lines, and the other text among them.
pub data Excerpt {
  lines: List<List<u8>>,
  // The number that each of those has in the log.
  numbers: List<Int>,
}

// Turns the number of a line in the excerpt into its number in the log.
pub fn Excerpt.number(self, line: Int) -> Int { @numbers[line - 1] }

pub fn Excerpt.draft(self, hints: Hints) -> Draft? { Draft.of(@lines, hints) }

// The numbers of the lines that a draft of this excerpt doesn't ignore.
pub fn Excerpt.lines_heeded_by(self, draft: Draft) -> List<Int> {
  ignored = Set.of(draft.placed.ignored_lines.map(line => @number(line)))
  @numbers.filter(number => not ignored.has(number))
}

// The positions of a dump's lines, from start up to end.
pub data Site { start: Size, end: Size }

pub type LogLines { lines: List<Line> }

pub fn LogLines.new(text: [u8], hints: Hints) -> LogLines {
  var lines = List<Line>()
  for i, line in tidy_lines(text) { lines.push(Line { number: i + 1, text: line }) }
  assign_roles(edit lines, hints.has_offsets)
  mark_lines_under_headings(edit lines)
  LogLines { lines }
}

fn mark_lines_under_headings(edit lines: [Line]) {
  var follows_heading = false
  for edit line in lines {
    if line.role == :blank { continue }
    line.is_under_heading = follows_heading
    follows_heading = line.role == :heading
  }
}

// Returns the dumps in order of their first lines.
pub fn LogLines.find_dumps(self, hints: Hints) -> List<Site> {
  sections = find_sections(@lines, hints)
  var sites = List<Site>(), reached = 0
  for i, section in sections {
    widest = Site {
      start: section.widest_start(@lines, reached),
      end: section.widest_end(@lines, sections.get(i + 1)?.start else @lines.size),
    }

    reached = section.end
    if section.has_rows() and @try_reading(widest, hints) is some(site) {
      sites.push(site)
      reached = max(reached, site.end)
    }
  }

  sites
}

// Narrows a site to the lines that its dump doesn't ignore. Returns none if it has no dump.
fn LogLines.try_reading(self, site: Site, hints: Hints) -> Site? {
  excerpt = @excerpt(site)
  draft = try excerpt.draft(hints)
  heeded = Set.of(excerpt.lines_heeded_by(draft))
  own = List
    .filled_by(site.end - site.start, i => site.start + i)
    .filter(at => @lines[at].role.could_be_in_dump() and heeded.has(@lines[at].number))

  Site { start: try own.first(), end: (try own.last()) + 1 }
}

pub fn LogLines.excerpt(self, site: Site) -> Excerpt {
  lines = @lines[site.start..site.end]
  Excerpt { lines: lines.map(line => copy line.text), numbers: lines.map(line => line.number) }
}

pub fn LogLines.leftovers(self, accounted_for: Set<Int>) -> List<Int> {
  @lines.filter_map(line => {
    if not accounted_for.has(line.number) and has_data(line.text) { line.number } else { none }
  })
}
