// Finds where each line's prefix ends. Previews and offsets show that for some rows, and the other
// lines go by the sources of those.
import ./chains { PrefixEnd, find_prefix_ends }
import ./counts { Count, count_of_ruler }
import ./groups { GroupShape }
import ./lines { is_like_time, leading_offset, position_of, tidy }
import ./remains { could_begin_offset }
import ./sources { Prefix, Sources, no_prefix, pattern_of }

pub type Split =
  // The line's preview, or the offsets around it, show that a row, mark or offset starts there.
  | shown(Prefix)
  | presumed(Prefix)
  // The line belongs to no source.
  | unclear

// Returns a split for each line, and how many sources there are.
pub fn find_prefixes(lines: [[u8]]) -> (List<Split>, Size) {
  (ends, counts) = find_prefix_ends(lines)
  var sources = Sources.new()
  shown = shown_prefixes(lines, ends, edit sources)
  rulers = prefixes_of_rulers(lines, counts, shown, sources)
  (Clues { lines, ends, shown, rulers, sources }.splits(), sources.count())
}

// The prefix of each line whose end is clear. Their sources are the only ones that become known.
fn shown_prefixes(lines: [[u8]], ends: [PrefixEnd?], edit sources: Sources) -> List<Prefix?> {
  likeliest = List.filled_by(lines.size, at => {
    end = try ends[at]
    if end.is_unclear { none } else { some(sources.add(lines[at][..end.size])) }
  })

  var in_step = Set<Size>()
  for at, prefix in likeliest {
    if prefix is some(found) and ends[at]?.is_in_step == true { in_step.add(found.source) }
  }

  // A lone row may agree with its preview both behind "port" and behind "port 0:". It has the
  // longer prefix if that's the only one of the two behind which offsets keep in step.
  List.filled_by(lines.size, at => {
    prefix = try likeliest[at]
    size = ends[at]?.longer_size else return prefix
    longer = sources.prefixes_of(lines[at][..size]).last() else return prefix
    if in_step.has(longer.source) and not in_step.has(prefix.source) { longer } else { prefix }
  })
}

// The prefixes of the counts that are shaped like rulers, by position.
fn prefixes_of_rulers(
  lines: [[u8]],
  counts: Map<Size, Count>,
  shown: [Prefix?],
  sources: Sources,
) -> Map<Size, Prefix> {
  var rulers = Map<Size, Prefix>()
  for at, count in counts {
    var nearby = List<Size>()
    for near in max(at - 2, 0)..min(at + 3, lines.size) {
      if shown[near] is some(prefix) and not rulers.has(near) { nearby.push(prefix.source) }
    }

    if prefix_of_ruler(lines[at], count, nearby, sources) is some(prefix) { rulers[at] = prefix }
  }

  rulers
}

// Returns the longest known prefix before a count, if the rest of the line is shaped like a ruler.
// `nearby` has the sources of the rows around it.
fn prefix_of_ruler(line: [u8], count: Count, nearby: [Size], sources: Sources) -> Prefix? {
  var best = no_prefix
  for prefix in sources.prefixes_of(line[..position_of(line, count.start)]) {
    // A padded number is likelier to be an offset, unless the rows nearby have one in their prefix.
    is_doubtful = leading_offset(tidy(line[best.size..prefix.size]))?.digits.first() == '0'
    if not is_doubtful or nearby.has(prefix.source) { best = prefix }
  }

  if count_of_ruler(tidy(line[best.size..])) is none { none } else { best }
}

// All that there is to split a log's lines by.
data Clues {
  lines: [[u8]],
  ends: [PrefixEnd?],
  shown: [Prefix?],
  rulers: Map<Size, Prefix>,
  sources: read Sources,
}

// A line whose prefix is shown, beside the one that's being split.
data Neighbor { at: Size, prefix: Prefix }

fn Clues.splits(self) -> List<Split> {
  var splits = List<Split>(), above: Neighbor? = none, source_above = no_prefix.source
  for at in 0..@lines.size {
    // To the other lines, the rulers aren't there.
    if @rulers.get(at) is some(prefix) {
      splits.push(:presumed(prefix))
      continue
    }

    split = @split(at, above, source_above)
    above = if split is :shown(prefix) { Neighbor { at, prefix } } else { none }
    if split is :shown(prefix) | :presumed(prefix) { source_above = prefix.source }
    splits.push(split)
  }

  splits
}

fn Clues.split(self, at: Size, above: Neighbor?, source_above: Size) -> Split {
  line = @lines[at]
  if line.trim() == "/*" { return :unclear }  // It would pass for a mark.
  end = @ends[at] else return :presumed(presumed_prefix(line, @sources, source_above))
  prefix = @shown[at] else return :unclear
  if end.is_isolated {
    for neighbor in [above, @neighbor_below(at)] {
      other = neighbor else continue
      if has_broken_offset(line, prefix, @lines[other.at], other.prefix) {
        return :presumed(other.prefix)
      }
    }
  }

  :shown(prefix)
}

fn Clues.neighbor_below(self, at: Size) -> Neighbor? {
  var below = at + 1
  while @rulers.has(below) { below += 1 }
  if below < @lines.size { Neighbor { at: below, prefix: try @shown[below] } } else { none }
}

// A stray character in an offset, as in "0000 0010:", seems to put its row behind a longer prefix
// than the row beside it has.
fn has_broken_offset(line: [u8], longer: Prefix, beside: [u8], prefix: Prefix) -> Bool {
  prefix.source != longer.source
    and prefix.size < longer.size
    and could_begin_offset(tidy(line[prefix.size..longer.size]), tidy(beside[prefix.size..]))
    and pattern_of(line[..prefix.size]) == pattern_of(beside[..prefix.size])
}

// Picks the longest known prefix. But a number or a `*` at its end could as well start a row or be
// a mark, so that takes a line above from the same source.
fn presumed_prefix(line: [u8], sources: Sources, source_above: Size) -> Prefix {
  var best = no_prefix, reached: Size = 0
  for prefix in sources.prefixes_of(line) {
    is_doubtful = could_start_row(tidy(line[reached..prefix.size]), line[prefix.size..])
    reached = prefix.size
    if not is_doubtful or prefix.source == source_above { best = prefix }
  }

  best
}

fn could_start_row(end_of_prefix: [u8], rest: [u8]) -> Bool {
  next = rest.words().first()
  if end_of_prefix == "*" { return next is none }
  could_go_on = if next is some(word) {
    GroupShape.of_digits(word) is not none
  } else {
    not is_like_time(end_of_prefix)
  }

  not end_of_prefix.is_empty()
    and end_of_prefix.words().all(word => leading_offset(word) is not none)
    and (could_go_on or end_of_prefix[0] == '0')
}
