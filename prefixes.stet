// Finds where each line's prefix ends. Previews and offsets show that for some rows, and the other
// lines go by the sources of those.
import ./counts { Count, count_of_ruler, find_count }
import ./groups { GroupShape }
import ./lines { Offset, around, is_like_time, leading_offset, position_of, tidy }
import ./offsets { Base, distance }
import ./remains { could_begin_offset }
import ./signs { Agreement, Signs, WholeLine }
import ./sources { Pattern, Prefix, Sources, no_prefix }
import ./starts { Item, find_starts }

pub type Split =
  // The line's preview, or the offsets around it, show that a row, mark or offset starts there.
  | shown(Prefix)
  | presumed(Prefix)
  // The line belongs to no source.
  | unclear

// Returns a split for each line, and how many sources there are.
pub fn find_prefixes(lines: [[u8]]) -> (List<Split>, Size) {
  tidied = lines.map(line => tidy(line))
  var evidence = Evidence {}, sources = Sources.new()
  var counts = Map<Size, Count>(), readings = List<List<Reading>>()
  for i, line in lines {
    count = find_count(tidied[i])
    if count is some(found) { counts[i] = found }
    readings.push(evidence.add_line(line, tidied[i], count))
  }

  var splits = List.filled_by(lines.size, i => evidence.split(lines[i], readings[i], edit sources))
  evidence.lengthen_prefixes(edit splits, lines, readings, sources)
  var rulers = Set<Int>()
  evidence.drop_rows(edit counts, readings)
  for i, count in counts {
    splits[i] = :presumed(prefix_of_ruler(lines, splits, i, count, sources) else continue)
    rulers.add(i)
  }

  // To the other lines, the rulers aren't there.
  others = List.filled_by(lines.size, i => i).filter(i => not rulers.has(i))
  var source_above = no_prefix.source
  for at, i in others {
    line = lines[i]
    if line.trim() == "/*" {
      splits[i] = :unclear  // It would pass for a mark.
    } else if prefix_of_broken_row(lines, splits, i, around(others, at, 1)) is some(prefix)
        and readings[i].all(reading => evidence.chains[reading.chain].steps == 0) {
      splits[i] = :presumed(prefix)
    } else if splits[i] is :presumed(_) {
      splits[i] = :presumed(presumed_prefix(line, sources, source_above))
    }

    if splits[i] is :shown(prefix) | :presumed(prefix) { source_above = prefix.source }
  }

  (splits, sources.count())
}

// Returns the longest known prefix before a count, if the rest of the line is shaped like a ruler.
fn prefix_of_ruler(
  lines: [[u8]],
  splits: [Split],
  at: Size,
  count: Count,
  sources: Sources,
) -> Prefix? {
  line = lines[at]
  var best = no_prefix
  for prefix in sources.prefixes_of(line[..position_of(line, count.start)]) {
    // A padded number is likelier to be an offset, unless the rows nearby have one in their prefix.
    is_doubtful = leading_offset(tidy(line[best.size..prefix.size]))?.digits.first() == '0'
    if not is_doubtful
        or around(splits, at, 2)
          .any(split => split is :shown(near) and near.source == prefix.source) {
      best = prefix
    }
  }

  if count_of_ruler(tidy(line[best.size..])) is none { none } else { best }
}

// A stray character in an offset, as in "0000 0010:", seems to put its row behind a longer prefix
// than the row beside it has. Returns that row's prefix.
fn prefix_of_broken_row(lines: [[u8]], splits: [Split], at: Size, nearby: [Int]) -> Prefix? {
  :shown(longer) = splits[at] else return none
  for beside in nearby {
    :shown(prefix) = splits[beside] else continue
    if prefix.source == longer.source or prefix.size >= longer.size { continue }
    (line, other) = (lines[at], lines[beside])
    if could_begin_offset(tidy(line[prefix.size..longer.size]), tidy(other[prefix.size..]))
        and Pattern.of(line[..prefix.size]).symbols == Pattern.of(other[..prefix.size]).symbols {
      return prefix
    }
  }

  none
}

// Picks the longest known prefix. But a number or a `*` at its end could as well start a row or be
// a mark, so that takes a line above from the same source.
fn presumed_prefix(line: [u8], sources: Sources, source_above: Size) -> Prefix {
  var best = no_prefix, reached: Size = 0
  for prefix in sources.prefixes_of(line) {
    is_doubtful = could_start_row(tidy(line[reached..prefix.size]), line[prefix.size..])
    reached = prefix.size
    if not is_doubtful or prefix.source == source_above { best = prefix }
  }

  best
}

fn could_start_row(end_of_prefix: [u8], rest: [u8]) -> Bool {
  next = rest.words().first()
  if end_of_prefix == "*" { return next is none }
  could_go_on = if next is some(word) {
    GroupShape.of_digits(word) is not none
  } else {
    not is_like_time(end_of_prefix)
  }

  not end_of_prefix.is_empty()
    and end_of_prefix.words().all(word => leading_offset(word) is not none)
    and (could_go_on or end_of_prefix[0] == '0')
}

// Lines behind like prefixes, each of whose offsets carries on from the row before.
data Chain {
  first: Signs,
  last: Signs,
  last_offset: Offset,
  // Whether a mark follows the last row.
  is_repeated: Bool = false,
  // How many of its rows have each case of Agreement.
  agreements: [Int; Agreement.all.size] = [0; Agreement.all.size],
  // Whether its lines are rows of one dump as they stand, with no prefix.
  has_whole_lines: Bool,
  steps: Int = 0,
}

fn Chain.new(offset: Offset, signs: Signs) -> Chain {
  var chain = Chain {
    first: signs,
    last: signs,
    last_offset: offset,
    has_whole_lines: signs.whole_line is not none,
  }

  chain.add_row(offset, signs)
  chain
}

fn Chain.add_row(edit self, offset: Offset, signs: Signs) {
  from offset, signs

  (@last, @last_offset, @is_repeated) = (signs, offset, false)
  @agreements[Int(signs.agreement)] += 1
}

fn Chain.count(self, agreement: Agreement) -> Int { @agreements[Int(agreement)] }

// How many previews speak for the chain. Those that agree without showing the start count too, once
// the offsets keep in step, unless another is missing or wrong, or no line needs its offset.
fn Chain.previews(self) -> Int {
  is_borne_out =
    @steps > 0 and @count(:missing_or_wrong) == 0 and @count(:needs_no_offset) <= @steps
  doubtful = if is_borne_out { @count(:needs_no_offset) + @count(:leaves_doubt) } else { 0 }
  @count(:shows_start) + doubtful
}

fn Chain.checks_passed(self) -> Int { @previews() + @steps }

// Returns false if the item doesn't carry on from the chain.
fn Chain.extend(edit self, item: Item) -> Bool {
  from item

  match item {
    :mark => (@is_repeated, @has_whole_lines) = (true, false)
    :lone_offset(offset) => {
      if not @leads_to(offset, @last.group_size - 1) { return false }
      if @last.whole_line?.is_like_group != true { @has_whole_lines = false }
      @steps += 1
    }
    :row(offset, signs) => {
      if not @leads_to(offset, 0) { return false }
      if not could_follow(@last.whole_line, signs.whole_line) { @has_whole_lines = false }
      @add_row(offset, signs)
      @steps += 1
    }
  }

  true
}

fn Chain.leads_to(self, offset: Offset, max_padding: Int) -> Bool {
  offset.is_printed_like(@last_offset) and Base.all.any(base => {
    step = distance(@last_offset, offset, base) else return false
    step > 0 and [@last.size, @last.size_if_all_data].any(size => {
      if @is_repeated { step % size == 0 } else { size - max_padding <= step <= size }
    })
  })
}

// Rows with no offsets always can. Otherwise the offsets are whole rows apart, which the numbers of
// a log's lines seldom are.
fn could_follow(above: WholeLine?, below: WholeLine?) -> Bool {
  (some(top), some(bottom)) = (above, below) else return false
  (top.is_like_group and bottom.is_like_group)
    or (not is_like_time(top.first_word.digits) and Base.all.any(base => {
      distance(top.first_word, bottom.first_word, base) is some(step)
        and step > 0
        and step % top.size == 0
    }))
}

// One way to split a line, and the chain that the line is then in.
data Reading { column: Size, prefix_size: Size, chain: Size }

data Evidence {
  chains: List<Chain> = [],
  // The latest chain behind each pattern of prefix.
  latest: Map<List<u8>, Size> = Map(),
  // One that starts with what could be a ruler, and so is the latest only if the next item extends
  // it.
  tentative: Map<List<u8>, Size> = Map(),
  // Of the offsets at each column that need a majority, how many more pass a check than don't.
  leads: Map<Size, Int> = Map(),
}

fn Evidence.add_line(edit self, line: [u8], tidied: [u8], count: Count?) -> List<Reading> {
  from tidied

  var readings = List<Reading>()
  for start in find_starts(tidied) {
    if count is some(found) and start.column > found.start { break }
    could_be_ruler = start.column == count?.start
    prefix_size = if start.column == 0 { 0 } else { position_of(line, start.column) }
    chain = @link(Pattern.of(line[..prefix_size]).symbols, start.item, could_be_ruler)
    if chain is some(id) {
      readings.push(Reading { column: start.column, prefix_size, chain: id })
    }

    if start.item is :row(_, signs) and signs.needs_majority() and not could_be_ruler {
      is_in_step = chain is some(id) and @chains[id].steps > 0
      passes = is_in_step or signs.agreement == :shows_start
      @leads.get_or_insert(start.column, 0) += if passes { 1 } else { -1 }
    }
  }

  readings
}

// Adds an item to the latest chain behind its prefix, or starts a chain with it if it's fit to.
fn Evidence.link(edit self, take pattern: List<u8>, item: Item, is_tentative: Bool) -> Size? {
  from item

  waiting = @tentative.swap_remove(pattern)
  if @latest.get(pattern) is some(id) and @chains[id].extend(item) { return id }
  if waiting is some(id) and @chains[id].extend(item) {
    @latest[pattern] = id
    return id
  }

  :row(offset, signs) = item else return none
  if signs.could_be_preview { return none }
  if signs.agreement == :missing_or_wrong and not steps_could_show(signs) { return none }

  edit by_pattern = if is_tentative { @tentative } else { @latest }
  by_pattern[pattern] = @chains.size
  @chains.push(Chain.new(offset, signs))
  @chains.size - 1
}

fn steps_could_show(signs: Signs) -> Bool { signs.is_substantial and not signs.is_likely_data() }

// Takes the reading that passes the most checks, or the leftmost of those.
fn Evidence.best(self, readings: [Reading]) -> Reading? {
  shown = readings.filter(reading => @shows(reading))
  shown.min_by(reading => -@chains[reading.chain].checks_passed())
}

// Drops the counts that another line shows to be rows. It can't be another count, since the numbers
// in the prefixes of two rulers can keep in step.
fn Evidence.drop_rows(self, edit counts: Map<Size, Count>, readings: [List<Reading>]) {
  if counts.is_empty() { return }
  var has_other_line = List.filled(@chains.size, false)
  for i, of_line in readings {
    if not counts.has(i) and @best(of_line) is some(best) { has_other_line[best.chain] = true }
  }

  counts.retain((i, _) => not (@best(readings[i]) is some(best) and has_other_line[best.chain]))
}

fn Evidence.split(self, line: [u8], readings: [Reading], edit sources: Sources) -> Split {
  best = @best(readings) else return :presumed(no_prefix)
  chain = @chains[best.chain]
  is_sure = best.column == 0
    or chain.previews() > 0
    or (chain.first.is_plain and chain.first.as_group is none)

  as_good = readings.count(other => @chains[other.chain].steps >= chain.steps)
  if is_sure or as_good == 1 { :shown(sources.add(line[..best.prefix_size])) } else { :unclear }
}

// A lone row may agree with its preview both behind "port" and behind "port 0:". It has the longer
// prefix if that's the only one of the two behind which offsets keep in step.
fn Evidence.lengthen_prefixes(
  self,
  edit splits: [Split],
  lines: [[u8]],
  readings: [List<Reading>],
  sources: Sources,
) {
  var in_step = Set<Size>(), lone = List<(Size, Prefix, Reading)>()
  for i, split in splits {
    :shown(prefix) = split else continue
    best = @best(readings[i]) else panic("a reading showed it")
    if @chains[best.chain].steps > 0 {
      in_step.add(prefix.source)
    } else if @chains[best.chain].first.could_end_prefix
        and readings[i].first_where(reading => reading.column > best.column) is some(next) {
      lone.push((i, prefix, next))
    }
  }

  for (i, shorter, next) in lone {
    longer = sources.prefixes_of(lines[i][..next.prefix_size]).last() else continue
    if in_step.has(longer.source) and not in_step.has(shorter.source) { splits[i] = :shown(longer) }
  }
}

// Whether a reading passes more checks than it could by chance.
fn Evidence.shows(self, reading: Reading) -> Bool {
  chain = @chains[reading.chain]

  // Any column of a table of numbers may keep in step.
  if chain.has_whole_lines and chain.count(:shows_start) == 0 { return false }
  if chain.previews() > 0 and chain.steps > 0 { return true }

  // A few of the groups in a long dump will keep in step, or fit a preview that was cut short.
  if chain.first.needs_majority() and @leads.get(reading.column) is some(lead) and lead < 0 {
    return false
  }

  if chain.steps > 0 { return steps_could_show(chain.first) }
  chain.count(:shows_start) > 0 and chain.first.is_plain and not chain.first.is_likely_data()
}
