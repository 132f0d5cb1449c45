// Weighs the places where each line's row could start. Those whose offsets carry on from each other
// make a chain, and a line goes with the chain that passes the most checks.
import ./counts { Count, find_count }
import ./lines { Offset, is_like_time, position_of, tidy }
import ./offsets { Base, distance, step_fits }
import ./signs { Agreement, Signs, WholeLine }
import ./sources { pattern_of }
import ./starts { Item, find_starts }

// Where a line's prefix is likeliest to end, going by its preview and the offsets around it.
pub data PrefixEnd {
  size: Size,
  // Whether it could as well end somewhere else.
  is_unclear: Bool,
  // Whether the offset after it keeps in step with another line's.
  is_in_step: Bool,
  // Whether the line keeps in step with no other, wherever it's split.
  is_isolated: Bool,
  // The size that it would have if a lone row's offset were the end of the prefix.
  longer_size: Size?,
}

// Returns an end for each line that shows one, and by position the counts that could be rulers.
pub fn find_prefix_ends(lines: [[u8]]) -> (List<PrefixEnd?>, Map<Size, Count>) {
  tidied = lines.map(line => tidy(line))
  var evidence = Evidence {}, counts = Map<Size, Count>(), readings = List<List<Reading>>()
  for at, line in lines {
    count = find_count(tidied[at])
    if count is some(found) { counts[at] = found }
    readings.push(evidence.add_line(line, tidied[at], count))
  }

  evidence.drop_rows(edit counts, readings)
  (readings.map(of_line => evidence.prefix_end(of_line)), counts)
}

// Lines behind like prefixes, each of whose offsets carries on from the row before.
data Chain {
  first: Signs,
  last: Signs,
  last_offset: Offset,
  // Whether a mark follows the last row.
  is_repeated: Bool = false,
  // How many of its rows have each case of Agreement.
  agreements: [Int; Agreement.all.size] = [0; Agreement.all.size],
  // Whether its lines are rows of one dump as they stand, with no prefix.
  has_whole_lines: Bool,
  steps: Int = 0,
}

fn Chain.new(offset: Offset, signs: Signs) -> Chain {
  var chain = Chain {
    first: signs,
    last: signs,
    last_offset: offset,
    has_whole_lines: signs.whole_line is not none,
  }

  chain.add_row(offset, signs)
  chain
}

fn Chain.add_row(edit self, offset: Offset, signs: Signs) {
  from offset, signs

  (@last, @last_offset, @is_repeated) = (signs, offset, false)
  @agreements[Int(signs.agreement)] += 1
}

fn Chain.count(self, agreement: Agreement) -> Int { @agreements[Int(agreement)] }

// How many previews speak for the chain. Those that agree without showing the start count too, once
// the offsets keep in step, unless another is missing or wrong, or no line needs its offset.
fn Chain.previews(self) -> Int {
  is_borne_out =
    @steps > 0 and @count(:missing_or_wrong) == 0 and @count(:needs_no_offset) <= @steps
  doubtful = if is_borne_out { @count(:needs_no_offset) + @count(:leaves_doubt) } else { 0 }
  @count(:shows_start) + doubtful
}

fn Chain.checks_passed(self) -> Int { @previews() + @steps }

// Returns false if the item doesn't carry on from the chain.
fn Chain.extend(edit self, item: Item) -> Bool {
  from item

  match item {
    :mark => (@is_repeated, @has_whole_lines) = (true, false)
    :lone_offset(offset) => {
      if not @leads_to(offset, @last.group_size - 1) { return false }
      if @last.whole_line?.is_like_group != true { @has_whole_lines = false }
      @steps += 1
    }
    :row(offset, signs) => {
      if not @leads_to(offset, 0) { return false }
      if not could_follow(@last.whole_line, signs.whole_line) { @has_whole_lines = false }
      @add_row(offset, signs)
      @steps += 1
    }
  }

  true
}

// Any number in a log could be taken for the next offset, so it has to be printed like the last. It
// isn't known yet whether the rows have previews, so either of a row's sizes will do.
fn Chain.leads_to(self, offset: Offset, max_padding: Size) -> Bool {
  offset.is_printed_like(@last_offset) and Base.all.any(base => {
    step = distance(@last_offset, offset, base) else return false
    [@last.size, @last.size_if_all_data].any(
      size => step_fits(step, size, @is_repeated, max_padding)
    )
  })
}

// Rows with no offsets always can. Otherwise the offsets are whole rows apart, which the numbers of
// a log's lines seldom are.
fn could_follow(above: WholeLine?, below: WholeLine?) -> Bool {
  (some(top), some(bottom)) = (above, below) else return false
  (top.is_like_group and bottom.is_like_group)
    or (not is_like_time(top.first_word.digits) and Base.all.any(base => {
      distance(top.first_word, bottom.first_word, base) is some(step)
        and step_fits(step, top.size, is_repeated: true)
    }))
}

// One way to split a line, and the chain that the line is then in.
data Reading { column: Size, prefix_size: Size, chain: Size }

data Evidence {
  chains: List<Chain> = [],
  // The latest chain behind each pattern of prefix.
  latest: Map<List<u8>, Size> = Map(),
  // One that starts with what could be a ruler, and so is the latest only if the next item extends
  // it.
  tentative: Map<List<u8>, Size> = Map(),
  // Of the offsets at each column that need a majority, how many more pass a check than don't.
  leads: Map<Size, Int> = Map(),
}

fn Evidence.add_line(edit self, line: [u8], tidied: [u8], count: Count?) -> List<Reading> {
  from tidied

  var readings = List<Reading>()
  for start in find_starts(tidied) {
    if count is some(found) and start.column > found.start { break }
    could_be_ruler = start.column == count?.start
    prefix_size = if start.column == 0 { 0 } else { position_of(line, start.column) }
    chain = @link(pattern_of(line[..prefix_size]), start.item, could_be_ruler)
    if chain is some(id) {
      readings.push(Reading { column: start.column, prefix_size, chain: id })
    }

    if start.item is :row(_, signs) and signs.needs_majority() and not could_be_ruler {
      is_in_step = chain is some(id) and @chains[id].steps > 0
      passes = is_in_step or signs.agreement == :shows_start
      @leads.get_or_insert(start.column, 0) += if passes { 1 } else { -1 }
    }
  }

  readings
}

// Adds an item to the latest chain behind its prefix, or starts a chain with it if it's fit to.
fn Evidence.link(edit self, take pattern: List<u8>, item: Item, is_tentative: Bool) -> Size? {
  from item

  waiting = @tentative.swap_remove(pattern)
  if @latest.get(pattern) is some(id) and @chains[id].extend(item) { return id }
  if waiting is some(id) and @chains[id].extend(item) {
    @latest[pattern] = id
    return id
  }

  :row(offset, signs) = item else return none
  if signs.could_be_preview { return none }
  if signs.agreement == :missing_or_wrong and not steps_could_show(signs) { return none }

  edit by_pattern = if is_tentative { @tentative } else { @latest }
  by_pattern[pattern] = @chains.size
  @chains.push(Chain.new(offset, signs))
  @chains.size - 1
}

fn steps_could_show(signs: Signs) -> Bool { signs.is_substantial and not signs.is_likely_data() }

// Takes the reading that passes the most checks, or the leftmost of those.
fn Evidence.best(self, readings: [Reading]) -> Reading? {
  shown = readings.filter(reading => @shows(reading))
  shown.min_by(reading => -@chains[reading.chain].checks_passed())
}

// Drops the counts that another line shows to be rows. It can't be another count, since the numbers
// in the prefixes of two rulers can keep in step.
fn Evidence.drop_rows(self, edit counts: Map<Size, Count>, readings: [List<Reading>]) {
  if counts.is_empty() { return }
  var has_other_line = List.filled(@chains.size, false)
  for i, of_line in readings {
    if not counts.has(i) and @best(of_line) is some(best) { has_other_line[best.chain] = true }
  }

  counts.retain((i, _) => not (@best(readings[i]) is some(best) and has_other_line[best.chain]))
}

fn Evidence.prefix_end(self, readings: [Reading]) -> PrefixEnd? {
  best = try @best(readings)
  chain = @chains[best.chain]
  is_sure = best.column == 0
    or chain.previews() > 0
    or (chain.first.is_plain and chain.first.as_group is none)

  as_good = readings.count(other => @chains[other.chain].steps >= chain.steps)
  next = readings.first_where(other => other.column > best.column)
  PrefixEnd {
    size: best.prefix_size,
    is_unclear: not is_sure and as_good > 1,
    is_in_step: chain.steps > 0,
    is_isolated: readings.all(other => @chains[other.chain].steps == 0),
    longer_size: if chain.steps == 0 and chain.first.could_end_prefix {
      next?.prefix_size
    } else {
      none
    },
  }
}

// Whether a reading passes more checks than it could by chance.
fn Evidence.shows(self, reading: Reading) -> Bool {
  chain = @chains[reading.chain]

  // Any column of a table of numbers may keep in step.
  if chain.has_whole_lines and chain.count(:shows_start) == 0 { return false }
  if chain.previews() > 0 and chain.steps > 0 { return true }

  // A few of the groups in a long dump will keep in step, or fit a preview that was cut short.
  if chain.first.needs_majority() and @leads.get(reading.column) is some(lead) and lead < 0 {
    return false
  }

  if chain.steps > 0 { return steps_could_show(chain.first) }
  chain.count(:shows_start) > 0 and chain.first.is_plain and not chain.first.is_likely_data()
}
