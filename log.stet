// Picks out the lines of each dump in a log, so that each can be read as a text of its own.
import ./context { Verdict }
import ./drafts { Draft }
import ./excerpts { Excerpt, ExcerptBuilder, Omitted }
import ./layout { Hints }
import ./leftovers { has_data }
import ./lines { split_lines, tidy }
import ./log_remarks { find_remarks }
import ./log_rulers { Ruler, assign_roles_without_rulers }
import ./messages { is_message }
import ./prefixes { Split, find_prefixes }
import ./roles { Line }
import ./sections { find_sections }
import ./sorted { between, is_among }
import ./sources { no_prefix, skip_blanks }
import ./survey { Survey }
import ./verdicts { Suspect, Verdicts, suspects_between }

// The positions of a dump's lines among those of its source, from start up to end.
pub data Site { source: Size, start: Size, end: Size }

// Returns none if the site's excerpt has no dump, or one that can't be trusted behind a prefix.
pub fn Site.draft(self, excerpt: Excerpt, hints: Hints) -> Draft? {
  draft = try excerpt.draft(hints)
  if @source == no_prefix.source or has_evidence(draft) { draft } else { none }
}

fn has_evidence(draft: Draft) -> Bool {
  (order, style) = (draft.notation.order.value(), draft.notation.style)
  draft.layout.has_offsets.value()
    and (draft.steps.any(step => step.bears_out_row(draft.placed.base))
      or draft.placed.rows.any(row => {
        not row.preview.is_empty() and style.agrees(row.cells(order), row.preview)
      }))
}

pub type LogLines {
  printed: List<[u8]>,
  sources: List<List<Line>>,
  // These have line numbers, in order.
  blank_lines: List<Int>,
  other_text: List<Int>,
  rulers: List<Int> = [],
  // The lines that may be rulers, until the dumps are known.
  like_rulers: List<Ruler>,
  // The dumps, in order of their first lines.
  pub readonly sites: List<Site> = [],
}

pub fn LogLines.new(text: [u8], hints: Hints) -> LogLines {
  printed = split_lines(text)
  var sources = sort_by_source(printed, hints)
  like_rulers = assign_roles_without_rulers(edit sources, printed, hints.has_offsets)
  ruler_lines = like_rulers.map(ruler => ruler.number)
  blank_lines = sources[no_prefix.source]
    .filter(line => line.role == :blank and not is_among(ruler_lines, line.number))
    .map(line => line.number)

  // Until the dumps are known, each line that's like a row counts as another source's.
  var is_other_text = List.filled(printed.size, true)
  for lines in sources {
    for line in lines { is_other_text[line.number - 1] = line.role.could_be_text() }
  }

  var log = LogLines {
    printed,
    sources,
    blank_lines,
    other_text: numbers_where(is_other_text),
    like_rulers,
  }

  _ = log.mark_lines_under_headings()
  log.find_dumps(hints)

  // Rows that made no dump are other text after all, and may stand between a heading and a line.
  if log.mark_lines_under_headings() { log.find_dumps(hints) }
  log
}

fn sort_by_source(printed: [[u8]], hints: Hints) -> List<List<Line>> {
  if hints.has_offsets == false {
    return to_sources(printed, printed, List.filled(printed.size, Split.presumed(no_prefix)), 1)
  }

  (splits, source_count) = find_prefixes(printed)
  remarks = if hints.has_preview == false { [] } else { find_remarks(printed, splits) }
  if remarks.is_empty() { return to_sources(printed, printed, splits, source_count) }
  var cleared = copy printed
  for remark in remarks {
    cleared[remark.line - 1] = printed[remark.line - 1][..remark.row_end]
  }

  (new_splits, new_count) = find_prefixes(cleared)
  to_sources(printed, cleared, new_splits, new_count)
}

// The splits are those of the lines that have been cleared of remarks.
fn to_sources(printed: [[u8]], cleared: [[u8]], splits: [Split], count: Size) -> List<List<Line>> {
  var sources = List.filled(count, List<Line>())
  for i, split in splits {
    (:shown(prefix) | :presumed(prefix)) = split else continue
    sources[prefix.source].push(Line {
      number: i + 1,
      prefix_size: prefix.size,
      text: tidy(cleared[i][prefix.size..]),
      has_lost_remark: cleared[i].size < printed[i].size,
      is_borne_out: split is :shown(_),
    })
  }

  sources
}

fn numbers_where(flags: [Bool]) -> List<Int> {
  List.filled_by(flags.size, i => i + 1).filter(number => flags[number - 1])
}

// A heading can have any prefix, and the rows of other sources don't come between it and a line.
// Returns whether any line changed.
fn LogLines.mark_lines_under_headings(edit self) -> Bool {
  var headings = Set<Int>(), has_changed = false
  for lines in @sources {
    headings.extend(lines.filter(line => line.role == :heading).map(line => line.number))
  }

  for edit lines in @sources {
    var previous = 0
    for edit line in lines {
      if line.role == :blank { continue }
      nearest = between(@other_text, previous, line.number).last() else previous
      if line.is_under_heading != headings.has(nearest) { has_changed = true }
      line.is_under_heading = headings.has(nearest)
      previous = line.number
    }
  }

  has_changed
}

// Finds the sites, and makes other text of each line that none of their dumps has.
fn LogLines.find_dumps(edit self, hints: Hints) {
  var sites = List<Site>(), is_other_text = List.filled(@printed.size, true)
  for number in @blank_lines { is_other_text[number - 1] = false }
  for source, lines in @sources {
    sections = find_sections(lines, hints)
    var reached = 0
    for i, section in sections {
      core = Site { source, start: section.start, end: section.end }
      widest = Site {
        source,
        start: section.widest_start(lines, reached),
        end: section.widest_end(lines, sections.get(i + 1)?.start else lines.size),
      }

      reached = section.end
      if not section.has_rows() { continue }
      own = @own_lines(widest, hints) else @own_lines(core, hints) else continue
      for at in own { is_other_text[lines[at].number - 1] = false }
      site = Site { source, start: own[0], end: own[own.size - 1] + 1 }
      sites.push(site)
      reached = max(reached, site.end)
    }
  }

  @sites = sites.sorted_by(site => @sources[site.source][site.start].number)
  is_spanned = @spanned_by_offsets()
  @rulers = @like_rulers
    .filter(ruler => is_other_text[ruler.number - 1] and ruler.holds(is_spanned))
    .map(ruler => ruler.number)

  for number in @rulers { is_other_text[number - 1] = false }
  @other_text = numbers_where(is_other_text)
}

// Which lines are between the first and last of a dump that has offsets.
fn LogLines.spanned_by_offsets(self) -> List<Bool> {
  var is_spanned = List.filled(@printed.size, false), reached = 0
  for site in @sites {
    lines = @sources[site.source][site.start..site.end]
    if not lines.any(line => line.role == :numbered_row) { continue }
    last = lines[lines.size - 1].number
    for at in max(lines[0].number - 1, reached)..last { is_spanned[at] = true }
    reached = max(reached, last)
  }

  is_spanned
}

// The positions of the lines that a site's dump uses, or has as damaged rows. Returns none if it
// has no dump.
fn LogLines.own_lines(self, site: Site, hints: Hints) -> List<Int>? {
  lines = @sources[site.source]
  excerpt = try @abridged(site, hints)
  var heeded = Set.of(excerpt.numbers_heeded_by(try site.draft(excerpt, hints)))
  for line in excerpt.cleared.rulers { _ = heeded.swap_remove(excerpt.number_of(line)) }
  own = List
    .filled_by(site.end - site.start, i => site.start + i)
    .filter(at => lines[at].role.could_be_in_dump() and heeded.has(lines[at].number))

  if own.is_empty() { none } else { own }
}

// Takes the sites in order. Also returns the suspects among the other text, of which the excerpt
// has only the lines that could affect its rows.
pub fn LogLines.excerpt(
  self,
  site: Site,
  hints: Hints,
  edit by_layout: Map<Survey, Verdicts>,
) -> (Excerpt, List<Suspect>)? {
  abridged = try @abridged(site, hints)
  if not @has_strangers(site) { return (abridged, []) }
  edit verdicts = by_layout.get_or_insert(abridged.cleared.survey, Verdicts.new())
  verdicts.judge(abridged.spanned(@other_text), @printed, abridged.cleared.survey)
  suspects = suspects_between(verdicts.suspects, abridged.first_number(), abridged.last_number())

  // The dumps with no prefix don't overlap, and may lack offsets, so that each line matters.
  excerpt = try @gather(site, hints, verdicts.by_number, others => {
    if site.source == no_prefix.source { copy others } else { telling_lines(others, suspects) }
  })

  (excerpt, copy suspects)
}

// Whether a site spans other text that isn't from its source.
fn LogLines.has_strangers(self, site: Site) -> Bool {
  lines = @sources[site.source]
  for at in site.start + 1..site.end {
    if not between(@other_text, lines[at - 1].number, lines[at].number).is_empty() { return true }
  }

  false
}

// A stretch of other text affects a dump with offsets only by its ends, and by two of the
// suspects between them: the first that's a message, and the first that isn't.
fn telling_lines(others: [Int], suspects: [Suspect]) -> List<Int> {
  [top, .., bottom] = others else return copy others
  inner = suspects_between(suspects, top, bottom)
  firsts = [true, false].filter_map(wants_message => {
    inner.first_where(suspect => suspect.is_message == wants_message)?.number
  })

  ([top, bottom] + firsts).sorted()
}

pub fn LogLines.omitted(self, excerpt: Excerpt, draft: Draft, suspects: [Suspect]) -> Omitted {
  excerpt.omitted(draft, @other_text, suspects, @rulers)
}

// One line stands for each stretch of other text, and is ignored.
fn LogLines.abridged(self, site: Site, hints: Hints) -> Excerpt? {
  @gather(site, hints, Map(), others => copy others.first_items(1))
}

// Of the other text between two lines of the source, the excerpt gets the lines that are picked.
fn LogLines.gather(
  self,
  site: Site,
  hints: Hints,
  verdicts: Map<Int, Verdict>,
  pick: pure fn([Int]) -> List<Int>,
) -> Excerpt? {
  var builder = ExcerptBuilder.new()
  for line in @sources[site.source][site.start..site.end] {
    previous = builder.last_number() else line.number
    for number in pick(between(@other_text, previous, line.number)) {
      @add_blank_lines(edit builder, number)
      builder.add_stranger(number, verdicts.get(number))
    }

    @add_blank_lines(edit builder, line.number)
    @add_own_line(edit builder, line)
  }

  builder.finish(hints)
}

fn LogLines.add_own_line(self, edit builder: ExcerptBuilder, line: Line) {
  // A message may lose its timestamp with its prefix.
  was_message = line.role.could_be_text() and is_message(tidy(@printed[line.number - 1]))
  verdict = if was_message { some(Verdict { is_message: true }) } else { none }
  if line.is_barred() {
    builder.add_barred(line.number, line.text)
  } else if line.role == :blank or line.has_lost_remark {
    builder.add(line.number, line.text_in(@printed), verdict)
  } else {
    builder.add(line.number, line.text, verdict)
  }
}

// The source with no prefix has the blank lines among its own. To a dump with offsets, which any
// other source's is, two of them are as good as more.
fn LogLines.add_blank_lines(self, edit builder: ExcerptBuilder, next: Int) {
  previous = builder.last_number() else return
  for number in between(@blank_lines, previous, next).first_items(2) { builder.add(number, []) }
}

// The prefix of a dump's first row.
pub fn LogLines.prefix(self, site: Site) -> List<u8> {
  lines = @sources[site.source][site.start..site.end]
  first = lines.first_where(line => line.role is :numbered_row | :damaged_row) else lines[0]
  prefix = @printed[first.number - 1][..first.prefix_size]
  copy prefix[skip_blanks(prefix, 0)..]
}

pub fn LogLines.line_count(self) -> Size { @printed.size }

pub fn LogLines.leftovers(self, is_accounted_for: [Bool]) -> List<Int> {
  numbers_where(List.filled_by(@printed.size, i => {
    not is_accounted_for[i] and has_data(tidy(@printed[i])) and not is_among(@rulers, i + 1)
  }))
}
