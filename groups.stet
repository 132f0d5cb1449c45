// Reads the groups of digits on one line, and finds where they stop and the preview starts when
// there are no columns to go by.
import ./lines {
  Span, blanks, count_visible, find_words, has_hex_prefix, hex_digits, is_joining_dash,
  usual_max_words,
}
import ./preview { ByteOrder, Cell, in_address_order, styles }

// How a full group is printed. Its size is in bytes.
pub data GroupShape { size: Size, has_prefix: Bool } where size > 0

// Returns the shape of a word that's a group.
pub fn GroupShape.of(word: [u8]) -> GroupShape? {
  has_prefix = has_hex_prefix(word)
  digit_count = word.size - if has_prefix { 2 } else { 0 }
  if digit_count <= 0 or digit_count % 2 != 0 { return none }
  GroupShape { size: digit_count / 2, has_prefix }
}

// The same, for a word that has nothing but digits.
pub fn GroupShape.of_digits(word: [u8]) -> GroupShape? {
  shape = try GroupShape.of(word)
  if shape.digits(word) is none { none } else { shape }
}

pub fn GroupShape.width(self) -> Int {
  2 * @size + if @has_prefix { 2 } else { 0 }
}

// The bytes of a word of hexadecimal digits. It may be short, as the last group of a dump often is.
pub fn GroupShape.digits(self, word: [u8]) -> [u8]? {
  if has_hex_prefix(word) != @has_prefix { return none }
  digits = word[if @has_prefix { 2 } else { 0 }..]
  is_group = 0 < digits.size <= 2 * @size and digits.size % 2 == 0
  if is_group and digits.skip(0, hex_digits) == digits.size { digits } else { none }
}

// Debuggers print "??" or "--" for memory that they can't read, and people mistype digits.
const stand_ins =
  ascii_set_where(c => c is '0'..='9' | 'a'..='z' | 'A'..='Z' | '?' | '-' | '*' | '.' | '_')

// Adds a word's cells, and returns false if the word is neither a group nor in place of one.
pub fn GroupShape.read(self, word: [u8], edit cells: List<Cell>) -> Bool {
  if @digits(word) is some(digits) {
    for pair in digits.chunks(2) {
      cells.push(u8(pair.parse_digits(16) else panic("not digits")))
    }
  } else if word.size == @width() and word.skip(0, stand_ins) == word.size {
    cells.grow_by(@size, none)
  } else {
    return false
  }

  true
}

// Whether a preview shows the printed cells in some style and byte order, but for any padding.
pub fn could_show(printed: [Cell], group_size: Size, text: [u8]) -> Bool {
  require group_size > 0

  ByteOrder.all.any(order => {
    cells = in_address_order(printed, group_size, order)
    styles.any(style => style.agrees_if_last(cells, group_size, text))
  })
}

// A place where the data could stop, just after a group.
pub data Cut {
  group_count: Size,
  cell_count: Size,
  // How many of those cells hold a space.
  space_count: Size,
  // The column where the text after the group starts, and how much of that text isn't blank.
  rest_start: Size,
  rest_visible: Int,
  // How much further off that text stands than the line's closest words do from each other.
  extra_gap: Int,
}

pub fn Cut.is_set_apart(self) -> Bool { @extra_gap > 0 }

// How many more characters the text after the cut has than a bare preview would.
pub fn Cut.excess(self) -> Int { @rest_visible - (@cell_count - @space_count) }

// The words at the start of a line's body that could be data. Some may really be preview.
pub data Stretch {
  body: [u8],
  shape: GroupShape,
  groups: List<Span>,
  cells: List<Cell>,
  // One for each group.
  cuts: List<Cut>,
}

// The body is what follows the offset. Returns none if it doesn't start with a group. If the shape
// of a full group isn't known yet, the first word is taken for one.
pub fn Stretch.read(body: [u8], known_shape: GroupShape? = none) -> Stretch? {
  words = find_words(body)
  first = try words.first()
  shape = known_shape else try GroupShape.of(body[first.start..first.end])
  var groups = List<Span>(), cells = List<Cell>(), cuts = List<Cut>()
  groups.reserve(min(words.size, usual_max_words))
  cuts.reserve(min(words.size, usual_max_words))
  var visible = count_visible(body), passed = 0, space_count = 0
  usual_gap = narrowest_gap(words)
  for word in words {
    cells_before = cells.size
    if not shape.read(body[word.start..word.end], edit cells) { break }
    groups.push(word)
    space_count += cells[cells_before..].count(cell => cell is some(' '))

    rest_start = body.skip(word.end + Int(is_joining_dash(body, word.end)), blanks)
    visible -= count_visible(body[passed..rest_start])
    passed = rest_start
    cuts.push(Cut {
      group_count: groups.size,
      cell_count: cells.size,
      space_count,
      rest_start,
      rest_visible: visible,
      extra_gap: rest_start - word.end - usual_gap,
    })

    if word.width() < shape.width() { break }
  }

  // A short last group may be set against the right of its slot, which doesn't set it apart.
  if cuts.size > 1 and cuts[cuts.size - 1].rest_visible == 0 {
    edit before_last = cuts[cuts.size - 2]
    if before_last.extra_gap + before_last.rest_visible == shape.width() {
      before_last.extra_gap = 0
    }
  }

  if groups.is_empty() { none } else { Stretch { body, shape, groups, cells, cuts } }
}

// The gap before the first word counts too, if there's an offset there.
fn narrowest_gap(words: [Span]) -> Int {
  var narrowest: Int? = none, reached = 0
  for word in words {
    if word.start > reached {
      narrowest = min(word.start - reached, narrowest else word.start)
    }

    reached = word.end
  }

  narrowest else 1
}

pub fn Stretch.rest(self, cut: Cut) -> [u8] { @body[cut.rest_start..] }

pub fn Stretch.last_cut(self) -> Cut { @cuts[@cuts.size - 1] }

// How many of the groups are of the full size, and have nothing but digits.
pub fn Stretch.full_groups(self) -> Size { @cells.count(cell => cell is not none) / @shape.size }

// Whether nothing follows the groups, though some of those may be stand-ins such as "??".
pub fn Stretch.fills_line(self) -> Bool { @last_cut().rest_visible == 0 }

// Whether the line has nothing but groups of digits.
pub fn Stretch.is_all_data(self) -> Bool { @fills_line() and not @cells.has(none) }

// Whether the line has nothing but groups and any preview of them.
pub fn Stretch.is_good_row(self) -> Bool { @is_all_data() or @agreeing_cut() is not none }

// Whether the text after a cut plainly isn't more groups.
pub fn Stretch.stands_out(self, cut: Cut) -> Bool {
  cut.is_set_apart() or not @fills_line() or @cells[cut.cell_count..].has(none)
}

// Finds a cut after which the text is a preview of the groups before it.
pub fn Stretch.agreeing_cut(self) -> Cut? { @cuts.first_where(cut => @agrees_at(cut, 0, 0)) }

// Whether the first group could be an offset, since the others have their preview or are spaces.
pub fn Stretch.agrees_without_first_group(self) -> Bool {
  (first, last) = (@cuts[0], @last_cut())
  @cuts[1..].any(cut => @agrees_at(cut, first.cell_count, first.space_count))
    or (@fills_line()
      and 0 < last.cell_count - first.cell_count == last.space_count - first.space_count)
}

// Whether the text after a cut is a preview of the cells before it, but for the first `skipped` of
// them, of which `skipped_spaces` are spaces.
fn Stretch.agrees_at(self, cut: Cut, skipped: Size, skipped_spaces: Size) -> Bool {
  least = min(3 - @shape.size, 0)  // A framed preview may show just one byte of the last group.

  // Few cuts leave the right amount of text, which keeps a long line from taking quadratic time.
  excess = cut.excess() + skipped - skipped_spaces
  has_right_size = least <= excess <= 2 or least <= excess - (cut.space_count - skipped_spaces) <= 2
  cut.rest_visible > 0
    and has_right_size
    and could_show(@cells[skipped..cut.cell_count], @shape.size, @rest(cut))
}

// Whether a text is groups and their preview, with no offset before them.
pub fn agrees_as_data(text: [u8]) -> Bool { Stretch.read(text)?.agreeing_cut() is not none }

// How well a line agrees with its preview.
pub data Fit { needs_padding: Bool = true, keeps_margins: Bool = false }

pub fn Stretch.fit(self) -> Fit? {
  cut = try @agreeing_cut()
  var fit = Fit {}
  for order in ByteOrder.all {
    cells = in_address_order(@cells[..cut.cell_count], @shape.size, order)
    for style in styles {
      padding = style.padding(cells, @shape.size, @rest(cut)) else 0
      shown = cells[..cells.size - padding]
      if not style.agrees(shown, @rest(cut)) { continue }
      if padding == 0 { fit.needs_padding = false }
      if style.keeps_margins(shown, @rest(cut)) { fit.keeps_margins = true }
    }
  }

  fit
}

// Picks a cut for a line whose preview disagrees: at a wide gap if there is one, and where the text
// is nearest to the size of a preview. A tie leaves the doubtful word out of the data, unless it
// completes the row and shows none of the row's bytes.
pub fn Stretch.likeliest_cut(self, max_groups: Size) -> Cut {
  require max_groups > 0

  best =
    @cuts.first_items(max_groups).min_by(cut => cut.misfit()) else panic("a stretch has a group")

  full = @cuts.get(max_groups - 1) else return best
  if best == full or best.misfit() != full.misfit() { return best }
  word = @body[best.rest_start..full.rest_start].first_items(2)
  if word.any(character => @cells.has(character)) { best } else { full }
}

fn Cut.misfit(self) -> (Bool, Int) { (not @is_set_apart(), @excess().abs()) }
