// Checks the text column of a row against the row's bytes.
import ./lines { blanks, count_visible, other_character }

// One byte of a row, or none where the dump has something else in its place, such as "??".
pub type Cell = u8?

// Which byte of a group is printed first: the one at the lowest address for big, and the one at the
// highest for little.
pub type ByteOrder = big | little

// Puts a row's cells, as they were printed, in the order of their addresses.
pub fn in_address_order(printed: [Cell], group_size: Size, order: ByteOrder) -> List<Cell> {
  require group_size > 0
  claim result == reordered(printed, group_size, order)

  var cells = copy printed
  if order == :little {
    for start in 0..cells.size by group_size {
      invariant start % group_size == 0
      invariant every i in 0..cells.size {
        cells[i] == printed[if i < start { mirrored(i, group_size, printed.size) } else { i }]
      }

      cells[start..min(start + group_size, cells.size)].reverse()
    }
  }

  cells
}

pub spec fn reordered(printed: [Cell], group_size: Int, order: ByteOrder) -> [Cell] {
  claim result.size == printed.size

  if order == :big { return printed }
  range_list(0, printed.size).map(i => printed.get(mirrored(i, group_size, printed.size)) else none)
}

// The position that's as far from the end of its group as this one is from the start.
spec fn mirrored(at: Int, group_size: Int, row_size: Int) -> Int {
  claim if 0 <= at < row_size { 0 <= result < row_size }

  if group_size <= 0 { return at }
  start = at / group_size * group_size
  min(start + group_size, row_size) - 1 - (at - start)
}

pub proof fn reordering_keeps_cells(printed: [Cell], group_size: Int) {
  require group_size > 0
  claim every cell in printed { reordered(printed, group_size, :little).has(cell) }
  claim every cell in reordered(printed, group_size, :little) { printed.has(cell) }

  prove every i in 0..printed.size {
    reordered(printed, group_size, :little)[mirrored(i, group_size, printed.size)] == printed[i]
  }
}

// What a tool prints around its preview.
pub table Frame | opener: Str | closer: Str {
  bare          | ""          | ""
  bars          | "|"         | "|"
  angles        | ">"         | "<"
  brackets      | "["         | "]"
  left_bar      | "|"         | ""
}

// Most tools show a space as itself, but tcpdump shows it as a dot.
pub data Style { frame: Frame, has_dot_for_space: Bool }

// Where the evidence is even, the earlier style is taken.
pub const styles: List<Style> = Frame.all.flat_map(frame => [
  Style { frame, has_dot_for_space: false },
  Style { frame, has_dot_for_space: true },
])

// Some tools, such as Wireshark, put a space after every eight characters.
const block_size = 8

// Returns the preview without its frame, or none if it doesn't have this style's frame.
pub fn Style.unframed(self, preview: [u8]) -> [u8]? {
  (try preview.strip_prefix(@frame.opener)).strip_suffix(@frame.closer)
}

// Whether the preview leaves this cell blank.
pub fn Style.hides(self, cell: Cell) -> Bool { cell is some(' ') and not @has_dot_for_space }

// Whether a preview shows these cells. Pasting often trims spaces or squeezes them together, so a
// run of blanks may be of any length, and those at either end may be gone.
pub fn Style.agrees(self, cells: [Cell], preview: [u8]) -> Bool {
  // A missing preview agrees only with a row of spaces.
  claim if preview.size == 0 {
    result == (@frame == :bare and every cell in cells { @hides(cell) })
  }

  // Blanks aside, a preview that agrees has the right character for each cell, and no others.
  claim if result {
    @unframed(preview) is some(text) and @spells(cells, text.trim())
  }

  shown = (@unframed(preview) else return false).trim()
  var at = 0, needs_blank = false
  for i, cell in cells {
    invariant at <= shown.size and @spells(cells[..i], shown[..at])

    if @hides(cell) {
      needs_blank = at > 0
      continue
    }

    next = shown.skip(at, blanks)
    has_blank = next > at
    if has_blank != needs_blank and not (has_blank and i % block_size == 0) { return false }
    if next == shown.size or not can_show(cell, shown[next]) { return false }
    prove visible(shown[at..next]).size == 0
    prove visible(shown[..next + 1]) == visible(shown[..at]) + [shown[next]]
    at = next + 1
    needs_blank = false
  }

  at == shown.size
}

// How many zeros at the end of the last group a preview leaves out, if it agrees without them. Only
// one that has both ends of its frame is known not to have been cut short.
pub fn Style.padding(self, cells: [Cell], group_size: Size, preview: [u8]) -> Size? {
  require group_size > 0
  claim if result is some(size) { @shows_padding(cells, group_size, preview, size) }

  if @frame.closer == "" or cells.last() is not some(some(0)) { return none }
  shown = try @unframed(preview)

  // A blank at either end is a space, which mustn't take up a dot that stands for a real zero.
  if @has_dot_for_space and shown != shown.trim() { return none }
  size = cells.count(cell => not @hides(cell)) - count_visible(shown)
  is_padding = 0 < size <= (cells.size - 1) % group_size
    and ends_in_zeros(cells, size)
    and @agrees(cells[..cells.size - size], preview)

  if is_padding { size } else { none }
}

// Whether a preview shows these cells, in a row that could be the last of its dump.
pub fn Style.agrees_if_last(self, cells: [Cell], group_size: Size, preview: [u8]) -> Bool {
  require group_size > 0

  @agrees(cells, preview) or @padding(cells, group_size, preview) is not none
}

// Whether the blanks at the ends of a framed preview are those of the cells. Pasting can squeeze
// them, but the frame keeps it from trimming them.
pub fn Style.keeps_margins(self, cells: [Cell], preview: [u8]) -> Bool {
  shown = @unframed(preview) else return false
  spaces = cells.find_where(cell => not @hides(cell)) else cells.size
  min(spaces, 1) <= shown.skip(0, blanks) <= spaces
    and shown.ends_with(" ") == cells.last_items(1).any(cell => @hides(cell))
}

pub fn ends_in_zeros(cells: [Cell], count: Size) -> Bool {
  count < cells.size and cells.last_items(count).all(cell => cell is some(0))
}

// Tools differ over the bytes that aren't printable ASCII. Most print a dot, and some print a
// character from a code page, which we can't check without knowing the page.
pub fn can_show(cell: Cell, character: u8) -> Bool {
  match cell {
    none => true
    some('!'..='~') => cell == character
    some(' ') => character == '.'
    some(_) => character == '.' or character == other_character
  }
}

// These many cells are zeros that leave a byte of the last group, and the preview has a whole frame
// around the others.
pub spec fn Style.shows_padding(
  self,
  cells: [Cell],
  group_size: Int,
  preview: [u8],
  size: Int,
) -> Bool {
  kept = cells.size - size
  group_size > 0
    and (cells.size - 1) / group_size * group_size < kept < cells.size
    and kept > 0
    and (every cell in cells[kept..] { cell is some(0) })
    and @frame is :bars | :angles | :brackets
    and @agrees(cells[..kept], preview)
}

spec fn visible(text: [u8]) -> [u8] {
  text.filter(character => character != ' ' and character != '\t')
}

spec fn Style.spells(self, cells: [Cell], text: [u8]) -> Bool {
  drawn = cells.filter(cell => cell is not some(' ') or @has_dot_for_space)
  characters = visible(text)
  drawn.size == characters.size and every i in 0..drawn.size {
    if drawn[i] is some(byte) {
      if 0x21 <= byte <= 0x7e {
        characters[i] == byte
      } else {
        characters[i] == '.' or characters[i] >= 0x80
      }
    }
  }
}
