// Says which prefixes are from one source, and finds those of known sources in other lines.
import ./lines { blanks, decimal_digits, letters }

const no_break_space = "\u{a0}"

pub const names_in_dates: Set<List<u8>> = Set.of(
  """
    jan january feb february mar march apr april may jun june jul july aug august sep sept september
    oct october nov november dec december
    mon monday tue tues tuesday wed wednesday thu thur thurs thursday fri friday sat saturday
    sun sunday
    """.words()
    .map(name => copy name.bytes)
)

// No other digit is left in a pattern, so these can't be confused with its text.
const any_number: u8 = '0'
const any_name: u8 = '1'

// A text without its blanks, and with one symbol for each number and each month or day. Prefixes
// are from one source if they have the same pattern.
pub fn pattern_of(text: [u8]) -> List<u8> {
  var pattern = List<u8>()
  pattern.reserve(text.size)
  for symbol in Symbols.of(text) { pattern.push(symbol.value) }
  pattern
}

// `end` is the position in the text after the symbol.
data Symbol { value: u8, end: Size }

// Goes through a text's pattern. Most lines soon part from every known prefix, so that the rest of
// theirs is never needed.
type Symbols { text: [u8], at: Size = 0, word_end: Size = 0 }

fn Symbols.of(text: [u8]) -> Symbols { Symbols { text } }

Symbols is Iterator {
  fn next(edit self) -> Symbol? {
    if @at >= @word_end {
      @at = skip_blanks(@text, @at)
      first = try @text.get(@at)
      if first.is_digit() { return @advance(any_number, @text.skip(@at, decimal_digits)) }
      @word_end = @text.skip(@at, letters)
      if first.is_letter() and names_in_dates.has(@text[@at..@word_end].lower_ascii()) {
        return @advance(any_name, @word_end)
      }
    }

    @advance(@text[@at], @at + 1)
  }
}

fn Symbols.advance(edit self, value: u8, end: Size) -> Symbol {
  @at = end
  Symbol { value, end }
}

pub fn skip_blanks(text: [u8], from: Size) -> Size {
  var at = text.skip(from, blanks)
  while text[at..].starts_with(no_break_space) { at = text.skip(at + no_break_space.size, blanks) }
  at
}

// The first `size` bytes of a line are a prefix from this source.
pub data Prefix { source: Size, size: Size }

// Lines with no prefix are a source too.
pub const no_prefix = Prefix { source: 0, size: 0 }

// A tree of patterns, so that a line is matched against all of them in one pass. Its root is
// node 0.
pub type Sources {
  children: Map<(Size, u8), Size>,
  // The source of each node that ends a pattern.
  by_node: Map<Size, Size>,
}

pub fn Sources.new() -> Sources {
  Sources { children: Map(), by_node: Map.of_pairs([(0, no_prefix.source)]) }
}

pub fn Sources.count(self) -> Size { @by_node.size }

// Makes the source of a prefix known, if it isn't yet.
pub fn Sources.add(edit self, prefix: [u8]) -> Prefix {
  var node: Size = 0, size: Size = 0
  for symbol in Symbols.of(prefix) {
    node = @children.get_or_insert((node, symbol.value), @children.size + 1)
    size = symbol.end
  }

  Prefix { source: @by_node.get_or_insert(node, @by_node.size), size }
}

// The prefixes of known sources that a line starts with, shortest first.
pub fn Sources.prefixes_of(self, line: [u8]) -> List<Prefix> {
  var prefixes = List<Prefix>(), node: Size = 0
  for symbol in Symbols.of(line) {
    node = @children.get((node, symbol.value)) else break
    size = symbol.end
    ends_word = not (line[size - 1].is_digit() or line[size - 1].is_letter())
      or size == line.size
      or skip_blanks(line, size) > size

    if ends_word and @by_node.get(node) is some(source) { prefixes.push(Prefix { source, size }) }
  }

  prefixes
}
