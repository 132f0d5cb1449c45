// Says what each line of a log is, before it's known which dump has the line or what its layout is.
import ./groups { Stretch }
import ./leftovers { has_data }
import ./lines { Offset, blanks, is_like_time, leading_offset, tidy }
import ./remains { is_heading, is_mistyped_offset, starts_like_row }
import ./survey { survey }
import ./votes { leaves_room_for_preview }

pub type Role =
  | numbered_row
  // A row with no offset.
  | bare_row
  // A row whose offset has been mistyped.
  | damaged_row
  | lone_offset
  | mark
  // What may be left of a row, which only a dump beside it can say.
  | remains
  // Other text that ends in a colon.
  | heading
  | other_text
  | blank

pub fn Role.could_be_in_dump(self) -> Bool { self is not :heading | :other_text | :blank }

pub fn Role.could_be_text(self) -> Bool { self is :remains | :heading | :other_text }

// Lines are numbered from 1.
pub data Line {
  number: Int,
  prefix_size: Size = 0,
  // What follows the prefix, tidied. A ruler's is empty, and a row's may have lost a remark.
  text: List<u8>,
  has_lost_remark: Bool = false,
  // Whether a preview, or the offsets around it, show that it's part of a dump with offsets.
  is_borne_out: Bool = false,
  role: Role = :other_text,
  // Whether the nearest line above that isn't blank is a heading.
  is_under_heading: Bool = false,
}

// What follows the prefix in the log's own lines, even if it's a ruler or has a remark.
pub fn Line.text_in(self, printed: [[u8]]) -> List<u8> {
  tidy(printed[@number - 1][@prefix_size..])
}

pub fn Line.offset(self) -> Offset? {
  if @role is :numbered_row | :lone_offset { leading_offset(@text) } else { none }
}

// With no offset, nothing shows where a prefix ends and the data starts.
pub fn Line.is_barred(self) -> Bool { @role == :bare_row and @prefix_size > 0 }

// Only a row's offset can show where its prefix ends.
fn Line.shows_prefix(self) -> Bool { @is_borne_out and @prefix_size > 0 }

// The lines are those of one source.
pub fn assign_roles(edit lines: [Line], given_offsets: Bool?) {
  for i, role in find_roles(lines, given_offsets) { lines[i].role = role }
}

fn find_roles(lines: [Line], given_offsets: Bool?) -> List<Role> {
  var roles = List<Role>(), block = Block { end: 0, has_offsets: none }

  // The offset of the last numbered row, and whether more rows of its dump are to be expected.
  var usual: Offset? = none, is_running = false
  for at, line in lines {
    is_usual = has_offset_like(line.text, usual)
    is_expected = is_usual and is_running
    role: Role = if not could_be_bare(line.text) {
      plain_role(line, is_usual)
    } else if is_expected and (leading_groups(line.text) == 1 or line.shows_prefix()) {
      numbered_role(line.text)
    } else {
      if at >= block.end { block = find_block(lines, at, is_expected, given_offsets) }
      match block.has_offsets {
        some(true) => numbered_role(line.text)
        some(false) => :bare_row
        none => plain_role(line, is_usual)
      }
    }

    if role == :numbered_row { (usual, is_running) = (leading_offset(line.text), true) }
    if role is :heading | :lone_offset { is_running = false }
    roles.push(role)
  }

  drop_stray_words(edit roles, lines)

  // With no offsets, nothing else would show that a first row was lost behind a label.
  for at in 1..roles.size {
    if roles[at] == :bare_row and roles[at - 1] == :other_text and has_data(lines[at - 1].text) {
      roles[at - 1] = :remains
    }
  }

  roles
}

fn has_offset_like(text: [u8], other: Offset?) -> Bool {
  leading_offset(text) is some(offset)
    and other is some(usual)
    and offset.is_printed_like(usual)
    and offset.digits.size == usual.digits.size
    and (not offset.could_be_word() or offset.digits[0] == usual.digits[0])
}

// The role of a line whose first word isn't data.
fn plain_role(line: Line, has_usual_offset: Bool) -> Role {
  text = line.text
  if text.is_empty() { return :blank }
  if text == "*" { return :mark }
  if line.is_borne_out { return numbered_role(text) }
  if leading_offset(text) is some(offset) {
    if offset.end < text.size {
      if starts_row(text, offset, has_usual_offset) { return :numbered_row }
    } else {
      could_be_offset = (offset.digits.size >= 4 or text[0] == '0') and not offset.could_be_word()
      if has_usual_offset or could_be_offset { return :lone_offset }
    }
  }

  (word, rest) = text.cut_in(blanks)
  if is_mistyped_offset(word) and rest is some(body) and ends_as_row(body) { return :damaged_row }
  if is_heading(text) { return :heading }
  if starts_like_row(text) { :remains } else { :other_text }
}

// A sentence can start with a number, and would cut a dump in two if it passed for a row.
fn starts_row(text: [u8], offset: Offset, is_usual: Bool) -> Bool {
  body = text[offset.end..]
  groups = leading_groups(body)
  is_marked = text[0] == '0' or offset.has_suffix
  if is_usual and (is_marked or groups > 0) { return true }

  // A line's number or a time may be the prefix of a row.
  could_be_prefix = is_like_time(offset.digits) or offset.value(10) is some(0..=999)
  if could_be_prefix and not is_marked { return false }
  if groups > 1 { return is_marked or ends_as_row(body) }
  groups == 1 and (text[0] == '0' or offset.digits.size >= 4) and ends_as_row(body)
}

fn numbered_role(text: [u8]) -> Role {
  offset = leading_offset(text) else return :damaged_row
  if offset.end == text.size { :lone_offset } else { :numbered_row }
}

// Whether the line could be a row with no offset.
fn could_be_bare(text: [u8]) -> Bool {
  stretch = Stretch.read(text) else return false
  groups = stretch.full_groups()
  groups >= 4
    or (groups >= 2 and leaves_room_for_preview(stretch, stretch.last_cut()))
    or stretch.is_all_data()
    or (groups > 0 and stretch.agreeing_cut() is not none)
}

fn leading_groups(text: [u8]) -> Size { Stretch.read(text)?.full_groups() else 0 }

// Whether the text is groups, and then no more than a preview.
fn ends_as_row(text: [u8]) -> Bool {
  stretch = Stretch.read(text) else return false
  stretch.full_groups() > 0 and leaves_room_for_preview(stretch, stretch.last_cut())
}

// Lines whose first words could be either offsets or data, up to the position `end`. has_offsets is
// none if they're rows in neither reading.
data Block { end: Size, has_offsets: Bool? }

// Has a line vote with those like it below, as far as they could be of one dump.
fn find_block(lines: [Line], start: Size, expects_offsets: Bool, given_offsets: Bool?) -> Block {
  shape = Stretch.read(lines[start].text)?.shape
  var voters = List<List<u8>>(), end = start, has_long_row = false
  for line in lines[start..] {
    if not could_be_bare(line.text) {
      if plain_role(line, false) is :heading | :numbered_row { break }
      if line.text == "*" { voters.push(line.text) }
      end += 1
      continue
    }

    stretch = Stretch.read(line.text) else panic("a row starts with a group")
    is_last = has_long_row and stretch.groups.size == 1
    if stretch.shape != shape and not is_last { break }
    voters.push(line.text)
    end += 1
    if is_last { break }
    has_long_row = stretch.groups.size > 1
  }

  // To the survey, the offsets of several short dumps don't seem to rise.
  is_borne_out = 2 * lines[start..end].count(line => line.is_borne_out) > voters.size
  has_offsets = survey(voters, given_offsets).map(found => match found.has_offsets {
    :assumed(value) => value or expects_offsets or is_borne_out
    // One bad group is enough to tip a vote that has nothing else to go by.
    :inferred(value) => value
      and (expects_offsets
        or is_borne_out
        or found.columns.has_preview
        or voters.all(voter => voter == "*".bytes or Stretch.read(voter)?.is_all_data() == true))
    :given(value) => value
  })

  Block { end, has_offsets }
}

// A word such as "42" or "face" in the midst of other text isn't a dump.
fn drop_stray_words(edit roles: [Role], lines: [Line]) {
  filled = List.filled_by(lines.size, i => i).filter(i => roles[i] != :blank)
  for i, at in filled {
    if roles[at] != :bare_row or filled.size == 1 { continue }
    is_short_word = lines[at].text.size < 8 and lines[at].text.words().count() == 1
    is_introduced = filled.get(i - 1) is some(above) and roles[above] is :bare_row | :heading
    is_continued = filled.get(i + 1) is some(below) and roles[below] == :bare_row
    if is_short_word and not is_introduced and not is_continued { roles[at] = :remains }
  }
}
