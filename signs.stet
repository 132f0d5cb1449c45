// Says what one line shows, for and against a row that may start in it. chains.stet weighs those
// signs across lines.
import ./groups { Cut, GroupShape, Stretch, agrees_as_data }
import ./lines { Offset, blanks }

pub data Signs {
  group_size: Size,
  // How many bytes the row has before any preview, and how many if all its groups are data.
  size: Size,
  size_if_all_data: Size,
  agreement: Agreement,
  // Whether the offset is unlike a count, a year or a process id.
  is_plain: Bool,
  // Whether the row is more than two numbers that a log could have, as in "attempt 7 10".
  is_substantial: Bool,
  // Whether the offset could be the end of a prefix, and the first group the real offset.
  could_end_prefix: Bool,
  // Whether the row could be in the preview of groups further left.
  could_be_preview: Bool,
  // This is none unless the offset could be one of the groups.
  as_group: AsGroup?,
  // The row that the whole line is, if that has this one's offset and data among its groups.
  whole_line: WholeLine?,
}

// What a row's preview says about where the row starts.
pub type Agreement =
  // It agrees, and so shows that the row starts at this offset.
  | shows_start
  // It agrees, but does so too if the offset is read as data.
  | needs_no_offset
  // It agrees, but the offset could be spaces or end a prefix, or the whole row could be data.
  | leaves_doubt
  // The row has nothing but spaces, so there may be no preview to see.
  | invisible
  | missing_or_wrong

// How far an offset that's printed like a group is likely to be one.
pub data AsGroup {
  // Whether most such lines have to pass a check for any of them to count.
  needs_majority: Bool,
  // Whether it's likelier to be a group of a row that starts further left.
  is_likelier: Bool,
}

pub fn Signs.is_likely_data(self) -> Bool { @as_group?.is_likelier == true }

pub fn Signs.needs_majority(self) -> Bool { @as_group?.needs_majority == true }

// A line read with no prefix. Its first word is an offset, or one more group if it's like them.
pub data WholeLine { first_word: Offset, is_like_group: Bool, size: Size, data_end: Size }

// An offset at this column of a tidied line, and the groups after it.
pub data PossibleRow { line: [u8], column: Size, offset: Offset, stretch: read Stretch }

// `outer` has the columns of the rows that have the offset among their groups. From the column
// `preview` on, the line could be the preview of groups further left.
pub fn PossibleRow.signs(self, outer: [Size], preview: Size, whole_line: WholeLine?) -> Signs {
  from whole_line

  agreeing = @stretch.agreeing_cut()
  cut = agreeing else @cut_before_wrong_preview()
  as_group = @offset_as_group(outer)
  is_like_group = as_group is not none
  could_end_prefix = @could_end_prefix(agreeing)
  Signs {
    group_size: @stretch.shape.size,
    size: cut.cell_count,
    size_if_all_data: @stretch.cells.size,
    agreement: @agreement(agreeing, outer, is_like_group, could_end_prefix),
    is_plain: (@has_leading_zero() and @offset.end > 1)
      or is_unlike_number(@offset, @line[..@column]),
    is_substantial: @is_substantial(is_like_group),
    could_end_prefix,
    could_be_preview: @column + @offset.end + @stretch.groups[0].start >= preview,
    as_group,
    whole_line: if whole_line is some(whole) and @data_end(cut) <= whole.data_end {
      whole
    } else {
      none
    },
  }
}

pub fn PossibleRow.has_leading_zero(self) -> Bool { @line[@column] == '0' }

// The column of the line after the last group before a cut.
pub fn PossibleRow.data_end(self, cut: Cut) -> Size {
  @column + @offset.end + @stretch.groups[cut.group_count - 1].end
}

fn PossibleRow.cut_before_wrong_preview(self) -> Cut {
  likeliest = @stretch.likeliest_cut(@stretch.cuts.size)
  if @stretch.stands_out(likeliest) { likeliest } else { @stretch.last_cut() }
}

fn PossibleRow.agreement(
  self,
  agreeing: Cut?,
  outer: [Size],
  is_like_group: Bool,
  could_end_prefix: Bool,
) -> Agreement {
  cut = agreeing else {
    is_all_spaces = @stretch.fills_line() and @stretch.last_cut().space_count == @stretch.cells.size
    return if is_all_spaces { :invisible } else { :missing_or_wrong }
  }

  if is_like_group
      and (agrees_as_data(@line[@column..]) or outer.any(start => agrees_as_data(@line[start..]))) {
    return :needs_no_offset
  }

  // A preview agrees just as well without a first group of spaces.
  could_be_spaces = not @offset.has_suffix and @offset.digits.chunks(2).all(pair => pair == "20")
  could_be_all_data = is_like_group and not @stretch.stands_out(cut)
  ends_prefix = could_end_prefix and sets_first_group_apart(@stretch, cut)
  if could_be_spaces or could_be_all_data or ends_prefix { :leaves_doubt } else { :shows_start }
}

// Whether the first group stands further off than the others, or has no blank inside the frame to
// show for it.
fn sets_first_group_apart(stretch: Stretch, cut: Cut) -> Bool {
  is_framed = cut.excess() > 0 and stretch.cells[0] == ' '
  (is_framed and stretch.rest(cut).get(1) != ' ')
    or (cut.group_count > 2 and stretch.cuts[0].extra_gap > stretch.cuts[1].extra_gap)
}

fn PossibleRow.could_end_prefix(self, agreeing: Cut?) -> Bool {
  // A preview that shows the first group doesn't agree without it.
  could_be_unseen = @stretch.cuts[0].space_count > 0 or @stretch.cells[0] == '|'
  (agreeing is none or could_be_unseen) and @stretch.agrees_without_first_group()
}

fn PossibleRow.offset_as_group(self, outer: [Size]) -> AsGroup? {
  shape = try GroupShape.of_digits(@line[@column..@column + @offset.end])
  has_one_short_group = @stretch.groups.size == 1 and shape.size > @stretch.shape.size
  if shape != @stretch.shape and not has_one_short_group { return none }

  before = @line[..@column].trim_end()
  word_before = before[(before.find_last_where(character => blanks.has(character)) else -1) + 1..]
  is_among_groups = GroupShape.of_digits(word_before) == shape
  is_byte = @offset.digits.size == 2
  is_in_row = outer.first() is some(start) and (@line[start] == '0' or is_byte)
  AsGroup {
    needs_majority: is_among_groups or is_byte,
    is_likelier: is_in_row or (is_among_groups and not @has_leading_zero()),
  }
}

fn PossibleRow.is_substantial(self, is_like_group: Bool) -> Bool {
  if @has_leading_zero() { return true }
  could_be_byte = is_like_group and @offset.digits.size == 2
  @offset.digits.size > 1
    and not could_be_byte
    and @stretch.cells.count(cell => cell is not none) > 1
}

// Whether an offset with no leading zero is unlike what a prefix may end in, such as "pid 1234:".
pub fn is_unlike_number(offset: Offset, before: [u8]) -> Bool {
  if offset.digits.size < 2 or offset.could_be_word() { return false }
  if offset.digits.size >= 7 { return true }
  if before.last() is some(':' | '=') { return false }  // It could be a port or a setting.
  is_like_address = offset.digits.ends_with("0") or offset.digits.any(digit => digit.is_letter())
  (offset.digits.size >= 4 and is_like_address)
    or (offset.has_suffix and before.trim_end().last() is not some('a'..='z' | '0'..='9'))
}
