# Notes

## Rules that must always hold
1. An undamaged dump gives me back its bytes, at their addresses, or tells me what was assumed. Within the limits that README.md gives, neither call accepts it with wrong or partial bytes, even if its bytes count up or are a table of numbers.
2. Preview text is never read as data once the columns are established, however much it looks like hexadecimal, even on a damaged row. Nor does a remark turn a correct preview into data where the next offset shows the row's end.
3. A repeat mark fills exactly up to the next offset.
4. No byte is made up. Every address that the dump spans is either in a run or in a gap, and never in both.
5. I'm told of each line whose preview disagrees with its data.
6. A byte order without evidence is marked as assumed.
7. No text makes the reader panic, or produce more bytes than I allowed. For `read_all`, that's all the dumps together.
8. Nothing is dropped as padding but zeros in a last group, where a closing offset or a whole framed preview shows it.
9. No line gives bytes to two dumps. Each dump of a log has the runs, gaps and doubts that `read` gives for its own lines and the other text among them, once its prefixes are removed.
10. No part of a prefix ends up in my bytes or addresses, and a preview that looks like a row is never read as one.

## Other rules of both calls
README.md gives the main ones, and the known inputs on which a rule falls short.

- A text has one layout, which most of its rows share. If each of those could be the short last row of a stretch, the longest row sets the width. A row that's laid out differently is read by its preview if it can be, and is reported otherwise.
- Offsets can be hexadecimal, octal or decimal, up to 64 bits. The data has to be hexadecimal, with its preview on the same line. `od -c` puts characters on a line of their own, and `od` alone prints octal words that can pass for hexadecimal, so neither is supported.
- If the offsets fit more than one base, hexadecimal is assumed, then octal. Offsets that aren't od's seven bare digits need more evidence to count as octal or decimal. That a `*` stands for whole rows can show that they're hexadecimal or octal, but if it's all that points to decimal, decimal is assumed.
- The step from a short row to the next row is no evidence that offsets are decimal or octal. A row is short if a sound one is longer, or if the blanks before its preview have room for the bytes up to the next offset in hexadecimal.
- If nothing shows the byte order, the one that the digits are printed in is assumed. That's right for `xxd`, and wrong for a bare `hexdump` or `od -x` on most machines.
- A word on its own that's printed just like the groups above it could be a closing offset or a short last row, so it's no evidence that there are offsets. It can still tip the choice, which is then marked as assumed.
- A dump with no offsets starts at address 0. A `*` or other text between its rows, even a comment, is unread, and the rows after that follow on directly.
- With no offsets, these are unread too: a row of placeholders such as `-- --` or `xx xx`; a line with more than half a row of digits behind a label such as `data:`; a short row that stands apart from the rest, unless its preview agrees; and any row of an odd size but a short last one, if there are at least twice as many full rows. Otherwise rows can be of any size.
- A capitalized word, such as "Ed", isn't a row.
- A line beside the rows that's nearly all digits, even a date or a version, is unread, since it may be what's left of a row. That doesn't apply above offset 0.
- A `*` isn't filled if its row is incomplete, or if other text stands between it and its row or the next offset. The stretch is a gap, and the mark is unread. Several `*` together are filled only if there's one for each row. Otherwise a row was lost between them, and they're unread.
- An offset on its own line ends the dump. Zeros that pad the last group past it are dropped, and are evidence of the byte order. Anything else past it is kept, and the offset is unread. One that comes before the first row starts the dump, and the addresses up to that row are a gap.
- If nothing but other text follows the last row, and its preview has both ends of the dump's frame and agrees only without some zeros at the end of the last group, those are padding. The end is in the dump's byte order, and one byte of the group stays. Where such padding lets a row agree both with an offset and without one, the blanks just inside its frame settle it, or else it's assumed.
- A group such as `??`, `--` or `6g`, or a blank one between two others, is a gap. The groups after it keep their addresses. Its row is a mismatch too if the preview has a blank there.
- A dump can start partway along a row, if that row has kept its spacing and isn't the only one.
- In a preview, an unprintable byte can be a dot or any character outside ASCII. A space is a space or a dot, whichever most rows use. How many blanks stand together isn't checked.
- A correct preview with a remark after it still counts as evidence of the layout and the byte order, where the next offset shows the row's end. Other text or a `*` may stand before that offset. A letter, digit or dot that touches a preview with no closing frame is no remark.
- A row with other text after it, in a dump that has no previews, is a mismatch, unless that text is its preview.
- If every row is unread, there's no dump. In a dump that has previews, these show where the data stops in a row whose preview disagrees or is missing:
  - The opening of the frame that the dump's previews have. It outranks the rest.
  - A gap that's wider than those between the row's groups, unless it could as well be inside the preview, or between the preview and a remark. Where more than one blank stands before the previews, so does the end of a line whose groups are all in their columns. Filling the columns isn't enough with one blank.
  - The next offset, if only other text comes between and the row has a group that ends there, but for zeros before a closing offset. A `*` directly after the row stands for a full row's size, even with no offsets. Where these differ from the spacing they outrank it, unless that would take in what could be the preview, or drop groups from a row that has text in the preview's column.
- Rows can be out of order or repeated. If two lines give different bytes for one address, one is kept and the other is reported as a conflict. The row that starts at the lower address is kept, and after that the earlier line. A fill, and the part of a row after a missing byte, each count as a row of their own.
- `max_bytes` counts each row and each fill, even where they overlap.
- Blanks, `>`, `#`, `/` and `|` before a row are skipped.
- The timestamp that starts a message is a date in numbers, a time of day with or without a date, or seconds since 1970 or since boot, and may be in brackets.

## Other rules of rulers
- A ruler's numbers have one or two digits, in hexadecimal or decimal, and a dash or a bar may stand between them. With no rows to show the size of a group, they can count by 1, 2, 4 or 8.
- The next offset can show that a count is a row, as `04` does under `00 01 02 03 04`.
- In a dump with offsets, a ruler takes up no line, not even a blank one. It's never a heading, and even another source's dump lists it as ignored.
- What stands before the numbers is no caption if it's like an offset, even a mistyped one, or has a row's groups. A word such as `face` is one only if the offsets around it are printed differently.
- What stands after them is no caption if it's their preview, is at least half dots, starts with what could be one more of them, or has two numbers together. One that starts as `0123` does is always a caption.
- In a dump of single bytes with no offsets, other counts of two digits are a row too, even if one number has lost a digit. It takes a caption that's unlike a label or a preview to make those a ruler.
- In a log, a line that could be a row numbers a dump if it's among that dump's lines or next to them, is indented past the nearest offset above or below, or has its first number over that row's first group. Beside a dump, it stays a row if a row with no offset is as near and is indented as far. For a line with a caption before it, that row has to be below.

## Other rules of `read_all`
- A row with an offset, a `*` or a closing offset may have a prefix. A `*` that stands for whole rows bears out the size of the row above it.
- To a dump, the lines of another source's dump aren't there.
- A preview alone shows where a prefix ends only if the offset is unlike an ordinary number or a word. It has a leading zero, or seven digits, or four with a letter or a final 0, or a colon after it and neither a small letter nor a digit before it. Otherwise the next offset has to bear the row out. One that could be a group of a row further left may need both. So a lone `pid 1234: 68 69  hi` makes no dump. Once a source is known, its other lines go by it.
- Whole lines are good rows as they stand if their first words are like their groups, or are offsets that are whole rows apart, even if a later column keeps in step. A preview that agrees only without the first words, or a `*` behind them, still shows a prefix.
- Rows that carry straight on behind one prefix, with previews that agree, are one dump, whatever number the prefix ends in. A lone row such as `port 0: 20 68 69  hi` agrees with `20` as its offset or as a space. It's a space, unless other rows keep in step behind just the longer prefix, `20` stands further off than the other groups, or the frame has no blank for it.
- Digits that are joined to a word, a time or an address, as in `eth0` or `10:00:00.120`, are never an offset.
- Names of months and days can be whole or short, in any case. A prefix with a number and one with none there are from different sources.
- A dump's source also has its prefix removed from other text, though a timestamp there still counts as the start of that text. A line with nothing but that prefix is blank to it. `/*` is other text.
- Text that ends in a colon starts a dump whatever its own prefix is, unless it's mostly groups or nearly an offset. Under it, a closing offset has to carry straight on too.
- A dump with no offsets starts at 0, so a row with offset 0 starts another.
- An offset on its own that closes no dump starts the one below, if it's lower than that dump's first row. Otherwise it's other text.
- A damaged row or a `*` directly above or below a dump is one of its lines, if it has the same prefix and `read` would have it as unread. That doesn't apply above offset 0, or below a closing offset. A row behind a label counts only above rows that have no offsets.
- Among a dump's rows, a `*` or a row that lacks the prefix and is in no other dump is unread. A row with no offset behind the prefix gives no bytes either.
- A word of fewer than eight digits, such as `42`, is a dump only beside another row, under text that ends in a colon, or if no other line lacks a prefix.
- In a leftover, a group may have `0x` before it, and the first and last may touch punctuation. A field of a time isn't a group.
