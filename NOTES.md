# Notes

## Open questions about the spec
- Which byte order is assumed when nothing shows it? We take the order that the digits are printed in. That's right for `xxd`, and wrong for a bare `hexdump` or `od -x` on most machines.
- What if two lines give different bytes for one address, as when two dumps are pasted together? We keep one, and report the other line as a conflict.
- Should a `*` be filled when its row is incomplete, or when other text (such as "[snip]") stands between it and its row or the next offset? We don't fill it, since that could invent bytes. The stretch is a gap, and the mark is reported as unread.

## Rules that must always hold
1. An undamaged dump gives me back its bytes, at their addresses, or tells me what was assumed.
2. Preview text is never read as data once the columns are established, however much it looks like hexadecimal.
3. A repeat mark fills exactly up to the next offset.
4. No byte is made up. Every address that the dump spans is either in a run or in a gap, and never in both.
5. I'm told of each line whose preview disagrees with its data.
6. A byte order without evidence is marked as assumed.
7. No text crashes the reader, or makes it produce more bytes than I allowed.
