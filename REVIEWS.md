# Reviews

## 2027-01-08, at 84e41a3
I ran both calls on about 48,000 dumps of known bytes from xxd, hexdump, od and objdump, and on 90,000 printed as `od -An` does. The bytes were text, noise, pieces of programs and tables of numbers. I put the real dumps behind 20 prefixes, in pairs, and among rulers and messages, and tried about 100 texts by hand, some from gdb, readelf and OpenSSL.

100,000 randomly edited logs caused no panic. Adding rulers changed no dump with offsets in a log. Of 26 kinds of hostile input, only one took more than linear time (the last item under "For the owner").

### Bugs, worst first

**1. A short last row is taken for a closing offset, and `bytes()` accepts wrong bytes.** This is `od -An -tx4` of the 32-bit numbers 100, 104, 108, 112 and 116:
```
 00000064 00000068 0000006c 00000070
 00000074
```
- Right: those 20 bytes at 0, or a doubt that names an assumption (NOTES.md, rule 1).
- Got, from both calls with no hints: the 10 bytes `68 00 00 00 6c 00 00 00 70 00` at 0x40. Offsets, a decimal base and the byte order are all marked as inferred, and `bytes()` passes.
- A piece of a real program does the same with `byte_order: :little`. The rows ` 00000000 00004f58 00000000 00000007` and ` 0000000c` give 12 of their 20 bytes.

**2. `read_all` takes a dump's first groups for a prefix, and `bytes()` accepts wrong bytes.** This is `od -An -tx4` of "IDX1" and then 1, 3, … 13, read with `byte_order: :little`:
```
 31584449 00000001 00000003 00000005
 00000007 00000009 0000000b 0000000d
```
- Right: 32 bytes at 0, perhaps with the lack of offsets marked as assumed, as `read` gives (rule 1).
- Got: the prefix `31584449`, and 16 bytes (3, 5, 11 and 13) at address 1. `bytes()` passes, and there's no leftover.

It happens even where each row's preview agrees with the whole row. This is `od -An -tx2z`:
```
 4449 3158 0001 0002 0003 0004 0005 0006  >IDX1............<
 0007 0008 0009 000a 000b 000c 000d 000e  >................<
 000f 0010                                >....<
```
- Right: one dump of 36 bytes, as `read` gives.
- Got: two dumps. The first has the prefix `4449 3158 0001`, 16 bytes and two mismatches. The second is the last four bytes at address 0, and passes `bytes()` if the order is given.

**3. A gap is closed up without a report.** This is `xxd -l 10` and then `xxd -s 16 -l 16` of one file:
```
00000000: 5468 6520 7175 6963 6b20                 The quick 
00000010: 666f 7820 6a75 6d70 7320 6f76 6572 2074  fox jumps over t
```
- Right: runs at 0 and 0x10 with a gap of six bytes, or at least an assumed base. The first row is plainly short, and SPEC.md says that missing bytes are reported as gaps.
- Got, from both calls: a base that's inferred to be decimal, and no gap. `bytes()` gives "The quick fox jumps over t".

**4. A message from the dump's own source costs the dump, if it starts with a number as wide as the offsets.**
```
[ 3.100001] spi: 0000  70 69 6e 67  |ping|
[ 3.100002] spi: 1500 ms elapsed
[ 3.100003] spi: 0004  20 32        | 2|
```
- Right: "ping 2", with line 2 ignored, as it is for `took 1500 ms`. The line starts with a timestamp, stands between rows that carry straight on, and doesn't have four groups (README.md, "Rulers and messages").
- Got, from `read_all`: line 2 is unread, and `bytes()` fails with `:assumed_base`. `4096 KB free` does the same, and a bare `1500` cuts the dump in two.
- Between the rows `0000000` and `0000020` of `od -tx1` behind that prefix, `1048576 KB` becomes a row. The second real row moves from 0x10 to 0x20, and there's a gap of 17 MB.

**5. An undamaged dump is no dump at all.** This is `od -An -tx4` of 1, 5, … 21:
```
 00000001 00000005 00000009 0000000d
 00000011 00000015
```
- Right: 24 bytes at 0, with whatever was assumed (rule 1).
- Got: `read` fails with `:no_dump`. `read_all` finds none, and has only line 1 as a leftover.

### For the owner
These follow the written rules, or are gaps that README.md or NOTES.md names. I saw each one, and each could hurt a user. Here ⏎ separates lines.

`bytes()` passes on wrong or partial bytes:
- **A labeled row that counts up is dropped as a ruler.** `Key   00 01 02 03 04 05 06 07` ⏎ `08 09 0a 0b 0c 0d 0e 0f` gives only the last eight bytes, and test keys often count up. With `ff` for `07`, the line is unread. A middle row `00 01 02 03 04 05 06 07  payload` is dropped too, in a dump with no offsets.
- **A record with its prefix on the first row alone is two dumps.** `10:00:00 DEBUG payload: 0000: 70 69 6e 67  |ping|` ⏎ `0004: 20 32        | 2|` gives "ping" and " 2". Many loggers print a message of several lines that way.
- **Sources that differ only in numbers trade rows.** `eth0: 0000:` ⏎ `eth1: 0000:` ⏎ `eth0: 0004:`, each with its data, gives eth0's second row to eth1.
- **A bare `hexdump` of three rows that loses the middle one reads as octal.** Offsets `0000000`, `0000020` and `0000026` give 22 of 38 bytes and no gap, once the order is given. README.md doesn't list this.
- **Lines that end in a lone CR** are one line. `read_all` gives only the last row, and takes the others for its prefix.
- **Those under "What a dump can't show"** happen as README.md says. I tried a row lost after a `*`, a changed unprintable byte, a last row cut down to its offset, `33 33 33`, a lost final dot, a counting row that lost its offset, `worker 0001:`, a lowered offset, a mangled prefix and an unindented ruler.

Data goes unreported, or a good dump is refused:
- **`xxd -p` output under a dump with offsets vanishes from `read_all`,** if only a prompt such as `$ xxd -p b` stands between them. It's neither a dump nor a leftover. In the other order, both are found.
- **`10:00:00 key: 00 01 02 03 04 05 06 07`** is taken for a ruler, and so isn't a leftover, even in a log with no dump.
- **A message before a closing offset** is unread, and costs the dump (an open question in NOTES.md).
- **i2cdump's previews** show most unprintable bytes as `?`, so such rows are mismatches.

Cost:
- **`max_bytes` doesn't limit the memory of `read_all`.** A 400 KB log took 500 MB, and half of it took a quarter of that. It had 8,000 sources with two rows of two bytes each, and 8,000 lines of `ok` between the first rows and the second. Each dump lists all those lines.

## 2027-01-08, at 8e1ea90
I looked where the review above didn't, with about 450,000 texts made from known bytes. They were in 29 layouts that I wrote to resemble those of gdb, WinDbg, Wireshark, tcpdump, curl, the kernel and others. I gave them true hints, put them behind 29 prefixes, paired unlike layouts, dumped dumps, added remarks and 26 forms of timestamp, and squeezed, wrapped, joined and cut their rows. I also tried about 150 texts by hand, including real gdb sessions, diffs and listings.

Nothing panicked, and 24 kinds of large input all took linear time. No undamaged dump on its own passed `bytes()` with wrong bytes, with or without true hints.

### Bugs, worst first

**1. A prefix becomes an address, an offset becomes a byte, and `bytes()` accepts them.**
```
[ 3.100001] port 0: 10  66 6f 78 20 6a 75 6d 70  |fox jump|
[ 3.100001] port 0: 18  73 20 6f 76 65 72 20 74  |s over t|
[ 3.100001] port 0: 20  68 65 20 6c 61 7a 79 20  |he lazy |
```
- Right: one dump of 24 bytes at 0x10, as with `port 1:` (NOTES.md, rules 1, 4 and 10). Every row has an offset in step, and a preview that agrees.
- Got, from `read_all`: two dumps that both pass. The second has the prefix `[ 3.100001] port`, and the nine bytes " he lazy " at address 0.
- `conn 0x7f3a10:` does the same, even in a dump of 5,000 rows. So does the offset `2020` before groups of two bytes.

**2. A good row vanishes if its address has three digits and a nearby dump's has more.** This is from gdb:
```
(gdb) x/8xb 0x4000
0x4000:  0x48  0x83  0xec  0x08  0x48  0x8b  0x05  0xad
(gdb) x/2xw 0x318
0x318:  0x62696c2f  0x6c2f3436
```
- Right: `read_all` has two dumps, since 0x318 is below the first offset. `read` has line 4 as unread, since a row that's laid out differently is read or reported (NOTES.md). Both do that with `0x1318`.
- Got, from both calls: only the eight bytes at 0x4000, and `bytes()` passes. `read` ignores line 4, and `read_all` lists it nowhere.
- With `x/8xb 0x318`, `read_all` joins the two into one dump, and refuses it for a gap of 15,584 bytes.

**3. A remark makes a whole row other text, and `bytes()` accepts the rest.** This is `objdump -s` of "12 apples and pears", with a remark added:
```
 2000 31322061 70706c65 7320616e 64207065  12 apples and pe  <-- here
 2010 617273                               ars
```
- Right: 19 bytes at 0x2000 with line 1 as a mismatch, as for "The quick brown fox" (rule 5). The row's offset and data are intact, and the next offset shows where it stops.
- Got, from both calls: "ars" at 0x2010, and `bytes()` passes. `read` ignores line 1, and `read_all` has it as a leftover.

**4. A remark makes a preview into data, which replaces the bytes of a good row.** This is from xxd:
```
00000000: 3230 3237 2020 2020 2020 2020 2020 2020  2027              <-- here
00000010: 746f 7461 6c20 6973 2031 3520 4555 522e  total is 15 EUR.
00000020: 0a                                       .
```
- Right: the 33 bytes as printed, with line 1 as a mismatch (rule 2). The gutter, the next offset and the row below all show where the data stops. README.md's exception is for a preview that's unlike its row, and this one is exact.
- Got, from both calls: rows of 18 bytes. The preview `2027` is stored as `20 27` at 0x10, so the run has " 'tal" for "total", and the undamaged line 2 is a conflict. `bytes()` refuses it.

**5. Timestamped messages take the place of the dump that they interrupt.**
```
00000000: 5468 6520 7175 6963 6b20 6272 6f77 6e20  The quick brown
1799402400 12 ms
1799402402 15 ms
00000010: 666f 78                                  fox
```
- Right: "The quick brown fox", with lines 2 and 3 ignored, as line 2 is on its own (README.md, "Rulers and messages"). Unlike in bug 4 of the first review, there's no prefix, and no number as wide as the offsets.
- Got, from both calls: the byte 0x12 at 0x1799402400, and 0x15 at 0x1799402402. Both real rows are unread, so the runs have none of their bytes. Fifty such messages do that to a dump of six rows.

**6. Some dates in numbers aren't taken for timestamps.**
```
0000: 70 69 6e 67  |ping|
1/8/2027 retrying after 10 seconds
0004: 20 32        | 2|
```
- Right: "ping 2", with line 2 ignored. NOTES.md says that a date in numbers is a timestamp.
- Got, from both calls: line 2 is unread, and `bytes()` refuses the dump. Between rows of `hexdump -C`, so are `01/08/27`, `2027-1-8` and `20270108-100000`, though `01/08/2027` is ignored.

### For the owner
These follow the written rules, or are gaps that README.md or NOTES.md names. I saw each one.

`bytes()` passes on wrong or partial bytes:
- **The two sides of a stream are mixed, if only an indent tells them apart,** as in Wireshark's "Follow Stream". With "ping" at 0, an indented "pong" at 0, and then "QUIT" at 4, `read_all` gives "ping" and "pongQUIT".
- **A whole row can be a prefix, and is then no leftover.** If a line break is lost, as in `0000: 70 69 6e 67  |ping| 0004: 70 6f 6e 67  |pong|`, `read_all` loses "ping". Of `diff -y` of two dumps, it loses the whole left side, and makes a dump of each row on the right.
- **Another source's heading hides a lost row.** `spi: 0004:` ⏎ `net: waiting for:` ⏎ `spi: 000c:`, with rows of four bytes, gives two passing dumps and no gap. Such a heading also cuts an undamaged dump at its `*`, and the second part passes.
- **A dump is cut in two where its prefix changes** from `11:59:59 AM` to `12:00:00 PM`, or from `/*` to ` *` in a comment.
- **Older OpenSSL's last line, `1020 - <SPACES/NULS>`, is ignored,** so the bytes that it stands for are lost unreported. With a leading zero, as in `0020`, it's unread.

Data goes unreported, or text is taken for a dump:
- **Bytes with commas or colons between them** are neither a dump nor a leftover. `xxd -i` and `openssl genpkey -text` print those.
- **A single xxd row with `  <-- here` after its preview** gives `:no_dump`.
- **`ls -l` makes dumps in `read_all`,** where dates such as `May 11  2023` and `May 13  2023` keep in step. `bytes()` refused all that I saw.
