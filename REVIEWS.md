# Reviews

## 2027-01-08, at 84e41a3
I ran both calls on about 48,000 dumps of known bytes from xxd, hexdump, od and objdump, and on 90,000 printed as `od -An` does. The bytes were text, noise, pieces of programs and tables of numbers. I put the real dumps behind 20 prefixes, in pairs, and among rulers and messages, and tried about 100 texts by hand, some from gdb, readelf and OpenSSL.

100,000 randomly edited logs caused no panic. Adding rulers changed no dump with offsets in a log. Of 26 kinds of hostile input, only one took more than linear time (the last item under "For the owner").

### Bugs, worst first

**1. A short last row is taken for a closing offset, and `bytes()` accepts wrong bytes.** This is `od -An -tx4` of the 32-bit numbers 100, 104, 108, 112 and 116:
```
 00000064 00000068 0000006c 00000070
 00000074
```
- Right: those 20 bytes at 0, or a doubt that names an assumption (NOTES.md, rule 1).
- Got, from both calls with no hints: the 10 bytes `68 00 00 00 6c 00 00 00 70 00` at 0x40. Offsets, a decimal base and the byte order are all marked as inferred, and `bytes()` passes.
- A piece of a real program does the same with `byte_order: :little`. The rows ` 00000000 00004f58 00000000 00000007` and ` 0000000c` give 12 of their 20 bytes.

**2. `read_all` takes a dump's first groups for a prefix, and `bytes()` accepts wrong bytes.** This is `od -An -tx4` of "IDX1" and then 1, 3, … 13, read with `byte_order: :little`:
```
 31584449 00000001 00000003 00000005
 00000007 00000009 0000000b 0000000d
```
- Right: 32 bytes at 0, perhaps with the lack of offsets marked as assumed, as `read` gives (rule 1).
- Got: the prefix `31584449`, and 16 bytes (3, 5, 11 and 13) at address 1. `bytes()` passes, and there's no leftover.

It happens even where each row's preview agrees with the whole row. This is `od -An -tx2z`:
```
 4449 3158 0001 0002 0003 0004 0005 0006  >IDX1............<
 0007 0008 0009 000a 000b 000c 000d 000e  >................<
 000f 0010                                >....<
```
- Right: one dump of 36 bytes, as `read` gives.
- Got: two dumps. The first has the prefix `4449 3158 0001`, 16 bytes and two mismatches. The second is the last four bytes at address 0, and passes `bytes()` if the order is given.

**3. A gap is closed up without a report.** This is `xxd -l 10` and then `xxd -s 16 -l 16` of one file:
```
00000000: 5468 6520 7175 6963 6b20                 The quick 
00000010: 666f 7820 6a75 6d70 7320 6f76 6572 2074  fox jumps over t
```
- Right: runs at 0 and 0x10 with a gap of six bytes, or at least an assumed base. The first row is plainly short, and SPEC.md says that missing bytes are reported as gaps.
- Got, from both calls: a base that's inferred to be decimal, and no gap. `bytes()` gives "The quick fox jumps over t".

**4. A message from the dump's own source costs the dump, if it starts with a number as wide as the offsets.**
```
[ 3.100001] spi: 0000  70 69 6e 67  |ping|
[ 3.100002] spi: 1500 ms elapsed
[ 3.100003] spi: 0004  20 32        | 2|
```
- Right: "ping 2", with line 2 ignored, as it is for `took 1500 ms`. The line starts with a timestamp, stands between rows that carry straight on, and doesn't have four groups (README.md, "Rulers and messages").
- Got, from `read_all`: line 2 is unread, and `bytes()` fails with `:assumed_base`. `4096 KB free` does the same, and a bare `1500` cuts the dump in two.
- Between the rows `0000000` and `0000020` of `od -tx1` behind that prefix, `1048576 KB` becomes a row. The second real row moves from 0x10 to 0x20, and there's a gap of 17 MB.

**5. An undamaged dump is no dump at all.** This is `od -An -tx4` of 1, 5, … 21:
```
 00000001 00000005 00000009 0000000d
 00000011 00000015
```
- Right: 24 bytes at 0, with whatever was assumed (rule 1).
- Got: `read` fails with `:no_dump`. `read_all` finds none, and has only line 1 as a leftover.

### For the owner
These follow the written rules, or are gaps that README.md or NOTES.md names. I saw each one, and each could hurt a user. Here ⏎ separates lines.

`bytes()` passes on wrong or partial bytes:
- **A labeled row that counts up is dropped as a ruler.** `Key   00 01 02 03 04 05 06 07` ⏎ `08 09 0a 0b 0c 0d 0e 0f` gives only the last eight bytes, and test keys often count up. With `ff` for `07`, the line is unread. A middle row `00 01 02 03 04 05 06 07  payload` is dropped too, in a dump with no offsets.
- **A record with its prefix on the first row alone is two dumps.** `10:00:00 DEBUG payload: 0000: 70 69 6e 67  |ping|` ⏎ `0004: 20 32        | 2|` gives "ping" and " 2". Many loggers print a message of several lines that way.
- **Sources that differ only in numbers trade rows.** `eth0: 0000:` ⏎ `eth1: 0000:` ⏎ `eth0: 0004:`, each with its data, gives eth0's second row to eth1.
- **A bare `hexdump` of three rows that loses the middle one reads as octal.** Offsets `0000000`, `0000020` and `0000026` give 22 of 38 bytes and no gap, once the order is given. README.md doesn't list this.
- **Lines that end in a lone CR** are one line. `read_all` gives only the last row, and takes the others for its prefix.
- **Those under "What a dump can't show"** happen as README.md says. I tried a row lost after a `*`, a changed unprintable byte, a last row cut down to its offset, `33 33 33`, a lost final dot, a counting row that lost its offset, `worker 0001:`, a lowered offset, a mangled prefix and an unindented ruler.

Data goes unreported, or a good dump is refused:
- **`xxd -p` output under a dump with offsets vanishes from `read_all`,** if only a prompt such as `$ xxd -p b` stands between them. It's neither a dump nor a leftover. In the other order, both are found.
- **`10:00:00 key: 00 01 02 03 04 05 06 07`** is taken for a ruler, and so isn't a leftover, even in a log with no dump.
- **A message before a closing offset** is unread, and costs the dump (an open question in NOTES.md).
- **i2cdump's previews** show most unprintable bytes as `?`, so such rows are mismatches.

Cost:
- **`max_bytes` doesn't limit the memory of `read_all`.** A 400 KB log took 500 MB, and half of it took a quarter of that. It had 8,000 sources with two rows of two bytes each, and 8,000 lines of `ok` between the first rows and the second. Each dump lists all those lines.
