// Undamaged dumps, as various tools print them. Most end in a preview that looks like data.
import codec
import hexdump { read }
import ./helpers { both_calls, is_only }

const message = "Hello, world!\n\u{0}\u{1}ab cd 12"

test "reads the layout of xxd" {
  dump = read("""
    00000000: 4865 6c6c 6f2c 2077 6f72 6c64 210a 0001  Hello, world!...
    00000010: 6162 2063 6420 3132                      ab cd 12
    """)

  expect is_only(dump, 0, message)
  expect dump.layout.group_size == 2 and dump.layout.row_size == 16
}

test "reads the layout of hexdump -C" {
  dump = read("""
    00000000  48 65 6c 6c 6f 2c 20 77  6f 72 6c 64 21 0a 00 01  |Hello, world!...|
    00000010  61 62 20 63 64 20 31 32                           |ab cd 12|
    00000018
    """)

  expect is_only(dump, 0, message)
}

test "reads the layout of readelf, with one space before the preview" {
  dump = read("""
    Hex dump of section '.rodata':
      0x00000318 48656c6c 6f2c2077 6f726c64 210a0001 Hello, world!...
      0x00000328 61622063 64203132                   ab cd 12
    """)

  expect is_only(dump, 0x318, message)
}

test "reads the layout of OpenSSL, with dashes" {
  dump = read("""
    0000 - 48 65 6c 6c 6f 2c 20 77-6f 72 6c 64 21 0a 00 01   Hello, world!...
    0010 - 61 62 20 63 64 20 31 32-                          ab cd 12
    """)

  expect is_only(dump, 0, message)
}

test "reads the layout of tcpdump, with dots for spaces" {
  dump = read("""
    12:00:01.000000 IP 10.0.0.1.53 > 10.0.0.2.4000: UDP, length 24
    \t0x0000:  4865 6c6c 6f2c 2077 6f72 6c64 210a 0001  Hello,.world!...
    \t0x0010:  6162 2063 6420 3132                      ab.cd.12
    """)

  expect is_only(dump, 0, message)
}

test "reads the layout of Wireshark, with a space in the preview" {
  dump = read("""
    00000000  48 65 6C 6C 6F 2C 20 77  6F 72 6C 64 21 0A 00 01   Hello, w orld!...
    00000010  61 62 20 63 64 20 31 32                            ab cd 12
    """)

  expect is_only(dump, 0, message)
}

test "reads the layout of Netty, in a box" {
  dump = read("""
             +-------------------------------------------------+
             |  0  1  2  3  4  5  6  7  8  9  a  b  c  d  e  f |
    +--------+-------------------------------------------------+----------------+
    |00000000| 48 65 6c 6c 6f 2c 20 77 6f 72 6c 64 21 0a 00 01 |Hello, world!...|
    |00000010| 61 62 20 63 64 20 31 32                         |ab cd 12        |
    +--------+-------------------------------------------------+----------------+
    """)

  expect is_only(dump, 0, message)
}

test "reads the layout of gdb, with symbols and no preview" {
  dump = read("""
    0xffffffff81000008 <greeting+8>:\t0x48\t0x65\t0x6c\t0x6c
    0xffffffff8100000c <greeting+12>:\t0x6f
    """)

  expect is_only(dump, 0xffff_ffff_8100_0008, "Hello")
}

test "reads the layout of gdb, with demangled C++ symbols" {
  dump = read("""
    0x4050 <Box<int>::data>:\t0x48\t0x65\t0x6c\t0x6c\t0x6f\t0x2c\t0x20\t0x77
    0x4058 <Box<int>::data+8>:\t0x6f\t0x72\t0x6c\t0x64\t0x21\t0x20\t0x61\t0x62
    """)

  expect is_only(dump, 0x4050, "Hello, world! ab")
}

test "reads the layout of WinDbg, with a backtick in each address" {
  text = """
    00007ff6`00001000  4d 5a 90 00 03 00 00 00-04 00 00 00 ff ff 00 00  MZ..............
    00007ff6`00001010  b8 00 00 00                                      ....
    """

  bytes = codec.from_hex("4d5a90000300000004000000ffff0000b8000000") else panic("not hex")
  for dump in both_calls(text) {
    expect is_only(dump, 0x7ff6_0000_1000, bytes) and dump.bytes() == bytes
  }
}

test "reads a dump that starts partway along a row" {
  dump = read("""
    1000        61 62    ab
    1004  63 64 65 66  cdef
    """)

  expect is_only(dump, 0x1002, "abcdef")
}

test "reads a dump in a quoted e-mail, with its spaces squeezed" {
  dump = read("Ann wrote:\r\n> 00: 61 62 63 64 abcd\r\n> 04: 65 66 ef\r\n\r\nAny ideas?\r\n")
  expect is_only(dump, 0, "abcdef")
  expect dump.ignored_lines == [1, 5]
}

expect read(each("", "\n", "It crashed on 12 files.", "0000000")) fails :no_dump
