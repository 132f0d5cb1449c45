#!/usr/bin/env python3
"""Has the built demo read logs that would take minutes if any part of it took quadratic time."""
import os
import subprocess
import sys
import tempfile

# The time limit for each log.
SECONDS = 10

DMESG = """\
[    9.999998] eth0 rx: 00000000: 68 65 6c 6c 6f 20 77 6f  hello wo
[    9.999999] eth0 tx: 00000000: 63 61 66 65 20 31 32 33  cafe 123
[   10.000001] usb 1-1: new device number 12
[   10.000002] eth0 rx: 00000008: 72 6c 64                 rld
[   10.000003] eth0 tx: 00000008: 34 0a                    4.
"""


def sources_around(middle, count):
    """Each source has a row above the middle, and one below it."""
    names = ["".join("ghijklnopq"[int(digit)] for digit in str(i)) for i in range(count)]
    top = "".join(f"{name}: 0000: 61 62  ab\n" for name in names)
    return top + middle + "".join(f"{name}: 0002: 63  c\n" for name in names)


def check(demo, title, text, runs):
    """Expects just these runs at address 0, each in so many dumps, within the time limit."""
    report = subprocess.run(
        [demo, "--all"], input=text, text=True, capture_output=True, check=True, timeout=SECONDS
    ).stdout
    found = {run: report.count(f"\nrun at 0x0, {run}\n\n") for run in runs}
    if found != runs or report.count("run at") != sum(runs.values()):
        sys.exit(f"{title}: found {found}")


def main():
    with tempfile.TemporaryDirectory() as folder:
        demo = os.path.join(folder, "demo")
        subprocess.run(["stet", "build", "demo/main.stet", "-o", demo], check=True)
        abc = "3 bytes: abc"
        check(demo, "many dumps", DMESG * 50_000,
              {"11 bytes: hello world": 50_000, "10 bytes: cafe 1234\\n": 50_000})
        check(demo, "many sources", sources_around("\n" * 100_000, 100_000), {abc: 100_000})
        check(demo, "shared text", sources_around(("word " * 50 + "\n") * 3000, 3000), {abc: 3000})
        long_lines = "".join(f"rx {words * 100_000}\n" for words in ["1 abc x ", "6162 ", "a <a "])
        check(demo, "long lines", sources_around(long_lines, 10_000), {abc: 10_000})
        headings = "".join(f"more:\nrx {2 * i:08x}: 61 61  aa\n" for i in range(50_000))
        check(demo, "many headings", headings, {f"100,000 bytes: {'a' * 16}...": 1})
        rows = "0" * 1_000_000 + "".join(f"{2 * i:08x}: 61 61  aa\n" for i in range(50_000))
        check(demo, "a long offset", rows, {f"100,000 bytes: {'a' * 16}...": 1})
        ruler = "      00 01 02 03\n"
        pages = "".join(f"{ruler}{4 * i:08x}: 61 61 61 61\n" for i in range(50_000))
        check(demo, "many rulers", ruler * 100_000 + pages, {f"200,000 bytes: {'a' * 16}...": 1})
        shared = "Offset 0 1 2 3\n10:00:00 tried 10 20 40\n" * 2000
        check(demo, "shared rulers and messages", sources_around(shared, 2000), {abc: 2000})
        counts = "".join(f"rx x {words * 100_000}\n" for words in ["0 1 2 ", "0 1 2 3 x ", "0-"])
        check(demo, "long counts", sources_around(counts, 1000), {abc: 1000})
        keys = " " * 100_000 + "0" * 100_000 + ": 61  a\n" + "up\nkey 00 01 02 03\n" * 100_000
        check(demo, "many keys", keys, {"1 byte: a": 1})
        remarks = "".join(f"rx {words * 100_000}<-- here\n" for words in ["33 ", "20 ", "10 61 a "])
        check(demo, "long remarks", remarks * 2 + sources_around("", 1000), {abc: 1000})


main()
