#!/usr/bin/env python3
"""Dumps files with the tools on this machine, and reads each dump back with the built demo."""
import os
import random
import shutil
import subprocess
import sys
import tempfile

COMMANDS = [
    "xxd", "xxd -a", "xxd -u -g1", "xxd -g0", "xxd -g3", "xxd -c 7", "xxd -c 64", "xxd -d",
    "xxd -e", "xxd -e -g2", "xxd -e -g8", "xxd -o 4099",
    "hexdump -C", "hexdump -Cv", "od -tx1", "od -tx1z", "od -Ad -tx1", "od -Ax -tx2z", "od -tx4z",
    "od -tx8z --endian=big", "od -An -v -tx1", "od -An -v -tx1z", "od -An -v -tx2z",
    "od -An -v -tx4z", "od -An -v -tx8z --endian=big", "objdump -s -b binary",
]


def sample(rng):
    """Starts with enough text to settle the layout, and goes on with what troubles a reader."""
    parts = [b"The quick brown fox jumps over the lazy dog. " * 3]
    for _ in range(rng.randrange(6)):
        size = rng.randrange(1, 70)
        parts.append(rng.choice([
            rng.randbytes(size), bytes(size), b" " * size, b"3" * size,
            rng.randbytes(size).hex(" ", rng.choice([1, 2, 4])).encode(),
        ]))
    return b"".join(parts)


def check(demo, path, command, data, squeeze=False, quote=False):
    with open(path, "wb") as file:
        file.write(data)
    dump = subprocess.run(command.split() + [path], check=True, capture_output=True).stdout
    if squeeze:
        dump = b"\n".join(b" ".join(line.split()) for line in dump.splitlines())
    if quote:
        quoted = b"".join(b"> " + line + b"\n" for line in dump.splitlines())
        dump = b"Ann wrote:\n> ```\n" + quoted + b"> ```\n\nThanks,\nEd\n"
    result = subprocess.run([demo, "--bytes"], input=dump, capture_output=True)
    if result.returncode != 0 or result.stdout != data:
        sys.exit(f"{command} wasn't read back: {result.stderr.decode()}\n{dump[-2000:].decode()}")


def main():
    commands = [command for command in COMMANDS if shutil.which(command.split()[0])]
    rng = random.Random(1)
    with tempfile.TemporaryDirectory() as folder:
        demo, path = os.path.join(folder, "demo"), os.path.join(folder, "data")
        subprocess.run(["stet", "build", "demo/main.stet", "-o", demo], check=True)
        for command in commands:
            for attempt in range(20):
                check(demo, path, command, sample(rng), squeeze=attempt % 2 == 1, quote=attempt >= 10)
        check(demo, path, "od -tx1z", rng.randbytes(4 << 20) + bytes(64 << 20) + b"end")


main()
