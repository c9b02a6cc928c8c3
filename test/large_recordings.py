#!/usr/bin/env python3
"""Checks that $PROGRAM's time keeps in step with a recording's size.

Each run takes about a second, and would take minutes if its work grew with the square of the size.
"""
import os
import subprocess
import zlib

COUNT = 300_000
LIMIT_SECONDS = 20
ONE_READING = bytes.fromhex("8000000000000000 80000000 80") + bytes(11)


def big_endian(number, size):
    return number.to_bytes(size, "big")


def frame(kind, time, rest):
    message = bytes([kind, 0, 17]) + big_endian(time, 6) + rest
    checked = b"\xb7" + big_endian(len(message), 2) + message
    return checked + big_endian(zlib.crc32(checked), 4)


def announcement(time, position=0):
    return frame(1, time, big_endian(position, 15))


def first_part(time, position=0, frame_count=1, tag=zlib.crc32(ONE_READING)):
    fingerprint = zlib.crc32(big_endian(position, 15))
    header = big_endian(fingerprint, 4) + big_endian(tag, 4) + bytes([frame_count, 0])
    return frame(2, time, header + ONE_READING)


def rows(arguments, recording):
    command = [os.environ["PROGRAM"], *arguments.split(), "-"]
    done = subprocess.run(command, input=recording, capture_output=True, timeout=LIMIT_SECONDS)
    return done.returncode, done.stdout.splitlines()[1:]


# Each set is released 1 ms before it goes stale, so there are many gaps, each with many causes.
late = announcement(0) + b"".join(announcement(2 * i + COUNT) + first_part(2 * i) for i in range(COUNT))
exit_code, gaps = rows(f"gaps --max-age {COUNT + 1}ms", late)
assert exit_code == 1
assert [int(row.split(b",")[-1]) for row in gaps] == [min(COUNT // 2, COUNT - i) for i in range(COUNT)]
