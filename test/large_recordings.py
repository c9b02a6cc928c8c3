#!/usr/bin/env python3
"""Checks that $PROGRAM's time keeps in step with a recording's size.

Each run takes about a second, and would take minutes if its work grew with the square of the size.
"""
import os
import subprocess
import zlib

COUNT = 300_000
LIMIT_SECONDS = 20
ONE_READING = bytes.fromhex("8000000000000000 80000000 80") + bytes(11)


def big_endian(number, size):
    return number.to_bytes(size, "big")


def frame(kind, time, rest):
    message = bytes([kind, 0, 17]) + big_endian(time, 6) + rest
    checked = b"\xb7" + big_endian(len(message), 2) + message
    return checked + big_endian(zlib.crc32(checked), 4)


def announcement(time, position=0):
    return frame(1, time, big_endian(position, 15))


def first_part(time, position=0, frame_count=1, tag=zlib.crc32(ONE_READING)):
    fingerprint = zlib.crc32(big_endian(position, 15))
    header = big_endian(fingerprint, 4) + big_endian(tag, 4) + bytes([frame_count, 0])
    return frame(2, time, header + ONE_READING)


def rows(arguments, recording):
    command = [os.environ["PROGRAM"], *arguments.split(), "-"]
    done = subprocess.run(command, input=recording, capture_output=True, timeout=LIMIT_SECONDS)
    return done.returncode, done.stdout.splitlines()[1:]


# Each set is released 1 ms before it goes stale, so there are many gaps, each with many causes.
late = announcement(0) + b"".join(announcement(2 * i + COUNT) + first_part(2 * i) for i in range(COUNT))
exit_code, gaps = rows(f"gaps --max-age {COUNT + 1}ms", late)
assert exit_code == 1
assert [int(row.split(b",")[-1]) for row in gaps] == [min(COUNT // 2, COUNT - i) for i in range(COUNT)]

# Whatever else a recording can pile up, with each command's exit code and count of rows.
for name, frames_at, expected in [
    ("bases", lambda i: announcement(i, i) + first_part(i, i), [(0, COUNT), (0, COUNT), (0, 0)]),
    ("bases at once", lambda i: announcement(0, i) + first_part(0, i), [(1, COUNT), (1, COUNT), (1, 0)]),
    ("unannounced bases", lambda i: first_part(i, i), [(1, 0), (1, COUNT), (1, 1)]),
    ("instants with no position", first_part, [(1, 0), (1, COUNT), (1, 1)]),
    ("incomplete instants", lambda i: first_part(i, frame_count=255), [(1, 0), (1, COUNT), (1, 1)]),
    ("packings", lambda i: first_part(0, frame_count=2, tag=i), [(1, 0), (1, 1), (1, 1)]),
    ("damage", lambda i: announcement(i) + b"\xb7\x03\xf9" + first_part(i), [(1, COUNT), (1, COUNT), (0, 0)]),
    ("gaps", lambda i: announcement(0) + first_part(3000 * i), [(0, COUNT), (0, COUNT), (1, COUNT - 1)]),
    ("stale instants", lambda i: announcement(0) + first_part(COUNT - i), [(0, COUNT), (0, COUNT), (1, 1)]),
]:
    recording = b"".join(map(frames_at, range(COUNT)))
    runs = [rows(command, recording) for command in ["decode", "instants", "gaps"]]
    assert [(exit_code, len(printed)) for exit_code, printed in runs] == expected, name

# Many gaps that share their other causes.
for withheld, causes in [({"frame_count": 2}, [COUNT, 0]), ({}, [0, COUNT])]:
    pile = b"".join(first_part(COUNT, position=i + 1, **withheld) for i in range(COUNT))
    exit_code, gaps = rows(f"gaps --max-age {COUNT + 1}ms", late + pile)
    assert exit_code == 1 and [int(cell) for cell in gaps[1].split(b",")[3:5]] == causes
