#!/usr/bin/env python3
"""Packs an hour of measurements with $PROGRAM, and decodes them after a bad radio link.

The frames are also read here, by a decoder that shares no code with the program.
"""
import random
import zlib
from collections import defaultdict
from itertools import groupby
from pathlib import Path

from helpers import frames_in, number, rows_printed, run, second_of, stamp, write_tables

SECONDS = 3600
FRAME_BYTES = 200
POSITION = "3922604.5521,-298873.0164,5003637.2310"
rng = random.Random(1)


def row(second, satellite, signal, range_mm, phase, strength):
    values = f"{range_mm / 1000:.3f},{phase / 1000:.3f},{strength}"
    return f"{stamp(second)},17,{satellite},{signal},{values}"


def measure(second):
    if second % 600 == 0:  # The largest possible instant.
        cells = [(satellite, signal) for satellite in range(1, 65) for signal in range(1, 33)]
    else:
        satellites, signals = rng.sample(range(1, 65), 20), rng.sample(range(1, 33), 4)
        cells = sorted(rng.sample([(a, b) for a in satellites for b in signals], 55))
    return [
        row(second, *cell, rng.getrandbits(40), rng.getrandbits(40) - 2**39, rng.getrandbits(8))
        for cell in cells
    ]


def marked(candidates, mask):
    return [each for at, each in enumerate(candidates) if mask[at // 8] & (0x80 >> at % 8)]


def rows_in(second, grid):
    satellites, signals = marked(range(1, 65), grid), marked(range(1, 33), grid[8:])
    candidates = [(satellite, signal) for satellite in satellites for signal in signals]
    rest = grid[12 + (len(candidates) + 7) // 8 :]
    for cell in marked(candidates, grid[12:]):
        yield row(second, *cell, number(rest[:5]), number(rest[5:10]) - 2**39, rest[10])
        rest = rest[11:]
    assert not rest


measured = [measure(second) for second in range(SECONDS)]
shuffled = [each for rows in measured for each in rows]
rng.shuffle(shuffled)
write_tables(shuffled, POSITION)
run(f"pack in.csv -s stations.csv -o sent.bin --frame-bytes {FRAME_BYTES} --max-frames 255", 0)

announcement, *frames = frames_in("sent.bin", FRAME_BYTES)
parts = defaultdict(list)
for frame in frames:
    if second_of(frame) is not None:
        parts[second_of(frame)].append(frame)

# Each part's header is as FORMAT.md says.
fingerprint = zlib.crc32(announcement[12:27])
for sent in parts.values():
    tag = zlib.crc32(b"".join(frame[22:-4] for frame in sent))
    for index, frame in enumerate(sent):
        header = number(frame[4:6]), number(frame[12:16]), number(frame[16:20]), frame[20], frame[21]
        assert header == (17, fingerprint, tag, len(sent), index)

# The link loses, damages and repeats frames, and shuffles those of each instant.
heard, spoiled = [announcement], set()
for second in range(SECONDS):
    assert [each for frame in parts[second] for each in rows_in(second, frame[22:-4])] == measured[second]
    arrivals = []
    for frame in parts[second]:
        fate = rng.choices(["lost", "damaged", "repeated", "heard"], [2, 2, 5, 91])[0]
        if fate in ("lost", "damaged") and second % 1200 != 0:
            spoiled.add(second)
            if fate == "damaged":
                damaged = bytearray(frame)
                damaged[rng.randrange(len(frame))] ^= rng.randrange(1, 256)
                arrivals.append(damaged)
        else:
            arrivals += [frame] * (2 if fate == "repeated" else 1)
    rng.shuffle(arrivals)
    heard += arrivals
Path("heard.bin").write_bytes(b"".join(heard))

whole = [second for second in range(SECONDS) if second not in spoiled]
decoded = [",".join(cells) for cells in rows_printed("decode heard.bin", 1)]
assert decoded == [f"{each},{POSITION}" for second in whole for each in measured[second]]

released = [cells[0] for cells in rows_printed("instants heard.bin", 1) if cells[4] == "released"]
assert released == [stamp(second) for second in whole]

# A set lasts for two seconds, so it takes two spoiled instants in a row to leave a gap.
expected = []
for is_gap, seconds in groupby(range(SECONDS), lambda second: {second - 1, second} <= spoiled):
    if is_gap:
        seconds = list(seconds)
        expected.append([stamp(seconds[0]), stamp(seconds[-1] + 1), f"{len(seconds)}.000"])
found = rows_printed(f"gaps heard.bin --to {stamp(SECONDS)}", 1)
assert [cells[:3] for cells in found] == expected
