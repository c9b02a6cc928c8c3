#!/usr/bin/env python3
"""Packs an hour with $PROGRAM, with and without --send-twice, and loses one frame in twenty."""
import random
from itertools import groupby
from pathlib import Path

from helpers import frames_in, rows_printed, run, second_of, stamp, write_tables

SECONDS = 3600
FRAME_BYTES = 200
rng = random.Random(1)


def sky(second):
    # Now and then it's the largest possible instant, whose copies fit under neither limit below.
    satellites, signals = (64, 32) if second % 600 == 300 else (rng.randrange(10, 24), 4)
    return [(a, b) for a in rng.sample(range(1, 65), satellites) for b in range(1, signals + 1)]


rows = [f"{stamp(at)},17,{a},{b},{rng.getrandbits(24)},0,45" for at in range(SECONDS) for a, b in sky(at)]
write_tables(rows)

for max_frames in [8, 255]:
    options = f"in.csv -s stations.csv --frame-bytes {FRAME_BYTES} --max-frames {max_frames}"
    run(f"pack {options} -o once.bin", 0)
    run(f"pack {options} -o twice.bin --send-twice", 0)

    expected, parts = [], []
    for second, frames in groupby(frames_in("once.bin", FRAME_BYTES), second_of):
        frames = list(frames)
        if second is not None:
            frames = (frames * 2)[:max_frames]
            parts.append(frames)
        expected += frames
    assert Path("twice.bin").read_bytes() == b"".join(expected) and len(parts) == SECONDS

    # Only the wider radio carries the largest instants whole.
    planned_once = rows_printed(f"plan {options}", 0 if max_frames == 255 else 1)
    assert rows_printed(f"plan {options} --send-twice", 1) == [
        [*row[:2], str(len(frames)), *row[3:]] for row, frames in zip(planned_once, parts)
    ]
    for command in ["decode", "instants", "gaps"]:
        assert run(f"{command} twice.bin", 0) == run(f"{command} once.bin", 0)

    # An instant is lost only if some frame of it is lost every time that it's sent.
    heard = expected[:1] + [frame for frame in expected[1:] if rng.randrange(20) > 0]
    Path("heard.bin").write_bytes(b"".join(heard))
    arrived = set(heard)
    released = [row[0] for row in rows_printed("instants heard.bin", 1) if row[4] == "released"]
    assert released == [stamp(second) for second, frames in enumerate(parts) if arrived.issuperset(frames)]
