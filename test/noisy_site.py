#!/usr/bin/env python3
"""Packs an hour with $PROGRAM, with and without --send-twice, and loses one frame in twenty."""
import os
import random
import subprocess
from itertools import groupby
from pathlib import Path

SECONDS = 3600
rng = random.Random(1)


def run(arguments):
    done = subprocess.run([os.environ["PROGRAM"], *arguments.split()], capture_output=True, text=True, timeout=20)
    assert done.returncode in (0, 1), done.stderr
    return done.returncode, done.stdout, done.stderr


def cells(arguments):
    return [line.split(",") for line in run(arguments)[1].splitlines()[1:]]


def stamp(second):
    return f"1970-01-01T00:{second // 60:02}:{second % 60:02}.000Z"


def frames_in(name):
    broadcast, at = Path(name).read_bytes(), 0
    while at < len(broadcast):
        size = 7 + int.from_bytes(broadcast[at + 1 : at + 3], "big")
        yield broadcast[at : at + size]
        at += size


def second_of(frame):
    """It's None for an announcement."""
    return int.from_bytes(frame[6:12], "big") // 1000 if frame[3] == 2 else None


def sky(second):
    # Now and then it's the largest possible instant, whose copies fit under neither limit below.
    satellites, signals = (64, 32) if second % 600 == 300 else (rng.randrange(10, 24), 4)
    return [(a, b) for a in rng.sample(range(1, 65), satellites) for b in range(1, signals + 1)]


rows = [f"{stamp(at)},17,{a},{b},{rng.getrandbits(24)},0,45" for at in range(SECONDS) for a, b in sky(at)]
Path("stations.csv").write_text("station,x,y,z\n17,1,2,6356752\n")
Path("in.csv").write_text("time,station,satellite,signal,range,phase,strength\n" + "\n".join(rows))

for max_frames in [8, 255]:
    options = f"in.csv -s stations.csv --frame-bytes 200 --max-frames {max_frames}"
    run(f"pack {options} -o once.bin")
    run(f"pack {options} -o twice.bin --send-twice")

    expected, parts = [], []
    for second, frames in groupby(frames_in("once.bin"), second_of):
        frames = list(frames)
        if second is not None:
            frames = (frames * 2)[:max_frames]
            parts.append(frames)
        expected += frames
    assert Path("twice.bin").read_bytes() == b"".join(expected) and len(parts) == SECONDS

    assert cells(f"plan {options} --send-twice") == [
        [*row[:2], str(len(frames)), *row[3:]] for row, frames in zip(cells(f"plan {options}"), parts)
    ]
    for command in ["decode", "instants", "gaps"]:
        assert run(f"{command} twice.bin") == run(f"{command} once.bin")

    # An instant is lost only if some frame of it is lost every time that it's sent.
    heard = expected[:1] + [frame for frame in expected[1:] if rng.randrange(20) > 0]
    Path("heard.bin").write_bytes(b"".join(heard))
    arrived = set(heard)
    released = [row[0] for row in cells("instants heard.bin") if row[4] == "released"]
    assert released == [stamp(second) for second, frames in enumerate(parts) if arrived.issuperset(frames)]
