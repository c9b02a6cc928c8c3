#!/usr/bin/env python3
"""Packs an hour for narrow radios with $PROGRAM, and checks its plan against what's decoded."""
import os
import random
import subprocess
from collections import defaultdict
from pathlib import Path

SECONDS = 3600
HOLD = 30
rng = random.Random(1)


def run(arguments, exit_code):
    command = [os.environ["PROGRAM"], *arguments.split()]
    done = subprocess.run(command, capture_output=True, text=True, timeout=20)
    assert done.returncode == exit_code, done.stderr
    return [line.split(",") for line in done.stdout.splitlines()[1:]]


def stamp(second):
    return f"1970-01-01T00:{second // 60:02}:{second % 60:02}.000Z"


def sky(second):
    # Now and then it's the largest possible instant. Signal 1 is always the best.
    satellites, signals = (64, 32) if second % 600 == 300 else (rng.choices([15, 27], [49, 1])[0], 4)
    return {(a, b) for a in rng.sample(range(1, 65), satellites) for b in range(1, signals + 1)}


measured = [sky(second) for second in range(SECONDS)]
rows = [f"{stamp(at)},17,{a},{b},0,0,{rng.randrange(256)}" for at in range(SECONDS) for a, b in measured[at]]
Path("stations.csv").write_text("station,x,y,z\n17,1,2,6356752\n")
Path("in.csv").write_text("time,station,satellite,signal,range,phase,strength\n" + "\n".join(rows))

for frame_bytes, room in [(128, 32), (255, 76)]:
    options = f"in.csv -s stations.csv --frame-bytes {frame_bytes} --max-frames 4 --min-satellites 5 --hold {HOLD}s"
    plan = run(f"plan {options}", 1)
    run(f"pack {options} -o sent.bin", 0)
    assert [row[:3] for row in plan] == [row[:3] for row in run("instants sent.bin", 0)]
    assert len(plan) == SECONDS and any(row[5] for row in plan)

    decoded = defaultdict(set)
    for time, _, satellite, signal, *_ in run("decode sent.bin", 0):
        decoded[time].add((int(satellite), int(signal)))

    free_from = defaultdict(int)
    for second, row in enumerate(plan):
        crowded_out, held, satellites = [set(map(int, cell.split())) for cell in row[4:]]
        cells, sent = measured[second], decoded[stamp(second)]
        assert sent == {(a, b) for a, b in cells if a not in satellites and b not in crowded_out | held}
        assert len(satellites) == max(sum(signal == 1 for _, signal in cells) - room, 0)
        assert all(second >= free_from[signal] for _, signal in sent)
        free_from.update((signal, second + HOLD) for signal in crowded_out)
