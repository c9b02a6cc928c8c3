#!/usr/bin/env python3
"""Packs an hour for narrow radios with $PROGRAM, and checks its plan against what's decoded."""
import random
from collections import defaultdict

from helpers import rows_printed, run, stamp, write_tables

SECONDS = 3600
HOLD = 30
rng = random.Random(1)


def sky(second):
    # Now and then it's the largest possible instant. Signal 1 is always the best.
    satellites, signals = (64, 32) if second % 600 == 300 else (rng.choices([15, 27], [49, 1])[0], 4)
    return {(a, b) for a in rng.sample(range(1, 65), satellites) for b in range(1, signals + 1)}


measured = [sky(second) for second in range(SECONDS)]
rows = [f"{stamp(at)},17,{a},{b},0,0,{rng.randrange(256)}" for at in range(SECONDS) for a, b in measured[at]]
write_tables(rows)

for frame_bytes, room in [(128, 32), (255, 76)]:
    options = f"in.csv -s stations.csv --frame-bytes {frame_bytes} --max-frames 4 --min-satellites 5 --hold {HOLD}s"
    plan = rows_printed(f"plan {options}", 1)
    run(f"pack {options} -o sent.bin", 0)
    assert [row[:3] for row in plan] == [row[:3] for row in rows_printed("instants sent.bin", 0)]
    assert len(plan) == SECONDS and any(row[5] for row in plan)

    decoded = defaultdict(set)
    for time, _, satellite, signal, *_ in rows_printed("decode sent.bin", 0):
        decoded[time].add((int(satellite), int(signal)))

    free_from = defaultdict(int)
    for second, row in enumerate(plan):
        crowded_out, held, satellites = [set(map(int, cell.split())) for cell in row[4:]]
        cells, sent = measured[second], decoded[stamp(second)]
        assert sent == {(a, b) for a, b in cells if a not in satellites and b not in crowded_out | held}
        assert len(satellites) == max(sum(signal == 1 for _, signal in cells) - room, 0)
        assert all(second >= free_from[signal] for _, signal in sent)
        free_from.update((signal, second + HOLD) for signal in crowded_out)
