#!/usr/bin/env python3
"""Charts a line several times longer than a real one, and checks the rules on the picture itself."""
import os
import random
import re
import subprocess
from xml.etree import ElementTree

OPERATIONS, STATIONS = 500, 125
SVG = "{http://www.w3.org/2000/svg}"

rng = random.Random(1)
seconds = [rng.randint(10, 400) / 10 for _ in range(OPERATIONS)]
machine = [rng.choice(["lockstitch", "lockstitch", "overlock", ""]) for _ in range(OPERATIONS)]
after = [rng.sample(range(max(0, i - 12), i), min(i, rng.randint(0, 2))) for i in range(OPERATIONS)]
station = [i * STATIONS // OPERATIONS for i in range(OPERATIONS)]

with open("ops.csv", "w") as file:
    print("id,operation,seconds,machine,after,station", file=file)
    for i in rng.sample(range(OPERATIONS), OPERATIONS):
        earlier = " ".join(map(str, after[i]))
        print(f"{i},Sew <part> {i},{seconds[i]},{machine[i]},{earlier},{station[i] + 1}", file=file)


def chart(*options):
    """Checks both panels. Returns the proposed line's places."""
    order = "--quantity 3456 --start 2027-01-11 --ship 2027-01-23"  # The pace is 100 s.
    run = subprocess.run([os.environ["PROGRAM"], "ops.csv", *order.split(), *options], capture_output=True)
    assert run.returncode == 0, run.stderr
    picture = ElementTree.fromstring(run.stdout)

    blocks = [rect for rect in picture.iter(SVG + "rect") if rect.get("class")]
    lefts = sorted({float(block.get("x")) for block in blocks})
    assert len(blocks) == 2 * OPERATIONS and len(lefts) == STATIONS
    _legend, *pace_lines = [line for line in picture.iter(SVG + "line") if line.get("stroke-dasharray")]

    present = check_panel(blocks[:OPERATIONS], pace_lines[0], lefts)
    proposed = check_panel(blocks[OPERATIONS:], pace_lines[1], lefts)
    assert present == station
    assert tallest(proposed) < 1.1 * sum(seconds) / STATIONS < tallest(present)
    moves = sum(before != now for before, now in zip(present, proposed))
    assert moves == sum(block.get("class") == "arrived" for block in blocks)
    assert moves == run.stderr.count(b"\nMove ")
    return proposed


def check_panel(panel, pace_line, lefts):
    """Returns the station at which each operation is drawn."""
    drawn = {int(re.search(r"#(\d+)", block[0].text)[1]): block for block in panel}
    assert sorted(drawn) == list(range(OPERATIONS))
    axis = max(float(block.get("y")) + float(block.get("height")) for block in panel)
    pixels_a_second = (axis - float(pace_line.get("y1"))) / 100
    place = {i: (lefts.index(float(b.get("x"))), -float(b.get("y"))) for i, b in drawn.items()}
    owned = set(zip(station, machine))
    for i, block in drawn.items():
        assert abs(float(block.get("height")) - seconds[i] * pixels_a_second) < 0.1
        assert all(place[earlier] < place[i] for earlier in after[i])
        assert not machine[i] or (place[i][0], machine[i]) in owned
    return [place[i][0] for i in range(OPERATIONS)]


def tallest(places):
    return max(sum(s for s, at in zip(seconds, places) if at == one) for one in range(STATIONS))


chart()

# A pace of 76.8 s is below the average stack, so it needs more workers. Do as the advice says.
order = "--quantity 4500 --start 2027-01-11 --ship 2027-01-23 --extra-workers 10"
run = subprocess.run([os.environ["PROGRAM"], "ops.csv", *order.split()], capture_output=True, text=True)
assert run.returncode == 0 and "Proposed line: On time." in run.stderr, run.stderr
places, workers = station.copy(), [1] * STATIONS
for i, to in re.findall(r"Move .*\(#(\d+),.* to station (\d+)", run.stderr):
    places[int(i)] = int(to) - 1
for added, to in re.findall(r"Add (\d+) workers? to station (\d+)", run.stderr):
    workers[int(to) - 1] += int(added)
assert STATIONS < sum(workers) <= STATIONS + 10
for one, count in enumerate(workers):
    tenths = sum(round(10 * s) for s, at in zip(seconds, places) if at == one)
    assert tenths <= 768 * count and (count == 1 or tenths > 768 * (count - 1))

# Keep some operations where they are, and send some later handwork five stations on.
wanted = {i: station[i] for i in range(0, 250, 10)}
wanted |= {i: station[i] + 5 for i in range(255, 450, 20) if not machine[i]}
proposed = chart(*(f"--place={i}={at + 1}" for i, at in wanted.items()))
assert all(proposed[i] == at for i, at in wanted.items())
assert any(station[i] != at for i, at in wanted.items())
