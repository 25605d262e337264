#!/usr/bin/env python3
# Runs the built program, $PROGRAM, on the largest grid and on a large design, and reads its views
# with a real XML parser.
import json
import math
import os
import subprocess
from xml.etree import ElementTree

SVG = "{http://www.w3.org/2000/svg}"


def check(design, *options):
    """Returns the exit code and the worst margin."""
    with open("design.json", "w") as file:
        json.dump(design, file)
    done = subprocess.run([os.environ["PROGRAM"], "design.json", *options], capture_output=True)
    assert done.stderr == b"", done.stderr
    [line] = [line for line in done.stdout.split(b"\n") if line.startswith(b"Worst margin")]
    return done.returncode, float(line.split()[2])


def circle(radius, count, z):
    angles = [math.tau * index / count for index in range(count)]
    return [[radius * math.cos(angle), radius * math.sin(angle), z] for angle in angles]


def plug(half_angle, edge, tips):
    return {
        "half_angle": half_angle,
        "faces": [{"name": "wall", "z": 5}],
        "shield": {"face": "wall", "edge": edge},
        "contacts": [{"name": name, "face": "wall", "tip": tip} for name, tip in tips],
    }


# The tip is 5 mm from the shield, so it can lead by 5 sin 30.
lone = plug(30, [[0, 0, 0]], [("A", [3, 4, 0])])
assert check(lone, "--rings", "1000", "--steps", "3600") == (1, -2.5)

# This spacing fits 999 times, so the ring at the edge is the thousandth.
assert check(lone, "--spacing", "0.03002", "--steps", "3600") == (1, -2.5)

# A tip that's on the shield's edge ties along a whole valley, which is the slowest kind to search.
assert check(plug(89, [[-1e6, 3e5, 0], [1e6, -3e5, 0]], [("A", [0, 0, 0])])) == (0, 0.0)

# 500 tips are set 1 mm back in a round shield, so straight in is their worst tilt.
names = [f"</text><script>'\"&\x01{index}" for index in range(500)]
assert check(plug(10, circle(20, 360, 0), zip(names, circle(15, 500, -1)))) == (0, 1.0)



def read_view(view, names):
    elements = list(ElementTree.parse(f"views/{view}.svg").iter())
    tags = {element.tag.removeprefix(SVG) for element in elements}
    assert tags == {"svg", "rect", "text", "polyline", "circle", "g"}, tags
    texts = {element.text for element in elements}
    assert all(name.replace("\x01", "\ufffd") in texts for name in names)
    return sum(element.get("class") == "touch" for element in elements)


assert read_view("side", names) == read_view("end", names) == 360 + 500


def staged(design, stages, setback):
    """Deals the contacts out to the stages, each of which is set further back than the last."""
    design["order"] = [{"name": name} for name in stages]
    for index, contact in enumerate(design["contacts"]):
        contact["stage"] = stages[index % len(stages)]
        contact["tip"][2] -= setback * (index % len(stages))
    return design


# Two tips that are 5 mm apart stay in order up to 30 degrees if one is set back by 5 tan 30, or 2.887.
pair = plug(30, [[0, 0, 9]], [("A", [0, 0, 0]), ("B", [3, 4, 0])])
assert check(staged(pair, ["a", "b"], 2.886), "--rings", "1000", "--steps", "3600")[0] == 1

# Across 30 mm and at 10 degrees, that's 5.2898 mm.
for count, setback, exit_code in [(3, 5.29, 0), (3, 5.28, 1), (500, 5.29, 0)]:
    stages = [f"stage {name}" for name in names[:count]]
    design = staged(plug(10, circle(20, 360, 0), zip(names, circle(15, 500, -1))), stages, setback)
    assert check(design) == (exit_code, 1.0)
    for view in ["order-side", "order-end"]:
        assert read_view(view, names + stages) > 500
