#!/usr/bin/env python3
# Runs the built program, $PROGRAM, on the largest grid and on a large design, and reads its views
# with a real XML parser.
import json
import math
import os
import subprocess
from xml.etree import ElementTree

SVG = "{http://www.w3.org/2000/svg}"


def check(design, *options):
    """Returns the exit code and the worst margin."""
    with open("design.json", "w") as file:
        json.dump(design, file)
    done = subprocess.run([os.environ["PROGRAM"], "design.json", *options], capture_output=True)
    assert done.stderr == b"", done.stderr
    [line] = [line for line in done.stdout.split(b"\n") if line.startswith(b"Worst margin")]
    return done.returncode, float(line.split()[2])


def circle(radius, count, z):
    angles = [math.tau * index / count for index in range(count)]
    return [[radius * math.cos(angle), radius * math.sin(angle), z] for angle in angles]


def plug(half_angle, edge, tips):
    return {
        "half_angle": half_angle,
        "faces": [{"name": "wall", "z": 5}],
        "shield": {"face": "wall", "edge": edge},
        "contacts": [{"name": name, "face": "wall", "tip": tip} for name, tip in tips],
    }


# The tip is 5 mm from the shield, so it can lead by 5 sin 30.
lone = plug(30, [[0, 0, 0]], [("A", [3, 4, 0])])
assert check(lone, "--rings", "1000", "--steps", "3600") == (1, -2.5)

# A tip that's on the shield's edge ties along a whole valley, which is the slowest kind to search.
assert check(plug(89, [[-1e6, 3e5, 0], [1e6, -3e5, 0]], [("A", [0, 0, 0])])) == (0, 0.0)

# 500 tips are set 1 mm back in a round shield, so straight in is their worst tilt.
names = [f"</text><script>'\"&\x01{index}" for index in range(500)]
assert check(plug(10, circle(20, 360, 0), zip(names, circle(15, 500, -1)))) == (0, 1.0)

for view in ["views/side.svg", "views/end.svg"]:
    elements = list(ElementTree.parse(view).iter())
    tags = {element.tag.removeprefix(SVG) for element in elements}
    assert tags == {"svg", "rect", "text", "polyline", "circle", "g"}, tags
    assert sum(element.get("class") == "touch" for element in elements) == 360 + 500
    texts = {element.text for element in elements}
    assert all(name.replace("\x01", "\ufffd") in texts for name in names)
