# tiltcheck

Checks that a plug's shield touches its socket before any signal contact does, across the tilts that
the guide allows. It samples the guide's cone in rings, refines the worst tilt between the samples,
prints a table of margins, and saves side and end views of the plug at that tilt.

    stet build
    tmp/main examples/notched.json

```text
D plug with a cut-back corner: FAIL, CLK touches before Shield

Cone          8° half-angle, in 12 rings of 72 steps
Samples       865, with 11 failing
Worst sample  -0.098885 mm, for CLK at 8.000° toward 230.000°
Refined       -0.107553 mm, for CLK at 8.000° toward 229.236°
Worst margin  -0.107553 mm, for CLK at 8.000° toward 229.236°
Shield touches at a depth of 1.665592 mm at that tilt.

              Margin    Depth at   Margin at       Its own
Contact  straight in  worst tilt  worst tilt  worst margin   Lean   Toward  Result
VBUS        0.250000    2.545268    0.879676      0.250000  0.000    0.000  ok
RX          0.550000    2.387991    0.722399      0.550000  0.000    0.000  ok
CLK         0.250000    1.558039   -0.107553     -0.107553  8.000  229.236  FAIL
GND         0.250000    2.634323    0.968731      0.250000  0.000    0.000  ok
TX          0.550000    2.477045    0.811453      0.550000  0.000    0.000  ok
```

The views are saved as views/side.svg and views/end.svg. examples/boxed.json is a design that passes.

| Option | |
|-|-|
| `--out DIR` | The folder for the views |
| `--rings N` | Rings of tilts, from 1 to 1000, and 12 by default |
| `--steps N` | Tilts around each ring, from 4 to 3600, and 72 by default |
| `--samples` | Also lists every sampled tilt, marked `ok` or `FAIL` |

It exits with 0 if the design passes, 1 if it fails, 2 for bad input and 3 if output was lost. If
the program that reads its report quits early, as `head` may, it ends quietly with 141.

**Refining searches the whole cone,** so a coarse grid finds the same worst margin as a fine one, apart
from rounding in the last digit. For example, examples/narrow.json fails by 0.003541 mm at a lean of
only 0.954°, and `--rings 3 --steps 4` finds that, though all of its samples pass. That the search
always ends and misses nothing is tested, and not proved.

## A design

```json
{
  "name": "Two-pin plug",
  "half_angle": 5,
  "faces": [
    {"name": "shell", "z": 2},
    {"name": "springs", "z": 2.4, "slope_y": 0.2}
  ],
  "shield": {"face": "shell", "edge": [[-4, 2, 0], [4, 2, 0], [4, -2, 0], [-4, -2, 0]]},
  "contacts": [
    {"name": "D+", "face": "springs", "tip": [1, 0.4, -0.5]},
    {"name": "D-", "face": "springs", "tip": [-1, 0.4, -0.5]}
  ]
}
```

Lengths are in millimeters and angles in degrees. z runs along the guide's axis, into the socket.

- A **face** is the whole plane at `z + slope_x * x + slope_y * y`, in the socket's frame. It has no
  edges, so check for yourself that each part lands within its real face.
- **Tips** and the shield's **edge** are `[x, y, z]` in the plug's frame. The plug pivots about its
  origin. The edge runs straight between its points and back to the first, unless you add
  `"open": true`. Give a round shield as a polygon. The shield can have a `"name"` too.
- A tilt **leans** by an angle from the axis, with the plug's nose **toward** a direction that's
  measured from +x round to +y. The plug doesn't roll or slide sideways, so allow for that yourself if
  a face slopes.
- A part's **depth** is the z of the plug's origin when that part first touches its face. A contact's
  **margin** is its depth less the shield's, so a negative one fails. Depths are rounded to the
  nanometer before they're compared, and two that are within a picometer always tie.

## What's proved

Each proof is about runs that finish without a panic.

- Every sampled or refined tilt lies inside the cone.
- The samples include the straight-in tilt and one full, evenly spaced ring at the cone's edge, and
  no ring index and step appear twice.
- At each sampled or refined tilt, every tip gets its own depth at that tilt, and the shield gets that
  of its earliest corner. The exception is a tie that rounding has parted by a nanometer, where the tip
  gets the shield's depth. Spotting a tie, and the geometry that gives a point its depth, are only
  tested.
- Each contact's refined tilt comes from a search of that contact's margin, which starts at its worst
  sample. The search itself is only tested.
- A tilt fails exactly when some tip's depth is smaller than the shield's, and a design passes
  exactly when none of its sampled or refined tilts fails. Once the views and the report are written,
  the exit code is 0 for a pass and 1 for a fail.
- The worst margin, overall and for each contact, is the smallest over the samples and the refined
  tilts.
- In the rows of the report's tables, a sample is marked FAIL exactly when it fails. Each contact has
  its own worst margin, and is marked FAIL exactly when it touches before the shield at a tilt that
  was checked. The other numbers, the layout and the lines above the tables are only tested.
- The views are made for the worst tilt. The rows of their key give each part its own depth, and a
  contact's row and ring get the red pen exactly when it touches before the shield. Drawing them is
  only tested.
- No name adds a tag or an attribute to a view: the number of angle brackets and quotes depends only
  on how many things are drawn. The proof stops before the library call that replaces the characters
  that XML forbids, and what that call returns is saved unchanged. That call, and the escaping of
  `&`, are only tested, with hostile names and a real XML parser.

## What's only tested

- The geometry, against a separate model in plain trigonometry, and that the largest lengths and
  slopes don't make it panic.
- That refining finds the true worst tilt, against worked cases, a finer grid and the narrow valleys
  of thin shields. So is the limit on how a margin can curve, which lets it rule out a part of the cone.
- Reading a design, the exit code that each kind of error gets, and the rest of the report and the
  drawings.

## What's checked as it runs

- The ranges of the input, as it's read.
- That a view isn't the design's own file. It's proved that none is saved without that check.
