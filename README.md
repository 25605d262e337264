# tiltcheck

A connector's shield has to touch its socket before any signal contact does, even when someone pushes
the plug in crooked. tiltcheck tells a designer whether it does. You describe the plug and its socket in
a JSON file, which is called a **design**. The tool tries the plug at tilts all over the **cone** that
its guide allows, prints the worst that it finds, and draws the plug at that tilt. It can also check
[a mating order](#a-mating-order), such as ground, then power, then data.

## Checking a plug

These commands, from the top of this project, build the tool and check a design that has a fault.

    stet build
    tmp/main examples/notched.json

```text
D plug with a cut-back corner: FAIL, CLK touches before Shield

Cone          8° half-angle, in 12 rings of 72 steps
Samples       865, with 11 failing
Worst sample  -0.098885 mm, for CLK at 8.000° toward 230.000°
Refined       -0.107553 mm, for CLK at 8.000° toward 229.236°
Worst margin  -0.107553 mm, for CLK at 8.000° toward 229.236°
Shield touches at a depth of 1.665592 mm at that tilt.

              Margin    Depth at   Margin at       Its own
Contact  straight in  worst tilt  worst tilt  worst margin   Lean   Toward  Result
VBUS        0.250000    2.545268    0.879676      0.250000  0.000    0.000  ok
RX          0.550000    2.387991    0.722399      0.550000  0.000    0.000  ok
CLK         0.250000    1.558039   -0.107553     -0.107553  8.000  229.236  FAIL
GND         0.250000    2.634323    0.968731      0.250000  0.000    0.000  ok
TX          0.550000    2.477045    0.811453      0.550000  0.000    0.000  ok
```

A part's **depth** is how far the plug has gone in when that part first touches the socket. A contact's
**margin** is its depth less the shield's, so a negative margin fails, and a tie passes. A tilt **leans**
by an angle from the guide's axis, with the plug's nose **toward** some direction. Lengths are in
millimeters and angles are in degrees.

The tool first measures a grid of **samples**, in rings from straight in out to the cone's edge. It then
**refines** the result by searching between them. Here it finds that CLK touches 0.107553 mm before the
shield when the plug leans by 8° toward 229.236°.

It saves a side view and an end view of that tilt as views/side.svg and views/end.svg, with any failing
contact in red. It exits with 1 because this design fails. examples/boxed.json is a design that passes,
and exits with 0.

## Writing a design

```json
{
  "name": "Two-pin plug",
  "half_angle": 5,
  "faces": [
    {"name": "shell", "z": 2},
    {"name": "springs", "z": 2.4, "slope_y": 0.2}
  ],
  "shield": {"face": "shell", "edge": [[-4, 2, 0], [4, 2, 0], [4, -2, 0], [-4, -2, 0]]},
  "contacts": [
    {"name": "D+", "face": "springs", "tip": [1, 0.4, -0.5]},
    {"name": "D-", "face": "springs", "tip": [-1, 0.4, -0.5]}
  ]
}
```

The z axis runs along the guide, into the socket. A tilt's direction is measured from +x round to +y.

- `half_angle` is the most that the guide lets the plug lean.
- A **face** is the surface of the socket that a part mates with. It's the whole plane at
  `z + slope_x * x + slope_y * y`, in the socket's frame. It has no edges, so check for yourself that
  each part lands within its real face.
- Each contact's **tip**, and each point of the shield's leading **edge**, is `[x, y, z]` in the plug's
  frame. The plug pivots about its origin, and a depth is the z of that origin in the socket's frame.
- The edge runs straight between its points and back to the first, unless you add `"open": true`. Give a
  round shield as a polygon. The shield can have a `"name"` too.

The plug doesn't roll or slide sideways, so allow for that yourself if a face slopes. For example,
examples/boxed.json would lose 0.024 mm of margin to a roll of 2°, and 0.04 mm to a slide of 0.2 mm. The
report reminds you, pass or fail, if any part mates with such a face.

## A mating order

A design may list the **stages** in which its contacts have to mate, earliest first. Every contact then
names its `"stage"`.

```json
"order": [
  {"name": "earth", "signal": false},
  {"name": "ground", "needs": "any"},
  {"name": "data", "gap": 0.1}
]
```

| A stage's field | What it means |
|-|-|
| `needs` | With `"all"`, the default, the stage is made when its last contact touches. With `"any"`, for pins that are wired together, it's made when its first does. |
| `gap` | This is the least lag that its contacts need, from 0, the default, to 1,000,000 mm. |
| `signal` | Contacts are **signal tips** unless this is `false`. The others may precede the shield, and have no margins. |

A contact waits for every earlier stage, and a signal tip for the shield too. Its **lag** is its depth
less the depth at which the last of those is made. It's **early** if its lag is short of its gap, and the
design then fails. For examples/hotplug.json, the verdict is `FAIL, VCC is out of order`, and the report
ends with each contact's worst lag in the whole cone:

```text
Samples out of order: 43

Contact  Stage   Waits for  Worst lag       Gap   Lean   Toward  Result
GND1     ground  Shield      1.500000  0.000000  0.000    0.000  ok
VCC      power   GND2       -0.135184  0.000000  6.000   11.310  EARLY
D+       data    VCC         0.196299  0.000000  6.000  200.323  ok
GND2     ground  Shield      1.500000  0.000000  0.000    0.000  ok
```

Two more views, order-side.svg and order-end.svg, show the worst tilt of the **tightest** contact, which
has the least lag beyond its gap. Contacts that are early there are red. In examples/earthed.json, which
passes, an earth pin leads the shield.

## Options and exit codes

| Option | What it does |
|-|-|
| `--out DIR` | Saves the views in this folder, in place of views/. |
| `--rings N` | Samples this many rings of tilts, from 1 to 1000, and 12 by default. |
| `--spacing DEGREES` | Sets the lean from one ring to the next, above 0 and under 90, in place of `--rings`. |
| `--steps N` | Samples this many tilts around each ring, from 4 to 3600, and 72 by default. |
| `--samples` | Also lists every sampled tilt, marked `ok` or `FAIL`, and with an order, `ok` or `EARLY`. |

With `--spacing 0.5`, ring 1 leans by 0.5°, ring 2 by 1°, and so on, to match a test bench's steps.
**The cone's edge is always sampled,** so if no multiple of the spacing lands on it, one more ring goes
there: `--spacing 3` in a cone of 8° gives rings at 3°, 6° and 8°. A spacing is refused if it would give
more than 1000 rings, counting that one.

The tool exits with 0 if the design passes, 1 if it fails, 2 for bad input and 3 if output was lost. If
the program that reads its report quits early, as `head` may, it ends quietly with 141.

## The fine print

**Refining searches the whole cone,** so a coarse grid finds the same worst margin or lag as a fine
one, apart from rounding in the last digit. For example, examples/narrow.json fails by 0.003541 mm at
a lean of only 0.954°, and `--rings 3 --steps 4` finds that, though all of its samples pass. That the
search always ends and misses nothing is tested, and not proved.

**The search's tolerance is 0.1 nm,** so a smaller shortfall may go unseen, and only then can the grid
decide whether a design passes. The tolerance grows once a tip is about a meter from what it follows, or
nearer on a very steep face, and is then about a ten-billionth of that distance times the slope.

**Depths are rounded to the nanometer, but ties are judged to the picometer.** A tip that's within a
picometer of the shield is given the shield's depth, and a lag that's within one of its gap is given as
the gap, so both pass. A signal tip or a lag that's short by more than that fails. If it would round to
a tie, it's given a nanometer less. In a plug that's hundreds of meters across, or on a very steep face,
floats make a tie a little wider.

**A run without an order removes order-side.svg and order-end.svg from its folder,** so that no old
verdict stays there. It removes nothing else, and never the design itself. If one can't be removed, it
exits with 3 and prints no report. A run that's refused as bad input removes nothing.

**A design can't be read through a link that's in the views' folder and leads out of it.** That's bad
input, so name the design's real file or choose another `--out`. A link that leads out of ./views is
refused whatever `--out` is. Ignore the line about package.stet that comes before the tool's own message.

NOTES.md has the remaining rules, such as what a design is refused for and which of two equal tilts is
reported.

## What's proved

Each proof is about runs that finish without a panic. The proofs start from a design that has been read,
and take each point's depth as given. They end at the verdict's text, the tables' rows and the views'
keys. Reading, the geometry, and putting those pieces into the printed report and the drawings are
[only tested](#whats-only-tested).

**Tilts**

- Every sampled or refined tilt lies inside the cone.
- The samples include the straight-in tilt and one full, evenly spaced ring at the cone's edge, and
  no ring index and step appear twice. That holds with `--rings` or `--spacing`.
- With `--spacing`, the rings stop at the first one that reaches the edge. Working out how far each
  ring leans, and so which one that is, is only tested. So are the inner rings' leans with `--rings`.

**Margins**

- At each sampled or refined tilt, every tip gets its own depth, and the shield gets that of its
  earliest corner.
- Margins are found for the signal tips, and no others. Each tip's margin is refined separately,
  starting from its worst sample. That refining finds the worst tilt is only tested, for lags too.
- A tilt fails exactly when some signal tip's depth is smaller than the shield's.
- The worst margin, overall and for each contact, is the smallest over the samples and the tilts that
  were refined for the margins.

**Lags,** if the design has an order

- At each tilt, every contact that waits for anything has a lag. It's exactly how far that contact is
  behind the last thing that it waits for.
- A contact's worst lag is its own lag at a tilt in the cone. It has no lower one at any sample, or at
  any tilt that was refined for the lags. So no design passes with a contact early at one of those.
- A sample is out of order exactly when a contact is early there.
- The tightest contact is the one with the least worst lag minus gap, or the first listed in a tie.

Depths and lags have two exceptions. If rounding leaves a tie a nanometer apart, the tip gets the
shield's depth, or the lag gets its gap. If it makes an early signal tip or an early lag look like a tie,
that gets a nanometer less. Telling which are tied or early before rounding is only tested.

**The verdict and the tables**

- A design passes exactly when none of its sampled or refined tilts fails, and no contact's worst lag is
  less than its gap. The verdict begins with PASS or FAIL to match. Once the views and the report are
  written, the exit code is 0 for a pass and 1 for a fail.
- A sample's row is marked FAIL exactly when that tilt fails.
- A signal tip's row has its own worst margin. It's marked FAIL exactly when that tip touches before the
  shield at a tilt that was checked for margins.
- A row of lags has its contact's worst lag and gap, and is marked EARLY exactly when the lag is less.
- The other columns and the lines above the tables, "Worst margin" included, are only tested.

**The views**

- Two views are made at the worst margin's tilt, and with an order, two more at the tightest contact's.
  All are given the report's verdict, and their keys give each part its own depth.
- In the first two, a contact is marked red exactly when it's a signal tip that touches before the
  shield. In the others, it has its own stage and lag, and is marked red exactly when it's early.
- No name, a stage's included, adds a tag or an attribute to a view. Escaping `&`, and the last step,
  which replaces the characters that XML forbids, are only tested, with hostile names and a real XML
  parser.

## What's only tested

- The geometry is compared with a separate model in plain trigonometry. So are the points that the
  search for a lag, its near ties and "Waits for" go by. The largest lengths and slopes don't make the
  geometry panic.
- Refining finds the true worst tilt for a margin or a lag in worked cases, against a finer grid, and in
  the narrow valleys of thin shields and `any` stages. The limit on how a margin can curve, which lets
  it rule out a part of the cone, is tested too.
- Against the model with no rounding, a shortfall of over a picometer fails at any tilt, one beyond the
  search's tolerance fails on every grid, and a tie passes.
- `--spacing` puts a ring at each of its multiples, as a model in whole numbers does. A tilt gets the
  same margin and marks as with `--rings`, to the last digit.
- A folder ends up with just one run's views and loses no other file, after a series of runs or two at
  once.
- Tests cover reading a design, the exit code that each kind of error gets, and the rest of the report
  and the drawings. That includes which of two equal lags is reported, which file each view goes in,
  that leader lines clear other tags, and that no other pin or ring covers a red one.

## What's checked as it runs

- The ranges of the input are checked as it's read.
- Each view is checked not to be the design's own file. It's proved that none is saved or removed
  without that check, and that a run that's refused removes nothing.

## Working on it

`stet test --scripts` runs the tests, and `stet prove` proves the claims. Each module in src/ begins by
saying what it's for, and src/main.stet is the place to start. The tests of the whole command are in
src/end_to_end/, by subject, and the model that the other tests share is in src/plugs.tests.
