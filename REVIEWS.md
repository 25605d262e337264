# Reviews

## 2027-01-07, after `--spacing`

**No bug was found.**

### What was tried
- 6,000 random designs against a separate model in plain trigonometry, with cones from 0° to 89.99°,
  sloped faces, thin and round shields, orders, and coarse grids by `--rings` or `--spacing`. The
  samples' counts, margins and marks agreed, and so did the exit codes. A separate search of each cone
  found no lower margin or lag.
- 2,000 designs whose lag equals its gap, or is 2 nm short of it. The ties passed and the others failed,
  and `--spacing` and `--rings` printed the same report.
- `--spacing` at and around its limits, in odd spellings, and beside `--rings`.
- The largest lengths and slopes, cones as small as 5e-324°, 2,000 contacts, and level valleys. Nothing
  panicked. The slowest took 13 s, for 90 tips on a straight shield of 1,001 points.
- A design that's empty, cut short, doubled, piped in, or has a key twice. Names with markup and control
  characters. A view that's the design itself, by name or through a link. Eight runs into one folder at
  once. The examples' views, looked at in a browser.

### For the owner to decide
1. **A pass doesn't allow for roll or slide.** This is a limit that the owner has settled, but the report
   doesn't mention it. Set the springs' `z` to 1.19 in examples/boxed.json, and it passes by 0.020 mm.
   The same plug fails by 0.020 mm if it's moved 0.2 mm toward -y, and by 0.004 mm if it's rolled by 2°.
   Likewise a face has no edges, so that design still passes with a shield ten times as wide.
2. **Old views stay beside new ones.** Run examples/hotplug.json and then examples/boxed.json. views/ now
   has side.svg saying PASS for one plug, and order-side.svg saying FAIL for the other. NOTES.md allows
   this, but someone who sends the folder on could send a verdict that's out of date.
3. **A linked design is refused if the link is in the `--out` folder** and leads out of it. After
   `ln -s ../boxed.json l.json`, `tiltcheck l.json --out .` exits with 2 and "access is denied", after a
   message about editing package.stet. It works with `--out v`. Nothing is lost, but no page gives this
   rule, and the message doesn't tell a user to choose another folder.
4. **The last ring of `--spacing` may not be a bench's step,** and nothing in the report marks it.
   `--spacing 2.6666` in a cone of 8° gives four rings, and the last two are both listed at 8.000°.
   This is the open question in NOTES.md.
5. **Nothing limits memory.** The largest grid with 50 tips took 1.7 GB and 12 s, as NOTES.md predicts.
   At that rate 500 tips would take about 15 GB, which wasn't tried.

## 2027-01-07, a second look

**One small bug was found.** It only affects a design that's less than a nanometer short.

### Bug: the grid can decide whether an order passes
```json
{"half_angle": 3, "faces": [{"name": "f", "z": 2}],
 "shield": {"face": "f", "edge": [[-5, 2, 0], [5, 2, 0], [5, -2, 0], [-5, -2, 0]]},
 "order": [{"name": "power"}, {"name": "data", "gap": 0.90428}],
 "contacts": [{"name": "V", "face": "f", "stage": "power", "tip": [0, 1, -1]},
              {"name": "D", "face": "f", "stage": "data", "tip": [1.5, 0, -2]}]}
```
This gap is the worst lag that the report gives for D, so a user could get here by copying it.

- **The right answer** is FAIL on every grid. Rule 8 in NOTES.md lets a design pass only if no contact is
  early at any tilt in the cone, to the search's tolerance of 0.1 nm, "whatever the grid". D's true worst
  lag is cos 3° - √3.25 sin 3°, or 0.90427955 mm, which is 0.45 nm short. D is early with rounded depths
  too, since the program itself marks it EARLY at 3° toward 146.3°.
- **The program** prints `PASS with no margin, D is just in order` and exits with 0 on the default grid.
  With `--steps 3600` it prints `FAIL, D is out of order` and exits with 1.

README.md lets a lag's last digit vary with the grid, but no page lets the verdict vary. Of 30 such
designs with a copied gap, 11 passed though they were over 0.1 nm short, by up to 0.81 nm. Only this one
changed its verdict on the four grids that were tried.

A design without an order can change its verdict in the same way, though rule 6 allows for rounding there.
Take a 5° cone, a one-point shield at `[0, 1, 0]` with its face at z = 2, and a tip at `[3, -1, 0]` with its
face at z = 2.314244. It exits with 0 by default, and with 1 for `--steps 3600`.

### What else was tried
- 5,000 symmetric and round-numbered designs against a separate model. It checked the tables' values at
  their printed tilts, "Waits for", the choice among equal tilts, and a separate search. In each view, it
  checked the contacts' rings against the scale bar, and that leader lines clear other tags. All agreed.
- Grids of up to 2,400 pins in `all` and `any` stages, which took at most 3.4 s, and round plugs and jacks.
- Gaps on half a nanometer, JSON values of the wrong type, a byte order mark, CRLF and UTF-16. Names that
  are wide, right-to-left or long. Three unusual designs' views, in a browser.
- Options before the design, odd paths, a linked `--out` folder, a view that's a link or a folder, a save
  that's cut short, and a closed standard output. Nothing was lost.

### For the owner to decide
The five points above still stand.

6. **A long row of level pins in `any` stages is slow in a wide cone.** One row of 288 pins of one length,
   0.85 mm apart and in three stages, took 2 s in a cone of 3°, 19 s at 30° and 49 s at 89°. No real guide
   is likely to allow so wide a cone for so long a plug, so this isn't counted as a bug.
