# Reviews

## 2027-01-07, after `--spacing`

**No bug was found.**

### What was tried
- 6,000 random designs against a separate model in plain trigonometry, with cones from 0° to 89.99°,
  sloped faces, thin and round shields, orders, and coarse grids by `--rings` or `--spacing`. The
  samples' counts, margins and marks agreed, and so did the exit codes. A separate search of each cone
  found no lower margin or lag.
- 2,000 designs whose lag equals its gap, or is 2 nm short of it. The ties passed and the others failed,
  and `--spacing` and `--rings` printed the same report.
- `--spacing` at and around its limits, in odd spellings, and beside `--rings`.
- The largest lengths and slopes, cones as small as 5e-324°, 2,000 contacts, and level valleys. Nothing
  panicked. The slowest took 13 s, for 90 tips on a straight shield of 1,001 points.
- A design that's empty, cut short, doubled, piped in, or has a key twice. Names with markup and control
  characters. A view that's the design itself, by name or through a link. Eight runs into one folder at
  once. The examples' views, looked at in a browser.

### For the owner to decide
1. **A pass doesn't allow for roll or slide.** This is a limit that the owner has settled, but the report
   doesn't mention it. Set the springs' `z` to 1.19 in examples/boxed.json, and it passes by 0.020 mm.
   The same plug fails by 0.020 mm if it's moved 0.2 mm toward -y, and by 0.004 mm if it's rolled by 2°.
   Likewise a face has no edges, so that design still passes with a shield ten times as wide.
2. **Old views stay beside new ones.** Run examples/hotplug.json and then examples/boxed.json. views/ now
   has side.svg saying PASS for one plug, and order-side.svg saying FAIL for the other. NOTES.md allows
   this, but someone who sends the folder on could send a verdict that's out of date.
3. **A linked design is refused if the link is in the `--out` folder** and leads out of it. After
   `ln -s ../boxed.json l.json`, `tiltcheck l.json --out .` exits with 2 and "access is denied", after a
   message about editing package.stet. It works with `--out v`. Nothing is lost, but no page gives this
   rule, and the message doesn't tell a user to choose another folder.
4. **The last ring of `--spacing` may not be a bench's step,** and nothing in the report marks it.
   `--spacing 2.6666` in a cone of 8° gives four rings, and the last two are both listed at 8.000°.
   This is the open question in NOTES.md.
5. **Nothing limits memory.** The largest grid with 50 tips took 1.7 GB and 12 s, as NOTES.md predicts.
   At that rate 500 tips would take about 15 GB, which wasn't tried.
