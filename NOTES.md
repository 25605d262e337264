# Notes

## Open questions about the spec
None.

## Rules that must always hold
1. Every tilt that's checked, sampled or refined, lies inside the cone.
2. The samples include the straight-in tilt and one full ring at the cone's edge, and no ring index
   and step appear twice. Rounding never loses a ring that `--spacing` asks for.
3. A tilt is marked failing exactly when some signal tip touches at a smaller depth than the shield.
   A sampled tilt gets the same margin and marks, whether `--rings` or `--spacing` placed it.
4. The reported worst margin is the smallest margin over all the samples and the refined tilt.
5. A design never passes if a signal tip leads the shield, or a contact is early, at a tilt that was
   checked. No other tilt in the cone is worse than what's reported by more than rounding and the
   search's tolerance, and beyond that tolerance the grid never decides whether a design passes.
6. A tip that ties with the shield passes, and so does a lag that equals its gap. Rounding never fails
   either.
7. No name, a stage's included, can add markup to an SVG.
8. After a run that prints its report, every view in its folder is from that run.
9. The design's own file is never changed or removed.

## Other rules

**Input**
- A half-angle is at least 0 and under 90 degrees. Lengths are within ±1,000,000 mm and slopes within
  ±1,000, so that every depth can be counted in nanometers.
- A design is refused if it has an unknown field, a blank name, two parts, faces or stages with one
  name, a part whose face isn't listed, no contacts or an empty edge. A stage may share its name with a
  part or a face.
- It's also refused for an empty order, a stage without contacts, a contact whose stage is missing or
  unlisted, a stage without an order, a `needs` other than `all` or `any`, a gap above zero with nothing
  to wait for, or no signal tip.
- A gap's range is checked as it's written. It's then rounded as depths are, with a half going to the
  even nanometer, so a gap that rounds to zero needs nothing to wait for.
- A ring that `--spacing` adds at the cone's edge has no mark, and is counted like any other. It's the
  only ring if the spacing is wider than the cone, or the cone is 0°.
- A ring that's within a ten-trillionth of the half-angle from the edge is the edge's ring, so a spacing
  of 0.3333333333333333 gives three rings in a cone of 1°, and not four.

**Ties**
- The owner has settled three limits: a tie passes, faces are whole planes, and the plug neither rolls
  nor slides.
- A signal tip that's given a nanometer less than the shield's depth changes no lag, its own included.
  A contact that isn't a signal tip is never given that nanometer less.
- Floats can't resolve a picometer in a huge plug, and rule 6 comes first. So a tie is as wide as their
  error, if that's more. That's 2e-15 of each of the two points' distances from the pivot, times one
  plus its face's slopes. It exceeds a picometer from about 250 m, or 0.2 m on the steepest face.

**The report**
- A contact that isn't a signal tip is left out of the table of margins and the count of failing samples.
- Each contact is refined separately, and the worst of those tilts is reported as the refined tilt.
- Of tilts with equal margins, the innermost sample is reported, and then the one with the lowest
  step. A refined tilt has to be worse than every sample to be reported as the worst. The same goes for
  a contact's lags. These are also checked at the tilts that were refined for the margins, but the
  tilts that were refined for the lags never change a margin.
- Of tips that touch first together, the one that's listed first is named.
- "Waits for" names what's made last at its row's tilt. Two are level if they round to the same
  nanometer or are less than a picometer apart. The name is then the shield's, or else the earliest
  stage's, or else that of the contact that's listed first.
- The verdict names the tightest contact if that has no lag to spare, unless a signal tip touches
  before the shield.
- Control characters in a name are shown as U+FFFD in the report, as are those that XML forbids in
  the views.

**The views**
- The views are saved whether the design passes or fails, and replace earlier ones. A run is refused if
  one would replace the design. If they can't be saved, no report is printed, and the folder may hold
  new views beside old ones.
- Old views of an order are removed before the new views are saved. A link or an empty folder that has
  one of their names is removed too, but never what a link leads to. A link that leads to the design,
  and stays in the folder, counts as the design.
- Runs that share a folder take turns to save, by a lock on it, unless its disk has no locks.
- side.svg and end.svg mark a contact that isn't a signal tip, with no margin and never in red.
- In a side view, each of the contacts' faces has its own mix of color and dashes, until they repeat
  after 40 faces. No leader line runs under another part's tag.
- In every view, red pins and rings are painted over all the others, even ones that are nearer.
- The views mark every corner of the shield that touches within a nanometer of the first. The length
  of the plug's body in them is made up, since a design doesn't give one.

**Memory and time**
- Every sample is kept in memory. The largest grid takes about 500 MB with five contacts, and 1.8 GB
  with `--samples`. Each further signal tip adds about 30 MB. An order adds about 0.6 GB to
  `--samples`, and doubles the time.
- A long row of level pins in `any` stages is slow in a wide cone. One row of 288 pins, 0.85 mm apart
  and in three stages, took 2 s in a cone of 3°, 19 s at 30° and 49 s at 89°.
