# Notes

## Open questions about the spec
None.

## Rules that must always hold
1. Every tilt that's checked, sampled or refined, lies inside the cone.
2. The samples include the straight-in tilt and one full ring at the cone's edge, and no ring index
   and step appear twice.
3. A tilt is marked failing exactly when some signal tip touches at a smaller depth than the shield.
4. The reported worst margin is the smallest margin over all the samples and the refined tilt.
5. A design never passes if a signal tip touched before the shield at any tilt that was checked.
6. No tilt in the cone has a margin that's lower than the reported one by more than rounding and the
   search's tolerance, whatever the grid.
7. No name, a stage's included, can add markup to an SVG.
8. A design passes only if no signal tip leads the shield and no contact is early at any tilt in the
   cone, to the search's tolerance. Beyond that tolerance, the grid never decides whether it passes.
9. A tip that ties with the shield passes, and so does a lag that equals its gap. Rounding never fails
   either.
10. A design without an order gets a report that says nothing of stages or lags.
11. A sampled tilt gets the same margin and marks, whether `--rings` or `--spacing` placed it.
12. Rounding never loses a ring that `--spacing` asks for.
13. After a run that prints its report, every view in its folder is from that run.
14. The design's own file is never changed or removed.

## Other rules
- The owner has settled three limits: a tie passes, faces are whole planes, and the plug neither rolls
  nor slides. So the tool doesn't notice a part that lands beside its face. On a sloped face, roll and
  slide cost margin: examples/boxed.json would lose 0.024 mm to a roll of 2°, and 0.04 mm to a slide
  of 0.2 mm.
- A half-angle is at least 0 and under 90 degrees. Lengths are within ±1,000,000 mm and slopes within
  ±1,000, so that every depth can be counted in nanometers.
- With `--spacing`, the last ring is always at the cone's edge. If it had to be added, it has no mark, and
  counts like any other: in the `Cone` line, in the counts of samples and toward the limit of 1000 rings.
  A spacing that's wider than the cone gives just that ring, and so does any spacing in a cone of 0°.
- A ring that's within a ten-trillionth of the half-angle from the edge is the edge's ring, so a spacing
  of 0.3333333333333333 gives three rings in a cone of 1°, and not four.
- A design is refused if it has an unknown field, a blank name, two parts or two faces with one name,
  a part whose face isn't listed, no contacts or an empty edge.
- It's also refused for an empty order, a blank or repeated stage name, a stage without contacts, a
  contact whose stage is missing or unlisted, a stage without an order, a `needs` other than `all` or
  `any`, a gap out of range, a gap above zero with nothing to wait for, or no signal tip. A stage may
  share its name with a part or a face.
- A gap's range is checked as it's written. It's then rounded as depths are, with a half going to the
  even nanometer, so a gap that rounds to zero needs nothing to wait for.
- A contact is a signal tip, whatever it's named, unless its stage says `"signal": false`. The others
  are left out of the margins, their table and the count of failing samples. side.svg and end.svg
  mark them, with no margin and never in red.
- A contact waits for every earlier stage, and a signal tip for the shield too. It's early if its lag
  behind the last of those is less than its stage's gap.
- A lag that's within a picometer of its gap is given as the gap, even where the two rounded depths
  are a nanometer more or less apart.
- A signal tip that's given a nanometer less than the shield's depth changes no lag, its own included.
  Only a lag that's itself short of its gap is lowered. A contact that isn't a signal tip keeps its depth.
- Floats can't resolve a picometer in a huge plug, and rule 9 comes first. So a tie is as wide as their
  error, if that's more. That's 2e-15 of each of the two points' distances from the pivot, times one
  plus its face's slopes. It exceeds a picometer from about 250 m, or 0.2 m on the steepest face.
- "Waits for" names what's made last at its row's tilt. Ties go to the shield, then the earliest
  stage, then the contact that's listed first.
- The tightest contact has the least worst lag minus gap, and is the first listed in a tie. The verdict
  names it, unless a signal tip touches before the shield.
- Each contact is refined separately, and the worst of those tilts is reported as the refined tilt.
- Of tilts with equal margins, the innermost sample is reported, and then the one with the lowest
  step. A refined tilt has to be worse than every sample to be reported as the worst. The same goes for
  a contact's lags. These are also checked at the tilts that were refined for the margins, but the
  tilts that were refined for the lags never change a margin.
- Of tips that touch first together, the one that's listed first is named.
- A contact's Result is FAIL if it touches before the shield at any tilt that was checked, even if
  it's safe at the design's worst tilt.
- The views are saved whether the design passes or fails, and replace earlier ones, but never the
  design itself. If they can't be saved, no report is printed, and the folder may hold new views
  beside old ones. All of a run's views carry its report's verdict.
- Old views of an order are removed before the new views are saved. A link or an empty folder that has
  one of their names is removed too, but never what a link leads to. A link that leads to the design,
  and stays in the folder, counts as the design.
- Runs that share a folder take turns to save, by a lock on it, unless its disk has no locks.
- In a side view, each of the contacts' faces has its own mix of color and dashes, until they repeat
  after 40 faces. No leader line runs under another part's tag.
- In every view, red pins and rings are painted over all the others, even ones that are nearer.
- The views mark every corner of the shield that touches within a nanometer of the first. The length
  of the plug's body in them is made up, since a design doesn't give one.
- Control characters in a name are shown as U+FFFD in the report, as are those that XML forbids in
  the views.
- Every sample is kept in memory. The largest grid takes about 500 MB with five contacts, and 1.8 GB
  with `--samples`. Each further signal tip adds about 30 MB. An order adds about 0.6 GB to
  `--samples`, and doubles the time.
