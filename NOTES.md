# Notes

## Open questions about the spec
1. **Should a tie pass?** The spec wants the shield to mate *before* any signal contact, but marks a
   tilt as failing only when a tip touches at a *smaller* depth. We follow the second, so a margin
   of zero passes, and the verdict says that there's no margin.
2. **Does a mating face have edges?** The spec doesn't say what shape a face has. Each one is a
   whole plane here, and each part names the face that it mates with. So the tool doesn't notice a
   shield that lands beside its face, or a tip that lands on a neighbor's.
3. **Can the plug roll or slide in its guide?** The spec only speaks of tilt. The plug here pivots
   about its own origin, with no roll, and that origin travels along the guide's axis. That
   matters on a sloped face: examples/boxed.json would lose 0.024 mm of margin to a roll of 2°, and
   0.04 mm to a slide of 0.2 mm.

## Rules that must always hold
1. Every tilt that's checked, sampled or refined, lies inside the cone.
2. The samples include the straight-in tilt and one full ring at the cone's edge, and no ring index
   and step appear twice.
3. A tilt is marked failing exactly when some signal tip touches at a smaller depth than the shield.
4. The reported worst margin is the smallest margin over all the samples and the refined tilt.
5. A design never passes if a tip touched before the shield at any tilt that was checked.
6. No tilt in the cone has a margin that's lower than the reported one by more than rounding and the
   search's tolerance, whatever the grid.
7. No name can add markup to an SVG.

## Other rules
- A half-angle is at least 0 and under 90 degrees. Lengths are within ±1,000,000 mm and slopes within
  ±1,000, so that every depth can be counted in nanometers.
- A design is refused if it has an unknown field, a blank name, two parts or two faces with one name,
  a part whose face isn't listed, no contacts or an empty edge.
- Every contact is a signal contact, whatever it's named.
- Each contact is refined separately, and the worst of those tilts is reported as the refined tilt.
- The search's tolerance is 0.1 nm. It grows once a tip is about a meter from the shield, or nearer
  on a very steep face, and is then about a ten-billionth of that distance times the slope.
- Of tilts with equal margins, the innermost sample is reported, and then the one with the lowest
  step. A refined tilt has to be worse than every sample to be reported as the worst.
- Of tips that touch first together, the one that's listed first is named.
- A contact's Result is FAIL if it touches before the shield at any tilt that was checked, even if
  it's safe at the design's worst tilt.
- The views are saved whether the design passes or fails, and replace earlier ones, but never the
  design itself. If they can't be saved, no report is printed, and the folder may hold a new side
  view beside an old end view.
- The views mark every corner of the shield that touches within a nanometer of the first. The length
  of the plug's body in them is made up, since a design doesn't give one.
- Control characters in a name are shown as U+FFFD in the report, as are those that XML forbids in
  the views.
- Every sample is kept in memory. The largest grid takes about 500 MB with five contacts, and 1.8 GB
  with `--samples`. Each further contact adds about 30 MB.
