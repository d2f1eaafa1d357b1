# Notes

## Open questions about the spec
None.

## Rules that must always hold
1. A ring that doesn't end exactly where it starts is always an error, however small the gap.
2. A backward ring gets a warning of its own, which never fails my map. A ring that runs the right
   way never gets it. If its direction can't be judged, I'm told what's in the way.
3. My coordinates are called swapped only on evidence: the latitude is impossible and the reverse is
   possible, or the point fits my park only when reversed.
4. A feature that's split at the antimeridian is one valid feature. Neither it nor my park is ever
   merged or stretched around the globe.
5. Each problem names the feature that it's in, and the line and column where I'll find it.
6. A map with an error, or one that couldn't be read, never passes, and no file crashes the checker.
7. No file that's already there is ever changed.
8. A repair changes only what it lists or counts. No number is altered, no position is lost, and
   every other byte is kept.
9. Repairing a copy again, with the same bounds, changes nothing.
10. If I give a map's extent as `--bounds`, no position that it counted is called swapped or outside
    the park.
11. `--extent` only adds its line. Every other line, the exit code and any repaired copy stay the
    same.
12. A repair never moves a position whose swap is in doubt, and a copy that still has one never
    passes.
13. A repair never reverses a ring of a polygon whose hole is judged larger than its outer ring.

## Other rules
- An edge that's meant to go the long way, as in a mask of the world from -180 to 180, still gets
  `unsplit-crossing`.
- `coordinates` on a GeometryCollection, and `geometries` on another geometry, count as foreign. Only
  a repeat of one is reported, and nothing in them is checked or repaired.
- A bbox is only compared with its positions, so one that's too large passes.
- Only LF and CR LF end a line.
- A ring's ends are compared as exact decimals, with their altitudes. `1.0` equals `1`, but gets a
  warning, since the RFC says that the ends should be written alike.
- Every other check rounds coordinates to 12 decimal places, with a half going away from zero, so
  `180.00000000000006` is in range.
- A ring's direction isn't judged while it's too short, has an unsplit crossing, or has a position
  that's malformed, swapped or out of range. An unclosed ring is judged as if a straight edge
  closed it.
- A ring with more than 12 decimal places that's so thin that rounding could have turned it around
  gets `flat-ring`, whichever way it runs. It has to be about 10^-12 of a degree thick, or less.
- An unsplit crossing is an edge that spans more than 180° of longitude, unless it runs along a pole.
- Bounds that cross the antimeridian and cover over half the globe are used as given, with a note on
  standard error, since west and east were probably mixed up.
- Features are numbered in the order of the file, even in a collection that's misplaced. Anything
  but a FeatureCollection in a list of features counts as one. A feature that's misplaced inside
  another is reported as part of the outer one.
- A geometry whose coordinates are `[]` is accepted, as the RFC allows.
- The report shortens a name or a number to 60 characters, and a position to 4 numbers.

## Other rules for `--repair`
- The repairs go in this order, each judged on the result of the one before: swapping back, closing
  and reversing. They're made wherever the check looks, whatever errors the map has elsewhere.
- A geometry's swapped positions are swapped back only if each of its others is surely right, which
  means that it would be called swapped if reversed. Otherwise that geometry gets no repair at all.
  Each member of a GeometryCollection is judged by itself.
- README.md has the rules that put swaps in doubt all through a map. Each gives its note just if it
  covers one of the map's swaps, even one that would have been left anyway. The notes come in that
  order, before the report.
- If an object repeats `crs`, each one counts. If a `crs` repeats `properties` or `name`, the last
  counts.
- Anything that stands where a position should, such as `null` or `[1]`, is neither swapped nor
  surely right. A line or a ring that isn't an array has no positions, and stops nothing.
- A ring is left open if it has fewer than three positions, if one is malformed or out of range, or
  if the new edge would be an unsplit crossing. An open ring is never reversed.
- A hole and its outer ring are compared even if one of them is left open. Areas are those of the
  rounded positions.
- Numbers and positions move as they're written, and the commas and spacing between them stay. An
  added position is a copy of the first, after any swap, and is separated as the last two were.
- Swaps and closings are listed at their places in the original. A geometry's swaps get one entry,
  at the first, and a closing is at the ring's old last position, after any swap there.
- Anything at COPY, even a broken link, gives exit code 2 whatever the map holds. A map that isn't
  JSON gets its usual report and no copy. A copy that can't be written in full leaves nothing.
- If the whole copy is in place but its folder can't be synced, it counts as written, with a note on
  standard error.
- The copy is kept if the report can't be printed. The exit code is then 3, or 141 for a closed pipe.

## Other rules for `--extent`
- It counts the positions that the check looks at, even in a map that fails, apart from those that
  are malformed, out of range or called swapped. Altitudes and bboxes play no part.
- Each edge is a counted position's longitude or latitude, rounded to 12 places, with no margin.
- The box runs from the least longitude to the greatest, unless that's over half the globe and a box
  across the antimeridian needs only half, or the map has positions at both -180 and 180. Then it's
  the narrowest box across the antimeridian. Of two as narrow, it's the one whose east edge is less.
- The box never cuts through a line or a ring, so a ring around a pole gives -180 to 180. But an edge
  that gets `unsplit-crossing` counts only by its two ends.
- A ring whose positions are all counted and at 180 or -180, with some at each, is a mask of the
  world, and passes over every longitude. That holds for a hole too, and for a ring that's short, open
  or flat.
- 180 and -180 keep their signs, so any other map that's all on that line can give `180,5,-180,6`.
- With `--repair`, a map that isn't JSON gets `extent: none` in its usual report.
