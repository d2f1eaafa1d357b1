# Notes

## Open questions about the spec
None.

## Rules that must always hold
1. A ring that doesn't end exactly where it starts is always an error, however small the gap.
2. A backward ring gets a warning of its own, which never fails my map. A ring that runs the right
   way never gets it. If its direction can't be judged, I'm told what's in the way.
3. My coordinates are called swapped only on evidence: the latitude is impossible and the reverse is
   possible, or the point fits my park only when reversed.
4. A feature that's split at the antimeridian is one valid feature. Neither it nor my park is ever
   merged or stretched around the globe.
5. Each problem names the feature that it's in, and the line and column where I'll find it.
6. A map with an error, or one that couldn't be read, never passes, and no file crashes the checker.
7. No file that's already there is ever changed.
8. A repair changes only what it lists or counts. No number is altered, no position is lost, and
   every other byte is kept.
9. Repairing a copy again, with the same bounds, changes nothing.
10. If I give a map's extent as `--bounds`, no position that it counted is called swapped or outside
    the park.
11. `--extent` only adds its line. Every other line, the exit code and any repaired copy stay the
    same.
12. A repair never moves a position whose swap is in doubt or has an unsure neighbor, and a copy
    that still has one never passes.
13. A repair never reverses a ring of a polygon whose hole is judged larger than its outer ring.

## Other rules
- `coordinates` on a GeometryCollection, and `geometries` on another geometry, count as foreign.
  Only a repeat of one is reported.
- A geometry whose coordinates are `[]` is accepted, as the RFC allows.
- A ring's ends are compared as exact decimals. Everything else, including areas and extents, uses
  coordinates that are rounded to 12 decimal places, with a half going away from zero, so
  `180.00000000000006` is in range.
- An unclosed ring's direction and area are judged as if a straight edge closed it, even if a repair
  leaves it open.
- A ring is too thin to tell which way it runs only if it has more than 12 decimal places, and
  rounding could have turned it around. It has to be about 10^-12 of a degree thick, or less.
- An unsplit crossing is any edge that spans more than 180° of longitude, even in a mask of the
  world, unless it runs along a pole.
- Bounds that cross the antimeridian and cover over half the globe are used as given, with a note on
  standard error, since west and east were probably mixed up.
- Features are numbered in the order of the file, even in a collection that's misplaced. Anything
  but a FeatureCollection in a list of features counts as one. A feature that's misplaced inside
  another is reported as part of the outer one.
- Only LF and CR LF end a line.
- The report shortens a name or a number to 60 characters, and a position to 4 numbers.

## Other rules for `--repair`
- Repairs are made just where the check looks, whatever errors the map has elsewhere. Each is judged
  on the result of the one before.
- A doubt gives its note even if the swap that it covers would have been left anyway. The notes come
  in README.md's order, before the report.
- If an object repeats `crs`, each one counts. If a `crs` repeats `properties` or `name`, the last
  counts.
- Anything malformed that stands where a position should, such as `null` or `[1]`, is an unsure
  neighbor. A line or a ring that isn't an array has no positions, and stops nothing.
- Numbers and positions move as they're written, and the commas and spacing between them stay. An
  added position is a copy of the first, after any swap, and is separated as the last two were.
- Swaps and closings are listed at their places in the original. A geometry's swaps get one entry,
  at the first, and a closing is at the ring's old last position, after any swap there.
- Anything at COPY, even a broken link, gives exit code 2 whatever the map holds.
- A map that isn't JSON gets its usual report, with `extent: none` if that's asked for.
- If the whole copy is in place but its folder can't be synced, it counts as written, with a note on
  standard error.
- A copy that can't be written in full leaves nothing behind. A whole one is kept even if the report
  can't be printed, and the exit code is then 3, or 141 for a closed pipe.

## Other rules for `--extent`
- It counts just the positions that the check looks at, even in a map that fails. Altitudes and
  bboxes play no part.
- Of two boxes across the antimeridian that are as narrow, it gives the one whose east edge is less.
- A hole, or a ring that's short, open or flat, can be a mask of the world.
- 180 and -180 keep their signs, so a map that's all on that line and has no mask can give
  `180,5,-180,6`.
