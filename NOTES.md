# Notes

## Open questions about the spec
- **Is a swapped position an error or a warning?** It's an error on either kind of evidence, since
  the map would put the asset in the wrong place. A position that's outside the park both ways round
  is only a warning, since a trail may leave the park.
- **Is an impossible latitude always evidence of a swap?** Only if the reversed position is on the
  globe. `[500000, 4649776]` and `[120, 95]` are errors, but aren't called swapped.
- **What about a line that crosses the antimeridian without being split?** RFC 7946 draws it the
  long way round, and only says that it should be cut. So it gets a warning. So does an edge
  that's meant to go the long way, as in a mask of the world from latitude -85 to 85, and that
  ring's direction isn't judged. Should an edge from -180 to 180 be let off? A split feature that's
  been merged has the same edge, and would then go unreported.
- **Should `coordinates` on a GeometryCollection, or `geometries` on another geometry, get a
  warning?** The RFC doesn't forbid them there, so they count as foreign, and only a repeat of one
  is reported. An unclosed ring inside one passes unnoticed.
- **Should a JSON error name its feature?** It gives only the line and column, as for a `NaN` in a
  feature's properties, since there's no tree to find the feature in.
- **Should a bbox be checked against more than its positions?** One that's too large passes, even
  from -180 to 180 on a split feature. So does a rectangle's with west and east mixed up, which runs
  around the globe but touches every corner.
- **Does a CR alone end a line?** Only LF and CR LF do, as in grep. So a file with old Mac line
  endings is all line 1, though many editors would show several.

## Rules that must always hold
1. A ring that doesn't end exactly where it starts is always an error, however small the gap.
2. A backward ring gets a warning of its own, which never fails my map. A ring that runs the right
   way never gets it. If its direction can't be judged, I'm told what's in the way.
3. My coordinates are called swapped only on evidence: the latitude is impossible and the reverse is
   possible, or the point fits my park only when reversed.
4. A feature that's split at the antimeridian is one valid feature. Neither it nor my park is ever
   merged or stretched around the globe.
5. Each problem names the feature that it's in, and the line and column where I'll find it.
6. A map with an error, or one that couldn't be read, never passes, and no file crashes the checker.
7. My files are never changed.

## Other rules
- A ring's ends are compared as exact decimals, with their altitudes. `1.0` equals `1`, but gets a
  warning, since the RFC says that the ends should be written alike.
- Every other check rounds coordinates to 12 decimal places, with a half going away from zero, so
  `180.00000000000006` is in range.
- A ring's direction isn't judged while it's too short, has an unsplit crossing, or has a position
  that's malformed, swapped or out of range. An unclosed ring is judged as if a straight edge
  closed it.
- A ring with more than 12 decimal places that's so thin that rounding could have turned it around
  gets `flat-ring`, whichever way it runs. It has to be about 10^-12 of a degree thick, or less.
- An unsplit crossing is an edge that spans more than 180° of longitude, unless it runs along a pole.
- Bounds that cross the antimeridian and cover over half the globe are used as given, with a note on
  standard error, since west and east were probably mixed up.
- Features are numbered in the order of the file, even in a collection that's misplaced. Anything
  but a FeatureCollection in a list of features counts as one. A feature that's misplaced inside
  another is reported as part of the outer one.
- A geometry whose coordinates are `[]` is accepted, as the RFC allows.
- The report shortens a name or a number to 60 characters, and a position to 4 numbers.
