# parkcheck

Checks a park's GeoJSON maps (RFC 7946) before they're published, and reports each problem with its
feature and its place in the file. It can also give a map's extent, or write a repaired copy, but
never changes a file that's already there.

    stet build -o tmp/parkcheck
    tmp/parkcheck --bounds 179.8,-17,-179.8,-16.6 examples/park.geojson

```
examples/park.geojson:6:52: error: feature 1 "Lookout bench" (id "b-7"): [-16.81, 179.95] looks swapped: its latitude is impossible, and longitude goes first [swapped]
    at features[0].geometry.coordinates
examples/park.geojson:19:64: error: feature 3 "Picnic lawn": the ring isn't closed: it starts at [179.91, -16.83] but ends at [179.91, -16.82] [unclosed-ring]
    at features[2].geometry.coordinates[0][3]
examples/park.geojson:25:9: warning: feature 4 "Lily pond": the outer ring runs clockwise, but should run counterclockwise [backward-ring]
    at features[3].geometry.coordinates[0]
examples/park.geojson: failed: 4 features, 2 errors, 1 warning
```

Give it any number of files, or none to read standard input. Lines, columns and features count from
1, and the indexes in a path from 0. Positions in a row that are misplaced in the same way are
reported once, at the first, with their count.

`--bounds WEST,SOUTH,EAST,NORTH` is optional, and gives the park's edges in degrees. If west is
greater than east, as above, the park crosses the antimeridian. Without it, a swap is only noticed
where it makes the latitude impossible, so give it for a park between 90°W and 90°E.

It exits with 0 if no map has an error, even with warnings, and 1 if one has. It exits with 2 for a
wrong option or a file that can't be read, and 3 if the report couldn't be written. A closed pipe,
as after `| head`, ends it with 141.

## A map's extent

    tmp/parkcheck --extent examples/park.geojson

```
…
examples/park.geojson: extent: 179.91,-16.83,-179.96,-16.79
examples/park.geojson: failed: 4 features, 2 errors, 1 warning
```

`--extent` adds one line before each map's summary: the box around its positions, with no margin, in
the form that `--bounds` takes. Positions that are malformed, out of range or called swapped are left
out. It's `none` if no position counts or the file isn't JSON. With `--repair`, it's the copy's.

A park at the antimeridian, like this one, gets a box that crosses it, with west greater than east,
and not one that goes around the globe. NOTES.md says just when.

A mask of the world gets -180 to 180. It's only recognized by a ring whose positions are all counted
and at 180 or -180, with some at each. A ring with a corner anywhere else, even at 179.9, has its
`unsplit-crossing` edges counted only by their ends, so its box may leave out most of it.

**Look at an extent on a map, and widen it, before you use it as `--bounds`.** If the map had swaps
that went unnoticed, its extent is wrong, and would hide them or have a repair swap correct positions.
And it has no margin, so next year's bench may be just outside it.

## Repairing a map

    tmp/parkcheck --repair tmp/fixed.geojson examples/park.geojson

```
examples/park.geojson:6:52: repaired: feature 1 "Lookout bench" (id "b-7"): 1 position swapped back [swapped]
    at features[0].geometry.coordinates
examples/park.geojson:19:64: repaired: feature 3 "Picnic lawn": ring closed [unclosed-ring]
    at features[2].geometry.coordinates[0][3]
examples/park.geojson: repaired: 1 position swapped back, 1 ring closed, 1 ring reversed
tmp/fixed.geojson: passed: 4 features, 0 errors, 0 warnings
```

`--repair COPY` takes one map, from a file or standard input, and works with `--bounds`. It swaps
positions back, closes rings and reverses backward ones, except in the doubtful cases below and in
NOTES.md. Nothing else is repaired, and every other byte is kept. It lists the swaps and closings,
counts the reversals, and then prints the check of the copy, whose exit code it takes. The copy is
kept even if it fails that check.

There's no copy if the map isn't JSON (exit code 1), if there are several maps, the map can't be
read, COPY is `-` or something is already there (2), or if it can't be written in full (3). A run
that's killed as it saves may leave a hidden file beside COPY, but never a part under that name.

### Where it won't guess
A swap is *weak* if its latitude is possible, so that only the bounds speak for it. A geometry with a
swap in doubt gets no repair of any kind, so the copy fails. Each rule that puts a swap in doubt
gives one note on standard error, once the copy is saved.

- **If the map gets any `outside-park` warning, its weak swaps are in doubt,** since what's outside
  may be swapped too. Correct it, or widen the bounds. A gate that really is outside stops them just
  the same. Other swaps are still made, so a park that straddles 90°E or 90°W can still be left half
  swapped, unless the bounds hold all of it.
- **A `crs` that gets `obsolete-crs` puts all the map's swaps in doubt,** on whichever object it is,
  unless it's `null` or the `name` in its `properties` ends in exactly `CRS84` or `:4326`. Convert the
  map, or remove a `crs` that's wrong. Only that name is read, so another system in degrees stops
  swaps too, and a map in meters with no `crs` is taken for degrees. Geometries with no swap still
  have their rings closed and reversed.
- **If some number is both a longitude and a latitude of the bounds, edges included, weak swaps are
  in doubt,** since a correct position just outside could fit when reversed. Look at each on a map,
  and swap it by hand. If the two ranges are close but don't meet, a correct position that strays
  far enough can still be moved.

**If a hole has a greater area than its outer ring, none of that polygon's rings is reversed,**
whichever way those two run, since they're probably in the wrong order. A ring that's flat, or whose
direction isn't judged, isn't compared, and equal areas stop nothing. This gives no note. It only
keeps the `backward-ring` warnings, so rings in the wrong order that have none still go unnoticed.

## What it checks

| Error | Meaning |
|-|-|
| `unclosed-ring` | A ring doesn't end exactly where it starts. |
| `swapped` | The latitude is impossible and the reverse is possible, or the point is in the park only when reversed. |
| `out-of-range` | The position isn't on the globe either way round. |
| `too-few-positions` | A line has fewer than 2 positions, or a ring fewer than 4. |
| `short-position`, `wrong-nesting` | A position lacks a number, or coordinates have too many or too few brackets. |
| `wrong-type`, `wrong-value` | A type is unknown or misplaced, or a value is of the wrong sort. |
| `missing-member`, `forbidden-member`, `repeated-member` | One of GeoJSON's own members is absent, belongs to another type, or comes twice. |
| `bad-bbox` | A bbox isn't two corners on the globe, with the southern one first. |
| `not-json` | The file isn't JSON in UTF-8, or nests more than 512 deep. Checking stops there, and no feature is named. |

| Warning | Meaning |
|-|-|
| `backward-ring` | An outer ring runs clockwise, or a hole counterclockwise. |
| `flat-ring` | A ring's area comes to zero, or it's too thin to tell which way it runs. |
| `ring-ends-spelling` | A ring's ends are equal but written differently, as `1` and `1.0` are. |
| `unsplit-crossing` | An edge, such as one from 179 to -179, would be drawn the long way around the globe. |
| `outside-park` | A position is outside `--bounds` both ways round. |
| `bbox-too-small` | A bbox leaves out some of its object's positions. |
| `long-position`, `nested-collection`, `obsolete-crs`, `byte-order-mark` | The file has something that the standards advise against or have dropped. |

A feature that's split at the antimeridian, like the example's Ridge trail, gets no report. Each of
its parts is checked by itself.

## What's left out
- Whether rings cross themselves or each other, whether holes are inside their outer ring, and
  whether the parts of a split feature meet.
- Altitudes, beyond being numbers and matching at a ring's ends. That includes a bbox's, and whether
  it has as many dimensions as its geometry.
- What's inside `properties` and foreign members, and whether ids are unique.
- The RFC's advice on decimal places, on a GeometryCollection that could be a simpler type, and on
  I-JSON, apart from repeats of GeoJSON's own members.
- Other coordinate systems, GeoJSON text sequences and `geo:` URIs.

A map is held in memory. One of 100 MB took about a second and 500 to 750 MB. One with very short
numbers, or a problem at every position, can take 50 times its size. Repairing 100 MB took about
4 seconds and 900 MB, or 1.7 GB when it was all one ring.

## What's proved, and what's tested
The proofs start once a map's JSON has been read, and stop before anything is turned into text. They
hold for every map and every park, in a run that doesn't crash.

- **The verdict.** A map passes just when it can be parsed, its structure is sound, every ring is
  closed, and no position is off the globe or looks swapped. So a backward ring or the antimeridian
  never fails it. src/structure.stet says what's sound: types, members, nesting, lengths and bboxes.
- **Closure.** A ring is reported as unclosed, at its last position, just when its ends differ in
  length or in the exact value of a number. If an end isn't a position, that's the error instead.
- **Direction.** A ring is called backward just when its signed area has the wrong sign for its
  role, unless it's a sliver or another that NOTES.md says isn't judged. Reversing a ring flips that
  sign. The area is that of the rounded positions, and rounding can't flip it unless it's a sliver.
- **Swaps.** A position is called swapped just when there's one of the two kinds of evidence, and
  neighbors with the same fault are reported at the first. Angles are rounded correctly to 12 places.
- **The antimeridian.** Each part of a split feature is judged by itself. A crossing is only reported
  between neighbors in one line or ring, and never in a part that keeps to one side. Bounds across
  the antimeridian hold their two sides, and none of the globe between them.
- **Coverage.** All of that holds for every geometry, in any Feature or collection. The check doesn't
  look inside an object of unknown type, a forbidden or foreign member, or the earlier of two
  repeated members. Each of those but a foreign member fails the map.
- **The report.** Sorting loses no problem, and each one's line and column are those of the byte
  offset that it was given.
- **The exit code.** Without `--repair`, and unless the command line is refused, each file that's
  named is checked, against `--bounds` if it's given. The code is the worst of theirs, and is 0 only
  if each was read and passed, and printing didn't fail.
- **The extent.** It counts just the positions that aren't malformed, swapped or out of range, and is
  `none` just when there are none. With it as the park, none of them is swapped or outside. Its south
  and north edges have no margin.
- **The extent's width.** It has no margin either. A map that fits in half the globe, or has
  positions at both -180 and 180, gets the narrowest box that holds it, and no other map's box
  crosses the antimeridian. All of this relies on finding the longitudes that each line and ring
  passes over, which is only tested, as is recognizing a mask of the world. Any other edge that gets
  `unsplit-crossing` counts only by its ends, so the box may leave out the rest of it.
- **Repairs.** Swapping back, closing and reversing each do just what NOTES.md says to the positions
  that they're given. A geometry whose swaps are in doubt is left alone. In any other, no position is
  lost, no number is altered, each change is recorded, and repairing those positions again would
  change nothing. No polygon ends up with a reversed ring and a hole that's judged larger than its
  outer ring.
- **Doubts.** Each geometry that a repair takes up has its weak swaps put in doubt if the map gets
  `outside-park` or the bounds overlap, and all its swaps if a doubtful `crs` was found. Finding one is
  only tested.
- **Files.** Only `--repair` writes a file: once, under the name COPY, with the repair's bytes. It
  uses std's `save_new`, which refuses a name that's taken. (On some shared folders, that could still
  replace a file that another program creates at the same moment.) A repair succeeds only if the copy
  was saved and passed the check.

These are only tested:
- Reading JSON and its offsets, which is compared with another reader, and splitting `--bounds` at
  its commas.
- Which error a malformed map gets and where, and the warnings other than `backward-ring`,
  `outside-park` and `unsplit-crossing`. That includes whether a bbox covers its object.
- Each problem's feature, path and wording, the counts, and the text that's printed.
- Which number each kind of failure exits with, including that a repair that's refused or can't be
  saved doesn't exit with 0.
- The rest of an extent: choosing between two boxes that are as narrow, that the printed line reads
  back as the same bounds, and that `--extent` changes no other line.
- The rest of a repair: finding each geometry's positions, which steps it gets and in what order,
  writing the copy's text, listing and counting the changes, and leaving no copy after a failure. So
  it's only tested that every other byte is kept, and that a copy that's read back needs no more
  repair.
- The notes on doubtful swaps, and that such a swap reaches the copy's text as it was, and so fails it.
- That no file crashes it. No index or arithmetic in this project's code can fail, apart from counts
  that would have to pass 2^63. But a few assumptions, such as that an offset is within the file,
  are checked at run time by a `panic`, and no proof covers the libraries, memory or the stack.

The tests include generated maps of every type of geometry, with planted mistakes whose features,
lines, columns and paths are compared, maps with misplaced objects or damaged bytes or values, and
thin rings whose direction is compared with exact arithmetic. Repaired copies and their listings are
compared with a separate model's, byte for byte, and saving is tried on a failing disk and in a race.
Extents are compared with a slow search of every pair of edges.
