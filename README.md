# parkcheck

parkcheck is a terminal command that checks a park's maps of benches, trails and boundaries before
they're published. It reads GeoJSON (RFC 7946), and finds mistakes such as a polygon's ring that
isn't closed or runs the wrong way, or a position that's written latitude first. It reports each one
with its feature and its place in the file. It can also give a map's extent or write a repaired
copy, but it never changes a file that's already there.

## Checking a map
From the project's top folder, build the command and try it on the example map:

    stet build -o tmp/parkcheck
    tmp/parkcheck --bounds 179.8,-17,-179.8,-16.6 examples/park.geojson

```
examples/park.geojson:6:52: error: feature 1 "Lookout bench" (id "b-7"): [-16.81, 179.95] looks swapped: its latitude is impossible, and longitude goes first [swapped]
    at features[0].geometry.coordinates
examples/park.geojson:19:64: error: feature 3 "Picnic lawn": the ring isn't closed: it starts at [179.91, -16.83] but ends at [179.91, -16.82] [unclosed-ring]
    at features[2].geometry.coordinates[0][3]
examples/park.geojson:25:9: warning: feature 4 "Lily pond": the outer ring runs clockwise, but should run counterclockwise [backward-ring]
    at features[3].geometry.coordinates[0]
examples/park.geojson: failed: 4 features, 2 errors, 1 warning
```

Give it any number of files, or none to read standard input. Lines, columns and features count from
1, and the indexes in a path from 0. Positions in a row that are misplaced in the same way are
reported once, at the first, with their count.

`--bounds WEST,SOUTH,EAST,NORTH` is optional, and gives the park's edges in degrees. If west is
greater than east, as above, the park crosses the antimeridian. Without it, a swap is only noticed
where it makes the latitude impossible, so give it for a park between 90°W and 90°E.

It exits with 0 if no map has an error, even with warnings, and 1 if one has. It exits with 2 for a
wrong option or a file that can't be read, and 3 if the report couldn't be written. A closed pipe,
as after `| head`, ends it with 141.

## A map's extent

    tmp/parkcheck --extent examples/park.geojson

```
…
examples/park.geojson: extent: 179.91,-16.83,-179.96,-16.79
examples/park.geojson: failed: 4 features, 2 errors, 1 warning
```

`--extent` adds one line before each map's summary: the box around its positions, with no margin, in
the form that `--bounds` takes. Positions that are malformed, out of range or called swapped are
left out. It's `none` if no position counts or the file isn't JSON. With `--repair`, it's the
copy's.

The box usually runs from the least longitude to the greatest. It crosses the antimeridian instead,
with west greater than east, in either of two cases:

- The usual box would cover over half the globe, and one across the antimeridian needs half or less,
  as in this park.
- The map has positions at both -180 and 180, as a feature that's split there does.

The narrowest such box is used. It never cuts through a line or a ring, so a ring around a pole gets
-180 to 180. But an edge that gets `unsplit-crossing` counts only by its two ends.

A mask of the world gets -180 to 180. It's only recognized by a ring whose positions are all counted
and at 180 or -180, with some at each. A ring with a corner anywhere else, even at 179.9, has its
`unsplit-crossing` edges counted only by their ends, so its box may leave out most of it.

**Look at an extent on a map, and widen it, before you use it as `--bounds`.** If the map had swaps
that went unnoticed, its extent is wrong, and would hide them or have a repair swap correct
positions. And it has no margin, so next year's bench may be just outside it. One lost minus sign
can also give an extent across the antimeridian: benches at -122.31 and 122.3 get a box that spans
the Pacific.

## Repairing a map

    tmp/parkcheck --repair tmp/fixed.geojson examples/park.geojson

```
examples/park.geojson:6:52: repaired: feature 1 "Lookout bench" (id "b-7"): 1 position swapped back [swapped]
    at features[0].geometry.coordinates
examples/park.geojson:19:64: repaired: feature 3 "Picnic lawn": ring closed [unclosed-ring]
    at features[2].geometry.coordinates[0][3]
examples/park.geojson: repaired: 1 position swapped back, 1 ring closed, 1 ring reversed
tmp/fixed.geojson: passed: 4 features, 0 errors, 0 warnings
```

`--repair COPY` takes one map, from a file or standard input, and works with `--bounds`. It swaps
positions back, then closes rings, and then reverses backward ones, except in the cases below.
Nothing else is repaired, and every other byte is kept. It lists the swaps and closings, counts the
reversals, and then prints the check of the copy, whose exit code it takes. The copy is kept even if
it fails that check.

There's no copy if the map isn't JSON (exit code 1), if there are several maps, the map can't be
read, COPY is `-` or something is already there (2), or if it can't be written in full (3). A run
that's killed as it saves may leave a hidden file beside COPY, but never a part under that name.
Don't edit a map while it's being repaired, since one that's overwritten as it's read can give a
mixed copy.

### When a geometry is left alone
There are two reasons why a geometry with a swapped position gets no repair of any kind, so that the
copy fails. Each member of a GeometryCollection is judged by itself.

The first is an **unsure neighbor.** Each of the geometry's positions must be either swapped or
surely right, which means that it would be called swapped if it were reversed. One that's neither
may be swapped too, and half a trail swapped back is worse than none. This gives no note.

The second is a **doubt** about the whole map. There are three, and each that covers a swap gives
one note on standard error, once the copy is saved. A swap is *weak* if its latitude is possible, so
that only the bounds speak for it.

- **If the map gets any `outside-park` warning, its weak swaps are in doubt,** since what's outside
  may be swapped too. Correct it, or widen the bounds. A gate that really is outside stops them just
  the same. Other swaps are still made, so a park that straddles 90°E or 90°W can still be left half
  swapped, unless the bounds hold all of it.
- **A `crs` that gets `obsolete-crs` puts all the map's swaps in doubt,** on whichever object it is,
  unless it's `null` or the `name` in its `properties` ends in exactly `CRS84` or `:4326`. Convert
  the map, or remove a `crs` that's wrong. Only that name is read, so another system in degrees
  stops swaps too, and a map in meters with no `crs` is taken for degrees. Geometries with no swap
  still have their rings closed and reversed.
- **If some number is both a longitude and a latitude of the bounds, edges included, weak swaps are
  in doubt,** since a correct position just outside could fit when reversed. Look at each on a map,
  and swap it by hand. If the two ranges are close but don't meet, a correct position that strays
  far enough can still be moved.

### When a ring is left alone
- **A ring is left open** if it has fewer than three positions, if one is malformed or out of range,
  or if the new edge would be an unsplit crossing.
- **A ring isn't reversed** if it's left open, if it gets `flat-ring`, or if its direction isn't
  judged. Direction isn't judged while a ring has fewer than four positions, an unsplit crossing, or
  a position that's malformed, swapped or out of range.
- **If a hole has a greater area than its outer ring, none of that polygon's rings is reversed,**
  whichever way those two run, since they're probably in the wrong order. A ring that gets
  `flat-ring`, or whose direction isn't judged, isn't compared, and equal areas stop nothing. This
  gives no note. It only keeps the `backward-ring` warnings, so rings in the wrong order that have
  none still go unnoticed.

## What it checks

| Error | Meaning |
|-|-|
| `unclosed-ring` | A ring doesn't end exactly where it starts. |
| `swapped` | The latitude is impossible and the reverse is possible, or the point is in the park only when reversed. |
| `out-of-range` | The position isn't on the globe either way round. |
| `too-few-positions` | A line has fewer than 2 positions, or a ring fewer than 4. |
| `short-position`, `wrong-nesting` | A position lacks a number, or coordinates have too many or too few brackets. |
| `wrong-type`, `wrong-value` | A type is unknown or misplaced, or a value is of the wrong sort. |
| `missing-member`, `forbidden-member`, `repeated-member` | One of GeoJSON's own members is absent, belongs to another type, or comes twice. |
| `bad-bbox` | A bbox isn't two corners on the globe, with the southern one first. |
| `not-json` | The file isn't JSON in UTF-8, or nests more than 512 deep. Checking stops there, and no feature is named. |

| Warning | Meaning |
|-|-|
| `backward-ring` | An outer ring runs clockwise, or a hole counterclockwise. |
| `flat-ring` | A ring's area comes to zero, or it's too thin to tell which way it runs. |
| `ring-ends-spelling` | A ring's ends are equal but written differently, as `1` and `1.0` are. |
| `unsplit-crossing` | An edge, such as one from 179 to -179, would be drawn the long way around the globe. |
| `outside-park` | A position is outside `--bounds` both ways round. |
| `bbox-too-small` | A bbox leaves out some of its object's positions. |
| `long-position`, `nested-collection`, `obsolete-crs`, `byte-order-mark` | The file has something that the standards advise against or have dropped. |

A feature that's split at the antimeridian, like the example's Ridge trail, gets no report. Each of
its parts is checked by itself.

## What's left out
The check doesn't cover these things:
- Whether rings cross themselves or each other, whether holes are inside their outer ring, and
  whether the parts of a split feature meet.
- Altitudes, beyond being numbers and matching at a ring's ends. That includes a bbox's, and whether
  it has as many dimensions as its geometry.
- What's inside `properties` and foreign members, and whether ids are unique.
- What's inside an object of unknown type, a forbidden member, or the earlier of two repeated
  members. Each of those fails the map anyway.
- The RFC's advice on decimal places, on a GeometryCollection that could be a simpler type, and on
  I-JSON, apart from repeats of GeoJSON's own members.
- Other coordinate systems, GeoJSON text sequences and `geo:` URIs.

A bbox is only compared with its positions. So one that's too large passes, and so does one with
west and east mixed up, if all its positions are on its edges.

Only a lower-case `name` property names a feature. One with `Name` or `NAME` is reported by its
number and any id.

A map is held in memory. One of 100 MB took about a second and 500 to 750 MB. One with very short
numbers, or a problem at every position, can take 50 times its size. Repairing 100 MB took about
4 seconds and 900 MB, or 1.7 GB when it was all one ring.

## What's proved, and what's tested
These things are proved for every map and every park, in a run that doesn't crash. The proofs start
once the JSON has been read, and stop before anything is turned into text.

- **The verdict.** A map passes just when its structure is sound, every ring is closed, and no
  position is off the globe or looks swapped. A check of several maps succeeds only if each passes.
- **The main findings.** Unclosed and backward rings, unsplit crossings, and positions that are
  swapped, out of range or outside the park are reported just when their rules say so. The parts of
  a split feature are never joined.
- **The extent.** It counts just the positions that it should, and with it as the bounds, none of
  them is swapped or outside. It crosses the antimeridian only if it then covers half the globe or
  less, or the map has positions at both -180 and 180.
- **Repairs.** A repair loses none of the positions that it's given, alters no number, and leaves
  nothing for a second repair of them to do. It leaves alone a geometry with an unsure neighbor or a
  swap in doubt. No polygon ends up with both a reversed ring and a hole that's judged larger than
  its outer ring.
- **Files.** Only `--repair` writes a file, and only COPY, by a call that refuses a name that's
  taken. (On some shared folders, that could still replace a file that's created at the same
  moment.) A repair succeeds only if the copy was saved and passed the check.

Everything else is only tested, with examples, generated maps and slow models. That includes:

- Reading JSON, and the report's wording, feature names, paths and counts.
- Which error a malformed map gets, the other warnings, and each failure's exit code.
- Finding the longitudes that a line, a ring or a mask passes over, which the extent relies on.
- Finding a doubtful `crs` and each geometry's positions, the order of the repairs, and writing the
  copy and the notes. So it's only tested that the copy keeps every other byte, and fails if it
  still has a swap.
- That no file crashes the command.
