# parkcheck

Checks a park's GeoJSON maps (RFC 7946) before they're published, and reports each problem with its
feature and its place in the file. It only reads, and offers no repairs.

    stet build -o tmp/parkcheck
    tmp/parkcheck --bounds 179.8,-17,-179.8,-16.6 examples/park.geojson

```
examples/park.geojson:6:52: error: feature 1 "Lookout bench" (id "b-7"): [-16.81, 179.95] looks swapped: its latitude is impossible, and longitude goes first [swapped]
    at features[0].geometry.coordinates
examples/park.geojson:19:64: error: feature 3 "Picnic lawn": the ring isn't closed: it starts at [179.91, -16.83] but ends at [179.91, -16.82] [unclosed-ring]
    at features[2].geometry.coordinates[0][3]
examples/park.geojson:25:9: warning: feature 4 "Lily pond": the outer ring runs clockwise, but should run counterclockwise [backward-ring]
    at features[3].geometry.coordinates[0]
examples/park.geojson: failed: 4 features, 2 errors, 1 warning
```

Give it any number of files, or none to read standard input. Lines, columns and features count from
1, and the indexes in a path from 0. Positions in a row that are misplaced in the same way are
reported once, at the first, with their count.

`--bounds WEST,SOUTH,EAST,NORTH` is optional, and gives the park's edges in degrees. If west is
greater than east, as above, the park crosses the antimeridian. Without it, a swap is only noticed
where it makes the latitude impossible, so give it for a park between 90°W and 90°E.

It exits with 0 if no map has an error, even with warnings, and 1 if one has. It exits with 2 for a
wrong option or a file that can't be read, and 3 if the report couldn't be written.

## What it checks

| Error | Meaning |
|-|-|
| `unclosed-ring` | A ring doesn't end exactly where it starts. |
| `swapped` | The latitude is impossible and the reverse is possible, or the point is in the park only when reversed. |
| `out-of-range` | The position isn't on the globe either way round. |
| `too-few-positions` | A line has fewer than 2 positions, or a ring fewer than 4. |
| `short-position`, `wrong-nesting` | A position lacks a number, or coordinates have too many or too few brackets. |
| `wrong-type`, `wrong-value` | A type is unknown or misplaced, or a value is of the wrong sort. |
| `missing-member`, `forbidden-member`, `repeated-member` | One of GeoJSON's own members is absent, belongs to another type, or comes twice. |
| `bad-bbox` | A bbox isn't two corners on the globe, with the southern one first. |
| `not-json` | The file isn't JSON in UTF-8, or nests more than 512 deep. Checking stops there, and no feature is named. |

| Warning | Meaning |
|-|-|
| `backward-ring` | An outer ring runs clockwise, or a hole counterclockwise. |
| `flat-ring` | A ring's area comes to zero, so it has no direction. |
| `ring-ends-spelling` | A ring's ends are equal but written differently, as `1` and `1.0` are. |
| `unsplit-crossing` | An edge, such as one from 179 to -179, would be drawn the long way around the globe. |
| `outside-park` | A position is outside `--bounds` both ways round. |
| `bbox-too-small` | A bbox leaves out some of its object's positions. |
| `long-position`, `nested-collection`, `obsolete-crs`, `byte-order-mark` | The file has something that the standards advise against or have dropped. |

A feature that's split at the antimeridian, like the example's Ridge trail, gets no report. Each of
its parts is checked by itself.

## What's left out
- Whether rings cross themselves or each other, whether holes are inside their outer ring, and
  whether the parts of a split feature meet.
- Altitudes, beyond being numbers and matching at a ring's ends. That includes a bbox's, and whether
  it has as many dimensions as its geometry.
- What's inside `properties` and foreign members, and whether ids are unique.
- The RFC's advice on decimal places, on a GeometryCollection that could be a simpler type, and on
  I-JSON, apart from repeats of GeoJSON's own members.
- Other coordinate systems, GeoJSON text sequences and `geo:` URIs.

A map is held in memory. One of 100 MB took about a second and 600 MB.

## What's proved, and what's tested
These are proved for every input, of the functions that decide them:
- Given a ring's two ends, it's an error just when they differ in length or in any number. Comparing
  two numbers exactly is only tested.
- Given a ring's points, it's called backward just when its signed area has the wrong sign for its
  role, and that's only ever a warning. Reversing a ring flips that sign.
- A position is called swapped just when there's one of the two kinds of evidence. One that's in the
  park, or on the globe if there are no bounds, is never reported as misplaced.
- Bounds across the antimeridian hold their two sides, and none of the globe between them. An edge
  that keeps to one side of the antimeridian and the prime meridian is never called a crossing.
- A report passes just when it has no error.

The rest is only tested: reading JSON and numbers, the rules on members and bboxes, that every ring
and position reaches the functions above, that split parts stay apart, the features, lines and
columns in the report, the exit codes, and that damaged files don't crash it. The tests include
generated maps with planted mistakes, and a comparison with another JSON reader.

As it runs, the limits in package.stet let it read the files that you name, and write none.
