# Reviews

## 2027-01-06, at 210cd33: no bug found

### What I tried
- 6,000 generated maps of every type, around the antimeridian and the poles, with odd spacing, byte
  order marks, exponents and 13 decimal places. Each extent, and each repaired copy's values, matched
  a model written for this review. `--extent` changed no other line, exit code or copy, and a second
  repair changed nothing.
- Files: links, pipes, the same file twice, long and non-UTF-8 names, a map cut at every byte, UTF-16,
  the report piped back in, 5,000 maps in one run, and 20 repairs racing for one COPY.
- Text: lone surrogates, terminal escapes, GeoJSON inside `properties` and foreign members, and two
  maps in one file.
- Size: maps of up to 60 MB, with a million problems, 250 nested collections, a million members, or
  numbers of ten million digits. None crashed or took over 3 seconds.

### For the owner to decide
Each of these follows NOTES.md or README.md, but could hurt a user. The worst is first.

1. **A mask of the world gets an extent that leaves out most of it.** This mask has a hole for a park:

       {"type":"Polygon","coordinates":[[[-180,-85],[180,-85],[180,85],[-180,85],[-180,-85]],
       [[-122.31,47.6],[-122.31,47.61],[-122.3,47.61],[-122.31,47.6]]]}

   `--extent` prints `180,-85,-122.3,85`, a strip of the Pacific. Without the hole it prints
   `180,-85,-180,85`, which has no width. The ticket's outermost positions give `-180,-85,180,85`.
   The map passes, and its two `unsplit-crossing` warnings don't mention the extent. Should an edge
   from -180 to 180 count in full?
2. **The extent of a map with unnoticed swaps makes `--repair` spoil a good map.** Without `--bounds`,
   a London MultiPoint written latitude first, `[[51.50,-0.12],[51.51,-0.10]]`, passes with the extent
   `51.5,-0.12,51.51,-0.1`. With that as the next survey's `--bounds`, `--repair` turns the correct
   Point `[-0.11,51.505]` into `[51.505,-0.11]`. It lists the swap, and the copy passes. And if just
   one position of the first map is swapped, the extent is `-0.12,-0.11,51.505,51.51`, which hides such
   swaps from then on. Should the README say to look at an extent on a map before using it as bounds?
3. **Repair can remove the only sign that a polygon's rings are in the wrong order.** In the Polygon
   `[[[1,1],[2,2],[2,1],[1,1]],[[0,0],[0,9],[9,9],[9,0],[0,0]]]`, the hole surrounds the outer ring,
   and both run clockwise. Only the outer one is called backward, so it's reversed, and the copy passes
   with no warning. Should any hole that's larger than its outer ring stop the reversal?
4. **A map far from the antimeridian can get an extent that crosses it.** Two Seattle benches, one
   with its minus sign lost, `[[-122.31,47.6],[122.3,47.61]]`, pass with `122.3,47.6,-122.31,47.61`.
   That looks like a small box with one sign wrong, but spans the Pacific. This bears on the open
   question in NOTES.md.

## 2027-01-06, at 9168649: no bug found

### What I tried
This looked where the review above didn't.
- The check itself: on 4,000 generated maps, over half of them with `--bounds`, and many with bboxes,
  the exit code and each problem's kind, feature, path, line and column matched a model written for
  this review. On 20,000 scraps of JSON, it accepted just those that Python does.
- The command line: about 45 odd forms, such as repeated or empty options, `- -`, a COPY that ends in
  `/`, and closed standard streams.
- Interruptions: 64 repairs stopped by four signals, most as they saved. None left a part at COPY,
  and the next repair removed the hidden file. Also a map that's renamed over, cut or rewritten as
  it's read, a terminal, non-blocking pipes, and input or output that stalls for five minutes.
- Size: a 4.7 GB map with a 315 MB string (14 seconds to check, 30 to repair), a million separate
  lines at the antimeridian, 300,000 bboxes in one feature, and exponents of a million digits.

### For the owner to decide
Each of these follows NOTES.md or README.md, or isn't covered by them, but could hurt a user. The
worst is first.

1. **Repair can leave a map half swapped, and pass it.** Both of these London benches are written
   latitude first, and the second stands 11 m north of the bounds:

       {"type":"GeometryCollection","geometries":[{"type":"Point","coordinates":[51.505,-0.11]},
       {"type":"Point","coordinates":[51.5101,-0.11]}]}

   With `--bounds -0.12,51.5,-0.1,51.51`, `--repair` swaps only the first back. The second stays in
   the Indian Ocean with just an `outside-park` warning, and the exit code is 0. The copy's extent is
   `-0.11,-0.11,51.5101,51.505`. An extent has no margin, so a new bench just outside it is likely.
   Should the README say to widen an extent before using it as bounds?
2. **Where longitude and latitude are about equal, repair can bend a correct trail.** Take a park in
   Egypt with `--bounds 30.5,30.51,30.53,30.55`, and a LineString that dips 550 m south of them,
   `[[30.505,30.54],[30.52,30.505],[30.51,30.545]]`. Its middle position fits when reversed, and its
   ends count as surely right, so `--repair` moves the middle 2 km to `[30.505,30.52]`. It lists the
   swap, and the copy passes with no warning. Should bounds that overlap their own reverse get a note?
3. **A bbox with west and east mixed up can pass with no warning.** This one covers every longitude
   except the lawn's own, but each corner of the lawn is on its edge:

       {"type":"Polygon","bbox":[-122.295,47.6,-122.31,47.612],"coordinates":[[[-122.31,47.6],
       [-122.295,47.6],[-122.295,47.612],[-122.31,47.612],[-122.31,47.6]]]}

   The same four numbers get a note as `--bounds`. Should a bbox get one too?
4. **Repair swaps positions in a map that says it isn't in degrees.** With a `crs` that names a site
   grid in meters, the Point `[40,120]` becomes `[120,40]`. The swap is listed, and the copy passes
   with just `obsolete-crs`. Should such a `crs` stop swaps?
5. **A map that's overwritten in place as it's read can give a mixed copy.** During the repair of a
   150 MB map, I changed its first position and then its last, keeping its size. In five runs of five,
   the copy had the old first and the new last, and passed with no warning. A map that was renamed
   over or cut gave no wrong copy. Should any change during the read be refused?
