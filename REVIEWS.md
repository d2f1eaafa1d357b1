# Reviews

## 2027-01-06, at 210cd33: no bug found

### What I tried
- 6,000 generated maps of every type, around the antimeridian and the poles, with odd spacing, byte
  order marks, exponents and 13 decimal places. Each extent, and each repaired copy's values, matched
  a model written for this review. `--extent` changed no other line, exit code or copy, and a second
  repair changed nothing.
- Files: links, pipes, the same file twice, long and non-UTF-8 names, a map cut at every byte, UTF-16,
  the report piped back in, 5,000 maps in one run, and 20 repairs racing for one COPY.
- Text: lone surrogates, terminal escapes, GeoJSON inside `properties` and foreign members, and two
  maps in one file.
- Size: maps of up to 60 MB, with a million problems, 250 nested collections, a million members, or
  numbers of ten million digits. None crashed or took over 3 seconds.

### For the owner to decide
Each of these follows NOTES.md or README.md, but could hurt a user. The worst is first.

1. **A mask of the world gets an extent that leaves out most of it.** This mask has a hole for a park:

       {"type":"Polygon","coordinates":[[[-180,-85],[180,-85],[180,85],[-180,85],[-180,-85]],
       [[-122.31,47.6],[-122.31,47.61],[-122.3,47.61],[-122.31,47.6]]]}

   `--extent` prints `180,-85,-122.3,85`, a strip of the Pacific. Without the hole it prints
   `180,-85,-180,85`, which has no width. The ticket's outermost positions give `-180,-85,180,85`.
   The map passes, and its two `unsplit-crossing` warnings don't mention the extent. Should an edge
   from -180 to 180 count in full?
2. **The extent of a map with unnoticed swaps makes `--repair` spoil a good map.** Without `--bounds`,
   a London MultiPoint written latitude first, `[[51.50,-0.12],[51.51,-0.10]]`, passes with the extent
   `51.5,-0.12,51.51,-0.1`. With that as the next survey's `--bounds`, `--repair` turns the correct
   Point `[-0.11,51.505]` into `[51.505,-0.11]`. It lists the swap, and the copy passes. And if just
   one position of the first map is swapped, the extent is `-0.12,-0.11,51.505,51.51`, which hides such
   swaps from then on. Should the README say to look at an extent on a map before using it as bounds?
3. **Repair can remove the only sign that a polygon's rings are in the wrong order.** In the Polygon
   `[[[1,1],[2,2],[2,1],[1,1]],[[0,0],[0,9],[9,9],[9,0],[0,0]]]`, the hole surrounds the outer ring,
   and both run clockwise. Only the outer one is called backward, so it's reversed, and the copy passes
   with no warning. Should any hole that's larger than its outer ring stop the reversal?
4. **A map far from the antimeridian can get an extent that crosses it.** Two Seattle benches, one
   with its minus sign lost, `[[-122.31,47.6],[122.3,47.61]]`, pass with `122.3,47.6,-122.31,47.61`.
   That looks like a small box with one sign wrong, but spans the Pacific. This bears on the open
   question in NOTES.md.
