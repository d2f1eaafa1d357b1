#!/bin/sh
# Runs large maps through the built program. Each is all on one line, as exports often are, so work
# that grew with the square of the size would not finish.
set -eu

# 100,000 features, each with a backward ring.
awk 'BEGIN {
  printf "{\"type\":\"FeatureCollection\",\"features\":["
  for (i = 1; i <= 100000; i++) {
    printf "%s{\"type\":\"Feature\",\"id\":%d,\"properties\":{},", (i > 1 ? "," : ""), i
    printf "\"geometry\":{\"type\":\"Polygon\",\"coordinates\":[[[0,0],[0,1],[1,1],[0,0]]]}}"
  }
  printf "]}"
}' > many
"$PROGRAM" many > out
grep -qF 'feature 100000 (id 100000): the outer ring runs clockwise' out
grep -qxF 'many: passed: 100,000 features, 0 errors, 100,000 warnings' out

# One counterclockwise ring of a million positions, whose last is a little off.
awk 'BEGIN {
  printf "{\"type\":\"Polygon\",\"coordinates\":[["
  for (i = 0; i < 1000000; i++) printf "[10.%06d,50],", i
  printf "[10.5,51],[10.000000,50.000000000000000001]]]}"
}' > long
code=0
"$PROGRAM" long > out || code=$?
[ "$code" = 1 ]
grep -qxF '    at coordinates[0][1000001]' out
grep -qxF 'long: failed: 0 features, 1 error, 0 warnings' out

# Both are repaired.
"$PROGRAM" --repair many.new many > out
grep -qxF 'many: repaired: 0 positions swapped back, 0 rings closed, 100,000 rings reversed' out
sed 's/\[0,1\],\[1,1\]/[1,1],[0,1]/g' many | cmp - many.new
"$PROGRAM" --repair long.new long > out
grep -qxF 'long: repaired: 0 positions swapped back, 1 ring closed, 0 rings reversed' out
sed 's/]]]}$/],[10.000000,50]]]}/' long | cmp - long.new

# One polygon with 100,000 holes. Each of its rings is swapped, unclosed and backward.
awk 'BEGIN {
  printf "{\"type\":\"Polygon\",\"coordinates\":[["
  for (i = 0; i < 100000; i++) printf "[9,100.%06d],", i
  printf "[0,101]]"
  for (i = 0; i < 100000; i++) printf ",[[7,100.6],[7,100.7],[8,100.6]]"
  printf "]}"
}' > holes
"$PROGRAM" --repair holes.new holes > out
grep -qxF 'holes: repaired: 400,001 positions swapped back, 100,001 rings closed, 100,001 rings reversed' out
grep -qxF 'holes.new: passed: 0 features, 0 errors, 0 warnings' out

# A million benches on both sides of the antimeridian, in no order. None is outside their extent.
awk 'BEGIN {
  printf "{\"type\":\"MultiPoint\",\"coordinates\":[[180,-17]"
  for (i = 0; i < 1000000; i++) printf ",[%s179.%06d,-16]", (i % 2 ? "-" : ""), i * 7919 % 1000000
  printf "]}"
}' > benches
"$PROGRAM" --extent benches > out
grep -qxF 'benches: extent: 179,-17,-179.000001,-16' out
"$PROGRAM" --bounds 179,-17,-179.000001,-16 benches > out
grep -qxF 'benches: passed: 0 features, 0 errors, 0 warnings' out

# 100,000 benches whose swaps all three rules put in doubt. Each rule gives one note.
awk 'BEGIN {
  printf "{\"type\":\"GeometryCollection\",\"geometries\":["
  for (i = 0; i < 100000; i++) printf "{\"type\":\"Point\",\"coordinates\":[25.%06d,10]},", i
  printf "{\"type\":\"Point\",\"crs\":{},\"coordinates\":[50,50]}]}"
}' > doubts
code=0
"$PROGRAM" --bounds 0,5,20,30 --repair doubts.new doubts > out 2> err || code=$?
[ "$code" = 1 ]
[ "$(grep -c . err)" = 3 ]
cmp doubts doubts.new
