import ./helpers { collection, feature, geometry, geometry_collection, kinds, messages }

fn polygon(rings: Str) -> Text { geometry("Polygon", "[{rings}]") }

const outer = "[[0, 0], [9, 0], [9, 9], [0, 9], [0, 0]]"
const open_hole = "[[1, 1], [1, 2], [2, 2], [2, 1]]"

fn ring_between(first: Str, last: Str) -> Text { polygon("[{first}, [9, 1], [9, 9], {last}]") }

test "an unclosed ring is an error at its last position" {
  expect messages(ring_between("[1, 1]", "[1, 9]"))
    == "62: the ring isn't closed: it starts at [1, 1] but ends at [1, 9]"
}

test "no gap is too small, and altitude counts" {
  last = each("[1.000000000000000000001, 1]", "[1, 0.99999999]", "[1, 1, 0]")
  expect kinds(ring_between("[1, 1]", last)) == [:unclosed_ring]
  expect kinds(ring_between("[1, 1, 5]", "[1, 1, 6]")) == [:unclosed_ring]
}

test "ends that are equal but written differently are only a warning" {
  expect kinds(ring_between("[1, 0]", each("[1.0, 0]", "[1, -0]"))) == [:ring_ends_spelling]
  expect kinds(ring_between("[1, 0]", "[ 1,0 ]")) == []
}

test "every ring is checked, wherever it is" {
  expect kinds(polygon("{outer}, {open_hole}, {open_hole}")) == [:unclosed_ring, :unclosed_ring]
  parts = geometry("MultiPolygon", "[[{outer}], [{outer}, {open_hole}]]")
  expect kinds(collection([feature(geometry_collection([parts]))])) == [:unclosed_ring]
}

test "another problem in the ring doesn't hide that it's unclosed" {
  expect kinds(polygon("[[0, 0], [1, 0], [1, 1]]")) == [:too_few_positions, :unclosed_ring]
  expect kinds(polygon("[[0, 0], null, [1, 1], [0, 1]]")) == [:wrong_value, :unclosed_ring]
}

test "a line needn't be closed" { expect kinds(geometry("LineString", open_hole)) == [] }

const backward_outer = "[[0, 0], [0, 9], [9, 9], [9, 0], [0, 0]]"
const hole = "[[1, 1], [1, 2], [2, 2], [2, 1], [1, 1]]"
const backward_hole = "[[1, 1], [2, 1], [2, 2], [1, 2], [1, 1]]"

test "the outer ring runs counterclockwise, and holes clockwise" {
  expect kinds(polygon("{outer}, {hole}, {hole}")) == []
  expect messages(polygon("{backward_outer}, {hole}, {backward_hole}")) == """
    37: the outer ring runs clockwise, but should run counterclockwise
    121: this hole runs counterclockwise, but should run clockwise
    """
}

test "each part of a MultiPolygon has its own outer ring" {
  expect kinds(geometry("MultiPolygon", "[[{outer}, {hole}], [{outer}]]")) == []
  expect kinds(geometry("MultiPolygon", "[[{outer}], [{backward_outer}]]")) == [:backward_ring]
}

test "a ring that's both backward and unclosed gets both reports" {
  expect kinds(polygon(open_hole)) == [:backward_ring, :unclosed_ring]
}

test "a ring that starts with a right turn can still be counterclockwise" {
  expect kinds(polygon("[[4, 2], [2, 2], [2, 4], [0, 4], [0, 0], [4, 0], [4, 2]]")) == []
}

test "a tiny ring far from the origin has the right direction" {
  (a, b, c) = ("[179.9, 89.9]", "[179.900000000001, 89.9]", "[179.9, 89.900000000001]")
  expect kinds(polygon("[{a}, {b}, {c}, {a}]")) == []
  expect kinds(polygon("[{a}, {c}, {b}, {a}]")) == [:backward_ring]
}

test "a ring with no area is neither forward nor backward" {
  expect kinds(polygon("[[0.1, 0.3], [0.2, 0.6], [0.7, 2.1], [0.1, 0.3]]")) == [:flat_ring]
  expect kinds(polygon("[[0, 0], [1, 1], [1, 0], [0, 1], [0, 0]]")) == [:flat_ring]
}

test "swapping mirrors a ring, so a swapped ring isn't also called backward" {
  expect kinds(polygon("[[47, -122], [47, -121], [48, -121], [47, -122]]")) == [:swapped]
}

test "a sliver that's left by clipping isn't given the wrong direction" {
  // By exact arithmetic, a, b, c is counterclockwise. Rounded to 12 places, it's clockwise.
  (a, c) = ("[-122.292785, 47.602288]", "[-122.29184, 47.603189]")
  b = "[-122.29275609246602, 47.60231556157471]"
  expect kinds(polygon(each("[{a}, {b}, {c}, {a}]", "[{a}, {c}, {b}, {a}]"))) == [:flat_ring]
}

// These are in units of 10^-15 of a degree, so rounding moves a corner by up to 500.
type Step = Int where -5_000_000 <= it <= 5_000_000
type Wobble = Int where -4_000 <= it <= 4_000
type Steps = Int where -9 <= it <= 9

// A corner that's near a straight line, some number of steps along it.
data NearLine { steps: Steps, east: Wobble, north: Wobble }
data ThinRing { east: Step, north: Step, start: [NearLine; 3], rest: List<NearLine>, role: Role }

test "however thin a ring is, it's never given the wrong direction" (ring: ThinRing) {
  corners = (copy ring.start[..] + ring.rest + [ring.start[0]]).map(
    near => (near.steps * ring.east + near.east, near.steps * ring.north + near.north)
  )
  var area = 0, length = 0
  for i in 1..corners.size {
    ((x, y), (next_x, next_y)) = (corners[i - 1], corners[i])
    area += x * next_y - next_x * y
    length += (next_x - x).abs() + (next_y - y).abs() + 1_000
  }

  positions = corners.map(((x, y)) => {
    "[{x - 122_300_000_000_000_000}e-15, {y + 47_600_000_000_000_000}e-15]"
  })

  written = "[{positions.join(", ")}]"
  found = kinds(polygon(if ring.role is :outer { written } else { "{outer}, {written}" }))

  // Only a ring that's a few units of the 12th place thick may go without a direction.
  if area.abs() > 4_000 * length or found != [:flat_ring] {
    expect area != 0
    expect found == if (area > 0) == (ring.role is :outer) { [] } else { [:backward_ring] }
  }
}
