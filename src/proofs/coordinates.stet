// Lemmas for coordinates.stet's claims.
part of coordinates

// Whether this many arrays enclose each number, and there's nothing else.
spec fn has_depth(value: Value, depth: Int) -> Bool {
  decreases max(depth, 0)

  if depth <= 0 { return depth == 0 and value.content is :number(_) }
  items_of(value).size > 0 and every item in items_of(value) { has_depth(item, depth - 1) }
}

// Skipping coordinates that are nested wrongly hides no mark or point, since they have no position.
proof fn misnested_shape_is_unmarked(coordinates: Value, shape: Shape, depth: Int, park: Bounds?) {
  require has_depth(coordinates, depth), depth != shape.depth

  claim marks_due(parts_of_shape(coordinates, shape), park).size == 0
  claim points_due(parts_of_shape(coordinates, shape), park).size == 0

  parts = parts_of_shape(coordinates, shape)
  if shape is :polygons { polygons_have_depth(items_of(coordinates), depth - 1) }
  prove every part in parts {
    every value in part.positions { not is_position(value) }
  } by {
    cases shape
  }

  prove every part in parts { part_marks(part, park).size == 0 } by {
    no_position_no_mark(part, park)
  }
}

proof fn polygons_have_depth(polygons: [Value], depth: Int) {
  require depth != 3, every polygon in polygons { has_depth(polygon, depth) }

  claim every part in polygons.flat_map(polygon => rings_of(polygon)) {
    every value in part.positions { not is_position(value) }
  }

  if polygons.last() is some(last) {
    polygons_have_depth(polygons[..polygons.size - 1], depth)
    prove every part in rings_of(last) {
      every value in part.positions { has_depth(value, depth - 2) }
    }
  }
}

proof fn no_position_no_mark(part: Part, park: Bounds?) {
  require every value in part.positions { not is_position(value) }

  claim part_marks(part, park).size == 0

  prove every n in 0..=part.positions.size { place_marks(part.positions[..n], park).size == 0 }
  prove every n in 0..=part.positions.size { edge_marks(part.positions[..n], park).size == 0 }
}

proof fn misnested_shape_is_unsound(coordinates: Value, shape: Shape, depth: Int) {
  require has_depth(coordinates, depth), depth != shape.depth

  claim not has_shape(coordinates, shape)

  // Follow the first item down to a number.
  if items_of(coordinates).first() is some(a) {
    prove has_depth(a, depth - 1)
    if items_of(a).first() is some(b) {
      prove has_depth(b, depth - 2)
      if items_of(b).first() is some(c) {
        prove has_depth(c, depth - 3)
        if items_of(c).first() is some(d) { prove has_depth(d, depth - 4) }
      }
    }
  }
}
