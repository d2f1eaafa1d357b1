// How far rounding can move a loop's area.
part of winding

// What rounding a point adds to the edge that leaves it, and takes from the one that arrives. These
// cancel around a loop, so the error depends on the loop's size and not on where it is.
spec fn drift(place: Unrounded, point: Point, scale: Int) -> Int {
  scale * (place.longitude * point.latitude - point.longitude * place.latitude)
}

proof fn product_is_bounded(a: Int, b: Int, limit: Int) {
  require a.abs() <= limit

  claim (a * b).abs() <= limit * b.abs()
}

proof fn edge_error(p: Unrounded, q: Unrounded, a: Point, b: Point, scale: Int) {
  require scale > 0, rounds_to(p, a, scale), rounds_to(q, b, scale)

  spec error =
    exact_cross(p, q) - scale * scale * cross(a, b) - drift(p, a, scale) + drift(q, b, scale)
  claim error.abs() <= scale * scale * edge_slack(a, b)

  (px, py) = (p.longitude - scale * a.longitude, p.latitude - scale * a.latitude)
  (qx, qy) = (q.longitude - scale * b.longitude, q.latitude - scale * b.latitude)
  (dx, dy) = (b.longitude - a.longitude, b.latitude - a.latitude)

  // What's left depends only on the edge's extent, and on how far its ends were moved.
  prove error == scale * ((px + qx) * dy - (py + qy) * dx) + px * qy - qx * py
  terms_are_bounded(px, py, qx, qy, dx, dy, scale)
}

proof fn terms_are_bounded(px: Int, py: Int, qx: Int, qy: Int, dx: Int, dy: Int, scale: Int) {
  require 2 * px.abs() <= scale, 2 * py.abs() <= scale, 2 * qx.abs() <= scale, 2 * qy.abs() <= scale

  claim (scale * ((px + qx) * dy - (py + qy) * dx) + px * qy - qx * py).abs()
    <= scale * scale * (dx.abs() + dy.abs() + 1)

  // Each product is bounded by itself.
  product_is_bounded(px + qx, dy, scale)
  product_is_bounded(py + qy, dx, scale)
  product_is_bounded((px + qx) * dy - (py + qy) * dx, scale, scale * (dx.abs() + dy.abs()))
  product_is_bounded(2 * px, qy, scale)
  product_is_bounded(2 * qx, py, scale)
}

proof fn path_error(places: [Unrounded], points: [Point], scale: Int) {
  require scale > 0, places.size == points.size > 0
  require every i in 0..points.size { rounds_to(places[i], points[i], scale) }

  spec last = points.size - 1
  spec drifted = drift(places[0], points[0], scale) - drift(places[last], points[last], scale)
  claim (exactly_swept(places) - scale * scale * swept(points) - drifted).abs()
    <= scale * scale * path_slack(points)

  if last > 0 {
    path_error(places[..last], points[..last], scale)
    edge_error(places[last - 1], places[last], points[last - 1], points[last], scale)
  }
}

proof fn sign_survives(exact: Int, rounded: Int, slack: Int, scale: Int) {
  require scale > 0, (exact - scale * rounded).abs() <= scale * slack

  claim rounded.abs() <= slack or (exact > 0 and rounded > 0) or (exact < 0 and rounded < 0)
}
