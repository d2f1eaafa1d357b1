// A lemma for ring.stet's claims.
part of ring

proof fn edges_are_read(points: [Point], items: [Value], park: Bounds?) {
  require points.size == items.size,
    every i in 0..items.size { point_of(items[i], park) == points[i] }

  claim (edge_marks(items, park).size > 0)
    == any i in 1..points.size { is_stretched(points[i - 1], points[i]) }

  if items.size > 0 {
    edges_are_read(points[..items.size - 1], items[..items.size - 1], park)
  }
}
