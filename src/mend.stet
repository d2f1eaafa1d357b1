// Decides one geometry's repairs, and makes them on its positions.
// It judges positions and rings by the same functions as the check.
part proofs/mend

import ./anatomy { items_of }
import ./antimeridian { is_stretched }
import ./bounds { Bounds }
import ./coordinates { Shape }
import ./doubt { Doubt }
import ./marks { is_called_backward, points_of }
import ./order { Order }
import ./promises { looks_swapped }
import ./remedies {
  area_if_judged, has_doubted_swap, has_larger_hole, has_swap, hides_no_misorder,
  is_called_unclosed, is_closing, is_due_closing, is_due_reversing, is_due_swapping, is_exchanged,
  is_faithful, is_held_back, is_order_in, is_reversing, is_settled, is_swapping, role_at,
}
import ./ring { Direction, Role, closure_problem, direction_of }
import ./survey { Survey, order_of }
import ./syntax { Value }
import ./vertex { vertex_of }
import ./winding { is_reverse, reversing_turns_it_around }

// The positions of a point, a line or a ring, and what has been done to them. A position or a
// number keeps its offset when it's moved, and `slots` has the offsets in the file's order.
pub data Chain {
  positions: List<Value>,
  slots: List<Size>,
  swaps: List<Size> = [],
  was_closed: Bool = false,
  was_reversed: Bool = false,
}

pub fn Chain.is_changed(self) -> Bool { not @swaps.is_empty() or @was_closed or @was_reversed }

// A polygon's rings, or all the chains of another sort of geometry.
pub type Group = List<Chain>

pub fn groups_of(coordinates: Value, shape: Shape) -> List<Group> {
  match shape {
    :point => [[chain_of([coordinates])]]
    :points | :line => [[chain_of(coordinates.items())]]
    :lines | :polygon => [chains_in(coordinates)]
    :polygons => coordinates.items().map(chains_in)
  }
}

fn chains_in(array: Value) -> Group { array.items().map(each => chain_of(each.items())) }

fn chain_of(take positions: List<Value>) -> Chain {
  Chain { slots: positions.map(position => position.offset), positions }
}

// Takes the doubts about the whole map, and returns those that cover one of this geometry's swaps.
pub fn mend(edit groups: List<Group>, shape: Shape, park: Bounds?, doubts: [Doubt]) -> List<Doubt> {
  spec are_rings = shape is :polygon | :polygons

  // A geometry is left alone just if a swap is in doubt or has an unsure neighbor, or no repair is
  // due. Otherwise none is due afterward, so a second call changes nothing.
  claim if is_held_back(old groups, park, doubts) {
    identical(groups, old groups)
  } else {
    every group in groups { is_settled(group, are_rings, park) }
  }

  claim if every group in old groups { is_settled(group, are_rings, park) } {
    identical(groups, old groups)
  }

  claim groups.size == (old groups).size
  claim is_held_back(old groups, park, doubts) or every g in 0..groups.size {
    before = (old groups)[g]
    groups[g].size == before.size and every i in 0..before.size {
      before[i].is_changed() or is_faithful(before[i], groups[g][i], park)
    }
  }

  claim every g in 0..groups.size { hides_no_misorder((old groups)[g], groups[g], park) }
  claim every doubt: Doubt {
    result.has(doubt) == (doubts.has(doubt) and has_doubted_swap(old groups, park, doubt))
  }

  var survey = Survey.new(groups, park)
  proof orders_show_swaps(groups, park)

  // A doubt about the whole map holds back each geometry with a swap that it covers.
  covering = doubts_covering(edit survey, doubts)
  if not covering.is_empty() { return covering }

  // An unsure neighbor may be swapped too, and half a trail swapped back is worse than none.
  if survey.finds(order => order.is_swap()) and survey.finds(order => order is :unsure) {
    return []
  }

  for edit group in groups { mend_group(edit group, shape is :polygon | :polygons, park) }
  []
}

fn doubts_covering(edit survey: Survey, doubts: [Doubt]) -> List<Doubt> {
  claim every order: Order { survey.includes(order) == (old survey).includes(order) }
  claim every doubt: Doubt {
    result.has(doubt) == (doubts.has(doubt) and covers_any(doubt, survey))
  }

  var covering = List<Doubt>()
  for doubt in doubts {
    if survey.finds(order => doubt.covers(order)) { covering.push(doubt) }
  }

  covering
}

fn mend_group(edit group: Group, are_rings: Bool, park: Bounds?) {
  claim group.size == (old group).size
  claim every i in 0..group.size {
    (old group)[i].is_changed() or is_faithful((old group)[i], group[i], park)
  }

  claim hides_no_misorder(old group, group, park)
  claim is_settled(group, are_rings, park)
  claim if is_settled(old group, are_rings, park) { identical(group, old group) }

  spec written = group
  for edit chain in group { chain.swap_back(park) }
  spec swapped = group
  proof swapping_is_harmless(written, swapped, park)
  if not are_rings { return }

  for edit ring in group { ring.close(park) }
  spec closed = group
  reverse_rings(edit group, park)
  proof ring_repairs_are_harmless(written, swapped, closed, group, park)
}

fn exchange_numbers(edit position: Value) {
  claim if items_of(old position).size >= 2 {
    is_exchanged(old position, position)
  } else {
    identical(position, old position)
  }

  if edit position.content is :array(numbers) and numbers.size >= 2 { numbers.swap(0, 1) }
}

fn Chain.swap_back(edit self, park: Bounds?) {
  claim is_swapping(old self, self, park)
  claim not is_due_swapping(self, park)

  spec written = @positions
  for i, edit position in @positions {
    invariant @swaps
      == old @swaps
        + written[..i].filter(each => looks_swapped(each, park)).map(each => each.offset)

    if order_of(position, park).is_swap() {
      exchange_numbers(edit position)
      @swaps.push(position.offset)
    }
  }
}

// With its first position added, a ring then has the four that it needs.
const min_positions_to_close = 3

fn Chain.close(edit self, park: Bounds?) {
  claim is_closing(old self, self, park)

  if not should_close(@positions, park) { return }
  @positions.push(@positions[0])
  @was_closed = true
}

fn should_close(ring: [Value], park: Bounds?) -> Bool {
  claim result == is_due_closing(ring, park)

  if ring.size < min_positions_to_close or not is_open(ring) { return false }
  points = ring.filter_map(position => vertex_of(position, park)?.point)
  points.size == ring.size and not is_stretched(points[points.size - 1], points[0])
}

fn is_open(ring: [Value]) -> Bool {
  claim result == is_called_unclosed(ring)

  if ring.is_empty() { return false }
  first = vertex_of(ring[0], none) else return false
  last = vertex_of(ring[ring.size - 1], none) else return false
  closure_problem(first.position, last.position)?.kind == :unclosed_ring
}

fn reverse_rings(edit rings: Group, park: Bounds?) {
  claim rings.size == (old rings).size
  claim every i in 0..rings.size {
    is_reversing((old rings)[i], rings[i], is_due_reversing(old rings, i, park))
  }

  directions = List.filled_by(rings.size, i => {
    judge_ring(rings[i].positions, if i == 0 { :outer } else { :hole }, park)
  })

  // The rings were probably listed in the wrong order, and reversing them would hide that.
  if is_any_hole_larger(directions) { return }

  for i, edit ring in rings {
    if directions[i] is :backward(_) and not is_open(ring.positions) {
      ring.positions.reverse()
      ring.was_reversed = true
    }
  }
}

fn judge_ring(ring: [Value], role: Role, park: Bounds?) -> Direction {
  claim result.twice_area() == area_if_judged(ring, park)
  claim (result is :backward(_)) == is_called_backward(ring, role, park)

  vertices = ring.map(position => vertex_of(position, park))
  direction_of(vertices, role, proof_only(ring), proof_only(park))
}

fn is_any_hole_larger(rings: [Direction]) -> Bool {
  outer = rings.first()?.twice_area() else return false
  rings[1..].any(hole => hole.twice_area() is some(area) and area > outer)
}
