// Which repairs are due, in terms of what marks.stet says the check reports. This is only for
// claims, and doesn't call the code that makes them.
import ./anatomy { is_position, items_of }
import ./antimeridian { is_stretched }
import ./bounds { Bounds }
import ./globe { Point }
import ./marks { angle_at, closure_marks, direction_marks, edge_marks, point_of }
import ./mend { Chain, Group }
import ./order { has_swap_evidence }
import ./promises { looks_swapped }
import ./ring { Role }
import ./syntax { Value }
import ./winding { twice_area }

pub spec fn looks_right(value: Value, park: Bounds?) -> Bool {
  is_position(value) and has_swap_evidence(angle_at(value, 1), angle_at(value, 0), park)
}

pub spec fn has_swap(groups: [Group], park: Bounds?) -> Bool {
  groups.any(group => group.any(chain => chain.positions.any(each => looks_swapped(each, park))))
}

pub spec fn is_in_doubt(groups: [Group], park: Bounds?) -> Bool {
  has_swap(groups, park) and groups.any(group => group.any(chain => {
    chain.positions.any(each => not looks_swapped(each, park) and not looks_right(each, park))
  }))
}

// The same numbers, as they were written, with the first two exchanged.
pub spec fn is_exchanged(before: Value, after: Value) -> Bool {
  (had, has) = (items_of(before), items_of(after))
  after.offset == before.offset and has.size == had.size >= 2 and every i in 0..had.size {
    identical(has[i], had[if i < 2 { 1 - i } else { i }])
  }
}

pub spec fn is_swapped_back(before: Value, after: Value, park: Bounds?) -> Bool {
  if looks_swapped(before, park) { is_exchanged(before, after) } else { identical(before, after) }
}

pub spec fn is_called_unclosed(ring: [Value]) -> Bool { closure_marks(ring).size > 0 }

pub spec fn is_due_closing(ring: [Value], park: Bounds?) -> Bool {
  ring.size >= 3
    and is_called_unclosed(ring)
    and ring.all(position => point_of(position, park) is not none)
    and point_of(ring[ring.size - 1], park) is some(last)
    and point_of(ring[0], park) is some(first)
    and not is_stretched(last, first)
}

pub spec fn points_of(ring: [Value], park: Bounds?) -> [Point] {
  ring.filter_map(position => point_of(position, park))
}

// Twice the area of a ring that's called backward.
pub spec fn area_if_backward(ring: [Value], role: Role, park: Bounds?) -> Int? {
  if edge_marks(ring, park).size > 0 or direction_marks(0, role, ring, park).size == 0 {
    return none
  }

  twice_area(points_of(ring, park)).abs()
}

pub spec fn role_at(index: Int) -> Role {
  if index == 0 { :outer } else { :hole }
}

pub spec fn seems_misordered(rings: [Chain], park: Bounds?) -> Bool {
  rings.size > 0
    and area_if_backward(rings[0].positions, :outer, park) is some(outer)
    and any i in 1..rings.size {
      area_if_backward(rings[i].positions, :hole, park) is some(hole) and hole > outer
    }
}

pub spec fn is_closed_and_backward(ring: [Value], role: Role, park: Bounds?) -> Bool {
  area_if_backward(ring, role, park) is not none and not is_called_unclosed(ring)
}
