// Which repairs are due, in terms of what marks.stet says the check reports. This is only for
// claims, and doesn't call the code that makes them.
import ./anatomy { is_position, items_of }
import ./antimeridian { is_stretched }
import ./bounds { Bounds }
import ./doubt { Doubt }
import ./marks { angle_at, closure_marks, is_called_backward, is_judged, point_of, points_of }
import ./mend { Chain, Group }
import ./order { Order, has_swap_evidence, is_on_globe }
import ./promises { looks_swapped }
import ./ring { Role }
import ./syntax { Value }
import ./winding { twice_area }

spec fn looks_right(value: Value, park: Bounds?) -> Bool {
  is_position(value) and has_swap_evidence(angle_at(value, 1), angle_at(value, 0), park)
}

pub spec fn has_swap(groups: [Group], park: Bounds?) -> Bool {
  groups.any(group => group.any(chain => is_due_swapping(chain, park)))
}

// Its latitude is possible, so only the bounds speak for it.
spec fn is_weak_swap(value: Value, park: Bounds?) -> Bool {
  looks_swapped(value, park) and is_on_globe(angle_at(value, 0), angle_at(value, 1))
}

pub spec fn has_order(value: Value, park: Bounds?, order: Order) -> Bool {
  match order {
    :strong_swap => looks_swapped(value, park) and not is_weak_swap(value, park)
    :weak_swap => is_weak_swap(value, park)
    :surely_right => looks_right(value, park)
    :unsure => not looks_swapped(value, park) and not looks_right(value, park)
  }
}

pub spec fn is_order_among(positions: [Value], park: Bounds?, order: Order) -> Bool {
  positions.any(each => has_order(each, park, order))
}

pub spec fn is_order_in(groups: [Group], park: Bounds?, order: Order) -> Bool {
  groups.any(group => group.any(chain => is_order_among(chain.positions, park, order)))
}

spec fn is_doubted(value: Value, park: Bounds?, doubt: Doubt) -> Bool {
  match doubt {
    :outside_park | :overlap => is_weak_swap(value, park)
    :other_crs => looks_swapped(value, park)
  }
}

pub spec fn has_doubted_swap(groups: [Group], park: Bounds?, doubt: Doubt) -> Bool {
  groups.any(
    group => group.any(chain => chain.positions.any(each => is_doubted(each, park, doubt)))
  )
}

// It has a swap, and another position that's neither swapped nor surely right.
spec fn has_unsure_neighbor(groups: [Group], park: Bounds?) -> Bool {
  has_swap(groups, park) and is_order_in(groups, park, :unsure)
}

// The two reasons to make no repair of any kind to a geometry.
pub spec fn is_held_back(groups: [Group], park: Bounds?, doubts: [Doubt]) -> Bool {
  doubts.any(doubt => has_doubted_swap(groups, park, doubt)) or has_unsure_neighbor(groups, park)
}

// The same numbers, as they were written, with the first two exchanged.
pub spec fn is_exchanged(before: Value, after: Value) -> Bool {
  (had, has) = (items_of(before), items_of(after))
  after.offset == before.offset and has.size == had.size >= 2 and every i in 0..had.size {
    identical(has[i], had[if i < 2 { 1 - i } else { i }])
  }
}

pub spec fn is_swapped_back(before: Value, after: Value, park: Bounds?) -> Bool {
  if looks_swapped(before, park) { is_exchanged(before, after) } else { identical(before, after) }
}

pub spec fn is_called_unclosed(ring: [Value]) -> Bool { closure_marks(ring).size > 0 }

pub spec fn is_due_closing(ring: [Value], park: Bounds?) -> Bool {
  ring.size >= 3
    and is_called_unclosed(ring)
    and ring.all(position => point_of(position, park) is not none)
    and point_of(ring[ring.size - 1], park) is some(last)
    and point_of(ring[0], park) is some(first)
    and not is_stretched(last, first)
}

pub spec fn role_at(index: Int) -> Role {
  if index == 0 { :outer } else { :hole }
}

// Twice the area of a ring whose direction is judged, and that isn't flat.
pub spec fn area_if_judged(ring: [Value], park: Bounds?) -> Int? {
  area = twice_area(points_of(ring, park)).abs()
  if is_judged(ring, park) and area != 0 { area } else { none }
}

pub spec fn has_larger_hole(rings: [Chain], park: Bounds?) -> Bool {
  rings.size > 0
    and area_if_judged(rings[0].positions, park) is some(outer)
    and any i in 1..rings.size {
      area_if_judged(rings[i].positions, park) is some(hole) and hole > outer
    }
}

// Rule 13, said of the polygon as it ends up.
pub spec fn hides_no_misorder(before: [Chain], after: [Chain], park: Bounds?) -> Bool {
  before.any(ring => ring.was_reversed)
    or not (has_larger_hole(after, park) and after.any(ring => ring.was_reversed))
}

pub spec fn is_due_reversing(rings: [Chain], index: Int, park: Bounds?) -> Bool {
  0 <= index < rings.size
    and is_called_backward(rings[index].positions, role_at(index), park)
    and not is_called_unclosed(rings[index].positions)
    and not has_larger_hole(rings, park)
}

// Each of the next three says all that one step does to a chain.
pub spec fn is_swapping(before: Chain, after: Chain, park: Bounds?) -> Bool {
  (had, has) = (before.positions, after.positions)
  identical(after, Chain { ..before, positions: has, swaps: after.swaps })
    and after.swaps
      == before.swaps + had.filter(each => looks_swapped(each, park)).map(each => each.offset)
    and has.size == had.size
    and every i in 0..had.size { is_swapped_back(had[i], has[i], park) }
}

pub spec fn is_closing(before: Chain, after: Chain, park: Bounds?) -> Bool {
  if not is_due_closing(before.positions, park) { return identical(after, before) }
  identical(after, Chain { ..before, positions: after.positions, was_closed: true })
    and identical(after.positions[..], before.positions + [before.positions[0]])
}

pub spec fn is_reversing(before: Chain, after: Chain, is_due: Bool) -> Bool {
  if not is_due { return identical(after, before) }
  identical(after, Chain { ..before, positions: before.positions.reversed(), was_reversed: true })
}

// Rule 8 in NOTES.md. Each position is still there, as it was or swapped back, and the chain owns
// up to every change.
pub spec fn is_faithful(before: Chain, after: Chain, park: Bounds?) -> Bool {
  (had, has) = (before.positions, after.positions)
  after.slots == before.slots
    and after.swaps == had.filter(each => looks_swapped(each, park)).map(each => each.offset)
    and has.size == had.size + Int(after.was_closed)
    and (had.size > 0 or has.size == 0)
    and every i in 0..has.size {
      is_swapped_back(
        had[if i < had.size { i } else { 0 }],
        has[if after.was_reversed { has.size - 1 - i } else { i }],
        park,
      )
    }
}

pub spec fn is_due_swapping(chain: Chain, park: Bounds?) -> Bool {
  chain.positions.any(position => looks_swapped(position, park))
}

// Rule 9. Whether no repair is due.
pub spec fn is_settled(group: [Chain], are_rings: Bool, park: Bounds?) -> Bool {
  every i in 0..group.size {
    not is_due_swapping(group[i], park)
      and not (are_rings
        and (is_due_closing(group[i].positions, park) or is_due_reversing(group, i, park)))
  }
}
