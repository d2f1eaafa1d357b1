// Why the three steps lose nothing and leave nothing to repair, and what a survey shows.
part of mend

proof fn swapping_is_harmless(written: [Chain], swapped: [Chain], park: Bounds?) {
  require written.size == swapped.size
  require every i in 0..written.size { is_swapping(written[i], swapped[i], park) }

  claim every i in 0..written.size {
    written[i].is_changed() or is_faithful(written[i], swapped[i], park)
  }

  claim if is_settled(written, false, park) { identical(swapped, written) }
}

proof fn ring_repairs_are_harmless(
  written: [Chain],
  swapped: [Chain],
  closed: [Chain],
  mended: [Chain],
  park: Bounds?,
) {
  require written.size == swapped.size == closed.size == mended.size
  require every i in 0..written.size {
    is_swapping(written[i], swapped[i], park) and not is_due_swapping(swapped[i], park)
  }

  require every i in 0..written.size { is_closing(swapped[i], closed[i], park) }
  require every i in 0..written.size {
    is_reversing(closed[i], mended[i], is_due_reversing(closed, i, park))
  }

  claim every i in 0..written.size {
    written[i].is_changed() or is_faithful(written[i], mended[i], park)
  }

  claim hides_no_misorder(written, mended, park)
  claim is_settled(mended, true, park)
  claim if is_settled(swapped, true, park) { identical(mended, swapped) }

  reversing_settles(closed, mended, park)
  reversing_enlarges_no_hole(closed, mended, park)
  prove if is_settled(swapped, true, park) { identical(closed, swapped) }
}

proof fn reversing_settles(before: [Chain], after: [Chain], park: Bounds?) {
  require before.size == after.size
  require every i in 0..before.size {
    not is_due_swapping(before[i], park) and not is_due_closing(before[i].positions, park)
  }

  require every i in 0..before.size {
    is_reversing(before[i], after[i], is_due_reversing(before, i, park))
  }

  claim is_settled(after, true, park)

  // If a hole is the larger, no ring was reversed, so it still is.
  if not has_larger_hole(before, park) {
    prove every i in 0..before.size {
      not is_due_swapping(after[i], park)
        and not is_due_closing(after[i].positions, park)
        and (not is_called_backward(after[i].positions, role_at(i), park)
          or is_called_unclosed(after[i].positions))
    } by {
      if is_due_reversing(before, i, park) {
        reversed_ring_is_right(before[i], after[i], role_at(i), park)
      }
    }
  }
}

proof fn reversing_enlarges_no_hole(before: [Chain], after: [Chain], park: Bounds?) {
  require before.size == after.size
  require every ring in before { not is_due_swapping(ring, park) }
  require every i in 0..before.size {
    is_reversing(before[i], after[i], is_due_reversing(before, i, park))
  }

  claim if has_larger_hole(after, park) { has_larger_hole(before, park) }

  prove every i in 0..before.size {
    area = area_if_judged(after[i].positions, park)
    area is none or area == area_if_judged(before[i].positions, park)
  } by {
    if is_due_reversing(before, i, park) {
      reversed_ring_is_right(before[i], after[i], role_at(i), park)
    }
  }
}

proof fn reversed_ring_is_right(before: Chain, after: Chain, role: Role, park: Bounds?) {
  require is_reversing(before, after, true), not is_due_swapping(before, park)
  require is_called_backward(before.positions, role, park), not is_called_unclosed(before.positions)

  claim not is_due_swapping(after, park)
  claim not is_called_unclosed(after.positions)
  claim not is_called_backward(after.positions, role, park)
  claim if area_if_judged(after.positions, park) is some(area) {
    area_if_judged(before.positions, park) == area
  }

  points_are_reversed(before.positions, after.positions, park)
  reversing_turns_it_around(points_of(before.positions, park), points_of(after.positions, park))
}

proof fn points_are_reversed(ring: [Value], reversed: [Value], park: Bounds?) {
  require ring.size == reversed.size,
    every i in 0..ring.size { identical(ring[i], reversed[ring.size - 1 - i]) }

  claim is_reverse(points_of(ring, park), points_of(reversed, park))

  if ring.size > 0 {
    points_are_reversed(ring[..ring.size - 1], reversed[1..], park)
    prove points_of(reversed, park)
      == points_of(reversed[..1], park) + points_of(reversed[1..], park)
  }
}

spec fn covers_any(doubt: Doubt, survey: Survey) -> Bool {
  any order: Order { doubt.covers(order) and survey.includes(order) }
}

proof fn orders_show_swaps(groups: [Group], park: Bounds?) {
  spec has_weak_swap = is_order_in(groups, park, :weak_swap)
  claim has_swap(groups, park) == (has_weak_swap or is_order_in(groups, park, :strong_swap))
  claim has_doubted_swap(groups, park, :outside_park) == has_weak_swap
  claim has_doubted_swap(groups, park, :overlap) == has_weak_swap
  claim has_doubted_swap(groups, park, :other_crs) == has_swap(groups, park)
}
