// Why the three steps lose nothing, and leave nothing to repair.
part of mend

proof fn swapping_is_harmless(written: [Chain], swapped: [Chain], park: Bounds?) {
  require written.size == swapped.size
  require every i in 0..written.size { is_swapping(written[i], swapped[i], park) }

  claim every i in 0..written.size {
    written[i].is_changed() or is_faithful(written[i], swapped[i], park)
  }

  claim if is_settled(written, false, park) { identical(swapped, written) }

  prove every i in 0..written.size {
    is_due_swapping(written[i], park) or identical(swapped[i], written[i])
  } by {
    no_swap_no_change(written[i], swapped[i], park)
  }
}

proof fn no_swap_no_change(before: Chain, after: Chain, park: Bounds?) {
  require is_swapping(before, after, park)

  claim is_due_swapping(before, park) or identical(after, before)
}

proof fn ring_repairs_are_harmless(
  written: [Chain],
  swapped: [Chain],
  closed: [Chain],
  mended: [Chain],
  park: Bounds?,
) {
  require written.size == swapped.size == closed.size == mended.size
  require every i in 0..written.size {
    is_swapping(written[i], swapped[i], park) and not is_due_swapping(swapped[i], park)
  }

  require every i in 0..written.size { is_closing(swapped[i], closed[i], park) }
  require every i in 0..written.size {
    is_reversing(closed[i], mended[i], is_due_reversing(closed, i, park))
  }

  claim every i in 0..written.size {
    written[i].is_changed() or is_faithful(written[i], mended[i], park)
  }

  claim is_settled(mended, true, park)
  claim if is_settled(swapped, true, park) { identical(mended, swapped) }

  prove every i in 0..written.size {
    written[i].is_changed() or is_faithful(written[i], mended[i], park)
  } by {
    ring_is_faithful(
      written[i],
      swapped[i],
      closed[i],
      mended[i],
      is_due_reversing(closed, i, park),
      park,
    )
  }

  prove every i in 0..closed.size {
    not is_due_swapping(closed[i], park) and not is_due_closing(closed[i].positions, park)
  } by {
    closing_settles(swapped[i], closed[i], park)
  }

  reversing_settles(closed, mended, park)
  prove if is_settled(swapped, true, park) { identical(closed, swapped) }
}

proof fn ring_is_faithful(
  written: Chain,
  swapped: Chain,
  closed: Chain,
  mended: Chain,
  is_due: Bool,
  park: Bounds?,
) {
  require is_swapping(written, swapped, park),
    is_closing(swapped, closed, park),
    is_reversing(closed, mended, is_due)

  claim written.is_changed() or is_faithful(written, mended, park)

  prove written.is_changed() or is_faithful(written, closed, park)
}

proof fn closing_settles(before: Chain, after: Chain, park: Bounds?) {
  require is_closing(before, after, park), not is_due_swapping(before, park)

  claim not is_due_swapping(after, park) and not is_due_closing(after.positions, park)
}

proof fn reversing_settles(before: [Chain], after: [Chain], park: Bounds?) {
  require before.size == after.size
  require every i in 0..before.size {
    not is_due_swapping(before[i], park) and not is_due_closing(before[i].positions, park)
  }

  require every i in 0..before.size {
    is_reversing(before[i], after[i], is_due_reversing(before, i, park))
  }

  claim is_settled(after, true, park)

  if seems_misordered(before, park) {
    prove identical(after, before)
  } else {
    prove every i in 0..before.size {
      not is_due_swapping(after[i], park)
        and not is_due_closing(after[i].positions, park)
        and (area_if_backward(after[i].positions, role_at(i), park) is none
          or is_called_unclosed(after[i].positions))
    } by {
      if is_due_reversing(before, i, park) {
        reversed_ring_is_right(before[i], after[i], role_at(i), park)
      }
    }
  }
}

proof fn reversed_ring_is_right(before: Chain, after: Chain, role: Role, park: Bounds?) {
  require is_reversing(before, after, true), not is_due_swapping(before, park)
  require area_if_backward(before.positions, role, park) is not none,
    not is_called_unclosed(before.positions)

  claim not is_due_swapping(after, park)
  claim not is_called_unclosed(after.positions)
  claim area_if_backward(after.positions, role, park) is none

  points_are_reversed(before.positions, after.positions, park)
  reversing_turns_it_around(points_of(before.positions, park), points_of(after.positions, park))
}

proof fn points_are_reversed(ring: [Value], reversed: [Value], park: Bounds?) {
  require ring.size == reversed.size,
    every i in 0..ring.size { identical(ring[i], reversed[ring.size - 1 - i]) }

  claim is_reverse(points_of(ring, park), points_of(reversed, park))

  if ring.size > 0 {
    points_are_reversed(ring[..ring.size - 1], reversed[1..], park)
    prove points_of(reversed, park)
      == points_of(reversed[..1], park) + points_of(reversed[1..], park)
  }
}
