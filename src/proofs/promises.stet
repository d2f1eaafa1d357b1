// Why the marks that are due keep each promise.
part of promises

// Whether this part justifies the mark.
spec fn is_fair(mark: Mark, part: Part, park: Bounds?) -> Bool {
  match mark.kind {
    :unclosed_ring => is_unclosed(part)
    :backward_ring => part.offset == mark.offset and runs_backward(part, park)
    :swapped => any value in part.positions {
      value.offset == mark.offset and looks_swapped(value, park)
    }
    :out_of_range => any value in part.positions { is_off_globe(value) }
    :unsplit_crossing => part.form is not :points
      and not keeps_to_one_side(part)
      and any i in 1..part.positions.size { part.positions[i].offset == mark.offset }
    else => mark.kind is :outside_park
  }
}

spec fn is_answered(part: Part, problems: [Problem], park: Bounds?) -> Bool {
  (not is_faulty(part, park) or any problem in problems { problem.kind.severity is :error })
    and (not is_unclosed(part) or any problem in problems {
      problem.kind is :unclosed_ring and problem.offset == part.positions.last()?.offset
    })
}

proof fn mark_is_reported(problems: [Problem], parts: [Part], park: Bounds?, mark: Mark) {
  require is_permutation(marks_in(problems), marks_due(parts, park))

  claim (is_marked(mark.kind)
      and any problem in problems { problem.kind == mark.kind and problem.offset == mark.offset })
    == any part in parts { part_marks(part, park).has(mark) }

  mark_has_part(parts, park, mark)
}

proof fn mark_has_part(parts: [Part], park: Bounds?, mark: Mark) {
  claim marks_due(parts, park).has(mark) == any part in parts { part_marks(part, park).has(mark) }

  if parts.size > 0 { mark_has_part(parts[..parts.size - 1], park, mark) }
}

proof fn place_mark_has_fault(positions: [Value], park: Bounds?, mark: Mark) {
  require place_marks(positions, park).has(mark)

  claim any value in positions {
    value.offset == mark.offset and fault_of(value, park)?.kind == mark.kind
  }

  earlier = positions[..positions.size - 1]
  if place_marks(earlier, park).has(mark) { place_mark_has_fault(earlier, park, mark) }
}

proof fn fault_has_place_mark(positions: [Value], park: Bounds?, index: Int) {
  require 0 <= index < positions.size, fault_of(positions[index], park) is not none

  claim any mark in place_marks(positions, park) {
    fault_of(positions[index], park)?.kind == mark.kind
  }

  earlier = positions[..positions.size - 1]
  if index < earlier.size {
    fault_has_place_mark(earlier, park, index)
  } else if index > 0 and fault_of(positions[index - 1], park) == fault_of(positions[index], park) {
    fault_has_place_mark(earlier, park, index - 1)
  }
}

proof fn edge_mark_changes_side(positions: [Value], park: Bounds?, mark: Mark) {
  require edge_marks(positions, park).has(mark)

  claim mark.kind is :unsplit_crossing
  claim any i in 1..positions.size { positions[i].offset == mark.offset }
  claim any value in positions { (angle_at(value, 0) else 0) < 0 }
  claim any value in positions { (angle_at(value, 0) else 0) > 0 }

  earlier = positions[..positions.size - 1]
  if edge_marks(earlier, park).has(mark) { edge_mark_changes_side(earlier, park, mark) }
}

proof fn fault_means(value: Value, park: Bounds?) {
  claim looks_swapped(value, park) == (fault_of(value, park)?.kind == :swapped)
  claim (is_off_globe(value) and not looks_swapped(value, park))
    == (fault_of(value, park)?.kind == :out_of_range)
}

proof fn part_mark_is_fair(part: Part, park: Bounds?, mark: Mark) {
  require part_marks(part, park).has(mark)

  claim is_fair(mark, part, park)

  if place_marks(part.positions, park).has(mark) {
    place_mark_has_fault(part.positions, park, mark)
    if part.positions.first_where(
      each => each.offset == mark.offset and fault_of(each, park)?.kind == mark.kind
    ) is some(value) {
      fault_means(value, park)
    }
  } else if part.form is not :points and edge_marks(part.positions, park).has(mark) {
    edge_mark_changes_side(part.positions, park, mark)
  }
}

proof fn problem_is_fair(problems: [Problem], parts: [Part], park: Bounds?, problem: Problem) {
  require is_permutation(marks_in(problems), marks_due(parts, park))
  require any each in problems { each.kind == problem.kind and each.offset == problem.offset }

  spec mark = Mark { kind: problem.kind, offset: problem.offset }
  claim not is_marked(problem.kind) or any part in parts { is_fair(mark, part, park) }

  mark_is_reported(problems, parts, park, mark)
  if parts.first_where(each => part_marks(each, park).has(mark)) is some(part) {
    part_mark_is_fair(part, park, mark)
  }
}

proof fn part_is_answered(problems: [Problem], parts: [Part], park: Bounds?, part: Part) {
  require is_permutation(marks_in(problems), marks_due(parts, park))
  require any each in parts { identical(each, part) }

  claim is_answered(part, problems, park)

  if is_unclosed(part) and part.positions.last() is some(last) {
    gap = Mark { kind: :unclosed_ring, offset: last.offset }
    mark_is_reported(problems, parts, park, gap)
  } else if part.positions.find_where(value => looks_swapped(value, park) or is_off_globe(value))
      is some(index) {
    fault_has_place_mark(part.positions, park, index)
    if place_marks(part.positions, park).first_where(each => each.kind.severity is :error)
        is some(mark) {
      mark_is_reported(problems, parts, park, mark)
    }
  }
}
