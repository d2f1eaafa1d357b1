// The rules in NOTES.md, in the technician's terms, for `validate` to claim. marks.stet says
// exactly what's reported. These say what must never go wrong, so a mistake there would break one
// of them.
part proofs/promises

import ./anatomy { Part, is_position, numbers_of }
import ./bounds { Bounds }
import ./marks {
  Mark, angle_at, direction_marks, edge_marks, fault_of, is_marked, marks_due, marks_in, part_marks,
  place_marks, point_of,
}
import ./order { has_swap_evidence, is_on_globe }
import ./problem { Kind, Problem }
import ./ring { has_gap, is_backward }
import ./structure { has_structure_error }
import ./syntax { Value }

spec fn is_unclosed(part: Part) -> Bool {
  (some(first), some(last)) = (part.positions.first(), part.positions.last()) else return false
  part.form is :ring(_)
    and is_position(first)
    and is_position(last)
    and has_gap(numbers_of(first), numbers_of(last))
}

pub spec fn looks_swapped(value: Value, park: Bounds?) -> Bool {
  is_position(value) and has_swap_evidence(angle_at(value, 0), angle_at(value, 1), park)
}

spec fn is_off_globe(value: Value) -> Bool {
  is_position(value) and not is_on_globe(angle_at(value, 0), angle_at(value, 1))
}

spec fn runs_backward(part: Part, park: Bounds?) -> Bool {
  part.form is :ring(role)
    and is_backward(role, part.positions.filter_map(position => point_of(position, park)))
}

// It may touch the antimeridian.
spec fn keeps_to_one_side(part: Part) -> Bool {
  part.positions.all(position => (angle_at(position, 0) else 0) >= 0)
    or part.positions.all(position => (angle_at(position, 0) else 0) <= 0)
}

// Whether a part should stop its map from being published. Neither its direction nor the
// antimeridian comes into it.
pub spec fn is_faulty(part: Part, park: Bounds?) -> Bool {
  is_unclosed(part)
    or any value in part.positions { looks_swapped(value, park) or is_off_globe(value) }
}

// Rule 1. This holds whatever else is wrong with the ring or the map.
pub spec fn reports_each_unclosed_ring(problems: [Problem], parts: [Part]) -> Bool {
  every part in parts {
    not is_unclosed(part) or any problem in problems {
      problem.kind is :unclosed_ring and problem.offset == part.positions.last()?.offset
    }
  }
}

// Rule 2.
pub spec fn blames_only_backward_rings(problems: [Problem], parts: [Part], park: Bounds?) -> Bool {
  every problem in problems {
    problem.kind is not :backward_ring
      or any part in parts { part.offset == problem.offset and runs_backward(part, park) }
  }
}

// Rule 3.
pub spec fn has_evidence_for_each_swap(problems: [Problem], parts: [Part], park: Bounds?) -> Bool {
  every problem in problems {
    problem.kind is not :swapped or any part in parts {
      any value in part.positions {
        value.offset == problem.offset and looks_swapped(value, park)
      }
    }
  }
}

// Rule 4. A crossing is only found within one line or ring that's on both sides, so never in a
// feature that's properly split.
pub spec fn never_joins_parts(problems: [Problem], parts: [Part]) -> Bool {
  every problem in problems {
    problem.kind is not :unsplit_crossing or any part in parts {
      part.form is not :points
        and not keeps_to_one_side(part)
        and any i in 1..part.positions.size { part.positions[i].offset == problem.offset }
    }
  }
}

pub proof fn marks_keep_promises(problems: [Problem], parts: [Part], park: Bounds?) {
  require is_permutation(marks_in(problems), marks_due(parts, park))

  claim reports_each_unclosed_ring(problems, parts)
  claim blames_only_backward_rings(problems, parts, park)
  claim has_evidence_for_each_swap(problems, parts, park)
  claim never_joins_parts(problems, parts)
  claim problems.any(problem => problem.kind.severity is :error)
    == (has_structure_error(problems) or parts.any(part => is_faulty(part, park)))

  prove every problem in problems {
    not is_marked(problem.kind) or any part in parts {
      is_fair(Mark { kind: problem.kind, offset: problem.offset }, part, park)
    }
  } by {
    problem_is_fair(problems, parts, park, problem)
  }

  prove every part in parts { is_answered(part, problems, park) } by {
    part_is_answered(problems, parts, park, part)
  }
}
