// Takes a file's bytes to its report. Nothing from here down uses a port.
import ./anatomy { parts_in }
import ./bounds { Bounds }
import ./marks { marks_due, marks_in, points_due, reordering_keeps_marks }
import ./objects
import ./problem { Problem }
import ./promises {
  blames_only_backward_rings, has_evidence_for_each_swap, is_faulty, marks_keep_promises,
  never_joins_parts, reports_each_unclosed_ring,
}
import ./report { Report, locate, problems_in }
import ./source { Source }
import ./structure { has_structure_error, is_sound }

pub fn validate(file: [u8], park: Bounds? = none) -> Report {
  spec given = Source.new(file)

  // On closure, direction, places and crossings, the report has just what marks.stet says is due.
  // Parsing is only tested.
  claim if given.read_tree() returns root {
    is_permutation(marks_in(problems_in(result.findings)), marks_due(parts_in(root, false), park))
  }

  claim if given.read_tree() returns root {
    (problems, parts) = (problems_in(result.findings), parts_in(root, false))
    reports_each_unclosed_ring(problems, parts)
      and blames_only_backward_rings(problems, parts, park)
      and has_evidence_for_each_swap(problems, parts, park)
      and never_joins_parts(problems, parts)
  }

  // A map passes just when it's JSON, its structure is sound, and no part of it is faulty.
  claim if given.read_tree() returns root {
    result.passes()
      == (is_sound(root, none) and not parts_in(root, false).any(part => is_faulty(part, park)))
  }

  // The extent is that of each position that isn't malformed, swapped or out of range.
  claim if given.read_tree() returns root {
    result.footprint.points == points_due(parts_in(root, false), park)
  }

  claim if given.read_tree() fails _ { not result.passes() and result.footprint.points.is_empty() }
  claim every finding in result.findings { finding.is_located_in(given.text) }

  source = Source.new(file)
  var problems = List<Problem>()
  if not source.mark.is_empty() {
    message = "the file begins with a byte order mark, which some programs refuse"
    problems.push(Problem { offset: 0, kind: :byte_order_mark, message })
  }

  root = source.read_tree() catch e {
    problems.push(Problem { offset: e.offset, kind: :not_json, message: e.message })
    return Report { findings: locate(problems, source.text, none), feature_count: 0 }
  }

  checked = objects.check(root, park)
  problems.append(checked.problems)
  spec found = problems
  findings = locate(problems, source.text, root)
  proof reordering_keeps_marks(problems_in(findings), found)
  proof marks_keep_promises(problems_in(findings), parts_in(root, false), park)
  prove has_structure_error(problems_in(findings)) == not is_sound(root, none)
  Report { findings, feature_count: checked.feature_count, footprint: checked.footprint }
}
