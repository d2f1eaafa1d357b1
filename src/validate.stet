// Takes a file's bytes to its report. Nothing from here down uses a port.
import ./anatomy { parts_in }
import ./bounds { Bounds }
import ./marks { marks_due, marks_in, points_due, reordering_keeps_marks }
import ./objects
import ./problem { Problem }
import ./promises {
  blames_only_backward_rings, has_evidence_for_each_swap, is_faulty, marks_keep_promises,
  never_joins_parts, reports_each_unclosed_ring,
}
import ./report { Report, locate, problems_in }
import ./structure { has_structure_error, is_sound }
import ./syntax

pub const byte_order_mark: [u8; 3] = [0xef, 0xbb, 0xbf]

pub fn validate(file: [u8], park: Bounds? = none) -> Report {
  spec text = file.strip_prefix(byte_order_mark) else file

  // On closure, direction, places and crossings, the report has just what marks.stet says is due.
  // Parsing is only tested.
  claim if read_tree(text) returns root {
    is_permutation(marks_in(problems_in(result.findings)), marks_due(parts_in(root, false), park))
  }

  claim if read_tree(text) returns root {
    (problems, parts) = (problems_in(result.findings), parts_in(root, false))
    reports_each_unclosed_ring(problems, parts)
      and blames_only_backward_rings(problems, parts, park)
      and has_evidence_for_each_swap(problems, parts, park)
      and never_joins_parts(problems, parts)
  }

  // A map passes just when it's JSON, its structure is sound, and no part of it is faulty.
  claim if read_tree(text) returns root {
    result.passes()
      == (is_sound(root, none) and not parts_in(root, false).any(part => is_faulty(part, park)))
  }

  // The extent is that of each position that isn't malformed, swapped or out of range.
  claim if read_tree(text) returns root {
    result.footprint.points == points_due(parts_in(root, false), park)
  }

  claim if read_tree(text) fails _ { not result.passes() and result.footprint.points.is_empty() }
  claim every finding in result.findings { finding.is_located_in(text) }

  var problems = List<Problem>()

  // Editors don't show the mark, so columns are counted from after it.
  bytes = file.strip_prefix(byte_order_mark) else file
  if bytes.size < file.size {
    message = "the file begins with a byte order mark, which some programs refuse"
    problems.push(Problem { offset: 0, kind: :byte_order_mark, message })
  }

  root = read_tree(bytes) catch e {
    problems.push(Problem { offset: e.offset, kind: :not_json, message: e.message })
    return Report { findings: locate(problems, bytes, none), feature_count: 0 }
  }

  checked = objects.check(root, park)
  problems.append(checked.problems)
  spec found = problems
  findings = locate(problems, bytes, root)
  proof reordering_keeps_marks(problems_in(findings), found)
  proof marks_keep_promises(problems_in(findings), parts_in(root, false), park)
  prove has_structure_error(problems_in(findings)) == not is_sound(root, none)
  Report { findings, feature_count: checked.feature_count, footprint: checked.footprint }
}

pub fn read_tree(bytes: [u8]) -> syntax.Value {
  text = bytes.utf8() else {
    offset = bytes.find_invalid_utf8() else panic("text that isn't UTF-8 has an invalid byte")
    fail syntax.SyntaxError { offset, message: "this byte isn't UTF-8, so save the file as UTF-8" }
  }

  syntax.parse(text)
}
