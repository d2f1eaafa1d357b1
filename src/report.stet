// What the technician reads: a map's problems in the order of the file, and a summary.
import printf
import ./cursor { Cursor }
import ./extent { Footprint }
import ./place { Place, Remark, place_of }
import ./problem { Problem, Severity }
import ./syntax { Value }

// A problem, and how a person can find it.
pub data Finding { problem: Problem, place: Place }

pub data Report { findings: List<Finding>, feature_count: Int, footprint: Footprint = Footprint {} }

pub spec fn problems_in(findings: [Finding]) -> [Problem] {
  findings.map(finding => finding.problem)
}

pub spec fn Finding.is_located_in(self, text: [u8]) -> Bool { @place.is_at(@problem.offset, text) }

// `text` is what the problems' offsets refer to, and `root` is its tree, if it could be parsed.
pub fn locate(take problems: List<Problem>, text: [u8], root: read Value?) -> List<Finding> {
  // No problem is lost or repeated, and each has the line and column of its offset.
  claim is_permutation(problems_in(result), old problems)
  claim every finding in result { finding.is_located_in(text) }
  claim every i in 1..result.size { result[i - 1].problem.offset <= result[i].problem.offset }

  problems.sort_by_int(problem => problem.offset)
  var findings = List<Finding>(), cursor = Cursor.new()
  spec sorted = problems
  for i, problem in take problems {
    invariant identical(problems_in(findings), sorted[..i])

    place = place_of(problem.offset, edit cursor, text, root)
    findings.push(Finding { problem, place })
  }

  findings
}

pub fn Report.passes(self) -> Bool {
  // One error fails a map, and no number of warnings does.
  claim result == every finding in @findings { finding.problem.kind.severity is :warning }

  @count(:error) == 0
}

fn Report.count(self, severity: Severity) -> Int {
  @findings.count(finding => finding.problem.kind.severity == severity)
}

pub fn Report.each_line<E>(self, file_name: Str, show: fn(Str) fails E, with_extent: Bool = false) {
  for finding in @findings {
    finding.place.each_line(file_name, remark_on(finding.problem), show)
  }

  if with_extent {
    extent = @footprint.extent()?.text() else "none"
    show(printf.replace_control_chars("{file_name}: extent: {extent}"))
  }

  show(printf.replace_control_chars("{file_name}: {@summary()}"))
}

fn remark_on(problem: Problem) -> Remark {
  kind = problem.kind
  Remark { status: kind.severity.name, feature: problem.feature, message: problem.message, kind }
}

fn Report.summary(self) -> Text {
  verdict = if @passes() { "passed" } else { "failed" }
  counts = [
    @feature_count.with_noun("feature"),
    @count(:error).with_noun("error"),
    @count(:warning).with_noun("warning"),
  ]
  "{verdict}: {counts.join(", ")}"
}
