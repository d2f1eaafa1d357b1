// What the technician reads: a map's problems in the order of the file, and a summary.
import printf
import ./cursor { Cursor }
import ./problem { Problem, Severity }

// A problem, and how a person can find it.
pub data Finding { problem: Problem, line: Int, column: Int }

pub data Report { findings: List<Finding> }

// `text` is what the problems' offsets refer to.
pub fn Report.new(text: [u8], take problems: List<Problem>) -> Report {
  problems.sort_by_int(problem => problem.offset)
  var findings = List<Finding>(), cursor = Cursor.new()
  for problem in take problems {
    cursor.advance(text, problem.offset)
    findings.push(Finding { problem, line: cursor.line, column: cursor.column })
  }

  Report { findings }
}

pub fn Report.passes(self) -> Bool {
  // One error fails a map, and no number of warnings does.
  claim result == every finding in @findings { finding.problem.kind.severity is :warning }

  @count(:error) == 0
}

fn Report.count(self, severity: Severity) -> Int {
  @findings.count(finding => finding.problem.kind.severity == severity)
}

pub fn Report.each_line<E>(self, file_name: Str, show: fn(Str) fails E) {
  for finding in @findings {
    show(printf.replace_control_chars(finding.headline(file_name)))
  }

  show(printf.replace_control_chars("{file_name}: {@summary()}"))
}

fn Finding.headline(self, file_name: Str) -> Text {
  kind = @problem.kind
  "{file_name}:{@line}:{@column}: {kind.severity.name}: {@problem.message} [{kind.code()}]"
}

fn Report.summary(self) -> Text {
  verdict = if @passes() { "passed" } else { "failed" }
  "{verdict}: {@count(:error).with_noun("error")}, {@count(:warning).with_noun("warning")}"
}
