// Takes a file's bytes to its report. Nothing from here down uses a port.
import ./bounds { Bounds }
import ./objects
import ./problem { Problem }
import ./report { Report, locate }
import ./syntax

const byte_order_mark: [u8; 3] = [0xef, 0xbb, 0xbf]

pub fn validate(file: [u8], park: Bounds? = none) -> Report {
  var problems = List<Problem>()

  // Editors don't show the mark, so columns are counted from after it.
  bytes = file.strip_prefix(byte_order_mark) else file
  if bytes.size < file.size {
    message = "the file begins with a byte order mark, which some programs refuse"
    problems.push(Problem { offset: 0, kind: :byte_order_mark, message })
  }

  root = syntax.parse(decode(bytes)) catch e {
    problems.push(Problem { offset: e.offset, kind: :not_json, message: e.message })
    return Report { findings: locate(problems, bytes, none), feature_count: 0 }
  }

  checked = objects.check(root, park)
  problems.append(checked.problems)
  Report { findings: locate(problems, bytes, root), feature_count: checked.feature_count }
}

fn decode(bytes: [u8]) -> Str {
  bytes.utf8() else {
    offset = bytes.find_invalid_utf8() else panic("text that isn't UTF-8 has an invalid byte")
    fail syntax.SyntaxError { offset, message: "this byte isn't UTF-8, so save the file as UTF-8" }
  }
}
