// parkcheck [--bounds W,S,E,N] [FILE]...
//
// Reads each map, and prints its report. Only this module touches the outside world.
must only panic explicitly

import cli
import io
import system
import ./bounds { Bounds }
import ./globe { degree }
import ./report { Report }
import ./validate { validate }

// Checks GeoJSON maps (RFC 7946), and reports each problem and where it is. With no FILE, or with
// -, it reads standard input. It exits with 1 if a map has an error, and with 2 if one can't be
// read.
data Options {
  files: List<cli.FileOrDash>,
  bounds: Text?,  // the park's west, south, east and north edges, in degrees
}

Options is cli.Cli { files as "FILE", bounds as "--bounds W,S,E,N" }

// A run exits with the highest code of any of its files.
table Outcome | exit_code: u8 {
  passed      | 0
  failed      | 1
  unreadable  | 2
  output_lost | 3
}

// Reads standard input if there's no file.
fn check_file(file: cli.File?, park: Bounds?) -> Outcome {
  // The verdict is that of the report on the bytes that were read, and is given once it's printed.
  claim (result is :passed | :failed)
    == (io.Reader.read_all returned _ and io.with_stdout returned _)
  claim if result is :passed | :failed {
    any validate(bytes, bounds) returned report {
      bounds == park
        and report.passes() == (result is :passed)
        and Report.each_line(report) returned _
        and any io.Reader.read_all returned contents { contents == bytes }
    }
  }

  claim io.reader_or_stdin called
  claim before io.reader_or_stdin(path) { path == file?.path() }

  bytes = io.reader_or_stdin(file?.path()).read_all() catch e {
    Log.line("parkcheck: {e}")
    return :unreadable
  }

  report = validate(bytes, park)
  name = file?.text() else "<stdin>"
  io.with_stdout(add => report.each_line(name, line => add("{line}\n"))) catch e {
    Log.line("parkcheck: the report is incomplete: {e}")
    return :output_lost
  }

  if report.passes() { :passed } else { :failed }
}

fn read_park(option: Str?) -> Bounds? {
  // Bounds that are given are used or refused, and never ignored.
  claim if succeeds { (result is none) == (option is none) }
  claim if succeeds and result is some(park) { Bounds.from_numbers returned park }

  numbers = (try option).split(',').map(number => number.trim())
  park = Bounds.from_numbers(numbers) catch e {
    fail cli.invalid("parkcheck", "--bounds {system.unquoted_line(e.message)}")
  }

  // Such bounds are legal, but would let almost any longitude pass.
  if park.crosses_antimeridian() and park.width() > 180 * degree {
    Log.line("parkcheck: --bounds covers over half the globe, so check that west comes before east")
  }

  park
}

fn main() -> u8 {
  // The exit code is the worst of any file's.
  claim every check_file returned outcome { outcome.exit_code <= result }
  claim not check_file called or any check_file returned outcome { outcome.exit_code == result }
  claim if result == 0 {
    every check_file returned outcome { outcome is :passed }
  }

  // Each file that's named is checked, or else standard input, against the bounds that were given.
  claim cli.read<Options> called
  claim after cli.read<Options> returned options {
    read_park failed _ or every file in options.files { check_file(file: file.file()) called }
  }

  claim after cli.read<Options> returned options {
    read_park failed _ or options.files.size > 0 or check_file(file: none) called
  }

  claim before read_park(option) {
    last cli.read<Options> returned options and option == options.bounds
  }

  claim before check_file(_, park) { last read_park returned given and given == park }

  // No file is ever changed.
  claim never uses files except [files.read]

  options = cli.read<Options>("parkcheck") catch e { return cli.report(e) }
  park = read_park(options.bounds) catch e { return cli.report(e) }
  if options.files.is_empty() { return check_file(none, park).exit_code }
  var exit_code: u8 = 0
  for i, file in options.files {
    invariant every done in options.files[..i] { check_file(file: done.file()) called }
    invariant i == 0 or any check_file returned outcome { outcome.exit_code == exit_code }

    exit_code = max(exit_code, check_file(file.file(), park).exit_code)
  }

  exit_code
}
