// parkcheck [--bounds W,S,E,N] [--extent] [FILE]...
// parkcheck [--bounds W,S,E,N] [--extent] --repair COPY [FILE]
//
// Reads each map, and prints its report. Only this module touches the outside world.
must only panic explicitly

import cli
import io
import system
import ./bounds { Bounds }
import ./globe { degree }
import ./repair { repair }
import ./report { Report }
import ./validate { validate }

// Checks GeoJSON maps (RFC 7946), and reports each problem and where it is. With no FILE, or with
// -, it reads standard input. It exits with 1 if a map has an error, and with 2 if one can't be
// read.
data Options {
  files: List<cli.FileOrDash>,
  bounds: Text?,      // the park's west, south, east and north edges, in degrees
  extent: Bool,       // print the box around each map's positions, in the form that --bounds takes
  repair: cli.File?,  // write a repaired copy of one map to this new file, and check the copy
}

Options is cli.Cli {
  files as "FILE", bounds as "--bounds W,S,E,N", repair as "--repair COPY"
}

// A run exits with the highest code of any of its files.
table Outcome | exit_code: u8 {
  passed      | 0
  failed      | 1
  unreadable  | 2
  refused     | 2
  output_lost | 3
  not_saved   | 3
}

// Reads standard input if there's no file.
fn check_file(file: cli.File?, park: Bounds?, with_extent: Bool) -> Outcome {
  // The verdict is that of the report on the bytes that were read, and is given once it's printed.
  claim (result is :passed | :failed)
    == (io.Reader.read_all returned _ and io.with_stdout returned _)
  claim if result is :passed | :failed {
    any validate(bytes, bounds) returned report {
      bounds == park
        and report.passes() == (result is :passed)
        and Report.each_line(report) returned _
        and any io.Reader.read_all returned contents { contents == bytes }
    }
  }

  claim io.reader_or_stdin called
  claim before io.reader_or_stdin(path) { path == file?.path() }
  claim before print_report(_, _, asked, _) { asked == with_extent }

  bytes = read_map(file) else return :unreadable
  print_report(validate(bytes, park), name_of(file), with_extent)
}

fn repair_file(
  files: [cli.FileOrDash],
  target: cli.File,
  park: Bounds?,
  with_extent: Bool,
) -> Outcome {
  // One map is read and repaired, and the result is saved once, under the name that was given.
  claim before read_map(file) { files.size <= 1 and file == files.first()?.file() }
  claim before repair(bytes, bounds) {
    bounds == park and last read_map returned some(map) and map == bytes
  }

  claim io.save_new.calls.size <= 1
  claim before io.save_new(path, bytes, _) {
    path == target.path() and last repair returned some(repaired) and repaired.bytes == bytes
  }

  // Once a copy is saved, the verdict is that of its check. Without one, the map never passes.
  claim if result is :passed { save_copy returned _ }
  claim after save_copy returned _ { print_report called }
  claim before print_report(report, _, _, _) {
    last validate(bytes, given) returned checked
      and identical(report, checked)
      and given == park
      and (save_copy never called or (last save_copy(_, saved) returned _ and saved == bytes))
  }

  claim every print_report returned outcome { outcome == result }
  claim before print_report(_, _, asked, _) { asked == with_extent }

  // Nothing is printed if the repair is refused, or the copy can't be saved.
  claim if result is :refused | :unreadable | :not_saved { print_report never called }

  if files.size > 1 {
    _ = cli.report(cli.invalid("parkcheck", "--repair takes only one map"))
    return :refused
  }

  // If we can't look there, saving will say why. It never replaces anything either.
  is_taken = io.exists(target.path()) catch _ { false }
  if is_taken { return save_failure(io.error(target.path(), :exists)) }

  file = files.first()?.file()
  bytes = read_map(file) else return :unreadable
  repaired =
    repair(bytes, park) else return print_report(validate(bytes, park), name_of(file), with_extent)

  report = validate(repaired.bytes, park)
  save_copy(target.path(), repaired.bytes) catch e { return save_failure(e) }
  for doubt in repaired.doubts { Log.line("parkcheck: {system.unquoted_line(doubt.note())}") }
  print_report(report, target.text(), with_extent, preface: repaired.listing.lines(name_of(file)))
}

// If this fails, it has left nothing at the path.
fn save_copy(path: Path, bytes: [u8]) {
  claim if succeeds {
    io.save_new returned _
      or any io.read(from, _) returned found { from == path and found == bytes }
  }

  io.save_new(path, bytes) catch e {
    // A save's last step, which syncs the folder, can fail when the whole copy is in place.
    is_whole = e.reason is not :exists and (io.read(path) catch _ { fail e }) == bytes
    if not is_whole { fail e }
    Log.line("parkcheck: the copy is written, but a power cut could still lose it: {e}")
  }
}

fn save_failure(failure: io.Error) -> Outcome {
  Log.line("parkcheck: can't write the copy: {failure}")
  if failure.reason is :exists { :refused } else { :not_saved }
}

fn read_map(file: cli.File?) -> List<u8>? {
  io.reader_or_stdin(file?.path()).read_all() catch e {
    Log.line("parkcheck: {e}")
    return none
  }
}

fn name_of(file: cli.File?) -> Text { file?.text() else "<stdin>" }

fn print_report(report: Report, name: Str, with_extent: Bool, preface: [Text] = []) -> Outcome {
  claim if io.with_stdout returned _ {
    result == if report.passes() { :passed } else { :failed }
  } else {
    result is :output_lost
  }

  claim before Report.each_line(_, _, _, asked) { asked == with_extent }

  io.with_stdout(add => {
    for line in preface { add("{line}\n") }
    report.each_line(name, line => add("{line}\n"), with_extent)
  }) catch e {
    Log.line("parkcheck: the report is incomplete: {e}")
    return :output_lost
  }

  if report.passes() { :passed } else { :failed }
}

fn read_park(option: Str?) -> Bounds? {
  // Bounds that are given are used or refused, and never ignored.
  claim if succeeds { (result is none) == (option is none) }
  claim if succeeds and result is some(park) { Bounds.from_numbers returned park }

  numbers = (try option).split(',').map(number => number.trim())
  park = Bounds.from_numbers(numbers) catch e {
    fail cli.invalid("parkcheck", "--bounds {system.unquoted_line(e.message)}")
  }

  // Such bounds are legal, but would let almost any longitude pass.
  if park.crosses_antimeridian() and park.width() > 180 * degree {
    Log.line("parkcheck: --bounds covers over half the globe, so check that west comes before east")
  }

  park
}

fn main() -> u8 {
  // The exit code is the worst of any file's.
  claim every check_file returned outcome { outcome.exit_code <= result }
  claim not check_file called or any check_file returned outcome { outcome.exit_code == result }
  claim if result == 0 {
    every check_file returned outcome { outcome is :passed }
  }

  // Without --repair, each file that's named is checked, or else standard input, against the bounds
  // that were given.
  claim cli.read<Options> called
  claim after cli.read<Options> returned options {
    read_park failed _
      or options.repair is not none
      or every file in options.files { check_file(file: file.file()) called }
  }

  claim after cli.read<Options> returned options {
    read_park failed _
      or options.repair is not none
      or options.files.size > 0
      or check_file(file: none) called
  }

  claim before read_park(option) {
    last cli.read<Options> returned options and option == options.bounds
  }

  claim before check_file(_, park, _) { last read_park returned given and given == park }

  // With --repair, its arguments reach the repair, which decides the exit code.
  claim after cli.read<Options> returned options {
    read_park failed _ or options.repair is none or repair_file called
  }

  claim before repair_file(files, target, park, _) {
    last cli.read<Options> returned options
      and files == options.files
      and target == options.repair
      and last read_park returned given
      and given == park
  }

  claim repair_file.calls.size <= 1
  claim every repair_file returned outcome { outcome.exit_code == result }

  // Each report is asked for its extent just when --extent is given.
  claim before check_file(_, _, asked) {
    last cli.read<Options> returned options and asked == options.extent
  }

  claim before repair_file(_, _, _, asked) {
    last cli.read<Options> returned options and asked == options.extent
  }

  // No file that's already there is ever changed, and only a repair makes a new one.
  claim never uses files except [files.read, io.save_new]
  claim never uses files except [files.read, repair_file]

  options = cli.read<Options>("parkcheck") catch e { return cli.report(e) }
  park = read_park(options.bounds) catch e { return cli.report(e) }
  if options.repair is some(target) {
    return repair_file(options.files, target, park, options.extent).exit_code
  }

  if options.files.is_empty() { return check_file(none, park, options.extent).exit_code }
  var exit_code: u8 = 0
  for i, file in options.files {
    invariant every done in options.files[..i] { check_file(file: done.file()) called }

    // The code so far is always some file's.
    invariant i == 0 or any check_file returned outcome { outcome.exit_code == exit_code }

    exit_code = max(exit_code, check_file(file.file(), park, options.extent).exit_code)
  }

  exit_code
}
