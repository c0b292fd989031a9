// Keeps --out from replacing a file that matters. There are two checks, and a run needs both.
//
// 1. As each input is opened, it mustn't be the same file as --out. Only this protects the alias
//    table and the decisions, since they hold no old records.
// 2. Just before the save, --out mustn't hold an old record. Only this protects records that came
//    through a pipe, as in `cat old | license-choices --out old`, or that this run didn't read.
//
// This is a part of main, which is the only module that may use files.
part of main

// The first check.

const overwrites_input = "--out would overwrite an input"

fn open_input(file: cli.File, out: Path?) -> io.Reader {
  // The output is looked up first, so that a failure there is blamed on --out and not on the input.
  if out is some(path) and stat_output(path) is not none and io.is_same_file(path, file.path()) {
    fail Failure.bad_input(overwrites_input)
  }

  io.reader(file.path())
}

// Standard input may be the output file too, as in `--out old < old`.
fn open_standard_input(out: Path?) -> io.Reader {
  path = out else return io.stdin()
  file = io.open_stdin() else return io.stdin()
  if stat_output(path) is some(existing) and existing.is_same_file(file.stat()) {
    fail Failure.bad_input(overwrites_input)
  }

  file.into_reader()
}

// The second check.

fn refuse_old_records(out: Path?) {
  if holds_old_record(out) { fail Failure.bad_input("--out would overwrite old records") }
}

fn holds_old_record(out: Path?) -> Bool {
  path = out else return false
  if stat_output(path)?.kind != :file { return false }
  {
    var existing = io.reader(path)
    while existing.read_line() is some(line) {
      if releases.is_record(line) { return true }
    }
  } catch e {
    fail unreadable_output(e)
  }

  false
}

// Either check refuses an --out that it can't look at.

fn stat_output(path: Path) -> io.Stat? {
  io.stat(path) catch e { fail unreadable_output(e) }
}

fn unreadable_output(reason: io.Error) -> Failure {
  :bad_input("--out can't be checked for old records: {reason.unquoted()}")
}
