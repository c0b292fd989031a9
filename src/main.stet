// license-choices --aliases TABLE [--decisions FILE] [--worksheet] [--slash-is-or] [--out REPORT]
//   [RELEASES]
part out_guard

import cli
import io
import json
import system
import ./aliases { Aliases }
import ./decisions { Decisions }
import ./migration { migrate }
import ./releases { Release }
import ./report
import ./worksheet

// Nothing is saved until the file that it would replace has been searched for an old record.
claim before io.save_or_print(out, _) { last holds_old_record(out) returned false }
claim never uses files except [files.read, io.save_or_print]

type OptionLimit = Int where it >= 1, "must be at least 1"

// Converts old license declarations into all-of or any-of lists.
data Arguments {
  releases: cli.File?,  // the old records, as JSON Lines (default: standard input)
  aliases: cli.File,  // the alias table, as CSV with the columns name,license,exception
  decisions: cli.File?,  // what reviewers have decided, as JSON Lines
  worksheet: Bool,  // write what's left to decide, in place of the report
  slash_is_or: Bool,  // read A/B as A or B, only for registries where a slash meant a choice
  out: cli.File?,  // where to write the report (default: standard output)
  max_options: OptionLimit = 1000,  // send a release with more options than this to review
}

Arguments is cli.Cli {
  releases as "RELEASES",
  aliases as "-a --aliases TABLE",
  decisions as "--decisions FILE",
  worksheet as "--worksheet",
  slash_is_or as "--slash-is-or",
  out as "-o --out REPORT",
  max_options as "--max-options N"
}

// Each holds the message for the user.
type Failure = bad_input(Text) | write_failed(Text)

fn read_aliases(arguments: Arguments, out: Path?) -> Aliases {
  file = arguments.aliases
  contents = open_input(file, out).read_all()
  text = contents.utf8() else fail Failure.bad_input("{file}: it isn't UTF-8")
  aliases.read(text, arguments.slash_is_or) catch e {
    fail Failure.bad_input("{file}: {e.message}")
  }
}

fn bad_line(source: Str, line_number: Int, reason: Str) -> Failure {
  :bad_input("{source}: line {line_number}: {reason}")
}

// Passes on each line that isn't blank, with its number, and stops at the first that's bad.
fn read_json_lines(
  source: Str,
  take input: io.Reader,
  handle: fn([u8], Int) fails json.Error | Failure,
) {
  var line_number = 0
  input.each_line(line => {
    line_number += 1
    if line.trim().is_empty() { return }
    handle(line, line_number) catch json.Error(invalid) {
      // The JSON reader sees each line alone, so a line number of its own is always 1.
      fail bad_line(source, line_number, invalid.public_message().replace("line 1: ", ""))
    }
  })
}

fn read_decisions(arguments: Arguments, out: Path?, known: Aliases) -> Decisions {
  var recorded = Decisions()
  file = arguments.decisions else return recorded
  source = "{file}"
  read_json_lines(source, open_input(file, out), (line, line_number) => {
    found = decisions.read(line, line_number, known) catch decisions.UnreadableMeaning(unreadable) {
      fail bad_line(source, line_number, unreadable.message())
    }

    if found is some(decision) { recorded.add(decision) }
  })

  recorded
}

// One bad line stops the run, since it might have been a second listing of any release.
fn read_releases(arguments: Arguments, out: Path?) -> List<Release> {
  claim if succeeds { not result.is_empty() }

  (source, input) = match arguments.releases {
    some(file) => ("{file}", open_input(file, out))
    none => ("standard input", open_standard_input(out))
  }

  var listed = List<Release>()
  read_json_lines(source, input, (line, _) => listed.push(releases.read(line)))
  if listed.is_empty() { fail Failure.bad_input("{source}: no releases") }
  listed
}

// Returns the exit code, which is 1 if any release needs review.
fn run(arguments: Arguments) -> u8 {
  out = arguments.out?.path()
  known = read_aliases(arguments, out)
  recorded = read_decisions(arguments, out, known)
  listed = read_releases(arguments, out)
  migration = migrate(listed, known, recorded, arguments.max_options)

  // This comes last, since the export may have been filling the file as well as our input.
  refuse_old_records(out)
  io.save_or_print(out, add => {
    if arguments.worksheet {
      worksheet.write(worksheet.questions(migration.reviews, known, recorded), add)
    } else {
      report.write(migration, arguments.decisions.map(_ => recorded.unused(listed)), add)
    }
  }) catch e {
    fail Failure.write_failed("couldn't write the report: {e.unquoted()}")
  }

  finish(if migration.reviews.is_empty() { 0 } else { 1 }, report.summary(migration))
}

fn finish(exit_code: u8, message: Str) -> u8 {
  io.report(exit_code, "license-choices: {system.unquoted_line(message)}")
}

fn main() -> u8 {
  // Apart from --help, 0 means that there was a release, and that none of them needs review.
  claim result != 0 or cli.read failed _ or any read_releases(_, _) returned listed {
    not listed.is_empty() and any migrate(migrated, _, _, _) returned migration {
      identical(migrated, listed) and migration.reviews.is_empty()
    }
  }

  arguments = cli.read<Arguments>("license-choices", reject_repeats: true) catch e {
    return cli.report(e)
  }

  run(arguments) catch failure {
    match failure {
      io.Error(unreadable) => finish(2, unreadable.unquoted())
      Failure(:bad_input(message)) => finish(2, message)
      Failure(:write_failed(message)) => finish(3, message)
    }
  }
}
