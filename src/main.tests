// These tests run the real main on a simulated machine. Those on each subject are in command/, and
// share the helpers here.
import server/scenarios { CommandResult, read_file, run_command, write_file }

pub const example_aliases: Str = embed "../example/aliases.csv"
pub const example_releases: Str = embed "../example/releases.jsonl"
pub const example_report: Str = embed "../example/report.json"
pub const example_summary = "license-choices: converted 4 releases into 3 records (1 with lost options); 1 release for review\n"

pub const clear_release = `{"package":"p","version":"1","license":"MIT or Zlib"}`

// This settles the one release of the example that's in review.
pub const example_decision =
  `{"package":"moss","versions":["0.3"],"folder":"compat","text":"BSD","means":"MIT"}`

// Sets up a machine with these files, and doesn't start the command.
pub fn with_tool(scene: fn()) {
  files: List<(Str, [u8])> = [
    ("table", example_aliases.bytes),
    ("old", example_releases.bytes),
    ("clear", clear_release.bytes),
    ("decided", example_decision.bytes),
    ("report", "earlier".bytes),
  ]

  scenarios.run(main, autostart: false, files: files, scene)
}

pub fn refused(message: Str) -> CommandResult {
  CommandResult { exit_code: 2, stderr: "license-choices: {message}\n" }
}

pub fn as_lines(lines: [Str]) -> Text { lines.map(line => "{line}\n").join("") }

// Runs the command on the example's table and any `more_rows`, and compares all that it prints.
pub fn check_case(
  options: Str,
  decided: [Str] = [],
  input: [Str] = [],
  exit_code: Int = 0,
  output: [Str] = [],
  error_has: Str = "",
  more_rows: Str = "",
) {
  with_tool(() => {
    write_file("table", example_aliases + more_rows)
    write_file("decided", as_lines(decided))
    result = run_command("--aliases table {options}", input: as_lines(input))
    expect result.stdout == as_lines(output)
    expect result.exit_code == exit_code and result.stderr.contains(error_has)
  })
}

// The run stops with any options, and nothing is written.
pub fn check_refused(arguments: Str, input: Str, message: Str) {
  write_file("decided", "")
  for options in ["", "--worksheet", "--slash-is-or", "--decisions decided", "--max-options 1"] {
    for out in ["", "-o report", "-o new"] {
      expect run_command("{arguments} {options} {out}", input: input) == refused(message)
    }
  }

  expect read_file("report") == "earlier" and read_file("new") is none
}

test "the example, from a file or standard input, and to a file or standard output" with scenarios {
  with_tool(() => {
    printed = CommandResult { exit_code: 1, stdout: example_report, stderr: example_summary }
    expect run_command("--aliases table old") == printed
    expect run_command("-a table", input: example_releases) == printed
    expect run_command("-a table old -o report") == CommandResult { ..printed, stdout: "" }
    expect read_file("report") == example_report
  })
}

test "the README's first run goes from a worksheet to exit code 0" with scenarios {
  with_tool(() => {
    expect run_command("--aliases table old --worksheet --out sheet").exit_code == 1
    sheet = read_file("sheet") else panic("the worksheet was saved")
    write_file("decided", sheet.replace(`"means":null`, `"means":"BSD-3-Clause"`))
    expect run_command("--aliases table old --decisions decided --out report").exit_code == 0
    report = read_file("report") else panic("the report was saved")
    expect report.contains(
      `{"package":"moss","versions":["0.3"],"all_of":["BSD-3-Clause","GPL-2.0-or-later"]}`
    )
  })
}

test "the exit code is 0 when nothing needs review" with scenarios {
  with_tool(() => {
    expect run_command("-a table clear").exit_code == 0
    expect run_command("-a table", input: clear_release).exit_code == 0
    expect run_command("-a table clear --max-options 1").stdout.contains("too_many_options")
  })
}

test "a flag may be repeated, but an option that takes a value may not" with scenarios {
  with_tool(() => {
    flag = each("--worksheet", "--slash-is-or")
    expect run_command("-a table old {flag} {flag}") == run_command("-a table old {flag}")
    expect run_command("-a table old --max-options 9 --max-options 9")
      == refused("--max-options was given twice (see --help)")
  })
}
