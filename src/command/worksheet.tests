// What --worksheet asks the reviewers.
import server/scenarios { CommandResult, read_file, run_command }
import ../main { check_case, example_decision, example_summary, with_tool }

test "the worksheet takes the report's place, with the same summary and exit code" with scenarios {
  with_tool(() => {
    sheet = example_decision.replace(`"MIT"`, "null") + "\n"
    printed = CommandResult { exit_code: 1, stdout: sheet, stderr: example_summary }
    expect run_command("-a table old --worksheet") == printed
    expect run_command("-a table old --worksheet -o report")
      == CommandResult { ..printed, stdout: "" }
    expect read_file("report") == sheet
    expect run_command("-a table old --worksheet --decisions decided -o report").exit_code == 0
    expect read_file("report") == ""
  })
}

test "the worksheet is in order, and leaves out repeated releases" with scenarios {
  check_case(
    "--worksheet",
    input: [
      `{"package":"reed","version":"1","license":"MIT or Zlib and GPL 2","folders":{"docs":"Mine"}}`,
      `{"package":"moss","version":"2","license":"MIT","folders":{"compat":"BSD"}}`,
      `{"package":"bare","version":"1"}`,
      `{"package":"moss","version":"1","license":"BSD","folders":{"compat":"BSD"}}`,
      `{"package":"twin","version":"1","license":"BSD"}`,
      `{"package":"twin","version":"1","license":"MIT"}`,
      `{"package":"fern","version":"1","license":"MIT"}`,
    ],
    exit_code: 1,
    output: [
      `{"package":"moss","versions":["2","1"],"folder":"compat","text":"BSD","means":null}`,
      `{"package":"reed","versions":["1"],"text":"MIT or Zlib and GPL 2","means":null}`,
      `{"package":"reed","versions":["1"],"folder":"docs","text":"Mine","means":null}`,
      `{"package":"bare","versions":["1"],"text":"","means":null}`,
      `{"package":"moss","versions":["1"],"text":"BSD","means":null}`,
    ],
  )
}

test "the worksheet leaves out conflicts, but not undecided lines" with scenarios {
  check_case(
    "--decisions decided --worksheet",
    decided: [
      `{"package":"moss","versions":["1","2"],"text":"BSD","means":"BSD-3-Clause"}`,
      `{"package":"moss","versions":["2"],"text":"BSD","means":"BSD-2-Clause"}`,
      `{"package":"moss","versions":["3"],"text":"BSD","means":null}`,
    ],
    input: [
      `{"package":"moss","version":"1","license":"BSD"}`,
      `{"package":"moss","version":"2","license":"BSD"}`,
      `{"package":"moss","version":"3","license":"BSD"}`,
      `{"package":"moss","version":"4","license":"BSD"}`,
    ],
    exit_code: 1,
    output: [`{"package":"moss","versions":["3","4"],"text":"BSD","means":null}`],
  )
}
