// These tests run the real main on a simulated machine.
import file_details
import server/scenarios {
  CommandResult, check_all_or_nothing, check_concurrent, main_host, read_file, read_file_bytes,
  run_command, write_file,
}
import ./problems { Reason }

const example_aliases: Str = embed "../example/aliases.csv"
const example_releases: Str = embed "../example/releases.jsonl"
const example_report: Str = embed "../example/report.json"
const example_summary = "license-choices: converted 4 releases into 3 records (1 with lost options); 1 release for review\n"

const clear_release = `{"package":"p","version":"1","license":"MIT or Zlib"}`

const decision =
  `{"package":"moss","versions":["0.3"],"folder":"compat","text":"BSD","means":"MIT"}`

fn with_tool(scene: fn()) {
  files: List<(Str, [u8])> = [
    ("table", example_aliases.bytes),
    ("old", example_releases.bytes),
    ("clear", clear_release.bytes),
    ("decided", decision.bytes),
    ("report", "earlier".bytes),
  ]

  scenarios.run(main, autostart: false, files: files, scene)
}

fn refused(message: Str) -> CommandResult {
  CommandResult { exit_code: 2, stderr: "license-choices: {message}\n" }
}

test "the example, from a file or standard input, and to a file or standard output" with scenarios {
  with_tool(() => {
    printed = CommandResult { exit_code: 1, stdout: example_report, stderr: example_summary }
    expect run_command("--aliases table old") == printed
    expect run_command("-a table", input: example_releases) == printed
    expect run_command("-a table old -o report") == CommandResult { ..printed, stdout: "" }
    expect read_file("report") == example_report
  })
}

test "the exit code is 0 when nothing needs review" with scenarios {
  with_tool(() => {
    expect run_command("-a table clear").exit_code == 0
    expect run_command("-a table", input: clear_release).exit_code == 0
    expect run_command("-a table clear --max-options 1").stdout.contains("too_many_options")
  })
}

test "files from a spreadsheet or from Windows are read" with scenarios {
  with_tool(() => {
    write_file("table", "\u{feff}" + example_aliases.replace("\n", "\r\n"))
    write_file("old", "\u{feff}" + example_releases.replace("\n", "\r\n \r\n"))
    expect run_command("-a table old").stdout == example_report
  })
}

test "bad input is named, and leaves the earlier report alone" with scenarios {
  with_tool(() => {
    expect run_command("-a table -o report", input: "{clear_release}\n\n\{\"package\":\"q\"}")
      == refused(`standard input: line 3: "version": is needed`)
    expect run_command(
      "-a table -o report",
      input: "\n" + clear_release.replace("license", "terms"),
    ) == refused(`standard input: line 2: "terms": the name at column 30 isn't allowed here`)
    expect run_command("-a table -o report nowhere") == refused("nowhere: no such file or folder")
    expect run_command("-a nowhere -o report old") == refused("nowhere: no such file or folder")
    write_file("table", "name,license,exception\n,MIT,")
    expect run_command("-a table -o report old")
      == refused("table: name: needs a word besides `and`, `or` and `with`, on line 2")
    expect read_file("report") == "earlier"
  })
}

test "a decision gets a release out of review" with scenarios {
  with_tool(() => {
    result = run_command("-a table old --decisions decided")
    expect result.exit_code == 0
    expect result.stdout.contains(`"versions":["0.3"],"all_of":["GPL-2.0-or-later","MIT"]}`)
    expect result.stdout.contains(
      `{"package":"moss","version":"0.3","folder":"compat","text":"BSD","lines":[1]}`
    )
  })
}

test "an unused decision is listed, and doesn't affect the exit code" with scenarios {
  with_tool(() => {
    result = run_command("-a table clear --decisions decided")
    expect result.exit_code == 0
    expect result.stdout.ends_with(
      `"unused": [` + "\n    " + `{"line":1,"versions":["0.3"]}` + "\n  ]\n}\n"
    )
  })
}

test "an empty decisions file only adds two empty lists" with scenarios {
  with_tool(() => {
    write_file("decided", each("", "\n", decision.replace(`"MIT"`, "null")))
    expect run_command("-a table old --decisions decided").stdout
      == example_report.replace("\n}", ",\n  \"decided\": [],\n  \"unused\": []\n}")
  })
}

test "the worksheet takes the report's place, with the same summary and exit code" with scenarios {
  with_tool(() => {
    sheet = decision.replace(`"MIT"`, "null") + "\n"
    printed = CommandResult { exit_code: 1, stdout: sheet, stderr: example_summary }
    expect run_command("-a table old --worksheet") == printed
    expect run_command("-a table old --worksheet -o report")
      == CommandResult { ..printed, stdout: "" }
    expect read_file("report") == sheet
    expect run_command("-a table old --worksheet --decisions decided -o report").exit_code == 0
    expect read_file("report") == ""
  })
}

test "a decision can't override a slash that is now read" with scenarios {
  with_tool(() => {
    write_file("old", clear_release.replace(" or ", "/"))
    write_file(
      "decided",
      `{"package":"p","versions":["1"],"text":"MIT/Zlib","means":"MIT and Zlib"}`,
    )
    expect run_command("-a table old --decisions decided").exit_code == 0
    result = run_command("-a table old --decisions decided --slash-is-or")
    expect result.exit_code == 1 and result.stdout.contains(`"conflicting_decision","lines":[1]`)
  })
}

test "a meaning with a slash is refused without the option" with scenarios {
  with_tool(
    () => check_bad_decision(
      decision.replace("MIT", "MIT/Zlib"),
      `"means": the alias table doesn't have this name: "MIT/Zlib"`,
    )
  )
}

fn check_bad_decision(line: Str, reason: Str) {
  write_file("decided", "{decision}\n \n{line}\n{decision}")
  expect run_command("-a table old --decisions decided -o report")
    == refused("decided: line 3: {reason}")
  expect read_file("report") == "earlier"
}

test "a bad decision is named by its line, and nothing is written" with scenarios {
  with_tool(() => {
    check_bad_decision(decision.replace(`"0.3"`, ""), `"versions": can't be empty`)
    check_bad_decision(decision.replace(`"0.3"`, `"1","1"`), `"versions": can't repeat a version`)
    check_bad_decision(decision.replace(`,"means":"MIT"`, ""), `"means": is needed`)
    check_bad_decision(decision.replace("MIT", ""), `"means": no license is declared`)
    check_bad_decision(
      decision.replace("MIT", "MIT or BSD").replace("moss", "gone"),
      `"means": the alias table doesn't give this name one meaning: "BSD"`,
    )

    check_bad_decision(
      decision.replace("folder", "foldr"),
      `"foldr": foldr isn't allowed here. Did you mean folder?`,
    )

    expect run_command("-a table old --decisions nowhere")
      == refused("nowhere: no such file or folder")
  })
}

test "a second alias table is refused, and doesn't replace the first" with scenarios {
  with_tool(() => {
    write_file("more", "name,license,exception\nBSD,0BSD,")
    expect run_command("-a table -a more", input: `{"package":"p","version":"1","license":"BSD"}`)
      == refused("--aliases was given twice (see --help)")
  })
}

test "an input is never overwritten" with scenarios {
  with_tool(() => {
    expect run_command("-a table old -o ./old") == refused("--out would overwrite an input")
    expect run_command("-a table old -o table") == refused("--out would overwrite an input")
    expect run_command("-a table old --decisions decided -o ./decided")
      == refused("--out would overwrite an input")
    expect read_file("old") == example_releases and read_file("table") == example_aliases
    expect read_file("decided") == decision
  })
}

test "a report that can't be written has its own exit code" with scenarios {
  with_tool(() => {
    expect run_command("-a table old -o nowhere/report").exit_code == 3
  })
}

test "whatever fails, the report is the old one or the new one" with scenarios {
  with_tool(() => check_all_or_nothing("-a table clear -o report"))
}

test "damaged input never crashes the program" (is_table: Bool, position: u16, new_byte: u8?)
    with scenarios {
  var damaged = copy (if is_table { example_aliases } else { example_releases }).bytes
  at = Int(position) % damaged.size
  if new_byte is some(byte) { damaged[at] = byte } else { damaged.truncate(at) }
  with_tool(() => {
    write_file(if is_table { "table" } else { "old" }, damaged)
    result = run_command("-a table old")
    expect result.exit_code <= 2 and result.stdout.is_empty() == (result.exit_code == 2)
  })
}

test "a damaged decision never crashes the program" (position: u8, new_byte: u8?) with scenarios {
  var damaged = copy decision.bytes
  at = Int(position) % damaged.size
  if new_byte is some(byte) { damaged[at] = byte } else { damaged.truncate(at) }
  with_tool(() => {
    write_file("decided", damaged)
    result = run_command("-a table old --decisions decided")
    expect result.exit_code <= 2 and result.stdout.is_empty() == (result.exit_code == 2)
  })
}

// The cases that came with the ticket on decisions.

fn as_lines(lines: [Str]) -> Text { lines.map(line => "{line}\n").join("") }

// Runs the command on the example's table and any `more_rows`, and compares all that it prints.
fn check_case(
  options: Str,
  decided: [Str] = [],
  input: [Str] = [],
  exit_code: Int = 0,
  output: [Str] = [],
  error_has: Str = "",
  more_rows: Str = "",
) {
  with_tool(() => {
    write_file("table", example_aliases + more_rows)
    write_file("decided", as_lines(decided))
    result = run_command("--aliases table {options}", input: as_lines(input))
    expect result.stdout == as_lines(output)
    expect result.exit_code == exit_code and result.stderr.contains(error_has)
  })
}

test "one name is settled differently in two packages" with scenarios {
  check_case(
    "--decisions decided",
    decided: [
      `{"package":"moss","versions":["1","2"],"text":"BSD","means":"BSD-3-Clause","note":"see COPYING"}`,
      `{"package":"reed","versions":["1"],"text":"BSD","means":"bsd-2-clause"}`,
    ],
    input: [
      `{"package":"moss","version":"1","license":"BSD"}`,
      `{"package":"moss","version":"2","license":"BSD"}`,
      `{"package":"moss","version":"3","license":"BSD-3-Clause"}`,
      `{"package":"reed","version":"1","license":"BSD"}`,
    ],
    exit_code: 0,
    output: [
      `{`,
      `  "records": [`,
      `    {"package":"moss","versions":["1","2","3"],"all_of":["BSD-3-Clause"]},`,
      `    {"package":"reed","versions":["1"],"all_of":["BSD-2-Clause"]}`,
      `  ],`,
      `  "lost": [],`,
      `  "review": [],`,
      `  "decided": [`,
      `    {"package":"moss","version":"1","text":"BSD","lines":[1]},`,
      `    {"package":"moss","version":"2","text":"BSD","lines":[1]},`,
      `    {"package":"reed","version":"1","text":"BSD","lines":[2]}`,
      `  ],`,
      `  "unused": []`,
      `}`,
    ],
  )
}

test "a folder, an unreadable phrase and a missing license are settled" with scenarios {
  check_case(
    "--decisions decided",
    decided: [
      `{"package":"fern","versions":["1"],"folder":"vendor","text":"GPL + CE","means":"GPL 2 with Classpath exception"}`,
      "",
      `{"package":"fern","versions":["1"],"text":"MIT/Apache 2","means":"Expat or Apache 2"}`,
      `{"package":"bare","versions":["1"],"text":"","means":"MIT or Zlib"}`,
    ],
    input: [
      `{"package":"fern","version":"1","license":"MIT/Apache 2","folders":{"vendor":"GPL + CE"}}`,
      `{"package":"bare","version":"1"}`,
    ],
    exit_code: 0,
    output: [
      `{`,
      `  "records": [`,
      `    {"package":"fern","versions":["1"],"all_of":["Apache-2.0","GPL-2.0-only WITH Classpath-exception-2.0"]},`,
      `    {"package":"bare","versions":["1"],"any_of":["MIT","Zlib"]}`,
      `  ],`,
      `  "lost": [`,
      `    {"package":"fern","versions":["1"],"options":[["GPL-2.0-only WITH Classpath-exception-2.0","MIT"]]}`,
      `  ],`,
      `  "review": [],`,
      `  "decided": [`,
      `    {"package":"fern","version":"1","text":"MIT/Apache 2","lines":[3]},`,
      `    {"package":"fern","version":"1","folder":"vendor","text":"GPL + CE","lines":[1]},`,
      `    {"package":"bare","version":"1","text":"","lines":[4]}`,
      `  ],`,
      `  "unused": []`,
      `}`,
    ],
  )
}

test "what a decision doesn't cover stays in review" with scenarios {
  check_case(
    "--decisions decided",
    decided: [
      `{"package":"moss","versions":["9","1","2"],"text":"BSD","means":"BSD-3-Clause"}`,
      `{"package":"moss","versions":["3"],"text":"bsd","means":"BSD-3-Clause"}`,
      `{"package":"moss","versions":["1","8"],"folder":"compat","text":"BSD","means":null}`,
      `{"package":"twin","versions":["1"],"text":"BSD","means":"BSD-2-Clause"}`,
    ],
    input: [
      `{"package":"moss","version":"1","license":"BSD","folders":{"compat":"BSD"}}`,
      `{"package":"moss","version":"2","license":"BSD or Mine"}`,
      `{"package":"moss","version":"3","license":"BSD"}`,
      `{"package":"twin","version":"1","license":"BSD"}`,
      `{"package":"twin","version":"1","license":"BSD"}`,
    ],
    exit_code: 1,
    output: [
      `{`,
      `  "records": [],`,
      `  "lost": [],`,
      `  "review": [`,
      `    {"package":"moss","version":"1","license":"BSD","folders":{"compat":"BSD"},"problems":[{"reason":"ambiguous_name","folder":"compat","name":"BSD","candidates":["BSD-2-Clause","BSD-3-Clause"],"message":"the alias table doesn't give this name one meaning"}]},`,
      `    {"package":"moss","version":"2","license":"BSD or Mine","problems":[{"reason":"ambiguous_name","name":"BSD","candidates":["BSD-2-Clause","BSD-3-Clause"],"message":"the alias table doesn't give this name one meaning"},{"reason":"unknown_name","name":"Mine","message":"the alias table doesn't have this name"}]},`,
      `    {"package":"moss","version":"3","license":"BSD","problems":[{"reason":"ambiguous_name","name":"BSD","candidates":["BSD-2-Clause","BSD-3-Clause"],"message":"the alias table doesn't give this name one meaning"}]},`,
      `    {"package":"twin","version":"1","license":"BSD","problems":[{"reason":"duplicate_release","message":"this package and version are listed more than once"}]},`,
      `    {"package":"twin","version":"1","license":"BSD","problems":[{"reason":"duplicate_release","message":"this package and version are listed more than once"}]}`,
      `  ],`,
      `  "decided": [],`,
      `  "unused": [`,
      `    {"line":1,"versions":["9","2"]},`,
      `    {"line":2,"versions":["3"]}`,
      `  ]`,
      `}`,
    ],
  )
}

test "decisions have to agree with each other and with the author" with scenarios {
  check_case(
    "--decisions decided",
    decided: [
      `{"package":"moss","versions":["1","2"],"folder":"compat","text":"BSD","means":"BSD-3-Clause"}`,
      `{"package":"moss","versions":["2"],"folder":"compat","text":"BSD","means":"BSD-2-Clause"}`,
      `{"package":"fern","versions":["1"],"text":"GPL 2","means":"GPL 2 or MIT"}`,
      `{"package":"fern","versions":["2"],"text":"Expat","means":"MIT"}`,
      `{"package":"reed","versions":["1"],"text":"MIT/Zlib","means":"MIT or Zlib"}`,
      `{"package":"reed","versions":["1"],"text":"MIT/Zlib","means":"zlib License or Expat or (MIT and GPL 2)"}`,
    ],
    input: [
      `{"package":"moss","version":"1","license":"MIT","folders":{"compat":"BSD"}}`,
      `{"package":"moss","version":"2","license":"MIT","folders":{"compat":"BSD"}}`,
      `{"package":"fern","version":"1","license":"GPL 2"}`,
      `{"package":"fern","version":"2","license":"Expat"}`,
      `{"package":"reed","version":"1","license":"MIT/Zlib"}`,
    ],
    exit_code: 1,
    output: [
      `{`,
      `  "records": [`,
      `    {"package":"moss","versions":["1"],"all_of":["BSD-3-Clause","MIT"]},`,
      `    {"package":"fern","versions":["2"],"all_of":["MIT"]},`,
      `    {"package":"reed","versions":["1"],"any_of":["MIT","Zlib"]}`,
      `  ],`,
      `  "lost": [],`,
      `  "review": [`,
      `    {"package":"moss","version":"2","license":"MIT","folders":{"compat":"BSD"},"problems":[{"reason":"conflicting_decision","folder":"compat","lines":[1,2],"message":"the decisions disagree with each other or with the author"}]},`,
      `    {"package":"fern","version":"1","license":"GPL 2","problems":[{"reason":"conflicting_decision","lines":[3],"message":"the decisions disagree with each other or with the author"}]}`,
      `  ],`,
      `  "decided": [`,
      `    {"package":"moss","version":"1","folder":"compat","text":"BSD","lines":[1]},`,
      `    {"package":"reed","version":"1","text":"MIT/Zlib","lines":[5,6]}`,
      `  ],`,
      `  "unused": []`,
      `}`,
    ],
  )
}

test "the worksheet is in order, and leaves out repeated releases" with scenarios {
  check_case(
    "--worksheet",
    input: [
      `{"package":"reed","version":"1","license":"MIT or Zlib and GPL 2","folders":{"docs":"Mine"}}`,
      `{"package":"moss","version":"2","license":"MIT","folders":{"compat":"BSD"}}`,
      `{"package":"bare","version":"1"}`,
      `{"package":"moss","version":"1","license":"BSD","folders":{"compat":"BSD"}}`,
      `{"package":"twin","version":"1","license":"BSD"}`,
      `{"package":"twin","version":"1","license":"MIT"}`,
      `{"package":"fern","version":"1","license":"MIT"}`,
    ],
    exit_code: 1,
    output: [
      `{"package":"moss","versions":["2","1"],"folder":"compat","text":"BSD","means":null}`,
      `{"package":"reed","versions":["1"],"text":"MIT or Zlib and GPL 2","means":null}`,
      `{"package":"reed","versions":["1"],"folder":"docs","text":"Mine","means":null}`,
      `{"package":"bare","versions":["1"],"text":"","means":null}`,
      `{"package":"moss","versions":["1"],"text":"BSD","means":null}`,
    ],
  )
}

test "the worksheet leaves out conflicts, but not undecided lines" with scenarios {
  check_case(
    "--decisions decided --worksheet",
    decided: [
      `{"package":"moss","versions":["1","2"],"text":"BSD","means":"BSD-3-Clause"}`,
      `{"package":"moss","versions":["2"],"text":"BSD","means":"BSD-2-Clause"}`,
      `{"package":"moss","versions":["3"],"text":"BSD","means":null}`,
    ],
    input: [
      `{"package":"moss","version":"1","license":"BSD"}`,
      `{"package":"moss","version":"2","license":"BSD"}`,
      `{"package":"moss","version":"3","license":"BSD"}`,
      `{"package":"moss","version":"4","license":"BSD"}`,
    ],
    exit_code: 1,
    output: [`{"package":"moss","versions":["3","4"],"text":"BSD","means":null}`],
  )
}

test "an unreadable meaning is refused even where it covers nothing" with scenarios {
  check_case(
    "--decisions decided",
    decided: [
      `{"package":"moss","versions":["1"],"text":"BSD","means":"BSD-3-Clause"}`,
      "",
      `{"package":"gone","versions":["1"],"text":"Mine","means":"MIT or BSD"}`,
    ],
    input: [`{"package":"moss","version":"1","license":"BSD"}`],
    exit_code: 2,
    error_has: "line 3",
  )
}

test "a misspelled field is refused" with scenarios {
  check_case(
    "--decisions decided",
    decided: [
      `{"package":"moss","versions":["1"],"text":"BSD","means":null}`,
      `{"package":"moss","versions":["1"],"text":"BSD","means":"MIT","foldr":"compat"}`,
    ],
    input: [`{"package":"moss","version":"1","license":"BSD"}`],
    exit_code: 2,
    error_has: "line 2",
  )
}

// The cases that came with the ticket on slashes.

const mixed_message = "`and` and `or` are mixed without parentheses"
const malformed_message = "a name, an `and`, an `or` or a parenthesis is missing"

test "a choice with a slash is grouped with the same choice in words" with scenarios {
  check_case(
    "--slash-is-or",
    input: [
      `{"package":"fern","version":"1","license":"MIT/Apache-2.0"}`,
      `{"package":"fern","version":"2","license":"apache 2 / Expat"}`,
      `{"package":"fern","version":"3","license":"Apache 2 or MIT"}`,
    ],
    exit_code: 0,
    output: [
      `{`,
      `  "records": [`,
      `    {"package":"fern","versions":["1","2","3"],"any_of":["Apache-2.0","MIT"]}`,
      `  ],`,
      `  "lost": [],`,
      `  "review": []`,
      `}`,
    ],
  )
}

test "without the option, a slash is part of a name" with scenarios {
  check_case(
    "",
    input: [
      `{"package":"fern","version":"1","license":"MIT/Apache-2.0"}`,
      `{"package":"fern","version":"2","license":"apache 2 / Expat"}`,
      `{"package":"fern","version":"3","license":"Apache 2 or MIT"}`,
    ],
    exit_code: 1,
    output: [
      `{`,
      `  "records": [`,
      `    {"package":"fern","versions":["3"],"any_of":["Apache-2.0","MIT"]}`,
      `  ],`,
      `  "lost": [],`,
      `  "review": [`,
      `    {"package":"fern","version":"1","license":"MIT/Apache-2.0","problems":[{"reason":"unknown_name","name":"MIT/Apache-2.0","message":"the alias table doesn't have this name"}]},`,
      `    {"package":"fern","version":"2","license":"apache 2 / Expat","problems":[{"reason":"unknown_name","name":"apache 2 / Expat","message":"the alias table doesn't have this name"}]}`,
      `  ]`,
      `}`,
    ],
  )
}

test "a slash follows the rules of or" with scenarios {
  check_case(
    "--slash-is-or",
    input: [
      `{"package":"ivy","version":"1","license":"Zlib/MIT/Apache 2"}`,
      `{"package":"ivy","version":"2","license":"MIT/ Zlib or Apache 2"}`,
      `{"package":"oak","version":"1","license":"(MIT and Zlib)/Apache 2"}`,
      `{"package":"reed","version":"1","license":"GPL 2 or later/MIT"}`,
      `{"package":"sedge","version":"1","license":"MIT/GPL 2 with Classpath exception"}`,
      `{"package":"sedge","version":"2","license":"GPL 2 with Classpath exception/MIT"}`,
    ],
    exit_code: 0,
    output: [
      `{`,
      `  "records": [`,
      `    {"package":"ivy","versions":["1","2"],"any_of":["Apache-2.0","MIT","Zlib"]},`,
      `    {"package":"oak","versions":["1"],"all_of":["Apache-2.0"]},`,
      `    {"package":"reed","versions":["1"],"any_of":["GPL-2.0-or-later","MIT"]},`,
      `    {"package":"sedge","versions":["1","2"],"any_of":["GPL-2.0-only WITH Classpath-exception-2.0","MIT"]}`,
      `  ],`,
      `  "lost": [`,
      `    {"package":"oak","versions":["1"],"options":[["MIT","Zlib"]]}`,
      `  ],`,
      `  "review": []`,
      `}`,
    ],
  )
}

test "a slash is read in a folder and in parentheses" with scenarios {
  check_case(
    "--slash-is-or",
    input: [
      `{"package":"fern","version":"1","license":"MIT/Apache 2","folders":{"vendor":"Zlib/MIT"}}`,
      `{"package":"fern","version":"2","license":"(MIT/Apache 2) and Zlib"}`,
    ],
    exit_code: 0,
    output: [
      `{`,
      `  "records": [`,
      `    {"package":"fern","versions":["1"],"all_of":["MIT"]},`,
      `    {"package":"fern","versions":["2"],"all_of":["Apache-2.0","Zlib"]}`,
      `  ],`,
      `  "lost": [`,
      `    {"package":"fern","versions":["1"],"options":[["Apache-2.0","Zlib"]]},`,
      `    {"package":"fern","versions":["2"],"options":[["MIT","Zlib"]]}`,
      `  ],`,
      `  "review": []`,
      `}`,
    ],
  )
}

test "a slash has the faults of or, and a review keeps the author's text" with scenarios {
  check_case(
    "--slash-is-or",
    input: [
      `{"package":"moss","version":"1","license":"MIT/Apache 2 and Zlib"}`,
      `{"package":"moss","version":"2","license":"MIT/"}`,
      `{"package":"moss","version":"3","license":"/MIT"}`,
      `{"package":"moss","version":"4","license":"MIT//Zlib"}`,
      `{"package":"moss","version":"5","license":"MIT and/or Zlib"}`,
      `{"package":"moss","version":"6","license":"MIT/Mine"}`,
      `{"package":"moss","version":"7","license":"MIT/Zlib","folders":{"compat":"BSD /MIT"}}`,
    ],
    exit_code: 1,
    output: [
      `{`,
      `  "records": [],`,
      `  "lost": [],`,
      `  "review": [`,
      `    {"package":"moss","version":"1","license":"MIT/Apache 2 and Zlib","problems":[{"reason":"mixed_and_or","message":"`
        + mixed_message
        + `"}]},`,
      `    {"package":"moss","version":"2","license":"MIT/","problems":[{"reason":"malformed","message":"`
        + malformed_message
        + `"}]},`,
      `    {"package":"moss","version":"3","license":"/MIT","problems":[{"reason":"malformed","message":"`
        + malformed_message
        + `"}]},`,
      `    {"package":"moss","version":"4","license":"MIT//Zlib","problems":[{"reason":"malformed","message":"`
        + malformed_message
        + `"}]},`,
      `    {"package":"moss","version":"5","license":"MIT and/or Zlib","problems":[{"reason":"malformed","message":"`
        + malformed_message
        + `"}]},`,
      `    {"package":"moss","version":"6","license":"MIT/Mine","problems":[{"reason":"unknown_name","name":"Mine","message":"the alias table doesn't have this name"}]},`,
      `    {"package":"moss","version":"7","license":"MIT/Zlib","folders":{"compat":"BSD /MIT"},"problems":[{"reason":"ambiguous_name","folder":"compat","name":"BSD","candidates":["BSD-2-Clause","BSD-3-Clause"],"message":"the alias table doesn't give this name one meaning"}]}`,
      `  ]`,
      `}`,
    ],
  )
}

test "the worksheet leaves out a slash that can be read, and keeps the others as written"
    with scenarios {
  check_case(
    "--slash-is-or --worksheet",
    input: [
      `{"package":"fern","version":"1","license":"MIT/Apache 2"}`,
      `{"package":"moss","version":"1","license":"MIT/Zlib","folders":{"compat":"MIT / BSD"}}`,
      `{"package":"moss","version":"2","license":"MIT/Zlib","folders":{"compat":"MIT / BSD"}}`,
    ],
    exit_code: 1,
    output: [
      `{"package":"moss","versions":["1","2"],"folder":"compat","text":"MIT / BSD","means":null}`,
    ],
  )
}

test "a meaning may have a slash, and a decision's text still has to match exactly" with scenarios {
  check_case(
    "--slash-is-or --decisions decided",
    decided: [
      `{"package":"fern","versions":["1"],"text":"MIT/Apache 2","means":"MIT or Apache 2"}`,
      `{"package":"moss","versions":["1"],"text":"MIT/BSD","means":"MIT/BSD-3-Clause"}`,
      `{"package":"moss","versions":["1"],"text":"MIT or BSD","means":"MIT"}`,
    ],
    input: [
      `{"package":"fern","version":"1","license":"MIT/Apache 2"}`,
      `{"package":"moss","version":"1","license":"MIT/BSD"}`,
    ],
    exit_code: 0,
    output: [
      `{`,
      `  "records": [`,
      `    {"package":"fern","versions":["1"],"any_of":["Apache-2.0","MIT"]},`,
      `    {"package":"moss","versions":["1"],"any_of":["BSD-3-Clause","MIT"]}`,
      `  ],`,
      `  "lost": [],`,
      `  "review": [],`,
      `  "decided": [`,
      `    {"package":"moss","version":"1","text":"MIT/BSD","lines":[2]}`,
      `  ],`,
      `  "unused": [`,
      `    {"line":3,"versions":["1"]}`,
      `  ]`,
      `}`,
    ],
  )
}

// The cases that came with the ticket on slips in the inputs.

// A slip stops the run with any options, and nothing is written.
fn check_slip(arguments: Str, input: Str, message: Str) {
  write_file("decided", "")
  for options in ["", "--worksheet", "--slash-is-or", "--decisions decided", "--max-options 1"] {
    for out in ["", "-o report", "-o new"] {
      expect run_command("{arguments} {options} {out}", input: input) == refused(message)
    }
  }

  expect read_file("report") == "earlier" and read_file("new") is none
}

// The table is refused whether or not a release uses the faulty rows, which begin on line 15.
fn check_bad_rows(rows: Str, license: Str, reason: Str) {
  write_file("table", example_aliases + rows)
  for text in [license, "GPL 2"] {
    release = `{"package":"fern","version":"1","license":"` + text + `"}` + "\n"
    check_slip("--aliases table", release, "table: {reason}")
  }
}

test "two tables that were joined are refused" with scenarios {
  with_tool(() => {
    check_bad_rows(
      "name,license,exception\nISC License,ISC,\n",
      "MIT or LICENSE",
      "a second header, as if two tables were joined, on line 15",
    )

    check_bad_rows(
      "Apache 2,Apache-2.0,\n\u{feff}Name,Exception,License\nLLVM,LLVM-exception,\n",
      "MIT or LLVM",
      "a second header, as if two tables were joined, on line 16",
    )
  })
}

const odd_rows = "name,MIT,\nLICENSE,,\nGPL-2.0,,\nGPLv2,GPL-2.0,"

const odd_releases: List<Str> = [
  `{"package":"fern","version":"1","license":"name"}`,
  `{"package":"fern","version":"2","license":"GPLv2"}`,
  `{"package":"fern","version":"3","license":"GPL-2.0"}`,
  `{"package":"fern","version":"4","license":"MIT or LICENSE"}`,
]

test "a name may be a column's, or an ambiguous id, and the last row needs no newline"
    with scenarios {
  check_case(
    "",
    input: odd_releases,
    exit_code: 1,
    output: [
      `{`,
      `  "records": [`,
      `    {"package":"fern","versions":["1"],"all_of":["MIT"]},`,
      `    {"package":"fern","versions":["2"],"all_of":["GPL-2.0"]}`,
      `  ],`,
      `  "lost": [],`,
      `  "review": [`,
      `    {"package":"fern","version":"3","license":"GPL-2.0","problems":[{"reason":"ambiguous_name","name":"GPL-2.0","candidates":["GPL-2.0"],"message":"the alias table doesn't give this name one meaning"}]},`,
      `    {"package":"fern","version":"4","license":"MIT or LICENSE","problems":[{"reason":"ambiguous_name","name":"LICENSE","message":"the alias table doesn't give this name one meaning"}]}`,
      `  ]`,
      `}`,
    ],
    more_rows: odd_rows,
  )
}

test "old records that are piped in aren't overwritten" with scenarios {
  with_tool(() => {
    records = as_lines(odd_releases)
    write_file("table", example_aliases + odd_rows)
    write_file("old", records)
    expect run_command("--aliases table --out old", input: records)
      == refused("--out would overwrite old records")
    expect read_file("old") == records
  })
}

test "an --out that can't be read is left alone" with scenarios {
  with_tool(() => {
    write_file("kept/report", "earlier")

    // Either the file can only be written, or its folder can't be entered.
    main_host().run_function(() => file_details.chmod(each("kept/report", "kept"), 0o200))
    expect run_command("-a table {each("clear", "")} -o kept/report", input: clear_release)
      == refused("--out can't be checked for old records: kept/report: access is denied")
    expect read_file("kept/report") == "earlier"
  })
}

// The lines that a file at --out may already have.
table Held  | is_record: Bool | text: Str {
  record    | true            | `{"package":"q","version":"1","license":"Mine","folders":{"a":"MIT"}}`
  bare      | true            | `{"version":"1","package":"q"}`
  padded    | true            | ` { "package" : "q", "version" : "1", "license" : null } `
  escaped   | true            | `{"p\u0061ckage":"q","\u0076ersion":"1"}`
  marked    | true            | "\u{feff}" + `{"package":"q","version":"1"}`
  cut_short | false           | `{"package":"q","version":"1"`
  converted | false           | `    {"package":"q","versions":["1"],"all_of":["MIT"]}`
  in_review | false           | `    {"package":"q","version":"1","problems":[{"reason":"no_declaration"}]}`
  decided   | false           | `    {"package":"q","version":"1","text":"BSD","lines":[1]}`
  question  | false           | `{"package":"q","versions":["1"],"text":"BSD","means":null}`
  brace     | false           | "\{"
  blank     | false           | ""
}

data HeldLine { held: Held, ends_in_cr: Bool, follows_bad_utf8: Bool }
type HeldLines = List<HeldLine> where it.size <= 5

test "--out is replaced just when it holds no old record" (
  lines: HeldLines,
  is_piped: Bool,
  is_worksheet: Bool,
) with scenarios {
  var before = List<u8>()
  for at, line in lines {
    if at > 0 { before.push('\n') }
    if line.follows_bad_utf8 { before.extend([0xff, 0, '\n']) }
    before.extend(line.held.text)
    if line.ends_in_cr { before.push('\r') }
  }

  arguments =
    "-a table {if is_piped { "" } else { "old" }} {if is_worksheet { "--worksheet" } else { "" }}"
  with_tool(() => {
    write_file("report", before)
    printed = run_command(arguments, input: example_releases)
    saved = run_command("{arguments} -o report", input: example_releases)
    if lines.any(line => line.held.is_record) {
      expect read_file_bytes("report") == before
      expect saved == refused("--out would overwrite old records")
    } else {
      expect read_file("report") == printed.stdout
      expect saved == CommandResult { ..printed, stdout: "" }
    }
  })
}

test "two runs can replace one report at the same time" with scenarios {
  with_tool(() => check_concurrent("-a table clear -o report", "-a table old -o report"))
}

test "a table that contradicts itself about an id is refused" with scenarios {
  with_tool(() => {
    check_bad_rows(
      "CE,Classpath-exception-2.0,\n",
      "GPL 2 or CE",
      `an id is both a license and an exception: "Classpath-exception-2.0"`,
    )

    check_bad_rows(
      "CE,classpath-EXCEPTION-2.0,\n",
      "GPL 2 or CE",
      `an id is both a license and an exception: "Classpath-exception-2.0" and "classpath-EXCEPTION-2.0"`,
    )

    check_bad_rows(
      "MIT style,mit,\n",
      "Expat and MIT style",
      `an id is spelled in two ways: "MIT" and "mit"`,
    )
  })
}

test "a dash isn't an id" with scenarios {
  with_tool(() => {
    reason = "needs a letter or a digit, or else an empty cell for none, on line 15"
    check_bad_rows("X11,MIT,-\n", "X11", "exception: {reason}")
    check_bad_rows("PD,-,\n", "PD", "license: {reason}")
  })
}

test "input with no releases is refused" with scenarios {
  with_tool(() => {
    nothing = each("", "\n  \n", "\u{feff}", "\u{feff}\r\n\t")
    write_file("old", nothing)
    check_slip("--aliases table", nothing, "standard input: no releases")
    check_slip("--aliases table old", clear_release, "old: no releases")
  })
}

// A model of the whole command, which covers the reading and writing that the claims don't.

type Package = a | b

// These are out of order both as text and as numbers.
table Version | text: Str {
  nine        | "9"
  ten         | "10"
  two         | "2.0"
  beta        | "2.0-beta"
  one         | "1"
}

// `fields` is the old record's, and the others are what the report should say for it.
table Wording | fields: Str                          | record: Str               | lost: Str | problem: Str {
  either      | `"license":"Expat or zlib"`          | `"any_of":["MIT","Zlib"]` | ""        | ""
  reworded    | `"license":"(Zlib) OR MIT License"`  | `"any_of":["MIT","Zlib"]` | ""        | ""
  both        | `"license":"MIT and Zlib"`           | `"all_of":["MIT","Zlib"]` | ""        | ""
  lossy       | `"license":"MIT or GPLv2+CE","folders":{"z":"zlib"}` | `"all_of":["GPL-2.0-only WITH Classpath-exception-2.0","Zlib"]` | `[["MIT","Zlib"]]` | ""
  unknown     | `"license":" My  terms"`             | ""                        | ""        | `"reason":"unknown_name","name":"My  terms"`
  blank       | `"license":"MIT","folders":{"z":""}` | ""                        | ""        | `"reason":"no_declaration","folder":"z"`
}

data Listing { package: Package, version: Version, wording: Wording }
type Listings = List<Listing> where it.size <= 8

fn Listing.fields(self) -> Text {
  `"package":"` + @package.name + `","version":"` + @version.text + `",` + @wording.fields
}

fn model_array(entries: [Text]) -> Text {
  if entries.is_empty() { return "[]" }
  "[\n    " + entries.map(entry => "\{{entry}}").join(",\n    ") + "\n  ]"
}

// Returns what the review says of this listing, or nothing if it's converted.
fn model_problem(listing: Listing, listings: [Listing]) -> Text {
  times =
    listings.count(other => other.package == listing.package and other.version == listing.version)
  if times > 1 {
    return `"reason":"duplicate_release","message":"` + Reason.duplicate_release.message + `"`
  }

  if listing.wording.problem == "" { return "" }
  reason: Reason = if listing.wording == :unknown { :unknown_name } else { :no_declaration }
  listing.wording.problem + `,"message":"` + reason.message + `"`
}

fn model_report(listings: [Listing]) -> Text {
  var records = List<Text>(), lost = List<Text>(), review = List<Text>()
  for at, listing in listings {
    problem = model_problem(listing, listings)
    if problem != "" {
      review.push(listing.fields() + `,"problems":[{` + problem + "}]")
      continue
    }

    earlier = listings[..at].filter(other => other.package == listing.package)
    if earlier.last() is some(previous) and is_unchanged(previous, listing, listings) { continue }
    var versions = List<Text>()
    for later in listings[at..].filter(other => other.package == listing.package) {
      if not is_unchanged(later, listing, listings) { break }
      versions.push(`"` + later.version.text + `"`)
    }

    group = `"package":"` + listing.package.name + `","versions":[` + versions.join(",") + "],"
    records.push(group + listing.wording.record)
    if listing.wording.lost != "" { lost.push(group + `"options":` + listing.wording.lost) }
  }

  """
    \{
      "records": {model_array(records)},
      "lost": {model_array(lost)},
      "review": {model_array(review)}
    }

    """
}

fn is_unchanged(other: Listing, converted: Listing, listings: [Listing]) -> Bool {
  model_problem(other, listings) == "" and other.wording.record == converted.wording.record
}

fn check_registry(listings: [Listing]) {
  with_tool(() => {
    result =
      run_command("-a table", input: listings.map(listing => "\{{listing.fields()}}\n").join(""))
    if listings.is_empty() {
      expect result == refused("standard input: no releases")
      return
    }

    expect result.stdout == model_report(listings)
    expect result.exit_code
      == if listings.any(listing => model_problem(listing, listings) != "") { 1 } else { 0 }
  })
}

test "the report of any small registry matches a model" (listings: Listings) with scenarios {
  check_registry(listings)
}

test "a release that's listed twice in a row goes to review, and ends its group" with scenarios {
  versions = [Version.nine, :ten, :ten, :two, :one]
  wording = each(Wording.all)
  check_registry(versions.map(version => Listing { package: :a, version, wording }))
}
