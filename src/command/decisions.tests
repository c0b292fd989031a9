// What --decisions settles, and which of its files are refused.
import server/scenarios { read_file, run_command, write_file }
import ../main { check_case, example_decision, example_report, refused, with_tool }

test "a decision gets a release out of review" with scenarios {
  with_tool(() => {
    result = run_command("-a table old --decisions decided")
    expect result.exit_code == 0
    expect result.stdout.contains(`"versions":["0.3"],"all_of":["GPL-2.0-or-later","MIT"]}`)
    expect result.stdout.contains(
      `{"package":"moss","version":"0.3","folder":"compat","text":"BSD","lines":[1]}`
    )
  })
}

test "one name is settled differently in two packages" with scenarios {
  check_case(
    "--decisions decided",
    decided: [
      `{"package":"moss","versions":["1","2"],"text":"BSD","means":"BSD-3-Clause","note":"see COPYING"}`,
      `{"package":"reed","versions":["1"],"text":"BSD","means":"bsd-2-clause"}`,
    ],
    input: [
      `{"package":"moss","version":"1","license":"BSD"}`,
      `{"package":"moss","version":"2","license":"BSD"}`,
      `{"package":"moss","version":"3","license":"BSD-3-Clause"}`,
      `{"package":"reed","version":"1","license":"BSD"}`,
    ],
    exit_code: 0,
    output: [
      `{`,
      `  "records": [`,
      `    {"package":"moss","versions":["1","2","3"],"all_of":["BSD-3-Clause"]},`,
      `    {"package":"reed","versions":["1"],"all_of":["BSD-2-Clause"]}`,
      `  ],`,
      `  "lost": [],`,
      `  "review": [],`,
      `  "decided": [`,
      `    {"package":"moss","version":"1","text":"BSD","lines":[1]},`,
      `    {"package":"moss","version":"2","text":"BSD","lines":[1]},`,
      `    {"package":"reed","version":"1","text":"BSD","lines":[2]}`,
      `  ],`,
      `  "unused": []`,
      `}`,
    ],
  )
}

test "a folder, an unreadable phrase and a missing license are settled" with scenarios {
  check_case(
    "--decisions decided",
    decided: [
      `{"package":"fern","versions":["1"],"folder":"vendor","text":"GPL + CE","means":"GPL 2 with Classpath exception"}`,
      "",
      `{"package":"fern","versions":["1"],"text":"MIT/Apache 2","means":"Expat or Apache 2"}`,
      `{"package":"bare","versions":["1"],"text":"","means":"MIT or Zlib"}`,
    ],
    input: [
      `{"package":"fern","version":"1","license":"MIT/Apache 2","folders":{"vendor":"GPL + CE"}}`,
      `{"package":"bare","version":"1"}`,
    ],
    exit_code: 0,
    output: [
      `{`,
      `  "records": [`,
      `    {"package":"fern","versions":["1"],"all_of":["Apache-2.0","GPL-2.0-only WITH Classpath-exception-2.0"]},`,
      `    {"package":"bare","versions":["1"],"any_of":["MIT","Zlib"]}`,
      `  ],`,
      `  "lost": [`,
      `    {"package":"fern","versions":["1"],"options":[["GPL-2.0-only WITH Classpath-exception-2.0","MIT"]]}`,
      `  ],`,
      `  "review": [],`,
      `  "decided": [`,
      `    {"package":"fern","version":"1","text":"MIT/Apache 2","lines":[3]},`,
      `    {"package":"fern","version":"1","folder":"vendor","text":"GPL + CE","lines":[1]},`,
      `    {"package":"bare","version":"1","text":"","lines":[4]}`,
      `  ],`,
      `  "unused": []`,
      `}`,
    ],
  )
}

test "what a decision doesn't cover stays in review" with scenarios {
  check_case(
    "--decisions decided",
    decided: [
      `{"package":"moss","versions":["9","1","2"],"text":"BSD","means":"BSD-3-Clause"}`,
      `{"package":"moss","versions":["3"],"text":"bsd","means":"BSD-3-Clause"}`,
      `{"package":"moss","versions":["1","8"],"folder":"compat","text":"BSD","means":null}`,
      `{"package":"twin","versions":["1"],"text":"BSD","means":"BSD-2-Clause"}`,
    ],
    input: [
      `{"package":"moss","version":"1","license":"BSD","folders":{"compat":"BSD"}}`,
      `{"package":"moss","version":"2","license":"BSD or Mine"}`,
      `{"package":"moss","version":"3","license":"BSD"}`,
      `{"package":"twin","version":"1","license":"BSD"}`,
      `{"package":"twin","version":"1","license":"BSD"}`,
    ],
    exit_code: 1,
    output: [
      `{`,
      `  "records": [],`,
      `  "lost": [],`,
      `  "review": [`,
      `    {"package":"moss","version":"1","license":"BSD","folders":{"compat":"BSD"},"problems":[{"reason":"ambiguous_name","folder":"compat","name":"BSD","candidates":["BSD-2-Clause","BSD-3-Clause"],"message":"the alias table doesn't give this name one meaning"}]},`,
      `    {"package":"moss","version":"2","license":"BSD or Mine","problems":[{"reason":"ambiguous_name","name":"BSD","candidates":["BSD-2-Clause","BSD-3-Clause"],"message":"the alias table doesn't give this name one meaning"},{"reason":"unknown_name","name":"Mine","message":"the alias table doesn't have this name"}]},`,
      `    {"package":"moss","version":"3","license":"BSD","problems":[{"reason":"ambiguous_name","name":"BSD","candidates":["BSD-2-Clause","BSD-3-Clause"],"message":"the alias table doesn't give this name one meaning"}]},`,
      `    {"package":"twin","version":"1","license":"BSD","problems":[{"reason":"duplicate_release","message":"this package and version are listed more than once"}]},`,
      `    {"package":"twin","version":"1","license":"BSD","problems":[{"reason":"duplicate_release","message":"this package and version are listed more than once"}]}`,
      `  ],`,
      `  "decided": [],`,
      `  "unused": [`,
      `    {"line":1,"versions":["9","2"]},`,
      `    {"line":2,"versions":["3"]}`,
      `  ]`,
      `}`,
    ],
  )
}

test "decisions have to agree with each other and with the author" with scenarios {
  check_case(
    "--decisions decided",
    decided: [
      `{"package":"moss","versions":["1","2"],"folder":"compat","text":"BSD","means":"BSD-3-Clause"}`,
      `{"package":"moss","versions":["2"],"folder":"compat","text":"BSD","means":"BSD-2-Clause"}`,
      `{"package":"fern","versions":["1"],"text":"GPL 2","means":"GPL 2 or MIT"}`,
      `{"package":"fern","versions":["2"],"text":"Expat","means":"MIT"}`,
      `{"package":"reed","versions":["1"],"text":"MIT/Zlib","means":"MIT or Zlib"}`,
      `{"package":"reed","versions":["1"],"text":"MIT/Zlib","means":"zlib License or Expat or (MIT and GPL 2)"}`,
    ],
    input: [
      `{"package":"moss","version":"1","license":"MIT","folders":{"compat":"BSD"}}`,
      `{"package":"moss","version":"2","license":"MIT","folders":{"compat":"BSD"}}`,
      `{"package":"fern","version":"1","license":"GPL 2"}`,
      `{"package":"fern","version":"2","license":"Expat"}`,
      `{"package":"reed","version":"1","license":"MIT/Zlib"}`,
    ],
    exit_code: 1,
    output: [
      `{`,
      `  "records": [`,
      `    {"package":"moss","versions":["1"],"all_of":["BSD-3-Clause","MIT"]},`,
      `    {"package":"fern","versions":["2"],"all_of":["MIT"]},`,
      `    {"package":"reed","versions":["1"],"any_of":["MIT","Zlib"]}`,
      `  ],`,
      `  "lost": [],`,
      `  "review": [`,
      `    {"package":"moss","version":"2","license":"MIT","folders":{"compat":"BSD"},"problems":[{"reason":"conflicting_decision","folder":"compat","lines":[1,2],"message":"the decisions disagree with each other or with the author"}]},`,
      `    {"package":"fern","version":"1","license":"GPL 2","problems":[{"reason":"conflicting_decision","lines":[3],"message":"the decisions disagree with each other or with the author"}]}`,
      `  ],`,
      `  "decided": [`,
      `    {"package":"moss","version":"1","folder":"compat","text":"BSD","lines":[1]},`,
      `    {"package":"reed","version":"1","text":"MIT/Zlib","lines":[5,6]}`,
      `  ],`,
      `  "unused": []`,
      `}`,
    ],
  )
}

test "too many options to compare is listed last, and an empty folder isn't a null one"
    with scenarios {
  check_case(
    "--max-options 1 --decisions decided",
    decided: [
      `{"package":"yew","versions":["1"],"text":"MIT or Zlib","means":"MIT"}`,
      `{"package":"yew","versions":["2"],"folder":null,"text":"BSD","means":"BSD-2-Clause","note":{"see":["COPYING"]}}`,
      `{"package":"yew","versions":["2"],"folder":"","text":"BSD","means":"MIT"}`,
    ],
    input: [
      `{"package":"yew","version":"1","license":"MIT or Zlib","folders":{"docs":""}}`,
      `{"package":"yew","version":"2","license":"BSD"}`,
    ],
    exit_code: 1,
    output: [
      `{`,
      `  "records": [`,
      `    {"package":"yew","versions":["2"],"all_of":["BSD-2-Clause"]}`,
      `  ],`,
      `  "lost": [],`,
      `  "review": [`,
      `    {"package":"yew","version":"1","license":"MIT or Zlib","folders":{"docs":""},"problems":[{"reason":"no_declaration","folder":"docs","message":"no license is declared"},{"reason":"too_many_options","message":"there are more options to work through than --max-options allows"}]}`,
      `  ],`,
      `  "decided": [`,
      `    {"package":"yew","version":"2","text":"BSD","lines":[2]}`,
      `  ],`,
      `  "unused": [`,
      `    {"line":3,"versions":["2"]}`,
      `  ]`,
      `}`,
    ],
  )
}

test "an unused decision is listed, and doesn't affect the exit code" with scenarios {
  with_tool(() => {
    result = run_command("-a table clear --decisions decided")
    expect result.exit_code == 0
    expect result.stdout.ends_with(
      `"unused": [` + "\n    " + `{"line":1,"versions":["0.3"]}` + "\n  ]\n}\n"
    )
  })
}

test "an empty decisions file only adds two empty lists" with scenarios {
  with_tool(() => {
    write_file("decided", each("", "\n", example_decision.replace(`"MIT"`, "null")))
    expect run_command("-a table old --decisions decided").stdout
      == example_report.replace("\n}", ",\n  \"decided\": [],\n  \"unused\": []\n}")
  })
}

fn check_bad_decision(line: Str, reason: Str) {
  write_file("decided", "{example_decision}\n \n{line}\n{example_decision}")
  expect run_command("-a table old --decisions decided -o report")
    == refused("decided: line 3: {reason}")
  expect read_file("report") == "earlier"
}

test "a bad decision is named by its line, and nothing is written" with scenarios {
  with_tool(() => {
    check_bad_decision(example_decision.replace(`"0.3"`, ""), `"versions": can't be empty`)
    check_bad_decision(
      example_decision.replace(`"0.3"`, `"1","1"`),
      `"versions": can't repeat a version`,
    )
    check_bad_decision(example_decision.replace(`,"means":"MIT"`, ""), `"means": is needed`)
    check_bad_decision(example_decision.replace("MIT", ""), `"means": no license is declared`)
    check_bad_decision(
      example_decision.replace("MIT", "MIT or BSD").replace("moss", "gone"),
      `"means": the alias table doesn't give this name one meaning: "BSD"`,
    )

    check_bad_decision(
      example_decision.replace("folder", "foldr"),
      `"foldr": foldr isn't allowed here. Did you mean folder?`,
    )

    check_bad_decision(
      example_decision.replace(`"means"`, `"note":{"a":1,"a":2},"means"`),
      "has a duplicate key in an object",
    )

    expect run_command("-a table old --decisions nowhere")
      == refused("nowhere: no such file or folder")
  })
}

test "a meaning with a slash is refused without --slash-is-or" with scenarios {
  with_tool(
    () => check_bad_decision(
      example_decision.replace("MIT", "MIT/Zlib"),
      `"means": the alias table doesn't have this name: "MIT/Zlib"`,
    )
  )
}

test "an unreadable meaning is refused even where it covers nothing" with scenarios {
  check_case(
    "--decisions decided",
    decided: [
      `{"package":"moss","versions":["1"],"text":"BSD","means":"BSD-3-Clause"}`,
      "",
      `{"package":"gone","versions":["1"],"text":"Mine","means":"MIT or BSD"}`,
    ],
    input: [`{"package":"moss","version":"1","license":"BSD"}`],
    exit_code: 2,
    error_has: "line 3",
  )
}

test "a decision with a misspelled field is refused" with scenarios {
  check_case(
    "--decisions decided",
    decided: [
      `{"package":"moss","versions":["1"],"text":"BSD","means":null}`,
      `{"package":"moss","versions":["1"],"text":"BSD","means":"MIT","foldr":"compat"}`,
    ],
    input: [`{"package":"moss","version":"1","license":"BSD"}`],
    exit_code: 2,
    error_has: "line 2",
  )
}
