// How the command reads a slash, with and without --slash-is-or.
import server/scenarios { run_command, write_file }
import ../main { check_case, clear_release, with_tool }

test "without --slash-is-or, a slash is part of a name" with scenarios {
  check_case(
    "",
    input: [
      `{"package":"fern","version":"1","license":"MIT/Apache-2.0"}`,
      `{"package":"fern","version":"2","license":"apache 2 / Expat"}`,
      `{"package":"fern","version":"3","license":"Apache 2 or MIT"}`,
    ],
    exit_code: 1,
    output: [
      `{`,
      `  "records": [`,
      `    {"package":"fern","versions":["3"],"any_of":["Apache-2.0","MIT"]}`,
      `  ],`,
      `  "lost": [],`,
      `  "review": [`,
      `    {"package":"fern","version":"1","license":"MIT/Apache-2.0","problems":[{"reason":"unknown_name","name":"MIT/Apache-2.0","message":"the alias table doesn't have this name"}]},`,
      `    {"package":"fern","version":"2","license":"apache 2 / Expat","problems":[{"reason":"unknown_name","name":"apache 2 / Expat","message":"the alias table doesn't have this name"}]}`,
      `  ]`,
      `}`,
    ],
  )
}

test "a choice with a slash is grouped with the same choice in words" with scenarios {
  check_case(
    "--slash-is-or",
    input: [
      `{"package":"fern","version":"1","license":"MIT/Apache-2.0"}`,
      `{"package":"fern","version":"2","license":"apache 2 / Expat"}`,
      `{"package":"fern","version":"3","license":"Apache 2 or MIT"}`,
    ],
    exit_code: 0,
    output: [
      `{`,
      `  "records": [`,
      `    {"package":"fern","versions":["1","2","3"],"any_of":["Apache-2.0","MIT"]}`,
      `  ],`,
      `  "lost": [],`,
      `  "review": []`,
      `}`,
    ],
  )
}

test "a slash follows the rules of or" with scenarios {
  check_case(
    "--slash-is-or",
    input: [
      `{"package":"ivy","version":"1","license":"Zlib/MIT/Apache 2"}`,
      `{"package":"ivy","version":"2","license":"MIT/ Zlib or Apache 2"}`,
      `{"package":"oak","version":"1","license":"(MIT and Zlib)/Apache 2"}`,
      `{"package":"reed","version":"1","license":"GPL 2 or later/MIT"}`,
      `{"package":"sedge","version":"1","license":"MIT/GPL 2 with Classpath exception"}`,
      `{"package":"sedge","version":"2","license":"GPL 2 with Classpath exception/MIT"}`,
    ],
    exit_code: 0,
    output: [
      `{`,
      `  "records": [`,
      `    {"package":"ivy","versions":["1","2"],"any_of":["Apache-2.0","MIT","Zlib"]},`,
      `    {"package":"oak","versions":["1"],"all_of":["Apache-2.0"]},`,
      `    {"package":"reed","versions":["1"],"any_of":["GPL-2.0-or-later","MIT"]},`,
      `    {"package":"sedge","versions":["1","2"],"any_of":["GPL-2.0-only WITH Classpath-exception-2.0","MIT"]}`,
      `  ],`,
      `  "lost": [`,
      `    {"package":"oak","versions":["1"],"options":[["MIT","Zlib"]]}`,
      `  ],`,
      `  "review": []`,
      `}`,
    ],
  )
}

test "a slash is read in a folder and in parentheses" with scenarios {
  check_case(
    "--slash-is-or",
    input: [
      `{"package":"fern","version":"1","license":"MIT/Apache 2","folders":{"vendor":"Zlib/MIT"}}`,
      `{"package":"fern","version":"2","license":"(MIT/Apache 2) and Zlib"}`,
    ],
    exit_code: 0,
    output: [
      `{`,
      `  "records": [`,
      `    {"package":"fern","versions":["1"],"all_of":["MIT"]},`,
      `    {"package":"fern","versions":["2"],"all_of":["Apache-2.0","Zlib"]}`,
      `  ],`,
      `  "lost": [`,
      `    {"package":"fern","versions":["1"],"options":[["Apache-2.0","Zlib"]]},`,
      `    {"package":"fern","versions":["2"],"options":[["MIT","Zlib"]]}`,
      `  ],`,
      `  "review": []`,
      `}`,
    ],
  )
}

test "a name may have a slash, unless its parts are names too" with scenarios {
  check_case(
    "--slash-is-or",
    input: [
      `{"package":"ivy","version":"1","license":"mit / x11"}`,
      `{"package":"ivy","version":"2","license":"MIT/X11/Apache 2"}`,
      `{"package":"ivy","version":"3","license":"MIT/Zlib"}`,
      `{"package":"ivy","version":"4","license":"GPL 2/later"}`,
    ],
    exit_code: 1,
    output: [
      `{`,
      `  "records": [`,
      `    {"package":"ivy","versions":["1"],"all_of":["MIT"]},`,
      `    {"package":"ivy","versions":["2"],"any_of":["Apache-2.0","MIT"]}`,
      `  ],`,
      `  "lost": [],`,
      `  "review": [`,
      `    {"package":"ivy","version":"3","license":"MIT/Zlib","problems":[{"reason":"ambiguous_wording","message":"the words can be split into known names in more than one way"}]},`,
      `    {"package":"ivy","version":"4","license":"GPL 2/later","problems":[{"reason":"unknown_name","name":"later","message":"the alias table doesn't have this name"}]}`,
      `  ]`,
      `}`,
    ],
    more_rows: "MIT/X11,MIT,\nMIT/Zlib,Dual-1.0,\n",
  )
}

const mixed_message = "`and` and `or` are mixed without parentheses"
const malformed_message = "a name, an `and`, an `or` or a parenthesis is missing"

test "a slash has the faults of or, and a review keeps the author's text" with scenarios {
  check_case(
    "--slash-is-or",
    input: [
      `{"package":"moss","version":"1","license":"MIT/Apache 2 and Zlib"}`,
      `{"package":"moss","version":"2","license":"MIT/"}`,
      `{"package":"moss","version":"3","license":"/MIT"}`,
      `{"package":"moss","version":"4","license":"MIT//Zlib"}`,
      `{"package":"moss","version":"5","license":"MIT and/or Zlib"}`,
      `{"package":"moss","version":"6","license":"MIT/Mine"}`,
      `{"package":"moss","version":"7","license":"MIT/Zlib","folders":{"compat":"BSD /MIT"}}`,
    ],
    exit_code: 1,
    output: [
      `{`,
      `  "records": [],`,
      `  "lost": [],`,
      `  "review": [`,
      `    {"package":"moss","version":"1","license":"MIT/Apache 2 and Zlib","problems":[{"reason":"mixed_and_or","message":"`
        + mixed_message
        + `"}]},`,
      `    {"package":"moss","version":"2","license":"MIT/","problems":[{"reason":"malformed","message":"`
        + malformed_message
        + `"}]},`,
      `    {"package":"moss","version":"3","license":"/MIT","problems":[{"reason":"malformed","message":"`
        + malformed_message
        + `"}]},`,
      `    {"package":"moss","version":"4","license":"MIT//Zlib","problems":[{"reason":"malformed","message":"`
        + malformed_message
        + `"}]},`,
      `    {"package":"moss","version":"5","license":"MIT and/or Zlib","problems":[{"reason":"malformed","message":"`
        + malformed_message
        + `"}]},`,
      `    {"package":"moss","version":"6","license":"MIT/Mine","problems":[{"reason":"unknown_name","name":"Mine","message":"the alias table doesn't have this name"}]},`,
      `    {"package":"moss","version":"7","license":"MIT/Zlib","folders":{"compat":"BSD /MIT"},"problems":[{"reason":"ambiguous_name","folder":"compat","name":"BSD","candidates":["BSD-2-Clause","BSD-3-Clause"],"message":"the alias table doesn't give this name one meaning"}]}`,
      `  ]`,
      `}`,
    ],
  )
}

test "the worksheet leaves out a slash that can be read, and keeps the others as written"
    with scenarios {
  check_case(
    "--slash-is-or --worksheet",
    input: [
      `{"package":"fern","version":"1","license":"MIT/Apache 2"}`,
      `{"package":"moss","version":"1","license":"MIT/Zlib","folders":{"compat":"MIT / BSD"}}`,
      `{"package":"moss","version":"2","license":"MIT/Zlib","folders":{"compat":"MIT / BSD"}}`,
    ],
    exit_code: 1,
    output: [
      `{"package":"moss","versions":["1","2"],"folder":"compat","text":"MIT / BSD","means":null}`,
    ],
  )
}

test "a meaning may have a slash, and a decision's text still has to match exactly" with scenarios {
  check_case(
    "--slash-is-or --decisions decided",
    decided: [
      `{"package":"fern","versions":["1"],"text":"MIT/Apache 2","means":"MIT or Apache 2"}`,
      `{"package":"moss","versions":["1"],"text":"MIT/BSD","means":"MIT/BSD-3-Clause"}`,
      `{"package":"moss","versions":["1"],"text":"MIT or BSD","means":"MIT"}`,
    ],
    input: [
      `{"package":"fern","version":"1","license":"MIT/Apache 2"}`,
      `{"package":"moss","version":"1","license":"MIT/BSD"}`,
    ],
    exit_code: 0,
    output: [
      `{`,
      `  "records": [`,
      `    {"package":"fern","versions":["1"],"any_of":["Apache-2.0","MIT"]},`,
      `    {"package":"moss","versions":["1"],"any_of":["BSD-3-Clause","MIT"]}`,
      `  ],`,
      `  "lost": [],`,
      `  "review": [],`,
      `  "decided": [`,
      `    {"package":"moss","version":"1","text":"MIT/BSD","lines":[2]}`,
      `  ],`,
      `  "unused": [`,
      `    {"line":3,"versions":["1"]}`,
      `  ]`,
      `}`,
    ],
  )
}

test "a decision can't override a slash that is read as or" with scenarios {
  with_tool(() => {
    write_file("old", clear_release.replace(" or ", "/"))
    write_file(
      "decided",
      `{"package":"p","versions":["1"],"text":"MIT/Zlib","means":"MIT and Zlib"}`,
    )
    expect run_command("-a table old --decisions decided").exit_code == 0
    result = run_command("-a table old --decisions decided --slash-is-or")
    expect result.exit_code == 1 and result.stdout.contains(`"conflicting_decision","lines":[1]`)
  })
}
