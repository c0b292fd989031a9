// Which alias tables the command accepts, and what it says of the others.
import server/scenarios { read_file, run_command, write_file }
import ../main { as_lines, check_case, check_refused, example_aliases, refused, with_tool }

test "a bad or missing table is named, and leaves the earlier report alone" with scenarios {
  with_tool(() => {
    expect run_command("-a nowhere -o report old") == refused("nowhere: no such file or folder")
    write_file("table", "name,license,exception\n,MIT,")
    expect run_command("-a table -o report old")
      == refused("table: name: needs a word besides `and`, `or` and `with`, on line 2")
    expect read_file("report") == "earlier"
  })
}

test "a second alias table is refused, and doesn't replace the first" with scenarios {
  with_tool(() => {
    write_file("more", "name,license,exception\nBSD,0BSD,")
    expect run_command("-a table -a more", input: `{"package":"p","version":"1","license":"BSD"}`)
      == refused("--aliases was given twice (see --help)")
  })
}

// The table is refused whether or not a release uses the faulty rows, which begin on line 15.
fn check_bad_rows(rows: Str, license: Str, reason: Str) {
  write_file("table", example_aliases + rows)
  for text in [license, "GPL 2"] {
    release = `{"package":"fern","version":"1","license":"` + text + `"}` + "\n"
    check_refused("--aliases table", release, "table: {reason}")
  }
}

test "two tables that were joined are refused" with scenarios {
  with_tool(() => {
    check_bad_rows(
      "name,license,exception\nISC License,ISC,\n",
      "MIT or LICENSE",
      "a second header, as if two tables were joined, on line 15",
    )

    check_bad_rows(
      "Apache 2,Apache-2.0,\n\u{feff}Name,Exception,License\nLLVM,LLVM-exception,\n",
      "MIT or LLVM",
      "a second header, as if two tables were joined, on line 16",
    )
  })
}

test "a dash isn't an id" with scenarios {
  with_tool(() => {
    reason = "needs a letter or a digit, or else an empty cell for none, on line 15"
    check_bad_rows("X11,MIT,-\n", "X11", "exception: {reason}")
    check_bad_rows("PD,-,\n", "PD", "license: {reason}")
  })
}

test "a table that contradicts itself about an id is refused" with scenarios {
  with_tool(() => {
    check_bad_rows(
      "CE,Classpath-exception-2.0,\n",
      "GPL 2 or CE",
      `an id is both a license and an exception: "Classpath-exception-2.0"`,
    )

    check_bad_rows(
      "CE,classpath-EXCEPTION-2.0,\n",
      "GPL 2 or CE",
      `an id is both a license and an exception: "Classpath-exception-2.0" and "classpath-EXCEPTION-2.0"`,
    )

    check_bad_rows(
      "MIT style,mit,\n",
      "Expat and MIT style",
      `an id is spelled in two ways: "MIT" and "mit"`,
    )
  })
}

test "a spreadsheet's table may have its columns in any order, and a column of notes"
    with scenarios {
  with_tool(() => {
    rows = [
      "\u{feff}license,note,exception,name",
      "MIT,asked legal,,Expat",
      ",,,",
      ` Apache-2.0 ,,,"Apache License, Version 2.0"`,
      ",,,Public Domain",
    ]

    write_file("table", rows.join("\r\n") + "\r\n")
    input = as_lines([
      `{"package":"oak","version":"1","license":"apache  license, VERSION 2.0 or Expat"}`,
      `{"package":"oak","version":"2","license":"Expat or (MIT and Public Domain)"}`,
    ])

    result = run_command("--aliases table --worksheet --worksheet", input: input)
    expect result.exit_code == 1
    expect result.stdout == as_lines([
      `{"package":"oak","versions":["2"],"text":"Expat or (MIT and Public Domain)","means":null}`,
    ])
  })
}

test "a name may be a column's, or an ambiguous id, and the last row needs no newline"
    with scenarios {
  check_case(
    "",
    input: [
      `{"package":"fern","version":"1","license":"name"}`,
      `{"package":"fern","version":"2","license":"GPLv2"}`,
      `{"package":"fern","version":"3","license":"GPL-2.0"}`,
      `{"package":"fern","version":"4","license":"MIT or LICENSE"}`,
    ],
    exit_code: 1,
    output: [
      `{`,
      `  "records": [`,
      `    {"package":"fern","versions":["1"],"all_of":["MIT"]},`,
      `    {"package":"fern","versions":["2"],"all_of":["GPL-2.0"]}`,
      `  ],`,
      `  "lost": [],`,
      `  "review": [`,
      `    {"package":"fern","version":"3","license":"GPL-2.0","problems":[{"reason":"ambiguous_name","name":"GPL-2.0","candidates":["GPL-2.0"],"message":"the alias table doesn't give this name one meaning"}]},`,
      `    {"package":"fern","version":"4","license":"MIT or LICENSE","problems":[{"reason":"ambiguous_name","name":"LICENSE","message":"the alias table doesn't give this name one meaning"}]}`,
      `  ]`,
      `}`,
    ],
    more_rows: "name,MIT,\nLICENSE,,\nGPL-2.0,,\nGPLv2,GPL-2.0,",
  )
}
