// What --out may replace, and what's left there when a run fails.
import file_details
import server/scenarios {
  CommandResult, check_all_or_nothing, check_concurrent, main_host, read_file, read_file_bytes,
  run_command, write_file,
}
import ../main {
  clear_release, example_aliases, example_decision, example_releases, refused, with_tool,
}

test "--out never overwrites an input" with scenarios {
  with_tool(() => {
    expect run_command("-a table old -o ./old") == refused("--out would overwrite an input")
    expect run_command("-a table old -o table") == refused("--out would overwrite an input")
    expect run_command("--aliases table --out ./table", input: clear_release)
      == refused("--out would overwrite an input")
    expect run_command("-a table old --decisions decided -o ./decided")
      == refused("--out would overwrite an input")
    expect read_file("old") == example_releases and read_file("table") == example_aliases
    expect read_file("decided") == example_decision
  })
}

test "--out never overwrites old records that are piped in" with scenarios {
  with_tool(() => {
    expect run_command("--aliases table --out old", input: example_releases)
      == refused("--out would overwrite old records")
    expect read_file("old") == example_releases
  })
}

test "an --out that can't be read is left alone" with scenarios {
  with_tool(() => {
    write_file("kept/report", "earlier")

    // Either the file can only be written, or its folder can't be entered.
    main_host().run_function(() => file_details.chmod(each("kept/report", "kept"), 0o200))
    expect run_command("-a table {each("clear", "")} -o kept/report", input: clear_release)
      == refused("--out can't be checked for old records: kept/report: access is denied")
    expect read_file("kept/report") == "earlier"
  })
}

// The lines that a file at --out may already have.
table Held  | is_record: Bool | text: Str {
  record    | true            | `{"package":"q","version":"1","license":"Mine","folders":{"a":"MIT"}}`
  bare      | true            | `{"version":"1","package":"q"}`
  padded    | true            | ` { "package" : "q", "version" : "1", "license" : null } `
  escaped   | true            | `{"p\u0061ckage":"q","\u0076ersion":"1"}`
  marked    | true            | "\u{feff}" + `{"package":"q","version":"1"}`
  cut_short | false           | `{"package":"q","version":"1"`
  converted | false           | `    {"package":"q","versions":["1"],"all_of":["MIT"]}`
  in_review | false           | `    {"package":"q","version":"1","problems":[{"reason":"no_declaration"}]}`
  decided   | false           | `    {"package":"q","version":"1","text":"BSD","lines":[1]}`
  question  | false           | `{"package":"q","versions":["1"],"text":"BSD","means":null}`
  brace     | false           | "\{"
  blank     | false           | ""
}

data HeldLine { held: Held, ends_in_cr: Bool, follows_bad_utf8: Bool }
type HeldLines = List<HeldLine> where it.size <= 5

test "--out is replaced just when it holds no old record" (
  lines: HeldLines,
  is_piped: Bool,
  is_worksheet: Bool,
) with scenarios {
  var before = List<u8>()
  for at, line in lines {
    if at > 0 { before.push('\n') }
    if line.follows_bad_utf8 { before.extend([0xff, 0, '\n']) }
    before.extend(line.held.text)
    if line.ends_in_cr { before.push('\r') }
  }

  arguments =
    "-a table {if is_piped { "" } else { "old" }} {if is_worksheet { "--worksheet" } else { "" }}"
  with_tool(() => {
    write_file("report", before)
    printed = run_command(arguments, input: example_releases)
    saved = run_command("{arguments} -o report", input: example_releases)
    if lines.any(line => line.held.is_record) {
      expect read_file_bytes("report") == before
      expect saved == refused("--out would overwrite old records")
    } else {
      expect read_file("report") == printed.stdout
      expect saved == CommandResult { ..printed, stdout: "" }
    }
  })
}

test "a report that can't be written has its own exit code" with scenarios {
  with_tool(() => {
    expect run_command("-a table old -o nowhere/report").exit_code == 3
  })
}

test "whatever fails, the report is the old one or the new one" with scenarios {
  with_tool(() => check_all_or_nothing("-a table clear -o report"))
}

test "two runs can replace one report at the same time" with scenarios {
  with_tool(() => check_concurrent("-a table clear -o report", "-a table old -o report"))
}
