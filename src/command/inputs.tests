// Input files that are unusual, bad, empty or damaged.
import server/scenarios { read_file, run_command, write_file }
import ../main {
  check_case, check_refused, clear_release, example_aliases, example_decision, example_releases,
  example_report, refused, with_tool,
}

test "files from a spreadsheet or from Windows are read" with scenarios {
  with_tool(() => {
    write_file("table", "\u{feff}" + example_aliases.replace("\n", "\r\n"))
    write_file("old", "\u{feff}" + example_releases.replace("\n", "\r\n \r\n"))
    expect run_command("-a table old").stdout == example_report
  })
}

test "a bad or missing file of releases is named, and leaves the earlier report alone"
    with scenarios {
  with_tool(() => {
    expect run_command("-a table -o report", input: "{clear_release}\n\n\{\"package\":\"q\"}")
      == refused(`standard input: line 3: "version": is needed`)
    expect run_command(
      "-a table -o report",
      input: "\n" + clear_release.replace("license", "terms"),
    ) == refused(`standard input: line 2: "terms": the name at column 30 isn't allowed here`)
    expect run_command("-a table -o report nowhere") == refused("nowhere: no such file or folder")
    expect read_file("report") == "earlier"
  })
}

test "a record with a misspelled field stops the run" with scenarios {
  check_case(
    "",
    input: [
      `{"package":"ash","version":"1","license":"MIT"}`,
      "",
      `{"package":"ash","version":"2","license":"MIT","folder":{"vendor":"GPL 2"}}`,
    ],
    exit_code: 2,
    error_has: "line 3",
  )
}

test "input with no releases is refused" with scenarios {
  with_tool(() => {
    nothing = each("", "\n  \n", "\u{feff}", "\u{feff}\r\n\t")
    write_file("old", nothing)
    check_refused("--aliases table", nothing, "standard input: no releases")
    check_refused("--aliases table old", clear_release, "old: no releases")
  })
}

test "a damaged table or file of releases never crashes the program" (
  is_table: Bool,
  position: u16,
  new_byte: u8?,
) with scenarios {
  var damaged = copy (if is_table { example_aliases } else { example_releases }).bytes
  at = Int(position) % damaged.size
  if new_byte is some(byte) { damaged[at] = byte } else { damaged.truncate(at) }
  with_tool(() => {
    write_file(if is_table { "table" } else { "old" }, damaged)
    result = run_command("-a table old")
    expect result.exit_code <= 2 and result.stdout.is_empty() == (result.exit_code == 2)
  })
}

test "a damaged decision never crashes the program" (position: u8, new_byte: u8?) with scenarios {
  var damaged = copy example_decision.bytes
  at = Int(position) % damaged.size
  if new_byte is some(byte) { damaged[at] = byte } else { damaged.truncate(at) }
  with_tool(() => {
    write_file("decided", damaged)
    result = run_command("-a table old --decisions decided")
    expect result.exit_code <= 2 and result.stdout.is_empty() == (result.exit_code == 2)
  })
}
