import ./samples { alias_csv, one }

const about_moss = `"package":"moss","versions":["2","1"],"text":"BSD"`

fn read_fields(fields: Str) -> Decision? { read("\{{fields}}", 7, aliases.read(alias_csv)) }

test "a decision's meaning is read by the alias table, and its note is ignored" {
  note = each("", `,"note":"see COPYING"`, `,"note":null`, `,"note":{"by":["Ann"]}`)
  expect read_fields(about_moss + `,"folder":"compat","means":"expat or Zlib"` + note) == Decision {
    line: 7,
    subject: Subject { package: "moss", folder: "compat", text: "BSD" },
    versions: ["2", "1"],
    means: :either([one("MIT"), one("Zlib")]),
  }
}

test "a decision with no folder is about the release's own license" {
  expect read_fields(about_moss + `,"means":"MIT"` + each("", `,"folder":null`))?.subject
    == Subject { package: "moss", folder: none, text: "BSD" }
}

test "a line that means null is undecided" {
  expect read_fields(about_moss + `,"means":null`) is none
}

test "an invalid line of decisions is refused, even if it's undecided" {
  fields = each(
    about_moss + `,"foldr":"compat"`,
    about_moss + `,"text":"GPL"`,
    about_moss.replace(`["2","1"]`, each(`[]`, `["1","2","1"]`, `[""]`, `[1]`, `"1"`, `null`)),
    about_moss.replace(`"BSD"`, "null"),
    about_moss.replace("moss", ""),
    `"package":"moss","versions":["1"]`,
  )

  expect read_fields(fields + each(`,"means":"MIT"`, `,"means":null`)) fails json.Error { .. }
}

test "a missing meaning isn't taken for an undecided one" {
  expect read_fields(about_moss) fails json.Error { .. }
}

test "a meaning that can't be read is refused" {
  means = each("", " ", "BSD", "MIT or Mine", "MIT or", "MIT or Zlib and GPL 2", "Classpath")
  expect read_fields(about_moss + `,"means":` + json.quote(means)) fails UnreadableMeaning { .. }
}

fn about(line: Int, versions: [Text], folder: Text?) -> Decision {
  subject = Subject { package: "moss", folder, text: "BSD" }
  Decision { line, subject, versions, means: one("MIT") }
}

test "a decision covers only its own package, versions, folder and text, exactly" {
  var decisions = Decisions()
  decisions.add(about(1, ["1", "2"], none))
  decisions.add(about(3, ["2"], "compat"))
  decisions.add(about(4, ["3", "2"], none))

  (package, version) = (each("moss", "Moss"), each("1", "2", "2.0"))
  (folder, text) =
    (each(none, some("compat"), some("compat/"), some("")), each("BSD", "bsd", "BSD "))
  expected: List<Int> = match (package, version, folder, text) {
    ("moss", "1", none, "BSD") => [1]
    ("moss", "2", none, "BSD") => [1, 4]
    ("moss", "2", some("compat"), "BSD") => [3]
    else => []
  }

  rulings = decisions.rulings(Release { package, version }, Declared { folder, text })
  expect rulings.map(ruling => ruling.line) == expected
}

test "a decision is unused in just the versions where it covers nothing" {
  var decisions = Decisions()
  decisions.add(about(1, ["9", "1", "2"], none))
  decisions.add(about(2, ["2"], "compat"))
  decisions.add(about(4, ["1", "2"], "compat"))

  listed = [
    Release { package: "moss", version: "1", license: "BSD" },
    Release { package: "moss", version: "2", folders: Map.of_pairs([("compat", "BSD")]) },
    Release { package: "reed", version: "9", license: "BSD" },
  ]

  expect decisions.unused(listed)
    == [Unused { line: 1, versions: ["9", "2"] }, Unused { line: 4, versions: ["1"] }]
}
