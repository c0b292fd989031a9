import ./samples { alias_csv }

// Returns the tokens, or else the problems, as one line.
fn outcome(text: Str, more_rows: Str = "", slash_is_or: Bool = false) -> Text {
  known = aliases.read("{alias_csv}\n{more_rows}", slash_is_or)
  tokens = tokens_of(text, known) catch e {
    return e.problems.map(problem => describe(problem)).join("; ")
  }

  tokens.map(token => spelling(token)).join(" ")
}

fn describe(problem: Problem) -> Text {
  name = problem.name else return problem.reason.name
  "{problem.reason.name} <{name}> {problem.candidates.join(" ")}".trim()
}

fn spelling(token: Token) -> Text {
  match token {
    :license(license) => license.label()
    :open => "("
    :close => ")"
    :and_word => "&"
    :or_word => "|"
  }
}

test "a name may contain and, or and parentheses" {
  expect outcome("gpl 2 or later or GPL 2 OR expat") == "GPL-2.0-or-later | GPL-2.0-only | MIT"
  expect outcome("(zlib and libpng license and The MIT License (MIT))") == "( Zlib & MIT )"
}

test "an exception joins the license just before it" {
  expect outcome("MIT or Apache-2.0 with LLVM or Zlib")
    == "MIT | Apache-2.0 WITH LLVM-exception | Zlib"
  expect outcome(each("GPLv2+CE", "GPL 2 with Classpath", "GPL-2.0-only WITH Classpath"))
    == "GPL-2.0-only WITH Classpath-exception-2.0"
}

test "an exception that has no license of its own is refused" {
  expect outcome("MIT and Classpath") == "misplaced_exception <Classpath>"
  expect outcome("MIT with Zlib") == "misplaced_exception <Zlib>"
  expect outcome("GPLv2+CE with LLVM") == "misplaced_exception <LLVM>"
  expect outcome(each("(MIT or GPL 2) with Classpath", "MIT with LLVM with Classpath", "MIT with"))
    == "misplaced_exception"
}

test "every unknown or ambiguous name is reported as it was written" {
  expect outcome("MIT or My  Own Terms or bsd")
    == "unknown_name <My  Own Terms>; ambiguous_name <bsd> BSD-2-Clause BSD-3-Clause"
  expect outcome("Public Domain or MIT") == "ambiguous_name <Public Domain>"
  expect outcome("BSD with LLVM") == "ambiguous_name <BSD> BSD-2-Clause BSD-3-Clause"
  expect outcome("MIT with restrictions") == "unknown_name <restrictions>"
  expect outcome("MIT or later") == "unknown_name <later>"
}

test "a known name is never picked out of other text" {
  text = each("MIT/Zlib", "MIT, Zlib", "MIT and/or Zlib", "not MIT", "MIT-like", "GPL 2 only")
  expect outcome(text) == "unknown_name <{text}>"
}

test "words that can be read in two ways are refused" {
  expect outcome("Zlib or MIT or Zlib", "MIT or Zlib,Custom,") == "ambiguous_wording"
  expect outcome("MIT with LLVM", "MIT with LLVM,Custom,") == "ambiguous_wording"
  expect outcome("Zlib or MIT", "MIT or Zlib,Custom,") == "Zlib | MIT"
}

test "a missing name or operator is refused" {
  expect outcome(each("", " \n")) == "no_declaration"
  expect outcome(each("MIT or", "and MIT", "MIT or or Zlib", "()", "MIT (Zlib)", "(MIT) Zlib"))
    == "malformed"
}

test "a `with` that's in its place isn't blamed for a missing name" {
  expect outcome(each("MIT with LLVM or", "GPL 2 with Classpath and and MIT")) == "malformed"
}

test "a known name that begins with a parenthesis isn't called unknown" {
  expect outcome("(c) Acme terms or Mine", "(c) Acme terms,Acme,") == "unknown_name <Mine>"
}

fn slashed(text: Str, more_rows: Str = "") -> Text { outcome(text, more_rows, slash_is_or: true) }

test "a slash between licenses may be read as or" {
  expect slashed(each("MIT/Zlib", "MIT / Zlib", "MIT/ Zlib", "MIT /Zlib")) == "MIT | Zlib"
  expect slashed("GPL 2 or later/(MIT)/Zlib") == "GPL-2.0-or-later | ( MIT ) | Zlib"
  expect slashed("MIT/Apache-2.0 with LLVM") == "MIT | Apache-2.0 WITH LLVM-exception"
  expect slashed("MIT/Classpath") == "misplaced_exception <Classpath>"
  expect slashed(each("/", "MIT/", "/MIT", "MIT//Zlib", "MIT and/or Zlib")) == "malformed"
}

test "no character that looks like a slash is taken for one" {
  text = "MIT " + each("\\", "|", "\u{ff0f}", "\u{2044}", "\u{2215}") + " Zlib"
  expect slashed(text) == "unknown_name <{text}>"
}

test "a name may contain a slash" {
  rows = "MIT/X11,MIT,\nhttps://zlib.example/,Zlib,\nGPL 2 w/ CE,GPL-2.0-only,CE"
  expect slashed(each("MIT/X11", "mit / x11"), rows) == "MIT"
  expect slashed("MIT/X11 and GPL 2 w/ CE", rows) == "MIT & GPL-2.0-only WITH CE"
  expect slashed("https://zlib.example//MIT/X11", rows) == "Zlib | MIT"
  expect slashed("Old  / New/MIT", "Old/New,,") == "ambiguous_name <Old  / New>"
}

test "a slash that may be in a name or between two is refused" {
  expect slashed(each("MIT/Zlib", "MIT / Zlib"), each("MIT/Zlib,Custom,", "MIT/Zlib,,"))
    == "ambiguous_wording"
}

test "in a name, a slash and an or don't stand for each other" {
  expect slashed("GPL 2/later") == "unknown_name <later>"
  expect slashed("MIT or X11", "MIT/X11,MIT,") == "unknown_name <X11>"
  expect slashed("MIT or Zlib", "MIT/Zlib,Custom,") == "MIT | Zlib"
}

test "a choice that's refused with `or` is refused with a slash" {
  rows = "MIT/X11,MIT,\nMIT or Zlib,Custom,\nMIT/X11 or LLVM-1,Custom,\nOld,LLVM-1,"
  expect slashed(each("MIT/Zlib", "MIT/X11/(MIT/Zlib)", "MIT/X11/LLVM-1"), rows)
    == "ambiguous_wording"
  expect slashed("Zlib/MIT/X11", rows) == "Zlib | MIT"
}

test "a row whose name is only slashes and operators is still valid" {
  expect slashed("MIT/Zlib", each("/,,", "and/or,,")) == "MIT | Zlib"
}

// Each way to write a license soundly, with `sound_rows` in the table.
table Sound            | text: Str {
  one_word             | "MIT"
  grouped              | "((MIT or Zlib))"
  has_or               | "GPL 2 or later"
  has_and              | "zlib and libpng license"
  has_with             | "zlib with acknowledgement"
  opens                | "(c) Acme terms"
  closes               | "The MIT License (MIT)"
  begins_with_operator | "With Love license"
  excepted             | "Apache-2.0 with LLVM"
  excepted_in_two_ways | "GPL 2 with Classpath"
  excepted_at_length   | "zlib with acknowledgement with (new) linking exception"
}

const sound_rows = """
  zlib with acknowledgement,zlib-acknowledgement,
  (c) Acme terms,Acme,
  With Love license,Love,
  (new) linking exception,,Linking
  """

table Fault         | text: Str                      | problem: Str {
  unknown           | "My terms"                     | "unknown_name <My terms>"
  unknown_exception | "MIT with Mine"                | "unknown_name <Mine>"
  ambiguous         | "BSD"                          | "ambiguous_name <BSD> BSD-2-Clause BSD-3-Clause"
  exception_alone   | "LLVM"                         | "misplaced_exception <LLVM>"
  group_excepted    | "(MIT) with LLVM"              | "misplaced_exception"
  two_exceptions    | "MIT with LLVM with Classpath" | "misplaced_exception"
  no_exception      | "MIT with"                     | "misplaced_exception"
  no_name           | "MIT or"                       | "malformed"
  no_operator       | "(MIT) Zlib"                   | "malformed"
}

test "a fault gets its own reason and no other, whatever sound licenses are around it" (
  before: List<Sound>,
  fault: Fault,
  after: List<Sound>,
) {
  parts = before.map(sound => sound.text) + [fault.text] + after.map(sound => sound.text)
  expect outcome(parts.join(each(" or ", " and ")), sound_rows) == fault.problem
  expect slashed(parts.join("/"), sound_rows) == fault.problem
}

// The claims say that a doubtful declaration is refused. This model also says which are accepted.

table Sense    | cells: Str {
  first        | "L1,"
  second       | "L2,"
  exception    | ",E"
  with_its_own | "L1,E"
  no_id        | ","
}

data ModelRow { name: Text, sense: Sense }

// A token's spelling, which is "?" for a known name that isn't one license, and where it stops.
data Step { spelling: Text, end: Int }

fn senses_of(name: [Str], rows: [ModelRow]) -> List<Sense> {
  Sense.all.filter(sense => rows.has(ModelRow { name: name.join(" "), sense }))
}

table spell(license: Sense, exception: Sense?) -> Str {
  :first        | none             => "L1"
  :second       | none             => "L2"
  :with_its_own | none             => "L1 WITH E"
  :first        | some(:exception) => "L1 WITH E"
  :second       | some(:exception) => "L2 WITH E"
  _             | _                => "?"
}

// Returns each thing that all of these words may be, where a license is expected.
fn model_licenses(written: [Str], rows: [ModelRow]) -> List<Text> {
  var found = List<Text>()
  whole = senses_of(written, rows)
  if not whole.is_empty() {
    found.push(if whole is [sense] { spell(sense, none) } else { "?" })
  }

  for at, word in written {
    before = senses_of(written[..at], rows)
    after = senses_of(written[at + 1..], rows)
    if word != "with" or before.is_empty() or after.is_empty() { continue }
    found.push_unique(if before is [left] and after is [right] { spell(left, right) } else { "?" })
  }

  found
}

// Tries every way to split the words from `at` on.
fn model_readings(
  written: [Str],
  at: Int,
  wants_license: Bool,
  rows: [ModelRow],
) -> List<List<Step>> {
  if at == written.size {
    return if wants_license { [] } else { [[]] }
  }

  var firsts = List<Step>()
  if wants_license {
    if written[at] == "(" { firsts.push(Step { spelling: "(", end: at + 1 }) }
    for end in at + 1..=written.size {
      firsts.extend(model_licenses(written[at..end], rows).map(spelling => Step { spelling, end }))
    }
  } else {
    if written[at] == ")" { firsts.push(Step { spelling: ")", end: at + 1 }) }
    if written[at] == "and" { firsts.push(Step { spelling: "&", end: at + 1 }) }
    if written[at] is "or" | "/" { firsts.push(Step { spelling: "|", end: at + 1 }) }
  }

  firsts.flat_map(first => {
    rests = model_readings(written, first.end, first.spelling is "(" | "&" | "|", rows)
    rests.map(rest => [first] + rest)
  })
}

// Returns the readings of the words, or if there's just one, of the same choice written with `or`.
fn model_readings_with_or(written: [Str], rows: [ModelRow]) -> List<List<Step>> {
  readings = model_readings(written, 0, true, rows)
  if readings.size != 1 { return readings }
  var reworded = copy written
  for step in readings[0] {
    if step.spelling == "|" { reworded[step.end - 1] = "or" }
  }

  model_readings(reworded, 0, true, rows)
}

// Returns whether the text was accepted.
fn check_against_model(written: [Str], rows: [ModelRow]) -> Bool {
  lines = rows.map(row => "{row.name},{row.sense.cells}\n")
  known = aliases.read("name,license,exception\n" + lines.join(""), written.has("/"))
  readings = model_readings_with_or(written, rows)
  tokens = tokens_of(written.join(" "), known) catch e {
    expect readings.size != 1 or readings[0].any(step => step.spelling == "?")
    expect not e.problems.is_empty()
    return false
  }

  expect readings.map(reading => reading.map(step => step.spelling))
    == [tokens.map(token => spelling(token))]
  true
}

test "words are accepted just when they have one clear reading, however the names overlap" {
  text = each(
    "a or b and a",
    "a with x or b",
    "a or b with x",
    "( a or b ) and a",
    "a ( b ) or unknown",
    "a or unknown with x",
    "a with x with x",
    "a and or b",
    "a / b / a",
    "a / b with x",
    "( a ) / b",
    "a / unknown / b",
    "a and / or b",
  )

  // Any two runs of the words may also be names, with any meanings, and with `or` for a slash.
  written = text.words().list()
  var extras = List<ModelRow>()
  for start in 0..written.size {
    for end in start + 1..=written.size {
      run = written[start..end].join(" ")
      for name in [run, run.replace("/", "or")] {
        if name.words().all(word => word is "(" | ")" | "and" | "or" | "with") { continue }
        for sense in Sense.all { extras.push_unique(ModelRow { name, sense }) }
      }
    }
  }

  var accepted = 0
  for at, one in extras {
    for other in extras[at..] {
      rows = [
        ModelRow { name: "a", sense: :first },
        ModelRow { name: "b", sense: :second },
        ModelRow { name: "x", sense: :exception },
        one,
        other,
      ]

      if check_against_model(written, rows) { accepted += 1 }
    }
  }

  expect accepted > 0
}
