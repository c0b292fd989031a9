import ./samples { license }

fn table_of(rows: Str) -> Aliases { read("name,license,exception\n{rows}") }

fn look_up(rows: Str, name: Str) -> List<Meaning> {
  copy table_of(rows).meanings(words.split(name))
}

fn refusal(text: Str) -> Text {
  _ = read(text) catch e { return e.message }
  "accepted"
}

test "a name matches whatever its case and spacing, but with no other difference" {
  rows = `"Apache License, v2 (ASL)", Apache-2.0 ,`
  expect look_up(rows, " apache  LICENSE, v2( asl )") == [:license(license("Apache-2.0"))]
  expect look_up(rows, each("Apache License v2 (ASL)", "Apache License, v2", "Apache-2.0+")) == []
}

test "a name can stand for an exception, or for a license with one" {
  rows = "Classpath,,CE-2.0\nGPLv2+CE,GPL-2.0,CE-2.0"
  expect look_up(rows, "classpath") == [:exception("CE-2.0")]
  expect look_up(rows, "GPLv2+CE") == [:license(license("GPL-2.0 WITH CE-2.0"))]
}

test "each id is a name for itself alone" {
  rows = "GPLv2+CE,GPL-2.0,CE-2.0"
  expect look_up(rows, "gpl-2.0") == [:license(license("GPL-2.0"))]
  expect look_up(rows, "ce-2.0") == [:exception("CE-2.0")]
}

test "rows that disagree are all kept, and a repeat is not a disagreement" {
  expect look_up("BSD,BSD-2,\nbsd,BSD-3,\nBSD,BSD-2,", "BSD")
    == [:license(license("BSD-2")), :license(license("BSD-3"))]
  expect look_up("GPL,,", "GPL") == [:undecided]
  expect look_up("GPL-2.0,,\nGPLv2,GPL-2.0,", "GPL-2.0")
    == [:undecided, :license(license("GPL-2.0"))]
}

test "a spreadsheet's empty rows and extra columns are skipped" {
  known = read("name,note,license,exception\n,,,\nExpat,asked legal,MIT,")
  expect known.meanings(words.split("Expat")) == [:license(license("MIT"))]
}

test "two extra columns with one name are refused, and so is a row that has only a note" {
  expect refusal("name,license,exception,note,note\nExpat,MIT,,a,b")
    == "two columns have the same name, on line 1"
  expect refusal("name,license,exception,note\n,,,asked legal")
    == "name: needs a word besides `and`, `or` and `with`, on line 2"
}

test "a second header is named first, then a faulty row, and then ids that disagree" {
  disagreeing = "name,license,exception\nExpat,MIT,\nMIT style,mit,\n"
  expect refusal(disagreeing) == `an id is spelled in two ways: "MIT" and "mit"`
  expect refusal(disagreeing + "Other,?,\n")
    == "license: must be one id, made of letters, digits and the marks (.-+:), on line 4"
  expect refusal(disagreeing + "Other,?,\nname,license,exception")
    == "a second header, as if two tables were joined, on line 5"
}

test "a faulty table is refused" {
  expect refusal("name,license,exception\nDual,MIT OR ISC,")
    == "license: must be one id, made of letters, digits and the marks (.-+:), on line 2"
  expect refusal("name,license,exception\n,MIT,")
    == "name: needs a word besides `and`, `or` and `with`, on line 2"
  expect refusal("name,license,exception\nEither,OR,")
    == "license: must be one id, made of letters, digits and the marks (.-+:), on line 2"
  expect refusal("name,license\nExpat,MIT")
    == "exception: there's no column with this name, on line 1"
  expect refusal("name,license,exception\nApache, v2,Apache-2.0,")
    == "a row has a different number of cells than the header, on line 2"
  expect refusal("") == "name: there's no column with this name, on line 1"
}

test "an exception's id has one spelling, and one row can't use an id in both roles" {
  expect refusal("name,license,exception\nClasspath,,CE\nGPLv2+CE,GPL-2.0,ce")
    == `an id is spelled in two ways: "CE" and "ce"`
  expect refusal("name,license,exception\nBoth,MIT,MIT")
    == `an id is both a license and an exception: "MIT"`
}

test "any short id is accepted just when it has a letter or a digit" {
  pieces = ["", "a", "Z", "7", ".", "-", "+", ":"]
  id = "{each(pieces[1..])}{each(pieces)}{each(pieces)}"
  is_real = ["a", "Z", "7"].any(piece => id.contains(piece))
  for (column, cells) in [("license", "{id},"), ("exception", ",{id}")] {
    reason = "{column}: needs a letter or a digit, or else an empty cell for none, on line 3"
    expect refusal("name,license,exception\nExpat,MIT,\nOther,{cells}")
      == if is_real { "accepted" } else { reason }
  }
}

// Any of these could be mistaken for CSV's own syntax, or for the header.
table Awkward | name: Str         | cell: Str {
  comment     | "#1"              | "#1"
  comma       | "GPL, v2"         | `"GPL, v2"`
  quote       | `"New" BSD`       | `"""New"" BSD"`
  two_lines   | "Old\nstyle"      | "\"Old\nstyle\""
  header      | "name"            | "name"
  accented    | "Licence Libre é" | "Licence Libre é"
}

test "every row of the file reaches the lookup" (names: List<Awkward>) {
  var rows = ""
  for at, awkward in names { rows.add("{awkward.cell},L{at},\n") }
  for awkward in Awkward.all {
    var expected = List<Meaning>()
    for at, listed in names {
      if listed == awkward { expected.push(:license(license("L{at}"))) }
    }

    expect look_up(rows, awkward.name) == expected
  }
}

test "a table is refused if reading it could drop or merge rows" {
  text = each(
    "name,license,exception,license\nBSD,BSD-2,,BSD-3",
    "name,license,exception\nBSD,BSD-2,\nBSD,BSD-3",
    "name,license,exception,note\nBSD,BSD-2,,\"unclosed\nBSD,BSD-3,,",
    "name,license,exception,note\nBSD,BSD-2,,5\" disk\nBSD,BSD-3,,3\" disk",
  )

  expect read(text) fails InvalidTable { .. }
}

type Column = name | license | exception | note

table Style | before: Str         | after: Str {
  plain     | ""                  | ""
  padded    | " "                 | "\t"
  quoted    | `"`                 | `"`
  marked    | "\u{feff}"          | ""
  stacked   | "\u{feff}\u{feff} " | ""
}

data Heading { place: u8, style: Style, capitals: u16 }

fn Heading.written(self, column: Column) -> Text {
  var cell = ""
  for at, letter in column.name.bytes {
    is_capital = ((@capitals >> at) & 1) == 1
    cell.push_char(Char(if is_capital { letter.upper_ascii() } else { letter }))
  }

  "{@style.before}{cell}{@style.after}"
}

// Some of these take more than one line, or none of the table's rows.
table Filler | text: Str {
  row        | "Expat,MIT,,\n"
  windows    | "zlib,Zlib,,\r\n"
  two_lines  | "ISC License,ISC,,\"asked\nlegal\"\n"
  blank      | "\n"
  empty_row  | ",,,\n"
}

test "a second header is refused by its line, however it's written and whatever is around it" (
  before: List<Filler>,
  headings: [Heading; 4],
  after: List<Filler>,
) {
  first = "name,license,exception,note\n" + before.map(filler => filler.text).join("")
  columns = Column.all.sorted_by(column => headings[Int(column)].place)
  header = columns.map(column => headings[Int(column)].written(column)).join(",")
  expect refusal("{first}{header}\n" + after.map(filler => filler.text).join(""))
    == "a second header, as if two tables were joined, on line {first.count("\n") + 1}"
}

test "a row that lacks one of the three headings is an alias like any other" {
  cells = ["name", "license", "exception", "licenses"]
  (name, id, exception, note) = (each(cells), each(cells), each(cells), each(cells))
  row = [name, id, exception, note]
  if id == exception or Set.of(row).has_all(Set.of(cells[..3])) { return }
  known = read("name,license,exception,note\n{row.join(",")}")
  expect known.meanings(words.split(name)).has(:license(license("{id} WITH {exception}")))
}
