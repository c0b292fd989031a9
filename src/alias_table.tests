fn refusal(text: Str) -> Text {
  _ = read(text) catch e { return e.message }
  "accepted"
}

test "a second header is named first, then a faulty row, and then ids that disagree" {
  disagreeing = "name,license,exception\nExpat,MIT,\nMIT style,mit,\n"
  expect refusal(disagreeing) == `an id is spelled in two ways: "MIT" and "mit"`
  expect refusal(disagreeing + "Other,?,\n")
    == "license: must be one id, made of letters, digits and the marks (.-+:), on line 4"
  expect refusal(disagreeing + "Other,?,\nname,license,exception")
    == "a second header, as if two tables were joined, on line 5"
}

test "a faulty table is refused" {
  expect refusal("name,license,exception\nDual,MIT OR ISC,")
    == "license: must be one id, made of letters, digits and the marks (.-+:), on line 2"
  expect refusal("name,license,exception\n,MIT,")
    == "name: needs a word besides `and`, `or` and `with`, on line 2"
  expect refusal("name,license,exception\nEither,OR,")
    == "license: must be one id, made of letters, digits and the marks (.-+:), on line 2"
  expect refusal("name,license\nExpat,MIT")
    == "exception: there's no column with this name, on line 1"
  expect refusal("name,license,exception\nApache, v2,Apache-2.0,")
    == "a row has a different number of cells than the header, on line 2"
  expect refusal("") == "name: there's no column with this name, on line 1"
}

test "two extra columns with one name are refused, and so is a row that has only a note" {
  expect refusal("name,license,exception,note,note\nExpat,MIT,,a,b")
    == "two columns have the same name, on line 1"
  expect refusal("name,license,exception,note\n,,,asked legal")
    == "name: needs a word besides `and`, `or` and `with`, on line 2"
}

test "a table is refused if reading it could drop or merge rows" {
  text = each(
    "name,license,exception,license\nBSD,BSD-2,,BSD-3",
    "name,license,exception\nBSD,BSD-2,\nBSD,BSD-3",
    "name,license,exception,note\nBSD,BSD-2,,\"unclosed\nBSD,BSD-3,,",
    "name,license,exception,note\nBSD,BSD-2,,5\" disk\nBSD,BSD-3,,3\" disk",
  )

  expect read(text) fails InvalidTable { .. }
}

test "any short id is accepted just when it has a letter or a digit" {
  pieces = ["", "a", "Z", "7", ".", "-", "+", ":"]
  id = "{each(pieces[1..])}{each(pieces)}{each(pieces)}"
  is_real = ["a", "Z", "7"].any(piece => id.contains(piece))
  for (column, cells) in [("license", "{id},"), ("exception", ",{id}")] {
    reason = "{column}: needs a letter or a digit, or else an empty cell for none, on line 3"
    expect refusal("name,license,exception\nExpat,MIT,\nOther,{cells}")
      == if is_real { "accepted" } else { reason }
  }
}

test "an exception's id has one spelling, and one row can't use an id in both roles" {
  expect refusal("name,license,exception\nClasspath,,CE\nGPLv2+CE,GPL-2.0,ce")
    == `an id is spelled in two ways: "CE" and "ce"`
  expect refusal("name,license,exception\nBoth,MIT,MIT")
    == `an id is both a license and an exception: "MIT"`
}

type Column = name | license | exception | note

table Style | before: Str         | after: Str {
  plain     | ""                  | ""
  padded    | " "                 | "\t"
  quoted    | `"`                 | `"`
  marked    | "\u{feff}"          | ""
  stacked   | "\u{feff}\u{feff} " | ""
}

data Heading { place: u8, style: Style, capitals: u16 }

fn Heading.written(self, column: Column) -> Text {
  var cell = ""
  for at, letter in column.name.bytes {
    is_capital = ((@capitals >> at) & 1) == 1
    cell.push_char(Char(if is_capital { letter.upper_ascii() } else { letter }))
  }

  "{@style.before}{cell}{@style.after}"
}

// Some of these take more than one line, or none of the table's rows.
table Filler | text: Str {
  row        | "Expat,MIT,,\n"
  windows    | "zlib,Zlib,,\r\n"
  two_lines  | "ISC License,ISC,,\"asked\nlegal\"\n"
  blank      | "\n"
  empty_row  | ",,,\n"
}

test "a second header is refused by its line, however it's written and whatever is around it" (
  before: List<Filler>,
  headings: [Heading; 4],
  after: List<Filler>,
) {
  first = "name,license,exception,note\n" + before.map(filler => filler.text).join("")
  columns = Column.all.sorted_by(column => headings[Int(column)].place)
  header = columns.map(column => headings[Int(column)].written(column)).join(",")
  expect refusal("{first}{header}\n" + after.map(filler => filler.text).join(""))
    == "a second header, as if two tables were joined, on line {first.count("\n") + 1}"
}
