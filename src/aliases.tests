import ./samples { license }

fn table_of(rows: Str) -> Aliases { read("name,license,exception\n{rows}") }

fn look_up(rows: Str, name: Str) -> List<Meaning> {
  copy table_of(rows).meanings(words.split(name))
}

fn refusal(text: Str) -> Text {
  _ = read(text) catch e { return e.message }
  "accepted"
}

test "case and spacing don't matter, and nothing else is overlooked" {
  rows = `"Apache License, v2 (ASL)", Apache-2.0 ,`
  expect look_up(rows, " apache  LICENSE, v2( asl )") == [:license(license("Apache-2.0"))]
  expect look_up(rows, each("Apache License v2 (ASL)", "Apache License, v2", "Apache-2.0+")) == []
}

test "a name can stand for an exception, or for a license with one" {
  rows = "Classpath,,CE-2.0\nGPLv2+CE,GPL-2.0,CE-2.0"
  expect look_up(rows, "classpath") == [:exception("CE-2.0")]
  expect look_up(rows, "GPLv2+CE") == [:license(license("GPL-2.0 WITH CE-2.0"))]
}

test "each id is a name for itself alone" {
  rows = "GPLv2+CE,GPL-2.0,CE-2.0"
  expect look_up(rows, "gpl-2.0") == [:license(license("GPL-2.0"))]
  expect look_up(rows, "ce-2.0") == [:exception("CE-2.0")]
}

test "rows that disagree are all kept, and a repeat is not a disagreement" {
  expect look_up("BSD,BSD-2,\nbsd,BSD-3,\nBSD,BSD-2,", "BSD")
    == [:license(license("BSD-2")), :license(license("BSD-3"))]
  expect look_up("GPL,,", "GPL") == [:undecided]
  expect look_up("GPL-2.0,,\nGPLv2,GPL-2.0,", "GPL-2.0")
    == [:undecided, :license(license("GPL-2.0"))]
}

test "a spreadsheet's empty rows and extra columns are skipped" {
  known = read("name,note,license,exception\n,,,\nExpat,asked legal,MIT,")
  expect known.meanings(words.split("Expat")) == [:license(license("MIT"))]
}

test "a faulty table is refused" {
  expect refusal("name,license,exception\nDual,MIT OR ISC,")
    == "license: must be one id, made of letters, digits and the marks (.-+:), on line 2"
  expect refusal("name,license,exception\n,MIT,")
    == "name: needs a word besides `and`, `or` and `with`, on line 2"
  expect refusal("name,license,exception\nEither,OR,")
    == "license: must be one id, made of letters, digits and the marks (.-+:), on line 2"
  expect refusal("name,license\nExpat,MIT")
    == "exception: there's no column with this name, on line 1"
  expect refusal("name,license,exception\nApache, v2,Apache-2.0,")
    == "a row has a different number of cells than the header, on line 2"
  expect refusal("") == "name: there's no column with this name, on line 1"
}
