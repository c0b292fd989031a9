import ./samples { license }

fn table_of(rows: Str) -> Aliases { read("name,license,exception\n{rows}") }

fn look_up(rows: Str, name: Str) -> List<Meaning> {
  copy table_of(rows).meanings(words.split(name))
}

test "a name matches whatever its case and spacing, but with no other difference" {
  rows = `"Apache License, v2 (ASL)", Apache-2.0 ,`
  expect look_up(rows, " apache  LICENSE, v2( asl )") == [:license(license("Apache-2.0"))]
  expect look_up(rows, each("Apache License v2 (ASL)", "Apache License, v2", "Apache-2.0+")) == []
}

test "a name can stand for an exception, or for a license with one" {
  rows = "Classpath,,CE-2.0\nGPLv2+CE,GPL-2.0,CE-2.0"
  expect look_up(rows, "classpath") == [:exception("CE-2.0")]
  expect look_up(rows, "GPLv2+CE") == [:license(license("GPL-2.0 WITH CE-2.0"))]
}

test "each id is a name for itself alone" {
  rows = "GPLv2+CE,GPL-2.0,CE-2.0"
  expect look_up(rows, "gpl-2.0") == [:license(license("GPL-2.0"))]
  expect look_up(rows, "ce-2.0") == [:exception("CE-2.0")]
}

test "rows that disagree are all kept, and a repeat is not a disagreement" {
  expect look_up("BSD,BSD-2,\nbsd,BSD-3,\nBSD,BSD-2,", "BSD")
    == [:license(license("BSD-2")), :license(license("BSD-3"))]
  expect look_up("GPL,,", "GPL") == [:no_id]
  expect look_up("GPL-2.0,,\nGPLv2,GPL-2.0,", "GPL-2.0") == [:no_id, :license(license("GPL-2.0"))]
}

test "a spreadsheet's empty rows and extra columns are skipped" {
  known = read("name,note,license,exception\n,,,\nExpat,asked legal,MIT,")
  expect known.meanings(words.split("Expat")) == [:license(license("MIT"))]
}

// Any of these could be mistaken for CSV's own syntax, or for the header.
table Awkward | name: Str         | cell: Str {
  comment     | "#1"              | "#1"
  comma       | "GPL, v2"         | `"GPL, v2"`
  quote       | `"New" BSD`       | `"""New"" BSD"`
  two_lines   | "Old\nstyle"      | "\"Old\nstyle\""
  header      | "name"            | "name"
  accented    | "Licence Libre é" | "Licence Libre é"
}

test "every row of the file reaches the lookup" (names: List<Awkward>) {
  var rows = ""
  for at, awkward in names { rows.add("{awkward.cell},L{at},\n") }
  for awkward in Awkward.all {
    var expected = List<Meaning>()
    for at, listed in names {
      if listed == awkward { expected.push(:license(license("L{at}"))) }
    }

    expect look_up(rows, awkward.name) == expected
  }
}

test "a row that lacks one of the three headings is an alias like any other" {
  cells = ["name", "license", "exception", "licenses"]
  (name, id, exception, note) = (each(cells), each(cells), each(cells), each(cells))
  row = [name, id, exception, note]
  if id == exception or Set.of(row).has_all(Set.of(cells[..3])) { return }
  known = read("name,license,exception,note\n{row.join(",")}")
  expect known.meanings(words.split(name)).has(:license(license("{id} WITH {exception}")))
}
