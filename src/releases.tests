test "a record is read with its folders, and its license may be missing" {
  expect read(`{"package":"p","version":"1","license":"MIT","folders":{"a":"Zlib"}}`) == Release {
    package: "p",
    version: "1",
    license: "MIT",
    folders: Map.of_pairs([("a", "Zlib")]),
  }

  expect read(each(`{"package":"p","version":"1"}`, `{"package":"p","version":"1","license":null}`))
    == Release { package: "p", version: "1" }
}

test "a record is refused if reading it could drop a declaration" {
  rest = each(
    `"folder":{"a":"GPL 2"}`,
    `"folders":{"a":"GPL 2","a":"MIT"}`,
    `"folders":{"a":null}`,
    `"license":"GPL 2"`,
  )

  expect read(`{"package":"p","version":"1","license":"MIT",` + rest + "}") fails json.Error { .. }
}

test "a record needs a package and a version" {
  expect read(each(`{"package":"p"}`, `{"package":"","version":"1"}`)) fails json.Error { .. }
}
