import json
import ./migration { migrate }
import ./samples { alias_csv, decisions_from }

fn release(package: Text, version: Text, own: Text?, folders: [(Text, Text)] = []) -> Release {
  Release { package, version, license: own, folders: Map.of_pairs(folders) }
}

fn asked_of(listed: [Release], max_options: Int = 100) -> List<Question> {
  known = aliases.read(alias_csv)
  questions(migrate(listed, known, Decisions(), max_options).reviews, known, Decisions())
}

fn outline(listed: [Release]) -> List<Text> {
  asked_of(listed).map(question => {
    subject = question.subject
    "{subject.package} {subject.folder else "-"} {subject.text}: {question.versions.join(",")}"
  })
}

test "the question with the most versions is first, and ties go by first appearance" {
  expect outline([
    release("b", "1", "Mine or Yours", [("z", "BSD"), ("a", "BSD"), ("m", "MIT")]),
    release("a", "2", none),
    release("a", "3", "BSD"),
    release("a", "1", ""),
  ]) == ["a - : 2,1", "b - Mine or Yours: 1", "b z BSD: 1", "b a BSD: 1", "a - BSD: 3"]
}

test "the worksheet asks nothing that a decision couldn't help" {
  expect outline([release("a", "1", "BSD"), release("a", "1", "Mine")]).is_empty()
  expect asked_of([release("a", "1", "MIT or Zlib")], 1).is_empty()
}

test "a line that's filled in settles its declaration, whatever the characters" (
  name: Text,
  folder: Text,
  text: Text,
) {
  listed = [release("p" + name, "1" + name, "MIT", [(folder, text + " \"Mine\"\r\n")])]
  var sheet = List<u8>()
  write(asked_of(listed), piece => sheet.extend(piece))
  [line] = sheet.utf8_lossy().lines() else panic("there's one question")

  known = aliases.read(alias_csv)
  expect decisions.read(line, 1, known) is none
  filled = line.trim_suffix("null}") + json.quote("Zlib") + "}"
  expect migrate(listed, known, decisions_from([filled], known), 100).reviews.is_empty()
}
