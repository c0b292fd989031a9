import ./aliases
import ./decisions { Decisions }
import ./releases { Release }
import ./samples { Phrase, alias_csv }

data Document is Json {
  records: List<RecordEntry>,
  lost: List<LostEntry>,
  review: List<ReviewEntry>,
}

fn written(listed: [Release]) -> Text {
  var output = List<u8>()
  write(
    migration.migrate(listed, aliases.read(alias_csv), Decisions(), 100),
    none,
    piece => output.extend(piece),
  )
  output.into_text() else panic("the report is UTF-8")
}

test "an empty report still has its three lists" {
  expect written([]) == "\{\n  \"records\": [],\n  \"lost\": [],\n  \"review\": []\n}\n"
}

test "what's written matches a truth table of the declarations" (
  own: Phrase,
  overrides: List<Phrase>,
) {
  var release = Release { package: "p", version: "1", license: own.written() }, whole = own
  for at, phrase in overrides.first_items(3) {
    release.folders["folder{at}"] = phrase.written()
    whole = :both(whole, phrase)
  }

  document = json.decode_strict<Document>(written([release]))
  expect document.review.is_empty() and document.records.size == 1

  options = whole.model_options()
  singles = options.filter(option => option.size == 1).map(option => option[0])
  record = document.records[0]
  if singles.size > 1 {
    expect record.any_of == singles and record.all_of is none
  } else {
    expect record.all_of == options[0] and record.any_of is none
  }

  expect document.lost.flat_map(entry => entry.options) == options[max(singles.size, 1)..]
}

test "a review has the original text, exactly" (own: Text, folder: Text, text: Text) {
  folders = Map.of_pairs([(folder, text + " \"Mine\"\n")])
  release = Release { package: "p", version: "1", license: own, folders }
  document = json.decode_strict<Document>(written([release]))
  expect document.records.is_empty() and document.review.size == 1
  expect document.review[0].license == own and document.review[0].folders == folders
}
