// What the tests share: a small world of licenses, a model that works out their options from a
// truth table, and a way to write decisions.
import json
import ./aliases { Aliases }
import ./decisions { Decisions, Subject }
import ./problems { Reason }
import ./terms { License, Terms }

// Each has its label, in the order that the program lists them. GPL is there both with and without
// an exception, so that a mix-up shows.
pub table Sample | label: Str                                  | informal: Str {
  apache         | "Apache-2.0"                                | "Apache License, Version 2.0"
  gpl            | "GPL-2.0-only"                              | "gpl 2"
  gpl_classpath  | "GPL-2.0-only WITH Classpath-exception-2.0" | "GPL 2 with classpath"
  mit            | "MIT"                                       | "The MIT License (MIT)"
  zlib           | "Zlib"                                      | "zlib and libpng license"
}

pub type Phrase = one(Sample) | both(Phrase, Phrase) | either(Phrase, Phrase)

pub fn license(label: Str) -> License {
  (id, exception) = label.cut_text(" WITH ")
  License { id, exception }
}

pub fn one(label: Str) -> Terms { :license(license(label)) }

pub fn Phrase.terms(self) -> Terms {
  match self {
    :one(sample) => one(sample.label)
    :both(left, right) => :all([left.terms(), right.terms()])
    :either(left, right) => :either([left.terms(), right.terms()])
  }
}

// Writes formal names on the left of each operator, and informal ones on the right.
pub fn Phrase.written(self, is_formal: Bool = false) -> Text {
  match self {
    :one(sample) => if is_formal { sample.label } else { sample.informal }
    :both(left, right) => "({left.written(true)} AND {right.written()})"
    :either(left, right) => "({left.written(true)} or {right.written()})"
  }
}

pub fn Phrase.is_met_by(self, accepted: [Sample]) -> Bool {
  match self {
    :one(sample) => accepted.has(sample)
    :both(left, right) => left.is_met_by(accepted) and right.is_met_by(accepted)
    :either(left, right) => left.is_met_by(accepted) or right.is_met_by(accepted)
  }
}

pub fn every_set() -> List<List<Sample>> {
  var sets: List<List<Sample>> = [[]]
  for sample in Sample.all { sets = sets + sets.map(set => set + [sample]) }
  sets
}

// The labels of each set that meets the phrase and has no license to spare, smallest first.
pub fn Phrase.model_options(self) -> List<List<Text>> {
  needed = every_set().filter(set => {
    @is_met_by(set) and not set.any(spare => @is_met_by(set.filter(other => other != spare)))
  })

  labeled = needed.map(set => set.map(sample => "{sample.label}"))
  labeled.sorted().sorted_by(labels => labels.size)
}

// Two texts have the same `meaning` if they offer the same options. It's 0 for one that can't be
// read, which has a `fault`.
pub table Wording | text: Str                   | meaning: Int | fault: Reason? {
  unknown         | "Mine"                      | 0            | :unknown_name
  bsd             | "BSD"                       | 0            | :ambiguous_name
  blank           | ""                          | 0            | :no_declaration
  mit             | "MIT"                       | 1            | none
  expat           | "Expat"                     | 1            | none
  padded          | "Expat or (MIT and Zlib)"   | 1            | none
  lossy           | "MIT or (Zlib and GPL 2)"   | 2            | none
  reordered       | "(GPL 2 and Zlib) or Expat" | 2            | none
}

pub const alias_csv = """
  name,license,exception
  Expat,MIT,
  The MIT License (MIT),MIT,
  "Apache License, Version 2.0",Apache-2.0,
  zlib and libpng license,Zlib,
  GPL 2,GPL-2.0-only,
  GPL 2 or later,GPL-2.0-or-later,
  Classpath,,Classpath-exception-2.0
  LLVM,,LLVM-exception
  GPLv2+CE,GPL-2.0-only,Classpath-exception-2.0
  GPL 2 with Classpath,GPL-2.0-only,Classpath-exception-2.0
  BSD,BSD-2-Clause,
  BSD,BSD-3-Clause,
  Public Domain,,
  """

// Writes a line of a decisions file, without the program's own code for that.
pub fn decision_line(subject: Subject, versions: List<Text>, means: Str?) -> Text {
  var fields = json.object().put("package", subject.package).put("versions", versions)
  if subject.folder is some(folder) { fields = fields.put("folder", folder) }
  meaning = if means is some(text) { json.quote(text) } else { "null" }
  fields.put("text", subject.text).finish().trim_suffix("}") + `,"means":` + meaning + "}"
}

// Reads the lines of a decisions file, which count from 1.
pub fn decisions_from(lines: [Text], known: Aliases) -> Decisions {
  var recorded = Decisions()
  for at, line in lines {
    if decisions.read(line, at + 1, known) is some(decision) { recorded.add(decision) }
  }

  recorded
}
