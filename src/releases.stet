// Converts one release, by combining its own declaration with its folders' overrides.
import json { Json }
import ./aliases { Aliases }
import ./choice { Choice, Record, allows, choose }
import ./grammar { says_only }
import ./names { Declaration }
import ./options { Option, covers_one }
import ./parser
import ./problems { Problem }
import ./terms { Terms, satisfies }

pub type Identifier = Text where not it.is_empty(), "can't be empty"

// One of the registry's old records.
pub data Release {
  package: Identifier,
  version: Identifier,
  license: Text? = none,
  folders: Map<Text, Text> = Map(),  // each folder's declaration, by its path
}

pub Release is Json

// Skipping a misspelled field or a repeated folder would drop a declaration, so both are refused.
pub fn read(line: [u8]) -> Release { json.decode_strict<Release>(line) }

pub type Verdict = converted(Choice) | review(List<Problem>)

pub data Declared { folder: Text?, text: Text }
type Parsed = clear(Terms) | unclear(List<Problem>)

// A user takes the whole release, so an override adds to the release's own declaration, which
// still covers the files outside that folder.
fn Release.declarations(self) -> List<Declared> {
  claim result.has(Declared { folder: none, text: @license else "" })
  claim every folder, text in @folders { result.has(Declared { folder, text }) }
  claim every declared in result {
    declared.text
      == if declared.folder is some(folder) { @folders.get(folder) } else { @license else "" }
  }

  overrides = @folders.map((folder, text) => Declared { folder, text })
  [Declared { folder: none, text: @license else "" }] + overrides
}

fn Declared.parsed(self, aliases: Aliases) -> Parsed {
  claim if result is :clear(terms) { says_only(Declaration(@text, aliases), terms) }
  claim if parser.parse(@text, aliases) returns terms { result == :clear(terms) }

  terms = parser.parse(@text, aliases) catch e {
    return :unclear(e.problems.map(problem => Problem { ..problem, folder: @folder }))
  }

  :clear(terms)
}

spec fn meets_all(accepted: Option, parts: [Parsed]) -> Bool {
  every part in parts { part is :clear(terms) and satisfies(accepted, terms) }
}

spec fn loses_only_if_needed(choice: Choice, parts: [Parsed]) -> Bool {
  choice.lost.is_empty() or every record: Record {
    any accepted: Option { allows(record, accepted) != meets_all(accepted, parts) }
  }
}

spec fn keeps_the_easiest(record: Record, parts: [Parsed]) -> Bool {
  every accepted: Option {
    if meets_all(accepted, parts) {
      (if accepted is [license] { allows(record, [license]) })
        and if record is :all_of(kept) { kept.size <= accepted.size }
    }
  }
}

fn decide(parts: [Parsed], max_options: Int) -> Verdict {
  claim if result is :converted(_) { parts.all(part => part is :clear(_)) }
  claim if result is :converted(choice) {
    every accepted: Option {
      meets_all(accepted, parts)
        == (allows(choice.record, accepted) or covers_one(accepted, choice.lost))
    }
  }

  claim if result is :converted(choice) {
    every option in choice.lost { not allows(choice.record, option) }
  }

  claim if result is :converted(choice) { loses_only_if_needed(choice, parts) }
  claim if result is :converted(choice) { keeps_the_easiest(choice.record, parts) }
  claim if result is :review(problems) and parts.all(part => part is :clear(_)) {
    problems == [Problem { reason: :too_many_options }]
  }

  var clear = List<Terms>(), found = List<Problem>()
  for at, part in parts {
    invariant if clear.size == at {
      every done in 0..at { parts[done] == :clear(clear[done]) }
    }

    invariant clear.size == parts[..at].count(done => done is :clear(_))

    match part {
      :clear(terms) => clear.push(terms)
      :unclear(more) => found.extend(more)
    }
  }

  if clear.size < parts.size { return :review(found) }
  chosen = choose(:all(clear), max_options) catch _ {
    return :review([Problem { reason: :too_many_options }])
  }

  :converted(chosen)
}

// The words have just one meaning, and whatever meets the record meets that.
spec fn keeps_within(record: Record, text: Declaration) -> Bool {
  any terms: Terms {
    says_only(text, terms) and every accepted: Option {
      if allows(record, accepted) { satisfies(accepted, terms) }
    }
  }
}

pub fn convert(release: Release, aliases: Aliases, max_options: Int) -> Verdict {
  // Nobody is offered a choice that the author's own words didn't give, for the release or for any
  // of its folders.
  claim if result is :converted(choice) {
    keeps_within(choice.record, Declaration(release.license else "", aliases))
      and every _, text in release.folders {
        keeps_within(choice.record, Declaration(text, aliases))
      }
  }

  // A release is converted only if each of its declarations is clear, and whatever meets the new
  // record meets each of them.
  claim if result is :converted(choice) {
    every declared in release.declarations() {
      declared.parsed(aliases) is :clear(terms) and every accepted: Option {
        if allows(choice.record, accepted) { satisfies(accepted, terms) }
      }
    }
  }

  spec parts = release.declarations().map(declared => declared.parsed(aliases))

  // The new record and the lost options together are exactly what the declarations offered, and
  // no option is in both.
  claim if result is :converted(choice) {
    every accepted: Option {
      meets_all(accepted, parts)
        == (allows(choice.record, accepted) or covers_one(accepted, choice.lost))
    }
  }

  claim if result is :converted(choice) {
    every option in choice.lost { not allows(choice.record, option) }
  }

  // Nothing is lost if any one list could have said all that the declarations do together.
  claim if result is :converted(choice) { loses_only_if_needed(choice, parts) }

  // A license that's enough by itself is kept, and an all-of list is as short as any option.
  claim if result is :converted(choice) { keeps_the_easiest(choice.record, parts) }

  // A release whose declarations are all clear only goes to review for having too many options.
  claim if result is :review(problems) and parts.all(part => part is :clear(_)) {
    problems == [Problem { reason: :too_many_options }]
  }

  decide(release.declarations().map(declared => declared.parsed(aliases)), max_options)
}
