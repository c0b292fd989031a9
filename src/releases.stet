// Converts one release, by combining its own declaration with its folders' overrides.
import json { Json }
import ./aliases { Aliases }
import ./choice { Choice, Record, all_agree, allows, choose }
import ./decisions { Decisions, Ruling }
import ./grammar { says_only }
import ./names { Declaration }
import ./options { Option, covers_one }
import ./parser
import ./problems { Problem }
import ./terms { Terms, satisfies }

pub type Identifier = Text where not it.is_empty(), "can't be empty"

// One of the registry's old records.
pub data Release {
  package: Identifier,
  version: Identifier,
  license: Text? = none,
  folders: Map<Text, Text> = Map(),  // each folder's declaration, by its path
}

pub Release is Json

// Skipping a misspelled field or a repeated folder would drop a declaration, so both are refused.
pub fn read(line: [u8]) -> Release { json.decode_strict<Release>(line) }

pub fn is_record(line: [u8]) -> Bool {
  _ = read(line) catch _ { return false }
  true
}

pub type Verdict = converted(Choice) | review(List<Problem>)

pub data Declared { folder: Text?, text: Text }
pub type Parsed = clear(Terms) | unclear(List<Problem>) | too_large_to_compare

// A user takes the whole release, so an override adds to the release's own declaration, which
// still covers the files outside that folder.
pub fn Release.declarations(self) -> List<Declared> {
  claim result.has(Declared { folder: none, text: @license else "" })
  claim every folder, text in @folders { result.has(Declared { folder, text }) }
  claim every declared in result {
    declared.text
      == if declared.folder is some(folder) { @folders.get(folder) } else { @license else "" }
  }

  overrides = @folders.map((folder, text) => Declared { folder, text })
  [Declared { folder: none, text: @license else "" }] + overrides
}

pub fn Declared.parsed(self, aliases: Aliases) -> Parsed {
  claim if result is :clear(terms) { says_only(Declaration(@text, aliases), terms) }
  claim if parser.parse(@text, aliases) returns terms { result == :clear(terms) }

  terms = parser.parse(@text, aliases) catch e {
    return :unclear(e.problems.map(problem => Problem { ..problem, folder: @folder }))
  }

  :clear(terms)
}

spec fn mean_the_same(first: Terms, second: Terms) -> Bool {
  every accepted: Option { satisfies(accepted, first) == satisfies(accepted, second) }
}

// Reads the declaration together with the decisions that cover it.
fn Declared.settled(self, rulings: [Ruling], aliases: Aliases, max_options: Int) -> Parsed {
  // A declaration that no decision covers is read as if there were none.
  claim if rulings.is_empty() { result == @parsed(aliases) }

  // A decision never overrides the author's readable words or another decision.
  claim if result is :clear(terms) {
    (if @parsed(aliases) is :clear(own) { terms == own })
      and every ruling in rulings { mean_the_same(terms, ruling.means) }
  }

  // A sole decision settles a text that can't be read.
  claim if rulings is [ruling] and @parsed(aliases) is :unclear(_) {
    result == :clear(ruling.means)
  }

  // Once it's covered, the text's own problems are gone.
  claim if not rulings.is_empty() and result is :unclear(problems) {
    problems is [problem] and problem.reason is :conflicting_decision
  }

  own = @parsed(aliases)
  if rulings.is_empty() { return own }
  var readings = rulings.map(ruling => ruling.means)
  if own is :clear(terms) { readings.insert(0, terms) }
  agree = all_agree(readings, max_options) catch _ { return :too_large_to_compare }
  if agree { return :clear(readings[0]) }
  lines = rulings.map(ruling => ruling.line)
  :unclear([Problem { reason: :conflicting_decision, folder: @folder, lines }])
}

fn Release.parts(self, aliases: Aliases, decisions: Decisions, max_options: Int) -> List<Parsed> {
  // A decision has no effect on a declaration that it doesn't cover.
  claim result.size == @declarations().size and every at, declared in @declarations() {
    result[at] == declared.parsed(aliases)
      or any decision in decisions.listed { decision.covers(self, declared) }
  }

  @declarations().map(declared => {
    declared.settled(decisions.rulings(self, declared), aliases, max_options)
  })
}

spec fn meets_all(accepted: Option, parts: [Parsed]) -> Bool {
  every part in parts { part is :clear(terms) and satisfies(accepted, terms) }
}

spec fn loses_only_if_needed(choice: Choice, parts: [Parsed]) -> Bool {
  choice.lost.is_empty() or every record: Record {
    any accepted: Option { allows(record, accepted) != meets_all(accepted, parts) }
  }
}

spec fn keeps_the_easiest(record: Record, parts: [Parsed]) -> Bool {
  every accepted: Option {
    if meets_all(accepted, parts) {
      (if accepted is [license] { allows(record, [license]) })
        and if record is :all_of(kept) { kept.size <= accepted.size }
    }
  }
}

fn decide(parts: [Parsed], max_options: Int) -> Verdict {
  claim if result is :converted(_) { parts.all(part => part is :clear(_)) }
  claim if result is :converted(choice) {
    every accepted: Option {
      meets_all(accepted, parts)
        == (allows(choice.record, accepted) or covers_one(accepted, choice.lost))
    }
  }

  claim if result is :converted(choice) {
    every option in choice.lost { not allows(choice.record, option) }
  }

  claim if result is :converted(choice) { loses_only_if_needed(choice, parts) }
  claim if result is :converted(choice) { keeps_the_easiest(choice.record, parts) }
  claim if result is :review(problems) and parts.all(part => part is :clear(_)) {
    problems == [Problem { reason: :too_many_options }]
  }

  claim if result is :review(problems) {
    every problem in problems {
      problem.reason is :too_many_options
        or any part in parts { part is :unclear(own) and own.has(problem) }
    }
  }

  var clear = List<Terms>(), found = List<Problem>()
  for at, part in parts {
    invariant if clear.size == at {
      every done in 0..at { parts[done] == :clear(clear[done]) }
    }

    invariant clear.size == parts[..at].count(done => done is :clear(_))

    match part {
      :clear(terms) => clear.push(terms)
      :unclear(more) => found.extend(more)
      :too_large_to_compare => {}
    }
  }

  if parts.has(:too_large_to_compare) { found.push(Problem { reason: :too_many_options }) }
  if clear.size < parts.size { return :review(found) }
  chosen = choose(:all(clear), max_options) catch _ {
    return :review([Problem { reason: :too_many_options }])
  }

  :converted(chosen)
}

// The words have just one meaning, and whatever meets the record meets that.
spec fn keeps_within(record: Record, text: Declaration) -> Bool {
  any terms: Terms {
    says_only(text, terms) and every accepted: Option {
      if allows(record, accepted) { satisfies(accepted, terms) }
    }
  }
}

// Whether the declaration is one that can't be read, and that some decision covers.
spec fn is_decided(
  release: Release,
  declared: Declared,
  aliases: Aliases,
  decisions: Decisions,
) -> Bool {
  declared.parsed(aliases) is :unclear(_)
    and any decision in decisions.listed { decision.covers(release, declared) }
}

pub fn convert(
  release: Release,
  aliases: Aliases,
  decisions: Decisions,
  max_options: Int,
) -> Verdict {
  // Nobody is offered a choice that the author's own words didn't give, for the release or for any
  // of its folders, unless those words can't be read and a decision covers them.
  claim if result is :converted(choice) {
    (is_decided(
      release,
      Declared { folder: none, text: release.license else "" },
      aliases,
      decisions,
    ) or keeps_within(choice.record, Declaration(release.license else "", aliases)))
      and every folder, text in release.folders {
        is_decided(release, Declared { folder, text }, aliases, decisions)
          or keeps_within(choice.record, Declaration(text, aliases))
      }
  }

  // Nor a choice that any of the decisions that cover them didn't give.
  claim if result is :converted(choice) {
    every declared in release.declarations() {
      every decision in decisions.listed {
        every accepted: Option {
          if decision.covers(release, declared) and allows(choice.record, accepted) {
            satisfies(accepted, decision.means)
          }
        }
      }
    }
  }

  // A release is converted only if each of its declarations is clear or decided, and whatever meets
  // the new record meets each clear one.
  claim if result is :converted(choice) {
    every declared in release.declarations() {
      is_decided(release, declared, aliases, decisions)
        or (declared.parsed(aliases) is :clear(terms) and every accepted: Option {
          if allows(choice.record, accepted) { satisfies(accepted, terms) }
        })
    }
  }

  spec parts = release.parts(aliases, decisions, max_options)

  // The new record and the lost options together are exactly what the declarations offered, and
  // no option is in both.
  claim if result is :converted(choice) {
    every accepted: Option {
      meets_all(accepted, parts)
        == (allows(choice.record, accepted) or covers_one(accepted, choice.lost))
    }
  }

  claim if result is :converted(choice) {
    every option in choice.lost { not allows(choice.record, option) }
  }

  // Nothing is lost if any one list could have said all that the declarations do together.
  claim if result is :converted(choice) { loses_only_if_needed(choice, parts) }

  // A license that's enough by itself is kept, and an all-of list is as short as any option.
  claim if result is :converted(choice) { keeps_the_easiest(choice.record, parts) }

  // A release whose declarations are all clear only goes to review for having too many options.
  claim if result is :review(problems) and parts.all(part => part is :clear(_)) {
    problems == [Problem { reason: :too_many_options }]
  }

  // Once a decision covers each text that can't be read, little else can keep a release in review.
  claim if result is :review(problems) and release.declarations().all(declared => {
    declared.parsed(aliases) is :clear(_) or is_decided(release, declared, aliases, decisions)
  }) {
    every problem in problems { problem.reason is :conflicting_decision | :too_many_options }
  }

  decide(release.parts(aliases, decisions, max_options), max_options)
}

// A declaration that can't be read, with the lines of the decisions that cover it.
pub data Decided { package: Text, version: Text, folder: Text?, text: Text, lines: List<Int> }
pub Decided is Json

pub fn Release.decided(self, aliases: Aliases, decisions: Decisions) -> List<Decided> {
  claim every declared in @declarations() {
    if is_decided(self, declared, aliases, decisions) {
      any entry in result {
        entry.package == @package
          and entry.version == @version
          and entry.folder == declared.folder
          and entry.text == declared.text
      }
    }
  }

  // Nothing else is listed, and an entry has the line of each decision that covers it and no other.
  claim every entry in result {
    declared = Declared { folder: entry.folder, text: entry.text }
    entry.package == @package
      and entry.version == @version
      and @declarations().has(declared)
      and is_decided(self, declared, aliases, decisions)
      and every line: Int {
        entry.lines.has(line) == any decision in decisions.listed {
          decision.covers(self, declared) and decision.line == line
        }
      }
  }

  if decisions.listed.is_empty() { return [] }
  @declarations().filter_map(declared => {
    lines = decisions.rulings(self, declared).map(ruling => ruling.line)
    if lines.is_empty() or declared.parsed(aliases) is :clear(_) { return none }
    Decided {
      package: @package,
      version: @version,
      folder: declared.folder,
      text: declared.text,
      lines,
    }
  })
}
