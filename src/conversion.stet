// Converts one release, by combining its own declaration with its folders' overrides.
import ./aliases { Aliases }
import ./choice { Choice, Record, allows, choose }
import ./decisions { Decisions }
import ./grammar { says_only }
import ./names { Declaration }
import ./options { Option, covers_one }
import ./problems { Problem }
import ./releases { Declared, Release }
import ./settling { Settled, is_decided, settle_each }
import ./terms { Terms, satisfies }

pub type Verdict = converted(Choice) | review(List<Problem>)

spec fn meets_all(accepted: Option, parts: [Settled]) -> Bool {
  every part in parts { part is :clear(terms) and satisfies(accepted, terms) }
}

spec fn loses_only_if_needed(choice: Choice, parts: [Settled]) -> Bool {
  choice.lost.is_empty() or every record: Record {
    any accepted: Option { allows(record, accepted) != meets_all(accepted, parts) }
  }
}

spec fn keeps_the_easiest(record: Record, parts: [Settled]) -> Bool {
  every accepted: Option {
    if meets_all(accepted, parts) {
      (if accepted is [license] { allows(record, [license]) })
        and if record is :all_of(kept) { kept.size <= accepted.size }
    }
  }
}

// A user has to meet every part, so one that isn't clear sends the whole release to review.
fn combine(parts: [Settled], max_options: Int) -> Verdict {
  claim if result is :converted(_) { parts.all(part => part is :clear(_)) }
  claim if result is :converted(choice) {
    every accepted: Option {
      meets_all(accepted, parts)
        == (allows(choice.record, accepted) or covers_one(accepted, choice.lost))
    }
  }

  claim if result is :converted(choice) {
    every option in choice.lost { not allows(choice.record, option) }
  }

  claim if result is :converted(choice) { loses_only_if_needed(choice, parts) }
  claim if result is :converted(choice) { keeps_the_easiest(choice.record, parts) }
  claim if result is :review(problems) and parts.all(part => part is :clear(_)) {
    problems == [Problem { reason: :too_many_options }]
  }

  claim if result is :review(problems) {
    every problem in problems {
      problem.reason is :too_many_options
        or any part in parts { part is :unclear(own) and own.has(problem) }
    }
  }

  var clear = List<Terms>(), found = List<Problem>()
  for at, part in parts {
    invariant if clear.size == at {
      every done in 0..at { parts[done] == :clear(clear[done]) }
    }

    invariant clear.size == parts[..at].count(done => done is :clear(_))

    match part {
      :clear(terms) => clear.push(terms)
      :unclear(more) => found.extend(more)
      :too_large_to_compare => {}
    }
  }

  if parts.has(:too_large_to_compare) { found.push(Problem { reason: :too_many_options }) }
  if clear.size < parts.size { return :review(found) }
  chosen = choose(:all(clear), max_options) catch _ {
    return :review([Problem { reason: :too_many_options }])
  }

  :converted(chosen)
}

// The author's words are readable and have just one meaning, and whatever meets the record meets
// that. Only words that can't be read, and that a decision covers, are let off.
spec fn keeps_within(
  record: Record,
  release: Release,
  declared: Declared,
  aliases: Aliases,
  decisions: Decisions,
) -> Bool {
  is_decided(release, declared, aliases, decisions)
    or (declared.parsed(aliases) is :clear(terms)
      and says_only(Declaration(declared.text, aliases), terms)
      and every accepted: Option {
        if allows(record, accepted) { satisfies(accepted, terms) }
      })
}

pub fn convert(
  release: Release,
  aliases: Aliases,
  decisions: Decisions,
  max_options: Int,
) -> Verdict {
  // Nobody is offered a choice that the author's own words didn't give, for the release or for any
  // of its folders.
  claim if result is :converted(choice) {
    own = Declared { folder: none, text: release.license else "" }
    keeps_within(choice.record, release, own, aliases, decisions)
      and every folder, text in release.folders {
        keeps_within(choice.record, release, Declared { folder, text }, aliases, decisions)
      }
  }

  // Nor a choice that any of the decisions that cover them didn't give.
  claim if result is :converted(choice) {
    every declared in release.declarations() {
      every decision in decisions.listed {
        every accepted: Option {
          if decision.covers(release, declared) and allows(choice.record, accepted) {
            satisfies(accepted, decision.means)
          }
        }
      }
    }
  }

  spec parts = settle_each(release, aliases, decisions, max_options)

  // The new record and the lost options together are exactly what the declarations offered, and
  // no option is in both.
  claim if result is :converted(choice) {
    every accepted: Option {
      meets_all(accepted, parts)
        == (allows(choice.record, accepted) or covers_one(accepted, choice.lost))
    }
  }

  claim if result is :converted(choice) {
    every option in choice.lost { not allows(choice.record, option) }
  }

  // Nothing is lost if any one list could have said all that the declarations do together.
  claim if result is :converted(choice) { loses_only_if_needed(choice, parts) }

  // A license that's enough by itself is kept, and an all-of list is as short as any option.
  claim if result is :converted(choice) { keeps_the_easiest(choice.record, parts) }

  // A release whose declarations are all clear only goes to review for having too many options.
  claim if result is :review(problems) and parts.all(part => part is :clear(_)) {
    problems == [Problem { reason: :too_many_options }]
  }

  // Once a decision covers each text that can't be read, little else can keep a release in review.
  claim if result is :review(problems) and release.declarations().all(declared => {
    declared.parsed(aliases) is :clear(_) or is_decided(release, declared, aliases, decisions)
  }) {
    every problem in problems { problem.reason is :conflicting_decision | :too_many_options }
  }

  combine(settle_each(release, aliases, decisions, max_options), max_options)
}
