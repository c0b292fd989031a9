// Lists what reviewers have yet to decide, as a decisions file for them to fill in.
import ./aliases { Aliases }
import ./decisions { Decisions, Subject, undecided_line }
import ./migration { Review }
import ./releases { Declared, Release }

pub data Question { subject: Subject, versions: List<Text> }

// Whether the declaration can't be read, and no decision covers it.
fn is_open(release: Release, declared: Declared, aliases: Aliases, decisions: Decisions) -> Bool {
  claim result == needs_decision(release, declared, aliases, decisions)

  decisions.rulings(release, declared).is_empty() and declared.parsed(aliases) is :unclear(_)
}

spec fn needs_decision(
  release: Release,
  declared: Declared,
  aliases: Aliases,
  decisions: Decisions,
) -> Bool {
  declared.parsed(aliases) is :unclear(_)
    and every decision in decisions.listed { not decision.covers(release, declared) }
}

// Whether one of these declarations of the release has this subject and version, and needs a
// decision.
spec fn raises(
  release: Release,
  declarations: [Declared],
  subject: Subject,
  version: Text,
  aliases: Aliases,
  decisions: Decisions,
) -> Bool {
  subject.package == release.package
    and version == release.version
    and any declared in declarations {
      subject.folder == declared.folder
        and subject.text == declared.text
        and needs_decision(release, declared, aliases, decisions)
    }
}

fn add_open(
  edit open: Map<Subject, List<Text>>,
  release: Release,
  aliases: Aliases,
  decisions: Decisions,
) {
  claim every subject: Subject {
    every version: Text {
      (open.get(subject) else []).has(version)
        == (((old open).get(subject) else []).has(version)
          or raises(release, release.declarations(), subject, version, aliases, decisions))
    }
  }

  declarations = release.declarations()
  for at, declared in declarations {
    invariant every subject: Subject {
      every version: Text {
        (open.get(subject) else []).has(version)
          == (((old open).get(subject) else []).has(version)
            or raises(release, declarations[..at], subject, version, aliases, decisions))
      }
    }

    if is_open(release, declared, aliases, decisions) {
      open.get_or_insert(Subject.of(release, declared), []).push(release.version)
    }
  }
}

// Those with the most versions come first, and ties stay in order of their first appearance.
pub fn questions(reviews: [Review], aliases: Aliases, decisions: Decisions) -> List<Question> {
  // Each declaration that still needs a decision is asked about, and nothing else is.
  claim every subject: Subject {
    every version: Text {
      result.any(question => question.subject == subject and question.versions.has(version))
        == any review in reviews {
          not review.is_repeated
            and raises(
              review.release,
              review.release.declarations(),
              subject,
              version,
              aliases,
              decisions,
            )
        }
    }
  }

  var open = Map<Subject, List<Text>>()
  for at, review in reviews {
    invariant every subject: Subject {
      every version: Text {
        (open.get(subject) else []).has(version) == any done in reviews[..at] {
          not done.is_repeated
            and raises(
              done.release,
              done.release.declarations(),
              subject,
              version,
              aliases,
              decisions,
            )
        }
      }
    }

    if not review.is_repeated { add_open(edit open, review.release, aliases, decisions) }
  }

  var asked = open.map((subject, versions) => Question { subject, versions })
  asked.sort_by_int(question => -question.versions.size)
  asked
}

pub fn write<E>(asked: [Question], add: fn([u8]) fails E) {
  for question in asked {
    add(undecided_line(question.subject, question.versions))
    add("\n")
  }
}
