// Lists what reviewers have yet to decide, as a decisions file for them to fill in.
import ./aliases { Aliases }
import ./decisions { Decisions, Subject, undecided_line }
import ./migration { Review }
import ./problems { Problem }
import ./releases { Declared, Release }

pub data Question { subject: Subject, versions: List<Text> }

fn is_repeated(review: Review) -> Bool {
  review.problems == [Problem { reason: :duplicate_release }]
}

// Whether the declaration can't be read, and no decision covers it.
fn is_open(release: Release, declared: Declared, aliases: Aliases, decisions: Decisions) -> Bool {
  decisions.rulings(release, declared).is_empty() and declared.parsed(aliases) is :unclear(_)
}

// Those with the most versions come first, and ties stay in order of their first appearance.
pub fn questions(reviews: [Review], aliases: Aliases, decisions: Decisions) -> List<Question> {
  var open = Map<Subject, List<Text>>()
  for review in reviews {
    if is_repeated(review) { continue }
    release = review.release
    for declared in release.declarations() {
      if is_open(release, declared, aliases, decisions) {
        open.get_or_insert(Subject.of(release, declared), []).push(release.version)
      }
    }
  }

  var asked = open.map((subject, versions) => Question { subject, versions })
  asked.sort_by_int(question => -question.versions.size)
  asked
}

pub fn write<E>(asked: [Question], add: fn([u8]) fails E) {
  for question in asked {
    add(undecided_line(question.subject, question.versions))
    add("\n")
  }
}
