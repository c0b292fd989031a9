// Simplifies nested terms into a flat list of the options that they offer.
import ./terms { License, Terms, satisfies }

// One way to meet the terms: comply with all of these licenses.
pub type Option = List<License>

pub data TooManyOptions {}

pub spec fn covers(accepted: [License], option: [License]) -> Bool {
  every license in option { accepted.has(license) }
}

pub spec fn covers_one(accepted: [License], options: [Option]) -> Bool {
  any option in options { covers(accepted, option) }
}

// No option is just another one with extra licenses, or a repeat of it.
pub spec fn is_minimal(options: [Option]) -> Bool {
  every i in 0..options.size {
    every j in 0..options.size { i == j or not covers(options[i], options[j]) }
  }
}

// No option lists a license twice, so an option's size is how many licenses it asks for.
pub spec fn has_no_repeats(options: [Option]) -> Bool {
  every option in options { option.all_distinct(license => license) }
}

fn includes(larger: [License], smaller: [License]) -> Bool {
  claim result == covers(larger, smaller)

  // Options tend to begin with the licenses that all of them need, and to differ at the end.
  smaller.find_last_where(license => not larger.has(license)) is none
}

fn includes_one(larger: [License], options: [Option]) -> Bool {
  claim result == covers_one(larger, options)

  options.any(option => includes(larger, option))
}

fn merge(left: [License], right: [License]) -> Option {
  claim every accepted: Option {
    covers(accepted, result) == (covers(accepted, left) and covers(accepted, right))
  }

  claim if has_no_repeats([left, right]) { has_no_repeats([result]) }

  left + right.filter(license => not left.has(license))
}

// Adds an option unless an easier one is there, and removes those that it makes pointless.
fn offer(edit options: List<Option>, take option: Option, limit: Int) {
  claim every accepted: Option {
    covers_one(accepted, options)
      == (covers_one(accepted, old options) or covers(accepted, old option))
  }

  claim if is_minimal(old options) { is_minimal(options) }
  claim if has_no_repeats(old options) and has_no_repeats([old option]) { has_no_repeats(options) }

  if includes_one(option, options) { return }
  options.retain(other => not includes(other, option))
  options.push(option)
  if options.size > limit { fail TooManyOptions {} }
}

fn options_for_both(lefts: [Option], rights: [Option], limit: Int) -> List<Option> {
  claim if succeeds {
    every accepted: Option {
      covers_one(accepted, result) == (covers_one(accepted, lefts) and covers_one(accepted, rights))
    }
  }

  claim if succeeds { is_minimal(result) }
  claim if succeeds and has_no_repeats(lefts) and has_no_repeats(rights) { has_no_repeats(result) }

  var options = List<Option>()
  for left in lefts {
    // An option that already meets both sides needn't be paired with anything.
    if includes_one(left, rights) {
      offer(edit options, left, limit)
    } else {
      for right in rights { offer(edit options, merge(left, right), limit) }
    }
  }

  options
}

fn options_for_all(parts: [List<Option>], limit: Int) -> List<Option> {
  claim if succeeds {
    every accepted: Option {
      covers_one(accepted, result) == every part in parts { covers_one(accepted, part) }
    }
  }

  claim if succeeds { is_minimal(result) }
  claim if succeeds and parts.all(part => has_no_repeats(part)) { has_no_repeats(result) }

  // Parts with no choice go first, since they may settle the choices in the others.
  ordered = parts.sorted_by(part => part.size)
  var options: List<Option> = [[]]
  for at, part in ordered {
    invariant every accepted: Option {
      covers_one(accepted, options) == every done in ordered[..at] { covers_one(accepted, done) }
    }

    // Folders often repeat a declaration, which adds nothing.
    if options.all(option => includes_one(option, part)) { continue }
    options = options_for_both(options, part, limit)
  }

  options
}

fn options_for_either(parts: [List<Option>], limit: Int) -> List<Option> {
  claim if succeeds {
    every accepted: Option {
      covers_one(accepted, result) == any part in parts { covers_one(accepted, part) }
    }
  }

  claim if succeeds { is_minimal(result) }
  claim if succeeds and parts.all(part => has_no_repeats(part)) { has_no_repeats(result) }

  var options = List<Option>()
  for part in parts {
    for option in part { offer(edit options, option, limit) }
  }

  options
}

// Returns every way to meet the terms that has no needless license. There can be exponentially
// many, so this fails as soon as it holds more than `limit` for any part of the terms.
pub fn options_of(terms: Terms, limit: Int) -> List<Option> {
  // Simplifying neither adds a choice nor removes one.
  claim if succeeds {
    every accepted: Option { covers_one(accepted, result) == satisfies(accepted, terms) }
  }

  claim if succeeds { is_minimal(result) and has_no_repeats(result) }

  match terms {
    :license(license) => [[license]]
    :all(parts) => options_for_all(options_of_each(parts, limit), limit)
    :either(parts) => options_for_either(options_of_each(parts, limit), limit)
  }
}

fn options_of_each(parts: [Terms], limit: Int) -> List<List<Option>> {
  claim if succeeds {
    result.size == parts.size and every at in 0..parts.size {
      every accepted: Option {
        covers_one(accepted, result[at]) == satisfies(accepted, parts[at])
      }
    }
  }

  claim if succeeds { result.all(part => has_no_repeats(part)) }

  var each_part = List<List<Option>>()
  for part in parts { each_part.push(options_of(part, limit)) }
  each_part
}
