// Simplifies nested terms into a flat list of the options that they offer.
import bitset { BitSet }
import ./catalog { Catalog }
import ./terms { License, Terms, satisfies }

// One way to meet the terms: comply with all of these licenses.
pub type Option = List<License>

pub data TooManyOptions {}

pub spec fn covers(accepted: [License], option: [License]) -> Bool {
  every license in option { accepted.has(license) }
}

pub spec fn covers_one(accepted: [License], options: [Option]) -> Bool {
  any option in options { covers(accepted, option) }
}

// No option is just another one with extra licenses, or a repeat of it.
pub spec fn is_minimal(options: [Option]) -> Bool {
  every i in 0..options.size {
    every j in 0..options.size { i == j or not covers(options[i], options[j]) }
  }
}

// No option lists a license twice, so an option's size is how many licenses it asks for.
pub spec fn has_no_repeats(options: [Option]) -> Bool {
  every option in options { option.all_distinct(license => license) }
}

// Returns every way to meet the terms that has no needless license. There can be exponentially
// many, so this fails as soon as it holds more than `limit` for any part of the terms.
pub fn options_of(terms: Terms, limit: Int) -> List<Option> {
  // Simplifying neither adds a choice nor removes one.
  claim if succeeds {
    every accepted: Option { covers_one(accepted, result) == satisfies(accepted, terms) }
  }

  claim if succeeds { is_minimal(result) and has_no_repeats(result) }

  catalog = Catalog.of(terms)
  listed(sets_of(terms, catalog, limit), catalog)
}

fn listed(sets: [BitSet], catalog: Catalog) -> List<Option> {
  claim every accepted: Option {
    covers_one(accepted, result) == holds_one(catalog.numbers_of(accepted), sets)
  }

  claim if are_minimal(sets) { is_minimal(result) }
  claim has_no_repeats(result)

  var options = List<Option>()
  for at, set in sets {
    invariant options.size == at and every done in 0..at {
      every accepted: Option {
        covers(accepted, options[done]) == holds(catalog.numbers_of(accepted), sets[done])
      }
    }

    invariant every done in 0..at {
      every number: Int {
        sets[done].has(number) == catalog.numbers_of(options[done]).has(number)
      }
    }

    options.push(catalog.licenses_in(set))
  }

  options
}

// While it's being simplified, an option is the set of its licenses' numbers in a catalog.

spec fn holds(held: [Int], set: BitSet) -> Bool {
  every number: Int {
    if set.has(number) { held.has(number) }
  }
}

spec fn holds_one(held: [Int], sets: [BitSet]) -> Bool {
  any set in sets { holds(held, set) }
}

spec fn are_minimal(sets: [BitSet]) -> Bool {
  every i in 0..sets.size {
    every j in 0..sets.size { i == j or not sets[i].has_all(sets[j]) }
  }
}

fn includes_one(larger: BitSet, sets: [BitSet]) -> Bool { sets.any(set => larger.has_all(set)) }

fn merge(take left: BitSet, right: BitSet) -> BitSet {
  claim every held: List<Int> {
    holds(held, result) == (holds(held, old left) and holds(held, right))
  }

  left.add_all(right)
  left
}

// Adds an option unless an easier one is there, and removes those that it makes pointless.
fn offer(edit options: List<BitSet>, take option: BitSet, limit: Int) {
  claim every held: List<Int> {
    holds_one(held, options) == (holds_one(held, old options) or holds(held, old option))
  }

  claim if are_minimal(old options) { are_minimal(options) }

  if includes_one(option, options) { return }
  options.retain(other => not other.has_all(option))
  options.push(option)
  if options.size > limit { fail TooManyOptions {} }
}

// Offers the options of a part that has been simplified, so they needn't be compared to each other.
fn offer_each(edit options: List<BitSet>, part: [BitSet], limit: Int) {
  claim every held: List<Int> {
    holds_one(held, options) == (holds_one(held, old options) or holds_one(held, part))
  }

  claim if are_minimal(old options) and are_minimal(part) { are_minimal(options) }

  added = part.filter(option => not includes_one(option, options))
  prove every held: List<Int> {
    (holds_one(held, options) or holds_one(held, added))
      == (holds_one(held, options) or holds_one(held, part))
  }

  options.retain(option => not includes_one(option, added))
  prove every held: List<Int> {
    (holds_one(held, options) or holds_one(held, added))
      == (holds_one(held, old options) or holds_one(held, added))
  }

  options.append(added)
  if options.size > limit { fail TooManyOptions {} }
}

fn options_for_both(lefts: [BitSet], rights: [BitSet], limit: Int) -> List<BitSet> {
  claim if succeeds {
    every held: List<Int> {
      holds_one(held, result) == (holds_one(held, lefts) and holds_one(held, rights))
    }
  }

  claim if succeeds { are_minimal(result) }

  var options = List<BitSet>()
  for left in lefts {
    // An option that already meets both sides needn't be paired with anything.
    if includes_one(left, rights) {
      offer(edit options, left, limit)
    } else {
      for right in rights { offer(edit options, merge(left, right), limit) }
    }
  }

  options
}

fn options_for_all(parts: [List<BitSet>], limit: Int) -> List<BitSet> {
  claim if succeeds {
    every held: List<Int> {
      holds_one(held, result) == every part in parts { holds_one(held, part) }
    }
  }

  claim if succeeds { are_minimal(result) }

  // Parts with no choice go first, since they may settle the choices in the others.
  ordered = parts.sorted_by(part => part.size)
  var options: List<BitSet> = [BitSet()]
  for at, part in ordered {
    invariant every held: List<Int> {
      holds_one(held, options) == every done in ordered[..at] { holds_one(held, done) }
    }

    // Folders often repeat a declaration, which adds nothing.
    if options.all(option => includes_one(option, part)) { continue }
    options = options_for_both(options, part, limit)
  }

  options
}

fn options_for_either(parts: [List<BitSet>], limit: Int) -> List<BitSet> {
  claim if succeeds {
    every held: List<Int> {
      holds_one(held, result) == any part in parts { holds_one(held, part) }
    }
  }

  claim if succeeds and parts.all(part => are_minimal(part)) { are_minimal(result) }

  var options = List<BitSet>()
  for part in parts { offer_each(edit options, part, limit) }
  options
}

fn sets_of(terms: Terms, catalog: Catalog, limit: Int) -> List<BitSet> {
  claim if succeeds {
    every accepted: Option {
      holds_one(catalog.numbers_of(accepted), result) == satisfies(accepted, terms)
    }
  }

  claim if succeeds { are_minimal(result) }

  match terms {
    :license(license) => [catalog.set_of(license)]
    :all(parts) => options_for_all(sets_of_each(parts, catalog, limit), limit)
    :either(parts) => options_for_either(sets_of_each(parts, catalog, limit), limit)
  }
}

fn sets_of_each(parts: [Terms], catalog: Catalog, limit: Int) -> List<List<BitSet>> {
  claim if succeeds {
    result.size == parts.size and every at in 0..parts.size {
      every accepted: Option {
        holds_one(catalog.numbers_of(accepted), result[at]) == satisfies(accepted, parts[at])
      }
    }
  }

  claim if succeeds { result.all(part => are_minimal(part)) }

  var each_part = List<List<BitSet>>()
  for part in parts { each_part.push(sets_of(part, catalog, limit)) }
  each_part
}
