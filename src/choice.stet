// Fits a release's options into the one list that the new model allows.
import ./options { Option, covers, covers_one, has_no_repeats, is_minimal, options_of }
import ./terms { License, Terms, satisfies }

pub type Record = all_of(List<License>) | any_of(List<License>)

// Terms that mean the same get equal choices, however they were written.
pub data Choice { record: Record, lost: List<Option> }

// Whether a user who complies with the `accepted` licenses meets the new record.
pub spec fn allows(record: Record, accepted: [License]) -> Bool {
  match record {
    :all_of(licenses) => every license in licenses { accepted.has(license) }
    :any_of(licenses) => any license in licenses { accepted.has(license) }
  }
}

// Whether one list allows just what the terms do.
pub spec fn says_it_all(record: Record, terms: Terms) -> Bool {
  every accepted: Option { allows(record, accepted) == satisfies(accepted, terms) }
}

spec fn starts_with_smallest(options: [Option]) -> Bool {
  every option in options { options[0].size <= option.size }
}

// Sorts each option's licenses, and then the options, with the smallest first.
fn in_order(options: [Option]) -> List<Option> {
  claim every accepted: Option {
    covers_one(accepted, result) == covers_one(accepted, options)
  }

  claim if is_minimal(options) { is_minimal(result) }
  claim if has_no_repeats(options) { has_no_repeats(result) }
  claim starts_with_smallest(result)

  var sorted = options.map(option => option.sorted_by(license => license.label()))
  prove every at in 0..options.size {
    covers(sorted[at], options[at]) and covers(options[at], sorted[at])
  }

  prove if is_minimal(options) { is_minimal(sorted) }

  prove if has_no_repeats(options) { has_no_repeats(sorted) }

  smallest_first(sorted)
}

fn smallest_first(take options: List<Option>) -> List<Option> {
  claim is_permutation(result, old options) and starts_with_smallest(result)

  options.sort_by(option => option.map(license => license.label()))
  options.sort_by_int(option => option.size)  // This is stable, so ties stay in order of their ids.
  options
}

// An any-of list can keep every option that is a single license. Failing that, an all-of list can
// keep just one option.
fn fit(options: [Option]) -> Choice {
  claim every accepted: Option {
    covers_one(accepted, options)
      == (allows(result.record, accepted) or covers_one(accepted, result.lost))
  }

  claim any option in options { allows(result.record, option) }
  claim if is_minimal(options) {
    every option in result.lost { not allows(result.record, option) }
  }

  claim if options.size == 1 or options.all(option => option.size == 1) { result.lost.is_empty() }
  claim if is_minimal(options) and starts_with_smallest(options) {
    every option in result.lost { option.size > 1 }
  }

  claim if result.record is :all_of(kept) { kept == options[0] }
  claim every option in result.lost { options.has(option) }

  singles = options.filter(option => option.size == 1).map(option => option[0])
  if singles.size > 1 {
    return Choice { record: :any_of(singles), lost: options.filter(option => option.size != 1) }
  }

  first = options.first() else panic("a declaration offers at least one option")
  Choice { record: :all_of(first), lost: options[1..] }
}

// Fails with TooManyOptions if the terms offer more than `max_options`.
pub fn choose(terms: Terms, max_options: Int) -> Choice {
  // Nobody is offered a choice that the author didn't give.
  claim if succeeds {
    every accepted: Option {
      if allows(result.record, accepted) { satisfies(accepted, terms) }
    }
  }

  // Whatever the author allowed is either still allowed, or listed as lost.
  claim if succeeds {
    every accepted: Option {
      if satisfies(accepted, terms) {
        allows(result.record, accepted) or covers_one(accepted, result.lost)
      }
    }
  }

  // What's listed as lost really was offered, and really is gone.
  claim if succeeds {
    every option in result.lost {
      satisfies(option, terms) and not allows(result.record, option)
    }
  }

  // The record isn't made safe by allowing nothing.
  claim if succeeds {
    any accepted: Option { allows(result.record, accepted) }
  }

  // Nothing is lost if any one list could have said it all.
  claim if succeeds {
    every record: Record {
      if says_it_all(record, terms) { result.lost.is_empty() }
    }
  }

  // A license that is enough by itself is never lost.
  claim if succeeds {
    every license: License {
      if satisfies([license], terms) { allows(result.record, [license]) }
    }
  }

  // An all-of list asks for no more licenses than any other way to meet the terms.
  claim if succeeds and result.record is :all_of(kept) {
    every accepted: Option {
      if satisfies(accepted, terms) { kept.size <= accepted.size }
    }
  }

  options = in_order(options_of(terms, max_options))
  prove every record: Record {
    if says_it_all(record, terms) { options.size <= 1 or options.all(option => option.size == 1) }
  } by {
    one_list_has_simple_options(record, options)
  }

  prove every accepted: Option {
    every option in options {
      if covers(accepted, option) { option.size <= accepted.size }
    }
  } by {
    pigeonhole(option, license => license, accepted)
  }

  choice = fit(options)
  prove every license: License {
    if satisfies([license], terms) { allows(choice.record, [license]) }
  } by {
    prove covers_one([license], options)
    prove every option in choice.lost { not covers([license], option) } by {
      prove options.has(option)
      if covers([license], option) { pigeonhole(option, item => item, [license]) }
    }
  }

  choice
}

// Whether all these terms offer the same options. If there are several, this fails with
// TooManyOptions when any of them offers more than `max_options`, whatever their order.
pub fn all_agree(compared: [Terms], max_options: Int) -> Bool {
  claim if succeeds and result {
    every terms in compared {
      every accepted: Option {
        satisfies(accepted, terms) == satisfies(accepted, compared[0])
      }
    }
  }

  claim if compared.size <= 1 { succeeds and result }

  if compared.size <= 1 { return true }
  first = choose(compared[0], max_options)
  var agree = true
  for at in 1..compared.size {
    invariant if agree {
      every done in compared[..at] {
        every accepted: Option {
          satisfies(accepted, done) == satisfies(accepted, compared[0])
        }
      }
    }

    if choose(compared[at], max_options) != first { agree = false }
  }

  agree
}

// An all-of list can only equal one option, and an any-of list only options that are one license.
proof fn one_list_has_simple_options(record: Record, options: [Option]) {
  require is_minimal(options), has_no_repeats(options)
  require every accepted: Option { allows(record, accepted) == covers_one(accepted, options) }

  claim options.size <= 1 or options.all(option => option.size == 1)

  prove every option in options { allows(record, option) }

  match record {
    :all_of(licenses) => {
      // The list covers some option, and every option covers the list, so they're all that one.
      prove covers_one(licenses, options)
    }
    :any_of(licenses) => {
      prove every license in licenses { covers_one([license], options) } by {
        prove allows(record, [license])
      }

      prove every option in options {
        any license in licenses { option.has(license) and covers([license], option) }
      }
    }
  }
}
