// Fits a release's options into the one list that the new model allows.
import ./options { Option, covers, covers_one, is_minimal, options_of }
import ./terms { License, Terms, satisfies }

pub type Record = all_of(List<License>) | any_of(List<License>)

// Terms that mean the same get equal choices, however they were written.
pub data Choice { record: Record, lost: List<Option> }

// Whether a user who complies with the `accepted` licenses meets the new record.
pub spec fn allows(record: Record, accepted: [License]) -> Bool {
  match record {
    :all_of(licenses) => every license in licenses { accepted.has(license) }
    :any_of(licenses) => any license in licenses { accepted.has(license) }
  }
}

// Sorts each option's licenses, and then the options, with the smallest first.
fn in_order(options: [Option]) -> List<Option> {
  claim every accepted: Option {
    covers_one(accepted, result) == covers_one(accepted, options)
  }

  claim if is_minimal(options) { is_minimal(result) }

  var sorted = options.map(option => option.sorted_by(license => license.label()))
  prove every at in 0..options.size {
    covers(sorted[at], options[at]) and covers(options[at], sorted[at])
  }

  prove if is_minimal(options) { is_minimal(sorted) }

  sorted.sort_by(option => (option.size, option.map(license => license.label())))
  sorted
}

// An any-of list can keep every option that is a single license. Failing that, an all-of list can
// keep just one option.
fn fit(options: [Option]) -> Choice {
  claim every accepted: Option {
    covers_one(accepted, options)
      == (allows(result.record, accepted) or covers_one(accepted, result.lost))
  }

  claim any option in options { allows(result.record, option) }
  claim if is_minimal(options) {
    every option in result.lost { not allows(result.record, option) }
  }

  singles = options.filter(option => option.size == 1).map(option => option[0])
  if singles.size > 1 {
    return Choice { record: :any_of(singles), lost: options.filter(option => option.size != 1) }
  }

  first = options.first() else panic("a declaration offers at least one option")
  Choice { record: :all_of(first), lost: options[1..] }
}

// Fails with TooManyOptions if the terms offer more than `max_options`.
pub fn choose(terms: Terms, max_options: Int) -> Choice {
  // Nobody is offered a choice that the author didn't give.
  claim if succeeds {
    every accepted: Option {
      if allows(result.record, accepted) { satisfies(accepted, terms) }
    }
  }

  // Whatever the author allowed is either still allowed, or listed as lost.
  claim if succeeds {
    every accepted: Option {
      if satisfies(accepted, terms) {
        allows(result.record, accepted) or covers_one(accepted, result.lost)
      }
    }
  }

  // What's listed as lost really was offered, and really is gone.
  claim if succeeds {
    every option in result.lost {
      satisfies(option, terms) and not allows(result.record, option)
    }
  }

  // The record isn't made safe by allowing nothing.
  claim if succeeds {
    any accepted: Option { allows(result.record, accepted) }
  }

  fit(in_order(options_of(terms, max_options)))
}
