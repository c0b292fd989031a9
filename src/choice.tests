import ./samples { Phrase, Sample, every_set, license, one }

fn licenses(labels: [Str]) -> List<License> { labels.map(label => license(label)) }

fn is_allowed(record: Record, accepted: [Sample]) -> Bool {
  held = accepted.map(sample => license(sample.label))
  match record {
    :all_of(listed) => listed.all(item => held.has(item))
    :any_of(listed) => listed.any(item => held.has(item))
  }
}

fn is_exact(record: Record, phrase: Phrase) -> Bool {
  every_set().all(accepted => is_allowed(record, accepted) == phrase.is_met_by(accepted))
}

test "a single license is an all-of list" {
  expect choose(one("MIT"), 9) == Choice { record: :all_of(licenses(["MIT"])), lost: [] }
}

test "an any-of list keeps each license that is enough by itself" {
  terms = Terms.either([one("MIT"), :all([one("Zlib"), one("GPL")]), one("Apache")])
  expect choose(terms, 9)
    == Choice { record: :any_of(licenses(["Apache", "MIT"])), lost: [licenses(["GPL", "Zlib"])] }
}

test "an all-of list keeps the smallest option, and the first by id in a tie" {
  terms = Terms.all([one("Zlib"), :either([one("MIT"), :all([one("A"), one("B")]), one("ISC")])])
  expect choose(terms, 9) == Choice {
    record: :all_of(licenses(["ISC", "Zlib"])),
    lost: [licenses(["MIT", "Zlib"]), licenses(["A", "B", "Zlib"])],
  }
}

test "nothing is lost just when some list could say it all" (phrase: Phrase) {
  lists = every_set().map(set => set.map(sample => license(sample.label)))
  fits = lists.any(list => is_exact(:all_of(list), phrase) or is_exact(:any_of(list), phrase))
  expect choose(phrase.terms(), 100).lost.is_empty() == fits
}

test "terms get equal choices just when they mean the same" (first: Phrase, second: Phrase) {
  is_same = every_set().all(accepted => first.is_met_by(accepted) == second.is_met_by(accepted))
  expect (choose(first.terms(), 100) == choose(second.terms(), 100)) == is_same
  expect choose(Phrase.both(first, second).terms(), 100)
    == choose(Phrase.both(second, first).terms(), 100)
}
