// Converts all the releases, and groups those whose terms haven't changed.
import ./aliases { Aliases }
import ./choice { Choice }
import ./conversion { Verdict, convert }
import ./decided { Decided, decided_in }
import ./decisions { Decisions }
import ./problems { Problem }
import ./releases { Release }

// Successive releases of one package that offer the same options.
pub data Group { package: Text, versions: List<Text>, choice: Choice }

pub data Review {
  release: Release,
  problems: List<Problem>,
  is_repeated: Bool = false,  // whether another listing has its package and version
}

pub type Migration {
  pub readonly groups: List<Group> = [],
  pub readonly reviews: List<Review> = [],
  pub readonly decided: List<Decided> = [],  // in the releases that were converted

  // The position in `groups` of each package's latest release, unless that went to review.
  latest: Map<Text, Int> = Map(),
}
  claim every package, at in @latest { 0 <= at < @groups.size and @groups[at].package == package }

  // There's no record that stands for no release, which counting the releases wouldn't notice.
  claim every group in @groups { not group.versions.is_empty() }

spec fn times_listed(releases: [Release], package: Text, version: Text) -> Int {
  releases.count(release => release.package == package and release.version == version)
}

// How many times a release comes out, in the groups and in review together.
spec fn Migration.times_given(self, package: Text, version: Text) -> Int {
  @groups.sum(group => if group.package == package { group.versions.count_of(version) } else { 0 })
    + @reviews.count(
      review => review.release.package == package and review.release.version == version
    )
}

spec fn Migration.times_reviewed(self, release: Release) -> Int {
  @reviews.count(review => identical(review.release, release))
}

spec fn Migration.has_record(self, release: Release, choice: Choice) -> Bool {
  any group in @groups {
    group.package == release.package
      and group.versions.has(release.version)
      and group.choice == choice
  }
}

spec fn Migration.has_review(self, release: Release, problems: [Problem]) -> Bool {
  any review in @reviews {
    identical(review.release, release) and review.problems == problems
  }
}

spec fn Migration.has(self, release: Release, verdict: Verdict) -> Bool {
  match verdict {
    :converted(choice) => @has_record(release, choice)
    :review(problems) => @has_review(release, problems)
  }
}

fn Migration.add(edit self, release: Release, take verdict: Verdict) {
  claim @has(release, old verdict)
  claim every earlier: Release {
    every its_verdict: Verdict {
      if (old self).has(earlier, its_verdict) { @has(earlier, its_verdict) }
    }
  }

  claim every package: Text {
    every version: Text {
      @times_given(package, version)
        == (old self).times_given(package, version) + times_listed([release], package, version)
    }
  }

  claim every other: Release {
    @times_reviewed(other)
      == (old self).times_reviewed(other)
        + Int((old verdict) is :review(_) and identical(release, other))
  }

  match take verdict {
    :converted(choice) => @add_converted(release, choice)
    :review(problems) => @add_review(Review { release, problems })
  }
}

fn Migration.add_review(edit self, take review: Review) {
  _ = @latest.swap_remove(review.release.package)
  @reviews.push(review)
}

fn Migration.add_converted(edit self, release: Release, take choice: Choice) {
  if @latest.get(release.package) is some(at) and @groups[at].choice == choice {
    @groups[at].versions.push(release.version)
  } else {
    @latest[release.package] = @groups.size
    @groups.push(Group { package: release.package, versions: [release.version], choice })
  }
}

// Each package's releases are taken to be in order, and other packages may come between them.
pub fn migrate(
  releases: [Release],
  aliases: Aliases,
  decisions: Decisions,
  max_options: Int,
) -> Migration {
  // Each release comes out as many times as it was listed, and nothing else comes out.
  claim every package: Text {
    every version: Text {
      result.times_given(package, version) == times_listed(releases, package, version)
    }
  }

  // A release that's listed once is in a group that has its own choice, or else in review with its
  // original text. Each listing of a repeated one is in review with its original text.
  claim every release in releases {
    if times_listed(releases, release.package, release.version) == 1 {
      result.has(release, convert(release, aliases, decisions, max_options))
    } else {
      result.has(release, :review([Problem { reason: :duplicate_release }]))
    }
  }

  // That goes for listings that are word for word the same too, so none of them is converted.
  claim every repeated: Release {
    if times_listed(releases, repeated.package, repeated.version) > 1 {
      result.times_reviewed(repeated) == releases.count(release => identical(release, repeated))
    }
  }

  // The worksheet relies on this to leave out just the repeated releases.
  claim every review in result.reviews {
    review.is_repeated
      == (times_listed(releases, review.release.package, review.release.version) > 1)
  }

  // A release is never converted by way of a decision without that being listed.
  claim every release in releases {
    if times_listed(releases, release.package, release.version) == 1
        and convert(release, aliases, decisions, max_options) is :converted(_) {
      every entry in decided_in(release, aliases, decisions) { result.decided.has(entry) }
    }
  }

  var listings = Map<(Text, Text), Int>()
  for at, release in releases {
    invariant every package: Text {
      every version: Text {
        (listings.get((package, version)) else 0) == times_listed(releases[..at], package, version)
      }
    }

    listings.increment((release.package, release.version))
  }

  var migration = Migration {}
  for at, release in releases {
    // Each of the claims above holds for the releases so far.
    invariant every package: Text {
      every version: Text {
        migration.times_given(package, version) == times_listed(releases[..at], package, version)
      }
    }

    invariant every done in releases[..at] {
      if times_listed(releases, done.package, done.version) == 1 {
        migration.has(done, convert(done, aliases, decisions, max_options))
      } else {
        migration.has(done, :review([Problem { reason: :duplicate_release }]))
      }
    }

    invariant every repeated: Release {
      if times_listed(releases, repeated.package, repeated.version) > 1 {
        migration.times_reviewed(repeated)
          == releases[..at].count(done => identical(done, repeated))
      }
    }

    invariant every review in migration.reviews {
      review.is_repeated
        == (times_listed(releases, review.release.package, review.release.version) > 1)
    }

    invariant every done in releases[..at] {
      if times_listed(releases, done.package, done.version) == 1
          and convert(done, aliases, decisions, max_options) is :converted(_) {
        every entry in decided_in(done, aliases, decisions) { migration.decided.has(entry) }
      }
    }

    // Two records for one release would be a choice that the author didn't give.
    if listings.get((release.package, release.version)) == 1 {
      verdict = convert(release, aliases, decisions, max_options)
      if verdict is :converted(_) {
        migration.decided.append(decided_in(release, aliases, decisions))
      }

      migration.add(release, verdict)
    } else {
      problem = Problem { reason: :duplicate_release }
      migration.add_review(Review { release, problems: [problem], is_repeated: true })
    }
  }

  migration
}
