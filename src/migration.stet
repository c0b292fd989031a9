// Converts all the releases, and groups those whose terms haven't changed.
import ./aliases { Aliases }
import ./choice { Choice }
import ./problems { Problem }
import ./releases { Release, Verdict, convert }

// Successive releases of one package that offer the same options.
pub data Group { package: Text, versions: List<Text>, choice: Choice }

pub data Review { release: Release, problems: List<Problem> }

pub type Migration {
  pub readonly groups: List<Group> = [],
  pub readonly reviews: List<Review> = [],

  // The position in `groups` of each package's latest release, unless that went to review.
  latest: Map<Text, Int> = Map(),
}

fn Migration.add(edit self, release: Release, take verdict: Verdict) {
  match take verdict {
    :converted(choice) => @add_converted(release, choice)
    :review(problems) => {
      _ = @latest.swap_remove(release.package)
      @reviews.push(Review { release, problems })
    }
  }
}

fn Migration.add_converted(edit self, release: Release, take choice: Choice) {
  if @latest.get(release.package) is some(at) and @groups[at].choice == choice {
    @groups[at].versions.push(release.version)
  } else {
    @latest[release.package] = @groups.size
    @groups.push(Group { package: release.package, versions: [release.version], choice })
  }
}

// Each package's releases are taken to be in order, and other packages may come between them.
pub fn migrate(releases: [Release], aliases: Aliases, max_options: Int) -> Migration {
  var listings = Map<(Text, Text), Int>()
  for release in releases { listings.increment((release.package, release.version)) }

  var migration = Migration {}
  for release in releases {
    // Two records for one release would be a choice that the author didn't give.
    if listings.get((release.package, release.version)) == 1 {
      migration.add(release, convert(release, aliases, max_options))
    } else {
      migration.add(release, :review([Problem { reason: :duplicate_release }]))
    }
  }

  migration
}
