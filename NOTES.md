# Notes

## Open questions for the owner
None.

## Rules that must always hold
In the first five, a decision's `means` stands in place of a text that it settled.

1. Nobody is offered a choice that the author didn't give: any set of licenses that satisfies the
   new record satisfies the old declaration, and that of every folder.
2. An exception stays attached to its own license. It's never dropped from it, moved to another or
   listed alone.
3. An unknown or ambiguous name is never guessed. The release goes to review with its original text.
4. No option disappears silently: each is either kept or listed as lost, and none is lost if one
   list could have said it all.
5. Every release comes out exactly once, in a record or in review, and is only grouped with releases
   that offer the same options.
6. A decision affects only the declarations that it covers, and never overrides an author's readable
   words or another decision.
7. Every release that is converted by way of a decision's `means` is in `decided`.
8. Filling in the whole worksheet leaves nothing in review but repeated releases, conflicts and
   releases with too many options.
9. With `--slash-is-or`, a choice written with slashes gets the same record and lost options as that
   choice written with `or`. So if the table makes `A or B` ambiguous, `A/B` goes to review too.
10. `--slash-is-or` changes nothing for a release that has no slash in its declarations or in the
    decisions that cover them.
11. A table is only accepted if each id has a letter or digit and one spelling, is a license or an
    exception but never both, and doesn't come from a header.
12. `--out` never replaces a file that holds an old record.
13. Exit code 0 means that there was at least one release, and that all were converted. `--help`
    isn't a run, and exits with 0 too.

## Other rules that a user would notice
- A license can have only one exception.
- An override never replaces the declaration above it, even for the folder `.` or inside another
  override.
- Words that split into known names in two ways go to review, even if both ways mean the same, or
  one has a fault. So while `GPL` is ambiguous, a row for `GPL with Classpath exception` can't get
  that name converted.
- Only `--max-options` limits what a release may cost.
- A release is unchanged if it offers the same options as the one listed before it for that package.
  Versions are never sorted.
- An unclear name sends a release to review even where simplifying would have removed it.
- A review may not list all of a declaration's faults. Where the words have no reading, it takes the
  longest known name at each point, and reports unknown and ambiguous names ahead of anything else.
- A single license is written as an all-of list. Lists are sorted by id, with capitals first.
- A release in review ends its package's group, so no group spans one.
- Every listing of a repeated release goes to review, even if the listings agree.
- A line that isn't a valid record stops the whole run, since it might repeat any release.
- `license` may be null, but `folders` may not.
- An alias stands for one license or exception, and can't stand for a phrase such as `A or B`.
- The alias table may have other columns, such as notes, which are ignored.
- `--out` is refused if it's one of the inputs.
- `--out` is searched for old records just before the report is saved, so a fault in an input is named
  first. That includes a file that `/dev/stdout` leads to.
- An option can only be given once, so a second alias table is refused.
- A decision has to have `text` and `means`, and its package and versions can't be empty. A null
  `folder` is the same as none, but `""` is a folder. A `note` may be any JSON.
- An undecided line has to be valid too, and is never listed in `unused`.
- A decision that covers a declaration isn't unused there, even if the release is repeated or stays
  in review.
- A worksheet line's first appearance is that of its first version, so repeated releases and covered
  declarations don't count.
- If a reading has too many options to compare, the release gets `too_many_options`, once, after its
  other problems and with no folder. That declaration isn't called a conflict, even if two of its
  other readings differ.
- With `--slash-is-or`, spaces around a slash don't matter inside a name either, so `MIT / X11`
  matches a row for `MIT/X11`.
- With that option, a name with a slash is ambiguous if its parts are names too, so as a `means` it
  stops the run. Rule 3 outranks rule 9 there.
- A slash never stands for the `or` inside a name, so `GPL 2/later` has the unknown name `later`.
- Only the ASCII `/` is a slash.
