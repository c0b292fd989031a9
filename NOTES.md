# Notes

## Rules that must always hold
In the first five, a decision's `means` stands in place of a text that it settled.

1. Nobody is offered a choice that the author didn't give: any set of licenses that satisfies the
   new record satisfies the old declaration, and that of every folder.
2. An exception stays attached to its own license. It's never dropped from it, moved to another or
   listed alone.
3. An unknown or ambiguous name is never guessed. The release goes to review with its original text.
4. No option disappears silently: each is either kept or listed as lost, and none is lost if one
   list could have said it all.
5. Every release comes out once for each time that it's listed, in a record or in review, and is only
   grouped with releases that offer the same options.
6. A decision affects only the declarations that it covers, and never overrides an author's readable
   words or another decision.
7. Every release that is converted by way of a decision's `means` is in `decided`.
8. Filling in the whole worksheet leaves nothing in review but repeated releases, conflicts and
   releases with too many options.
9. `--slash-is-or` affects only slashes. With it, a choice written with slashes gets the same record
   and lost options as that choice written with `or`, so if the table makes `A or B` ambiguous, `A/B`
   goes to review too. Rule 3 outranks this one: a name with a slash is ambiguous if its parts are
   names too, and as a `means` it stops the run.
10. A table is only accepted if each id has a letter or digit and one spelling, is a license or an
    exception but never both, and doesn't come from a header.
11. `--out` never replaces one of the inputs, or a file that holds an old record, even if it leads
    there by way of `/dev/stdout`. The search for old records comes just before the save, so a fault
    in an input is named ahead of what it finds.
12. Exit code 0 means that there was at least one release, and that all were converted. `--help`
    isn't a run, and exits with 0 too.

## Other rules that a user would notice

### The command line and the old records
- An option that takes a value can only be given once, so a second alias table is refused. A flag
  such as `--worksheet` may be repeated.
- A line that isn't a valid record stops the whole run, since it might repeat any release.
- `license` may be null, but `folders` may not.
- An override never replaces the declaration above it, even for the folder `.` or inside another
  override.

### The alias table
- An alias stands for one license or exception, and can't stand for a phrase such as `A or B`.
- The table's other columns are ignored, but two columns with one name exit with 2, and so does a row
  that has only a note.

### Reading a declaration
- A license can have only one exception.
- Words that split into known names in two ways go to review, even if both ways mean the same, or
  one has a fault. So while `GPL` is ambiguous, a row for `GPL with Classpath exception` can't get
  that name converted.
- An unclear name sends a release to review even where simplifying would have removed it.
- A review may not list all of a declaration's faults. Where the words have no reading, it takes the
  longest known name at each point, and reports unknown and ambiguous names ahead of anything else.
- With `--slash-is-or`, only the ASCII `/` is a slash. Inside a name, the spaces around it don't
  matter, and it never stands for `or`. So `MIT / X11` matches a row for `MIT/X11`, and `GPL 2/later`
  has the unknown name `later`.

### The report
- A release is unchanged if it offers the same options as the one listed before it for that package.
  Versions are never sorted, and a release in review ends its package's group.
- A single license is written as an all-of list. Lists are sorted by id, with capitals first.
- Every listing of a repeated release goes to review, even if the listings agree.

### Decisions and the worksheet
- A decision has to have `text` and `means`, and its package and versions can't be empty. A null
  `folder` is the same as none, but `""` is a folder.
- A decision's `note` may be any JSON, except that a repeated key in it exits with 2.
- An undecided line, whose `means` is null, has to be valid too, and is never listed in `unused`.
- A decision that covers a declaration isn't unused there, even if the release is repeated or stays
  in review.
- If the author's text or a `means` has too many options to compare, the release gets
  `too_many_options`, once, after its other problems and with no folder. That declaration isn't called
  a conflict, even if two of the others that it's compared with differ.
- Worksheet lines with equally many versions are in the order that their first versions were listed.
  Repeated releases and covered declarations don't count toward that.
