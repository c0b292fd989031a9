# Notes

## Open questions for the owner
The spec is silent on these. Each has the answer that the program gives today.

1. **What do the files look like?** No format was given, so README.md defines them: JSON Lines for
   the old records, CSV for the alias table, and one JSON document for the result.
2. **Which option should survive when only one can?** `(MIT or Apache-2.0) and Zlib` has to become
   one all-of list. The option with the fewest licenses is kept, and a tie goes to the first by id.
   The policy team may prefer a ranking of its own.
3. **Does `A or B and C` follow SPDX, where `and` binds tighter?** An informal author may have meant
   `(A or B) and C`, which doesn't offer `A` alone. So it goes to review.
4. **What is an unchanged release?** One whose declarations offer the same options as the release
   listed before it for that package. Versions are never sorted, since their scheme isn't known.
5. **What if there are too many options to list?** Each independent choice doubles them, so forty
   folders could have a trillion. Past `--max-options`, the release goes to review. Nothing else
   limits what a release may cost, so a contrived one can still take seconds or make a huge report
   (README.md has figures). A limit on a declaration's length would stop that, if you can name one.
6. **Does `A or B with X` give the exception to `B` alone?** It does, as in SPDX, so bare `A` is
   offered. An informal author may have meant it for both, and if `X` is a restriction, they never
   gave that choice. The alternative is review, as in question 3, though that would also catch the
   common `MIT or Apache-2.0 with LLVM-exception`.
7. **Does an override replace the declaration above it?** It never does, even for the top folder or
   inside another override, since the records don't show that the other has no files left to cover.
   So `GPL` with `MIT` for the folder `.` becomes all of both, and `MIT` alone isn't listed as lost.
8. **Should a row for the whole name win over a split?** Words that split into known names in two
   ways go to review, even if both ways mean the same, or one has an ambiguous name, a misplaced
   exception or parentheses that don't balance. So while `GPL` is listed as ambiguous, a row for
   `GPL with Classpath exception` can't get that name converted.

## Rules that must always hold
1. Nobody is offered a choice that the author didn't give: any set of licenses that satisfies the
   new record satisfies the old declaration, and that of every folder.
2. An exception stays attached to its own license. It's never dropped from it, moved to another or
   listed alone.
3. An unknown or ambiguous name is never guessed. The release goes to review with its original text.
4. No option disappears silently: each is either kept or listed as lost, and none is lost if one
   list could have said it all.
5. Every release comes out exactly once, in a record or in review, and is only grouped with releases
   that offer the same options.

## Other rules that a user would notice
- A license can have only one exception.
- An unclear name sends a release to review even where simplifying would have removed it.
- A review may not list all of a declaration's faults. Where the words have no reading, it takes the
  longest known name at each point, and reports unknown and ambiguous names ahead of anything else.
- A single license is written as an all-of list. Lists are sorted by id, with capitals first.
- A release in review ends its package's group, so no group spans one.
- Every listing of a repeated release goes to review, even if the listings agree.
- A line that isn't a valid record stops the whole run, since it might repeat any release.
- `license` may be null, but `folders` may not.
- An alias stands for one license or exception, and can't stand for a phrase such as `A or B`.
- The alias table may have other columns, such as notes, which are ignored.
- `--out` is refused if it's one of the inputs.
- An option can only be given once, so a second alias table is refused.
