# Notes

## Open questions for the owner
The spec is silent on these. Each has the answer that the program gives today.

1. **What do the files look like?** No format was given, so README.md defines them: JSON Lines for
   the old records, CSV for the alias table, and one JSON document for the result.
2. **Which option should survive when only one can?** `(MIT or Apache-2.0) and Zlib` has to become
   one all-of list. The option with the fewest licenses is kept, and a tie goes to the first by id.
   The policy team may prefer a ranking of its own.
3. **Does `A or B and C` follow SPDX, where `and` binds tighter?** An informal author may have meant
   `(A or B) and C`, which doesn't offer `A` alone. So it goes to review.
4. **What is an unchanged release?** One whose declarations offer the same options as the release
   listed before it for that package. Versions are never sorted, since their scheme isn't known.
5. **What if there are too many options to list?** Each independent choice doubles them, so forty
   folders could have a trillion. Past `--max-options`, the release goes to review, and doesn't
   stall the others.

## Rules that must always hold
1. Nobody is offered a choice that the author didn't give: any set of licenses that satisfies the
   new record satisfies the old declaration, and that of every folder.
2. An exception stays attached to its own license. It's never dropped from it, moved to another or
   listed alone.
3. An unknown or ambiguous name is never guessed. The release goes to review with its original text.
4. No option disappears silently: each is either kept or listed as lost, and none is lost if one
   list could have said it all.
5. Every release comes out exactly once, in a record or in review, and is only grouped with releases
   that offer the same options.
