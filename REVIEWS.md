# Reviews

## 2027-01-09, of c5d8bcf
**No bug found,** apart from two harmless mismatches with the documents, which are listed last.

### What was tried
- 90,000 releases in 1,500 random registries, against a model written for this review. They had
  overlapping names, exceptions, slashes, folders, repeats and decisions. The records, the lost
  options, which releases went to review, `decided`, `unused` and the worksheet all matched, and a
  filled-in worksheet left only conflicts and repeats.
- Slashes next to `with`, `and`, parentheses and `or later`, in URLs and in `w/`. Characters that look
  like a slash or a letter, invisible ones, and nesting 999, 1,000 and 100,000 deep.
- Alias tables with a byte-order mark, short or long rows, stray quotes, and repeated or reordered
  columns. JSON with repeated keys, wrong types, bad UTF-8, two records on a line or a line cut short.
- `--out` as an input by way of links and standard input, a full or closed output, inputs that are
  pipes, and piping the report and the worksheet back in.
- A table of 100,000 rows, 400,000 names in one declaration, 50,000 folders and 200,000 decisions.
  Each took about 2 seconds or less.

### For the owner to decide
These follow the documents, but could hurt a user.

1. **One `means` can stop the whole run under `--slash-is-or`** (question 1 in NOTES.md). Add the rows
   `MIT/X11,MIT,` and `X11,X11,` to the example's table, and settle some release as `MIT/X11`. Without
   the option, that converts. With it, the run exits with 2, so even releases that have no slash get
   no record. It does name the line. As an author's text, `MIT/X11` goes to review though `MIT or X11`
   converts. Both are exceptions to the ticket's "must hold" rules.
2. **A table that's cut short just after its last comma loses an exception silently.** If it ends with
   `GPLv2+CE,GPL-2.0-only,` and no newline, `GPLv2+CE` becomes bare `GPL-2.0-only`, with exit 0. That's
   valid CSV, so the missing newline is the only sign. Should it be refused, or warned about?
3. **Raising `--max-options` can cost minutes for one release.** It's the only way to convert a release
   that has `too_many_options`. At 1,000,000, a release whose folders each offer two licenses of their
   own took 0.6 seconds with 14 folders, 9 with 16, 33 with 17 and 145 with 18. That takes 36 different
   licenses, so it's unlikely in a real registry.

Two more were tried, and behave as the owner has already settled: `GPL 2 and Mine` settled as `MIT`
drops the GPL, and `MIT/Apache 2 with Commons Clause` offers bare MIT if the table lists the clause as
an exception.

### Harmless mismatches
- NOTES.md says that an option can only be given once, but `--slash-is-or --slash-is-or` is accepted.
- NOTES.md says that a `note` may be any JSON, but `"note":{"a":1,"a":2}` exits with 2.

### What's called proved
In a scratch copy, two slips passed `stet prove` together. The tests caught both, and the committed
program has neither. README.md now says that these parts are only tested.
- `Release.parts` joined two conflicting decisions with `and`, and the release was converted. Its
  claim says nothing of a declaration that a decision covers.
- `is_repeated` was negated, which emptied the worksheet. The worksheet's claim uses that same helper.
