# Reviews

## 2027-01-09, of c5d8bcf
**No bug found,** apart from two harmless mismatches with the documents, which are listed last.

### What was tried
- 90,000 releases in 1,500 random registries, against a model written for this review. They had
  overlapping names, exceptions, slashes, folders, repeats and decisions. The records, the lost
  options, which releases went to review, `decided`, `unused` and the worksheet all matched, and a
  filled-in worksheet left only conflicts and repeats.
- Slashes next to `with`, `and`, parentheses and `or later`, in URLs and in `w/`. Characters that look
  like a slash or a letter, invisible ones, and nesting 999, 1,000 and 100,000 deep.
- Alias tables with a byte-order mark, short or long rows, stray quotes, and repeated or reordered
  columns. JSON with repeated keys, wrong types, bad UTF-8, two records on a line or a line cut short.
- `--out` as an input by way of links and standard input, a full or closed output, inputs that are
  pipes, and piping the report and the worksheet back in.
- A table of 100,000 rows, 400,000 names in one declaration, 50,000 folders and 200,000 decisions.
  Each took about 2 seconds or less.

### For the owner to decide
These follow the documents, but could hurt a user.

1. **One `means` can stop the whole run under `--slash-is-or`** (question 1 in NOTES.md). Add the rows
   `MIT/X11,MIT,` and `X11,X11,` to the example's table, and settle some release as `MIT/X11`. Without
   the option, that converts. With it, the run exits with 2, so even releases that have no slash get
   no record. It does name the line. As an author's text, `MIT/X11` goes to review though `MIT or X11`
   converts. Both are exceptions to the ticket's "must hold" rules.
2. **A table that's cut short just after its last comma loses an exception silently.** If it ends with
   `GPLv2+CE,GPL-2.0-only,` and no newline, `GPLv2+CE` becomes bare `GPL-2.0-only`, with exit 0. That's
   valid CSV, so the missing newline is the only sign. Should it be refused, or warned about?
3. **Raising `--max-options` can cost minutes for one release.** It's the only way to convert a release
   that has `too_many_options`. At 1,000,000, a release whose folders each offer two licenses of their
   own took 0.6 seconds with 14 folders, 9 with 16, 33 with 17 and 145 with 18. That takes 36 different
   licenses, so it's unlikely in a real registry.

Two more were tried, and behave as the owner has already settled: `GPL 2 and Mine` settled as `MIT`
drops the GPL, and `MIT/Apache 2 with Commons Clause` offers bare MIT if the table lists the clause as
an exception.

### Harmless mismatches
- NOTES.md says that an option can only be given once, but `--slash-is-or --slash-is-or` is accepted.
- NOTES.md says that a `note` may be any JSON, but `"note":{"a":1,"a":2}` exits with 2.

### What's called proved
In a scratch copy, two slips passed `stet prove` together. The tests caught both, and the committed
program has neither. README.md now says that these parts are only tested.
- `Release.parts` joined two conflicting decisions with `and`, and the release was converted. Its
  claim says nothing of a declaration that a decision covers.
- `is_repeated` was negated, which emptied the worksheet. The worksheet's claim uses that same helper.

## 2027-01-09, of 5631e71
A second look at the same code, where the first review didn't go. **Two bugs found,** both in how the
input files are taken. None was found in parsing, simplifying or settling.

### Bugs, worst first
1. **When two alias tables are joined, the second header becomes an alias, and unknown names are
   converted.** A second `--aliases` is refused, so joining the files is the obvious thing to do.

       { cat example/aliases.csv; printf 'name,license,exception\nISC License,ISC,\n'; } > joined.csv
       echo '{"package":"p","version":"1","license":"MIT or LICENSE"}' | tmp/main --aliases joined.csv

   - **Right answer:** the release goes to review as `unknown_name`, as it does with the example's
     table alone, or else the table is refused with 2. The line is valid CSV, but neither table lists
     such a license, and SPEC.md says that an unknown name is never guessed.
   - **What it did:** it wrote `"any_of":["MIT","license"]`, with exit 0 and no warning. Likewise
     `LICENSE`, which an author may write to point at a file, became `"all_of":["license"]`, and
     `GPL 2 with exception` became `GPL-2.0-only WITH exception`.
   - If the second table is `name,exception,license` and `LLVM,LLVM-exception,`, then `MIT or LLVM`
     becomes `"any_of":["LLVM-exception","MIT"]`, also with exit 0. That lists an exception alone,
     against rule 2 in NOTES.md.
2. **`--out` overwrites the old records if they're on standard input, and that file is partly read or
   is open for writing too.** It takes a slip in `--out`, but it's the slip that the check is for.
   Before each of these, run `cp example/releases.jsonl old`.

       { read -r first; tmp/main --aliases example/aliases.csv --out old; } < old
       tmp/main --aliases example/aliases.csv --out old <> old

   - **Right answer:** exit 2 with `old` untouched, as with plain `< old`. NOTES.md says that `--out`
     is refused if it's one of the inputs.
   - **What it did:** it replaced `old` with the report, and exited with 1 and the usual summary. The
     original text of each converted release was lost. A Python caller that passes
     `stdin=open("old", "r+")` gets the same.

### For the owner to decide
These follow the documents, but could hurt a user. The three points above are still open.

1. **A table that contradicts itself about an id still converts that id's aliases.** Add the row
   `CE,Classpath-exception-2.0,` to the example's table, with the id one column too early. The id
   itself then goes to review as ambiguous, but `GPL 2 or CE` offers the exception alone, as a
   license. With `BSD License,BSD,`, `BSD License` becomes the id `BSD`, which the table calls
   ambiguous. Should such a table be refused?
2. **A dash for "none" is taken as an id.** `X11,MIT,-` gives `MIT WITH -`, and `PD,-,` gives
   `"all_of":["-"]` with no review. Should an id need a letter or a digit?
3. **No releases at all is a success.** Empty input gives an empty report and exit 0, so a failed
   export that's piped in looks like a clean run. So does `--decisions /dev/stdin` or
   `--aliases /dev/stdin` with no file of releases, since that option uses up the input.
4. **`cat old | tmp/main … --out old` replaces the old records too.** Unlike in bug 2, the program
   can't see where the input came from, so only refusing to replace a file would prevent it.

### Harmless
- NOTES.md says that other columns are ignored, but two that are both called `note` exit with 2. So
  does a row that has only a note.
- A run that's interrupted while saving leaves a hidden `.NAME.….saving~` file. The old report is kept.

### What else was tried, and was right
- Every Unicode character between two names, before an `or` and after a name. Only `/` made a choice,
  and only white space was skipped.
- 400,000 random texts, most of them faulty, with slashes and with `or`. The records, lost options,
  reasons and blamed names all matched. Without the option, they matched a build of 5077ab2, from
  before the ticket, and a million releases took about as long (2.6 to 3.0 seconds).
- JSON keys that repeat by way of an escape or 5,000 folders apart, joined files with byte-order
  marks, control characters in the worksheet, wrong types in a decision, and the same decision twice.
- `--out` as a hard link, a dangling link, a folder or a private file, under a limit on file size, and
  from three runs at once. Closed and non-blocking standard input, and the edges of `--max-options`.
- Whole license texts as declarations and as names, 20,000 URLs as names with `--slash-is-or`, a
  decision with a million versions, and 100,000 decisions on one declaration. Each took under 3
  seconds. Only a contrived input was slow: one release listed 20,000 times, under those 100,000
  decisions, took 22 seconds.
