import ./samples { alias_csv }

// Returns the tokens, or else the problems, as one line.
fn outcome(text: Str, more_rows: Str = "") -> Text {
  known = aliases.read("{alias_csv}\n{more_rows}")
  tokens = tokens_of(text, known) catch e {
    return e.problems.map(problem => describe(problem)).join("; ")
  }

  tokens.map(token => spelling(token)).join(" ")
}

fn describe(problem: Problem) -> Text {
  name = problem.name else return problem.reason.name
  "{problem.reason.name} <{name}> {problem.candidates.join(" ")}".trim()
}

fn spelling(token: Token) -> Text {
  match token {
    :license(license) => license.label()
    :open => "("
    :close => ")"
    :and_word => "&"
    :or_word => "|"
  }
}

test "a name may contain and, or and parentheses" {
  expect outcome("gpl 2 or later or GPL 2 OR expat") == "GPL-2.0-or-later | GPL-2.0-only | MIT"
  expect outcome("(zlib and libpng license and The MIT License (MIT))") == "( Zlib & MIT )"
}

test "an exception joins the license just before it" {
  expect outcome("MIT or Apache-2.0 with LLVM or Zlib")
    == "MIT | Apache-2.0 WITH LLVM-exception | Zlib"
  expect outcome(each("GPLv2+CE", "GPL 2 with Classpath", "GPL-2.0-only WITH Classpath"))
    == "GPL-2.0-only WITH Classpath-exception-2.0"
}

test "an exception that has no license of its own is refused" {
  expect outcome("MIT and Classpath") == "misplaced_exception <Classpath>"
  expect outcome("MIT with Zlib") == "misplaced_exception <Zlib>"
  expect outcome("GPLv2+CE with LLVM") == "misplaced_exception <LLVM>"
  expect outcome(each("(MIT or GPL 2) with Classpath", "MIT with LLVM with Classpath", "MIT with"))
    == "misplaced_exception"
}

test "every unknown or ambiguous name is reported as it was written" {
  expect outcome("MIT or My  Own Terms or bsd")
    == "unknown_name <My  Own Terms>; ambiguous_name <bsd> BSD-2-Clause BSD-3-Clause"
  expect outcome("Public Domain or MIT") == "ambiguous_name <Public Domain>"
  expect outcome("BSD with LLVM") == "ambiguous_name <BSD> BSD-2-Clause BSD-3-Clause"
  expect outcome("MIT with restrictions") == "unknown_name <restrictions>"
  expect outcome("MIT or later") == "unknown_name <later>"
}

test "a known name is never picked out of other text" {
  text = each("MIT/Zlib", "MIT, Zlib", "MIT and/or Zlib", "not MIT", "MIT-like", "GPL 2 only")
  expect outcome(text) == "unknown_name <{text}>"
}

test "words that can be read in two ways are refused" {
  expect outcome("Zlib or MIT or Zlib", "MIT or Zlib,Custom,") == "ambiguous_wording"
  expect outcome("MIT with LLVM", "MIT with LLVM,Custom,") == "ambiguous_wording"
  expect outcome("Zlib or MIT", "MIT or Zlib,Custom,") == "Zlib | MIT"
}

test "a missing name or operator is refused" {
  expect outcome(each("", " \n")) == "no_declaration"
  expect outcome(each("MIT or", "and MIT", "MIT or or Zlib", "()", "MIT (Zlib)", "(MIT) Zlib"))
    == "malformed"
}
