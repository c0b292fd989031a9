// Why a release needs a person to look at it.

pub table Reason       | message: Str {
  no_declaration       | "no license is declared"
  unknown_name         | "the alias table doesn't have this name"
  ambiguous_name       | "the alias table doesn't give this name one meaning"
  ambiguous_wording    | "the words can be split into known names in more than one way"
  misplaced_exception  | "`with` has to join one license to one exception"
  malformed            | "a name, an `and`, an `or` or a parenthesis is missing"
  mixed_and_or         | "`and` and `or` are mixed without parentheses"
  too_deep             | "the parentheses are nested too deeply"
  too_many_options     | "there are more options to work through than --max-options allows"
  duplicate_release    | "this package and version are listed more than once"
  conflicting_decision | "the decisions disagree with each other or with the author"
}

pub data Problem {
  reason: Reason,
  folder: Text? = none,  // whose override has the problem
  name: Text? = none,    // as the author wrote it
  candidates: List<Text> = [],
  lines: List<Int> = [],  // of the decisions that conflict
}

pub data Unclear { problems: List<Problem> }

pub fn unclear(reason: Reason) -> Unclear { Unclear { problems: [Problem { reason }] } }
