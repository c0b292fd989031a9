// Parses one declaration into terms.
import ./aliases { Aliases }
import ./problems { unclear }
import ./terms { Terms }
import ./tokens { Token, tokens_of }

type Parser { tokens: List<Token>, at: Int = 0 }

fn Parser.eat(edit self, token: Token) -> Bool {
  if @tokens.get(@at) != token { return false }
  @at += 1
  true
}

fn Parser.operand(edit self) -> Terms {
  if @tokens.get(@at) is some(:license(license)) {
    @at += 1
    return :license(license)
  }

  if not @eat(:open) { panic("a license or a group follows each operator") }
  inner = @phrase()
  if not @eat(:close) { fail unclear(:malformed) }
  inner
}

// Neither operator binds tighter. Whoever wrote "A or B and C" may have meant "(A or B) and C",
// and SPDX's precedence would then offer A alone.
fn Parser.phrase(edit self) -> Terms {
  max_depth 1000  // This keeps one absurd declaration from overflowing the stack.

  var parts: List<Terms> = [@operand()], has_and = false, has_or = false
  loop {
    if @eat(:and_word) { has_and = true } else if @eat(:or_word) { has_or = true } else { break }

    parts.push(@operand())
  }

  if has_and and has_or { fail unclear(:mixed_and_or) }
  if has_and { :all(parts) } else if has_or { :either(parts) } else { parts.remove(0) }
}

// Fails with problems.Unclear unless the text has exactly one meaning.
pub fn parse(text: Str, aliases: Aliases) -> Terms {
  var parser = Parser { tokens: tokens_of(text, aliases) }
  terms = parser.phrase() catch TooDeep(_) { fail unclear(:too_deep) }
  if parser.at < parser.tokens.size { fail unclear(:malformed) }
  terms
}
