// Reads the conditions of @media rules that depend on nothing but the screen's width.
import ./tokens { Token }

// It holds if any of its queries does.
pub type Condition { pub readonly text: Text, queries: List<Query> }

data Query { is_negated: Bool, is_for_screens: Bool, limits: List<Limit> }
data Limit { comparison: Comparison, pixels: F64 }

// How the width compares with a limit. The symbols are for `width < 9px` and `9px > width`.
table Comparison | symbol: Str | mirrored: Str {
  below          | "<"         | ">"
  at_most        | "<="        | ">="
  exactly        | "="         | "="
  at_least       | ">="        | "<="
  above          | ">"         | "<"
}

// In a media query, an em is the browser's default font size, whatever the page sets.
const pixels_per_em = 16.0

// Returns none if any of the queries is outside the supported subset.
pub fn read(prelude: [Token]) -> Condition? {
  trimmed = tokens.trim(prelude)
  var queries = List<Query>()
  for part in tokens.split_at_commas(trimmed) {
    queries.push(try read_query(tokens.without_spaces(part)))
  }

  Condition { text: tokens.text_of(trimmed), queries }
}

fn read_query(words: [Token]) -> Query? {
  first = try words.first()
  var query = Query { is_negated: first.is_word("not"), is_for_screens: true, limits: [] }
  has_prefix = query.is_negated or first.is_word("only")
  terms = if has_prefix { words[1..] } else { words }
  if terms.size % 2 == 0 { return none }

  for at, term in terms {
    if at % 2 == 1 {
      if not term.is_word("and") { return none }
    } else if term.kind is :block('(', inside) {
      // Before a test in brackets, `only` isn't valid, and `not` is only if nothing follows.
      if at == 0 and has_prefix and (terms.size > 1 or not query.is_negated) { return none }
      query.limits.append(try read_limits(inside))
    } else if at == 0 and term.is_word("print") {
      query.is_for_screens = false
    } else if at > 0 or not (term.is_word("screen") or term.is_word("all")) {
      return none
    }
  }

  query
}

// Returns the test's operands and the symbols between them. `<=` is two tokens with no space.
fn split_test(inside: [Token]) -> (List<Token>, List<Text>)? {
  var operands = List<Token>(), symbols = List<Text>()
  for at, token in inside {
    match token.kind {
      :space => continue
      :mark(_) if at > 0 and inside[at - 1].kind is :mark(_) => {
        symbols[symbols.size - 1].add(token.source)
      }
      :mark(_) if operands.size == symbols.size + 1 => symbols.push(token.source)
      :word(_) | :number(_, _) if operands.size == symbols.size => operands.push(token)
      else => return none
    }
  }

  if operands.size == symbols.size + 1 { (operands, symbols) } else { none }
}

fn read_limits(inside: [Token]) -> List<Limit>? {
  (operands, symbols) = try split_test(inside)
  match operands {
    [name, length] if symbols[0] == ":" => [try limit(try comparison_for(name), length)]
    [name, length] if name.is_word("width") => [try limit_after(symbols[0], length)]
    [length, name] if name.is_word("width") => [try limit_before(length, symbols[0])]
    [low, name, high] if name.is_word("width") and point_the_same_way(symbols) => {
      [try limit_before(low, symbols[0]), try limit_after(symbols[1], high)]
    }
    else => none
  }
}

fn point_the_same_way(symbols: [Text]) -> Bool {
  symbols.all(each => each.starts_with("<")) or symbols.all(each => each.starts_with(">"))
}

fn comparison_for(feature: Token) -> Comparison? {
  if feature.is_word("min-width") { return :at_least }
  if feature.is_word("max-width") { return :at_most }
  if feature.is_word("width") { :exactly } else { none }
}

fn limit_after(symbol: Str, length: Token) -> Limit? {
  limit(try Comparison.all.first_where(each => each.symbol == symbol), length)
}

fn limit_before(length: Token, symbol: Str) -> Limit? {
  limit(try Comparison.all.first_where(each => each.mirrored == symbol), length)
}

fn limit(comparison: Comparison, length: Token) -> Limit? {
  :number(digits, unit) = length.kind else return none
  number = try digits.to_float()
  match unit {
    "px" => Limit { comparison, pixels: number }
    "em" | "rem" => Limit { comparison, pixels: number * pixels_per_em }
    "" if number == 0.0 => Limit { comparison, pixels: 0.0 }
    else => none
  }
}

pub fn Condition.holds_at(self, width: Int) -> Bool {
  @queries.any(query => {
    fits = query.is_for_screens and query.limits.all(each => each.allows(F64(width)))
    fits != query.is_negated
  })
}

fn Limit.allows(self, width: F64) -> Bool {
  match @comparison {
    :below => width < @pixels
    :at_most => width <= @pixels
    :exactly => width == @pixels
    :at_least => width >= @pixels
    :above => width > @pixels
  }
}
