// Reads a style sheet into rules, and sets aside whatever is outside the supported subset.
import scan { Position }
import ./declarations { Declaration }
import ./keeping
import ./media { Condition }
import ./selectors { Selector }
import ./tokens { Span, Token }
import ./unchecked { Unchecked }

pub data Sheet {
  kept: List<keeping.Name> = [],  // a selector that tests one of these counts as unsupported
  rules: List<Rule> = [],
  declarations: List<Placed> = [],  // in the order they were written
  unchecked: List<Unchecked> = [],  // whatever the pages hold
  outline: List<Statement> = [],
  // How many rules come before the last top-level @import or @namespace. A browser ignores either
  // one after a rule, so deleting these could switch it on.
  rules_before_import: Size = 0,
}

// What stands at the top of the sheet, or in an @media. A rule is given by its position.
pub type Statement = rule(Size) | media(Span, List<Statement>) | other

pub data Placed { rule: Size, declaration: Declaration }

pub data Rule {
  span: Span,
  selector_list: Text,
  listed: List<Span>,        // each selector, supported or not
  selectors: List<Written>,  // only the supported and the conditional ones
  support: Support,
  conditions: List<Condition>,    // from each @media that it's in
  declarations: List<Size>,       // positions in the sheet's list
  has_nested_rule: Bool = false,  // which may select something though this one doesn't
  has_more: Bool = false,         // than those declarations, white space and comments
  // The numbers of the selectors that begin as `--a:hover` does. If one comes first, a browser
  // drops the rule as a stray custom property.
  like_properties: List<Size> = [],
}

// `number` is its position among all of the rule's selectors.
pub data Written { position: Position, number: Size, text: Text, selector: Selector }

// How much of a rule's list of selectors is matched. With one that's kept for scripts, the rule may
// win where the checker can't see. With one that may be invalid, a browser may drop the whole rule.
pub table Support | may_defeat: Bool | may_be_dead: Bool {
  full            | true             | true
  partial         | true             | false
  maybe_invalid   | false            | false
}

pub fn Rule.applies_at(self, width: Int) -> Bool {
  @conditions.all(condition => condition.holds_at(width))
}

pub fn Rule.first_supported(self) -> read Written {
  @selectors.first_where(each => not each.selector.is_conditional())
    else panic("only a rule that has matched is asked")
}

// How it's listed if it selects something. That's none unless it's conditional.
pub fn Written.as_unchecked(self) -> Unchecked? {
  reason = not_supported(try @selector.first_left_out)
  Unchecked { position: @position, text: @text, reason }
}

fn not_supported(part: Str) -> Text { "{part} isn't supported" }

pub fn read(css: Str, kept: [keeping.Name] = []) -> Sheet {
  var sheet = Sheet { kept: kept + [keeping.open_attribute] }
  sheet.outline = sheet.add_rules(tokens.read(css), [])
  sheet
}

fn Sheet.skip(edit self, source: [Token], reason: Str) {
  @unchecked.push(Unchecked.new(source, reason))
}

fn Sheet.add_rules(edit self, source: [Token], conditions: [Condition]) -> List<Statement> {
  var statements = List<Statement>(), rest = tokens.trim(source)
  while not rest.is_empty() {
    // A browser skips these between rules, but not inside an @media.
    if rest[0].kind is :html_comment_mark and conditions.is_empty() {
      rest = tokens.trim(rest[1..])
      continue
    }

    if conditions.is_empty() and begins_import_or_namespace(rest[0]) {
      @rules_before_import = @rules.size
    }

    is_at_rule = rest[0].kind is :at_keyword(_)
    end = rest.find_where(token => {
      token.kind is :block('{', _) or (is_at_rule and token.is_mark(';'))
    }) else {
      @skip(rest, "it has no block")
      return statements + [:other]
    }

    prelude = rest[..end]
    if is_default_namespace(prelude) {
      @skip(prelude, "it changes what selectors mean, so nothing after it is checked")
      return statements + [:other]
    }

    span = tokens.span_of(rest[..end + 1])
    if is_at_rule {
      statements.push(@add_at_rule(prelude, rest[end], span, conditions))
    } else if prelude.is_empty() {
      @skip(rest[..1], "it has no selector")
      statements.push(:other)
    } else if rest[end].kind is :block(_, inside) {
      statements.push(:rule(@rules.size))
      @add_style_rule(prelude, inside, span, conditions)
    }

    rest = tokens.trim(rest[end + 1..])
  }

  statements
}

fn begins_import_or_namespace(token: Token) -> Bool {
  token.kind is :at_keyword(name) and name.lower_ascii() is "import" | "namespace"
}

fn is_default_namespace(prelude: [Token]) -> Bool {
  tokens.without_spaces(prelude) is [keyword, _]
    and keyword.kind is :at_keyword(name)
    and name.equals_no_case_ascii("namespace")
}

// `ending` is the rule's block, or its semicolon.
fn Sheet.add_at_rule(
  edit self,
  prelude: [Token],
  ending: Token,
  span: Span,
  conditions: [Condition],
) -> Statement {
  name = prelude[0].source.lower_ascii()
  match ending.kind {
    :block(_, inside) if name == "@media" => {
      if media.read(prelude[1..]) is some(condition) {
        return :media(span, @add_rules(inside, conditions + [condition]))
      }

      @skip(prelude, "its condition isn't supported, so its rules aren't checked")
    }
    :block(_, _) => @skip(prelude, "{name} isn't supported, so its contents aren't checked")
    else => if name != "@charset" { @skip(prelude, not_supported(name)) }
  }

  :other
}

fn Sheet.add_style_rule(
  edit self,
  prelude: [Token],
  body: [Token],
  span: Span,
  conditions: [Condition],
) {
  sources = tokens.split_at_commas(prelude)
  var rule = Rule {
    span,
    selector_list: tokens.text_of(tokens.trim(prelude)),
    listed: spans_of_selectors(prelude, sources),
    selectors: [],
    support: :full,
    conditions,
    declarations: [],
  }

  for number, source in sources {
    if begins_custom_property(source) {
      rule.like_properties.push(number)
      if number == 0 {
        @skip(source, "a browser drops its rule")
        rule.support = :maybe_invalid
        continue
      }
    }

    selector = selectors.read(source) catch unsupported {
      @skip(if source.is_empty() { prelude } else { source }, not_supported(unsupported.part))
      rule.support = :maybe_invalid
      continue
    }

    if keeping.is_kept(selector, @kept) {
      @skip(
        source,
        selector.first_left_out.map(part => not_supported(part)) else "kept for scripts",
      )
      if rule.support is :full { rule.support = :partial }
      continue
    }

    rule.selectors.push(Written {
      position: source[0].position,
      number,
      text: tokens.text_of(source),
      selector,
    })
  }

  block = declarations.read_block(body)
  rule.has_nested_rule = block.has_nested_rule or block.has_dashed_rule
  rule.has_more = block.has_stray_semicolon or not block.unchecked.is_empty()
  @unchecked.append(block.unchecked)
  for declaration in block.declarations {
    rule.declarations.push(@declarations.size)
    @declarations.push(Placed { rule: @rules.size, declaration })
  }

  @rules.push(rule)
}

fn begins_custom_property(source: [Token]) -> Bool {
  source.first()?.kind is some(:word(name))
    and name.starts_with("--")
    and tokens.trim(source[1..]).first()?.kind is some(:mark(':'))
}

// An empty selector spoils its rule, so it has to keep its place. That's just after its comma.
// A stray backslash takes in the line break after it, or it would escape whatever came there next.
fn spans_of_selectors(prelude: [Token], sources: [[Token]]) -> List<Span> {
  commas = prelude.filter(token => token.is_mark(','))
  List.filled_by(sources.size, number => {
    last = sources[number].last() else {
      start = if number == 0 { prelude[0].span.start } else { commas[number - 1].span.end }
      return Span { start, end: start }
    }

    span = tokens.span_of(sources[number])
    if last.is_mark('\\') { Span { ..span, end: span.end + 1 } } else { span }
  })
}
