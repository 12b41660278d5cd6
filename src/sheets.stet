// Reads a style sheet into rules, and sets aside whatever is outside the supported subset.
import scan { Position }
import ./declarations { Declaration }
import ./keeping
import ./media { Condition }
import ./selectors { Selector }
import ./tokens { Span, Token }
import ./unchecked { Unchecked }

// A sheet's file, with any byte order mark set apart. Every span and position counts from the start
// of `css`.
pub data Source { byte_order_mark: Text, css: Text }

pub fn Source.new(take contents: Text) -> Source {
  if contents.strip_prefix(tokens.byte_order_mark) is some(css) {
    return Source { byte_order_mark: tokens.byte_order_mark, css }
  }

  Source { byte_order_mark: "", css: contents }
}

pub fn Source.file_size(self) -> Int { @byte_order_mark.size + @css.size }

pub data Sheet {
  source: Source,
  kept: List<keeping.Name> = [],  // a selector that tests one of these counts as unsupported
  rules: List<Rule> = [],
  declarations: List<Placed> = [],  // in the order they were written
  unchecked: List<Unchecked> = [],  // all but the selectors, which their rules have
  outline: List<Statement> = [],
  // How many rules come before the last top-level @import or @namespace. A browser ignores either
  // one after a rule, so deleting these could switch it on.
  rules_before_import: Size = 0,
}

// What stands at the top of the sheet, or in an @media. A rule is given by its position.
pub type Statement = rule(Size) | media(Span, List<Statement>) | other

pub data Placed { rule: Size, declaration: Declaration }

pub data Rule {
  span: Span,
  selector_list: Text,
  selectors: List<Written>,  // all of them, supported or not
  support: Support,
  conditions: List<Condition>,  // from each @media that it's in
  declarations: List<Size>,     // positions in the sheet's list
  has_nested_rule: Bool,        // which may select something though this one doesn't
  has_only_checked_declarations: Bool,
}

// One of a rule's selectors. An empty one has the position and text of the whole list.
pub data Written {
  position: Position,
  span: Span,
  text: Text,
  reading: Reading,
  is_unsafe_first: Bool,  // a browser might read the rule as something else if it began with this
}

// Only a matchable selector is tried on the pages. The others are unchecked whatever those hold.
pub type Reading =
  | matchable(Selector)  // it's supported, or conditional
  | kept_for_scripts(first_left_out: Text?)
  | unsupported(part: Text)
  | drops_rule  // it comes first, and begins like a custom property

// How much of a rule's list of selectors is matched. With one that's kept for scripts, the rule may
// win where the checker can't see. With one that may be invalid, a browser may drop the whole rule.
pub table Support | may_defeat: Bool {
  full            | true
  partial         | true
  maybe_invalid   | false
}

pub fn Rule.applies_at(self, width: Int) -> Bool {
  @conditions.all(condition => condition.holds_at(width))
}

pub fn Rule.first_supported(self) -> read Written {
  @selectors.first_where(each => each.is_supported())
    else panic("only a rule that has matched is asked")
}

pub fn Written.is_supported(self) -> Bool {
  @reading is :matchable(selector) and not selector.is_conditional()
}

pub fn Written.is_conditional(self) -> Bool {
  @reading is :matchable(selector) and selector.is_conditional()
}

// That's none for a supported selector, which is never listed as unchecked.
pub fn Written.as_unchecked(self) -> Unchecked? {
  Unchecked { position: @position, text: @text, reason: try @reading.why_unchecked() }
}

fn Reading.why_unchecked(self) -> Text? {
  match self {
    :matchable(selector) => not_supported(try selector.first_left_out)
    :kept_for_scripts(none) => "kept for scripts"
    :kept_for_scripts(some(part)) | :unsupported(part) => not_supported(part)
    :drops_rule => "a browser drops its rule"
  }
}

fn not_supported(part: Str) -> Text { "{part} isn't supported" }

pub fn read(take source: Source, kept: [keeping.Name] = []) -> Sheet {
  all_tokens = tokens.read(source.css)
  var sheet = Sheet { source, kept: kept + [keeping.open_attribute] }
  sheet.outline = sheet.add_rules(all_tokens, [])
  sheet
}

fn Sheet.skip(edit self, source: [Token], reason: Str) {
  @unchecked.push(Unchecked.new(source, reason))
}

fn Sheet.add_rules(edit self, source: [Token], conditions: [Condition]) -> List<Statement> {
  var statements = List<Statement>(), rest = tokens.trim(source)
  while not rest.is_empty() {
    // A browser skips these between rules, but not inside an @media.
    if rest[0].kind is :html_comment_mark and conditions.is_empty() {
      rest = tokens.trim(rest[1..])
      continue
    }

    if conditions.is_empty() and begins_import_or_namespace(rest[0]) {
      @rules_before_import = @rules.size
    }

    is_at_rule = rest[0].kind is :at_keyword(_)
    end = rest.find_where(token => {
      token.kind is :block('{', _) or (is_at_rule and token.is_mark(';'))
    }) else {
      @skip(rest, "it has no block")
      return statements + [:other]
    }

    prelude = rest[..end]
    if is_default_namespace(prelude) {
      @skip(prelude, "it changes what selectors mean, so nothing after it is checked")
      return statements + [:other]
    }

    span = tokens.span_of(rest[..end + 1])
    if is_at_rule {
      statements.push(@add_at_rule(prelude, rest[end], span, conditions))
    } else if prelude.is_empty() {
      @skip(rest[..1], "it has no selector")
      statements.push(:other)
    } else if rest[end].kind is :block(_, inside) {
      statements.push(:rule(@rules.size))
      @add_style_rule(prelude, inside, span, conditions)
    }

    rest = tokens.trim(rest[end + 1..])
  }

  statements
}

fn begins_import_or_namespace(token: Token) -> Bool {
  token.kind is :at_keyword(name) and name.lower_ascii() is "import" | "namespace"
}

fn is_default_namespace(prelude: [Token]) -> Bool {
  tokens.without_spaces(prelude) is [keyword, _]
    and keyword.kind is :at_keyword(name)
    and name.equals_no_case_ascii("namespace")
}

// `ending` is the rule's block, or its semicolon.
fn Sheet.add_at_rule(
  edit self,
  prelude: [Token],
  ending: Token,
  span: Span,
  conditions: [Condition],
) -> Statement {
  name = prelude[0].source.lower_ascii()
  match ending.kind {
    :block(_, inside) if name == "@media" => {
      if media.read(prelude[1..]) is some(condition) {
        return :media(span, @add_rules(inside, conditions + [condition]))
      }

      @skip(prelude, "its condition isn't supported, so its rules aren't checked")
    }
    :block(_, _) => @skip(prelude, "{name} isn't supported, so its contents aren't checked")
    else => if name != "@charset" { @skip(prelude, not_supported(name)) }
  }

  :other
}

fn Sheet.add_style_rule(
  edit self,
  prelude: [Token],
  body: [Token],
  span: Span,
  conditions: [Condition],
) {
  written = read_selectors(prelude, @kept)
  block = declarations.read_block(body)
  @unchecked.append(block.unchecked)

  var positions = List<Size>()
  for declaration in block.declarations {
    positions.push(@declarations.size)
    @declarations.push(Placed { rule: @rules.size, declaration })
  }

  @rules.push(Rule {
    span,
    selector_list: tokens.text_of(tokens.trim(prelude)),
    support: support_for(written),
    selectors: written,
    conditions,
    declarations: positions,
    has_nested_rule: block.has_nested_rule,
    has_only_checked_declarations: block.has_only_checked_declarations(),
  })
}

fn read_selectors(prelude: [Token], kept: [keeping.Name]) -> List<Written> {
  sources = tokens.split_at_commas(prelude)
  spans = spans_of_selectors(prelude, sources)
  List.filled_by(sources.size, at => {
    source = sources[at]
    shown = if source.is_empty() { tokens.trim(prelude) } else { source }
    Written {
      position: shown[0].position,
      span: spans[at],
      text: tokens.text_of(shown),
      reading: read_selector(source, is_first: at == 0, kept: kept),
      is_unsafe_first: is_unsafe_first(source),
    }
  })
}

fn read_selector(source: [Token], is_first: Bool, kept: [keeping.Name]) -> Reading {
  if is_first and begins_custom_property(source) { return :drops_rule }

  selector = selectors.read(source) catch e { return :unsupported(e.part) }
  if keeping.is_kept(selector, kept) { return :kept_for_scripts(take selector.first_left_out) }

  :matchable(selector)
}

fn support_for(written: [Written]) -> Support {
  if written.any(each => each.reading is :unsupported(_) | :drops_rule) { return :maybe_invalid }
  if written.any(each => each.reading is :kept_for_scripts(_)) { :partial } else { :full }
}

// A browser drops a rule that begins as `--a:hover` does, as a stray custom property.
fn begins_custom_property(source: [Token]) -> Bool {
  source.first()?.kind is some(:word(name))
    and name.starts_with("--")
    and tokens.trim(source[1..]).first()?.kind is some(:mark(':'))
}

// A browser drops `.gone, @font-face {}`, but would obey it without the `.gone`. At the start of a
// rule it also skips <!-- and -->, and looks for a custom property.
//
// Neither test of dashes covers the other. The first goes by the spelling, so it finds -->, and
// also `--a.b`, which is more cautious than it has to be. The second reads escapes, as in
// `\-\-a:hover`.
fn is_unsafe_first(source: [Token]) -> Bool {
  first = source.first() else return false
  ["@", "<!--", "--"].any(start => first.source.starts_with(start))
    or begins_custom_property(source)
}

// An empty selector spoils its rule, so it has to keep its place. That's just after its comma.
// A stray backslash takes in the line break after it, or it would escape whatever came there next.
fn spans_of_selectors(prelude: [Token], sources: [[Token]]) -> List<Span> {
  comma_ends = prelude.filter_map(token => if token.is_mark(',') { token.span.end } else { none })
  List.filled_by(sources.size, at => {
    last = sources[at].last() else {
      start = if at == 0 { prelude[0].span.start } else { comma_ends[at - 1] }
      return Span { start, end: start }
    }

    span = tokens.span_of(sources[at])
    if last.is_mark('\\') { Span { ..span, end: span.end + 1 } } else { span }
  })
}
