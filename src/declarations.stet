// Reads the declarations in a rule's block or a style attribute.
import scan { Position }
import ./tokens { Span, Token }
import ./unchecked { Unchecked }
import ./values

// The span includes any `;` that ends it.
pub data Declaration {
  position: Position,
  span: Span,
  property: Text,
  value: Text,
  is_important: Bool,
}

pub data Block {
  declarations: List<Declaration> = [],
  unchecked: List<Unchecked> = [],
  has_nested_rule: Bool = false,
  // Whether reading went on straight after a nested rule's braces. It does for any but one such as
  // `--a, & b {}`, which is set aside up to the next `;`, as a broken custom property.
  resumes_after_braces: Bool = false,
  has_stray_semicolon: Bool = false,
}

// White space and comments don't count.
pub fn Block.has_only_checked_declarations(self) -> Bool {
  @unchecked.is_empty() and not @has_stray_semicolon
}

// Whether it competes for a property. Any other shorthand only competes with itself.
pub spec fn Declaration.sets(self, property: Str) -> Bool {
  match @property {
    "margin" => property is "margin-top" | "margin-right" | "margin-bottom" | "margin-left"
    "padding" => property is "padding-top" | "padding-right" | "padding-bottom" | "padding-left"
    else => property == @property
  }
}

// The properties that it competes for.
pub fn Declaration.parts(self) -> List<Text> {
  claim every property: Text { result.has(property) == @sets(property) }

  match @property {
    "margin" | "padding" => ["top", "right", "bottom", "left"].map(side => "{@property}-{side}")
    else => [@property]
  }
}

pub fn read_block(source: [Token]) -> Block {
  var block = Block {}, rest = source
  while rest.find_where(token => token.kind is not :space) is some(start) {
    rest = rest[start..]
    if rest[0].is_mark(';') {
      block.has_stray_semicolon = true
      rest = rest[1..]
      continue
    }

    // Braces end a nested rule, but a custom property's value may have some.
    is_custom = rest[0].kind is :word(name) and name.starts_with("--")
    end = rest.find_where(token => {
      token.is_mark(';') or (not is_custom and token.kind is :block('{', _))
    }) else rest.size

    if rest.get(end)?.kind is some(:block(_, _)) {
      block.unchecked.push(Unchecked.new(rest[..max(end, 1)], "nested rules aren't supported"))
      block.has_nested_rule = true
      block.resumes_after_braces = true
      rest = rest[end + 1..]
    } else {
      whole = rest.first_items(end + 1)
      block.add(rest[..end], tokens.span_of(tokens.trim(whole)))
      rest = rest[whole.size..]
    }
  }

  block
}

fn Block.add(edit self, source: [Token], span: Span) {
  after_name = tokens.trim(source[1..])
  :word(name) = source[0].kind else return @skip(source, "it isn't a standard declaration")
  if after_name.first()?.kind is not some(:mark(':')) {
    if after_name.any(token => token.kind is :block('{', _)) { @has_nested_rule = true }
    return @skip(source, "it isn't a standard declaration")
  }

  property = if name.starts_with("--") { copy name } else { name.lower_ascii() }
  (value, is_important) = cut_important(tokens.trim(after_name[1..]))
  if values.doubt(property, value) is some(reason) { return @skip(source, reason) }

  @declarations.push(Declaration {
    position: source[0].position,
    span,
    property,
    value: tokens.text_of(value),
    is_important,
  })
}

fn Block.skip(edit self, source: [Token], reason: Str) {
  @unchecked.push(Unchecked.new(source, reason))
}

fn cut_important(value: [Token]) -> ([Token], Bool) {
  bang = value.find_last_where(token => token.is_mark('!')) else return (value, false)
  is_important = tokens.trim(value[bang + 1..]) is [word] and word.is_word("important")
  if is_important { (tokens.trim(value[..bang]), true) } else { (value, false) }
}
