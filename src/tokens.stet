// Splits CSS into tokens, as the CSS Syntax standard does. Comments are dropped, escapes are
// decoded, and what's between brackets becomes one token.
import scan { Position, Scanner }

pub type Kind =
  | space
  | word(Text)
  | at_keyword(Text)
  | id(Text)    // # and an identifier
  | hash(Text)  // # and any other name, as in #123
  | string(Text)
  | number(digits: Text, unit: Text)
  | url      // only without quotes, since url("…") is a function
  | bad_url  // one that needed quotes
  | mark(u8)
  | html_comment_mark                  // <!-- or -->
  | function(name: Text, List<Token>)  // the name is in lower case
  | block(opener: u8, List<Token>)

// The bytes of the CSS from `start` up to `end`.
pub data Span { start: Size, end: Size }

// For a function or a block, `source` only goes as far as the opening bracket. `span` is all of it.
pub data Token { kind: Kind, position: Position, source: Text, span: Span }

// The last position that was worked out. Counting on from it keeps a minified sheet, which is one
// long line, quick to read.
type Bookmark { offset: Size = 0, position: Position = Position { line: 1, column: 1 } }

pub const byte_order_mark = "\u{feff}"
pub const spaces = ascii_set(" \t\n\r\u{c}")
const digits = ascii_set("0123456789")

pub fn read(css: Str) -> List<Token> {
  var input = scan.new(css), bookmark = Bookmark {}
  tokens = read_until_closer(edit input, edit bookmark) catch TooDeep {} {
    fail input.error("brackets are nested too deeply")
  }

  if input.peek() is some(closer) { fail input.error("this {closer} closes nothing") }
  tokens
}

fn Bookmark.move_to(edit self, input: Scanner) {
  passed = input.text_since(@offset)
  moved = scan.position(passed, passed.size)
  @offset = input.offset()
  @position.line += moved.line - 1
  @position.column = if moved.line == 1 {
    @position.column + moved.column - 1
  } else {
    moved.column
  }
}

fn read_until_closer(edit input: Scanner, edit bookmark: Bookmark) -> List<Token> {
  max_depth 500  // This only protects the stack.

  var tokens = List<Token>()
  while input.peek_byte() is some(first) and first is not ')' | ']' | '}' {
    bookmark.move_to(input)
    Bookmark { offset, position } = bookmark
    if input.eat("/*") {
      _ = input.eat_until_text("*/")
      if not input.eat("*/") { fail input.error_at(offset, "this comment is never closed") }
      continue
    }

    var kind = read_kind(edit input, first)
    source = copy input.text_since(offset)
    if closer_of(kind) is some(closer) {
      if edit kind is :function(_, inside) | :block(_, inside) {
        inside = read_until_closer(edit input, edit bookmark)
      }

      if not input.eat(closer) { fail input.error_at(offset, "this {source} is never closed") }
    }

    tokens.push(Token { kind, position, source, span: Span { start: offset, end: input.offset() } })
  }

  tokens
}

fn closer_of(kind: Kind) -> Literal? {
  match kind {
    :block('{', _) => "}"
    :block('[', _) => "]"
    :block(_, _) | :function(_, _) => ")"
    else => none
  }
}

// Reads one token, but leaves the contents of a function or a block for the caller.
fn read_kind(edit input: Scanner, first: u8) -> Kind {
  if not input.eat_while(spaces).is_empty() { return :space }
  if input.eat("<!--") or input.eat("-->") { return :html_comment_mark }
  if starts_number(input.rest) { return read_number(edit input) }
  if starts_identifier(input.rest) { return read_word(edit input) }

  _ = input.next()
  match first {
    '"' | '\'' => :string(read_string(edit input, Char(first)))
    '{' | '[' | '(' => :block(first, [])
    '@' if starts_identifier(input.rest) => :at_keyword(read_name(edit input))
    '#' if starts_identifier(input.rest) => :id(read_name(edit input))
    '#' => :hash(read_name(edit input))
    else => :mark(first)
  }
}

fn starts_number(css: [u8]) -> Bool {
  unsigned = css.strip_prefix("+") else css.strip_prefix("-") else css
  (unsigned.strip_prefix(".") else unsigned).first() is some('0'..='9')
}

fn read_number(edit input: Scanner) -> Kind {
  start = input.offset()
  _ = input.eat("+") or input.eat("-")
  input.skip_while(digits)
  if input.rest.bytes is ['.', '0'..='9', ..] {
    _ = input.next()
    input.skip_while(digits)
  }

  if input.rest.bytes is ['e' | 'E', '0'..='9', ..] | ['e' | 'E', '+' | '-', '0'..='9', ..] {
    for _ in 0..2 { _ = input.next() }
    input.skip_while(digits)
  }

  number = copy input.text_since(start)
  if starts_identifier(input.rest) { return :number(number, read_name(edit input).lower_ascii()) }
  :number(number, if input.eat("%") { "%" } else { "" })
}

fn starts_escape(css: [u8]) -> Bool {
  css is ['\\', second, ..] and second is not '\n' | '\r' | 0x0c
}

fn starts_identifier(css: [u8]) -> Bool {
  if css.starts_with("--") { return true }
  name = css.strip_prefix("-") else css
  name.first() is some('a'..='z' | 'A'..='Z' | '_' | 0x80..=0xff) or starts_escape(name)
}

fn read_name(edit input: Scanner) -> Text {
  var name = ""
  loop {
    name.add(input.eat_chars_while(c => {
      c is 'a'..='z' | 'A'..='Z' | '0'..='9' | '_' | '-' or Int(c) >= 0x80
    }))

    if not starts_escape(input.rest) { return name }
    _ = input.next()
    name.push_char(read_escape(edit input))
  }
}

// Reads what follows a backslash.
pub fn read_escape(edit input: Scanner) -> Char {
  var code: u32 = 0, digit_count = 0
  while digit_count < 6 and input.peek_byte()?.to_digit(16) is some(digit) {
    code = code * 16 + u32(digit)
    digit_count += 1
    _ = input.next()
  }

  if digit_count == 0 { return input.next() else '\u{fffd}' }
  _ = eat_line_break(edit input) or input.eat(" ") or input.eat("\t")
  if code == 0 { '\u{fffd}' } else { Char.of(code) else '\u{fffd}' }
}

fn eat_line_break(edit input: Scanner) -> Bool {
  input.eat("\r\n") or input.eat("\n") or input.eat("\r") or input.eat("\u{c}")
}

fn read_string(edit input: Scanner, quote: Char) -> Text {
  start = input.offset() - 1
  var text = ""
  loop {
    match input.next() {
      none | some('\n' | '\r' | '\u{c}') =>
        fail input.error_at(start, "this string is never closed")
      some('\\') => if not eat_line_break(edit input) { text.push_char(read_escape(edit input)) }
      some(c) if c == quote => return text
      some(c) => text.push_char(c)
    }
  }
}

fn read_word(edit input: Scanner) -> Kind {
  start = input.offset()
  name = read_name(edit input)
  if not input.eat("(") { return :word(name) }

  is_quoted = input.rest.trim_start().get(0) is some('"' | '\'')
  if is_quoted or not name.equals_no_case_ascii("url") { return :function(name.lower_ascii(), []) }

  read_url(edit input, start)
}

// An address without quotes may hold ; or /*, but no space, quote or bracket unless it's escaped.
fn read_url(edit input: Scanner, start: Size) -> Kind {
  var kind = Kind.url
  input.skip_while(spaces)
  loop {
    has_space = not input.eat_while(spaces).is_empty()
    is_escape = starts_escape(input.rest)
    next = input.next() else fail input.error_at(start, "this url( is never closed")
    if next == ')' { return kind }
    if is_escape { _ = read_escape(edit input) }

    needs_escape = next is '"' | '\'' | '(' | '\\' | '\u{1}'..='\u{1f}' | '\u{7f}'
    if has_space or (needs_escape and not is_escape) { kind = :bad_url }
  }
}

pub fn Token.is_mark(self, mark: u8) -> Bool { @kind is :mark(found) and found == mark }

pub fn Token.is_word(self, word: Str) -> Bool {
  @kind is :word(found) and found.equals_no_case_ascii(word)
}

pub fn trim(tokens: [Token]) -> [Token] {
  start = tokens.find_where(token => token.kind is not :space) else return tokens[..0]
  last = tokens.find_last_where(token => token.kind is not :space) else panic("one was found")
  tokens[start..last + 1]
}

// There has to be a token.
pub fn span_of(tokens: [Token]) -> Span {
  Span { start: tokens[0].span.start, end: tokens[tokens.size - 1].span.end }
}

// Returns the trimmed parts between commas. There's always at least one.
pub fn split_at_commas(tokens: [Token]) -> List<[Token]> {
  var parts = List<[Token]>(), start = 0
  for at, token in tokens {
    if token.is_mark(',') {
      parts.push(trim(tokens[start..at]))
      start = at + 1
    }
  }

  parts.push(trim(tokens[start..]))
  parts
}

pub fn without_spaces(tokens: [Token]) -> List<Token> {
  tokens.filter(token => token.kind is not :space)
}

// Returns the tokens as they were written, but with one space for each run of them.
pub fn text_of(tokens: [Token]) -> Text {
  var text = ""
  for at, token in tokens {
    if token.kind is not :space {
      text.add(token.source)
    } else if at == 0 or tokens[at - 1].kind is not :space {
      text.add(" ")
    }

    if token.kind is :function(_, inside) | :block(_, inside) { text.add(text_of(inside)) }
    if closer_of(token.kind) is some(closer) { text.add(closer) }
  }

  text
}
