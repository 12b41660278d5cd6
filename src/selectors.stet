// Reads the supported subset of selectors, and says why any other selector is outside it.
import ./cascade { Specificity }
import ./tokens { Token }

// The steps run from left to right. The first one's combinator is :descendant, of the document.
//
// A conditional selector has parts that a saved page can't decide, such as :hover and ::before. Its
// steps leave those out, so they select all that it ever could, and maybe more.
pub data Selector { steps: List<Step>, first_left_out: Text? }
pub data Step { combinator: Combinator, tests: List<Test> }
pub type Combinator = descendant | child | next_sibling | later_sibling

pub type Test =
  | tag(Text)  // in lower case
  | id(Text)
  | class(Text)
  | has_attribute(Text)
  | attribute(AttributeTest)
  | position(Position)

pub data AttributeTest { name: Text, operator: Operator, value: Text, ignores_case: Bool }

pub table Operator | symbol: Str {
  equals           | "="
  has_word         | "~="
  has_prefix       | "|="
  starts_with      | "^="
  ends_with        | "$="
  contains         | "*="
}

pub table Position | pseudo_class: Str {
  root             | "root"
  first_child      | "first-child"
  last_child       | "last-child"
  only_child       | "only-child"
}

// A browser may not know this part either, and it drops a whole rule for one such selector.
pub data Unsupported { part: Text }

table is_common_pseudo_class(name: Str) -> Bool {
  "hover" or "active" or "focus" or "focus-within" or "focus-visible" => true
  "link" or "visited" or "any-link" or "target" or "empty" => true
  "checked" or "disabled" or "enabled" or "required" or "valid" or "invalid" => true
  "first-of-type" or "last-of-type" or "only-of-type" => true
  else => false
}

table is_common_pseudo_element(colons: Int, name: Str) -> Bool {
  1 or 2 | "before" or "after" or "first-line" or "first-letter" => true
  2      | "placeholder" or "selection" or "marker" => true
  _      | _                                        => false
}

// HTML compares the values of these attributes without regard to case.
const caseless_attributes = """
  accept accept-charset align alink axis bgcolor charset checked clear codetype color compact
  declare defer dir direction disabled enctype face frame hreflang http-equiv lang language link
  media method multiple nohref noresize noshade nowrap readonly rel rev rules scope scrolling
  selected shape target text type valign valuetype vlink
  """

type Reader { rest: [Token], first_left_out: Text? = none }

pub fn read(source: [Token]) -> Selector {
  var reader = Reader { rest: tokens.trim(source) }
  var steps: List<Step> = [Step { combinator: :descendant, tests: reader.read_compound() }]
  while not reader.rest.is_empty() {
    combinator = reader.read_combinator()
    steps.push(Step { combinator, tests: reader.read_compound() })
  }

  Selector { steps, first_left_out: take reader.first_left_out }
}

pub fn Selector.is_conditional(self) -> Bool { @first_left_out is not none }

fn unrecognized(part: [Token]) -> Unsupported {
  text = if part.is_empty() { "an incomplete selector" } else { tokens.text_of(part) }
  Unsupported { part: text }
}

fn Reader.eat_mark(edit self, mark: u8) -> Bool {
  is_next = @rest.first() is some(token) and token.is_mark(mark)
  if is_next { @rest = @rest[1..] }
  is_next
}

fn Reader.read_combinator(edit self) -> Combinator {
  @rest = tokens.trim(@rest)
  combinator: Combinator = if @eat_mark('>') {
    :child
  } else if @eat_mark('+') {
    :next_sibling
  } else if @eat_mark('~') {
    :later_sibling
  } else {
    :descendant
  }

  @rest = tokens.trim(@rest)
  combinator
}

fn Reader.read_compound(edit self) -> List<Test> {
  size = @rest.find_where(token => token.kind is :space | :mark('>' | '+' | '~')) else @rest.size
  if size == 0 { fail unrecognized(@rest.first_items(1)) }

  end = @rest.size - size
  var tests = List<Test>()
  if @rest[0].kind is :word(name) {
    tests.push(:tag(name.lower_ascii()))
    @rest = @rest[1..]
  } else {
    _ = @eat_mark('*')
  }

  while @rest.size > end {
    if @read_test() is some(test) { tests.push(test) }
  }

  tests
}

// Returns none for a pseudo-class or pseudo-element that's valid, but left out.
fn Reader.read_test(edit self) -> Test? {
  start = @rest
  @rest = @rest[1..]
  match start[0].kind {
    :id(name) => :id(name)
    :block('[', inside) => read_attribute(inside) else fail unrecognized(start[..1])
    :mark('.') if @rest.first()?.kind is some(:word(name)) => {
      @rest = @rest[1..]
      :class(name)
    }
    :mark(':') => @read_pseudo(start)
    else => fail unrecognized(start[..1])
  }
}

fn Reader.read_pseudo(edit self, start: [Token]) -> Test? {
  colons = if @eat_mark(':') { 2 } else { 1 }
  whole = start.first_items(colons + 1)
  some(:word(written)) = @rest.first()?.kind else fail unrecognized(whole)
  name = written.lower_ascii()
  @rest = @rest[1..]
  if colons == 1 and Position.all.first_where(each => each.pseudo_class == name) is some(position) {
    return :position(position)
  }

  is_valid = (colons == 1 and is_common_pseudo_class(name))
    or (@rest.is_empty() and is_common_pseudo_element(colons, name))
  if not is_valid { fail unrecognized(whole) }
  if @first_left_out is none { @first_left_out = tokens.text_of(whole) }
  none
}

fn read_attribute(inside: [Token]) -> Test? {
  trimmed = tokens.trim(inside)
  :word(written) = (try trimmed.first()).kind else return none
  name = written.lower_ascii()
  rest = tokens.trim(trimmed[1..])
  if rest.is_empty() { return :has_attribute(name) }

  value_at = (try rest.find_where(token => token.is_mark('='))) + 1
  symbol = tokens.text_of(rest[..value_at])
  operator = try Operator.all.first_where(each => each.symbol == symbol)
  words = tokens.without_spaces(rest[value_at..])
  :word(value) | :string(value) = (try words.first()).kind else return none
  has_flag = words is [_, flag] and flag.is_word("i")
  if words.size > 1 and not has_flag { return none }

  ignores_case = has_flag or caseless_attributes.words().has(name)
  :attribute(AttributeTest { name, operator, value, ignores_case })
}

pub fn Selector.specificity(self) -> Specificity {
  claim result.ids == @steps.sum(step => step.tests.count(test => test is :id(_)))
  claim result.types == @steps.sum(step => step.tests.count(test => test is :tag(_)))
  claim result.classes == @steps.sum(step => step.tests.count(test => test is not :id(_) | :tag(_)))

  var total = Specificity {}
  for step in @steps {
    for test in step.tests {
      match test {
        :id(_) => total.ids += 1
        :class(_) | :has_attribute(_) | :attribute(_) | :position(_) => total.classes += 1
        :tag(_) => total.types += 1
      }
    }
  }

  total
}
