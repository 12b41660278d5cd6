fn parse(css: Str) -> Selector { read(tokens.read(css)) }

fn only_test(css: Str) -> Test { parse(css).steps[0].tests[0] }

test "a selector is read as compounds that are joined by combinators" {
  expect parse(" UL#a>.b.C  * + :First-Child~[x] ").steps == [
    Step { combinator: :descendant, tests: [:tag("ul"), :id("a")] },
    Step { combinator: :child, tests: [:class("b"), :class("C")] },
    Step { combinator: :descendant, tests: [] },
    Step { combinator: :next_sibling, tests: [:position(:first_child)] },
    Step { combinator: :later_sibling, tests: [:has_attribute("x")] },
  ]
}

test "attribute values keep their case, unless HTML or a flag says otherwise" {
  link = AttributeTest { name: "href", operator: :ends_with, value: ".PDF", ignores_case: false }
  expect only_test(`[ HREF $= ".PDF" ]`) == :attribute(link)
  expect only_test(`[href$=".PDF" i]`) == :attribute(AttributeTest { ..link, ignores_case: true })
  expect only_test("[type=Text]") is :attribute(AttributeTest { ignores_case: true, .. })
}

test "specificity counts ids, then classes and their like, then types" {
  expect parse("*").specificity() == Specificity {}
  expect parse("ul li.a.a > *").specificity() == Specificity { classes: 2, types: 2 }
  expect parse("#a[id=a][b]:root").specificity() == Specificity { ids: 1, classes: 3 }
}

test "common pseudo-classes and pseudo-elements are left out, and the first is named" {
  (css, rest, part) = each(
    ("a:hover b:focus", "a b", ":hover"),
    ("a::before", "a", "::before"),
    (":after", "*", ":after"),
    ("nav > :hover", "nav > *", ":hover"),
    (":HOVER.a:first-child + ::marker", ".a:first-child + *", ":HOVER"),
  )
  expect parse(css) == Selector { steps: parse(rest).steps, first_left_out: part }
  expect not parse(rest).is_conditional()
}

test "each common pseudo-class and pseudo-element makes a selector conditional" {
  parts = """
    :hover :active :focus :focus-within :focus-visible :link :visited :any-link :target :empty
    :checked :disabled :enabled :required :valid :invalid :first-of-type :last-of-type :only-of-type
    ::before ::after ::first-line ::first-letter :before :after :first-line :first-letter
    ::placeholder ::selection ::marker
    """
  for part in parts.words() {
    expect parse("a{part}") == Selector { steps: parse("a").steps, first_left_out: part }
  }
}

test "a selector that's malformed or has an unknown part is unsupported" {
  css = each(
    "",
    "> a",
    "a >",
    "a > > b",
    "a:",
    ". a",
    "#1",
    ".1",
    "a*",
    "[x]a",
    "a/**/b",
    "svg|a",
    "& a",
    "[]",
    "[a=]",
    "[a=1]",
    "[a~ =b]",
    "[a=b c]",
    "[a=b s]",
    "[a|b]",
    "a:not(b)",
    "a:hovr",
    "a::hover",
    "a::root",
    "a::before b",
    "a:hover >",
    "a:hover:not(b)",
    "a::before:hover",
    "a::before::marker",
    "a:marker",
    "::-moz-selection",
    "; a",
  )
  expect parse(css) fails Unsupported { .. }
}
