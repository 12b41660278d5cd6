import ./auditing { always_unchecked }

fn parse(css: Str, kept: [keeping.Name] = []) -> Sheet { read(Source(css), kept) }

fn skipped(css: Str) -> List<Text> {
  always_unchecked(parse(css)).map(each => "{each.text}: {each.reason}")
}

fn matchable(rule: Rule) -> List<Text> {
  rule.selectors.filter(each => each.reading is :matchable(_)).map(each => copy each.text)
}

test "declarations are numbered in order, through nested @media rules" {
  css = `
    @charset "utf-8";
    a, b { top: 0; left: 0 }
    @MEDIA (min-width: 500px) { @media (max-width: 700px) { i { top: 1px } } }
    u { top: 2px }
    `
  sheet = parse(css)
  expect sheet.rules.map(rule => copy rule.selector_list) == ["a, b", "i", "u"]
  expect sheet.rules.map(rule => copy rule.declarations) == [[0, 1], [2], [3]]
  expect sheet.declarations.map(placed => placed.rule) == [0, 0, 1, 2]
  expect [400, 600, 800].map(width => sheet.rules[1].applies_at(width)) == [false, true, false]
  expect sheet.rules[2].applies_at(400) and always_unchecked(sheet).is_empty()
}

test "spans and positions count from after a byte order mark" {
  mark = each("", "\u{feff}")
  sheet = parse("{mark}a \{}")
  expect sheet.source == Source { byte_order_mark: mark, css: `a {}` }
  expect sheet.rules[0].span == Span { start: 0, end: 4 }
  expect sheet.rules[0].selectors[0].position == Position { line: 1, column: 1 }
}

test "a rule says which of its selectors are matchable, and how far it can be trusted" {
  css = `a, b {} a:hover, b {} .k:hover, b {} a:hovr, .k, a:hover, b {} .k, a:hovr {} a, {}`
  sheet = parse(css, [keeping.read(".k")])
  expect sheet.rules.map(rule => rule.support)
    == [:full, :full, :partial, :maybe_invalid, :maybe_invalid, :maybe_invalid]
  expect sheet.rules.map(rule => rule.selectors.size) == [2, 2, 2, 4, 2, 2]
  expect sheet.rules.map(rule => matchable(rule).size) == [2, 2, 1, 2, 0, 1]
  expect skipped(`a:is(b, c), p::after:hover { *zoom: 1 }`) == [
    "a:is(b, c): :is(b, c) isn't supported",
    "p::after:hover: ::after isn't supported",
    "*zoom: 1: it isn't a standard declaration",
  ]
}

test "other at-rules are unchecked, with all that's in them" {
  css = `@import "a.css"; @layer x { a { top: 0 } } @media (hover: hover) { a { top: 0 } }`
  expect parse(css).rules.is_empty()
  expect skipped(css) == [
    `@import "a.css": @import isn't supported`,
    "@layer x: @layer isn't supported, so its contents aren't checked",
    "@media (hover: hover): its condition isn't supported, so its rules aren't checked",
  ]
}

test "a default namespace ends the checking, but one with a prefix doesn't" {
  expect parse(`@namespace url(x); a { top: 0 }`).rules.is_empty()
  expect parse(`@namespace svg url(x); a { top: 0 }`).rules.size == 1
}

test "a stray semicolon spoils the next rule, as it does in a browser" {
  expect parse(`a {}; b {}`).rules.map(rule => rule.support) == [:full, :maybe_invalid]
  expect skipped(`{ top: 0 } b`) == [`{ top: 0 }: it has no selector`, "b: it has no block"]
}

// By the CSS Syntax standard, a rule is dropped if it begins with a name in -- and then a colon.
table Start | text: Str | is_dashed: Bool {
  dashed    | "--a"     | true
  bare      | "--"      | true
  escaped   | `\-\2d a` | true
  one_dash  | "-a"      | false
  class     | ".--a"    | false
  compound  | "--a.b"   | false
  second    | "p, --a"  | false
}

test "a rule is dropped just if it begins like a custom property, however that's written" {
  start = each(Start.all)
  gap = each("", " ", "/**/", "\n/**/ ")
  rest = each(":hover", ":first-child", "::before", ":not(b)", ":hover .k", ": b", " b")
  first = start.text + gap + rest
  is_dropped = start.is_dashed and rest.starts_with(":")
  for css in ["{first}, p \{}", "<!-- {first}, p \{}", "@media all \{ {first}, p \{} }"] {
    sheet = parse(css, [keeping.read(".k")])
    expect always_unchecked(sheet).any(each => each.reason == "a browser drops its rule")
      == is_dropped
    if is_dropped {
      expect always_unchecked(sheet).size == 1 and sheet.rules[0].support is :maybe_invalid
      expect matchable(sheet.rules[0]) == ["p"]
    }
  }
}

table Piece   | text: Str {
  word        | "a"
  media       | "@media"
  block       | `{}`
  nested      | `{{}a:;@b}`
  semicolon   | ";"
  comma       | ","
  colon       | ":"
  dot         | "."
  space       | " "
  brackets    | "[=]"
  parentheses | "(<)"
}

test "any balanced CSS is read" (pieces: List<Piece>) {
  css = pieces.map(piece => piece.text).join("")
  _ = parse("{css} a \{{css}} @media all \{{css}}")
}

// All that CSS lets stand between the rules of a sheet.
table Filler | text: Str {
  space      | "\t\u{c}\r\n"
  comment    | "/* a \{} */"
  opener     | "<!--"
  closer     | "-->"
}

test "nothing that may stand between rules changes them" (gaps: [List<Filler>; 4]) {
  [a, b, c, d] = gaps.map(gap => gap.map(filler => filler.text).join("")) else panic("four gaps")
  sheet = parse("{a}a-->b \{}{b}@media all \{ i \{} }{c}.c \{}{d}")
  expect sheet.rules.map(rule => copy rule.selector_list) == ["a-->b", "i", ".c"]
  expect always_unchecked(sheet).is_empty()
}

test "HTML's comment marks spoil a rule anywhere else, as they do in a browser" {
  css = each(`@media all { --> a {} }`, `@media all { <!-- a {} }`, `a --> b {}`)
  expect parse(css).rules.map(rule => rule.support) == [:maybe_invalid]
}

// What a rule's block may hold. `is_rule` is from the CSS Syntax standard's "block's contents".
table Item       | text: Str                  | is_rule: Bool {
  declaration    | "top: 0;"                  | false
  hack           | "*zoom: 1;"                | false
  quoted_braces  | `content: "{}";`           | false
  custom         | `--a: b {};`               | false
  spaced_custom  | `--a /**/ :hover {} b {};` | false
  no_colon       | "--a b;"                   | false
  statement      | "@apply a;"                | false
  ampersand      | `& b {}`                   | true
  combinator     | `> b {}`                   | true
  class          | `.a {}`                    | true
  pseudo_class   | `a:hover {}`               | true
  dashed         | `--a {}`                   | true
  dashed_list    | `--a, &:hover {}`          | true
  escaped_dashes | `\-\-a & {}`               | true
  at_rule        | `@supports (top: 0) {}`    | true
}

type Items = List<Item> where it.size <= 4

test "a rule is marked as holding a nested one just if it does" (items: Items) {
  sheet = parse("p \{ {items.map(item => item.text).join(" ")} }")
  expect sheet.rules.map(rule => rule.has_nested_rule) == [items.any(item => item.is_rule)]
}
