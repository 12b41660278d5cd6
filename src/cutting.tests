import ./auditing { with_audit }
import ./holding

pub const small_page = "<!doctype html><p class=a><b class=x>a</b>"
pub const beats_left = `.x{left:0}`  // With this, the `left` in any rule for b is dead.

pub fn trimmed(css: Str, page: Str = small_page) -> Text {
  with_audit(css, [page], [800], checked => apply(checked.sheet, holding.settle(checked).plan))
}

test "an unused rule goes with the white space before it, but not with a comment" {
  expect trimmed("p \{}\r\n/* é */ \t\u{c}.gone, i \{ /* c */ top: 0 } /* d */\n")
    == "p \{}\r\n/* é */ /* d */\n"
  expect trimmed("\n.gone \{}\n") == "\n" and trimmed(`.gone{}`) == "" and trimmed("") == ""
  expect trimmed(`<!-- .gone {}-->`) == "<!---->"
}

test "a selector's cut runs to the next one, or else from the one before" {
  expect trimmed(`i /* 1 */, /* 2 */ p /* 3 */, u ,b /* 4 */ , s, q /* 5 */ {}`)
    == `p /* 3 */, b /* 5 */ {}`
  expect trimmed(`.u,b:not(i, u),[a=","]{}`) == `b:not(i, u){}`
}

test "a rule that a stray comma spoils stays spoiled" {
  expect trimmed(`i,, p {} p, i, {} p, , i {} , i, p {} i, {}`) == `, p {} p,  {} p, {} , p {}  {}`
}

test "an @media goes if the cuts leave it only white space and comments" {
  expect trimmed(`p {} @media all { /* c */ i {} @media print { u {} } }`) == `p {}`
  expect trimmed(`@media all { i {} @media print { u {} } p {} }`) == `@media all { p {} }`
}

test "an @media stays if the cuts leave it more than white space and comments" {
  rest = each(
    `@font-face {}`,
    `@charset "x";`,
    `@media print {}`,
    `@media (hover) { i {} }`,
    `@namespace url(x); i {}`,
    `{}`,
    "junk",
    ";",
  )
  expect trimmed("@media all \{ i \{} {rest} }") == "@media all \{ {rest} }"
}

test "nothing is cut from a rule that holds a nested one, or before the last @import" {
  css = each(
    `i, p { & b {} } u { @media print {} } i, p { --a, b {} }`,
    `i {} @import "x"; i, p {} @media all { i {} } @namespace a url(x);`,
    `i {} @import "x"`,
    `p { top: 0; & b {} } p { top: 1px }`,
    `p { top: 0 } @import "x"; p { top: 1px }`,
  )
  expect trimmed(css) == css
  expect trimmed(`i {} @import "x"; u {}`) == `i {} @import "x";`
}

test "a dead declaration goes with the white space before it, and its ;" {
  expect trimmed(
    `p { /* 1 */ top: 0 /* 2 */ ; /* 3 */ left: 0;top:calc(1px) /* 4 */ } .a { top: 0 }`
  ) == `p { /* 1 */ /* 3 */ left: 0; /* 4 */ } .a { top: 0 }`
  expect trimmed(`b { left: 1px; top: 0; --a: {;}; --a: {;} }` + beats_left)
    == `b { top: 0; --a: {;} }` + beats_left
}

test "a rule goes if the cuts leave it only white space and comments" {
  expect trimmed(`@media all { i, b { /* c */ left: 0; } } p { /* c */ }` + beats_left)
    == ` p { /* c */ }` + beats_left
  rest = each(";", "*zoom: 1", "top: 5")
  expect trimmed("i, b \{ left: 0; {rest} }{beats_left}") == "b \{ {rest} }{beats_left}"
}

test "a fallback stays, even if the report leaves that loss out" {
  expect trimmed(`p { top: 0; top: 0; left: 0; left: 1px }`) == `p { top: 0; left: 0; left: 1px }`
  expect trimmed(`p { top: 0; top: 1px !important }`) == `p { top: 1px !important }`

  var css = `p { top: 0; top: 1px }`, page = ""
  for n in 0..6 {
    css.add(".c{n} \{ top: 0 }")
    page.add("<p class=c{n}>")
  }

  expect trimmed(css, page + "<p>") == css
}

test "a declaration stays if a style attribute is ever the winner over it" {
  css = `p { top: 0 } .a { top: 1px } @media (min-width: 900px) { p { top: 2px !important } }`
  expect trimmed(css, "<p class=a><p style='top: 3px'>") == css
  expect trimmed(`p { top: 0 } p { top: 1px !important }`, "<p style='top: 3px'>")
    == ` p { top: 1px !important }`
}

test "a declaration stays if it loses under an @media that it isn't under" {
  css = each(
    `p { top: 0 } @media all { p { top: 1px } }`,
    `@media all { p { top: 0 } @media screen { p { top: 1px } } }`,
    `@media screen { p { top: 0 } } @media SCREEN { p { top: 1px } }`,
    `p { margin: 0 } p { margin: 1px } @media screen { p { margin-top: 2px } }`,
  )
  expect trimmed(css) == css
  expect trimmed(
    `@media all { @media only  screen { p { top: 0 } } } @media only screen{p{top:1px}}`
  ) == ` @media only screen{p{top:1px}}`
}

test "a stray backslash keeps its line break, so that it escapes nothing" {
  expect trimmed("p\\\n, i\{}") == "p\\\n\{}"
}

// What may stand where a selector should.
table Scrap   | text: Str {
  unused      | "i,"
  used        | "p,"
  bare        | "p"
  last_unused | ",i"
  hover       | "b:hover"
  gone_hover  | "i:hover,"
  comma       | ","
  space       | " "
  comment     | "/**/"
  semicolon   | ";"
  at_rule     | "@media all"
  opener      | "<!--"
  closer      | "-->"
  backslash   | "\\\n"
  slash       | "/"
}

type Scraps = List<Scrap> where it.size <= 4

// The custom properties whose rules select the <p>, or may select something under the pointer.
fn custom_properties(css: Str) -> List<Text> {
  sheet = sheets.read(sheets.Source(css))
  sheet.declarations.filter_map(placed => {
    rule = sheet.rules[placed.rule]
    is_live = rule.support is :full and rule.selectors.any(each => each.text is "p" | "b:hover")
    property = placed.declaration.property
    if is_live and property.starts_with("--") { copy property } else { none }
  })
}

test "however broken its selectors are, no rule is switched on or off, and a second trim cuts nothing" (
  preludes: List<Scraps>,
) {
  var css = ""
  for number, scraps in preludes {
    css.add("{scraps.map(scrap => scrap.text).join("")}\{top:0;--v{number}:0}")
  }

  once = trimmed(css)
  expect trimmed(once) == once
  expect custom_properties(once) == custom_properties(css)
}
