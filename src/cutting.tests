import ./auditing { with_audit }

const small_page = "<!doctype html><p class=a><b class=x>a</b>"
const beats_left = `.x{left:0}`  // With this, the `left` in any rule for b is dead.

fn trimmed(css: Str, page: Str = small_page) -> Text {
  with_audit(css, [page], [800], checked => apply(checked.sheet, trimming.plan(checked)))
}

// The selectors that are held back, as they were written.
fn held(css: Str) -> List<Text> {
  with_audit(css, [small_page], [800], checked => held_back(checked)
    .map(((rule, selector)) => { copy checked.sheet.rules[rule].selectors[selector].text }))
}

test "an unused rule goes with the white space before it, but not with a comment" {
  expect trimmed("p \{}\r\n/* é */ \t\u{c}.gone, i \{ /* c */ top: 0 } /* d */\n")
    == "p \{}\r\n/* é */ /* d */\n"
  expect trimmed("\n.gone \{}\n") == "\n" and trimmed(`.gone{}`) == "" and trimmed("") == ""
  expect trimmed(`<!-- .gone {}-->`) == "<!---->"
}

test "a selector's cut runs to the next one, or else from the one before" {
  expect trimmed(`i /* 1 */, /* 2 */ p /* 3 */, u ,b /* 4 */ , s, q /* 5 */ {}`)
    == `p /* 3 */, b /* 5 */ {}`
  expect trimmed(`.u,b:not(i, u),[a=","]{}`) == `b:not(i, u){}`
}

test "a rule that a stray comma spoils stays spoiled" {
  expect trimmed(`i,, p {} p, i, {} p, , i {} , i, p {} i, {}`) == `, p {} p,  {} p, {} , p {}  {}`
}

test "an @media goes if the cuts leave it only white space and comments" {
  expect trimmed(`p {} @media all { /* c */ i {} @media print { u {} } }`) == `p {}`
  expect trimmed(`@media all { i {} @media print { u {} } p {} }`) == `@media all { p {} }`
}

test "an @media stays if the cuts leave it more than white space and comments" {
  rest = each(
    `@font-face {}`,
    `@charset "x";`,
    `@media print {}`,
    `@media (hover) { i {} }`,
    `@namespace url(x); i {}`,
    `{}`,
    "junk",
    ";",
  )
  expect trimmed("@media all \{ i \{} {rest} }") == "@media all \{ {rest} }"
}

test "nothing is cut from a rule that holds a nested one, or before the last @import" {
  css = each(
    `i, p { & b {} } u { @media print {} } i, p { --a, b {} }`,
    `i {} @import "x"; i, p {} @media all { i {} } @namespace a url(x);`,
    `i {} @import "x"`,
    `p { top: 0; & b {} } p { top: 1px }`,
    `p { top: 0 } @import "x"; p { top: 1px }`,
  )
  expect trimmed(css) == css
  expect trimmed(`i {} @import "x"; u {}`) == `i {} @import "x";`
}

test "a dead declaration goes with the white space before it, and its ;" {
  expect trimmed(
    `p { /* 1 */ top: 0 /* 2 */ ; /* 3 */ left: 0;top:calc(1px) /* 4 */ } .a { top: 0 }`
  ) == `p { /* 1 */ /* 3 */ left: 0; /* 4 */ } .a { top: 0 }`
  expect trimmed(`b { left: 1px; top: 0; --a: {;}; --a: {;} }` + beats_left)
    == `b { top: 0; --a: {;} }` + beats_left
}

test "a rule goes if the cuts leave it only white space and comments" {
  expect trimmed(`@media all { i, b { /* c */ left: 0; } } p { /* c */ }` + beats_left)
    == ` p { /* c */ }` + beats_left
  rest = each(";", "*zoom: 1", "top: 5")
  expect trimmed("i, b \{ left: 0; {rest} }{beats_left}") == "b \{ {rest} }{beats_left}"
}

test "a fallback stays, even if the report leaves that loss out" {
  expect trimmed(`p { top: 0; top: 0; left: 0; left: 1px }`) == `p { top: 0; left: 0; left: 1px }`
  expect trimmed(`p { top: 0; top: 1px !important }`) == `p { top: 1px !important }`

  var css = `p { top: 0; top: 1px }`, page = ""
  for n in 0..6 {
    css.add(".c{n} \{ top: 0 }")
    page.add("<p class=c{n}>")
  }

  expect trimmed(css, page + "<p>") == css
}

test "a declaration stays if a style attribute is ever the winner over it" {
  css = `p { top: 0 } .a { top: 1px } @media (min-width: 900px) { p { top: 2px !important } }`
  expect trimmed(css, "<p class=a><p style='top: 3px'>") == css
  expect trimmed(`p { top: 0 } p { top: 1px !important }`, "<p style='top: 3px'>")
    == ` p { top: 1px !important }`
}

test "a declaration stays if it loses under an @media that it isn't under" {
  css = each(
    `p { top: 0 } @media all { p { top: 1px } }`,
    `@media all { p { top: 0 } @media screen { p { top: 1px } } }`,
    `@media screen { p { top: 0 } } @media SCREEN { p { top: 1px } }`,
    `p { margin: 0 } p { margin: 1px } @media screen { p { margin-top: 2px } }`,
  )
  expect trimmed(css) == css
  expect trimmed(
    `@media all { @media only  screen { p { top: 0 } } } @media only screen{p{top:1px}}`
  ) == ` @media only screen{p{top:1px}}`
}

test "a rule's first selector stays if what's left would begin something else" {
  rest = each(
    `@font-face { src: url(a) }`,
    `@import "x"; p {}`,
    `<!-- p {}`,
    `--> p {}`,
    `--a:not(b), p {}`,
    `\-\-a:not(b), p {}`,
  )
  expect trimmed("i, u, {rest}") == "i, {rest}"
  expect held("i, u, {rest}") == ["i"] and held("i, p, {rest}") == []
}

test "a first selector stays if it makes a browser take the rule for a custom property" {
  first = each("--a:hover", "--a :first-child", `\-\-a/**/::before`)
  expect trimmed("{first}, u, p \{}") == "{first}, p \{}" and held("{first}, u, p \{}") == []
  expect trimmed("{first}, u \{}") == "{first} \{}" and trimmed("u, {first}, p \{}") == "p \{}"
  expect trimmed(`--a, p {} --a.b:hover, p {}`) == `p {} p {}`
}

test "a stray backslash keeps its line break, so that it escapes nothing" {
  expect trimmed("p\\\n, i\{}") == "p\\\n\{}"
}

test "no cut brings a @charset or a byte order mark to the start of the file" {
  rest = each(`@charset "latin1";`, "\u{feff}p:not(a) \{}")
  expect trimmed("i\{}u\{}{rest}") == "i\{}{rest}"
  expect trimmed("i\{}\n{rest}") == "\n{rest}"
  expect trimmed("\u{feff}i\{}{rest}") == "\u{feff}{rest}"
  expect trimmed("{rest}i\{}") == rest
}

test "all that's unused in a first cut that isn't made is held back, and nothing else" {
  rest = each(`@charset "latin1";`, "\u{feff}p:not(a) \{}") + beats_left
  expect held(" i, q \{} u \{}{rest}") == ["i", "q"]
  expect held("@media all \{ i \{} q \{} } u \{}{rest}") == ["i", "q"]
  expect held("i, b \{ left: 0 } u \{}{rest}") == ["i"]
  expect held("i \{} b \{ left: 0 }{rest}") == ["i"]
  expect held(each("b \{ left: 0 } i \{}{rest}", "i \{}\n{rest}", "/**/i \{}{rest}")) == []
  expect held("i, u, \u{feff}p:not(a) \{}") == ["i"]
}

test "a selector before an @import may be held back, unless it has another warning" {
  expect held(`i, u, @font-face {} q, p {} s {} @import "x";`) == ["i"]
  expect held("i, \u{feff}p:not(a) \{} @import 'x';") == ["i"]
  expect held(each(`i, @font-face { & b {} }`, `i,@media all{i{}}`)) == []
}

// What may stand where a selector should.
table Scrap   | text: Str {
  unused      | "i,"
  used        | "p,"
  bare        | "p"
  last_unused | ",i"
  hover       | "b:hover"
  gone_hover  | "i:hover,"
  comma       | ","
  space       | " "
  comment     | "/**/"
  semicolon   | ";"
  at_rule     | "@media all"
  opener      | "<!--"
  closer      | "-->"
  backslash   | "\\\n"
  slash       | "/"
}

type Scraps = List<Scrap> where it.size <= 4

// The custom properties whose rules select the <p>, or may select something under the pointer.
fn custom_properties(css: Str) -> List<Text> {
  sheet = sheets.read(sheets.Source(css))
  sheet.declarations.filter_map(placed => {
    rule = sheet.rules[placed.rule]
    is_live = rule.support is :full and rule.selectors.any(each => each.text is "p" | "b:hover")
    property = placed.declaration.property
    if is_live and property.starts_with("--") { copy property } else { none }
  })
}

test "however broken its selectors are, no rule is switched on or off, and a second trim cuts nothing" (
  preludes: List<Scraps>,
) {
  var css = ""
  for number, scraps in preludes {
    css.add("{scraps.map(scrap => scrap.text).join("")}\{top:0;--v{number}:0}")
  }

  once = trimmed(css)
  expect trimmed(once) == once
  expect custom_properties(once) == custom_properties(css)
}

// Pieces of a sheet that has typos, and things that only count at the start of a file.
table Slip    | text: Str {
  unused_rule | `i{}`
  used_rule   | `p{}`
  dead_rule   | `u,b{left:0}`
  in_media    | `@media all{i{}}`
  unused      | "i,"
  at_rule     | `@font-face{}`
  comment     | `<!--p{}`
  charset     | `@charset "x";`
  marked      | "\u{feff}p:not(a)\{}"
  late_import | "@import 'x';"
  space       | " "
}

type Slips = List<Slip> where it.size <= 5

// Deletes just what the report says to, as a user would. A selector takes a comma with it.
fn follow_notes(css: Str, checked: Audit) -> Text {
  warned = held_back(checked)
  var edited = copy css
  start = checked.sheet.source.byte_order_mark.size
  for each in reverse findings.unmatched(checked) {
    if warned.has((each.rule, each.selector)) { continue }
    rule = checked.sheet.rules[each.rule]
    own = rule.selectors[each.selector].span
    span = match each.advice {
      :delete_rule if each.selector == 0 => rule.span
      :delete_selector if edited[start + own.end] == ',' => Span { ..own, end: own.end + 1 }
      :delete_selector => Span { ..own, start: rule.selectors[each.selector - 1].span.end }
      else => continue
    }

    edited = edited[..start + span.start] + edited[start + span.end..]
  }

  edited
}

// How the file begins, which at-rules there are, and which rules a browser may drop.
fn effects(css: Str) -> (Bool, Bool, List<Text>, Int) {
  sheet = sheets.read(sheets.Source(css))
  (
    css.starts_with(tokens.byte_order_mark),
    css.starts_with(`@charset "`),
    sheet.unchecked.map(each => copy each.reason),
    sheet.rules.count(rule => rule.support is :maybe_invalid),
  )
}

test "following the notes switches nothing on, and what trimming leaves is what they warn of" (
  slips: Slips,
) {
  check_notes(slips)
}

test "following the notes switches nothing on when a typo is in the middle of a rule's selectors" {
  check_notes([:unused, :late_import, :unused, :unused_rule])
}

fn check_notes(slips: [Slip]) {
  var css = slips.map(slip => slip.text).join("")
  if slips.has(:dead_rule) { css.add(beats_left) }
  expect effects(with_audit(css, [small_page], [800], checked => follow_notes(css, checked)))
    == effects(css)

  if not slips.has(:late_import) {
    left = with_audit(trimmed(css), [small_page], [800], checked => findings.unmatched(checked))
    expect left.count(each => each.advice is not :check_nested_rules) == held(css).size
  }
}
