import ./audit { Audit }
import ./pages

fn trimmed(css: Str) -> Text {
  sheet = sheets.read(css)
  widths = [800]
  var checked = Audit.new(sheet, widths)
  checked.add_page(pages.read("<!doctype html><p class=a><b class=x>a</b>"))
  apply(css, sheet, trimming.plan(checked))
}

test "an unused rule goes with the white space before it, but not with a comment" {
  expect trimmed("p \{}\r\n/* é */ \t\u{c}.gone, i \{ /* c */ top: 0 } /* d */\n")
    == "p \{}\r\n/* é */ /* d */\n"
  expect trimmed("\n.gone \{}\n") == "\n" and trimmed(`.gone{}`) == "" and trimmed("") == ""
  expect trimmed(`<!-- .gone {}-->`) == "<!---->"
}

test "a selector's cut runs to the next one, or else from the one before" {
  expect trimmed(`i /* 1 */, /* 2 */ p /* 3 */, u ,b /* 4 */ , s, q /* 5 */ {}`)
    == `p /* 3 */, b /* 5 */ {}`
  expect trimmed(`.u,b:not(i, u),[a=","]{}`) == `b:not(i, u){}`
}

test "a rule that a stray comma spoils stays spoiled" {
  expect trimmed(`i,, p {} p, i, {} p, , i {} , i, p {} i, {}`) == `, p {} p,  {} p, {} , p {}  {}`
}

test "an @media goes if the cuts leave it only white space and comments" {
  expect trimmed(`p {} @media all { /* c */ i {} @media print { u {} } }`) == `p {}`
  expect trimmed(`@media all { i {} @media print { u {} } p {} }`) == `@media all { p {} }`
}

test "an @media stays if it holds anything else" {
  rest = each(
    `@font-face {}`,
    `@charset "x";`,
    `@media print {}`,
    `@media (hover) { i {} }`,
    `@namespace url(x); i {}`,
    `{}`,
    "junk",
    ";",
  )
  expect trimmed("@media all \{ i \{} {rest} }") == "@media all \{ {rest} }"
}

test "nothing is cut from a rule that holds a nested one, or before the last @import" {
  css = each(
    `i, p { & b {} } u { @media print {} } i, p { --a, b {} }`,
    `i {} @import "x"; i, p {} @media all { i {} } @namespace a url(x);`,
    `i {} @import "x"`,
  )
  expect trimmed(css) == css
  expect trimmed(`i {} @import "x"; u {}`) == `i {} @import "x";`
}
