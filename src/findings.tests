import ./auditing { with_audit }
import ./pages

fn findings_in(css: Str, sources: [Str], widths: [Int] = [400, 800]) -> Text {
  with_audit(css, sources, widths, audit => summarize(audit))
}

// Lists what's dead as "value<winner's value", then unmatched selectors, then unapplied rules.
fn summarize(audit: Audit) -> Text {
  sheet = audit.sheet
  var found = List<Text>()
  for loser in dead(audit) {
    for defeat, _ in loser.defeats {
      winner = match defeat.winner {
        :sheet(at) => copy sheet.declarations[at].declaration.value
        :style_attribute => "attribute"
      }

      found.push_unique("{sheet.declarations[loser.declaration].declaration.value}<{winner}")
    }
  }

  for each in unmatched(audit) {
    kind = match each.advice {
      :delete_rule => "unused"
      :delete_selector => "unmatched"
      :check_nested_rules => "nesting"
      :check_later_at_rule => "early"
      :check_what_follows => "held"
    }

    found.push("{kind} {sheet.rules[each.rule].selectors[each.selector].text}")
  }

  for rule in never_applied(audit) { found.push("unapplied {sheet.rules[rule].selector_list}") }
  found.join(", ")
}

const note = "<p id=n class=note>"

test "the winner is decided by importance, specificity and order" {
  expect findings_in(`p { color: red } p { color: blue }`, [note]) == "red<blue"
  expect findings_in(`.note { color: red } p { color: blue }`, [note]) == "blue<red"
  expect findings_in(`p { color: red !important } #n { color: blue }`, [note]) == "blue<red"
  expect findings_in(`p { color: red; color: blue }`, [note]) == "red<blue"
}

test "a rule counts its most specific selector that matches the element" {
  expect findings_in(`#n, p { color: red } .note { color: blue }`, [note]) == "blue<red"
  expect findings_in(`#x, p { color: red } .note { color: blue }`, [note])
    == "red<blue, unmatched #x"
}

test "a win on any element, page or width is enough" {
  css = `p { color: red } .note { color: blue }`
  expect findings_in(css, [note + "<p>"]) == ""
  expect findings_in(css, ["<p>", note]) == "" and findings_in(css, [note, "<p>"]) == ""

  wide = `p { color: red } @media (min-width: 600px) { p { color: blue } }`
  expect findings_in(wide, [note], [599, 600]) == ""
  expect findings_in(wide, [note], [600]) == "red<blue"
  expect findings_in(wide, [note], [599]) == "unapplied p"
}

test "a shorthand is dead only if all its parts lose" {
  three = `p { margin: 0 } .note { margin-top: 1px; margin-right: 2px; margin-bottom: 3px }`
  expect findings_in(three, [note]) == ""
  expect findings_in(three + `#n { margin-left: 4px }`, [note]) == "0<1px, 0<2px, 0<3px, 0<4px"
  expect findings_in(`p { padding-top: 1px; padding: 0; margin: 2px }`, [note]) == "1px<0"
}

test "an unsupported selector defeats nothing, and keeps its own rule alive" {
  expect findings_in(`p { color: red } p:hover { color: blue !important }`, [note]) == ""
  expect findings_in(`p, p:hover { color: red } .note { color: blue }`, [note]) == ""
  expect findings_in(`.x, p:hover { color: red }`, [note]) == "unmatched .x"
}

test "a conditional selector that selects nothing is like any other unmatched one" {
  expect findings_in(`.x, .x:focus::before {}`, [note]) == "unused .x, unused .x:focus::before"
  expect findings_in(`.x:hover, p:hover {}`, [note]) == "unmatched .x:hover"
  expect findings_in(`.x:hover, p:not(a) {}`, [note]) == "unmatched .x:hover"
  expect findings_in(`p, .x:hover { color: red } .note { color: blue }`, [note])
    == "red<blue, unmatched .x:hover"
}

test "a conditional selector needs a match on only one page" {
  expect findings_in(`b:hover, i:hover {}`, ["<b></b>", note, "<i></i>"]) == ""
}

test "a conditional selector lends its rule no specificity, and no place among the unapplied" {
  expect findings_in(`p, #n:hover { color: red } .note { color: blue }`, [note]) == ""
  expect findings_in(`@media print { p:hover {} p:hover, p {} }`, [note]) == "unapplied p:hover, p"
}

test "a rule isn't wholly unused if it holds a nested one, which may select something" {
  expect findings_in(`.x { top: 0; p:not(&) { color: red } }`, [note]) == "nesting .x"
  expect findings_in(`.x { top: 0; *zoom: 1 }`, [note]) == "unused .x"
}

test "a nested rule may begin with --, as a custom property does" {
  expect findings_in(`#gone, p { --x, & b { color: red } }`, [note]) == "nesting #gone"
  expect findings_in(`.x { --x, p:not(&) { color: red } }`, [note]) == "nesting .x"
  expect findings_in(`.x { --x: { color: red } }`, [note]) == "unused .x"
}

test "an unused rule before a top-level @import or @namespace isn't for deleting" {
  at_rule = each(
    `@import "x";`,
    `@IMPORT url(x)`,
    `<!-- @\69mport"x";`,
    "@namespace svg url(x);",
    "@namespace url(x);",
  )
  expect findings_in(`@import "y"; .x {} @media print { .y {} } .z { & b {} }` + at_rule, [note])
    == "early .x, early .y, nesting .z"
}

test "no at-rule but a top-level @import or @namespace holds an unused rule back" {
  at_rule = each(`@media all { @import "x"; }`, `p { @import "x"; }`, "@layer a;", "@imports;")
  expect findings_in(`.x {}` + at_rule, [note]) == "unused .x"
}

test "a supported selector counts beside an unchecked one, unless a browser may drop the rule" {
  expect findings_in(`p { color: red } p, p:hover { color: blue }`, [note]) == "red<blue"
  expect findings_in(`p { color: red } p, p:-moz-focusring { color: blue }`, [note]) == ""
}

test "a suspect value defeats nothing" {
  expect findings_in(`p { margin: 0; margin: 5; width: 1px; width: -moz-available }`, [note]) == ""
}

test "a style attribute competes, if it can be read" {
  css = `p { color: red; top: 0 !important }`
  expect findings_in(css, ["<p style='color: blue; top: 1px'>"]) == "red<attribute"
  expect findings_in(css, ["<p style='color: blue'><p>"]) == ""
  expect findings_in(css, ["<p style='color: rgb('>"]) == ""
}

test "a selector is unmatched only if no page has it, whatever the width" {
  css = `.note, b { top: 0 } @media print { i {} p { top: 0 } }`
  expect findings_in(css, ["<b></b>", note]) == "unused i, unapplied p"
  expect findings_in(css, [""]) == "unused .note, unused b, unused i, unused p"
}

test "a page with no doctype, or an old one, is matched as a browser's quirks mode does" {
  doctype = each("", `<!DOCTYPE HTML PUBLIC "-//W3C//DTD HTML 4.01 Transitional//EN">`)
  page = "{doctype}<p class=nav id=TOP><table></table>"
  expect findings_in(`.Nav { top: 0 } #top { left: 0 } p table { top: 0 }`, [page]) == ""
  expect findings_in(`p, .Nav { color: red } body p { color: blue }`, [page]) == "blue<red"
}

test "a hack or a slip that a browser drops defeats nothing" {
  (property, value) = each(
    ("filter", "alpha(opacity=50)"),
    ("width", "expression(a.b)"),
    ("width", "calc(100%-10px)"),
    ("margin", "calc(1pz)"),
    ("margin", "var(gap)"),
    ("border", "1 solid"),
    ("background", "url(my photo.png)"),
    ("background", "linear-gradient(#12345, red)"),
    ("--gap", "1px !ie"),
    ("animation-delay", "2"),
    ("grid-column-gap", "16"),
    ("width", "abs(50%-8px)"),
    ("transform", "translateX(100% -)"),
  )
  expect findings_in("p \{ {property}: initial } .note \{ {property}: {value} }", [note]) == ""
}

test "HTML's comment marks between rules mean nothing" {
  expect findings_in(`<!-- p { color: red } --> p { color: blue }`, [note]) == "red<blue"
}

test "a script goes where a browser puts it, after a column or a no-break space" {
  css = `col:last-child, table > script { top: 0 }`
  expect findings_in(css, ["<!doctype html><table><col><script></script></table>"]) == ""
  expect findings_in(`body > script { top: 0 }`, ["<!doctype html>&nbsp;<script></script>"]) == ""
}

test "an old or a broken page is matched as a browser builds it, or is refused" {
  expect findings_in(`html > frameset > frame { top: 0 }`, ["<frameset><frame></frameset>"]) == ""
  expect findings_in(`p + xmp { top: 0 }`, ["<p><xmp></xmp>"]) == ""
  expect findings_in(`select + input { top: 0 }`, [
    "<select><input></select>",
  ]) fails pages.Malformed { .. }
}

test "a selector doesn't see an SVG attribute that has a namespace" {
  expect findings_in(`svg { fill: red } svg[xmlns] { fill: blue }`, ["<svg xmlns=a></svg>"])
    == "unused svg[xmlns]"
}

test "a style attribute has no nested rules, so braces spoil the declaration after them" {
  expect findings_in(`p { color: red }`, [`<p style="{{extra}} color: blue">`]) == ""
}

table Junk | text: Str {
  braces   | `{}`
  rule     | `b { top: 0; }`
  brackets | "[;]"
  word     | "x "
  colon    | "x:"
  hack     | "*"
  unclosed | "("
}

test "in a style attribute, a declaration that doesn't start cleanly defeats nothing" (
  first: Junk,
  more: List<Junk>,
) {
  junk = first.text + more.map(each => each.text).join("")
  expect findings_in(`p { color: red }`, ["<p style='{junk}color: blue'>"]) == ""
}
