import ./auditing { always_unchecked, with_audit }
import ./cutting { beats_left, small_page, trimmed }
import ./tokens { Span }

// The selectors that are held back, as they were written.
fn held(css: Str) -> List<Text> {
  with_audit(css, [small_page], [800], checked => {
    settle(checked).unmatched
      .filter(each => each.advice is :check_what_follows)
      .map(each => copy checked.sheet.rules[each.rule].selectors[each.selector].text)
  })
}

test "a rule's first selector stays if what's left would begin something else" {
  rest = each(
    `@font-face { src: url(a) }`,
    `@import "x"; p {}`,
    `<!-- p {}`,
    `--> p {}`,
    `--a:not(b), p {}`,
    `\-\-a:not(b), p {}`,
  )
  expect trimmed("i, u, {rest}") == "i, {rest}"
  expect held("i, u, {rest}") == ["i"] and held("i, p, {rest}") == []
}

test "a first selector stays if it makes a browser take the rule for a custom property" {
  first = each("--a:hover", "--a :first-child", `\-\-a/**/::before`)
  expect trimmed("{first}, u, p \{}") == "{first}, p \{}" and held("{first}, u, p \{}") == []
  expect trimmed("{first}, u \{}") == "{first} \{}" and trimmed("u, {first}, p \{}") == "p \{}"
  expect trimmed(`--a, p {} --a.b:hover, p {}`) == `p {} p {}`
}

test "no cut brings a @charset or a byte order mark to the start of the file" {
  rest = each(`@charset "latin1";`, "\u{feff}p:not(a) \{}")
  expect trimmed("i\{}u\{}{rest}") == "i\{}{rest}"
  expect trimmed("i\{}\n{rest}") == "\n{rest}"
  expect trimmed("\u{feff}i\{}{rest}") == "\u{feff}{rest}"
  expect trimmed("{rest}i\{}") == rest
}

test "all that's unused in a first cut that isn't made is held back, and nothing else" {
  rest = each(`@charset "latin1";`, "\u{feff}p:not(a) \{}") + beats_left
  expect held(" i, q \{} u \{}{rest}") == ["i", "q"]
  expect held("@media all \{ i \{} q \{} } u \{}{rest}") == ["i", "q"]
  expect held("i, b \{ left: 0 } u \{}{rest}") == ["i"]
  expect held("i \{} b \{ left: 0 }{rest}") == ["i"]
  expect held(each("b \{ left: 0 } i \{}{rest}", "i \{}\n{rest}", "/**/i \{}{rest}")) == []
  expect held("i, u, \u{feff}p:not(a) \{}") == ["i"]
}

test "all of a first @media stays if its cut isn't made, and the cuts after it are still made" {
  first = `@media all { i, b { left: 0 } @media print { q {} } }`
  rest = `@charset "latin1";` + beats_left
  expect trimmed("{first}u \{}{rest}") == first + rest
  expect held("{first}u \{}{rest}") == ["i", "q"]
}

test "a selector before an @import may be held back, unless it has another warning" {
  expect held(`i, u, @font-face {} q, p {} s {} @import "x";`) == ["i"]
  expect held("i, \u{feff}p:not(a) \{} @import 'x';") == ["i"]
  expect held(each(`i, @font-face { & b {} }`, `i,@media all{i{}}`)) == []
}

// Pieces of a sheet that has typos, and things that only count at the start of a file.
table Slip    | text: Str {
  unused_rule | `i{}`
  used_rule   | `p{}`
  dead_rule   | `u,b{left:0}`
  in_media    | `@media all{i{}}`
  unused      | "i,"
  at_rule     | `@font-face{}`
  comment     | `<!--p{}`
  charset     | `@charset "x";`
  marked      | "\u{feff}p:not(a)\{}"
  late_import | "@import 'x';"
  space       | " "
}

type Slips = List<Slip> where it.size <= 5

// Deletes just what the report says to, as a user would. A selector takes a comma with it.
fn follow_notes(css: Str, checked: Audit) -> Text {
  var edited = copy css
  start = checked.sheet.source.byte_order_mark.size
  for each in reverse settle(checked).unmatched {
    rule = checked.sheet.rules[each.rule]
    own = rule.selectors[each.selector].span
    span = match each.advice {
      :delete_rule if each.selector == 0 => rule.span
      :delete_selector if edited[start + own.end] == ',' => Span { ..own, end: own.end + 1 }
      :delete_selector => Span { ..own, start: rule.selectors[each.selector - 1].span.end }
      else => continue
    }

    edited = edited[..start + span.start] + edited[start + span.end..]
  }

  edited
}

// How the file begins, which at-rules there are, and which rules a browser may drop.
fn effects(css: Str) -> (Bool, Bool, List<Text>, Int) {
  sheet = sheets.read(sheets.Source(css))
  (
    css.starts_with(tokens.byte_order_mark),
    css.starts_with(`@charset "`),
    always_unchecked(sheet).map(each => copy each.reason),
    sheet.rules.count(rule => rule.support is :maybe_invalid),
  )
}

test "following the notes switches nothing on, and what trimming leaves is what they warn of" (
  slips: Slips,
) {
  check_notes(slips)
}

test "following the notes switches nothing on when a typo is in the middle of a rule's selectors" {
  check_notes([:unused, :late_import, :unused, :unused_rule])
}

fn check_notes(slips: [Slip]) {
  var css = slips.map(slip => slip.text).join("")
  if slips.has(:dead_rule) { css.add(beats_left) }
  expect effects(with_audit(css, [small_page], [800], checked => follow_notes(css, checked)))
    == effects(css)

  if not slips.has(:late_import) {
    left = with_audit(trimmed(css), [small_page], [800], checked => findings.unmatched(checked))
    expect left.count(each => each.advice is not :check_nested_rules) == held(css).size
  }
}
