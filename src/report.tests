import ./pages
import ./sheets

fn report_on(css: Str, page: Str) -> Report {
  sheet = sheets.read(css)
  widths = [400, 800]
  var checked = Audit.new(sheet, widths)
  checked.add_page(pages.read(page))
  write(checked, Names { sheet: "s.css", pages: ["p.html"] })
}

test "each kind of finding has a section of its own" {
  css = `
    .gone { top: 0 }
    p, b { color: red }
    .a { color: blue }
    @media print { p { top: 0 } }
    p:hover { color: green }
    `
  expected = `
    Selectors that match nothing (2)
      s.css:1:1  .gone  (the whole rule is unused)
      s.css:2:4  b  (keep the rest of the rule)

    Declarations that match but never win (1)
      s.css:2:8  p, b { color: red }
          loses to s.css:3:6  .a { color: blue }
            which is more specific; at 400px, 800px; as on p.html:2

    Rules that match but apply at none of these widths (1)
      s.css:4:16  @media print » p

    Unchecked (1)
      s.css:5:1  p:hover  (:hover isn't supported)

    Checked 1 page at 400px, 800px: 2 unmatched selectors, 1 dead declaration, 1 not applied, 1 unchecked.
    `
  expect report_on(css, "\n<p class=a>") == Report { text: expected + "\n", has_dead_rules: true }
}

test "a shorthand shows what beats each part, and where" {
  css = `
    p { margin: 0 }
    p { margin: 1px }
    @media (min-width: 600px) { p { margin-top: 2px !important } }
    `
  expected = `
      s.css:1:5  p { margin: 0 }
          for margin-top, loses to s.css:2:5  p { margin: 1px }
            which comes later; at 400px; as on p.html:1
          for margin-right, margin-bottom, loses to s.css:2:5  p { margin: 1px }
            which comes later; at 400px, 800px; as on p.html:1
          for margin-left, loses to the element's style attribute
            which outranks any selector; at 400px, 800px; as on p.html:1
          for margin-top, loses to s.css:3:33  @media (min-width: 600px) » p { margin-top: 2px !important }
            which is !important; at 800px; as on p.html:1
    `
  expect report_on(css, "<p style='margin-left: 0'>").text.lines()[1..10].join("\n") == expected
}

test "a likely fallback is pointed out" {
  expect report_on(`p { height: 100vh; height: 100dvh }`, "<p>").text.contains("fallback")
  expect not report_on(`p { height: 0; height: 0 }`, "<p>").text.contains("fallback")
}

test "what's unchecked or not applied isn't dead" {
  expect not report_on(`p:hover { top: 0 } @media print { p { top: 0 } }`, "<p>").has_dead_rules
}

test "quoted text is short, and can't control the terminal" {
  text = report_on("p \{ content: '\u{1b}{"é".repeat(500)}'; content: '' }", "<p>").text
  expect text.contains("content: '\u{fffd}{"é".repeat(49)}… }")
}

test "only the first few winners are named" {
  var css = `p { top: 0 }`, page = ""
  for n in 0..7 {
    css.add(".c{n} \{ top: 0 }")
    page.add("<p class=c{n}>")
  }

  text = report_on(css, page).text
  expect text.count("loses to") == 5 and text.contains("\n      and loses in 2 other ways\n")
}
