// How the report tells the ways that a dead declaration loses.
import server/scenarios
import /src/main { found, run_on }

test "a shorthand shows a winner for each part at each width" with scenarios {
  sheet = `
    p { margin: 0 }
    p.a { margin-top: 1px; margin-right: 1px; margin-bottom: 1px }
    @media (max-width: 599px) { p { margin-left: 2px } }
    @media (min-width: 600px) { p { margin-left: 3px !important } }
    @media print { p { top: 0 } }
    `
  expected = `
    Declarations that match but never win (1)
      s.css:1:5  p { margin: 0 }
          for margin-top, loses to s.css:2:7  p.a { margin-top: 1px }
            which is more specific; at 375px, 800px; as on p.html:2
          for margin-right, loses to s.css:2:24  p.a { margin-right: 1px }
            which is more specific; at 375px, 800px; as on p.html:2
          for margin-bottom, loses to s.css:2:43  p.a { margin-bottom: 1px }
            which is more specific; at 375px, 800px; as on p.html:2
          for margin-left, loses to s.css:3:33  @media (max-width: 599px) » p { margin-left: 2px }
            which comes later; at 375px; as on p.html:2
          for margin-left, loses to s.css:4:33  @media (min-width: 600px) » p { margin-left: 3px !important }
            which is !important; at 800px; as on p.html:2

    Rules that match but apply at none of these widths (1)
      s.css:5:16  @media print » p

    Checked 1 page at 375px, 800px: 0 unmatched selectors, 1 dead declaration, 1 not applied, 0 unchecked.
    `
  expect run_on(sheet + "\n", "-w 375 -w 800") == found(expected + "\n")
}

test "a sixth way to lose is counted, and not shown" with scenarios {
  var sheet = "p \{ top: 0 }\n", page = "<!doctype html>\n"
  for n in 1..=6 {
    sheet.add(".c{n} \{ top: 1px }\n")
    page.add("<p class=c{n}>x\n")
  }

  expected = `
    Declarations that match but never win (1)
      s.css:1:5  p { top: 0 }
          loses to s.css:2:7  .c1 { top: 1px }
            which is more specific; at 800px; as on p.html:2
          loses to s.css:3:7  .c2 { top: 1px }
            which is more specific; at 800px; as on p.html:3
          loses to s.css:4:7  .c3 { top: 1px }
            which is more specific; at 800px; as on p.html:4
          loses to s.css:5:7  .c4 { top: 1px }
            which is more specific; at 800px; as on p.html:5
          loses to s.css:6:7  .c5 { top: 1px }
            which is more specific; at 800px; as on p.html:6
          and loses in 1 other way

    Checked 1 page at 800px: 0 unmatched selectors, 1 dead declaration, 0 not applied, 0 unchecked.
    `
  expect run_on(sheet, page: page) == found(expected + "\n")
}
