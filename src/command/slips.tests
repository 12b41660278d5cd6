// Slips in a sheet that make a browser drop a declaration or a rule.
import server/scenarios
import /src/main { clean, found, run_on }

test "a missing unit, broken arithmetic or a vendor prefix is listed as unchecked" with scenarios {
  sheet = `
    p { animation-duration: 1s; grid-row-gap: 1px; display: block; width: 1px; grid-column: 1 }
    p.a {
      animation-duration: 300;
      grid-row-gap: 16;
      display: -khtml-box;
      width: round(50%+8px, 1px);
      grid-column: 2
    }
    `
  page = "<!doctype html>\n<p class=a>x\n"
  expected = `
    Declarations that match but never win (1)
      s.css:1:76  p { grid-column: 1 }
          loses to s.css:7:3  p.a { grid-column: 2 }
            which is more specific; at 800px; as on p.html:2

    Unchecked (4)
      s.css:3:3  animation-duration: 300  (a browser may reject 300 here)
      s.css:4:3  grid-row-gap: 16  (a browser may reject 16 here)
      s.css:5:3  display: -khtml-box  (a browser may reject -khtml-box here)
      s.css:6:3  width: round(50%+8px, 1px)  (a browser may reject round(50%+8px, 1px) here)

    Checked 1 page at 800px: 0 unmatched selectors, 1 dead declaration, 0 not applied, 4 unchecked.
    `
  expect run_on(sheet + "\n", page: page) == found(expected + "\n")
}

test "broken arithmetic gets nothing cut, but sound arithmetic does" with scenarios {
  rival = `p.a { transform: translateX(-50%+8px); width: 100%-8px; height: round(50% + 8px, 1px) }`
  sheet = "p \{ transform: none; width: 1px; height: 1px; top: 0 }\n{rival}\n"
  page = "<!doctype html>\n<p class=a>x\n"
  expected = "p \{ transform: none; width: 1px; top: 0 }\n{rival}\n"
  expect run_on(sheet, "--trim -", page) == found(expected)
}

test "round() in a margin, a number for an unknown vendor and a bare sum are unchecked"
    with scenarios {
  sheet = `
    p { margin: 0; width: 0 }
    p.a {
      margin: round(3px, 2px);
      width: round(3px, 2px);
      -webkit-flex: 1;
      -khtml-opacity: .5;
      font-family: -apple-system;
      left: var(--a, 1px + 2px);
      top: 1px + 2px
    }
    `
  expected = `
    Declarations that match but never win (1)
      s.css:1:16  p { width: 0 }
          loses to s.css:4:3  p.a { width: round(3px, 2px) }
            which is more specific; at 800px; as on p.html:2

    Unchecked (3)
      s.css:3:3  margin: round(3px, 2px)  (its value isn't one that margin is known to take)
      s.css:6:3  -khtml-opacity: .5  (a browser may reject .5 here)
      s.css:9:3  top: 1px + 2px  (a browser may reject + here)

    Checked 1 page at 800px: 0 unmatched selectors, 1 dead declaration, 0 not applied, 3 unchecked.
    `
  expect run_on(sheet + "\n") == found(expected + "\n")
}

test "a rule that begins like a custom property defeats nothing" with scenarios {
  sheet = "p \{ color: red }\n--a:hover, p \{ color: blue }\n"
  page = "<!doctype html>\n<p>x\n"
  expected = `
    Unchecked (1)
      s.css:2:1  --a:hover  (a browser drops its rule)

    Checked 1 page at 800px: 0 unmatched selectors, 0 dead declarations, 0 not applied, 1 unchecked.
    `
  expect run_on(sheet, page: page) == clean(expected + "\n")
  expect run_on(sheet, "--trim -", page) == clean(sheet)
}
