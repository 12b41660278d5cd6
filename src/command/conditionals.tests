// Conditional selectors, which have parts such as :hover and ::before.
import server/scenarios { run_command, write_file }
import /src/main { clean, found, run_on, small_page, with_tool }

test "a selector with :hover or ::before is unmatched if the rest of it is" with scenarios {
  sheet = `
    .gone:hover { top: 0 }
    b:hover { top: 0 }
    .old, .old:focus::before { top: 0 }
    .u:active, p { left: 0 }
    `
  expected = `
    Selectors that match nothing (4)
      s.css:1:1  .gone:hover  (the whole rule is unused)
      s.css:3:1  .old  (the whole rule is unused)
      s.css:3:7  .old:focus::before  (the whole rule is unused)
      s.css:4:1  .u:active  (keep the rest of the rule)

    Unchecked (1)
      s.css:2:1  b:hover  (:hover isn't supported)

    Checked 1 page at 800px: 4 unmatched selectors, 0 dead declarations, 0 not applied, 1 unchecked.
    `
  expect run_on(sheet + "\n") == found(expected + "\n")
}

test "parts such as :hover count as always true, even alone in a compound" with scenarios {
  sheet = `
    p > :hover { top: 0 }
    b > :hover { top: 0 }
    :focus-within > i { top: 0 }
    :after { top: 0 }
    p:empty { top: 0 }
    b:HOVER:first-child + b { top: 0 }
    `
  expected = `
    Selectors that match nothing (3)
      s.css:2:1  b > :hover  (the whole rule is unused)
      s.css:3:1  :focus-within > i  (the whole rule is unused)
      s.css:6:1  b:HOVER:first-child + b  (the whole rule is unused)

    Unchecked (3)
      s.css:1:1  p > :hover  (:hover isn't supported)
      s.css:4:1  :after  (:after isn't supported)
      s.css:5:1  p:empty  (:empty isn't supported)

    Checked 1 page at 800px: 3 unmatched selectors, 0 dead declarations, 0 not applied, 3 unchecked.
    `
  expect run_on(sheet + "\n") == found(expected + "\n")
}

test "a conditional selector defeats nothing, and one with an unsupported part stays unchecked"
    with scenarios {
  sheet = `
    b { color: red }
    b:hover { color: blue }
    .gone:not(.a) { top: 0 }
    .gone:hover::-moz-range-thumb { top: 0 }
    `
  expected = `
    Unchecked (3)
      s.css:2:1  b:hover  (:hover isn't supported)
      s.css:3:1  .gone:not(.a)  (:not(.a) isn't supported)
      s.css:4:1  .gone:hover::-moz-range-thumb  (::-moz-range-thumb isn't supported)

    Checked 1 page at 800px: 0 unmatched selectors, 0 dead declarations, 0 not applied, 3 unchecked.
    `
  expect run_on(sheet + "\n") == clean(expected + "\n")
}

test "a conditional selector is trimmed like any other" with scenarios {
  sheet = `
    i:hover, b:hover, u:focus { top: 0 }
    .gone a,
    .gone a:visited { color: red }
    @media print {
      .gone::before { content: "x" }
    }
    p::first-line { color: blue }
    `
  expected = `
    b:hover { top: 0 }
    p::first-line { color: blue }
    `
  expect run_on(sheet + "\n", "--trim -") == found(expected + "\n")
}

test "a conditional selector gets the usual warnings, and is matched on every page" with scenarios {
  sheet = `
    .gone:hover { top: 0 }
    @import "x.css";
    .old:hover { & b { top: 0 } }
    input:checked ~ b { top: 0 }
    `
  expected = `
    Selectors that match nothing (2)
      s.css:1:1  .gone:hover  (deleting it may switch on a later at-rule)
      s.css:3:1  .old:hover  (check its nested rules before you delete it)

    Unchecked (3)
      s.css:2:1  @import "x.css"  (@import isn't supported)
      s.css:3:14  & b  (nested rules aren't supported)
      s.css:4:1  input:checked ~ b  (:checked isn't supported)

    Checked 2 pages at 800px: 2 unmatched selectors, 0 dead declarations, 0 not applied, 3 unchecked.
    `
  with_tool(sheet + "\n", small_page, () => {
    write_file("q.html", "<!doctype html><title>t</title>\n<input type=checkbox><b>a</b>\n")
    expect run_command("s.css p.html q.html -w 800") == found(expected + "\n")
  })
}
