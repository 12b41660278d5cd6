// --keep, and the attribute `open`, which is always kept.
import server/scenarios { run_command }
import /src/main { clean, found, refusal, run_on, with_tool }

test "a selector that tests a kept name is unchecked, and defeats nothing" with scenarios {
  sheet = `
    p { color: red }
    p.a { color: blue }
    .is-open b, .gone { top: 0 }
    b[aria-expanded=true] { top: 0 }
    [class^=icon] { top: 0 }
    .is-open:hover { top: 0 }
    .isle { top: 0 }
    `
  expected = `
    Selectors that match nothing (2)
      s.css:3:13  .gone  (keep the rest of the rule)
      s.css:7:1  .isle  (the whole rule is unused)

    Unchecked (5)
      s.css:2:1  p.a  (kept for scripts)
      s.css:3:1  .is-open b  (kept for scripts)
      s.css:4:1  b[aria-expanded=true]  (kept for scripts)
      s.css:5:1  [class^=icon]  (kept for scripts)
      s.css:6:1  .is-open:hover  (:hover isn't supported)

    Checked 1 page at 800px: 2 unmatched selectors, 0 dead declarations, 0 not applied, 5 unchecked.
    `
  expect run_on(sheet + "\n", "--keep .A --keep '.is-*' --keep '[aria-*]'")
    == found(expected + "\n")
}

test "[open] is kept without being asked for, on any element" with scenarios {
  sheet = `
    summary { color: gray }
    details[open] > summary { color: red }
    dialog[OPEN] { top: 0 }
    [opened] { top: 0 }
    `
  page = "<!doctype html>\n<details><summary>x</summary>y</details>\n"
  expected = `
    Selectors that match nothing (1)
      s.css:4:1  [opened]  (the whole rule is unused)

    Unchecked (2)
      s.css:2:1  details[open] > summary  (kept for scripts)
      s.css:3:1  dialog[OPEN]  (kept for scripts)

    Checked 1 page at 800px: 1 unmatched selector, 0 dead declarations, 0 not applied, 2 unchecked.
    `
  for options in ["", "--keep '[open]'", "--keep .a"] {
    expect run_on(sheet + "\n", options, page) == found(expected + "\n")
  }
}

test "trimming leaves the styles of a <details> both open and closed" with scenarios {
  state = each("", "open")
  sheet = `summary { color: gray } details[open] > summary { color: red }`
  page = "<!doctype html>\n<details {state}><summary>x</summary>y</details>\n"
  expect run_on(sheet, "--trim -", page) == clean(sheet)
}

test "a name that can't be kept is refused" with scenarios {
  with_tool(() => {
    expect run_command("s.css p.html -w 800 --keep .a --keep open")
      == refusal("--keep open: isn't a name such as .open, .is-*, [aria-expanded] or [data-*]")
    expect run_command("s.css p.html -w 800 --keep '[i*]'")
      == refusal("--keep [i*]: can't cover the attribute class, id or style")
  })
}

test "two names in one --keep are refused" with scenarios {
  name = each(".a,.b", ".a.b")
  with_tool(() => {
    advice = "give each its own --keep, or escape the , or ."
    expect run_command("s.css p.html -w 800 --keep {name}")
      == refusal("--keep {name}: looks like several names, so {advice}")
  })
}
