// These tests run the real main on a simulated machine.
import server/scenarios {
  CommandResult, main_host, read_file, run_command, start_command, write_file,
}

const sample_sheet = `
  @charset "utf-8";
  /* Every part of the format is here, for the tests that damage it. */
  ul > li + li, a[href^="/" i] ~ .caf\e9:last-child { margin: 0 auto; background: url(a;b) }
  p { color: red }
  @media screen and (min-width: 37.5em), (1px < width <= 2px) { #top p { color: blue !important } }
  `

const sample_page = `
  <!doctype html><title>Café</title>
  <div id="top"><p style="top: 0">A &amp; B<table><tr><td><svg><path/></svg></table></div>
  <ul><li><a href="/"></a><b class="café"></b><li></ul>
  `

const small_page = "<!doctype html><title>t</title>\n<p class=a><b class=x>a</b>\n"

// Plays a scene on a machine that has the tool, a sheet in s.css and a page in p.html.
fn with_tool(sheet: Str = sample_sheet, page: Str = sample_page, scene: fn()) {
  scenarios.run(main, autostart: false, files: [("s.css", sheet), ("p.html", page)], scene)
}

// Runs the tool once at 800px, on a machine of its own.
fn run_on(sheet: Str, options: Str = "", page: Str = small_page) -> CommandResult {
  var outcome = CommandResult {}
  with_tool(sheet, page, () => { outcome = run_command("s.css p.html -w 800 {options}") })
  outcome
}

// These are the three ways that a run ends.
fn clean(stdout: Str) -> CommandResult { CommandResult { exit_code: 0, stdout } }
fn found(stdout: Str) -> CommandResult { CommandResult { exit_code: 1, stdout } }

fn refusal(message: Str) -> CommandResult {
  CommandResult { exit_code: 2, stderr: "deadstyle: {message}\n" }
}

const nothing_found = "0 unmatched selectors, 0 dead declarations, 0 not applied, 0 unchecked.\n"

test "a sheet that's all in use exits with 0" with scenarios {
  with_tool(() => {
    expect run_command("s.css p.html p.html -w 600 --width 599 -w 600")
      == clean("Checked 2 pages at 599px, 600px: {nothing_found}")
  })
}

test "a dead declaration exits with 1" with scenarios {
  with_tool(() => {
    write_file("empty.html", "<html>")
    result = run_command("s.css empty.html p.html -w 600")
    expect result.exit_code == 1 and result.stderr == ""
    expect result.stdout.contains(
      "  s.css:4:5  p \{ color: red }\n      loses to s.css:5:72  @media"
    )
    expect result.stdout.contains("which is !important; at 600px; as on p.html:2\n")
  })
}

test "a byte order mark and a page's own charset are honored" with scenarios {
  with_tool(() => {
    write_file("bom.css", "\u{feff}.é \{ top: 0 }")
    write_file("old.html", concat(["<meta charset=latin1><p class=", [0xe9], ">"]))
    expect run_command("bom.css old.html -w 1") == clean("Checked 1 page at 1px: {nothing_found}")
  })
}

test "input that can't be trusted gives no report" with scenarios {
  with_tool(() => {
    write_file("bad.css", "\n a \{")
    write_file("bad.html", "\n</b>")
    write_file("binary", [0xc3, 0x28])
    expect run_command("x p.html -w 1") == refusal("x: no such file or folder")
    expect run_command("s.css p.html x -w 1") == refusal("x: no such file or folder")
    expect run_command("bad.css p.html -w 1") == refusal("bad.css:2:4: this \{ is never closed")
    expect run_command("s.css p.html bad.html -w 1") == refusal("bad.html:2: </b> closes nothing")
    expect run_command("binary p.html -w 1").exit_code == 2
    expect run_command("s.css binary -w 1")
      == refusal("binary: isn't valid in UTF-8, or in a charset that it names")
  })
}

test "a page and a width are required" with scenarios {
  with_tool(() => {
    expect run_command("s.css -w 1") == refusal("PAGE: name at least one page (see --help)")
    expect run_command("s.css p.html")
      == refusal("--width: give at least one screen width (see --help)")
    expect run_command("s.css p.html -w 0") == refusal("--width: must be above 0 (see --help)")
    expect run_command("s.css p.html -w wide").exit_code == 2
  })
}

test "a reader that goes away ends the tool with 141" with scenarios {
  with_tool(() => {
    process = start_command("s.css p.html -w 1")
    process.close_output()
    expect process.wait_for_exit(1m) == 141
  })
}

test "a second sheet, an empty file or a failed download isn't a page" with scenarios {
  with_tool(() => {
    write_file("a.css", ".a \{ color: red }\n.cart \{ color: blue }\n")
    write_file("b.css", `.gone { background: url("data:image/svg+xml,<svg><path/></svg>") }`)
    write_file("p.html", small_page)
    expect run_command("a.css b.css p.html -w 800") == refusal("b.css: isn't an HTML page")

    write_file("shop.html", "")
    expect run_command("a.css p.html shop.html -w 800") == refusal("shop.html: isn't an HTML page")

    write_file("shop.html", "\n\{\"error\":\"not found\"}\n")
    expect run_command("a.css shop.html p.html -w 800") == refusal("shop.html: isn't an HTML page")
  })
}

test "a page that ends inside a tag, a comment or a doctype gets no report and no trimmed sheet"
    with scenarios {
  (source, line) = each(
    ("<!doctype html>\n<html><head><title>Shop</title></head>\n<body><div\nclass=\"cart\"", 3),
    ("<!doctype html>\n<p>x\n<!-- the cart\n<div class=cart>y</div>\n", 3),
    ("<!doctype html>\n<p class=\"a>x\n<div class=cart>y</div>\n", 2),
    ("<!doct", 1),
    ("<", 1),
    ("<p>x\n</p", 2),
    ("<p>x\n<", 2),
    ("<p>x\n</", 2),
  )
  with_tool(".cart \{ color: red }\n", () => {
    write_file("q.html", source)
    for arguments in ["q.html --trim -", "p.html q.html", "q.html p.html --trim out.css"] {
      expect run_command("s.css {arguments} -w 800")
        == refusal("q.html:{line}: the page ends inside the tag or comment that begins here")
    }

    expect read_file("out.css") is none
  })
}

test "a page isn't a sheet" with scenarios {
  with_tool(() => {
    write_file("about.html", "\u{feff}\n{small_page}")
    write_file("home.html", small_page)
    expect run_command("about.html home.html -w 800") == refusal("about.html: isn't a style sheet")
  })
}

test "a sheet may begin with <!--, and neither kind of file goes by its name" with scenarios {
  with_tool(() => {
    write_file("old.txt", "\n<!--\np \{ color: red }\n-->\n")
    write_file("saved", "\u{feff} \t\r\n\u{c}<!-- saved -->\n<p>a\n")
    expect run_command("old.txt saved -w 800") == clean("Checked 1 page at 800px: {nothing_found}")
  })
}

test "an unmatched selector warns of its rule's nested rules" with scenarios {
  sheet = `#gone, p { & b { color: red } } p b.x { color: blue }`
  expected = `
    Selectors that match nothing (1)
      s.css:1:1  #gone  (check its nested rules before you delete it)

    Unchecked (1)
      s.css:1:12  & b  (nested rules aren't supported)

    Checked 1 page at 800px: 1 unmatched selector, 0 dead declarations, 0 not applied, 1 unchecked.
    `
  expect run_on(sheet) == found(expected + "\n")
}

test "an unused rule before an @import warns that deleting it may switch that on" with scenarios {
  sheet = ".gone \{ top: 0 }\n.u, p \{ top: 0 }\n@import \"x.css\";\n.old \{ top: 0 }\n"
  expected = `
    Selectors that match nothing (3)
      s.css:1:1  .gone  (deleting it may switch on a later at-rule)
      s.css:2:1  .u  (keep the rest of the rule)
      s.css:4:1  .old  (the whole rule is unused)

    Unchecked (1)
      s.css:3:1  @import "x.css"  (@import isn't supported)

    Checked 1 page at 800px: 3 unmatched selectors, 0 dead declarations, 0 not applied, 1 unchecked.
    `
  expect run_on(sheet) == found(expected + "\n")
}

test "a missing unit, broken arithmetic or a vendor prefix is listed as unchecked" with scenarios {
  sheet = `
    p { animation-duration: 1s; grid-row-gap: 1px; display: block; width: 1px; grid-column: 1 }
    p.a {
      animation-duration: 300;
      grid-row-gap: 16;
      display: -khtml-box;
      width: round(50%+8px, 1px);
      grid-column: 2
    }
    `
  page = "<!doctype html>\n<p class=a>x\n"
  expected = `
    Declarations that match but never win (1)
      s.css:1:76  p { grid-column: 1 }
          loses to s.css:7:3  p.a { grid-column: 2 }
            which is more specific; at 800px; as on p.html:2

    Unchecked (4)
      s.css:3:3  animation-duration: 300  (a browser may reject 300 here)
      s.css:4:3  grid-row-gap: 16  (a browser may reject 16 here)
      s.css:5:3  display: -khtml-box  (a browser may reject -khtml-box here)
      s.css:6:3  width: round(50%+8px, 1px)  (a browser may reject round(50%+8px, 1px) here)

    Checked 1 page at 800px: 0 unmatched selectors, 1 dead declaration, 0 not applied, 4 unchecked.
    `
  expect run_on(sheet + "\n", page: page) == found(expected + "\n")
}

test "broken arithmetic gets nothing cut, but sound arithmetic does" with scenarios {
  rival = `p.a { transform: translateX(-50%+8px); width: 100%-8px; height: round(50% + 8px, 1px) }`
  sheet = "p \{ transform: none; width: 1px; height: 1px; top: 0 }\n{rival}\n"
  page = "<!doctype html>\n<p class=a>x\n"
  expected = "p \{ transform: none; width: 1px; top: 0 }\n{rival}\n"
  expect run_on(sheet, "--trim -", page) == found(expected)
}

test "a selector that tests a kept name is unchecked, and defeats nothing" with scenarios {
  sheet = `
    p { color: red }
    p.a { color: blue }
    .is-open b, .gone { top: 0 }
    b[aria-expanded=true] { top: 0 }
    [class^=icon] { top: 0 }
    .is-open:hover { top: 0 }
    .isle { top: 0 }
    `
  expected = `
    Selectors that match nothing (2)
      s.css:3:13  .gone  (keep the rest of the rule)
      s.css:7:1  .isle  (the whole rule is unused)

    Unchecked (5)
      s.css:2:1  p.a  (kept for scripts)
      s.css:3:1  .is-open b  (kept for scripts)
      s.css:4:1  b[aria-expanded=true]  (kept for scripts)
      s.css:5:1  [class^=icon]  (kept for scripts)
      s.css:6:1  .is-open:hover  (:hover isn't supported)

    Checked 1 page at 800px: 2 unmatched selectors, 0 dead declarations, 0 not applied, 5 unchecked.
    `
  expect run_on(sheet + "\n", "--keep .A --keep '.is-*' --keep '[aria-*]'")
    == found(expected + "\n")
}

test "[open] is kept without being asked for, on any element" with scenarios {
  sheet = `
    summary { color: gray }
    details[open] > summary { color: red }
    dialog[OPEN] { top: 0 }
    [opened] { top: 0 }
    `
  page = "<!doctype html>\n<details><summary>x</summary>y</details>\n"
  expected = `
    Selectors that match nothing (1)
      s.css:4:1  [opened]  (the whole rule is unused)

    Unchecked (2)
      s.css:2:1  details[open] > summary  (kept for scripts)
      s.css:3:1  dialog[OPEN]  (kept for scripts)

    Checked 1 page at 800px: 1 unmatched selector, 0 dead declarations, 0 not applied, 2 unchecked.
    `
  for options in ["", "--keep '[open]'", "--keep .a"] {
    expect run_on(sheet + "\n", options, page) == found(expected + "\n")
  }
}

test "trimming leaves the styles of a <details> both open and closed" with scenarios {
  state = each("", "open")
  sheet = `summary { color: gray } details[open] > summary { color: red }`
  page = "<!doctype html>\n<details {state}><summary>x</summary>y</details>\n"
  expect run_on(sheet, "--trim -", page) == clean(sheet)
}

test "a name that can't be kept is refused" with scenarios {
  with_tool(() => {
    expect run_command("s.css p.html -w 800 --keep .a --keep open")
      == refusal("--keep open: isn't a name such as .open, .is-*, [aria-expanded] or [data-*]")
    expect run_command("s.css p.html -w 800 --keep '[i*]'")
      == refusal("--keep [i*]: can't cover the attribute class, id or style")
  })
}

test "two names in one --keep are refused" with scenarios {
  name = each(".a,.b", ".a.b")
  with_tool(() => {
    advice = "give each its own --keep, or escape the , or ."
    expect run_command("s.css p.html -w 800 --keep {name}")
      == refusal("--keep {name}: looks like several names, so {advice}")
  })
}

test "a selector that only keeps a typo from taking effect is marked so" with scenarios {
  sheet = ".w-1\\.5 \{ top: 0 }\n.gone, @font-face \{ font-family: x }\n"
  expected = `
    Selectors that match nothing (1)
      s.css:2:1  .gone  (deleting it may switch on what follows)

    Unchecked (2)
      s.css:1:1  .w-1\.5  (kept for scripts)
      s.css:2:8  @font-face  (@font-face isn't supported)

    Checked 1 page at 800px: 1 unmatched selector, 0 dead declarations, 0 not applied, 2 unchecked.
    `
  expect run_on(sheet, "--keep .w-1.5") == found(expected + "\n")
}

test "a rule that begins like a custom property defeats nothing" with scenarios {
  sheet = "p \{ color: red }\n--a:hover, p \{ color: blue }\n"
  page = "<!doctype html>\n<p>x\n"
  expected = `
    Unchecked (1)
      s.css:2:1  --a:hover  (a browser drops its rule)

    Checked 1 page at 800px: 0 unmatched selectors, 0 dead declarations, 0 not applied, 1 unchecked.
    `
  expect run_on(sheet, page: page) == clean(expected + "\n")
  expect run_on(sheet, "--trim -", page) == clean(sheet)
}

test "a rule before a late @charset is marked so, unless the file has a byte order mark"
    with scenarios {
  (mark, note) =
    each(("", "deleting it may switch on what follows"), ("\u{feff}", "the whole rule is unused"))
  sheet = mark + `.gone {}@charset "latin1";`
  expect run_on(sheet).stdout.lines()[1] == "  s.css:1:1  .gone  ({note})"
}

test "--trim - prints the trimmed sheet in place of the report" with scenarios {
  sheet = `
    /* base */
    h5,
    p,
    h6 {
      color: red;
      top: 0; /* why */
      margin-top: 1px
    }

    .gone { left: 0 }

    @media print {
      /* none */
      .old { left: 0 }
    }

    b { color: red }
    .u,b:hover,.v{left:0}
    p.a, b.x { color: blue; margin: 0 }
    `
  expected = `
    /* base */
    p {
      top: 0; /* why */
    }
    b:hover{left:0}
    p.a, b.x { color: blue; margin: 0 }
    `
  expect run_on(sheet + "\n", "--trim -") == found(expected + "\n")
}

test "--trim writes a new file, says so, and never replaces it" with scenarios {
  sheet = `
    p { color: red; top: 0 }
    .gone { left: 0 }
    p.a { color: blue }
    `
  expected = `
    Selectors that match nothing (1)
      s.css:2:1  .gone  (the whole rule is unused)

    Declarations that match but never win (1)
      s.css:1:5  p { color: red }
          loses to s.css:3:7  p.a { color: blue }
            which is more specific; at 800px; as on p.html:2

    Checked 1 page at 800px: 1 unmatched selector, 1 dead declaration, 0 not applied, 0 unchecked.
    Wrote out.css: kept 33 of 63 bytes.
    `
  with_tool(sheet + "\n", small_page, () => {
    expect run_command("s.css p.html -w 800 --trim out.css") == found(expected + "\n")

    expect run_command("s.css p.html -w 800 --keep .gone --trim out.css")
      == refusal("out.css: it already exists")
    expect read_file("out.css") == "p \{ top: 0 }\np.a \{ color: blue }\n"
  })
}

test "fallbacks, what may win under other media and line ends all stay" with scenarios {
  sheet = `
    p { height: 100vh; height: 100dvh; color: red; left: 0 }
    @media screen { p { left: 1px } }
    @media (min-width: 600px) { p { color: blue; top: 0 } }
    @media (min-width: 600px) { p.a { top: 1px } b { top: 0 } }
    b.x { top: 2px }
    `
  expected = `
    p { height: 100vh; height: 100dvh; color: red; left: 0 }
    @media screen { p { left: 1px } }
    @media (min-width: 600px) { p { color: blue; } }
    @media (min-width: 600px) { p.a { top: 1px } }
    b.x { top: 2px }
    `
  saved = (sheet + "\n").replace("\n", "\r\n")
  expect run_on(saved, "--trim -") == found((expected + "\n").replace("\n", "\r\n"))
}

test "a declaration that loses to a style attribute stays, though it's reported" with scenarios {
  sheet = `
    .menu { display: flex; color: red }
    ul.menu { color: blue }
    .gone { top: 0 }
    `
  expected = `
    .menu { display: flex; }
    ul.menu { color: blue }
    `
  page = "<!doctype html>\n<ul class=menu style=\"display:none\"><li>x</ul>\n"
  expect run_on(sheet + "\n", "--trim -", page) == found(expected + "\n")
  expect run_on(sheet + "\n", page: page).stdout
    .contains(".menu \{ display: flex }\n      loses to the element's style attribute\n")
}

test "it stays even if only one part loses so, on one element" with scenarios {
  winner = "p \{ margin: 8px; color: blue }\n"
  sheet = "p \{ margin: 4px; color: red }\n{winner}"
  page = "<!doctype html>\n<p>x\n<p style=\"margin-top: 0\">y\n"
  expect run_on(sheet, "--trim -", page) == found("p \{ margin: 4px; }\n{winner}")
}

test "what's before an @import, beside a nested rule or kept for scripts stays" with scenarios {
  sheet = `
    .old { top: 0 }
    @import "x.css";
    #gone, p { color: red; & b { top: 0 } }
    .gone, .md\:open, b { left: 0 }
    .gone { top: 0 }
    p.a, b.x { color: blue; left: 1px }
    `
  expected = `
    .old { top: 0 }
    @import "x.css";
    #gone, p { color: red; & b { top: 0 } }
    .md\:open, b { left: 0 }
    p.a, b.x { color: blue; left: 1px }
    `
  expect run_on(sheet + "\n", "--keep .md:open --trim -") == found(expected + "\n")
}

test "a selector with :hover or ::before is unmatched if the rest of it is" with scenarios {
  sheet = `
    .gone:hover { top: 0 }
    b:hover { top: 0 }
    .old, .old:focus::before { top: 0 }
    .u:active, p { left: 0 }
    `
  expected = `
    Selectors that match nothing (4)
      s.css:1:1  .gone:hover  (the whole rule is unused)
      s.css:3:1  .old  (the whole rule is unused)
      s.css:3:7  .old:focus::before  (the whole rule is unused)
      s.css:4:1  .u:active  (keep the rest of the rule)

    Unchecked (1)
      s.css:2:1  b:hover  (:hover isn't supported)

    Checked 1 page at 800px: 4 unmatched selectors, 0 dead declarations, 0 not applied, 1 unchecked.
    `
  expect run_on(sheet + "\n") == found(expected + "\n")
}

test "such parts count as always true, even alone in a compound" with scenarios {
  sheet = `
    p > :hover { top: 0 }
    b > :hover { top: 0 }
    :focus-within > i { top: 0 }
    :after { top: 0 }
    p:empty { top: 0 }
    b:HOVER:first-child + b { top: 0 }
    `
  expected = `
    Selectors that match nothing (3)
      s.css:2:1  b > :hover  (the whole rule is unused)
      s.css:3:1  :focus-within > i  (the whole rule is unused)
      s.css:6:1  b:HOVER:first-child + b  (the whole rule is unused)

    Unchecked (3)
      s.css:1:1  p > :hover  (:hover isn't supported)
      s.css:4:1  :after  (:after isn't supported)
      s.css:5:1  p:empty  (:empty isn't supported)

    Checked 1 page at 800px: 3 unmatched selectors, 0 dead declarations, 0 not applied, 3 unchecked.
    `
  expect run_on(sheet + "\n") == found(expected + "\n")
}

test "such a selector defeats nothing, and one with any other unsupported part stays unchecked"
    with scenarios {
  sheet = `
    b { color: red }
    b:hover { color: blue }
    .gone:not(.a) { top: 0 }
    .gone:hover::-moz-range-thumb { top: 0 }
    `
  expected = `
    Unchecked (3)
      s.css:2:1  b:hover  (:hover isn't supported)
      s.css:3:1  .gone:not(.a)  (:not(.a) isn't supported)
      s.css:4:1  .gone:hover::-moz-range-thumb  (::-moz-range-thumb isn't supported)

    Checked 1 page at 800px: 0 unmatched selectors, 0 dead declarations, 0 not applied, 3 unchecked.
    `
  expect run_on(sheet + "\n") == clean(expected + "\n")
}

test "such a selector is trimmed like any other" with scenarios {
  sheet = `
    i:hover, b:hover, u:focus { top: 0 }
    .gone a,
    .gone a:visited { color: red }
    @media print {
      .gone::before { content: "x" }
    }
    p::first-line { color: blue }
    `
  expected = `
    b:hover { top: 0 }
    p::first-line { color: blue }
    `
  expect run_on(sheet + "\n", "--trim -") == found(expected + "\n")
}

test "such a selector gets the usual warnings, and is matched on every page" with scenarios {
  sheet = `
    .gone:hover { top: 0 }
    @import "x.css";
    .old:hover { & b { top: 0 } }
    input:checked ~ b { top: 0 }
    `
  expected = `
    Selectors that match nothing (2)
      s.css:1:1  .gone:hover  (deleting it may switch on a later at-rule)
      s.css:3:1  .old:hover  (check its nested rules before you delete it)

    Unchecked (3)
      s.css:2:1  @import "x.css"  (@import isn't supported)
      s.css:3:14  & b  (nested rules aren't supported)
      s.css:4:1  input:checked ~ b  (:checked isn't supported)

    Checked 2 pages at 800px: 2 unmatched selectors, 0 dead declarations, 0 not applied, 3 unchecked.
    `
  with_tool(sheet + "\n", small_page, () => {
    write_file("q.html", "<!doctype html><title>t</title>\n<input type=checkbox><b>a</b>\n")
    expect run_command("s.css p.html q.html -w 800") == found(expected + "\n")
  })
}

test "the file is written even if nothing is cut, with its byte order mark" with scenarios {
  sheet = "\u{feff}p \{ content: '\u{1b}é' }{" ".repeat(1000)}"
  with_tool(sheet, () => {
    wrote = "Wrote out.css: kept 1,023 of 1,023 bytes.\n"
    expect run_command("s.css p.html -w 1 --trim out.css")
      == clean("Checked 1 page at 1px: {nothing_found}{wrote}")
    expect read_file("out.css") == sheet

    write_file("s.css", sheet + `.gone {}`)
    expect run_command("s.css p.html -w 1 --trim -") == found(sheet.trim_end())
  })
}

fn all_files() -> Map<Text, List<u8>> {
  var files = Map<Text, List<u8>>()
  main_host().edit_disk(disk => { files = copy disk.files })

  // The fake disk still holds a file that was removed while it was open, under a key that's no
  // path.
  files.retain((path, _) => not path.starts_with("\u{0}"))
  files
}

test "a refusal prints nothing, and leaves no file made or changed" with scenarios {
  with_tool(() => {
    write_file("bad.html", "</b>")
    before = all_files()
    for (arguments, culprit) in [
      ("s.css p.html --trim s.css", "s.css"),
      ("s.css p.html --trim p.html", "p.html"),
      ("s.css p.html --trim nowhere/out.css", "nowhere/out.css"),
      ("s.css p.html bad.html --trim out.css", "bad.html"),
      ("s.css p.html bad.html --trim -", "bad.html"),
      ("p.html p.html --trim out.css", "p.html"),
      ("s.css p.html --keep open --trim out.css", "open"),
      ("s.css p.html --keep open --trim -", "open"),
    ] {
      result = run_command("{arguments} -w 1")
      expect result.exit_code == 2 and result.stdout == "" and result.stderr.contains(culprit)
      expect all_files() == before
    }
  })
}

test "whichever step of the write fails, there's a report and a whole file or neither"
    with scenarios {
  step = each(0..10)
  with_tool(`p {} .gone {}`, () => {
    var expected = all_files()
    main_host().edit_disk(disk => { disk.failing_changes = [step] })
    result = run_command("s.css p.html -w 1 --trim out.css")
    if result.exit_code == 2 {
      expect result.stdout == "" and all_files() == expected
    } else {
      expect result.exit_code == 1 and read_file("out.css") == `p {}`
    }
  })
}

test "of two runs that write the same file at once, one is refused" with scenarios {
  with_tool(() => {
    write_file("other.css", `p {} .gone {}`)
    scenarios.check_concurrent(
      "s.css p.html -w 1 --trim out.css",
      "other.css p.html -w 1 --trim out.css",
    )
  })
}

// The tests below draw how a file begins, and what it's called.

table Blank       | text: Str {
  space           | " "
  tab             | "\t"
  form_feed       | "\u{c}"
  line_feed       | "\n"
  carriage_return | "\r"
}

// The apostrophe makes `tag` an error in CSS.
table Content    | text: Str                     | is_page: Bool | is_sheet: Bool {
  doctype        | "<!doctype html><p>"          | true          | false
  tag            | "<p>it's"                     | true          | false
  xml            | "<?xml version='1.0'?><html>" | true          | false
  bracket        | "< "                          | true          | false
  half_comment   | "<!- a -><p>"                 | true          | false
  comment        | "<!-- saved --><p>"           | true          | true
  nothing        | ""                            | false         | true
  rule           | `p { content: "<p>" }`        | false         | true
  css_comment    | "/* <p> */"                   | false         | true
  json           | `{"error":"not found"}`       | false         | true
  words          | "Not found<p>"                | false         | true
  entity         | "&lt;p>"                      | false         | true
  vertical_tab   | "\u{b}<p>"                    | false         | true
  no_break_space | "\u{a0}<p>"                   | false         | true
  null           | "\u{0}<p>"                    | false         | true
  late_mark      | " \u{feff}<p>"                | false         | true
}

table Name | text: Str {
  css      | "x.css"
  html     | "x.html"
  bare     | "x"
}

type Encoding = plain | utf8_with_mark | utf16_little | utf16_big

fn encode(text: Str, encoding: Encoding) -> List<u8> {
  marked = "\u{feff}{text}"
  match encoding {
    :plain => copy text.bytes
    :utf8_with_mark => copy marked.bytes
    :utf16_little => marked.to_utf16().flat_map(unit => copy unit.le_bytes()[..])
    :utf16_big => marked.to_utf16().flat_map(unit => copy unit.be_bytes()[..])
  }
}

type FewPages = Int where 0 <= it <= 2

test "only a file that begins with markup counts as a page, wherever it comes" (
  blanks: List<Blank>,
  encoding: Encoding,
  name: Name,
  before: FewPages,
  after: FewPages,
) with scenarios {
  with_tool("body \{ top: 0 }", () => {
    files = "{"p.html ".repeat(before)}{name.text}{" p.html".repeat(after)}"
    count = (before + 1 + after).with_noun("page", "pages")
    for content in Content.all {
      write_file(name.text, encode(blanks.map(each => each.text).join("") + content.text, encoding))
      expected = if content.is_page {
        clean("Checked {count} at 1px: {nothing_found}")
      } else {
        refusal("{name.text}: isn't an HTML page")
      }

      expect run_command("s.css {files} -w 1") == expected
    }
  })
}

test "a file is refused as the sheet just if it begins with markup other than <!--" (
  blanks: List<Blank>,
  has_mark: Bool,
  name: Name,
) with scenarios {
  with_tool(() => {
    encoding: Encoding = if has_mark { :utf8_with_mark } else { :plain }
    for content in Content.all {
      write_file(name.text, encode(blanks.map(each => each.text).join("") + content.text, encoding))
      result = run_command("{name.text} p.html -w 1")
      if content.is_sheet {
        expect result.exit_code == 0 and result.stdout.contains("Checked 1 page at 1px")
      } else {
        expect result == refusal("{name.text}: isn't a style sheet")
      }
    }
  })
}
