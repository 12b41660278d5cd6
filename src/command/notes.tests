// The notes that warn against deleting an unmatched selector.
import server/scenarios { read_file, run_command }
import /src/main { found, run_on, with_tool }

test "an unmatched selector warns of its rule's nested rules" with scenarios {
  sheet = `#gone, p { & b { color: red } } p b.x { color: blue }`
  expected = `
    Selectors that match nothing (1)
      s.css:1:1  #gone  (check its nested rules before you delete it)

    Unchecked (1)
      s.css:1:12  & b  (nested rules aren't supported)

    Checked 1 page at 800px: 1 unmatched selector, 0 dead declarations, 0 not applied, 1 unchecked.
    `
  expect run_on(sheet) == found(expected + "\n")
}

test "an unused rule before an @import warns that deleting it may switch that on" with scenarios {
  sheet = ".gone \{ top: 0 }\n.u, p \{ top: 0 }\n@import \"x.css\";\n.old \{ top: 0 }\n"
  expected = `
    Selectors that match nothing (3)
      s.css:1:1  .gone  (deleting it may switch on a later at-rule)
      s.css:2:1  .u  (keep the rest of the rule)
      s.css:4:1  .old  (the whole rule is unused)

    Unchecked (1)
      s.css:3:1  @import "x.css"  (@import isn't supported)

    Checked 1 page at 800px: 3 unmatched selectors, 0 dead declarations, 0 not applied, 1 unchecked.
    `
  expect run_on(sheet) == found(expected + "\n")
}

test "an unmatched selector that keeps a typo from taking effect warns of what follows"
    with scenarios {
  sheet = ".w-1\\.5 \{ top: 0 }\n.gone, @font-face \{ font-family: x }\n"
  expected = `
    Selectors that match nothing (1)
      s.css:2:1  .gone  (deleting it may switch on what follows)

    Unchecked (2)
      s.css:1:1  .w-1\.5  (kept for scripts)
      s.css:2:8  @font-face  (@font-face isn't supported)

    Checked 1 page at 800px: 1 unmatched selector, 0 dead declarations, 0 not applied, 2 unchecked.
    `
  expect run_on(sheet, "--keep .w-1.5") == found(expected + "\n")
}

test "a rule before a late @charset warns of what follows, unless the file has a byte order mark"
    with scenarios {
  (mark, note) =
    each(("", "deleting it may switch on what follows"), ("\u{feff}", "the whole rule is unused"))
  sheet = mark + `.gone {}@charset "latin1";`
  expect run_on(sheet).stdout.lines()[1] == "  s.css:1:1  .gone  ({note})"
}

test "--trim leaves a rule before a late @charset just if the report warns of it" with scenarios {
  rest = "@charset \"x\";p\{top:0}\n"
  (mark, note, trimmed, sizes) = each(
    ("", "deleting it may switch on what follows", ".gone\{}{rest}", "29 of 29"),
    ("\u{feff}", "the whole rule is unused", "\u{feff}{rest}", "25 of 32"),
  )
  expected = """
    Selectors that match nothing (1)
      s.css:1:1  .gone  ({note})

    Checked 1 page at 800px: 1 unmatched selector, 0 dead declarations, 0 not applied, 0 unchecked.
    Wrote out.css: kept {sizes} bytes.
    """
  with_tool("{mark}.gone\{}{rest}", "<!doctype html>\n<p>x\n", () => {
    expect run_command("s.css p.html -w 800 --trim out.css") == found(expected + "\n")
    expect read_file("out.css") == trimmed
  })
}
