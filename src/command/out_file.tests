// How --trim writes its file.
import server/scenarios { main_host, read_file, run_command, write_file }
import /src/main { clean, found, nothing_found, refusal, small_page, with_tool }

test "--trim writes a new file, says so, and never replaces it" with scenarios {
  sheet = `
    p { color: red; top: 0 }
    .gone { left: 0 }
    p.a { color: blue }
    `
  expected = `
    Selectors that match nothing (1)
      s.css:2:1  .gone  (the whole rule is unused)

    Declarations that match but never win (1)
      s.css:1:5  p { color: red }
          loses to s.css:3:7  p.a { color: blue }
            which is more specific; at 800px; as on p.html:2

    Checked 1 page at 800px: 1 unmatched selector, 1 dead declaration, 0 not applied, 0 unchecked.
    Wrote out.css: kept 33 of 63 bytes.
    `
  with_tool(sheet + "\n", small_page, () => {
    expect run_command("s.css p.html -w 800 --trim out.css") == found(expected + "\n")

    expect run_command("s.css p.html -w 800 --keep .gone --trim out.css")
      == refusal("out.css: it already exists")
    expect read_file("out.css") == "p \{ top: 0 }\np.a \{ color: blue }\n"
  })
}

test "--trim writes its file even if nothing is cut, with the sheet's byte order mark"
    with scenarios {
  sheet = "\u{feff}p \{ content: '\u{1b}é' }{" ".repeat(1000)}"
  with_tool(sheet, () => {
    wrote = "Wrote out.css: kept 1,023 of 1,023 bytes.\n"
    expect run_command("s.css p.html -w 1 --trim out.css")
      == clean("Checked 1 page at 1px: {nothing_found}{wrote}")
    expect read_file("out.css") == sheet

    write_file("s.css", sheet + `.gone {}`)
    expect run_command("s.css p.html -w 1 --trim -") == found(sheet.trim_end())
  })
}

fn all_files() -> Map<Text, List<u8>> {
  var files = Map<Text, List<u8>>()
  main_host().edit_disk(disk => { files = copy disk.files })

  // The fake disk still holds a file that was removed while it was open, under a key that's no
  // path.
  files.retain((path, _) => not path.starts_with("\u{0}"))
  files
}

test "a refusal prints nothing, and leaves no file made or changed" with scenarios {
  with_tool(() => {
    write_file("bad.html", "</b>")
    before = all_files()
    for (arguments, culprit) in [
      ("s.css p.html --trim s.css", "s.css"),
      ("s.css p.html --trim p.html", "p.html"),
      ("s.css p.html --trim nowhere/out.css", "nowhere/out.css"),
      ("s.css p.html bad.html --trim out.css", "bad.html"),
      ("s.css p.html bad.html --trim -", "bad.html"),
      ("p.html p.html --trim out.css", "p.html"),
      ("s.css p.html --keep open --trim out.css", "open"),
      ("s.css p.html --keep open --trim -", "open"),
    ] {
      result = run_command("{arguments} -w 1")
      expect result.exit_code == 2 and result.stdout == "" and result.stderr.contains(culprit)
      expect all_files() == before
    }
  })
}

test "whichever step of the write fails, there's a report and a whole file or neither"
    with scenarios {
  step = each(0..10)
  with_tool(`p {} .gone {}`, () => {
    var expected = all_files()
    main_host().edit_disk(disk => { disk.failing_changes = [step] })
    result = run_command("s.css p.html -w 1 --trim out.css")
    if result.exit_code == 2 {
      expect result.stdout == "" and all_files() == expected
    } else {
      expect result.exit_code == 1 and read_file("out.css") == `p {}`
    }
  })
}

test "of two runs that write the same file at once, one is refused" with scenarios {
  with_tool(() => {
    write_file("other.css", `p {} .gone {}`)
    scenarios.check_concurrent(
      "s.css p.html -w 1 --trim out.css",
      "other.css p.html -w 1 --trim out.css",
    )
  })
}
