// These tests run the real main on a simulated machine. This file has the arguments and exit codes,
// and the helpers for the tests in command/, which has a file for each other subject.
import server/scenarios { CommandResult, run_command, start_command, write_file }

const sample_sheet = `
  @charset "utf-8";
  /* Every part of the format is here, for the tests that damage it. */
  ul > li + li, a[href^="/" i] ~ .caf\e9:last-child { margin: 0 auto; background: url(a;b) }
  p { color: red }
  @media screen and (min-width: 37.5em), (1px < width <= 2px) { #top p { color: blue !important } }
  `

const sample_page = `
  <!doctype html><title>Café</title>
  <div id="top"><p style="top: 0">A &amp; B<table><tr><td><svg><path/></svg></table></div>
  <ul><li><a href="/"></a><b class="café"></b><li></ul>
  `

pub const small_page = "<!doctype html><title>t</title>\n<p class=a><b class=x>a</b>\n"

// Plays a scene on a machine that has the tool, a sheet in s.css and a page in p.html.
pub fn with_tool(sheet: Str = sample_sheet, page: Str = sample_page, scene: fn()) {
  scenarios.run(main, autostart: false, files: [("s.css", sheet), ("p.html", page)], scene)
}

// Runs the tool once at 800px, on a machine of its own.
pub fn run_on(sheet: Str, options: Str = "", page: Str = small_page) -> CommandResult {
  var outcome = CommandResult {}
  with_tool(sheet, page, () => { outcome = run_command("s.css p.html -w 800 {options}") })
  outcome
}

// These are the three ways that a run ends.
pub fn clean(stdout: Str) -> CommandResult { CommandResult { exit_code: 0, stdout } }
pub fn found(stdout: Str) -> CommandResult { CommandResult { exit_code: 1, stdout } }

pub fn refusal(message: Str) -> CommandResult {
  CommandResult { exit_code: 2, stderr: "deadstyle: {message}\n" }
}

pub const nothing_found =
  "0 unmatched selectors, 0 dead declarations, 0 not applied, 0 unchecked.\n"

test "a sheet that's all in use exits with 0" with scenarios {
  with_tool(() => {
    expect run_command("s.css p.html p.html -w 600 --width 599 -w 600")
      == clean("Checked 2 pages at 599px, 600px: {nothing_found}")
  })
}

test "a dead declaration exits with 1" with scenarios {
  with_tool(() => {
    write_file("empty.html", "<html>")
    result = run_command("s.css empty.html p.html -w 600")
    expect result.exit_code == 1 and result.stderr == ""
    expect result.stdout.contains(
      "  s.css:4:5  p \{ color: red }\n      loses to s.css:5:72  @media"
    )
    expect result.stdout.contains("which is !important; at 600px; as on p.html:2\n")
  })
}

test "a page and a width are required" with scenarios {
  with_tool(() => {
    expect run_command("s.css -w 1") == refusal("PAGE: name at least one page (see --help)")
    expect run_command("s.css p.html")
      == refusal("--width: give at least one screen width (see --help)")
    expect run_command("s.css p.html -w 0") == refusal("--width: must be above 0 (see --help)")
    expect run_command("s.css p.html -w wide").exit_code == 2
  })
}

test "a reader that goes away ends the tool with 141" with scenarios {
  with_tool(() => {
    process = start_command("s.css p.html -w 1")
    process.close_output()
    expect process.wait_for_exit(1m) == 141
  })
}
