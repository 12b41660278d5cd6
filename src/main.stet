// deadstyle SHEET PAGE... --width PIXELS... [--keep NAME]...
//
// Reads the files, audits the sheet against each page, and prints the report.
import cli
import io
import system
import extra/mime
import ./audit { Audit }
import ./keeping
import ./pages { Page }
import ./report { Report }
import ./sheets

// Finds the parts of a style sheet that select nothing on the saved pages, or always lose there.
// Exits with 0 if there are none, 1 if there are some, and 2 if it couldn't check.
data Options {
  sheet: cli.File,   // the style sheet, in UTF-8
  pages: Pages,      // saved HTML pages
  widths: Widths,    // a screen width to check at
  kept: List<Text>,  // a class or an attribute that a script changes: .open, .is-* or [data-*]
}

type Pages = List<cli.File> where it.size > 0, "name at least one page"
type Widths = List<Width> where it.size > 0, "give at least one screen width"
type Width = Int where it > 0, "must be above 0"

Options is cli.Cli {
  sheet as "SHEET", pages as "PAGE", widths as "-w --width PIXELS", kept as "--keep NAME"
}

type BadInput { message: Text }

// These take decoded text, with no byte order mark. Either kind of file may begin with <!--.
fn looks_like_page(text: Str) -> Bool { text.trim_start().starts_with("<") }

fn looks_like_sheet(text: Str) -> Bool {
  not looks_like_page(text) or text.trim_start().starts_with("<!--")
}

fn read_kept(written: Str) -> keeping.Name {
  keeping.read(written) catch e { fail BadInput { message: "--keep {written}: {e.message}" } }
}

fn read_css(file: cli.File) -> Text {
  text = io.read_text(file.path()) catch e { fail BadInput { message: "{e.unquoted()}" } }
  css = text.trim_prefix("\u{feff}")
  if not looks_like_sheet(css) {
    fail BadInput { message: "{file.text()}: isn't a style sheet" }
  }

  css
}

fn read_page(file: cli.File) -> Page {
  bytes = io.read(file.path()) catch e { fail BadInput { message: "{e.unquoted()}" } }
  source = mime.decode_web_page_strict(bytes, "text/html") catch _ {
    fail BadInput { message: "{file.text()}: isn't valid in UTF-8, or in a charset that it names" }
  }

  if not looks_like_page(source) {
    fail BadInput { message: "{file.text()}: isn't an HTML page" }
  }

  pages.read(source) catch e {
    fail BadInput { message: "{file.text()}:{e.line}: {e.message}" }
  }
}

// One bad page stops the run, since a rule that only that page uses would look dead without it.
fn check(options: Options) -> Report {
  claim if succeeds {
    read_css never failed and sheets.read never failed and read_page never failed
  }

  claim before report.write(audited, _) {
    audited.page_count == options.pages.size
      and (every width in options.widths { audited.widths.has(width) })
      and every width in audited.widths {
        any given in options.widths { given == width }
      }
  }

  kept = options.kept.map(written => read_kept(written))
  css = read_css(options.sheet)
  sheet = sheets.read(css, kept) catch e {
    fail BadInput { message: "{options.sheet.text()}:{e.line}:{e.column}: {e.message}" }
  }

  var widths: List<Int> = options.widths.map(width => Int(width)).sorted()
  widths.dedup()

  var checked = Audit.new(sheet, widths)
  for file in options.pages { checked.add_page(read_page(file)) }

  page_names = options.pages.map(file => copy file.text())
  report.write(checked, report.Names { sheet: options.sheet.text(), pages: page_names })
}

fn main() -> u8 {
  // No report is printed if any file is refused.
  claim before io.with_stdout(_) { check returned _ }
  claim never uses Stdout except [io.with_stdout, cli.read, cli.report]

  options = cli.read<Options>("deadstyle") catch e { return cli.report(e) }
  found = check(options) catch e {
    return io.report(2, "deadstyle: {system.unquoted_line(e.message)}")
  }

  io.with_stdout(print => print(found.text)) catch e {
    return io.report(2, "deadstyle: the report is incomplete: {e}")
  }

  if found.has_dead_rules { 1 } else { 0 }
}
