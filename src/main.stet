// deadstyle SHEET PAGE... --width PIXELS... [--keep NAME]... [--trim OUT]
//
// Reads the files, audits the sheet against each page, and prints the report. It can also write the
// sheet with what's unused cut out.
import cli
import io
import system
import extra/mime
import ./audit { Audit }
import ./cutting
import ./holding
import ./keeping
import ./pages { Page }
import ./report { Report }
import ./sheets

// Finds the parts of a style sheet that select nothing on the saved pages, or always lose there.
// Exits with 0 if there are none, 1 if there are some, and 2 if it couldn't check.
data Options {
  sheet: cli.File,   // the style sheet, in UTF-8
  pages: Pages,      // saved HTML pages
  widths: Widths,    // a screen width to check at
  kept: List<Text>,  // a class or an attribute that a script changes: .open, .is-* or [data-*]
  // a new file to write the trimmed sheet to
  trim: cli.FileOrDash?,
}

type Pages = List<cli.File> where it.size > 0, "name at least one page"
type Widths = List<Width> where it.size > 0, "give at least one screen width"
type Width = Int where it > 0, "must be above 0"

Options is cli.Cli {
  sheet as "SHEET",
  pages as "PAGE",
  widths as "-w --width PIXELS",
  kept as "--keep NAME",
  trim as "--trim OUT"
}

type BadInput { message: Text }

data Checked { report: Report, sheet_bytes: Int, trimmed: Text? }

// These take decoded text, with no byte order mark. Either kind of file may begin with <!--.
fn looks_like_page(text: Str) -> Bool { text.trim_start().starts_with("<") }

fn looks_like_sheet(text: Str) -> Bool {
  not looks_like_page(text) or text.trim_start().starts_with("<!--")
}

fn read_kept(written: Str) -> keeping.Name {
  keeping.read(written) catch e { fail BadInput { message: "--keep {written}: {e.message}" } }
}

fn read_css(file: cli.File) -> sheets.Source {
  text = io.read_text(file.path()) catch e { fail BadInput { message: "{e.unquoted()}" } }
  source = sheets.Source(text)
  if not looks_like_sheet(source.css) {
    fail BadInput { message: "{file.text()}: isn't a style sheet" }
  }

  source
}

fn read_page(file: cli.File) -> Page {
  bytes = io.read(file.path()) catch e { fail BadInput { message: "{e.unquoted()}" } }
  source = mime.decode_web_page_strict(bytes, "text/html") catch _ {
    fail BadInput { message: "{file.text()}: isn't valid in UTF-8, or in a charset that it names" }
  }

  if not looks_like_page(source) {
    fail BadInput { message: "{file.text()}: isn't an HTML page" }
  }

  pages.read(source) catch e {
    fail BadInput { message: "{file.text()}:{e.line}: {e.message}" }
  }
}

// One bad page stops the run, since a rule that only that page uses would look dead without it.
fn check(options: Options) -> Checked {
  claim if succeeds {
    read_kept never failed
      and read_css never failed
      and sheets.read never failed
      and read_page never failed
  }

  claim before report.write(audited, _, _) {
    audited.page_count == options.pages.size
      and (every width in options.widths { audited.widths.has(width) })
      and every width in audited.widths {
        any given in options.widths { given == width }
      }
  }

  kept = options.kept.map(written => read_kept(written))
  source = read_css(options.sheet)
  sheet = sheets.read(source, kept) catch e {
    fail BadInput { message: "{options.sheet.text()}:{e.line}:{e.column}: {e.message}" }
  }

  var widths: List<Int> = options.widths.map(width => Int(width)).sorted()
  widths.dedup()

  var checked = Audit.new(sheet, widths)
  for file in options.pages { checked.add_page(read_page(file)) }

  settled = holding.settle(checked)
  page_names = options.pages.map(file => copy file.text())
  names = report.Names { sheet: options.sheet.text(), pages: page_names }
  Checked {
    report: report.write(checked, settled.unmatched, names),
    sheet_bytes: sheet.source.file_size(),
    trimmed: options.trim.map(_ => cutting.apply(sheet, settled.plan)),
  }
}

// io.save_new can fail after the file has appeared, and then doesn't say whose the file is.
fn write_new(path: Path, contents: Str) {
  // Only a file that this call has made is removed, and it's removed if it can't be filled.
  claim before io.remove(removed, _) { io.create_new(path: removed) returned _ }
  claim if succeeds { io.File.add returned _ and io.File.sync returned _ }
  claim if fails {
    after io.create_new(_, _) returned _ { io.remove called }
  }

  claim never uses files except [io.create_new, io.File.add, io.File.sync, io.remove]

  file = io.create_new(path, replacing: none)
  {
    file.add(contents)
    file.sync()
  } catch e {
    io.remove(path, durable: false)
    fail e
  }
}

// Saves the trimmed sheet if it's meant for a file, and returns what to print.
fn deliver(found: Checked, out: cli.FileOrDash?) -> Text {
  trimmed = found.trimmed else return found.report.text
  file = out?.file() else return trimmed
  write_new(file.path(), trimmed)
  found.report.text + report.describe_written(file.text(), trimmed.size, found.sheet_bytes)
}

fn main() -> u8 {
  // Nothing is printed or written if any input is refused, and nothing is printed if the write
  // fails.
  claim before io.with_stdout(_) { check returned _ }
  claim before io.with_stdout(_) { write_new never failed }
  claim before write_new(_, _) { check returned _ }
  claim never uses files except [files.read, write_new]
  claim never uses Stdout except [io.with_stdout, cli.read, cli.report]

  options = cli.read<Options>("deadstyle") catch e { return cli.report(e) }
  found = check(options) catch e {
    return io.report(2, "deadstyle: {system.unquoted_line(e.message)}")
  }

  output = deliver(found, options.trim) catch e {
    return io.report(2, "deadstyle: {system.unquoted_line("{e.unquoted()}")}")
  }

  io.with_stdout(print => print(output)) catch e {
    what = if options.trim is some(out) and out.file() is none { "trimmed sheet" } else { "report" }
    return io.report(2, "deadstyle: the {what} is incomplete: {e}")
  }

  if found.report.has_unmatched_or_dead { 1 } else { 0 }
}
