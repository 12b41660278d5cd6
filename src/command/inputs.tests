// Which files the command reads, and which it refuses.
import server/scenarios { read_file, run_command, write_file }
import /src/main { clean, found, nothing_found, refusal, run_on, small_page, with_tool }

test "a byte order mark and a page's own charset are honored" with scenarios {
  with_tool(() => {
    write_file("bom.css", "\u{feff}.é \{ top: 0 }")
    write_file("old.html", concat(["<meta charset=latin1><p class=", [0xe9], ">"]))
    expect run_command("bom.css old.html -w 1") == clean("Checked 1 page at 1px: {nothing_found}")
  })
}

test "input that can't be trusted gives no report" with scenarios {
  with_tool(() => {
    write_file("bad.css", "\n a \{")
    write_file("bad.html", "\n</b>")
    write_file("binary", [0xc3, 0x28])
    expect run_command("x p.html -w 1") == refusal("x: no such file or folder")
    expect run_command("s.css p.html x -w 1") == refusal("x: no such file or folder")
    expect run_command("bad.css p.html -w 1") == refusal("bad.css:2:4: this \{ is never closed")
    expect run_command("s.css p.html bad.html -w 1") == refusal("bad.html:2: </b> closes nothing")
    expect run_command("binary p.html -w 1").exit_code == 2
    expect run_command("s.css binary -w 1")
      == refusal("binary: isn't valid in UTF-8, or in a charset that it names")
  })
}

test "a second sheet, an empty file or a failed download isn't a page" with scenarios {
  with_tool(() => {
    write_file("a.css", ".a \{ color: red }\n.cart \{ color: blue }\n")
    write_file("b.css", `.gone { background: url("data:image/svg+xml,<svg><path/></svg>") }`)
    write_file("p.html", small_page)
    expect run_command("a.css b.css p.html -w 800") == refusal("b.css: isn't an HTML page")

    write_file("shop.html", "")
    expect run_command("a.css p.html shop.html -w 800") == refusal("shop.html: isn't an HTML page")

    write_file("shop.html", "\n\{\"error\":\"not found\"}\n")
    expect run_command("a.css shop.html p.html -w 800") == refusal("shop.html: isn't an HTML page")
  })
}

test "a page that ends inside a tag, a comment or a doctype gets no report and no trimmed sheet"
    with scenarios {
  (source, line) = each(
    ("<!doctype html>\n<html><head><title>Shop</title></head>\n<body><div\nclass=\"cart\"", 3),
    ("<!doctype html>\n<p>x\n<!-- the cart\n<div class=cart>y</div>\n", 3),
    ("<!doctype html>\n<p class=\"a>x\n<div class=cart>y</div>\n", 2),
    ("<!doct", 1),
    ("<", 1),
    ("<p>x\n</p", 2),
    ("<p>x\n<", 2),
    ("<p>x\n</", 2),
  )
  with_tool(".cart \{ color: red }\n", () => {
    write_file("q.html", source)
    for arguments in ["q.html --trim -", "p.html q.html", "q.html p.html --trim out.css"] {
      expect run_command("s.css {arguments} -w 800")
        == refusal("q.html:{line}: the page ends inside the tag or comment that begins here")
    }

    expect read_file("out.css") is none
  })
}

test "a page is matched as it was saved, in quirks mode if it has no doctype" with scenarios {
  sheet = `
    .Nav { top: 0 }
    #top { left: 0 }
    [class=Nav] { top: 0 }
    p > table { top: 0 }
    p[style*=block] { top: 0 }
    `
  page = "<p class=nav id=TOP style=\"display:none\"><table></table>\n"
  expected = `
    Selectors that match nothing (2)
      s.css:3:1  [class=Nav]  (the whole rule is unused)
      s.css:5:1  p[style*=block]  (the whole rule is unused)

    Checked 1 page at 800px: 2 unmatched selectors, 0 dead declarations, 0 not applied, 0 unchecked.
    `
  expect run_on(sheet + "\n", page: page) == found(expected + "\n")
}

test "a page with a <div/> is refused, with its line" with scenarios {
  result = run_on("p \{ top: 0 }\n", page: "<!doctype html>\n<p>x\n<div/>\n")
  expect result.exit_code == 2 and result.stdout == "" and result.stderr.contains("p.html:3")
}

test "a page isn't a sheet" with scenarios {
  with_tool(() => {
    write_file("about.html", "\u{feff}\n{small_page}")
    write_file("home.html", small_page)
    expect run_command("about.html home.html -w 800") == refusal("about.html: isn't a style sheet")
  })
}

test "a sheet may begin with <!--, and neither kind of file goes by its name" with scenarios {
  with_tool(() => {
    write_file("old.txt", "\n<!--\np \{ color: red }\n-->\n")
    write_file("saved", "\u{feff} \t\r\n\u{c}<!-- saved -->\n<p>a\n")
    expect run_command("old.txt saved -w 800") == clean("Checked 1 page at 800px: {nothing_found}")
  })
}

// The tests below draw how a file begins, and what it's called.

table Blank       | text: Str {
  space           | " "
  tab             | "\t"
  form_feed       | "\u{c}"
  line_feed       | "\n"
  carriage_return | "\r"
}

// The apostrophe makes `tag` an error in CSS.
table Content    | text: Str                     | is_page: Bool | is_sheet: Bool {
  doctype        | "<!doctype html><p>"          | true          | false
  tag            | "<p>it's"                     | true          | false
  xml            | "<?xml version='1.0'?><html>" | true          | false
  bracket        | "< "                          | true          | false
  half_comment   | "<!- a -><p>"                 | true          | false
  comment        | "<!-- saved --><p>"           | true          | true
  nothing        | ""                            | false         | true
  rule           | `p { content: "<p>" }`        | false         | true
  css_comment    | "/* <p> */"                   | false         | true
  json           | `{"error":"not found"}`       | false         | true
  words          | "Not found<p>"                | false         | true
  entity         | "&lt;p>"                      | false         | true
  vertical_tab   | "\u{b}<p>"                    | false         | true
  no_break_space | "\u{a0}<p>"                   | false         | true
  null           | "\u{0}<p>"                    | false         | true
  late_mark      | " \u{feff}<p>"                | false         | true
}

table Name | text: Str {
  css      | "x.css"
  html     | "x.html"
  bare     | "x"
}

type Encoding = plain | utf8_with_mark | utf16_little | utf16_big

fn encode(text: Str, encoding: Encoding) -> List<u8> {
  marked = "\u{feff}{text}"
  match encoding {
    :plain => copy text.bytes
    :utf8_with_mark => copy marked.bytes
    :utf16_little => marked.to_utf16().flat_map(unit => copy unit.le_bytes()[..])
    :utf16_big => marked.to_utf16().flat_map(unit => copy unit.be_bytes()[..])
  }
}

type FewPages = Int where 0 <= it <= 2

test "only a file that begins with markup counts as a page, wherever it comes" (
  blanks: List<Blank>,
  encoding: Encoding,
  name: Name,
  before: FewPages,
  after: FewPages,
) with scenarios {
  with_tool("body \{ top: 0 }", () => {
    files = "{"p.html ".repeat(before)}{name.text}{" p.html".repeat(after)}"
    count = (before + 1 + after).with_noun("page", "pages")
    for content in Content.all {
      write_file(name.text, encode(blanks.map(each => each.text).join("") + content.text, encoding))
      expected = if content.is_page {
        clean("Checked {count} at 1px: {nothing_found}")
      } else {
        refusal("{name.text}: isn't an HTML page")
      }

      expect run_command("s.css {files} -w 1") == expected
    }
  })
}

test "a file is refused as the sheet just if it begins with markup other than <!--" (
  blanks: List<Blank>,
  has_mark: Bool,
  name: Name,
) with scenarios {
  with_tool(() => {
    encoding: Encoding = if has_mark { :utf8_with_mark } else { :plain }
    for content in Content.all {
      write_file(name.text, encode(blanks.map(each => each.text).join("") + content.text, encoding))
      result = run_command("{name.text} p.html -w 1")
      if content.is_sheet {
        expect result.exit_code == 0 and result.stdout.contains("Checked 1 page at 1px")
      } else {
        expect result == refusal("{name.text}: isn't a style sheet")
      }
    }
  })
}
