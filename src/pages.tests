// Writes the tree below an element as "ul(li li)".
fn outline_of(page: Page, at: Size) -> Text {
  var children = List<Text>(), child = page.elements[at].last_child
  while child is some(next) {
    if page.elements[next].parent != at { panic("a child knows its parent") }
    children.insert(0, outline_of(page, next))
    child = page.elements[next].previous_sibling
  }

  name = page.elements[at].tag.name
  if children.is_empty() { name } else { "{name}({children.join(" ")})" }
}

fn outline(source: Str) -> Text {
  page = read(source) catch e { return "{e.line}: {e.message}" }
  outline_of(page, 0)
}

fn body(source: Str) -> Text { outline_of(read("<body>{source}"), 2) }

test "html, head and body are there with or without their tags" {
  expect outline("<!doctype html><html><head><title>a</title></head><body><P></p></body></html>")
    == "html(head(title) body(p))"
  expect outline("") == "html(head body)"
  expect outline("<meta><p>") == "html(head(meta) body(p))"
  expect outline("text <link>") == "html(head body(link))"
  expect outline("<head><noscript><img></noscript></head><link><body></body><script></script>")
    == "html(head(noscript(img) link) body(script))"
  expect outline("<head></head><noscript></noscript>") == "html(head body(noscript))"
}

test "void elements, scripts, comments and templates hold no elements" {
  expect body("<br><img/><input></input></br>") == "body(br img input br)"
  expect body("<script>'<p>'</script><!-- <p> -->") == "body(script)"
  expect body("<template><tr><template></template></template><b></b>") == "body(template b)"
  expect body("<x-a><template shadowrootmode=open><p></template><b></b></x-a>") == "body(x-a(b))"
}

test "SVG closes its own tags, and may hold HTML" {
  expect body("<a><svg><path/><a></a><foreignObject><p></p></foreignObject></svg></a><svg/>")
    == "body(a(svg(path a foreignobject(p))) svg)"
}

test "a page may leave out the end tags that HTML lets it" {
  expect body("<ul><li><p><li><ul><li></ul></ul>") == "body(ul(li(p) li(ul(li))))"
  expect body("<p><b></b><p><div><p></div>") == "body(p(b) p div(p))"
  expect body("<dl><dt><dd><dt></dl>") == "body(dl(dt dd dt))"
  expect body("<select><optgroup><option><option><optgroup></select>")
    == "body(select(optgroup(option option) optgroup))"
  expect body("<p><button><div></div></button>") == "body(p(button(div)))"
  expect body("<object><p></object><b></b>") == "body(object(p) b)"
  expect body("<p><select><option><hr><option></select>") == "body(p(select(option hr option)))"
}

test "a table gets the parts that a browser adds" {
  expect body("<table><tr><td></td></tr></table>") == "body(table(tbody(tr(td))))"
  expect body("<table><caption><col><col><thead><th><tbody><tr><td><p><td><tr></table>")
    == "body(table(caption colgroup(col col) thead(tr(th)) tbody(tr(td(p) td) tr)))"
  expect body("<table><td><table><td></table><td></table>")
    == "body(table(tbody(tr(td(table(tbody(tr(td)))) td))))"
}

test "a page that a browser would have to repair is refused" {
  expect outline("<div>\n<b>\n</div>") == "2: <b> isn't closed by line 3"
  expect outline("<div>\n") == "1: <div> isn't closed by line 2"
  expect outline("<template>") == "1: <template> is never closed"
  expect outline("<a><p></a>") == "1: <p> isn't closed by line 1"
  expect outline("<p><div></div>\n</p>") == "2: </p> closes nothing"
  expect outline("<p><b><div>") == "1: <div> can't be inside <p>"
  expect outline("<a><div><b><a>") == "1: <a> can't be inside <a>"
  expect outline("<form><table><td><form>") == "1: <form> can't be inside <form>"
  expect outline("<li><div><li>") == "1: <li> can't be inside <li>"
  expect outline("<h1><h2>") == "1: <h2> can't be inside <h1>"
  expect outline("<table><div>") == "1: <div> can't be inside <table>"
  expect outline("<td>") == "1: <td> can't be inside <body>"
  expect outline("<svg><div>") == "1: <div> can't be inside <svg>"
  expect outline("<body><body>") == "1: <body> can't be inside <body>"
  expect outline("<div/>") == "1: <div/> doesn't close itself in HTML"
}

type Name = html | head | body | title | noscript | template | p | a | li | table | col | td | svg

test "any tags give a whole page, or are refused" (tags: List<(Name, Bool)>) {
  source = tags.map(((name, is_end)) => "<{if is_end { "/" } else { "" }}{name.name}>").join("")
  page = read(source) catch _ { return }
  expect page.elements.filter(each => each.parent == 0).map(each => copy each.tag.name)
    == ["head", "body"]
}

table Opening    | source: Str                     | is_quirky: Bool {
  nothing        | ""                              | true
  standard       | "<!doctype html>"               | false
  shouted        | "<!DOCTYPE\n HTML >"            | false
  minified       | "<!doctypehtml>"                | false
  after_comment  | "\u{feff}<?xml?>\n<!-- saved -->\n<!doctype html>" | false
  only_comment   | "<!--doctype html-->"           | true
  too_late       | "<html><!doctype html>"         | true
  after_text     | "a<!doctype html>"              | true
  second         | "<!doctype html><!doctype old>" | false
  unnamed        | "<!doctype>"                    | true
  misnamed       | "<!doctype html5>"              | true
  junk           | "<!doctype html 5>"             | true
  compatible     | `<!doctype html SYSTEM 'about:legacy-compat'>` | false
  no_id          | `<!doctype html public>`        | true
  open_quote     | `<!doctype html public "a>`     | true
  junk_after_id  | `<!doctype html public "a" b>`  | true
  html_2         | `<!doctype html public "-//IETF//DTD HTML 2.0//EN">` | true
  html_3         | `<!doctype html public "-//W3C//DTD HTML 3.2 Final//EN">` | true
  strict_4       | `<!doctype html public "-//W3C//DTD HTML 4.0//EN">` | false
  loose_4        | `<!doctype html public "-//W3C//DTD HTML 4.0 Transitional//EN" "a.dtd">` | true
  strict_401     | `<!doctype html public "-//W3C//DTD HTML 4.01//EN">` | false
  loose_401      | `<!doctype html public "-//W3C//DTD HTML 4.01 Transitional//EN">` | true
  frames_401     | `<!doctype html public '-//w3c//dtd html 4.01 frameset//en'>` | true
  loose_with_dtd | `<!doctype html public "-//W3C//DTD HTML 4.01 Transitional//EN" "a.dtd">` | false
  xhtml          | `<!doctype html public "-//W3C//DTD XHTML 1.0 Transitional//EN">` | false
}

test "a table stays in its paragraph just when the page's opening asks for quirks mode" {
  opening = each(Opening.all)
  expected = if opening.is_quirky { "p(table) div" } else { "p table div" }
  expect outline("{opening.source}<p><table></table><div></div>") == "html(head body({expected}))"
}

// The tests below go through the lists of tags in the standard's "Tree construction", old ones too.

test "just the tags that the standard lists end a paragraph" {
  enders = """
    address article aside blockquote center details dialog dir div dl fieldset figcaption figure
    footer header hgroup main menu nav ol p search section summary ul h1 h2 h3 h4 h5 h6 pre listing
    form li dd dt table xmp
    """
  others = """
    a b big code em font i nobr s small strike strong tt u applet marquee object button textarea
    iframe noembed noframes noscript select optgroup option ruby math svg script style title x-y
    """
  for name in "{enders} {others}".words() {
    expected = if enders.words().has(name) { "p {name}" } else { "p({name})" }
    expect outline("<!doctype html><p><{name}></{name}>") == "html(head body({expected}))"
  }
}

test "all that the standard keeps in the head stays there" {
  for name in "base basefont bgsound link meta noframes noscript script style template title".words() {
    expect outline("<{name}></{name}><p>") == "html(head({name}) body(p))"
  }
}

test "a ruby's parts end each other" {
  first = each("rb", "rp", "rt", "rtc")
  second = each("rb", "rp", "rt", "rtc")
  is_inside = first == "rtc" and second is "rp" | "rt"
  expected = if is_inside { "{first}({second})" } else { "{first} {second}" }
  expect outline("<ruby><{first}><{second}></ruby>") == "html(head body(ruby({expected})))"
}

test "a frameset takes the place of the body" {
  expect outline("<frameset><frame><frameset></frameset><noframes><p></noframes></frameset>")
    == "html(head frameset(frame frameset noframes))"
  expect outline("<frameset></frameset><noframes></noframes>") == "html(head frameset noframes)"
}

test "a tag that a browser would drop, move or rename is refused" {
  source = each(
    "<p><frameset></frameset>",
    "<p><frame>",
    "<frameset><p></frameset>",
    "<frameset><script></script></frameset>",
    "<frameset></frameset><p>",
    "<frameset><input type=hidden></frameset>",
    "<image></image>",
    "<nobr><b><nobr></nobr></b></nobr>",
    "<select><input></select>",
    "<select><option><textarea></textarea></select>",
    "<select><keygen></select>",
    "<select><select></select></select>",
    "<form><button><form></form></button></form>",
    "<form><object><form></form></object></form>",
  )
  expect read(source) fails Malformed { .. }
}

test "a template is an element unless it holds a shadow tree" {
  expect body("<p><template shadowrootmode=CLOSED></template>") == "body(p)"
  expect body("<p><template shadowrootmode=''></template>") == "body(p(template))"
}

// Each may stand anywhere in a body. By the standard's "Tokenization", markup only ends with its
// last character, and each element here needs its end tag.
type PieceKind = text | markup | element

table Piece      | kind: PieceKind | source: Str {
  words          | :text           | "a > b &amp; \"c' -->"
  line_break     | :text           | "\n"
  void           | :markup         | "<br>"
  self_closing   | :markup         | "<IMG\nsrc=a />"
  double_quotes  | :markup         | "<p class=\"a>\n<b>'\">"
  single_quotes  | :markup         | `<p id = '>"' hidden>`
  end_tag        | :markup         | "</body\n>"
  quoted_end_tag | :markup         | `</html a=">">`
  empty_end_tag  | :markup         | "</>"
  comment        | :markup         | "<!-- a > b\n<p> -> -- > -->"
  bang_comment   | :markup         | "<!--!>--!>"
  dash_comment   | :markup         | "<!---!>--->"
  shortest       | :markup         | "<!-->"
  short          | :markup         | "<!--->"
  bogus_comment  | :markup         | "<!- a\n>"
  bogus_end_tag  | :markup         | "</ a>"
  instruction    | :markup         | "<?xml a?>"
  cdata          | :markup         | "<![CDATA[a]]>"
  doctype        | :markup         | "<!DOCTYPE html\nPUBLIC 'a'>"
  script         | :element        | "<script>a<b; '<!--'</script>"
  textarea       | :element        | "<textarea><a b='</textarea>"
  template       | :element        | "<template><i>\n</i></template>"
  svg            | :element        | "<svg><![CDATA[<a b='>]]><g/></svg>"
}

type Pieces = List<Piece> where it.size <= 4

test "a page that's cut at any byte is refused just if that's inside markup or an open element" (
  before: Pieces,
) {
  start = before.map(piece => piece.source).join("")
  refusal = "{start.count("\n") + 1}: the page ends inside the tag or comment that begins here"
  for piece in Piece.all {
    for size in 1..=piece.source.size {
      found = outline(start + piece.source[..size])
      if piece.kind is :text or size == piece.source.size {
        expect found.starts_with("html(")
      } else if piece.kind is :markup {
        expect found == refusal
      } else {
        expect not found.starts_with("html(")
      }
    }
  }
}

test "a < that begins nothing is text, unless the page ends with it" {
  expect outline(each("<p>a < b", "<p>a <3", "<p>a <\n", "<p>a &lt;")) == "html(head body(p))"
  expect outline(each("<p>a < b\n<", "<p>a\n<<", "<p>a\n</></"))
    == "2: the page ends inside the tag or comment that begins here"
}
