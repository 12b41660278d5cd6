// Builds the tree of elements that a browser would for a well-formed page. A page that a browser
// would have to repair is refused, since a guess at its tree could make a live rule look dead.
import html { Tag }
import scan
import ./doctypes
import ./nesting

// Elements refer to each other by their position in the page.
pub data Element {
  tag: Tag,
  line: Int,
  parent: Size?,
  previous_sibling: Size?,
  last_child: Size? = none,
}

// The elements are in the order of their start tags, so the first is <html>.
pub data Page { elements: List<Element>, is_quirky: Bool }

pub data Malformed { line: Int, message: Text }

type Section = before_head | head | after_head | body

type Builder {
  is_quirky: Bool,
  elements: List<Element> = [],
  open: List<Size> = [],
  section: Section = :before_head,
  line: Int = 1,
}

pub fn read(source: Str) -> Page {
  lines = scan.LineIndex.new(source)
  var builder = Builder { is_quirky: doctypes.is_quirky(source) }, input = html.tokenizer(source)
  var last_token = 0
  loop {
    start = input.position
    builder.line = lines.line_at(start)
    match input.next() else break {
      :start(tag) if tag.name == "template" and not tag.foreign => builder.template(tag, edit input)
      :start(tag) => builder.start(tag)
      :end(name) => builder.end(name)
      :text(text) => if not text.trim().is_empty() and builder.is_outside_content() {
        builder.begin_body()
      }
      :comment(_) => {}
    }

    last_token = start
  }

  builder.end("html")
  if find_unfinished(source[last_token..]) is some(at) {
    message = "the page ends inside the tag or comment that begins here"
    fail Malformed { line: lines.line_at(last_token + at), message }
  }

  builder.begin_body()
  Page { is_quirky: builder.is_quirky, elements: take builder.elements }
}

// Returns where the tag, comment or doctype begins that a page ends inside. The tokenizer gives no
// sign of one, but a letter after the page only comes out as text if there's none.
fn find_unfinished(ending: Str) -> Size? {
  probe = "{ending}x"
  var input = html.tokenizer(probe)
  loop {
    start = input.position
    token = input.next()
    if input.position == probe.size {
      return if token is some(:text(_)) { none } else { start }
    }
  }
}

// No selector reaches into a template. One that holds a saved shadow tree isn't an element at all.
fn Builder.template(edit self, tag: Tag, edit input: html.Tokenizer) {
  var depth = 1
  while depth > 0 {
    token = input.next() else fail Malformed { line: @line, message: "<template> is never closed" }
    match token {
      :start(inner) if inner.name == "template" => depth += 1
      :end(name) if name == "template" => depth -= 1
      else => {}
    }
  }

  if tag.get("shadowrootmode")?.lower_ascii() is not some("open" | "closed") {
    @start(tag)
    @end("template")
  }
}

fn Builder.current(self) -> read Tag { @elements[@open[@open.size - 1]].tag }

fn Builder.is_outside_content(self) -> Bool {
  @section is not :body and (@open.is_empty() or @current().name is "html" | "head")
}

fn Builder.open_element(edit self, take tag: Tag) {
  at = @elements.size
  parent = @open.last()
  var previous_sibling: Size? = none
  if parent is some(above) {
    previous_sibling = replace(edit @elements[above].last_child, at)
  }

  @elements.push(Element { tag, line: @line, parent, previous_sibling })
  @open.push(at)
}

// A page always has <html>, <head> and <body>, whether or not it has their tags.
fn Builder.begin_head(edit self, take tag: Tag = Tag { name: "head" }) {
  if @section is not :before_head { return }
  if @open.is_empty() { @open_element(Tag { name: "html" }) }
  @open_element(tag)
  @section = :head
}

fn Builder.begin_body(edit self, take tag: Tag = Tag { name: "body" }) {
  if @section is :body { return }
  @begin_head()
  @open.truncate(1)
  @open_element(tag)
  @section = :body
}

fn Builder.start(edit self, take tag: Tag) {
  if @is_outside_content() {
    match tag.name {
      "html" if @open.is_empty() => return @open_element(tag)
      "head" if @section is :before_head => return @begin_head(tag)
      "body" | "frameset" => return @begin_body(tag)
      // Other metadata goes back in the head.
      "noscript" if @section is :after_head => @begin_body()
      else => if nesting.is_metadata(tag.name) { @begin_head() } else { @begin_body() }
    }
  }

  is_xml = tag.foreign or is_xml_root(tag)
  is_empty = if is_xml { tag.is_self_closing } else { html.is_void(tag.name) }
  if tag.is_self_closing and not is_empty {
    fail Malformed { line: @line, message: "<{tag.name}/> doesn't close itself in HTML" }
  }

  if is_xml {
    tag.attributes.retain(attribute => not has_namespace(attribute.0))
  }

  if not tag.foreign { @make_room_for(tag) }
  @open_element(tag)
  if is_empty { _ = @open.pop() }
}

fn is_xml_root(tag: Tag) -> Bool { tag.name is "svg" | "math" }

// SVG and MathML put these attributes in a namespace, where no supported selector can see them.
table has_namespace(attribute: Str) -> Bool {
  "xlink:actuate" or "xlink:arcrole" or "xlink:href" or "xlink:role" or "xlink:show" => true
  "xlink:title" or "xlink:type" or "xml:lang" or "xml:space" or "xmlns" or "xmlns:xlink" => true
  else => false
}

fn Builder.end_those_ended_by(edit self, tag: Tag) {
  // All that a table could end is a paragraph, and in quirks mode it goes inside that.
  if @is_quirky and tag.name == "table" { return }

  for depth in reverse 0..@open.size {
    open = @elements[@open[depth]].tag.name
    if nesting.start_tag_ends(tag.name, open) {
      if not @open[depth..].all(at => nesting.may_omit_end_tag(@elements[at].tag.name)) {
        fail Malformed { line: @line, message: "<{tag.name}> can't be inside <{open}>" }
      }

      @open.truncate(depth)
    } else if nesting.shields(open, tag.name) {
      break
    }
  }
}

// Ends the elements that `tag` ends, and opens those that it implies.
fn Builder.make_room_for(edit self, tag: Tag) {
  if tag.name == "form" and @open.any(at => @elements[at].tag.name == "form") {
    fail Malformed { line: @line, message: "<form> can't be inside <form>" }
  }

  @end_those_ended_by(tag)
  while nesting.implied_between(@current().name, tag.name) is some(name) {
    @open_element(Tag { name })
  }

  parent = @current()
  is_in_xml = (parent.foreign or is_xml_root(parent)) and not html.is_integration_tag(parent.name)
  is_hidden_input =
    tag.name == "input" and tag.get("type") == "hidden" and parent.name is not "html" | "frameset"
  if is_in_xml or not (nesting.may_hold(parent.name, tag.name) or is_hidden_input) {
    fail Malformed { line: @line, message: "<{tag.name}> can't be inside <{parent.name}>" }
  }
}

fn Builder.end(edit self, name: Str) {
  // These three stay open, since a browser puts whatever follows their end tags inside them.
  if name is "html" | "head" | "body" {
    for at in reverse @open {
      if not nesting.may_omit_end_tag(@elements[at].tag.name) { fail @never_closed(at) }
    }

    if name == "head" and @section is :head { @section = :after_head }
    return
  }

  if name == "br" { return @start(Tag { name }) }
  depth = @open.find_last_where(at => @elements[at].tag.name == name) else {
    if html.is_void(name) { return }
    fail Malformed { line: @line, message: "</{name}> closes nothing" }
  }

  for at in reverse @open[depth + 1..] {
    if not nesting.end_tag_ends(name, @elements[at].tag.name) { fail @never_closed(at) }
  }

  @open.truncate(depth)
}

fn Builder.never_closed(self, at: Size) -> Malformed {
  element = @elements[at]
  Malformed { line: element.line, message: "<{element.tag.name}> isn't closed by line {@line}" }
}
