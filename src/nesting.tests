// Draws valid pages, and writes each with and without the tags that HTML lets it leave out. The
// rules here are from the standard's content models and "Optional tags", and not from nesting.stet.
import random { Rng }
import ./pages

// A node named "text" is a run of text.
data Node { name: Text, children: List<Node> = [] }

const phrasing = "text b br script ins object ruby a button select"
const blocks = "p p p div ul dl table table h1 hr form address blockquote"
const may_have_scripts = "table thead tbody tfoot tr ul dl select optgroup"
const texts: List<Text> = ["x", "&nbsp;", "\u{200b}", "\u{3000}"]  // None is a space to HTML.
const ends_a_paragraph = "p div ul dl table h1 hr form address blockquote"

fn is_in(names: Str, name: Str) -> Bool { names.words().has(name) }

// What may be inside the last of `path`, which starts at <html>.
fn content(path: [Text]) -> Text {
  match path[path.size - 1] {
    "head" => "title meta script"
    "ul" => "li"
    "dl" => "dt dd"
    "table" => "caption colgroup thead tbody tfoot"
    "colgroup" => "col"
    "thead" | "tbody" | "tfoot" => "tr"
    "tr" => "td th"
    "select" => "option optgroup hr"
    "optgroup" => "option"
    "option" | "rp" | "title" => "text"
    "ruby" => "text b rt rp"
    "p" | "b" | "h1" | "button" | "rt" => phrasing
    "a" | "ins" | "object" => if path[path.size - 2] == "ruby" {
      phrasing
    } else {
      content(path[..path.size - 1])
    }
    "text" | "br" | "hr" | "col" | "meta" | "script" => ""
    else => "{phrasing} {blocks}"
  }
}

table forbids(ancestor: Str, name: Str) -> Bool {
  "a" or "button" | "a" or "button" or "select" => true
  "form"          | "form"                      => true
  "caption"       | "table"                     => true
  "address"       | "address" or "h1"           => true
  "dt" or "th"    | "h1"                        => true
  _               | _                           => false
}

fn draw(edit rng: Rng, path: [Text], budget: Int) -> Node {
  name = path[path.size - 1]
  allowed = content(path)
  choices = allowed.words().filter(each => not path.any(ancestor => forbids(ancestor, each)))
  var picks = List<Int>()
  if budget > 0 and not choices.is_empty() {
    for _ in 0..=rng.below(3) { picks.push(rng.below(choices.size)) }
  }

  // A table's parts have an order, and only some of them may be repeated.
  if name == "table" {
    picks.sort()
    picks = picks.chunks_by(pick => pick).flat_map(run => {
      copy run.first_items(if is_in("colgroup tbody", choices[run[0]]) { run.size } else { 1 })
    })
  }

  var node = Node { name }
  for pick in picks {
    node.children.push(draw(edit rng, path + [choices[pick]], budget - 1 - rng.below(2)))
  }

  if is_in(may_have_scripts, name) and rng.below(2) == 0 {
    node.children.insert(rng.below(node.children.size + 1), Node { name: "script" })
  }

  node
}

// `next` is the name of the node after it, or "" if there's none.
fn may_omit_end(name: Str, next: Str, parent: Str) -> Bool {
  is_last = next.is_empty()
  match name {
    "html" | "head" | "body" | "colgroup" => true
    "caption" => next != "script"  // A browser would put that in the caption.
    "p" => is_in(ends_a_paragraph, next) or (is_last and not is_in("a ins", parent))
    "dt" => is_in("dt dd", next)
    "dd" => is_last or is_in("dt dd", next)
    "li" | "tr" => is_last or next == name
    "rt" | "rp" => is_last or is_in("rt rp", next)
    "optgroup" => is_last or is_in("optgroup hr", next)
    "option" => is_last or is_in("option optgroup hr", next)
    "thead" => is_in("tbody tfoot", next)
    "tbody" => is_last or is_in("tbody tfoot", next)
    "tfoot" => is_last
    "td" | "th" => is_last or is_in("td th", next)
    else => false
  }
}

// `unended` is the name of the node before it if that one's end tag was left out, or else "".
fn may_omit_start(node: Node, unended: Str) -> Bool {
  first = node.children.first()?.name else ""
  match node.name {
    "html" | "head" => true
    "body" => first != "script"
    "colgroup" => first == "col" and unended != "colgroup"
    "tbody" => first == "tr" and not is_in("thead tbody tfoot", unended)
    else => false
  }
}

// Leaves out each tag that it may, with a chance of `quarters` in 4.
fn write(nodes: [Node], parent: Str, edit rng: Rng, quarters: Int) -> Text {
  var source = "", unended = ""
  for at, node in nodes {
    name = node.name
    omits_start = may_omit_start(node, unended) and rng.below(4) < quarters
    omits_end =
      may_omit_end(name, nodes.get(at + 1)?.name else "", parent) and rng.below(4) < quarters
    if not omits_start {
      source.add(if name == "text" { copy texts[rng.below(texts.size)] } else { "<{name}>" })
    }

    source.add(write(node.children, name, edit rng, quarters))
    if not omits_end and not is_in("text br hr col meta", name) { source.add("</{name}>") }
    unended = if omits_end { name } else { "" }
  }

  source
}

// An element's name, and the positions of its parent, its previous sibling and its last child.
data Links { name: Text, parent: Int?, previous: Int?, last_child: Int? = none }

// Adds the elements in page order, and returns the position of the last of `nodes`.
fn flatten(nodes: [Node], parent: Int?, edit flat: List<Links>) -> Int? {
  var previous: Int? = none
  for node in nodes {
    if node.name == "text" { continue }
    at = flat.size
    flat.push(Links { name: node.name, parent, previous })
    last_child = flatten(node.children, at, edit flat)
    flat[at].last_child = last_child
    previous = at
  }

  previous
}

test "a valid page has the same tree with and without its optional tags" (seed: u64) {
  var rng = random.new(seed), expected = List<Links>()
  head = draw(edit rng, ["html", "head"], rng.below(2))
  page = [Node { name: "html", children: [head, draw(edit rng, ["html", "body"], 9)] }]
  _ = flatten(page, none, edit expected)
  for quarters in [0, 2, 4] {
    source = "<!doctype html>" + write(page, "", edit rng, quarters)
    built = pages.read(source) catch e { panic("{e.message} in {source}") }
    expect built.elements.map(each => Links {
      name: each.tag.name,
      parent: each.parent,
      previous: each.previous_sibling,
      last_child: each.last_child,
    }) == expected
  }
}
