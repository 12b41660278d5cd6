import ./tokens

fn positions(source: Str, css: Str) -> List<Size> {
  page = pages.read(source)
  Index.new(page).select(selectors.read(tokens.read(css)))
}

const sample = `<!doctype html><ul id=menu class="nav  wide nav"><li lang=en-GB>`
  + `<a href="/a.PDF" rel=Next></a><li class=on data-x="">text<li title="a b"></ul>`

table Case        | css: Str                  | selected: Str {
  tag             | "LI"                      | "4 6 7"
  classes         | ".wide.nav#menu"          | "3"
  class_case      | ".Nav"                    | ""
  part_of_a_class | ".na"                     | ""
  id_case         | "#Menu"                   | ""
  descendant      | "body a"                  | "5"
  not_a_child     | "ul > a"                  | ""
  next            | "[lang] + *"              | "6"
  later           | "[lang] ~ *"              | "6 7"
  root            | ":root"                   | "0"
  only_child      | ":only-child"             | "0 3 5"
  first_child     | "li:first-child"          | "4"
  last_child      | "li:last-child"           | "7"
  empty_value     | "[data-x='']"             | "6"
  word            | "[title~=b]"              | "7"
  two_words       | "[title~='a b']"          | ""
  language        | "[lang|=EN]"              | "4"
  half_a_language | "[lang|=e]"               | ""
  start           | "[href^='/a'][href*='.']" | "5"
  end             | "[href$=pdf]"             | ""
  end_in_any_case | "[href$=pdf i][rel=next]" | "5"
  empty_start     | "[href^='']"              | ""
  empty_end       | "[href$='']"              | ""
  empty_middle    | "[href*='']"              | ""
  empty_word      | "[data-x~='']"            | ""
}

test "each kind of selector selects the right elements of a sample page" {
  case = each(Case.all)
  expect positions(sample, case.css).map(at => "{at}").join(" ") == case.selected
}

test "a long selector doesn't backtrack in a deep page" {
  source = "<div>".repeat(200) + "</div>".repeat(200)
  expect positions(source, "div ".repeat(100)).size == 101
  expect positions(source, "div ".repeat(100) + "> body").is_empty()
}

// The model reads a selector from right to left, and tries every element for every step.
type Name = b | i
type Closes = Int where 0 <= it <= 2
type Id = x | xy
data Node { closes: Closes, name: Name, has_class: Bool, id: Id? }
data Part { combinator: Combinator, name: Name?, has_class: Bool, extra: Extra? }
data Plain { name: Text, has_class: Bool = false, id: Id? = none, parent: Int? }

table Extra   | css: Str {
  id          | "#x"
  has_id      | "[id]"
  id_equals   | "[id=x]"
  id_ends     | "[id$=Y i]"
  root        | ":root"
  first_child | ":first-child"
  last_child  | ":last-child"
  only_child  | ":only-child"
}

fn model_passes(tree: [Plain], extra: Extra, at: Int) -> Bool {
  element = tree[at]
  is_first = tree[..at].all(other => other.parent != element.parent)
  is_last = tree[at + 1..].all(other => other.parent != element.parent)
  match extra {
    :id | :id_equals => element.id == :x
    :has_id => element.id is not none
    :id_ends => element.id == :xy
    :root => at == 0
    :first_child => is_first
    :last_child => is_last
    :only_child => is_first and is_last
  }
}

fn is_joined(tree: [Plain], left: Int, combinator: Combinator, right: Int) -> Bool {
  are_siblings = left < right and tree[left].parent == tree[right].parent
  match combinator {
    :child => tree[right].parent == left
    :descendant =>
      tree[right].parent is some(up) and (up == left or is_joined(tree, left, :descendant, up))
    :later_sibling => are_siblings
    :next_sibling =>
      are_siblings and tree[left + 1..right].all(between => between.parent != tree[right].parent)
  }
}

fn model_selects(tree: [Plain], parts: [Part], at: Int) -> Bool {
  last = parts[parts.size - 1]
  if last.name is some(name) and name.name != tree[at].name { return false }
  if last.has_class and not tree[at].has_class { return false }
  if last.extra is some(extra) and not model_passes(tree, extra, at) { return false }
  parts.size == 1 or any left in 0..at {
    is_joined(tree, left, last.combinator, at)
      and model_selects(tree, parts[..parts.size - 1], left)
  }
}

type Parts = List<Part> where 1 <= it.size <= 4

test "combinators agree with a plain model" (nodes: List<Node>, parts: Parts) {
  compare_with_model(nodes, parts.map(part => Part { ..part, extra: none }))
}

// A long selector with these seldom selects anything, so each of its beginnings is tried too.
test "ids, attributes and positions agree with a plain model" (nodes: List<Node>, parts: Parts) {
  for size in 1..=parts.size { compare_with_model(nodes, parts[..size]) }
}

// The class x stands in for any state, which a saved page doesn't show.
test "a conditional selector selects all that it could, whichever elements are in its states" (
  nodes: List<Node>,
  parts: Parts,
) {
  (tree, source) = build(nodes)
  plain = parts.map(part => Part { ..part, has_class: false, extra: none })
  stateful = parts.map(part => Part { ..part, extra: none })
  css = css_of(stateful).replace(".x", each(":hover", ":empty:last-of-type")) + each("", "::after")
  found = positions(source, css)
  expect model_positions(tree, stateful).all(at => found.has(at))
  expect found == model_positions(tree, plain)
}

fn compare_with_model(nodes: [Node], parts: [Part]) {
  (tree, source) = build(nodes)
  expect positions(source, css_of(parts)) == model_positions(tree, parts)
}

fn build(nodes: [Node]) -> (List<Plain>, Text) {
  var tree: List<Plain> = [
    Plain { name: "html", parent: none },
    Plain { name: "head", parent: 0 },
    Plain { name: "body", parent: 0 },
  ]
  var source = "", open = List<Int>()
  for node in nodes {
    for _ in 0..node.closes {
      if open.pop() is some(at) { source.add("</{tree[at].name}>") }
    }

    id = node.id.map(each => "id={each.name}") else ""
    source.add("<{node.name.name} {id} class='{if node.has_class { "x" } else { "" }}'>")
    tree.push(Plain {
      name: node.name.name,
      has_class: node.has_class,
      id: node.id,
      parent: open.last() else 2,
    })

    open.push(tree.size - 1)
  }

  for at in reverse open { source.add("</{tree[at].name}>") }
  (tree, source)
}

fn css_of(parts: [Part]) -> Text {
  var css = ""
  for number, part in parts {
    if number > 0 { css.add([" ", ">", "+", "~"][Int(part.combinator)]) }
    css.add(part.name?.name else "*")
    if part.has_class { css.add(".x") }
    if part.extra is some(extra) { css.add(extra.css) }
  }

  css
}

fn model_positions(tree: [Plain], parts: [Part]) -> List<Size> {
  List<Size>.filled_by(tree.size, at => at).filter(at => model_selects(tree, parts, at))
}

// Only ASCII letters are ever compared without their case.
table Spelling | text: Str | letters: Int {
  lower        | "ab"      | 1
  upper        | "AB"      | 1
  mixed        | "aB"      | 1
  accent       | "é"       | 2
  upper_accent | "É"       | 3
}

test "a class or an id ignores case just in quirks mode, and an attribute's test never does" (
  names: List<Spelling>,
  wanted: Spelling,
  is_quirky: Bool,
) {
  var source = if is_quirky { "" } else { "<!doctype html>" }
  var exact = List<Size>(), alike = List<Size>()
  for at, name in names {
    source.add("<br id={name.text} class='x {name.text}'>")
    if name == wanted { exact.push(3 + at) }
    if name == wanted or (is_quirky and name.letters == wanted.letters) { alike.push(3 + at) }
  }

  // A lone test is looked up in the index, and one in a compound is tried on each element.
  for start in ["", "br"] {
    expect positions(source, "{start}.{wanted.text}") == alike
    expect positions(source, "{start}#{wanted.text}") == alike
    expect positions(source, "{start}[class~={wanted.text}]") == exact
    expect positions(source, "{start}[id={wanted.text}]") == exact
  }
}

// The first list is the standard's, from "adjust foreign attributes".
test "a selector sees every attribute but those that SVG and MathML put in a namespace" {
  adjusted = """
    xlink:actuate xlink:arcrole xlink:href xlink:role xlink:show xlink:title xlink:type xml:lang
    xml:space xmlns xmlns:xlink
    """
  for name in "{adjusted} href lang xml:base xmlns:x x-on:click".words() {
    source = "<p {name}><svg {name}><g {name}></g><foreignObject><b {name}></b></foreignObject>"
      + "</svg><math {name}></math>"
    expected: List<Size> = if adjusted.words().has(name) { [3, 7] } else { [3, 4, 5, 7, 8] }
    expect positions(source, "[{name.replace(":", `\:`)}]") == expected
  }
}
