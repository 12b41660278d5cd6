// A slow, plain model of SPEC.md. It shares no code with the checker, which only sees the CSS and
// HTML that the model's values are written as.
import ./audit { Audit }
import ./pages
import ./sheets

// Every element is a <p>. A weight is a specificity, as one number.
table Selector | text: Str  | weight: Int {
  paragraph    | "p"        | 1
  in_body      | "body > p" | 2
  class_a      | ".a"       | 10
  class_b      | ".b"       | 10
  both         | "p.a.b"    | 21
  id           | "#x"       | 100
  hover        | "p:hover"  | 11
}

// A mask has a bit for each of the five longhands: the four margins, and top.
table Property  | text: Str       | mask: Int {
  margin        | "margin"        | 15
  margin_top    | "margin-top"    | 1
  margin_right  | "margin-right"  | 2
  margin_bottom | "margin-bottom" | 4
  margin_left   | "margin-left"   | 8
  top           | "top"           | 16
}

table Media | text: Str            | low: Int | high: Int {
  all       | "all"                | 0        | 9999
  narrow    | "(max-width: 599px)" | 0        | 599
  wide      | "(min-width: 600px)" | 600      | 9999
}

data Declaration { property: Property, is_important: Bool }
data Rule { media: Media, first: Selector, second: Selector?, declarations: Declarations }
data Element { has_a: Bool, has_b: Bool, has_id: Bool, style: Declaration? }
type Declarations = List<Declaration> where it.size <= 3
type Rules = List<Rule> where it.size <= 10
type Elements = List<Element> where it.size <= 4

const style_attribute = -1  // This stands in for a declaration's number.

fn selects(selector: Selector, element: Element, is_hovered: Bool) -> Bool {
  match selector {
    :paragraph | :in_body => true
    :class_a => element.has_a
    :class_b => element.has_b
    :both => element.has_a and element.has_b
    :id => element.has_id
    :hover => is_hovered
  }
}

fn selectors_of(rule: Rule) -> List<Selector> {
  if rule.second is some(second) { [rule.first, second] } else { [rule.first] }
}

// Returns the numbers of the declarations that set a longhand, from the weakest to the winner.
fn ranking(
  rules: [Rule],
  element: Element,
  width: Int,
  longhand: Int,
  is_hovered: Bool,
) -> List<Int> {
  var bids = List<(Bool, Int, Int)>(), number = 0
  for rule in rules {
    weights =
      selectors_of(rule).filter(each => selects(each, element, is_hovered)).map(each => each.weight)
    for declaration in rule.declarations {
      applies =
        rule.media.low <= width <= rule.media.high and (declaration.property.mask & longhand) != 0
      if applies and weights.max() is some(weight) {
        bids.push((declaration.is_important, weight, number))
      }

      number += 1
    }
  }

  if element.style is some(own) and (own.property.mask & longhand) != 0 {
    bids.push((own.is_important, 1000, style_attribute))
  }

  bids.sorted().map(bid => bid.2)
}

fn css_of(declaration: Declaration) -> Text {
  "{declaration.property.text}: 0{if declaration.is_important { " !important" } else { "" }};"
}

// Runs the checker, with a page for each element, and returns its (loser, winner, width) triples.
fn checker_defeats(rules: [Rule], elements: [Element], widths: [Int]) -> Set<(Int, Int, Int)> {
  var css = ""
  for rule in rules {
    selectors = selectors_of(rule).map(each => each.text).join(", ")
    body = rule.declarations.map(each => css_of(each)).join(" ")
    css.add("@media {rule.media.text} \{ {selectors} \{ {body} } }\n")
  }

  sheet = sheets.read(css)
  var checked = Audit.new(sheet, widths)
  for element in elements {
    classes = "{if element.has_a { "a" } else { "" }} {if element.has_b { "b" } else { "" }}"
    id = if element.has_id { "x" } else { "y" }
    style = element.style.map(own => css_of(own)) else ""
    checked.add_page(pages.read("<p class='{classes}' id={id} style='{style}'>"))
  }

  var defeats = Set<(Int, Int, Int)>()
  for dead in checked.dead() {
    for defeat, _ in dead.defeats {
      winner = if defeat.winner is :sheet(number) { number } else { style_attribute }
      defeats.add((dead.declaration, winner, defeat.width))
    }
  }

  defeats
}

fn each_contest(elements: [Element], widths: [Int], visit: fn(Element, Int, Int)) {
  for element in elements {
    for width in widths {
      for longhand in [1, 2, 4, 8, 16] { visit(element, width, longhand) }
    }
  }
}

test "what's dead, and what beats it, agree with the model" (
  rules: Rules,
  elements: Elements,
  has_narrow: Bool,
) {
  widths: List<Int> = if has_narrow { [599, 600] } else { [600] }
  is_unchecked = rules.flat_map(rule => rule.declarations.map(_ => selectors_of(rule).has(:hover)))
  var winners = Set<Int>(), defeats = Set<(Int, Int, Int)>()
  each_contest(elements, widths, (element, width, longhand) => {
    var ranked = ranking(rules, element, width, longhand, false)
    winner = ranked.pop() else return
    winners.add(winner)
    for loser in ranked { defeats.add((loser, winner, width)) }
  })

  defeats.retain(((loser, _, _)) => {
    loser != style_attribute and not winners.has(loser) and not is_unchecked[loser]
  })

  expect checker_defeats(rules, elements, widths) == defeats
}

test "deleting what's dead changes no element, even under the pointer" (
  rules: Rules,
  elements: Elements,
) {
  widths = [599, 600]
  dead = checker_defeats(rules, elements, widths).map(((loser, _, _)) => loser)
  each_contest(elements, widths, (element, width, longhand) => {
    for is_hovered in [false, true] {
      before = ranking(rules, element, width, longhand, is_hovered)
      expect before.filter(number => not dead.has(number)).last() == before.last()
    }
  })
}
