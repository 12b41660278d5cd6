// A slow, plain model of SPEC.md. It shares no code with the checker, which only sees the CSS and
// HTML that the model's values are written as. Selectors and declarations go by their line,
// which layout.tests gives. Each element also has a line of its own.
import ./audit { Audit }
import ./auditing { with_audit }
import ./cascade { Advantage, Place }
import ./cutting
import ./findings { Advice }
import ./holding
import ./keeping
import ./layout {
  declaration_line, declaration_on, first_line, inner_line, last_line, line_count, opening_line,
  rule_on, selector_line, selector_on,
}
import ./sheets { Sheet }

// Every element is a <p>. A weight is a specificity, as one number.
pub table Selector | text: Str          | weight: Int {
  paragraph        | "p"                | 1
  in_body          | "body > p"         | 2
  class_a          | ".a"               | 10
  class_b          | ".b"               | 10
  both             | "p.a.b"            | 21
  id               | "#x"               | 100
  first            | "p:first-child"    | 11
  after_a          | ".a + p"           | 11
  class_word       | "[class~=b]"       | 10
  busy             | "[busy]"           | 10
  open             | "[open]"           | 10
  hover            | "p:hover"          | 11
  a_hover          | ".a:hover"         | 20
  after_focus      | ".b:focus + p"     | 21
  id_marker        | "#x::marker"       | 101
  vendor           | "p:-moz-focusring" | 11
  dashed           | "--a:hover"        | 11
}

fn Selector.is_conditional(self) -> Bool {
  self is :hover | :a_hover | :after_focus | :id_marker | :dashed
}

// A mask has a bit for each of the longhands below.
pub table Property | text: Str       | mask: Int {
  margin           | "margin"        | 15
  margin_top       | "margin-top"    | 1
  margin_right     | "margin-right"  | 2
  margin_bottom    | "margin-bottom" | 4
  margin_left      | "margin-left"   | 8
  top              | "top"           | 16
  padding          | "padding"       | 480
  padding_top      | "padding-top"   | 32
  padding_left     | "padding-left"  | 256
}

const longhands: List<Text> = [
  "margin-top", "margin-right", "margin-bottom", "margin-left", "top", "padding-top",
  "padding-right", "padding-bottom", "padding-left",
]

pub fn Property.longhands(self) -> List<Text> {
  var set = List<Text>()
  for bit, name in longhands {
    if (@mask >> bit) % 2 == 1 { set.push(name) }
  }

  set
}

// A width of 0 stands for paper, and no site is checked at it.
const paper = 0

pub table Media | text: Str            | low: Int | high: Int {
  all           | "all"                | 0        | 9999
  screen        | "screen"             | 1        | 9999
  print         | "print"              | 0        | 0
  narrow        | "(max-width: 599px)" | 0        | 599
  wide          | "(min-width: 600px)" | 600      | 9999
}

// Only some browsers know a suspect value.
pub table Value     | text: Str           | is_important: Bool | is_suspect: Bool {
  zero              | "0"                 | false              | false
  length            | "1px"               | false              | false
  variable          | "var(--a)"          | false              | false
  important         | "0 !important"      | true               | false
  important_length  | "1px!important"     | true               | false
  suspect           | "-webkit-calc(1px)" | false              | true
  suspect_important | "5 !important"      | true               | true
}

// What comes before the block of a rule that's nested in another.
pub table Prelude | text: Str {
  same            | "&"
  next            | "& + p"
  others          | "p:not(&)"
  media           | "@media all"
}

pub data Declaration { property: Property, value: Value }
pub data Inner { prelude: Prelude, declaration: Declaration }

pub data Rule {
  media: Nested,
  first: Selector,
  second: Selector?,
  declarations: Declarations,
  inner: Inner? = none,
}

pub data Element {
  has_a: Bool,
  has_b: Bool,
  has_id: Bool,
  style: Declaration?,
  is_busy: Bool = false,
  is_open: Bool = false,
}

// What scripts change.
pub table Kept | names: Str  | has_a: Bool | has_b: Bool | has_busy: Bool {
  nothing      | ""          | false       | false       | false
  class_a      | ".A"        | true        | false       | false
  classes      | ".*"        | true        | true        | false
  attribute    | "[bu*]"     | false       | false       | true
  mixed        | ".b [busy]" | false       | true        | true
}

// An @import comes before the rule with that number, if there's one.
pub data Extras { import_before: RuleNumber? = none, kept: Kept = :nothing }

pub data Site {
  rules: List<Rule>,
  pages: List<List<Element>>,
  widths: List<Int>,
  extras: Extras,
  cut: Set<Int> = Set(),  // the lines that trimming has left blank
}

// The types that tests draw from.
type RuleNumber = Int where 0 <= it <= 4
type Nested = List<Media> where it.size <= 2
type Declarations = List<Declaration> where it.size <= 3
type Elements = List<Element> where it.size <= 3
pub type Rules = List<Rule> where it.size <= 10
pub type Pages = List<Elements> where it.size <= 4

pub fn Site.new(
  rules: [Rule],
  drawn: [Elements],
  has_narrow: Bool,
  extras: Extras = Extras {},
) -> Site {
  widths: List<Int> = if has_narrow { [599, 600] } else { [600] }
  Site { rules, pages: drawn.map(elements => copy elements[..]), widths, extras }
}

pub const style_attribute = 0  // This stands in for a declaration's line.

pub fn Rule.selectors(self) -> List<Selector> {
  if @second is some(second) { [@first, second] } else { [@first] }
}

pub fn Site.selector_at(self, line: Int) -> Selector {
  @rules[rule_on(line)].selectors()[selector_on(line)]
}

pub fn Site.declaration_at(self, line: Int) -> Declaration {
  @rules[rule_on(line)].declarations[declaration_on(line)]
}

// The declaration on a line, with its rule, as a report should quote it.
pub fn Site.quote(self, line: Int) -> Text {
  rule = @rules[rule_on(line)]
  Declaration { property, value } = @declaration_at(line)
  media = rule.media.map(each => "@media {each.text} » ").join("")
  selectors = rule.selectors().map(each => each.text).join(" , ")
  "{media}{selectors} \{ {property.text}: {value.text.replace("x!", "x !")} }"
}

fn Declaration.css(self) -> Text { "{@property.text}: {@value.text};" }

pub fn Site.css(self) -> Text {
  var lines = List.filled(line_count(@rules.size) + 1, Text(""))  // There's no line 0.
  for number, rule in @rules {
    lines[first_line(number)] = rule.media.map(each => "@media {each.text} \{").join(" ")
    lines[selector_line(number, 0)] = rule.first.text
    if rule.second is some(second) { lines[selector_line(number, 1)] = ", {second.text}" }
    lines[opening_line(number)] = "\{"
    for at, declaration in rule.declarations {
      lines[declaration_line(number, at)] = declaration.css()
    }

    if rule.inner is some(inner) {
      lines[inner_line(number)] = "{inner.prelude.text} \{ {inner.declaration.css()} };"
    }

    lines[last_line(number)] = "}".repeat(rule.media.size + 1)
  }

  for line in @cut { lines[line] = "" }
  if @extras.import_before is some(number) and number < @rules.size {
    lines[first_line(number)].insert(0, `@import "x";`)
  }

  lines[1..].join("\n")
}

fn Element.html(self) -> Text {
  classes = "{if @has_a { "a" } else { "" }} {if @has_b { "b" } else { "" }}"
  id = if @has_id { "x" } else { "y" }
  busy = if @is_busy { "busy" } else { "" }
  open = if @is_open { "open" } else { "" }
  "<p class='{classes}' id={id} {busy} {open} style='{@style.map(own => own.css()) else ""}'>"
}

// Runs the checker on the site.
pub fn Site.check<R: Owned>(self, inspect: fn(Audit) -> R) -> R { @check_sheet(@css(), inspect) }

fn Site.check_sheet<R: Owned>(self, css: Str, inspect: fn(Audit) -> R) -> R {
  sources = @pages.map(page => page.map(each => each.html()).join("\n"))
  kept = @extras.kept.names.words().map(name => keeping.read(name))
  with_audit(css, sources.map(source => source[..]), @widths, kept, inspect)
}

// What the checker can't know. It reasons as if each were false.
data Browser {
  is_hovered: Bool = false,  // and focused, and an element stands in for its ::marker
  knows_vendor: Bool = false,
  knows_suspect: Bool = false,
  knows_nesting: Bool = false,
  sees_kept: Bool = false,
}

fn every_browser() -> List<Browser> {
  List.filled_by(16, bits => Browser {
    is_hovered: bits % 2 == 1,
    knows_vendor: bits % 4 > 1,
    knows_suspect: bits % 8 > 3,
    knows_nesting: bits > 7,
    sees_kept: true,
  })
}

fn Kept.covers(self, selector: Selector) -> Bool {
  match selector {
    :class_a | :after_a | :a_hover => @has_a
    :class_b | :after_focus => @has_b
    :both | :class_word => @has_a or @has_b
    :busy => @has_busy
    :open => true  // A click changes it, with no script.
    :paragraph | :in_body | :id | :first | :hover | :id_marker | :vendor | :dashed => false
  }
}

fn Site.selects(self, selector: Selector, place: Place, browser: Browser = Browser {}) -> Bool {
  if @extras.kept.covers(selector) and not browser.sees_kept { return false }

  page = @pages[place.page]
  element = page[place.line - 1]
  match selector {
    :paragraph | :in_body => true
    :class_a => element.has_a
    :class_b | :class_word => element.has_b
    :busy => element.is_busy
    :open => element.is_open
    :both => element.has_a and element.has_b
    :id => element.has_id
    :first => place.line == 1
    :after_a => place.line > 1 and page[place.line - 2].has_a
    :hover | :vendor => browser.is_hovered
    :a_hover => browser.is_hovered and element.has_a
    :after_focus => browser.is_hovered and place.line > 1 and page[place.line - 2].has_b
    :id_marker => browser.is_hovered and element.has_id
    :dashed => false
  }
}

fn Rule.applies(self, width: Int) -> Bool { @media.all(each => each.low <= width <= each.high) }

// Every browser takes this for a stray custom property.
fn Rule.is_dropped(self) -> Bool { @first is :dashed }

fn Site.places(self) -> List<Place> {
  var places = List<Place>()
  for page, elements in @pages {
    for line in 1..=elements.size { places.push(Place { page, line }) }
  }

  places
}

// Returns none if the rule doesn't select the element.
fn Site.weight(self, rule: Rule, place: Place, browser: Browser) -> Int? {
  rule.selectors().filter(each => @selects(each, place, browser)).map(each => each.weight).max()
}

// By the standard, & weighs as much as the outer rule's heaviest selector, matched or not.
fn Site.inner_weight(self, outer: Rule, prelude: Prelude, place: Place, browser: Browser) -> Int? {
  heaviest = try outer.selectors().map(each => each.weight).max()
  own = @weight(outer, place, browser)
  follows_one =
    place.line > 1 and @weight(outer, Place { ..place, line: place.line - 1 }, browser) is not none
  match prelude {
    :same if own is not none => heaviest
    :next if follows_one => heaviest + 1
    :others if own is none => heaviest + 1
    :media => own
    else => none
  }
}

data Bid { is_important: Bool, weight: Int, line: Int }

Bid is Ordered

// Returns the declarations that set each longhand, from the weakest to the winner.
fn Site.rankings(self, place: Place, width: Int, browser: Browser) -> Map<Text, List<Bid>> {
  var offers = List<(Declaration, Int, Int)>()
  for number, rule in @rules {
    if rule.is_dropped() { continue }
    if not rule.applies(width) or (rule.selectors().has(:vendor) and not browser.knows_vendor) {
      continue
    }

    if browser.knows_nesting
        and rule.inner is some(inner)
        and @inner_weight(rule, inner.prelude, place, browser) is some(inner_weight) {
      offers.push((inner.declaration, inner_weight, inner_line(number)))
    }

    weight = @weight(rule, place, browser) else continue
    for at, declaration in rule.declarations {
      line = declaration_line(number, at)
      if not @cut.has(line) { offers.push((declaration, weight, line)) }
    }
  }

  if @pages[place.page][place.line - 1].style is some(own) {
    offers.push((own, 1000, style_attribute))
  }

  var rankings = Map<Text, List<Bid>>()
  for (declaration, weight, line) in offers {
    if declaration.value.is_suspect and not browser.knows_suspect { continue }
    for longhand in declaration.property.longhands() {
      rankings.get_or_insert(longhand, [])
        .push(Bid { is_important: declaration.value.is_important, weight, line })
    }
  }

  for _, edit bids in rankings { bids.sort() }
  rankings
}

// All that competes on each element, at each width and in each browser.
pub fn Site.every_ranking(self) -> List<Map<Text, List<Bid>>> {
  var all_rankings = List<Map<Text, List<Bid>>>()
  for browser in every_browser() {
    for place in @places() {
      for width in @widths { all_rankings.push(@rankings(place, width, browser)) }
    }
  }

  all_rankings
}

// These two take a selector's line. Every declaration that's left stays on its own.
pub fn Site.delete_rule(edit self, line: Int) {
  @rules[rule_on(line)] = Rule { media: [], first: :paragraph, second: none, declarations: [] }
}

pub fn Site.delete_selector(edit self, line: Int) {
  // A browser drops a rule that's left with no selector.
  second = @rules[rule_on(line)].second.take() else return @delete_rule(line)
  if selector_on(line) == 0 { @rules[rule_on(line)].first = second }
}

fn reason(winner: Bid, loser: Bid) -> Advantage {
  if winner.is_important != loser.is_important { return :importance }
  if winner.line == style_attribute { return :style_attribute }
  if winner.weight != loser.weight { :specificity } else { :order }
}

pub data Defeat { loser: Int, longhand: Text, width: Int, winner: Int, reason: Advantage }

pub data Findings {
  defeats: Map<Defeat, Place> = Map(),  // of dead declarations, with the first place for each
  unmatched: List<(Int, Advice)> = [],
  unapplied: List<Int> = [],  // by the first supported selector
  unchecked: List<Int> = [],
}

fn Site.is_checked(self, selector: Selector) -> Bool {
  if selector is :vendor or @extras.kept.covers(selector) { return false }

  not selector.is_conditional()
    or not @places().any(place => @selects(selector, place, Browser { is_hovered: true }))
}

fn Site.precedes_import(self, rule: Int) -> Bool {
  @extras.import_before is some(next) and rule < next < @rules.size
}

table advice(has_inner: Bool, is_understood: Bool, selectors_used: Int, is_early: Bool) -> Advice {
  true  | _    | _ | _     => :check_nested_rules
  false | true | 0 | true  => :check_later_at_rule
  false | true | 0 | false => :delete_rule
  false | _    | _ | _     => :delete_selector
}

pub fn Site.expected(self) -> Findings {
  var found = Findings {}, spared = Set.of([style_attribute])
  for place in @places() {
    for width in @widths {
      for longhand, bids in @rankings(place, width, Browser {}) {
        winner = bids[bids.size - 1]
        spared.add(winner.line)
        for bid in bids[..bids.size - 1] {
          defeat = Defeat {
            loser: bid.line,
            longhand,
            width,
            winner: winner.line,
            reason: reason(winner, bid),
          }

          _ = found.defeats.get_or_insert(defeat, place)
        }
      }
    }
  }

  for number, rule in @rules {
    selectors = rule.selectors()
    is_understood = not rule.is_dropped() and selectors.all(each => @is_checked(each))
    used = selectors.filter(each => @places().any(place => @selects(each, place)))
    advised = advice(rule.inner is not none, is_understood, used.size, @precedes_import(number))
    if @extras.import_before == number { found.unchecked.push(first_line(number)) }
    for at, selector in selectors {
      line = selector_line(number, at)
      if not @is_checked(selector) or (at == 0 and rule.is_dropped()) {
        found.unchecked.push(line)
      } else if not used.has(selector) {
        found.unmatched.push((line, advised))
      }
    }

    if not used.is_empty() and not @widths.any(width => rule.applies(width)) {
      is_first = @is_checked(rule.first) and not rule.first.is_conditional()
      found.unapplied.push(selector_line(number, if is_first { 0 } else { 1 }))
    }

    for at, declaration in rule.declarations {
      if declaration.value.is_suspect { found.unchecked.push(declaration_line(number, at)) }
      if not is_understood { spared.add(declaration_line(number, at)) }
    }

    if rule.inner is not none { found.unchecked.push(inner_line(number)) }
  }

  found.defeats.retain((defeat, _) => not spared.has(defeat.loser))
  found
}

fn line_of(sheet: Sheet, declaration: Int) -> Int {
  sheet.declarations[declaration].declaration.position.line
}

fn findings_of(checked: Audit) -> Findings {
  sheet = checked.sheet
  var defeats = Map<Defeat, Place>()
  for dead in findings.dead(checked) {
    for each, place in dead.defeats {
      loser = line_of(sheet, dead.declaration)
      winner = if each.winner is :sheet(at) { line_of(sheet, at) } else { style_attribute }
      defeat = Defeat {
        loser,
        longhand: each.property,
        width: each.width,
        winner,
        reason: each.advantage,
      }

      defeats[defeat] = place
    }
  }

  Findings {
    defeats,
    unmatched: findings.unmatched(checked).map(each => {
      (Int(sheet.rules[each.rule].selectors[each.selector].position.line), each.advice)
    }),
    unapplied: findings.never_applied(checked)
      .map(at => Int(sheet.rules[at].first_supported().position.line)),
    unchecked: findings.unchecked(checked).map(each => Int(each.position.line)),
  }
}

test "every finding agrees with the model" (
  rules: Rules,
  drawn: Pages,
  has_narrow: Bool,
  extras: Extras,
) {
  site = Site(rules, drawn, has_narrow, extras)
  expect site.check(checked => findings_of(checked)) == site.expected()
}

test "deleting what's dead or unused changes no element, in any browser, even under the pointer" (
  rules: Rules,
  drawn: Pages,
) {
  site = Site(rules, drawn, true)
  found = site.check(checked => findings_of(checked))
  var deleted = Set.of(found.defeats.map((defeat, _) => defeat.loser))
  for (line, advised) in found.unmatched {
    if advised is :delete_rule {
      deleted.extend([0, 1, 2].map(at => declaration_line(rule_on(line), at)))
    }
  }

  for browser in every_browser() {
    for place in site.places() {
      for width in site.widths {
        for _, bids in site.rankings(place, width, browser) {
          expect not deleted.has(bids[bids.size - 1].line)
        }
      }
    }
  }
}

// The rest is about trimming.

fn Site.keeps_loser(self, defeat: Defeat) -> Bool {
  if defeat.winner == style_attribute { return true }

  loser = @declaration_at(defeat.loser)
  winner = @declaration_at(defeat.winner)
  is_fallback = defeat.reason is :order
    and rule_on(defeat.winner) == rule_on(defeat.loser)
    and winner.property == loser.property
    and winner.value != loser.value
  own_media = @rules[rule_on(defeat.loser)].media
  is_fallback or @rules[rule_on(defeat.winner)].media.any(each => not own_media.has(each))
}

fn Site.trimmed(self) -> Site {
  found = @expected()
  var site = copy self
  for number, rule in @rules {
    if rule.inner is not none or @precedes_import(number) { continue }

    var dead_count = 0
    for at in 0..rule.declarations.size {
      line = declaration_line(number, at)
      losses = found.defeats.keys().filter(defeat => defeat.loser == line)
      if not losses.is_empty() and not losses.any(defeat => @keeps_loser(defeat)) {
        site.cut.add(line)
        dead_count += 1
      }
    }

    unmatched = found.unmatched.filter(((line, _)) => rule_on(line) == number)
    if 0 < dead_count == rule.declarations.size
        or unmatched.any(((_, advised)) => advised is :delete_rule) {
      for line in first_line(number)..=last_line(number) { site.cut.add(line) }
    } else {
      for (line, _) in unmatched { site.delete_selector(line) }
    }
  }

  site
}

// Runs the trimmer on `css`, which is the site's sheet or has been trimmed from it.
fn Site.trim(self, css: Str) -> Text {
  @check_sheet(css, checked => cutting.apply(checked.sheet, holding.settle(checked).plan))
}

fn without_spaces(css: Str) -> Text { css.replace("\n", "").replace(" ", "") }

// The line that wins each longhand of each element, at each width, on paper and in each browser.
fn Site.styles(self) -> List<Map<Text, Int>> {
  Site { ..self, widths: [paper, 599, 600] }.every_ranking().map(ranking => {
    Map.of_pairs(ranking.map((longhand, bids) => (copy longhand, bids[bids.size - 1].line)))
  })
}

// What happens to an element. A script toggles only what's kept, but may set or clear any style.
// A click opens or closes it, whatever is kept.
data Toggles { a: Bool, b: Bool, busy: Bool, open: Bool, style: Declaration? }

fn Site.run_script(edit self, script: [Toggles]) {
  kept = @extras.kept
  for at, place in @places().first_items(script.size) {
    edit element = @pages[place.page][place.line - 1]
    if kept.has_a and script[at].a { element.has_a = not element.has_a }
    if kept.has_b and script[at].b { element.has_b = not element.has_b }
    if kept.has_busy and script[at].busy { element.is_busy = not element.is_busy }
    if script[at].open { element.is_open = not element.is_open }
    element.style = script[at].style
  }
}

test "trimming cuts what the model does, and a second trim cuts nothing" (
  rules: Rules,
  drawn: Pages,
  has_narrow: Bool,
  extras: Extras,
) {
  site = Site(rules, drawn, has_narrow, extras)
  once = site.trim(site.css())
  expect without_spaces(once) == without_spaces(site.trimmed().css())
  expect site.trim(once) == once
}

test "a trimmed sheet gives the same styles at any width, in print and after any script or click" (
  rules: Rules,
  drawn: Pages,
  has_narrow: Bool,
  extras: Extras,
  script: List<Toggles>,
) {
  var site = Site(rules, drawn, has_narrow, extras)
  var trimmed = site.trimmed()
  expect without_spaces(site.trim(site.css())) == without_spaces(trimmed.css())

  site.run_script(script)
  trimmed.run_script(script)
  expect trimmed.styles() == site.styles()
}
