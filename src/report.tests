import ./auditing { with_audit }
import ./holding
import ./model { Findings, Site }

fn report_on(css: Str, page: Str) -> Report {
  names = Names { sheet: "s.css", pages: ["p.html"] }
  with_audit(css, [page], [400, 800], audit => write(audit, holding.settle(audit).unmatched, names))
}

test "each kind of finding has a section of its own" {
  css = `
    .gone { top: 0 }
    p, b { color: red }
    .a { color: blue }
    @media print { p { top: 0 } }
    p:hover { color: green }
    `
  expected = `
    Selectors that match nothing (2)
      s.css:1:1  .gone  (the whole rule is unused)
      s.css:2:4  b  (keep the rest of the rule)

    Declarations that match but never win (1)
      s.css:2:8  p, b { color: red }
          loses to s.css:3:6  .a { color: blue }
            which is more specific; at 400px, 800px; as on p.html:2

    Rules that match but apply at none of these widths (1)
      s.css:4:16  @media print » p

    Unchecked (1)
      s.css:5:1  p:hover  (:hover isn't supported)

    Checked 1 page at 400px, 800px: 2 unmatched selectors, 1 dead declaration, 1 not applied, 1 unchecked.
    `
  expect report_on(css, "\n<p class=a>")
    == Report { text: expected + "\n", has_unmatched_or_dead: true }
}

test "a nested at-rule with a block is warned of, and other rules keep their notes" {
  css = `
    .u, .v { top: 0; @media print { top: 1px } }
    .w, p { left: 0 }
    .y { left: 0 }
    `
  expected = `
    Selectors that match nothing (4)
      s.css:1:1  .u  (check its nested rules before you delete it)
      s.css:1:5  .v  (check its nested rules before you delete it)
      s.css:2:1  .w  (keep the rest of the rule)
      s.css:3:1  .y  (the whole rule is unused)

    Unchecked (1)
      s.css:1:18  @media print  (nested rules aren't supported)

    Checked 1 page at 400px, 800px: 4 unmatched selectors, 0 dead declarations, 0 not applied, 1 unchecked.
    `
  expect report_on(css, "<p class=a><b class=x>a</b>")
    == Report { text: expected + "\n", has_unmatched_or_dead: true }
}

test "a shorthand shows what beats each part, and where" {
  css = `
    p { margin: 0 }
    p { margin: 1px }
    @media (min-width: 600px) { p { margin-top: 2px !important } }
    `
  expected = `
      s.css:1:5  p { margin: 0 }
          for margin-top, loses to s.css:2:5  p { margin: 1px }
            which comes later; at 400px; as on p.html:1
          for margin-right, margin-bottom, loses to s.css:2:5  p { margin: 1px }
            which comes later; at 400px, 800px; as on p.html:1
          for margin-left, loses to the element's style attribute
            which outranks any selector; at 400px, 800px; as on p.html:1
          for margin-top, loses to s.css:3:33  @media (min-width: 600px) » p { margin-top: 2px !important }
            which is !important; at 800px; as on p.html:1
    `
  expect report_on(css, "<p style='margin-left: 0'>").text.lines()[1..10].join("\n") == expected
}

test "a loss lists its widths in order, though the wider one was seen first" {
  css = `p { top: 0 } .a { top: 1px } @media (max-width: 599px) { #x { top: 2px } }`
  text = report_on(css, "<p class=a id=x>\n<p class=a>").text
  expect text.contains("which is more specific; at 400px, 800px; as on p.html:1\n")
}

test "a likely fallback is pointed out" {
  expect report_on(`p { height: 100vh; height: 100dvh }`, "<p>").text.contains("fallback")
  expect not report_on(`p { height: 0; height: 0 }`, "<p>").text.contains("fallback")
}

test "what's unchecked or not applied isn't dead" {
  expect not report_on(
    `p:hover { top: 0 } @media print { p { top: 0 } }`,
    "<p>",
  ).has_unmatched_or_dead
}

test "conditional selectors keep their place among the unchecked, and don't locate a rule" {
  expected = `
    Rules that match but apply at none of these widths (1)
      s.css:1:25  @media print » p:focus, p

    Unchecked (4)
      s.css:1:16  p:focus  (:focus isn't supported)
      s.css:1:29  *zoom: 1  (it isn't a standard declaration)
      s.css:2:1  p:hover  (:hover isn't supported)
      s.css:2:1  p:hover,  (an incomplete selector isn't supported)
    `
  expect report_on("@media print \{ p:focus, p \{ *zoom: 1 } }\np:hover, \{}", "<p>").text
    .starts_with(expected)
}

test "quoted text is short, and can't control the terminal" {
  text = report_on("p \{ content: '\u{1b}{"é".repeat(500)}'; content: '' }", "<p>").text
  expect text.contains("content: '\u{fffd}{"é".repeat(49)}… }")
}

test "only the first few winners are named" {
  var css = `p { top: 0 }`, page = ""
  for n in 0..7 {
    css.add(".c{n} \{ top: 0 }")
    page.add("<p class=c{n}>")
  }

  text = report_on(css, page).text
  expect text.count("loses to") == 5 and text.contains("\n      and loses in 2 other ways\n")
}

// The tests below read a generated site's report as a user would, and hold it to the model.

// Returns the items under a heading. Each is its first line, and the lines indented below that.
fn section(text: Str, title: Str) -> List<List<Text>> {
  paragraph = text.split_text("\n\n").first_where(each => each.starts_with(title)) else return []
  var items = List<List<Text>>()
  for line in paragraph.lines()[1..] {
    if not line.starts_with("    ") { items.push([]) }
    items[items.size - 1].push(line.trim())
  }

  expect paragraph.lines()[0] == "{title} ({items.size})"
  items
}

// Returns the line in "s.css:12:1  …".
fn line_in(item: Str) -> Int {
  item.split(':').get(1)?.to_int() else panic("it has a position")
}

fn advice_in(item: Str) -> Advice {
  match item.split_text("  ").last() else "" {
    "(the whole rule is unused)" => :delete_rule
    "(keep the rest of the rule)" => :delete_selector
    "(check its nested rules before you delete it)" => :check_nested_rules
    "(deleting it may switch on a later at-rule)" => :check_later_at_rule
    else => panic("a note is worded as usual")
  }
}

data Shown { parts: List<Text>, winner: Int, reason: Advantage, widths: List<Int>, place: Place }

table reason_for(words: Str) -> Advantage? {
  "which is !important"         => :importance
  "which outranks any selector" => :style_attribute
  "which is more specific"      => :specificity
  "which comes later" or "which follows it, so it may be a fallback for older browsers" => :order
  else                          => none
}

fn read_loss(first: Str, second: Str, all_parts: [Text]) -> Shown? {
  (subject, some(winner)) = first.cut_text("loses to ") else return none
  [why, at, example] = second.split_text("; ").list() else return none
  (page, some(line)) = (try example.strip_prefix("as on page")).cut(':') else return none
  named = subject.trim_prefix("for ").split_text(", ").filter(part => not part.is_empty())
  Shown {
    parts: if named.is_empty() { all_parts } else { named.map(part => copy part) },
    winner: if winner == "the element's style attribute" {
      model.style_attribute
    } else {
      line_in(winner)
    },
    reason: try reason_for(why),
    widths: (try at.strip_prefix("at ")).split_text(", ")
      .map(width => width.trim_suffix("px").to_int() else 0),
    place: Place { page: try page.to_int(), line: try line.to_int() },
  }
}

fn check_dead_item(item: [Text], site: Site, expected: Findings) {
  loser = line_in(item[0])
  declaration = site.declaration_at(loser)
  parts = declaration.property.longhands()
  expect item[0].ends_with("  {site.quote(loser)}")

  var told = Set<model.Defeat>()
  pairs = item[1..].chunks(2).filter(pair => pair.size == 2)
  for pair in pairs {
    loss = read_loss(pair[0], pair[1], parts) else panic("a loss is worded as usual")
    if loss.winner != model.style_attribute {
      expect pair[0].ends_with("  {site.quote(loss.winner)}")
    }

    var examples = List<Place>()
    for longhand in loss.parts {
      for width in loss.widths {
        defeat = model.Defeat { loser, longhand, width, winner: loss.winner, reason: loss.reason }
        expect expected.defeats.has(defeat) and not told.has(defeat)
        told.add(defeat)
        examples.push(expected.defeats[defeat])
      }
    }

    expect examples.has(loss.place)
  }

  // However many losses are left out, each part is shown with a winner.
  expect Set.of(told.map(defeat => copy defeat.longhand)) == Set.of(parts)

  // A way to lose is a winner, a reason and the widths at which it takes some part.
  var widths_by_part = Map<(Int, Advantage, Text), List<Int>>()
  for defeat, _ in expected.defeats {
    if defeat.loser != loser or told.has(defeat) { continue }
    widths_by_part.get_or_insert((defeat.winner, defeat.reason, defeat.longhand), [])
      .push(defeat.width)
  }

  untold = Set.of(widths_by_part.map((key, widths) => (key.0, key.1, widths.sorted()))).size
  if untold == 0 {
    expect item.size == 1 + 2 * pairs.size and pairs.size <= 5
  } else {
    expect item[11..] == ["and loses in {untold.with_noun("other way", "other ways")}"]
  }
}

fn report_on_site(site: Site) -> Report {
  names = Names { sheet: "s.css", pages: List.filled_by(site.pages.size, at => "page{at}") }
  site.check(checked => write(checked, holding.settle(checked).unmatched, names))
}

fn check_report(site: Site) {
  Report { text, has_unmatched_or_dead } = report_on_site(site)
  expected = site.expected()

  unmatched = section(text, "Selectors that match nothing")
  expect unmatched.map(item => (line_in(item[0]), advice_in(item[0]))) == expected.unmatched
  expect unmatched.all(item => item[0].contains("  {site.selector_at(line_in(item[0])).text}  ("))

  unapplied = section(text, "Rules that match but apply at none of these widths")
  expect unapplied.map(item => line_in(item[0])) == expected.unapplied
  unchecked = section(text, "Unchecked")
  expect unchecked.map(item => line_in(item[0])) == expected.unchecked

  dead = section(text, "Declarations that match but never win")
  losers = Set.of(expected.defeats.map((defeat, _) => defeat.loser))
  expect dead.map(item => line_in(item[0])) == losers.keys().sorted()
  for item in dead { check_dead_item(item, site, expected) }

  expect text.lines().last()?.words().filter_map(word => word.to_int())
    == [site.pages.size, unmatched.size, dead.size, unapplied.size, unchecked.size]
  expect has_unmatched_or_dead == (unmatched.size + dead.size > 0)
}

test "all that the report says is true, and it leaves no finding out" (
  rules: model.Rules,
  drawn: model.Pages,
  has_narrow: Bool,
  extras: model.Extras,
) {
  check_report(Site(rules, drawn, has_narrow, extras))
}

test "deleting what the notes say to changes nothing that competes, nested rules included" (
  rules: model.Rules,
  drawn: model.Pages,
) {
  site = Site(rules, drawn, true)
  var edited = copy site
  for item in section(report_on_site(site).text, "Selectors that match nothing") {
    match advice_in(item[0]) {
      :delete_rule => edited.delete_rule(line_in(item[0]))
      :delete_selector => edited.delete_selector(line_in(item[0]))
      :check_nested_rules | :check_later_at_rule | :check_what_follows => {}
    }
  }

  expect edited.every_ranking() == site.every_ranking()
}

// Few drawn sheets have a shorthand that loses in more ways than are shown, so this one starts so.
test "a shorthand with many winners shows one for each part" (
  rules: model.Rules,
  drawn: model.Pages,
) {
  var sheet = [plain_rule(:paragraph, [:margin])] + rules
  for selector in [model.Selector.in_body, :class_a, :class_b, :id] {
    sheet.push(plain_rule(selector, [:margin_top, :margin_right]))
  }

  sheet.push(plain_rule(:in_body, [:margin_bottom, :margin_left]))
  var site = Site(sheet, drawn, true)
  site.pages.push([0, 1, 2, 4].map(bits => model.Element {
    has_a: bits == 1,
    has_b: bits == 2,
    has_id: bits == 4,
    style: none,
  }))

  check_report(site)
}

fn plain_rule(selector: model.Selector, properties: [model.Property]) -> model.Rule {
  declarations = properties.map(property => model.Declaration { property, value: :zero })
  model.Rule { media: [], first: selector, second: none, declarations }
}

expect describe_written("a\u{1b}.css", 15210, 17855)
  == "Wrote a\u{fffd}.css: kept 15,210 of 17,855 bytes.\n"
