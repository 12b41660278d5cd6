// Builds an element's contest at each width, from the rules that select it and its style attribute.
import ./cascade {
  Defeat, Entry, Origin, Place, Specificity, Tally, example, happened, is_alive, wins,
}
import ./declarations { Declaration }
import ./rule_matches { Match }
import ./sheets { Rule, Sheet }
import ./tokens

// All that the cascade needs to know of an element. Most elements repeat an earlier one's.
pub data Sample { matches: List<Match>, style_attribute: Text }

spec fn has_win(origin: Origin, entries: [Entry]) -> Bool {
  any entry in entries { entry.origin == origin and wins(entry, entries) }
}

pub spec fn wins_on(origin: Origin, sample: Sample, sheet: Sheet, widths: [Int]) -> Bool {
  any width in widths { has_win(origin, contest(sheet, sample, width)) }
}

pub spec fn competes_on(origin: Origin, sample: Sample, sheet: Sheet, widths: [Int]) -> Bool {
  any width in widths {
    any entry in contest(sheet, sample, width) { entry.origin == origin }
  }
}

pub spec fn loses_on(
  loser: Origin,
  defeat: Defeat,
  sample: Sample,
  sheet: Sheet,
  widths: [Int],
) -> Bool {
  widths.has(defeat.width) and happened(loser, defeat, contest(sheet, sample, defeat.width))
}

pub fn hold_contests(edit tally: Tally, sheet: Sheet, widths: [Int], sample: Sample, place: Place) {
  claim every origin: Origin {
    is_alive(tally, origin)
      == (is_alive(old tally, origin) or wins_on(origin, sample, sheet, widths))
  }

  claim every origin: Origin {
    tally.standings.has(origin)
      == ((old tally).standings.has(origin) or competes_on(origin, sample, sheet, widths))
  }

  claim every loser: Origin, defeat: Defeat {
    if example(tally, loser, defeat) is some(seen_at) {
      example(old tally, loser, defeat) == seen_at
        or (seen_at == place and loses_on(loser, defeat, sample, sheet, widths))
    }
  }

  claim every loser: Origin, defeat: Defeat {
    if example(old tally, loser, defeat) is not none
        or loses_on(loser, defeat, sample, sheet, widths) {
      is_alive(tally, loser) or example(tally, loser, defeat) is not none
    }
  }

  for width in widths { tally.record(contest(sheet, sample, width), width, place) }
}

spec fn is_bid(
  entry: Entry,
  declaration: Declaration,
  origin: Origin,
  specificity: Specificity,
) -> Bool {
  declaration.sets(entry.property)
    and entry.origin == origin
    and entry.is_important == declaration.is_important
    and entry.specificity == specificity
}

// A rule takes no part if a browser may drop it, or if any @media around it doesn't hold.
spec fn is_in_force(rule: Rule, width: Int) -> Bool {
  rule.support is not :maybe_invalid
    and every condition in rule.conditions { condition.holds_at(width) }
}

spec fn is_rule_bid(entry: Entry, sheet: Sheet, found: Match, width: Int) -> Bool {
  sheet.rules.get(found.rule) is some(rule)
    and is_in_force(rule, width)
    and any at in rule.declarations {
      sheet.declarations.get(at) is some(placed)
        and is_bid(entry, placed.declaration, :sheet(at), found.specificity)
    }
}

fn contest(sheet: Sheet, sample: Sample, width: Int) -> List<Entry> {
  // Every part of every declaration that's in force on the element is entered, and nothing else.
  claim every entry: Entry {
    result.has(entry)
      == ((any found in sample.matches { is_rule_bid(entry, sheet, found, width) })
        or any own in read_style(sample.style_attribute) {
          is_bid(entry, own, :style_attribute, Specificity {})
        })
  }

  var entries = List<Entry>()
  for found in sample.matches {
    rule = sheet.rules[found.rule]
    if not rule.support.may_defeat or not rule.applies_at(width) { continue }
    for at in rule.declarations {
      enter(edit entries, sheet.declarations[at].declaration, :sheet(at), found.specificity)
    }
  }

  for declaration in read_style(sample.style_attribute) {
    enter(edit entries, declaration, :style_attribute, Specificity {})
  }

  entries
}

// An attribute that can't be read defeats nothing, which can only keep more alive.
fn read_style(attribute: Str) -> List<Declaration> {
  style = tokens.read(attribute) catch _ { return [] }
  block = declarations.read_block(style)

  // An attribute has no nested rules, so a browser skips from any braces to the next `;`.
  if block.resumes_after_braces { [] } else { block.declarations }
}

fn enter(
  edit entries: List<Entry>,
  declaration: Declaration,
  origin: Origin,
  specificity: Specificity,
) {
  claim every entry: Entry {
    entries.has(entry)
      == ((old entries).has(entry) or is_bid(entry, declaration, origin, specificity))
  }

  for property in take declaration.parts() {
    entries.push(Entry { origin, property, is_important: declaration.is_important, specificity })
  }
}
