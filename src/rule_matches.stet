// Turns what each selector selects into the rules that select each element.
import ./cascade { Specificity }
import ./matching { selects }
import ./pages { Page }
import ./selectors { Selector }
import ./sheets { Sheet }

pub data Match { rule: Size, specificity: Specificity }

// Whether one of a rule's selectors selects anything on the page.
pub spec fn is_used(sheet: Sheet, rule: Size, selector: Size, page: Page) -> Bool {
  sheet.rules.get(rule) is some(found)
    and found.selectors.get(selector) is some(written)
    and written.reading is :matchable(parsed)
    and any at in 0..page.elements.size { selects(page, parsed.steps, at) }
}

// Each rule that selects the element is there once, with its most specific selector that does. A
// conditional selector doesn't count, so it can't defeat anything.
pub spec fn are_matches(matches: [Match], sheet: Sheet, page: Page, at: Int) -> Bool {
  are_matches_so_far(matches, sheet, page, at, (sheet.rules.size, 0))
}

// The same, for the selectors before `next`, which is a rule's position and a selector's in it.
spec fn are_matches_so_far(
  matches: [Match],
  sheet: Sheet,
  page: Page,
  at: Int,
  next: (Int, Int),
) -> Bool {
  is_in_rule_order(matches, next.0)
    and (every found in matches { is_match(found, sheet, page, at) })
    and every rule_at, rule in sheet.rules {
      every selector_at, written in rule.selectors {
        if (rule_at, selector_at) < next
            and written.reading is :matchable(selector)
            and surely_selects(page, selector, at) {
          covers(matches, rule_at, selector.specificity())
        }
      }
    }
}

spec fn surely_selects(page: Page, selector: Selector, at: Int) -> Bool {
  selector.first_left_out is none and selects(page, selector.steps, at)
}

spec fn is_in_rule_order(matches: [Match], last_rule: Int) -> Bool {
  every at, found in matches {
    found.rule <= last_rule and every earlier in 0..at { matches[earlier].rule < found.rule }
  }
}

// Whether one of the rule's selectors selects the element, and has that specificity.
spec fn is_match(found: Match, sheet: Sheet, page: Page, at: Int) -> Bool {
  sheet.rules.get(found.rule) is some(rule) and any written in rule.selectors {
    written.reading is :matchable(selector)
      and surely_selects(page, selector, at)
      and selector.specificity() == found.specificity
  }
}

// Whether the rule is listed, with at least that specificity.
spec fn covers(matches: [Match], rule: Int, specificity: Specificity) -> Bool {
  any found in matches { found.rule == rule and found.specificity >= specificity }
}

// Whether `after` is `before` with the selectors before `next` that select something.
spec fn adds_used(
  after: Set<(Size, Size)>,
  before: Set<(Size, Size)>,
  sheet: Sheet,
  page: Page,
  next: (Int, Int),
) -> Bool {
  every rule: Size, selector: Size {
    after.has((rule, selector))
      == (before.has((rule, selector))
        or ((rule, selector) < next and is_used(sheet, rule, selector, page)))
  }
}

// Returns each element's matches, and adds the selectors that select something to `used`.
pub fn match_rules(sheet: Sheet, page: Page, edit used: Set<(Size, Size)>) -> List<List<Match>> {
  claim result.size == page.elements.size
  claim every at, matches in result { are_matches(matches, sheet, page, at) }
  claim adds_used(used, old used, sheet, page, (sheet.rules.size, 0))

  index = matching.Index.new(page)
  var by_element = List.filled(page.elements.size, List<Match>())
  for rule_at, rule in sheet.rules {
    invariant every at, matches in by_element {
      are_matches_so_far(matches, sheet, page, at, (rule_at, 0))
    }

    for selector_at, written in rule.selectors {
      invariant adds_used(used, old used, sheet, page, (rule_at, selector_at))
      invariant every at, matches in by_element {
        are_matches_so_far(matches, sheet, page, at, (rule_at, selector_at))
      }

      :matchable(selector) = written.reading else continue

      // All that matters of a conditional selector is whether any page has a use for it.
      is_conditional = selector.is_conditional()
      if is_conditional and used.has((rule_at, selector_at)) { continue }

      selected = index.select(selector)
      prove (not selected.is_empty()) == is_used(sheet, rule_at, selector_at, page)
      if selected.is_empty() { continue }

      used.add((rule_at, selector_at))
      if is_conditional { continue }

      specificity = selector.specificity()
      add_match(edit by_element, selected, Match { rule: rule_at, specificity })
    }
  }

  by_element
}

spec fn is_merged(after: [Match], before: [Match], added: Match) -> Bool {
  is_in_rule_order(after, added.rule)
    and (every found in after { found == added or before.has(found) })
    and (every found in before { covers(after, found.rule, found.specificity) })
    and covers(after, added.rule, added.specificity)
}

spec fn is_added(
  after: [List<Match>],
  before: [List<Match>],
  selected: [Size],
  added: Match,
) -> Bool {
  after.size == before.size and every at, matches in after {
    if selected.has(at) { is_merged(matches, before[at], added) } else { matches == before[at] }
  }
}

// Gives each selected element the match, unless it has a more specific one for the same rule.
fn add_match(edit by_element: List<List<Match>>, selected: [Size], added: Match) {
  proved require every matches in by_element { is_in_rule_order(matches, added.rule) }
  claim is_added(by_element, old by_element, selected, added)

  for at in selected {
    if edit by_element[at].last() is some(latest) and latest.rule == added.rule {
      if added.specificity > latest.specificity { latest.specificity = added.specificity }
    } else {
      by_element[at].push(added)
    }
  }
}
