// Lists what an audit has found: the selectors that are unmatched, the declarations that are dead,
// the rules that never applied, and what's unchecked.
import ./audit { Audit, has_lost, is_matched }
import ./cascade { Advantage, Defeat, Origin, Place }
import ./contests { loses_on, wins_on }
import ./sheets { Rule, Sheet }
import ./unchecked { Unchecked }

// What to do about an unmatched selector. A nested rule takes its specificity from all the outer
// rule's selectors, matched or not, and may select something though none of them does.
pub type Advice =
  | delete_rule
  | delete_selector
  | check_nested_rules
  | check_later_at_rule
  | check_what_follows  // holding.settle gives this in place of either of the first two

// Rules and declarations are given by their position in the sheet.
pub data Unmatched { rule: Size, selector: Size, advice: Advice }
pub data Dead { declaration: Size, defeats: Map<Defeat, Place> }

// Whether a declaration lost to another value for its own property, later in its own rule.
pub fn may_be_fallback(sheet: Sheet, loser: Size, winner: Origin, advantage: Advantage) -> Bool {
  :sheet(at) = winner else return false
  lost = sheet.declarations[loser]
  won = sheet.declarations[at]
  advantage is :order
    and won.rule == lost.rule
    and won.declaration.property == lost.declaration.property
    and won.declaration.value != lost.declaration.value
}

// Whether the contests show all that the rule does on these pages. Every selector is supported,
// or else is conditional and has selected nothing.
spec fn is_fully_checked(audit: Audit, at: Size) -> Bool {
  audit.sheet.rules.get(at) is some(rule)
    and rule.support is :full
    and every selector, written in rule.selectors {
      if written.reading is :matchable(parsed) {
        parsed.first_left_out is none or not audit.matched.has((at, selector))
      }
    }
}

fn has_matched(audit: Audit, rule: Size) -> Bool {
  claim result == is_matched(rule, audit.sheet, audit.matched)

  any selector, written in audit.sheet.rules[rule].selectors {
    written.is_supported() and audit.matched.has((rule, selector))
  }
}

fn has_checked_all_of(audit: Audit, rule: Size) -> Bool {
  claim result == is_fully_checked(audit, rule)

  audit.sheet.rules[rule].support is :full
    and every selector, written in audit.sheet.rules[rule].selectors {
      not written.is_conditional() or not audit.matched.has((rule, selector))
    }
}

// That's never so of a selector that isn't tried on the pages.
pub fn selects_nothing(audit: Audit, rule: Size, selector: Size) -> Bool {
  audit.sheet.rules[rule].selectors[selector].reading is :matchable(_)
    and not audit.matched.has((rule, selector))
}

spec fn is_all_unmatched(audit: Audit, at: Size) -> Bool {
  audit.sheet.rules.get(at) is some(rule)
    and rule.support is :full
    and every selector in 0..rule.selectors.size { not audit.matched.has((at, selector)) }
}

fn is_unused(audit: Audit, at: Size) -> Bool {
  claim result == is_all_unmatched(audit, at)

  rule = audit.sheet.rules[at]
  rule.support is :full
    and every selector in 0..rule.selectors.size { not audit.matched.has((at, selector)) }
}

// The whole rule is unused only if none of its selectors has matched, and no unchecked selector
// is beside them or nested in it. No deletion is advised in a rule that holds a nested one, or of
// a whole rule before an @import or a @namespace.
spec fn is_unmatched(audit: Audit, each: Unmatched) -> Bool {
  audit.sheet.rules.get(each.rule) is some(rule)
    and rule.selectors.get(each.selector) is some(written)
    and written.reading is :matchable(_)
    and not audit.matched.has((each.rule, each.selector))
    and each.advice is not :check_what_follows
    and (each.advice is :check_nested_rules) == rule.has_nested_rule
    and (each.advice is :delete_rule | :check_later_at_rule)
      == (not rule.has_nested_rule and is_all_unmatched(audit, each.rule))
    and (each.advice is not :delete_rule or each.rule >= audit.sheet.rules_before_import)
    and (each.advice is not :check_later_at_rule or each.rule < audit.sheet.rules_before_import)
}

// The selectors that selected nothing on any page.
pub fn unmatched(audit: Audit) -> List<Unmatched> {
  claim every each in result { is_unmatched(audit, each) }
  claim every at, rule in audit.sheet.rules {
    every selector, written in rule.selectors {
      written.reading is not :matchable(_)
        or audit.matched.has((at, selector))
        or any each in result { each.rule == at and each.selector == selector }
    }
  }

  // The harm: a user deletes a whole rule that selects a sampled element.
  claim every each in result {
    if each.advice is :delete_rule {
      every element in audit.sampled {
        every matching in element.sample.matches { matching.rule != each.rule }
      }
    }
  }

  var found = List<Unmatched>()
  for at, rule in audit.sheet.rules {
    advice: Advice = if rule.has_nested_rule {
      :check_nested_rules
    } else if is_unused(audit, at) {
      if at < audit.sheet.rules_before_import { :check_later_at_rule } else { :delete_rule }
    } else {
      :delete_selector
    }

    for selector in 0..rule.selectors.size {
      if selects_nothing(audit, at, selector) {
        found.push(Unmatched { rule: at, selector, advice })
      }
    }
  }

  found
}

// What the sheet sets aside, and each selector that's neither supported nor unmatched, in order.
pub fn unchecked(audit: Audit) -> List<Unchecked> {
  var found = List<Unchecked>()
  for at, rule in audit.sheet.rules {
    for selector, written in rule.selectors {
      if not selects_nothing(audit, at, selector) and written.as_unchecked() is some(each) {
        found.push(each)
      }
    }
  }

  found.extend(audit.sheet.unchecked)
  found.sort_by(each => (each.position.line, each.position.column))
  found
}

spec fn holds(rule: Rule, width: Int) -> Bool {
  every condition in rule.conditions { condition.holds_at(width) }
}

spec fn is_never_applied(audit: Audit, at: Size) -> Bool {
  is_matched(at, audit.sheet, audit.matched)
    and every width in audit.widths { not holds(audit.sheet.rules[at], width) }
}

// The rules that selected something, but whose @media held at none of the widths.
pub fn never_applied(audit: Audit) -> List<Size> {
  claim every at: Size { result.has(at) == is_never_applied(audit, at) }

  var rules = List<Size>()
  for at, rule in audit.sheet.rules {
    if has_matched(audit, at) and not audit.widths.any(width => rule.applies_at(width)) {
      rules.push(at)
    }
  }

  rules
}

spec fn is_dead(audit: Audit, declaration: Size) -> Bool {
  audit.tally.standings.get(:sheet(declaration)) is some(:dead(_))
    and audit.sheet.declarations.get(declaration) is some(placed)
    and is_fully_checked(audit, placed.rule)
}

// The declarations that competed and never won.
pub fn dead(audit: Audit) -> List<Dead> {
  // The harm: a user deletes a declaration that some sampled element takes a value from.
  claim every dead in result {
    every each in audit.sampled {
      not wins_on(:sheet(dead.declaration), each.sample, audit.sheet, audit.widths)
    }
  }

  // Each comes with a defeat, and each defeat happened to the element that it gives as an example.
  claim every dead in result {
    dead.defeats.size > 0 and every defeat, place in dead.defeats {
      any each in audit.sampled {
        each.place == place
          and loses_on(:sheet(dead.declaration), defeat, each.sample, audit.sheet, audit.widths)
      }
    }
  }

  // Each comes with all of its defeats.
  claim every dead in result {
    every defeat: Defeat {
      if has_lost(audit, dead.declaration, defeat) { dead.defeats.has(defeat) }
    }
  }

  // Nothing that won is listed, and nothing whose rule has an unchecked selector.
  claim every dead in result { is_dead(audit, dead.declaration) }
  claim every dead in result {
    audit.tally.standings.get(:sheet(dead.declaration)) is some(:dead(defeats))
      and identical(defeats, dead.defeats)
  }

  // Every other declaration that only ever lost is listed.
  claim every at in 0..audit.sheet.declarations.size {
    if is_dead(audit, at) {
      any dead in result { dead.declaration == at }
    }
  }

  checked_rules = List.filled_by(audit.sheet.rules.size, rule => has_checked_all_of(audit, rule))
  var found = List<Dead>()
  for at, placed in audit.sheet.declarations {
    if checked_rules[placed.rule]
        and audit.tally.standings.get(:sheet(at)) is some(:dead(defeats)) {
      found.push(Dead { declaration: at, defeats })
    }
  }

  found
}
