// Decides what can be cut from an audited sheet. holding.stet may then hold some of that back.
import ./audit { Audit, has_lost, has_selected, has_won }
import ./cascade { Defeat }
import ./findings { Dead, Unmatched, may_be_fallback }
import ./media { Condition }
import ./sheets { Sheet }

// Everything is given by its position in the sheet, as it is in the audit's findings.
pub data Plan {
  rules: Set<Size> = Set(),
  selectors: Set<(Size, Size)> = Set(),  // a rule's position, and a selector's in that rule
  declarations: Set<Size> = Set(),
}

spec fn is_off_limits(sheet: Sheet, at: Size) -> Bool {
  rule = sheet.rules.get(at) else return true
  rule.has_nested_rule or at < sheet.rules_before_import
}

spec fn conditions_of(sheet: Sheet, declaration: Int) -> [Condition] {
  placed = sheet.declarations.get(declaration) else return []
  rule = sheet.rules.get(placed.rule) else return []
  rule.conditions
}

// A dead declaration stays if it lost to a style attribute, may be a fallback, or lost under an
// @media that it isn't under.
spec fn is_excused(sheet: Sheet, at: Size, defeat: Defeat) -> Bool {
  :sheet(winner) = defeat.winner else return true
  lost = sheet.declarations.get(at) else return false
  won = sheet.declarations.get(winner) else return false
  (defeat.advantage is :order
      and won.rule == lost.rule
      and won.declaration.property == lost.declaration.property
      and won.declaration.value != lost.declaration.value)
    or any condition in conditions_of(sheet, winner) {
      every own in conditions_of(sheet, at) { own.text != condition.text }
    }
}

spec fn is_needless(sheet: Sheet, dead: Dead) -> Bool {
  sheet.declarations.get(dead.declaration) is some(placed)
    and not is_off_limits(sheet, placed.rule)
    and every defeat, _ in dead.defeats { not is_excused(sheet, dead.declaration, defeat) }
}

pub fn plan(audit: Audit) -> Plan {
  // The harm: something is cut that a sampled element gets a style from.
  claim every rule in result.rules {
    audit.sheet.rules.get(rule) is some(found)
      and found.support is :full
      and every selector in 0..found.selectors.size { not has_selected(audit, rule, selector) }
  }

  claim every each in result.selectors {
    audit.sheet.rules.get(each.0) is some(rule)
      and rule.selectors.get(each.1) is some(written)
      and written.reading is :matchable(_)
      and not has_selected(audit, each.0, each.1)
  }

  claim every declaration in result.declarations { not has_won(audit, declaration) }

  // Nor is a declaration cut if it might win once the pointer moves.
  claim every declaration in result.declarations {
    audit.sheet.declarations.get(declaration) is some(placed)
      and audit.sheet.rules.get(placed.rule) is some(rule)
      and every selector, written in rule.selectors {
        if written.reading is :matchable(parsed) {
          parsed.first_left_out is none or not has_selected(audit, placed.rule, selector)
        }
      }
  }

  // Nor if it might win once a script clears a style attribute.
  claim every declaration in result.declarations {
    every defeat: Defeat {
      if has_lost(audit, declaration, defeat) { defeat.winner is not :style_attribute }
    }
  }

  // Just what the audit advises is cut, apart from the exceptions.
  claim every rule: Size {
    result.rules.has(rule)
      == (not is_off_limits(audit.sheet, rule) and any each in findings.unmatched(audit) {
        each.rule == rule and each.advice is :delete_rule
      })
  }

  claim every rule: Size, selector: Size {
    result.selectors.has((rule, selector))
      == (not is_off_limits(audit.sheet, rule) and any each in findings.unmatched(audit) {
        each.rule == rule and each.selector == selector and each.advice is :delete_selector
      })
  }

  claim every at: Size {
    result.declarations.has(at) == any dead in findings.dead(audit) {
      dead.declaration == at and is_needless(audit.sheet, dead)
    }
  }

  var cut = Plan { declarations: needless(audit.sheet, findings.dead(audit)) }
  unmatched = findings.unmatched(audit)
  for done, each in unmatched {
    invariant every rule: Size, selector: Size {
      cut.selectors.has((rule, selector))
        == (not is_off_limits(audit.sheet, rule)
          and unmatched[..done].has(Unmatched { rule, selector, advice: :delete_selector }))
    }

    if not may_cut_from(audit.sheet, each.rule) { continue }
    match each.advice {
      :delete_rule => cut.rules.add(each.rule)
      :delete_selector => cut.selectors.add((each.rule, each.selector))
      :check_nested_rules | :check_later_at_rule | :check_what_follows => {}
    }
  }

  cut
}

fn needless(sheet: Sheet, all_dead: [Dead]) -> Set<Size> {
  claim every at: Size {
    result.has(at) == any dead in all_dead { dead.declaration == at and is_needless(sheet, dead) }
  }

  var found = Set<Size>()
  for dead in all_dead {
    if may_cut(sheet, dead) { found.add(dead.declaration) }
  }

  found
}

fn may_cut(sheet: Sheet, dead: Dead) -> Bool {
  claim result == is_needless(sheet, dead)

  may_cut_from(sheet, sheet.declarations[dead.declaration].rule)
    and dead.defeats.all((defeat, _) => is_final(sheet, dead.declaration, defeat))
}

fn may_cut_from(sheet: Sheet, rule: Size) -> Bool {
  rule >= sheet.rules_before_import and not sheet.rules[rule].has_nested_rule
}

// Whether the defeat also holds in an older browser, at the widths that weren't checked, in print,
// and once a script has changed the element's style attribute.
fn is_final(sheet: Sheet, loser: Size, defeat: Defeat) -> Bool {
  claim result == not is_excused(sheet, loser, defeat)

  if may_be_fallback(sheet, loser, defeat.winner, defeat.advantage) { return false }

  :sheet(winner) = defeat.winner else return false
  own = sheet.rules[sheet.declarations[loser].rule].conditions
  sheet.rules[sheet.declarations[winner].rule].conditions.all(condition => {
    own.any(each => each.text == condition.text)
  })
}
