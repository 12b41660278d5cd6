// Decides what can be cut from an audited sheet.
import ./audit { Audit, may_be_fallback }
import ./cascade { Defeat }
import ./sheets { Sheet }

// Everything is given by its position in the sheet, as it is in the audit's findings.
pub data Plan {
  rules: Set<Size> = Set(),
  selectors: Set<(Size, Size)> = Set(),  // a rule's position, and a selector's in that rule
  declarations: Set<Size> = Set(),
}

pub fn plan(audit: Audit) -> Plan {
  var cut = Plan {}
  for each in audit.unmatched() {
    if not may_cut_from(audit.sheet, each.rule) { continue }
    match each.advice {
      :delete_rule => cut.rules.add(each.rule)
      :delete_selector => cut.selectors.add((each.rule, each.selector))
      :check_nested_rules | :check_later_at_rule => {}
    }
  }

  for dead in audit.dead() {
    if may_cut_from(audit.sheet, audit.sheet.declarations[dead.declaration].rule)
        and dead.defeats.all((defeat, _) => is_final(audit.sheet, dead.declaration, defeat)) {
      cut.declarations.add(dead.declaration)
    }
  }

  cut
}

fn may_cut_from(sheet: Sheet, rule: Size) -> Bool {
  rule >= sheet.rules_before_import and not sheet.rules[rule].has_nested_rule
}

// Whether the defeat also holds in an older browser, at the widths that weren't checked, and in
// print.
fn is_final(sheet: Sheet, loser: Size, defeat: Defeat) -> Bool {
  if may_be_fallback(sheet, loser, defeat.winner, defeat.advantage) { return false }

  :sheet(winner) = defeat.winner else return true
  own = sheet.rules[sheet.declarations[loser].rule].conditions
  sheet.rules[sheet.declarations[winner].rule].conditions.all(condition => {
    own.any(each => each.text == condition.text)
  })
}
