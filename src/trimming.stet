// Decides what can be cut from an audited sheet.
import ./audit { Audit }
import ./sheets { Sheet }

// Everything is given by its position in the sheet, as it is in the audit's findings.
pub data Plan {
  rules: Set<Size> = Set(),
  selectors: Set<(Size, Size)> = Set(),  // a rule's position, and a selector's in that rule
}

pub fn plan(audit: Audit) -> Plan {
  var cut = Plan {}
  for each in audit.unmatched() {
    if not may_cut_from(audit.sheet, each.rule) { continue }
    match each.advice {
      :delete_rule => cut.rules.add(each.rule)
      :delete_selector => cut.selectors.add((each.rule, each.selector))
      :check_nested_rules | :check_later_at_rule => {}
    }
  }

  cut
}

fn may_cut_from(sheet: Sheet, rule: Size) -> Bool {
  rule >= sheet.rules_before_import and not sheet.rules[rule].has_nested_rule
}
