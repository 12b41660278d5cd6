// What's unused may be all that keeps a typo, a late @charset or a byte order mark from taking
// effect. This module holds such things back, in the report's advice and in the plan alike.
import ./audit { Audit }
import ./cutting
import ./findings { Unmatched }
import ./sheets { Sheet, Statement }
import ./tokens
import ./trimming { Plan }

// The advice that the report gives, and the plan that --trim carries out.
pub data Settled { unmatched: List<Unmatched>, plan: Plan }

spec fn is_within(part: Plan, whole: Plan) -> Bool {
  (every rule in part.rules { whole.rules.has(rule) })
    and (every selector in part.selectors { whole.selectors.has(selector) })
    and every declaration in part.declarations { whole.declarations.has(declaration) }
}

// The selectors are the same, and so is their advice, except that some to delete is now a warning.
spec fn only_warns(after: [Unmatched], before: [Unmatched]) -> Bool {
  after.size == before.size and every at, each in after {
    each.rule == before[at].rule
      and each.selector == before[at].selector
      and (each.advice == before[at].advice
        or (each.advice is :check_what_follows
          and before[at].advice is :delete_rule | :delete_selector))
  }
}

pub fn settle(audit: Audit) -> Settled {
  // So all that's proved to be safe about these two still holds of what's reported and cut.
  claim is_within(result.plan, trimming.plan(audit))
  claim only_warns(result.unmatched, findings.unmatched(audit))

  sheet = audit.sheet
  var settled = Settled { unmatched: findings.unmatched(audit), plan: trimming.plan(audit) }
  settled.hold_first_selectors(audit)

  // With those held, only cutting the whole of the first statement can change how the file begins.
  if begins_with_encoding(sheet, settled.plan) {
    settled.hold_first_rules(sheet, count_rules(sheet.outline[0]))
  }

  settled
}

fn Settled.hold_first_selectors(edit self, audit: Audit) {
  for edit each in @unmatched {
    if each.selector == 0 and each.advice is :delete_selector and needs_first(audit, each.rule) {
      each.advice = :check_what_follows
      _ = @plan.selectors.swap_remove((each.rule, 0))
    }
  }
}

// Whether the rule would begin with something unsafe if all of its unmatched selectors went.
fn needs_first(audit: Audit, at: Size) -> Bool {
  rule = audit.sheet.rules[at]
  for selector, written in rule.selectors {
    if findings.selects_nothing(audit, at, selector) { continue }

    begins_file = rule.span.start == 0 and audit.sheet.source.byte_order_mark.is_empty()
    return written.is_unsafe_first or (begins_file and names_encoding(written.text))
  }

  panic("only a whole rule loses them all")
}

// Whether the trimmed file would name an encoding, though the sheet has no byte order mark.
fn begins_with_encoding(sheet: Sheet, plan: Plan) -> Bool {
  sheet.source.byte_order_mark.is_empty() and names_encoding(cutting.apply(sheet, plan))
}

// These two only mean something at the very start of a file.
fn names_encoding(start: Str) -> Bool {
  start.starts_with(tokens.byte_order_mark) or start.starts_with(`@charset "`)
}

fn count_rules(statement: Statement) -> Int {
  match statement {
    :rule(_) => 1
    :media(_, inside) => inside.sum(each => count_rules(each))
    :other => 0
  }
}

fn Settled.hold_first_rules(edit self, sheet: Sheet, count: Int) {
  for edit each in @unmatched {
    if each.rule < count and each.advice is :delete_rule | :delete_selector {
      each.advice = :check_what_follows
    }
  }

  @plan.rules.retain(rule => rule >= count)
  @plan.selectors.retain(((rule, _)) => rule >= count)
  @plan.declarations.retain(at => sheet.declarations[at].rule >= count)
}
