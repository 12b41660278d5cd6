// Cuts what a plan names out of the sheet's text, and copies every other byte.
import ./audit { Audit }
import ./findings
import ./sheets { Sheet, Statement }
import ./tokens { Span }
import ./trimming { Plan }

// The cuts are in order, and don't overlap.
type Cutter { sheet: read Sheet, plan: read Plan, cuts: List<Span> = [] }

// Returns the whole trimmed file, with any byte order mark.
pub fn apply(sheet: Sheet, plan: Plan) -> Text {
  sheet.source.byte_order_mark + without(sheet.source.css, find_cuts(sheet, plan))
}

// The unmatched selectors that would be fit to delete, but that no cut takes, since that may switch
// on what follows. Each is given by its rule's position, and its own in that rule.
pub fn held_back(audit: Audit) -> Set<(Size, Size)> {
  unused = findings.unmatched(audit).filter(each => each.advice is :delete_rule | :delete_selector)

  // Trimming cuts nothing before an @import, but the report advises deleting selectors there too.
  var plan = trimming.plan(audit)
  for each in unused {
    if each.advice is :delete_selector { plan.selectors.add((each.rule, each.selector)) }
  }

  cuts = find_cuts(audit.sheet, plan)
  var held = Set<(Size, Size)>()
  for each in unused {
    span = audit.sheet.rules[each.rule].selectors[each.selector].span
    if not is_cut(span, cuts) { held.add((each.rule, each.selector)) }
  }

  held
}

fn is_cut(span: Span, cuts: [Span]) -> Bool {
  cuts.get(cuts.partition_point(cut => cut.end < span.end)) is some(cut) and cut.start <= span.start
}

fn find_cuts(sheet: Sheet, plan: Plan) -> List<Span> {
  var cutter = Cutter { sheet, plan }
  _ = cutter.cut_statements(sheet.outline)
  var cuts = take cutter.cuts

  // These two only mean something at the very start of a file, so no cut may bring one there.
  if sheet.source.byte_order_mark.is_empty() and cuts.first()?.start == 0 {
    trimmed = without(sheet.source.css, cuts)
    if trimmed.starts_with(tokens.byte_order_mark) or trimmed.starts_with(`@charset "`) {
      _ = cuts.remove(0)
    }
  }

  cuts
}

fn without(css: Str, cuts: [Span]) -> Text {
  var kept = "", start = 0
  for cut in cuts {
    kept.add(css[start..cut.start])
    start = cut.end
  }

  kept.add(css[start..])
  kept
}

// Returns whether there were some statements, and they all went.
fn Cutter.cut_statements(edit self, statements: [Statement]) -> Bool {
  var gone = 0
  for statement in statements {
    earlier_cuts = @cuts.size
    (goes, span) = match statement {
      :rule(at) => (@cut_inside_rule(at), @sheet.rules[at].span)
      :media(span, inside) => (@cut_statements(inside), span)
      :other => continue
    }

    if goes {
      @cuts.truncate(earlier_cuts)
      @cut_with_space_before(span)
      gone += 1
    }
  }

  0 < gone == statements.size
}

// Returns whether the whole rule has to go.
fn Cutter.cut_inside_rule(edit self, at: Size) -> Bool {
  if @plan.rules.has(at) { return true }

  @cut_selectors(at)
  rule = @sheet.rules[at]
  dead = rule.declarations.filter(each => @plan.declarations.has(each))
  for each in dead {
    @cut_with_space_before(@sheet.declarations[each].declaration.span)
  }

  0 < dead.size == rule.declarations.size and rule.has_only_checked_declarations
}

fn Cutter.cut_selectors(edit self, rule: Size) {
  selectors = @sheet.rules[rule].selectors
  var goes = List.filled_by(selectors.size, at => @plan.selectors.has((rule, at)))
  first_kept = goes.find(false) else panic("only a whole rule loses them all")
  if selectors[first_kept].is_unsafe_first { goes[0] = false }

  last_kept = goes.find_last_where(each => not each) else panic("the first one was found")
  for at, written in selectors {
    if at > last_kept {
      @cuts.push(Span { start: selectors[at - 1].span.end, end: written.span.end })
    } else if goes[at] {
      @cuts.push(Span { start: written.span.start, end: selectors[at + 1].span.start })
    }
  }
}

fn Cutter.cut_with_space_before(edit self, span: Span) {
  before = @sheet.source.css[..span.start]
  @cuts.push(Span { start: before.trim_end_chars(tokens.spaces).size, end: span.end })
}
