// Cuts what a plan names out of the sheet's text, with each rule or @media that this leaves empty,
// and copies every other byte.
import ./sheets { Sheet, Statement }
import ./tokens { Span }
import ./trimming { Plan }

// The cuts are in order, and don't overlap.
type Cutter { sheet: read Sheet, plan: read Plan, cuts: List<Span> = [] }

// Returns the whole trimmed file, with any byte order mark.
pub fn apply(sheet: Sheet, plan: Plan) -> Text {
  var cutter = Cutter { sheet, plan }
  _ = cutter.cut_statements(sheet.outline)

  css = sheet.source.css
  var kept = copy sheet.source.byte_order_mark, start = 0
  for cut in cutter.cuts {
    kept.add(css[start..cut.start])
    start = cut.end
  }

  kept.add(css[start..])
  kept
}

// Returns whether there were some statements, and they all went.
fn Cutter.cut_statements(edit self, statements: [Statement]) -> Bool {
  var gone = 0
  for statement in statements {
    earlier_cuts = @cuts.size
    (goes, span) = match statement {
      :rule(at) => (@cut_inside_rule(at), @sheet.rules[at].span)
      :media(span, inside) => (@cut_statements(inside), span)
      :other => continue
    }

    if goes {
      @cuts.truncate(earlier_cuts)
      @cut_with_space_before(span)
      gone += 1
    }
  }

  0 < gone == statements.size
}

// Returns whether the whole rule has to go.
fn Cutter.cut_inside_rule(edit self, at: Size) -> Bool {
  if @plan.rules.has(at) { return true }

  @cut_selectors(at)
  rule = @sheet.rules[at]
  dead = rule.declarations.filter(each => @plan.declarations.has(each))
  for each in dead {
    @cut_with_space_before(@sheet.declarations[each].declaration.span)
  }

  0 < dead.size == rule.declarations.size and rule.has_only_checked_declarations
}

fn Cutter.cut_selectors(edit self, rule: Size) {
  selectors = @sheet.rules[rule].selectors
  goes = List.filled_by(selectors.size, at => @plan.selectors.has((rule, at)))
  last_kept = goes.find_last_where(each => not each) else panic("only a whole rule loses them all")
  for at, written in selectors {
    if at > last_kept {
      @cuts.push(Span { start: selectors[at - 1].span.end, end: written.span.end })
    } else if goes[at] {
      @cuts.push(Span { start: written.span.start, end: selectors[at + 1].span.start })
    }
  }
}

fn Cutter.cut_with_space_before(edit self, span: Span) {
  before = @sheet.source.css[..span.start]
  @cuts.push(Span { start: before.trim_end_chars(tokens.spaces).size, end: span.end })
}
