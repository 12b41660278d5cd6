// Holds a contest for each element of each page at each width, and collects what's unused.
import ./cascade { Advantage, Defeat, Origin, Place, Tally, example, is_alive }
import ./contests { Sample, competes_on, hold_contests, loses_on, wins_on }
import ./pages { Page }
import ./rule_matches { are_matches, is_used, match_rules }
import ./sheets { Rule, Sheet }
import ./unchecked { Unchecked }

pub type Audit {
  pub readonly sheet: read Sheet,
  pub readonly widths: [Int],
  tally: Tally,
  matched: Set<(Size, Size)> = Set(),  // a rule's position, and a selector's in that rule
  seen: Set<Sample> = Set(),
  pub readonly page_count: Int = 0,
  sampled: ProofOnly<List<Sampled>> = proof_only([]),  // every element so far, repeats included
}
  // The tally is what it would be if every element had had its own contest at every width.
  claim every origin: Origin {
    is_alive(@tally, origin)
      == any each in @sampled { wins_on(origin, each.sample, @sheet, @widths) }
  }
  claim every origin: Origin {
    @tally.standings.has(origin)
      == any each in @sampled { competes_on(origin, each.sample, @sheet, @widths) }
  }

  // Each defeat happened to the element that's given as its example.
  claim every loser: Origin, defeat: Defeat {
    if example(@tally, loser, defeat) is some(place) {
      any each in @sampled {
        each.place == place and loses_on(loser, defeat, each.sample, @sheet, @widths)
      }
    }
  }

  // No defeat of a dead declaration is left out.
  claim every loser: Origin, defeat: Defeat {
    every each in @sampled {
      if loses_on(loser, defeat, each.sample, @sheet, @widths) and not is_alive(@tally, loser) {
        example(@tally, loser, defeat) is not none
      }
    }
  }

  // A rule that selects a sampled element is known to have matched.
  claim every each in @sampled {
    every found in each.sample.matches { is_matched(found.rule, @sheet, @matched) }
  }

  // An element is skipped only if one just like it has had its contests.
  claim every sample in @seen {
    any each in @sampled { each.sample == sample }
  }

data Sampled { sample: Sample, place: Place }

// Whether a selector of the rule that isn't conditional has selected something.
spec fn is_matched(at: Size, sheet: Sheet, matched: Set<(Size, Size)>) -> Bool {
  sheet.rules.get(at) is some(rule) and any selector, written in rule.selectors {
    written.reading is :matchable(parsed)
      and parsed.first_left_out is none
      and matched.has((at, selector))
  }
}

// Whether the contests show all that the rule does on these pages. Every selector is supported,
// or else is conditional and has selected nothing.
spec fn is_fully_checked(audit: Audit, at: Size) -> Bool {
  audit.sheet.rules.get(at) is some(rule)
    and rule.support is :full
    and every selector, written in rule.selectors {
      if written.reading is :matchable(parsed) {
        parsed.first_left_out is none or not audit.matched.has((at, selector))
      }
    }
}

// Whether a selector has selected anything, and whether a declaration has won anything, so far.
pub spec fn has_selected(audit: Audit, rule: Size, selector: Size) -> Bool {
  audit.matched.has((rule, selector))
}

pub spec fn has_won(audit: Audit, declaration: Size) -> Bool {
  any each in audit.sampled {
    wins_on(:sheet(declaration), each.sample, audit.sheet, audit.widths)
  }
}

// Whether a declaration has lost in that way on any element so far, whatever the tally recorded.
pub spec fn has_lost(audit: Audit, declaration: Size, defeat: Defeat) -> Bool {
  any each in audit.sampled {
    loses_on(:sheet(declaration), defeat, each.sample, audit.sheet, audit.widths)
  }
}

// What to do about an unmatched selector. A nested rule takes its specificity from all the outer
// rule's selectors, matched or not, and may select something though none of them does.
pub type Advice = delete_rule | delete_selector | check_nested_rules | check_later_at_rule

// Rules and declarations are given by their position in the sheet.
pub data Unmatched { rule: Size, selector: Size, advice: Advice }
pub data Dead { declaration: Size, defeats: Map<Defeat, Place> }

// Whether a declaration lost to another value for its own property, later in its own rule.
pub fn may_be_fallback(sheet: Sheet, loser: Size, winner: Origin, advantage: Advantage) -> Bool {
  :sheet(at) = winner else return false
  lost = sheet.declarations[loser]
  won = sheet.declarations[at]
  advantage is :order
    and won.rule == lost.rule
    and won.declaration.property == lost.declaration.property
    and won.declaration.value != lost.declaration.value
}

pub fn Audit.new(sheet: Sheet, widths: [Int]) -> Audit {
  claim identical(result.sheet, sheet) and result.widths == widths
  claim result.sampled.is_empty() and result.matched.is_empty() and result.page_count == 0

  Audit { sheet, widths, tally: Tally.new() }
}

pub fn Audit.add_page(edit self, page: Page) {
  claim identical(@sheet, old @sheet) and @widths == old @widths
  claim @page_count == old @page_count + 1

  // Each of the page's elements is sampled, and no earlier one is forgotten.
  spec before = old @sampled
  claim before.is_prefix_of(@sampled) and @sampled.size == before.size + page.elements.size
  claim every at in 0..page.elements.size {
    describes(@sampled[before.size + at], @sheet, page, old @page_count, at)
  }

  // A selector counts as matched once it has selected something, and not before.
  claim every rule: Size, selector: Size {
    @matched.has((rule, selector))
      == ((old @matched).has((rule, selector)) or is_used(@sheet, rule, selector, page))
  }

  for at, matches in match_rules(@sheet, page, edit @matched) {
    invariant before.is_prefix_of(@sampled) and @sampled.size == before.size + at

    // Each element so far has been sampled, in page order.
    invariant every done in 0..at {
      describes(@sampled[before.size + done], @sheet, page, @page_count, done)
    }

    element = page.elements[at]
    sample = Sample { matches, style_attribute: element.tag.get("style") else "" }
    @add_element(sample, Place { page: @page_count, line: element.line })
  }

  @page_count += 1
}

spec fn describes(sampled: Sampled, sheet: Sheet, page: Page, page_number: Int, at: Int) -> Bool {
  page.elements.get(at) is some(element)
    and sampled.place.page == page_number
    and sampled.place.line == element.line
    and sampled.sample.style_attribute == (element.tag.get("style") else "")
    and are_matches(sampled.sample.matches, sheet, page, at)
}

fn Audit.add_element(edit self, take sample: Sample, place: Place) {
  proved require every found in sample.matches { is_matched(found.rule, @sheet, @matched) }
  claim @sampled == old @sampled + [Sampled { sample: old sample, place }]

  @sampled = proof_only(@sampled + [Sampled { sample, place }])
  if @seen.has(sample) { return }

  hold_contests(edit @tally, @sheet, @widths, sample, place)
  @seen.add(sample)
}

fn Audit.has_matched(self, rule: Size) -> Bool {
  claim result == is_matched(rule, @sheet, @matched)

  any selector, written in @sheet.rules[rule].selectors {
    written.is_supported() and @matched.has((rule, selector))
  }
}

fn Audit.may_be_dead(self, rule: Size) -> Bool {
  claim result == is_fully_checked(self, rule)

  @sheet.rules[rule].support.may_be_dead
    and every selector, written in @sheet.rules[rule].selectors {
      not written.is_conditional() or not @matched.has((rule, selector))
    }
}

// The whole rule is unused only if none of its selectors has matched, and no unchecked selector
// is beside them or nested in it. No deletion is advised in a rule that holds a nested one, or of
// a whole rule before an @import or a @namespace.
spec fn is_unmatched(audit: Audit, each: Unmatched) -> Bool {
  audit.sheet.rules.get(each.rule) is some(rule)
    and rule.selectors.get(each.selector) is some(written)
    and written.reading is :matchable(_)
    and not audit.matched.has((each.rule, each.selector))
    and (each.advice is :check_nested_rules) == rule.has_nested_rule
    and (each.advice is :delete_rule | :check_later_at_rule)
      == (rule.support is :full
        and not rule.has_nested_rule
        and every selector in 0..rule.selectors.size {
          not audit.matched.has((each.rule, selector))
        })
    and (each.advice is not :delete_rule or each.rule >= audit.sheet.rules_before_import)
    and (each.advice is not :check_later_at_rule or each.rule < audit.sheet.rules_before_import)
}

// The selectors that selected nothing on any page.
pub fn Audit.unmatched(self) -> List<Unmatched> {
  claim every each in result { is_unmatched(self, each) }
  claim every at, rule in @sheet.rules {
    every selector, written in rule.selectors {
      written.reading is not :matchable(_)
        or @matched.has((at, selector))
        or any each in result { each.rule == at and each.selector == selector }
    }
  }

  // The harm: a user deletes a whole rule that selects a sampled element.
  claim every each in result {
    if each.advice is :delete_rule {
      every element in @sampled {
        every found in element.sample.matches { found.rule != each.rule }
      }
    }
  }

  var unmatched = List<Unmatched>()
  for at, rule in @sheet.rules {
    advice: Advice = if rule.has_nested_rule {
      :check_nested_rules
    } else if @may_be_dead(at) and not @has_matched(at) {
      if at < @sheet.rules_before_import { :check_later_at_rule } else { :delete_rule }
    } else {
      :delete_selector
    }

    for selector, written in rule.selectors {
      if written.reading is :matchable(_) and not @matched.has((at, selector)) {
        unmatched.push(Unmatched { rule: at, selector, advice })
      }
    }
  }

  unmatched
}

// What the sheet sets aside, and the conditional selectors that selected something, in order.
pub fn Audit.unchecked(self) -> List<Unchecked> {
  var found = List<Unchecked>()
  for at, rule in @sheet.rules {
    for selector, written in rule.selectors {
      if @matched.has((at, selector)) and written.as_unchecked() is some(each) { found.push(each) }
    }
  }

  found.extend(@sheet.unchecked)
  found.sort_by(each => (each.position.line, each.position.column))
  found
}

spec fn holds(rule: Rule, width: Int) -> Bool {
  every condition in rule.conditions { condition.holds_at(width) }
}

spec fn is_never_applied(audit: Audit, at: Size) -> Bool {
  is_matched(at, audit.sheet, audit.matched)
    and every width in audit.widths { not holds(audit.sheet.rules[at], width) }
}

// The rules that selected something, but whose @media held at none of the widths.
pub fn Audit.never_applied(self) -> List<Size> {
  claim every at: Size { result.has(at) == is_never_applied(self, at) }

  var rules = List<Size>()
  for at, rule in @sheet.rules {
    if @has_matched(at) and not @widths.any(width => rule.applies_at(width)) { rules.push(at) }
  }

  rules
}

spec fn is_dead(audit: Audit, declaration: Size) -> Bool {
  audit.tally.standings.get(:sheet(declaration)) is some(:dead(_))
    and audit.sheet.declarations.get(declaration) is some(placed)
    and is_fully_checked(audit, placed.rule)
}

// The declarations that competed and never won.
pub fn Audit.dead(self) -> List<Dead> {
  // The harm: a user deletes a declaration that some sampled element takes a value from.
  claim every dead in result {
    every each in @sampled {
      not wins_on(:sheet(dead.declaration), each.sample, @sheet, @widths)
    }
  }

  // Each comes with a defeat, and each defeat happened to the element that it gives as an example.
  claim every dead in result {
    dead.defeats.size > 0 and every defeat, place in dead.defeats {
      any each in @sampled {
        each.place == place
          and loses_on(:sheet(dead.declaration), defeat, each.sample, @sheet, @widths)
      }
    }
  }

  // Each comes with all of its defeats.
  claim every dead in result {
    every defeat: Defeat {
      if has_lost(self, dead.declaration, defeat) { dead.defeats.has(defeat) }
    }
  }

  // Nothing that won is listed, and nothing whose rule has an unchecked selector.
  claim every dead in result { is_dead(self, dead.declaration) }
  claim every dead in result {
    @tally.standings.get(:sheet(dead.declaration)) is some(:dead(defeats))
      and identical(defeats, dead.defeats)
  }

  // Every other declaration that only ever lost is listed.
  claim every at in 0..@sheet.declarations.size {
    if is_dead(self, at) {
      any dead in result { dead.declaration == at }
    }
  }

  may_be_dead = List.filled_by(@sheet.rules.size, rule => @may_be_dead(rule))
  var found = List<Dead>()
  for at, placed in @sheet.declarations {
    if may_be_dead[placed.rule] and @tally.standings.get(:sheet(at)) is some(:dead(defeats)) {
      found.push(Dead { declaration: at, defeats })
    }
  }

  found
}
