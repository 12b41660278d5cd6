// Samples the pages: it holds each element's contests, and keeps what they've shown so far.
import ./cascade { Defeat, Origin, Place, Tally, example, is_alive }
import ./contests { Sample, competes_on, hold_contests, loses_on, wins_on }
import ./pages { Page }
import ./rule_matches { are_matches, is_used, match_rules }
import ./sheets { Sheet }

pub type Audit {
  pub readonly sheet: read Sheet,
  pub readonly widths: [Int],
  pub readonly tally: Tally,
  // Each selector that has selected something, by its rule's position and its own in that rule.
  pub readonly matched: Set<(Size, Size)> = Set(),
  seen: Set<Sample> = Set(),
  pub readonly page_count: Int = 0,
  // Every element so far, repeats included.
  pub readonly sampled: ProofOnly<List<Sampled>> = proof_only([]),
}
  // The tally is what it would be if every element had had its own contest at every width.
  claim every origin: Origin {
    is_alive(@tally, origin)
      == any each in @sampled { wins_on(origin, each.sample, @sheet, @widths) }
  }
  claim every origin: Origin {
    @tally.standings.has(origin)
      == any each in @sampled { competes_on(origin, each.sample, @sheet, @widths) }
  }

  // Each defeat happened to the element that's given as its example.
  claim every loser: Origin, defeat: Defeat {
    if example(@tally, loser, defeat) is some(place) {
      any each in @sampled {
        each.place == place and loses_on(loser, defeat, each.sample, @sheet, @widths)
      }
    }
  }

  // No defeat of a dead declaration is left out.
  claim every loser: Origin, defeat: Defeat {
    every each in @sampled {
      if loses_on(loser, defeat, each.sample, @sheet, @widths) and not is_alive(@tally, loser) {
        example(@tally, loser, defeat) is not none
      }
    }
  }

  // A rule that selects a sampled element is known to have matched.
  claim every each in @sampled {
    every found in each.sample.matches { is_matched(found.rule, @sheet, @matched) }
  }

  // An element is skipped only if one just like it has had its contests.
  claim every sample in @seen {
    any each in @sampled { each.sample == sample }
  }

pub data Sampled { sample: Sample, place: Place }

// Whether a selector of the rule that isn't conditional has selected something.
pub spec fn is_matched(at: Size, sheet: Sheet, matched: Set<(Size, Size)>) -> Bool {
  sheet.rules.get(at) is some(rule) and any selector, written in rule.selectors {
    written.reading is :matchable(parsed)
      and parsed.first_left_out is none
      and matched.has((at, selector))
  }
}

// Whether a selector has selected anything, and whether a declaration has won anything, so far.
pub spec fn has_selected(audit: Audit, rule: Size, selector: Size) -> Bool {
  audit.matched.has((rule, selector))
}

pub spec fn has_won(audit: Audit, declaration: Size) -> Bool {
  any each in audit.sampled {
    wins_on(:sheet(declaration), each.sample, audit.sheet, audit.widths)
  }
}

// Whether a declaration has lost in that way on any element so far, whatever the tally recorded.
pub spec fn has_lost(audit: Audit, declaration: Size, defeat: Defeat) -> Bool {
  any each in audit.sampled {
    loses_on(:sheet(declaration), defeat, each.sample, audit.sheet, audit.widths)
  }
}

pub fn Audit.new(sheet: Sheet, widths: [Int]) -> Audit {
  claim identical(result.sheet, sheet) and result.widths == widths
  claim result.sampled.is_empty() and result.matched.is_empty() and result.page_count == 0

  Audit { sheet, widths, tally: Tally.new() }
}

pub fn Audit.add_page(edit self, page: Page) {
  claim identical(@sheet, old @sheet) and @widths == old @widths
  claim @page_count == old @page_count + 1

  // Each of the page's elements is sampled, and no earlier one is forgotten.
  spec before = old @sampled
  claim before.is_prefix_of(@sampled) and @sampled.size == before.size + page.elements.size
  claim every at in 0..page.elements.size {
    describes(@sampled[before.size + at], @sheet, page, old @page_count, at)
  }

  // A selector counts as matched once it has selected something, and not before.
  claim every rule: Size, selector: Size {
    @matched.has((rule, selector))
      == ((old @matched).has((rule, selector)) or is_used(@sheet, rule, selector, page))
  }

  for at, matches in match_rules(@sheet, page, edit @matched) {
    invariant before.is_prefix_of(@sampled) and @sampled.size == before.size + at

    // Each element so far has been sampled, in page order.
    invariant every done in 0..at {
      describes(@sampled[before.size + done], @sheet, page, @page_count, done)
    }

    element = page.elements[at]
    sample = Sample { matches, style_attribute: element.tag.get("style") else "" }
    @add_element(sample, Place { page: @page_count, line: element.line })
  }

  @page_count += 1
}

spec fn describes(sampled: Sampled, sheet: Sheet, page: Page, page_number: Int, at: Int) -> Bool {
  page.elements.get(at) is some(element)
    and sampled.place.page == page_number
    and sampled.place.line == element.line
    and sampled.sample.style_attribute == (element.tag.get("style") else "")
    and are_matches(sampled.sample.matches, sheet, page, at)
}

fn Audit.add_element(edit self, take sample: Sample, place: Place) {
  proved require every found in sample.matches { is_matched(found.rule, @sheet, @matched) }
  claim @sampled == old @sampled + [Sampled { sample: old sample, place }]

  @sampled = proof_only(@sampled + [Sampled { sample, place }])
  if @seen.has(sample) { return }

  hold_contests(edit @tally, @sheet, @widths, sample, place)
  @seen.add(sample)
}
