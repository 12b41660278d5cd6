// The cascade: which declaration wins each property of an element, and which never win at all.
// It knows nothing of CSS's syntax, or of pages.

pub data Specificity { ids: Int = 0, classes: Int = 0, types: Int = 0 }

Specificity is Ordered

// Where a declaration was written. The style sheet's are numbered in their order.
pub type Origin = sheet(Int) | style_attribute

// A declaration's bid for one property of one element. A shorthand makes one for each of its parts.
pub data Entry {
  origin: Origin,
  property: Text,
  is_important: Bool = false,
  specificity: Specificity = Specificity {},
}

// Why one entry beats another.
pub type Advantage = importance | style_attribute | specificity | order

spec fn is_more_specific(a: Specificity, b: Specificity) -> Bool {
  if a.ids != b.ids { return a.ids > b.ids }
  if a.classes != b.classes { return a.classes > b.classes }
  a.types > b.types
}

// The cascade's order, as the CSS standard gives it. A style attribute is more specific than any
// selector.
spec fn outranks(a: Entry, b: Entry) -> Bool {
  if a.is_important != b.is_important { return a.is_important }
  :sheet(b_order) = b.origin else return false
  :sheet(a_order) = a.origin else return true
  is_more_specific(a.specificity, b.specificity)
    or (a.specificity == b.specificity and a_order > b_order)
}

spec fn wins(entry: Entry, contest: [Entry]) -> Bool {
  every rival in contest {
    rival.property != entry.property or not outranks(rival, entry)
  }
}

// Returns why `entry` beats `rival`, or none if it doesn't.
fn advantage(entry: Entry, rival: Entry) -> Advantage? {
  claim (result is not none) == outranks(entry, rival)

  if entry.is_important != rival.is_important {
    return if entry.is_important { :importance } else { none }
  }

  :sheet(rival_order) = rival.origin else return none
  :sheet(order) = entry.origin else return :style_attribute
  if entry.specificity != rival.specificity {
    return if entry.specificity > rival.specificity { :specificity } else { none }
  }

  if order > rival_order { :order } else { none }
}

// A contest is every entry for one element at one width. Returns the position of each property's
// winner in it.
fn find_winners(contest: [Entry]) -> Map<Text, Size> {
  claim every entry in contest { result.has(entry.property) }
  claim every property, at in result {
    at < contest.size and contest[at].property == property and wins(contest[at], contest)
  }

  var leaders = Map<Text, Size>()
  for at, entry in contest {
    invariant every earlier in contest[..at] { leaders.has(earlier.property) }
    invariant every property, leader in leaders {
      leader < at and contest[leader].property == property and wins(contest[leader], contest[..at])
    }

    edit leader = leaders.get_or_insert(entry.property, at)
    if advantage(entry, contest[leader]) is not none { leader = at }
  }

  leaders
}
