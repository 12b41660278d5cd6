// The cascade: which declaration wins each property of an element, and which never win at all.
// It knows nothing of CSS's syntax, or of pages.

pub data Specificity { ids: Int = 0, classes: Int = 0, types: Int = 0 }

Specificity is Ordered

// Where a declaration was written. The style sheet's are numbered in their order.
pub type Origin = sheet(Int) | style_attribute

// A declaration's bid for one property of one element. A shorthand makes one for each of its parts.
pub data Entry {
  origin: Origin,
  property: Text,
  is_important: Bool = false,
  specificity: Specificity = Specificity {},
}

// Why one entry beats another.
pub type Advantage = importance | style_attribute | specificity | order

spec fn is_more_specific(a: Specificity, b: Specificity) -> Bool {
  if a.ids != b.ids { return a.ids > b.ids }
  if a.classes != b.classes { return a.classes > b.classes }
  a.types > b.types
}

// The cascade's order, as the CSS standard gives it. A style attribute is more specific than any
// selector.
spec fn outranks(a: Entry, b: Entry) -> Bool {
  if a.is_important != b.is_important { return a.is_important }
  :sheet(b_order) = b.origin else return false
  :sheet(a_order) = a.origin else return true
  is_more_specific(a.specificity, b.specificity)
    or (a.specificity == b.specificity and a_order > b_order)
}

pub spec fn wins(entry: Entry, contest: [Entry]) -> Bool {
  every rival in contest {
    rival.property != entry.property or not outranks(rival, entry)
  }
}

// Whether the reason is true of the two, and nothing that counts for more sets them apart.
spec fn explains(reason: Advantage, winner: Entry, loser: Entry) -> Bool {
  if reason is :importance { return winner.is_important and not loser.is_important }
  if winner.is_important != loser.is_important { return false }
  :sheet(loser_order) = loser.origin else return false
  :sheet(winner_order) = winner.origin else return reason is :style_attribute
  if reason is :specificity {
    return is_more_specific(winner.specificity, loser.specificity)
  }

  reason is :order and winner.specificity == loser.specificity and winner_order > loser_order
}

// Returns why `entry` beats `rival`, or none if it doesn't.
fn advantage(entry: Entry, rival: Entry) -> Advantage? {
  claim (result is not none) == outranks(entry, rival)
  claim if result is some(reason) { explains(reason, entry, rival) }

  if entry.is_important != rival.is_important {
    return if entry.is_important { :importance } else { none }
  }

  :sheet(rival_order) = rival.origin else return none
  :sheet(order) = entry.origin else return :style_attribute
  if entry.specificity != rival.specificity {
    return if entry.specificity > rival.specificity { :specificity } else { none }
  }

  if order > rival_order { :order } else { none }
}

// A contest is every entry for one element at one width. Returns the position of each property's
// winner in it.
fn find_winners(contest: [Entry]) -> Map<Text, Size> {
  claim every entry in contest { result.has(entry.property) }
  claim every property, at in result {
    at < contest.size and contest[at].property == property and wins(contest[at], contest)
  }

  var leaders = Map<Text, Size>()
  for at, entry in contest {
    invariant every earlier in contest[..at] { leaders.has(earlier.property) }
    invariant every property, leader in leaders {
      leader < at and contest[leader].property == property and wins(contest[leader], contest[..at])
    }

    edit leader = leaders.get_or_insert(entry.property, at)
    if advantage(entry, contest[leader]) is not none { leader = at }
  }

  leaders
}

// One way in which a declaration of the style sheet lost.
pub data Defeat { property: Text, width: Int, winner: Origin, advantage: Advantage }

// An element of a sampled page, by the page's number and the line of its start tag.
pub data Place { page: Int, line: Int }

// A dead declaration has each of its defeats, with the first place where that was seen.
pub type Standing = alive | dead(Map<Defeat, Place>)

// What the contests so far say about each declaration that has been in one.
pub type Tally { pub readonly standings: Map<Origin, Standing> = Map() }
  // Nothing is dead without a defeat to show for it.
  claim every _, standing in @standings {
    if standing is :dead(defeats) { defeats.size > 0 }
  }

pub fn Tally.new() -> Tally {
  claim result.standings.is_empty()

  Tally {}
}

pub spec fn is_alive(tally: Tally, origin: Origin) -> Bool {
  tally.standings.get(origin) is some(:alive)
}

// The element that's on record for a defeat, or none if the defeat isn't.
pub spec fn example(tally: Tally, loser: Origin, defeat: Defeat) -> Place? {
  if tally.standings.get(loser) is some(:dead(defeats)) { defeats.get(defeat) } else { none }
}

pub spec fn happened(loser: Origin, defeat: Defeat, contest: [Entry]) -> Bool {
  any lost in contest { lost.origin == loser and happened_to(lost, defeat, contest) }
}

spec fn happened_to(lost: Entry, defeat: Defeat, contest: [Entry]) -> Bool {
  lost.property == defeat.property and any winner in contest {
    winner.origin == defeat.winner
      and winner.property == defeat.property
      and wins(winner, contest)
      and outranks(winner, lost)
      and explains(defeat.advantage, winner, lost)
  }
}

pub fn Tally.record(edit self, contest: [Entry], width: Int, place: Place) {
  // One win, by any one of its parts, keeps a declaration alive for good. Nothing else does.
  claim every origin: Origin {
    is_alive(self, origin)
      == (is_alive(old self, origin)
        or any entry in contest { entry.origin == origin and wins(entry, contest) })
  }

  // Every declaration that competed is judged, and no other.
  claim every origin: Origin {
    @standings.has(origin)
      == ((old @standings).has(origin) or any entry in contest { entry.origin == origin })
  }

  // A defeat is recorded only if it happened here. It names the property's winner, and why it won.
  claim every loser: Origin, defeat: Defeat {
    if example(self, loser, defeat) is some(seen_at) and example(old self, loser, defeat) is none {
      seen_at == place and defeat.width == width and happened(loser, defeat, contest)
    }
  }

  // No defeat of a dead declaration is left out.
  claim every loser: Origin, defeat: Defeat {
    if defeat.width == width and happened(loser, defeat, contest) and not is_alive(self, loser) {
      example(self, loser, defeat) is not none
    }
  }

  // A defeat keeps its first example for as long as the loser is dead.
  claim every loser: Origin, defeat: Defeat {
    if example(old self, loser, defeat) is some(seen_at) and not is_alive(self, loser) {
      example(self, loser, defeat) == seen_at
    }
  }

  winners = find_winners(contest)
  for at, entry in contest {
    invariant every origin: Origin {
      is_alive(self, origin)
        == (is_alive(old self, origin)
          or any done in contest[..at] { done.origin == origin and wins(done, contest) })
    }

    invariant every loser: Origin, defeat: Defeat {
      if example(old self, loser, defeat) is some(seen_at) and not is_alive(self, loser) {
        example(self, loser, defeat) == seen_at
      }
    }

    invariant every defeat: Defeat {
      every done in contest[..at] {
        if defeat.width == width and happened_to(done, defeat, contest) {
          is_alive(self, done.origin) or example(self, done.origin, defeat) is not none
        }
      }
    }

    winner = contest[winners.get(entry.property) else panic("each property has a winner")]
    prove outranks(winner, entry) == not wins(entry, contest)

    // All of a property's winners have the same origin, so an entry has only one defeat to record.
    prove every defeat: Defeat {
      if happened_to(entry, defeat, contest) {
        defeat.winner == winner.origin and advantage(winner, entry) == defeat.advantage
      }
    }

    match advantage(winner, entry) {
      none => @standings[entry.origin] = :alive
      some(reason) => if edit @standings.get_or_insert(entry.origin, :dead(Map()))
          is :dead(defeats) {
        defeat = Defeat {
          property: entry.property,
          width,
          winner: winner.origin,
          advantage: reason,
        }

        _ = defeats.get_or_insert(defeat, place)
      }
    }
  }
}
