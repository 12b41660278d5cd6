fn color(
  order: Int,
  specificity: Specificity = Specificity {},
  is_important: Bool = false,
) -> Entry {
  Entry { origin: :sheet(order), property: "color", is_important, specificity }
}

test "importance comes first, then specificity, then order" {
  by_id = color(1, Specificity { ids: 1 })
  expect advantage(color(0, is_important: true), by_id) == :importance
  expect advantage(by_id, color(2, Specificity { classes: 300, types: 300 })) == :specificity
  expect advantage(color(2, Specificity { ids: 1 }), by_id) == :order
  expect advantage(by_id, by_id) is none
}

test "a style attribute beats any selector, unless only that one is important" {
  attribute = Entry { origin: :style_attribute, property: "color" }
  important = color(0, is_important: true)
  expect advantage(attribute, color(0, Specificity { ids: 9 })) == :style_attribute
  expect advantage(important, attribute) == :importance
  expect advantage(Entry { ..attribute, is_important: true }, important) == :style_attribute
}

test "each property has a winner of its own" {
  contest = [color(5), Entry { origin: :sheet(9), property: "top" }, color(7), color(6)]
  expect find_winners(contest) == Map.of_pairs([("color", 2), ("top", 1)])
  expect find_winners([]).is_empty()
}

const first_page = Place { page: 0, line: 1 }
const second_page = Place { page: 1, line: 1 }

test "one win keeps a declaration alive, before or after its defeats" (wins_first: Bool) {
  var tally = Tally.new()
  if wins_first { tally.record([color(0)], 320, first_page) }
  tally.record([color(0), color(1)], 800, first_page)
  if not wins_first { tally.record([color(0)], 320, first_page) }
  expect tally.standings.get(:sheet(0)) == :alive
}

test "a defeat names the winner and not the runner-up, and keeps the first place" {
  var tally = Tally.new()
  for place in [first_page, second_page] {
    tally.record([color(0), color(1), color(2)], 800, place)
  }

  defeat = Defeat { property: "color", width: 800, winner: :sheet(2), advantage: :order }
  expect tally.standings.get(:sheet(0)) == :dead(Map.of_pairs([(defeat, first_page)]))
  expect tally.standings.get(:sheet(3)) is none
}
