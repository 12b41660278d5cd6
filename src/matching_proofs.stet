// The terms and lemmas that only the matcher's own proofs use.
part of matching

spec fn is_ascending(positions: [Size]) -> Bool {
  every later in 0..positions.size {
    every earlier in 0..later { positions[earlier] < positions[later] }
  }
}

spec fn listed_for(passing: Map<Test, List<Size>>, key: Test) -> [Size] {
  if passing.get(key) is some(listed) { listed } else { [] }
}

spec fn has_key(page: Page, at: Int, key: Test) -> Bool {
  opaque

  element = page.elements.get(at) else return false
  tag = element.tag
  match key {
    :id(id) => tag.get("id") is some(own) and folded(page, own) == id
    :class(class) => tag.get("class") is some(classes)
      and any word in classes.word_list() { folded(page, word) == class }
    else => is_key(key) and meets(page, at, key)
  }
}

// Whether it lists just the elements before `end` that have each key.
spec fn is_indexed(passing: Map<Test, List<Size>>, page: Page, end: Int) -> Bool {
  (every key: Test { is_ascending(listed_for(passing, key)) }) and every key: Test, at: Size {
    listed_for(passing, key).has(at) == (at < end and has_key(page, at, key))
  }
}

spec fn is_below(page: Page, ancestors: [Size], at: Int) -> Bool {
  any each in ancestors { each < at <= last_descendant(page, each) }
}

// Whether it's the last descendant of any of them.
spec fn is_reach(reach: Int, page: Page, ancestors: [Size]) -> Bool {
  (every each in ancestors { last_descendant(page, each) <= reach })
    and (reach == -1 or any each in ancestors { last_descendant(page, each) == reach })
}

proof fn fits_below(positions: [Size], end: Int) {
  require end >= 0 and is_ascending(positions) and every at in positions { at < end }
  claim positions.size <= end

  if positions.last() is some(last) { fits_below(positions[..positions.size - 1], last) }
}

// If a selector selects nothing up to some step, the steps after it can't help.
proof fn needs_each_step(page: Page, steps: [Step], number: Int) {
  require 0 <= number < steps.size
  claim if every at: Size { not selects(page, steps[..number + 1], at) } {
    every at: Size { not selects(page, steps, at) }
  }

  if number + 1 < steps.size { needs_each_step(page, steps[..steps.size - 1], number) }
}
