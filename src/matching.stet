// Finds the elements that a selector selects. It works from left to right on whole sets of
// elements and never backtracks, so a step costs at most one pass over the page.
part matching_proofs

import ./pages { Page }
import ./selectors { AttributeTest, Combinator, Position, Selector, Step, Test }

pub type Index {
  page: read Page,
  everything: List<Size>,
  passing: Map<Test, List<Size>>,  // for each tag, id, class and attribute name, in page order
  last_descendants: List<Size>,    // or the element itself, if it's empty
}
  claim @everything.size == @page.elements.size and every at, each in @everything { each == at }
  claim is_indexed(@passing, @page, @page.elements.size)
  claim @last_descendants.size == @page.elements.size
    and every at, last in @last_descendants { last == last_descendant(@page, at) }

// What a selector means: the last step's tests pass, and its combinator joins the element to one
// that the steps before it select.
pub spec fn selects(page: Page, steps: [Step], at: Int) -> Bool {
  last = steps.last() else return false
  passes_all(page, last.tests, at)
    and (steps.size == 1 or any left in 0..page.elements.size {
      is_joined(page, left, last.combinator, at) and selects(page, steps[..steps.size - 1], left)
    })
}

// What a conditional selector would select if the parts that its steps leave out were true just
// where `true_at` says. Each pair is a step's position and an element's.
spec fn selects_when(page: Page, steps: [Step], true_at: Set<(Int, Int)>, at: Int) -> Bool {
  last = steps.last() else return false
  true_at.has((steps.size - 1, at))
    and passes_all(page, last.tests, at)
    and (steps.size == 1 or any left in 0..page.elements.size {
      is_joined(page, left, last.combinator, at)
        and selects_when(page, steps[..steps.size - 1], true_at, left)
    })
}

// The harm: a selector is called unmatched, though it would select something under the pointer.
pub proof fn no_state_selects_more(page: Page, steps: [Step], true_at: Set<(Int, Int)>) {
  claim every at: Int {
    if selects_when(page, steps, true_at, at) { selects(page, steps, at) }
  }

  if steps.size > 1 {
    no_state_selects_more(page, steps[..steps.size - 1], true_at)
  }
}

spec fn passes_all(page: Page, tests: [Test], at: Int) -> Bool {
  0 <= at < page.elements.size and every test in tests { meets(page, at, test) }
}

spec fn meets(page: Page, at: Int, test: Test) -> Bool {
  opaque

  element = page.elements.get(at) else return false
  tag = element.tag
  match test {
    :tag(name) => tag.name == name
    :id(id) => tag.get("id") is some(own) and folded(page, own) == folded(page, id)
    :class(class) => tag.get("class") is some(classes)
      and any word in classes.word_list() { folded(page, word) == folded(page, class) }
    :has_attribute(name) => any each in tag.attributes { each.0 == name }
    :attribute(attribute) => tag.attributes.first_where(each => each.0 == attribute.name)
        is some((_, value))
      and known_to_fit(value, attribute) == true
    :position(position) => {
      parent = element.parent else return true
      is_last = page.elements.get(parent)?.last_child is some(last) and last == at
      match position {
        :root => false
        :first_child => element.previous_sibling is none
        :last_child => is_last
        :only_child => element.previous_sibling is none and is_last
      }
    }
  }
}

// In quirks mode, a class or an id may differ from its selector in the case of its ASCII letters.
spec fn folded(page: Page, name: [u8]) -> List<u8> {
  if page.is_quirky { name.lower_ascii() } else { name }
}

// The claims take `fits` at its word. To a proof, this is none if that call doesn't return.
fn known_to_fit(value: Str, test: AttributeTest) -> Bool? { fits(value, test) }

spec fn is_joined(page: Page, left: Int, combinator: Combinator, right: Int) -> Bool {
  from = page.elements.get(left) else return false
  to = page.elements.get(right) else return false
  match combinator {
    :descendant => left < right <= last_descendant(page, left)
    :child => to.parent is some(parent) and parent == left
    :next_sibling => to.previous_sibling is some(sibling) and sibling == left
    :later_sibling => left < right and from.parent == to.parent
  }
}

spec fn last_descendant(page: Page, at: Int) -> Int {
  decreases page.elements.size - at

  child = page.elements.get(at)?.last_child else return at
  if at < child < page.elements.size { last_descendant(page, child) } else { child }
}

spec fn is_key(test: Test) -> Bool { test is :tag(_) | :id(_) | :class(_) | :has_attribute(_) }

// The spelling that a class or an id is indexed and compared by.
fn fold(page: Page, name: Str) -> Text {
  claim result.bytes == folded(page, name)

  if page.is_quirky { name.lower_ascii() } else { name }
}

// The key that lists every element that could pass the test, if there's one.
fn key_for(page: Page, test: Test) -> Test? {
  match test {
    :position(_) => none
    :attribute(attribute) => :has_attribute(attribute.name)
    :id(id) => :id(fold(page, id))
    :class(class) => :class(fold(page, class))
    :tag(_) | :has_attribute(_) => test
  }
}

// The tests that an element is indexed by.
fn keys_of(page: Page, at: Size) -> Set<Test> {
  claim every test: Test { result.has(test) == has_key(page, at, test) }

  tag = page.elements[at].tag
  var tests = Set<Test>()
  tests.add(:tag(tag.name))
  for done, (name, _) in tag.attributes {
    invariant every test: Test {
      tests.has(test)
        == (test == :tag(tag.name)
          or (test is :has_attribute(wanted)
            and any each in tag.attributes[..done] { each.0 == wanted }))
    }

    tests.add(:has_attribute(name))
  }

  if tag.get("id") is some(id) { tests.add(:id(fold(page, id))) }
  if tag.get("class") is some(classes) {
    spec before = tests
    spec words = classes.word_list()
    for class in classes.words() {
      invariant _rest.remaining().size <= words.size
        and _rest.remaining() == words[words.size - _rest.remaining().size..]
      invariant every test: Test {
        tests.has(test)
          == (before.has(test)
            or (test is :class(wanted)
              and any word in words[..words.size - _rest.remaining().size] {
                folded(page, word) == wanted
              }))
      }

      tests.add(:class(fold(page, class)))
    }
  }

  tests
}

pub fn Index.new(page: Page) -> Index {
  claim identical(result.page, page)

  var passing = Map<Test, List<Size>>()
  for at in 0..page.elements.size {
    invariant is_indexed(passing, page, at)

    keys = keys_of(page, at)
    spec before = passing
    for test in keys {
      invariant every key: Test {
        listed_for(passing, key)
          == if keys.has(key) and not _rest.has(key) {
            listed_for(before, key) + [at]
          } else {
            listed_for(before, key)
          }
      }

      passing.get_or_insert(test, []).push(at)
    }
  }

  everything = List<Size>.filled_by(page.elements.size, at => at)
  var last_descendants = copy everything
  for at, element in reverse page.elements {
    invariant every each, last in last_descendants {
      last == if each < at { each } else { last_descendant(page, each) }
    }

    if element.last_child is some(child) { last_descendants[at] = last_descendants[child] }
  }

  Index { page, everything, passing, last_descendants }
}

// Returns the positions of the selected elements, in page order.
pub fn Index.select(self, selector: Selector) -> List<Size> {
  claim every at: Size { result.has(at) == selects(@page, selector.steps, at) }

  var selected = List<Size>()
  if selector.steps.find_where(step => @candidates(step.tests).is_empty()) is some(hopeless) {
    proof needs_each_step(@page, selector.steps, hopeless)
    return selected
  }

  for number, step in selector.steps {
    // Each round extends the selector by one step.
    invariant every at: Size {
      selected.has(at) == selects(@page, selector.steps[..number], at)
    }

    found = @passing_all(step.tests)
    selected = if number == 0 { found } else { @related(selected, step.combinator, found) }

    proof needs_each_step(@page, selector.steps, number)
    if selected.is_empty() { break }
  }

  selected
}

fn Index.passing_all(self, tests: [Test]) -> List<Size> {
  claim is_ascending(result)
  claim every at: Size { result.has(at) == passes_all(@page, tests, at) }

  candidates = @candidates(tests)
  is_exact = tests is [] | [:tag(_) | :id(_) | :class(_) | :has_attribute(_)]
  if is_exact {
    candidates
  } else {
    candidates.filter(at => tests.all(test => passes(@page, at, test)))
  }
}

// Returns the shortest list at hand that has every element that could pass all the tests.
fn Index.candidates(self, tests: [Test]) -> [Size] {
  from self
  claim is_ascending(result) and every at in result { at < @page.elements.size }
  claim every at: Size {
    if passes_all(@page, tests, at) { result.has(at) }
  }

  claim if tests is [only] and is_key(only) {
    every at in result { meets(@page, at, only) }
  }

  var shortest = @everything[..]
  for done, test in tests {
    invariant if done == 0 { shortest == @everything }
    invariant if done == 1 and key_for(@page, tests[0]) is some(first) {
      shortest == listed_for(@passing, first)
    }

    key = key_for(@page, test) else continue
    elements = @passing.get(key) else return @everything[..0]
    proof fits_below(elements, @page.elements.size)
    if elements.size <= shortest.size { shortest = elements }
  }

  shortest
}

// Attribute names are in lower case on both sides, and are compared exactly, as the index does.
fn passes(page: Page, at: Size, test: Test) -> Bool {
  claim result == meets(page, at, test)

  tag = page.elements[at].tag
  match test {
    :tag(name) => tag.name == name
    :id(id) => tag.get("id") is some(own) and fold(page, own) == fold(page, id)
    :class(class) => tag.get("class") is some(classes)
      and classes.words().any(word => fold(page, word) == fold(page, class))
    :has_attribute(name) => tag.attributes.any(each => each.0 == name)
    :attribute(attribute) => tag.attributes.first_where(each => each.0 == attribute.name)
        is some((_, value))
      and fits(value, attribute)
    :position(position) => is_in_position(page, at, position)
  }
}

fn fits(value: Str, test: AttributeTest) -> Bool {
  if test.ignores_case {
    lowered = AttributeTest { ..test, value: test.value.lower_ascii(), ignores_case: false }
    return fits(value.lower_ascii(), lowered)
  }

  wanted = test.value
  match test.operator {
    :equals => value == wanted
    :has_word => value.words().has(wanted)
    :has_prefix => value == wanted or value.starts_with("{wanted}-")
    :starts_with => not wanted.is_empty() and value.starts_with(wanted)
    :ends_with => not wanted.is_empty() and value.ends_with(wanted)
    :contains => not wanted.is_empty() and value.contains(wanted)
  }
}

fn is_in_position(page: Page, at: Size, position: Position) -> Bool {
  element = page.elements[at]
  parent = element.parent else return true  // The root is also a first, last and only child.
  is_first = element.previous_sibling is none
  is_last = page.elements[parent].last_child == at
  match position {
    :root => false
    :first_child => is_first
    :last_child => is_last
    :only_child => is_first and is_last
  }
}

// Returns the elements of `right` that the combinator joins to one of `left`.
fn Index.related(self, left: [Size], combinator: Combinator, right: [Size]) -> List<Size> {
  proved require is_ascending(left) and every at in left { at < @page.elements.size }
  proved require is_ascending(right) and every at in right { at < @page.elements.size }
  claim is_ascending(result)
  claim every at: Size {
    result.has(at)
      == (right.has(at) and any each in left { is_joined(@page, each, combinator, at) })
  }

  elements = @page.elements
  match combinator {
    :descendant => @descendants(left, right)
    :child => right.filter(at => elements[at].parent is some(parent) and has(left, parent))
    :next_sibling => right.filter(at => {
      elements[at].previous_sibling is some(sibling) and has(left, sibling)
    })
    :later_sibling => {
      var first_under = Map<Size?, Size>()
      for done, at in left {
        invariant every parent, first in first_under {
          left[..done].has(first) and elements[first].parent == parent
        }

        invariant every each in left[..done] {
          first_under.get(elements[each].parent) is some(first) and first <= each
        }

        _ = first_under.get_or_insert(elements[at].parent, at)
      }

      right.filter(at => first_under.get(elements[at].parent) is some(first) and first < at)
    }
  }
}

fn has(sorted: [Size], at: Size) -> Bool {
  claim if is_ascending(sorted) { result == sorted.has(at) }

  sorted.get(sorted.partition_point(each => each < at)) == at
}

// An element's descendants come straight after it, so one sweep finds them all.
fn Index.descendants(self, ancestors: [Size], candidates: [Size]) -> List<Size> {
  proved require is_ascending(ancestors) and is_ascending(candidates)
  claim is_ascending(result)
  claim every at: Size {
    result.has(at) == (candidates.has(at) and is_below(@page, ancestors, at))
  }

  var found = List<Size>(), passed = 0, reach = -1
  for done, at in candidates {
    invariant 0 <= passed <= ancestors.size and is_reach(reach, @page, ancestors[..passed])
    invariant every ancestor in ancestors[..passed] { done > 0 and ancestor < candidates[done - 1] }

    while ancestors.get(passed) is some(ancestor) and ancestor < at {
      reach = max(reach, @last_descendants[ancestor])
      passed += 1
    }

    if at <= reach { found.push(at) }
  }

  found
}
