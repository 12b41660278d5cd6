// Finds the elements that a selector selects. It works from left to right on whole sets of
// elements and never backtracks, so a step costs at most one pass over the page.
import ./pages { Page }
import ./selectors { AttributeTest, Combinator, Position, Selector, Test }

pub type Index {
  page: read Page,
  everything: List<Size>,
  passing: Map<Test, List<Size>>,  // for each tag, id, class and attribute name, in page order
  last_descendants: List<Size>,    // or the element itself, if it's empty
}

pub fn Index.new(page: Page) -> Index {
  var passing = Map<Test, List<Size>>()
  for at, element in page.elements {
    var tests = Set<Test>()
    tests.add(:tag(element.tag.name))
    for (name, _) in element.tag.attributes { tests.add(:has_attribute(name)) }
    if element.tag.get("id") is some(id) { tests.add(:id(id)) }
    if element.tag.get("class") is some(classes) {
      for class in classes.words() { tests.add(:class(class)) }
    }

    for test in tests { passing.get_or_insert(test, []).push(at) }
  }

  everything = List<Size>.filled_by(page.elements.size, at => at)
  var last_descendants = copy everything
  for at, element in reverse page.elements {
    if element.last_child is some(child) { last_descendants[at] = last_descendants[child] }
  }

  Index { page, everything, passing, last_descendants }
}

// Returns the positions of the selected elements, in page order.
pub fn Index.select(self, selector: Selector) -> List<Size> {
  var selected = List<Size>()
  if selector.steps.any(step => @candidates(step.tests).is_empty()) { return selected }

  for number, step in selector.steps {
    found = @passing_all(step.tests)
    selected = if number == 0 { found } else { @related(selected, step.combinator, found) }
    if selected.is_empty() { break }
  }

  selected
}

fn Index.passing_all(self, tests: [Test]) -> List<Size> {
  candidates = @candidates(tests)
  is_exact = tests is [] | [:tag(_) | :id(_) | :class(_) | :has_attribute(_)]
  if is_exact {
    candidates
  } else {
    candidates.filter(at => tests.all(test => @passes(at, test)))
  }
}

// Returns the shortest list at hand that has every element that could pass all the tests.
fn Index.candidates(self, tests: [Test]) -> [Size] {
  from self

  var shortest = @everything[..]
  for test in tests {
    key: Test = match test {
      :position(_) => continue
      :attribute(attribute) => :has_attribute(attribute.name)
      :tag(_) | :id(_) | :class(_) | :has_attribute(_) => test
    }

    elements = @passing.get(key) else return @everything[..0]
    if elements.size < shortest.size { shortest = elements }
  }

  shortest
}

fn Index.passes(self, at: Size, test: Test) -> Bool {
  tag = @page.elements[at].tag
  match test {
    :tag(name) => tag.name == name
    :id(id) => tag.get("id") == id
    :class(class) => tag.get("class") is some(classes) and classes.words().has(class)
    :has_attribute(name) => tag.get(name) is not none
    :attribute(attribute) => tag.get(attribute.name) is some(value) and fits(value, attribute)
    :position(position) => @is_in_position(at, position)
  }
}

fn fits(value: Str, test: AttributeTest) -> Bool {
  if test.ignores_case {
    lowered = AttributeTest { ..test, value: test.value.lower_ascii(), ignores_case: false }
    return fits(value.lower_ascii(), lowered)
  }

  wanted = test.value
  match test.operator {
    :equals => value == wanted
    :has_word => value.words().has(wanted)
    :has_prefix => value == wanted or value.starts_with("{wanted}-")
    :starts_with => not wanted.is_empty() and value.starts_with(wanted)
    :ends_with => not wanted.is_empty() and value.ends_with(wanted)
    :contains => not wanted.is_empty() and value.contains(wanted)
  }
}

fn Index.is_in_position(self, at: Size, position: Position) -> Bool {
  element = @page.elements[at]
  parent = element.parent else return true  // The root is also a first, last and only child.
  is_first = element.previous_sibling is none
  is_last = @page.elements[parent].last_child == at
  match position {
    :root => false
    :first_child => is_first
    :last_child => is_last
    :only_child => is_first and is_last
  }
}

// Returns the elements of `right` that the combinator joins to one of `left`.
fn Index.related(self, left: [Size], combinator: Combinator, right: [Size]) -> List<Size> {
  elements = @page.elements
  match combinator {
    :descendant => @descendants(left, right)
    :child => right.filter(at => elements[at].parent is some(parent) and has(left, parent))
    :next_sibling => right.filter(at => {
      elements[at].previous_sibling is some(sibling) and has(left, sibling)
    })
    :later_sibling => {
      var first_under = Map<Size?, Size>()
      for at in left { _ = first_under.get_or_insert(elements[at].parent, at) }
      right.filter(at => first_under.get(elements[at].parent) is some(first) and first < at)
    }
  }
}

fn has(sorted: [Size], at: Size) -> Bool {
  sorted.get(sorted.partition_point(each => each < at)) == at
}

// An element's descendants come straight after it, so one sweep finds them all.
fn Index.descendants(self, ancestors: [Size], candidates: [Size]) -> List<Size> {
  var found = List<Size>(), passed = 0, reach = -1
  for at in candidates {
    while ancestors.get(passed) is some(ancestor) and ancestor < at {
      reach = max(reach, @last_descendants[ancestor])
      passed += 1
    }

    if at <= reach { found.push(at) }
  }

  found
}
