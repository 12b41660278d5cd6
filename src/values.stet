// A browser drops a declaration whose value it doesn't know, so such a declaration defeats nothing.
// This module doesn't know every property's grammar. It spots the usual hacks and slips.
import ./tokens { Token }

const length_units = """
  % px em rem ex ch cap ic lh rlh cm mm q in pt pc vw vh vi vb vmin vmax svw svh lvw lvh dvw dvh
  cqw cqh cqi cqb cqmin cqmax
  """
const other_units = "fr s ms deg grad rad turn dpi dpcm dppx x"
const vendor_prefixes: List<Text> = ["-webkit-", "-moz-", "-ms-", "-o-"]

table needs_unit(property: Str) -> Bool {
  "width" or "min-width" or "max-width" or "height" or "min-height" or "max-height" => true
  "top" or "right" or "bottom" or "left" or "font-size" or "gap" or "border-radius" => true
  else => false
}

// Returns why the value can't be relied on to win, or none if nothing is plainly wrong with it.
pub fn doubt(property: Str, value: [Token]) -> Text? {
  terms = tokens.without_spaces(value)
  if terms.any(term => term.is_word("revert-layer")) { return "revert-layer isn't supported" }
  if property.starts_with("--") { return none }
  if terms.is_empty() { return "it has no value" }
  if terms.first_where(term => is_suspect(property, term)) is some(term) {
    return "a browser may reject {tokens.text_of([term])} here"
  }

  (family, side) = property.cut('-')
  is_box =
    family is "margin" | "padding" and side is none | some("top" | "right" | "bottom" | "left")
  if is_box and not is_box_value(terms, if side is none { 4 } else { 1 }, family == "margin") {
    return "its value isn't one that {property} is known to take"
  }

  none
}

fn is_suspect(property: Str, term: Token) -> Bool {
  match term.kind {
    :word(name) | :function(name, _) =>
      term.source.has('\\') or vendor_prefixes.any(prefix => name.lower_ascii().starts_with(prefix))
    :number(digits, "") => needs_unit(property) and digits.to_float() != 0.0
    :number(_, unit) => not length_units.words().has(unit) and not other_units.words().has(unit)
    :id(color) | :hash(color) => color.size is not 3 | 4 | 6 | 8 or color.parse_digits(16) is none
    :mark(mark) => mark is not ',' | '/'
    :at_keyword(_) => true
    :space | :string(_) | :url | :block(_, _) => false
  }
}

fn is_box_value(terms: [Token], max_terms: Int, is_margin: Bool) -> Bool {
  // A value with a variable is accepted before anyone knows what the variable holds.
  if terms.any(term => term.kind is :function("var" | "env", _)) { return true }
  if terms is [only] and ["inherit", "initial", "unset", "revert"].any(word => only.is_word(word)) {
    return true
  }

  terms.size <= max_terms and terms.all(term => match term.kind {
    :number(digits, "") => digits.to_float() == 0.0
    :number(digits, unit) =>
      length_units.words().has(unit) and (is_margin or not digits.starts_with("-"))
    :function(name, _) => name is "calc" | "min" | "max" | "clamp"
    else => is_margin and term.is_word("auto")
  })
}
