// A browser drops a declaration whose value it doesn't know, so such a declaration defeats nothing.
// This module doesn't know every property's grammar. It spots the usual hacks and slips.
import ./tokens { Token }

const length_units = """
  % px em rem ex ch cap ic lh rlh cm mm q in pt pc vw vh vi vb vmin vmax svw svh lvw lvh dvw dvh
  cqw cqh cqi cqb cqmin cqmax
  """
const other_units = "fr s ms deg grad rad turn dpi dpcm dppx x"

// What isn't in the next four lists is suspect, so a gap in them only leaves more unchecked.
const math_functions = "calc min max clamp round mod rem abs sign pow sqrt sin cos tan"
const other_functions = """
  url rgb rgba hsl hsla hwb lab lch oklab oklch color color-mix light-dark
  linear-gradient radial-gradient conic-gradient image-set cross-fade
  repeating-linear-gradient repeating-radial-gradient repeating-conic-gradient
  matrix matrix3d perspective rotate rotate3d rotatex rotatey rotatez scale scale3d scalex scaley
  scalez skew skewx skewy translate translate3d translatex translatey translatez
  blur brightness contrast drop-shadow grayscale hue-rotate invert opacity saturate sepia
  circle ellipse inset path polygon rect xywh cubic-bezier linear steps
  fit-content minmax repeat counter counters
  """

// The properties that take a number with no unit, and the prefixes that they may have.
const numeric_properties = """
  animation animation-iteration-count aspect-ratio
  border-image border-image-outset border-image-slice border-image-width
  box-flex box-flex-group box-ordinal-group column-count columns
  counter-increment counter-reset counter-set fill-opacity flood-opacity stop-opacity
  flex flex-grow flex-shrink flex-negative flex-order flex-positive
  font font-feature-settings font-size-adjust font-variation-settings font-weight
  grid-area grid-column grid-column-end grid-column-span grid-column-start
  grid-row grid-row-end grid-row-span grid-row-start
  stroke-dasharray stroke-dashoffset stroke-miterlimit stroke-opacity stroke-width
  line-clamp line-height opacity order orphans rotate scale tab-size widows z-index zoom
  """
const property_prefixes: List<Text> = ["-webkit-", "-moz-", "-ms-", "-o-"]

fn takes_numbers(property: Str) -> Bool {
  prefix = property_prefixes.first_where(each => property.starts_with(each)) else ""
  numeric_properties.words().has(property[prefix.size..])
}

// Returns why the value can't be relied on to win, or none if nothing is plainly wrong with it.
pub fn doubt(property: Str, value: [Token]) -> Text? {
  terms = tokens.without_spaces(value)
  if terms.any(term => term.is_word("revert-layer")) { return "revert-layer isn't supported" }
  if has_bad_url(terms) { return "its url( needs quotes" }
  if property.starts_with("--") {
    return if terms.any(term => term.is_mark('!')) { "it has a stray !" } else { none }
  }

  if terms.is_empty() { return "it has no value" }
  if terms.first_where(term => is_suspect(term) or lacks_unit(property, term)) is some(term) {
    return "a browser may reject {tokens.text_of([term])} here"
  }

  (family, side) = property.cut('-')
  is_box =
    family is "margin" | "padding" and side is none | some("top" | "right" | "bottom" | "left")
  if is_box and not is_box_value(terms, if side is none { 4 } else { 1 }, family == "margin") {
    return "its value isn't one that {property} is known to take"
  }

  broken = try tokens.split_at_commas(value).first_where(part => has_arithmetic(part))
  "a browser may reject {tokens.text_of(broken)} here"
}

fn has_bad_url(terms: [Token]) -> Bool {
  terms.any(term => match term.kind {
    :function(_, inside) | :block(_, inside) => has_bad_url(inside)
    else => term.kind is :bad_url
  })
}

fn lacks_unit(property: Str, term: Token) -> Bool {
  term.kind is :number(digits, "") and digits.to_float() != 0.0 and not takes_numbers(property)
}

fn is_suspect(term: Token) -> Bool {
  match term.kind {
    :word(name) => term.source.has('\\') or has_vendor_prefix(name)
    :function(name, inside) => not is_known_call(name, inside) or has_suspect(inside)
    :block(opener, inside) => (opener == '(' and not is_sum(inside)) or has_suspect(inside)
    :number(_, "") | :space | :string(_) | :url => false
    :number(_, unit) => not length_units.words().has(unit) and not other_units.words().has(unit)
    :id(color) | :hash(color) => color.size is not 3 | 4 | 6 | 8 or color.parse_digits(16) is none
    :mark(mark) => mark is not ',' | '/'
    :at_keyword(_) | :bad_url | :html_comment_mark => true
  }
}

// Any vendor's counts, as in -khtml-box. But -apple-system is a font's name to every browser.
fn has_vendor_prefix(word: Str) -> Bool {
  rest = word.strip_prefix("-") else return false
  rest.find('-') is some(1..) and not word.equals_no_case_ascii("-apple-system")
}

fn has_suspect(arguments: [Token]) -> Bool {
  arguments.any(token => not is_operator(token) and is_suspect(token))
}

fn is_operator(token: Token) -> Bool { token.kind is :mark('+' | '-' | '*' | '/') }

fn is_known_call(name: Str, inside: [Token]) -> Bool {
  arguments = tokens.split_at_commas(inside)
  match name {
    "var" if not is_variable_name(arguments[0]) => false
    // What these stand for may be part of a sum.
    "var" | "env" | "attr" => arguments.all(each => is_sum(each) or not has_arithmetic(each))
    _ if math_functions.words().has(name) => arguments.all(each => is_sum(each))
    else => other_functions.words().has(name) and not arguments.any(each => has_arithmetic(each))
  }
}

fn is_variable_name(source: [Token]) -> Bool {
  source is [only] and only.kind is :word(name) and name.starts_with("--")
}

// Whether it looks like a sum, whole or broken. `100%-8px` is read as two numbers with no space
// between them. A slash only counts at an end, since it also separates values.
fn has_arithmetic(source: [Token]) -> Bool {
  any at, token in source {
    token.kind is :mark('+' | '-' | '*')
      or (token.is_mark('/') and (at == 0 or at == source.size - 1))
      or (at > 0
        and token.source.bytes is ['+' | '-', ..]
        and source[at - 1].kind is :number(_, _) | :word(_) | :function(_, _) | :block(_, _))
  }
}

// Whether operands and operators take turns. A + or a - also needs a space on each side.
fn is_sum(source: [Token]) -> Bool {
  sum = tokens.trim(source)
  terms = tokens.without_spaces(sum)
  terms.size % 2 == 1
    and (every at in 0..terms.size { is_operator(terms[at]) == (at % 2 == 1) })
    and every at in 0..sum.size {
      sum[at].kind is not :mark('+' | '-')
        or (sum[at - 1].kind is :space and sum[at + 1].kind is :space)
    }
}

fn is_box_value(terms: [Token], max_terms: Int, is_margin: Bool) -> Bool {
  // A value with a variable is accepted before anyone knows what the variable holds.
  if terms.any(term => term.kind is :function("var" | "env", _)) { return true }
  if terms is [only] and ["inherit", "initial", "unset", "revert"].any(word => only.is_word(word)) {
    return true
  }

  terms.size <= max_terms and terms.all(term => match term.kind {
    :number(digits, "") => digits.to_float() == 0.0
    :number(digits, unit) =>
      length_units.words().has(unit) and (is_margin or not digits.starts_with("-"))
    :function(name, _) => name is "calc" | "min" | "max" | "clamp"
    else => is_margin and term.is_word("auto")
  })
}
