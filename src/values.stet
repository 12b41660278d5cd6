// A browser drops a declaration whose value it doesn't know, so such a declaration defeats nothing.
// This module doesn't know every property's grammar. It spots the usual hacks and slips.
import ./arithmetic { Spot }
import ./tokens { Token }

const length_units = """
  % px em rem ex ch cap ic lh rlh cm mm q in pt pc vw vh vi vb vmin vmax svw svh lvw lvh dvw dvh
  cqw cqh cqi cqb cqmin cqmax
  """
const other_units = "fr s ms deg grad rad turn dpi dpcm dppx x"

// What isn't in the lists below is suspect, so a gap in them only leaves more unchecked.
const math_functions = "calc min max clamp round mod rem abs sign pow sqrt sin cos tan"

// A margin or a padding has to be known to be a length, so it only takes these. Of the other math
// functions, some give a plain number, as sin does. So even `margin: round(3px, 2px)` is unchecked.
const box_math_functions = "calc min max clamp"

const other_functions = """
  url rgb rgba hsl hsla hwb lab lch oklab oklch color color-mix light-dark
  linear-gradient radial-gradient conic-gradient image-set cross-fade
  repeating-linear-gradient repeating-radial-gradient repeating-conic-gradient
  matrix matrix3d perspective rotate rotate3d rotatex rotatey rotatez scale scale3d scalex scaley
  scalez skew skewx skewy translate translate3d translatex translatey translatez
  blur brightness contrast drop-shadow grayscale hue-rotate invert opacity saturate sepia
  circle ellipse inset path polygon rect xywh cubic-bezier linear steps
  fit-content minmax repeat counter counters
  """

// The properties that take a number with no unit.
const numeric_properties = """
  animation animation-iteration-count aspect-ratio
  border-image border-image-outset border-image-slice border-image-width
  box-flex box-flex-group box-ordinal-group column-count columns
  counter-increment counter-reset counter-set fill-opacity flood-opacity stop-opacity
  flex flex-grow flex-shrink flex-negative flex-order flex-positive
  font font-feature-settings font-size-adjust font-variation-settings font-weight
  grid-area grid-column grid-column-end grid-column-span grid-column-start
  grid-row grid-row-end grid-row-span grid-row-start
  stroke-dasharray stroke-dashoffset stroke-miterlimit stroke-opacity stroke-width
  line-clamp line-height opacity order orphans rotate scale tab-size widows z-index zoom
  """

// Returns why the value can't be relied on to win, or none if nothing is plainly wrong with it.
// If several things are wrong, the order of these checks decides which is given.
pub fn doubt(property: Str, value: [Token]) -> Text? {
  terms = tokens.without_spaces(value)
  if doubt_any_value(terms) is some(reason) { return reason }
  if property.starts_with("--") { return doubt_custom_value(terms) }

  doubt_terms(property, terms) else doubt_box(property, terms) else doubt_arithmetic(value)
}

fn doubt_any_value(terms: [Token]) -> Text? {
  if terms.any(term => term.is_word("revert-layer")) { return "revert-layer isn't supported" }
  if has_bad_url(terms) { "its url( needs quotes" } else { none }
}

// A custom property may hold nearly anything, or nothing.
fn doubt_custom_value(terms: [Token]) -> Text? {
  if terms.any(term => term.is_mark('!')) { "it has a stray !" } else { none }
}

// Judges each term by itself, with all that's inside it.
fn doubt_terms(property: Str, terms: [Token]) -> Text? {
  if terms.is_empty() { return "it has no value" }

  suspect = try terms.first_where(term => is_suspect(term) or lacks_unit(property, term))
  may_reject([suspect])
}

// A margin or a padding is also held to its own grammar.
fn doubt_box(property: Str, terms: [Token]) -> Text? {
  (family, side) = property.cut('-')
  is_box =
    family is "margin" | "padding" and side is none | some("top" | "right" | "bottom" | "left")
  if not is_box or is_box_value(terms, if side is none { 4 } else { 1 }, family == "margin") {
    return none
  }

  "its value isn't one that {property} is known to take"
}

// A lone +, - or * is already a suspect term. This finds what takes two, as `100%-8px` does, and a
// slash at either end.
fn doubt_arithmetic(value: [Token]) -> Text? {
  may_reject(
    try tokens.split_at_commas(value).first_where(part => not arithmetic.is_sound(part, :plain))
  )
}

fn may_reject(part: [Token]) -> Text { "a browser may reject {tokens.text_of(part)} here" }

fn has_bad_url(terms: [Token]) -> Bool {
  terms.any(term => match term.kind {
    :function(_, inside) | :block(_, inside) => has_bad_url(inside)
    else => term.kind is :bad_url
  })
}

fn lacks_unit(property: Str, term: Token) -> Bool {
  term.kind is :number(digits, "") and digits.to_float() != 0.0 and not takes_numbers(property)
}

// A prefix on a property earns it trust, so only these well-known ones count: `-webkit-flex: 1`
// competes, and `-khtml-opacity: .5` doesn't. Compare has_vendor_prefix.
const trusted_prefixes: List<Text> = ["-webkit-", "-moz-", "-ms-", "-o-"]

fn takes_numbers(property: Str) -> Bool {
  prefix = trusted_prefixes.first_where(each => property.starts_with(each)) else ""
  numeric_properties.words().has(property[prefix.size..])
}

fn is_suspect(term: Token) -> Bool {
  match term.kind {
    :word(name) => term.source.has('\\') or has_vendor_prefix(name)
    :function(name, inside) => not is_sound_call(name, inside) or has_suspect(inside)
    :block(opener, inside) =>
      not arithmetic.is_sound(inside, spot_in_brackets(opener)) or has_suspect(inside)
    :number(_, "") | :space | :string(_) | :url => false
    :number(_, unit) => not length_units.words().has(unit) and not other_units.words().has(unit)
    :id(color) | :hash(color) => color.size is not 3 | 4 | 6 | 8 or color.parse_digits(16) is none
    :mark(mark) => mark is not ',' | '/'
    :at_keyword(_) | :bad_url | :html_comment_mark => true
  }
}

// A prefix on a keyword makes it suspect, so here any vendor's counts, as in -khtml-box. But
// -apple-system is a font's name to every browser.
fn has_vendor_prefix(word: Str) -> Bool {
  rest = word.strip_prefix("-") else return false
  rest.find('-') is some(1..) and not word.equals_no_case_ascii("-apple-system")
}

// Operators are passed over here, since arithmetic.is_sound judges them.
fn has_suspect(inside: [Token]) -> Bool {
  inside.any(token => not arithmetic.is_operator(token) and is_suspect(token))
}

fn is_sound_call(name: Str, inside: [Token]) -> Bool {
  spot = spot_in_function(name) else return false
  arguments = tokens.split_at_commas(inside)
  (name != "var" or is_variable_name(arguments[0]))
    and arguments.all(each => arithmetic.is_sound(each, spot))
}

// That's none for a function that isn't known.
fn spot_in_function(name: Str) -> Spot? {
  if name is "var" | "env" | "attr" { return :substitution }
  if math_functions.words().has(name) { return :math }
  if other_functions.words().has(name) { :plain } else { none }
}

fn spot_in_brackets(opener: u8) -> Spot {
  if opener == '(' { :math } else { :other_brackets }
}

fn is_variable_name(source: [Token]) -> Bool {
  source is [only] and only.kind is :word(name) and name.starts_with("--")
}

fn is_box_value(terms: [Token], max_terms: Int, is_margin: Bool) -> Bool {
  // A value with a variable is accepted before anyone knows what the variable holds.
  if terms.any(term => term.kind is :function("var" | "env", _)) { return true }
  if terms is [only] and ["inherit", "initial", "unset", "revert"].any(word => only.is_word(word)) {
    return true
  }

  terms.size <= max_terms and terms.all(term => match term.kind {
    :number(digits, "") => digits.to_float() == 0.0
    :number(digits, unit) =>
      length_units.words().has(unit) and (is_margin or not digits.starts_with("-"))
    :function(name, _) => box_math_functions.words().has(name)
    else => is_margin and term.is_word("auto")
  })
}
