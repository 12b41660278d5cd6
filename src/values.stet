// A browser drops a declaration whose value it doesn't know, so such a declaration defeats nothing.
// This module doesn't know every property's grammar. It spots the usual hacks and slips.
import ./tokens { Token }

const length_units = """
  % px em rem ex ch cap ic lh rlh cm mm q in pt pc vw vh vi vb vmin vmax svw svh lvw lvh dvw dvh
  cqw cqh cqi cqb cqmin cqmax
  """
const other_units = "fr s ms deg grad rad turn dpi dpcm dppx x"
const vendor_prefixes: List<Text> = ["-webkit-", "-moz-", "-ms-", "-o-"]

// What isn't in the next two lists is suspect, so a gap in them only leaves more unchecked.
const functions = """
  var env url calc min max clamp round mod rem abs sign pow sqrt sin cos tan
  rgb rgba hsl hsla hwb lab lch oklab oklch color color-mix light-dark
  linear-gradient radial-gradient conic-gradient image-set cross-fade
  repeating-linear-gradient repeating-radial-gradient repeating-conic-gradient
  matrix matrix3d perspective rotate rotate3d rotatex rotatey rotatez scale scale3d scalex scaley
  scalez skew skewx skewy translate translate3d translatex translatey translatez
  blur brightness contrast drop-shadow grayscale hue-rotate invert opacity saturate sepia
  circle ellipse inset path polygon rect xywh cubic-bezier linear steps
  fit-content minmax repeat attr counter counters
  """

// The properties that take a number with no unit. Each also stands for those that it begins, as
// grid-row does for grid-row-end.
const numeric_properties = """
  animation aspect-ratio border-image box-flex box-ordinal-group column-count columns counter
  fill-opacity flex flood-opacity font grid-area grid-column grid-row line-clamp line-height
  opacity order orphans rotate scale stop-opacity stroke tab-size widows z-index zoom
  """

fn without_vendor_prefix(name: Str) -> Str {
  prefix = vendor_prefixes.first_where(each => name.starts_with(each)) else return name
  name[prefix.size..]
}

fn takes_numbers(property: Str) -> Bool {
  name = without_vendor_prefix(property)
  name is not "flex-basis" | "font-size"
    and numeric_properties.words().any(each => name == each or name.starts_with("{each}-"))
}

// Returns why the value can't be relied on to win, or none if nothing is plainly wrong with it.
pub fn doubt(property: Str, value: [Token]) -> Text? {
  terms = tokens.without_spaces(value)
  if terms.any(term => term.is_word("revert-layer")) { return "revert-layer isn't supported" }
  if has_bad_url(terms) { return "its url( needs quotes" }
  if property.starts_with("--") {
    return if terms.any(term => term.is_mark('!')) { "it has a stray !" } else { none }
  }

  if terms.is_empty() { return "it has no value" }
  if terms.first_where(term => is_suspect(term) or lacks_unit(property, term)) is some(term) {
    return "a browser may reject {tokens.text_of([term])} here"
  }

  (family, side) = property.cut('-')
  is_box =
    family is "margin" | "padding" and side is none | some("top" | "right" | "bottom" | "left")
  if is_box and not is_box_value(terms, if side is none { 4 } else { 1 }, family == "margin") {
    return "its value isn't one that {property} is known to take"
  }

  none
}

fn has_bad_url(terms: [Token]) -> Bool {
  terms.any(term => match term.kind {
    :function(_, inside) | :block(_, inside) => has_bad_url(inside)
    else => term.kind is :bad_url
  })
}

fn lacks_unit(property: Str, term: Token) -> Bool {
  term.kind is :number(digits, "") and digits.to_float() != 0.0 and not takes_numbers(property)
}

fn is_suspect(term: Token) -> Bool {
  match term.kind {
    :word(name) =>
      term.source.has('\\') or vendor_prefixes.any(prefix => name.lower_ascii().starts_with(prefix))
    :function(name, inside) => not is_known_call(name, inside) or has_suspect(inside)
    :block(opener, inside) => (opener == '(' and not is_sum(inside)) or has_suspect(inside)
    :number(_, "") | :space | :string(_) | :url => false
    :number(_, unit) => not length_units.words().has(unit) and not other_units.words().has(unit)
    :id(color) | :hash(color) => color.size is not 3 | 4 | 6 | 8 or color.parse_digits(16) is none
    :mark(mark) => mark is not ',' | '/'
    :at_keyword(_) | :bad_url | :html_comment_mark => true
  }
}

fn has_suspect(arguments: [Token]) -> Bool {
  arguments.any(token => not is_operator(token) and is_suspect(token))
}

fn is_operator(token: Token) -> Bool { token.kind is :mark('+' | '-' | '*' | '/') }

fn is_known_call(name: Str, inside: [Token]) -> Bool {
  arguments = tokens.split_at_commas(inside)
  match name {
    "var" => arguments[0] is [only] and only.kind is :word(variable) and variable.starts_with("--")
    "calc" | "min" | "max" | "clamp" => arguments.all(argument => is_sum(argument))
    else => functions.words().has(name)
  }
}

// Whether operands and operators take turns. A + or a - also needs a space on each side.
fn is_sum(source: [Token]) -> Bool {
  sum = tokens.trim(source)
  terms = tokens.without_spaces(sum)
  terms.size % 2 == 1
    and (every at in 0..terms.size { is_operator(terms[at]) == (at % 2 == 1) })
    and every at in 0..sum.size {
      sum[at].kind is not :mark('+' | '-')
        or (sum[at - 1].kind is :space and sum[at + 1].kind is :space)
    }
}

fn is_box_value(terms: [Token], max_terms: Int, is_margin: Bool) -> Bool {
  // A value with a variable is accepted before anyone knows what the variable holds.
  if terms.any(term => term.kind is :function("var" | "env", _)) { return true }
  if terms is [only] and ["inherit", "initial", "unset", "revert"].any(word => only.is_word(word)) {
    return true
  }

  terms.size <= max_terms and terms.all(term => match term.kind {
    :number(digits, "") => digits.to_float() == 0.0
    :number(digits, unit) =>
      length_units.words().has(unit) and (is_margin or not digits.starts_with("-"))
    :function(name, _) => name is "calc" | "min" | "max" | "clamp"
    else => is_margin and term.is_word("auto")
  })
}
