// Says where in a value a sum may stand, and whether one is whole.
import ./tokens { Token }

// What a run of tokens is directly inside.
pub type Spot =
  | plain           // a value, or an argument such as translateX's
  | math            // an argument of a math function such as calc, or round brackets
  | substitution    // an argument of var, env or attr, which may end up as part of a sum
  | other_brackets  // square brackets or braces, whose arithmetic isn't judged

// It only looks at this level, and not inside the run's own functions and brackets.
pub fn is_sound(source: [Token], spot: Spot) -> Bool {
  match spot {
    :plain => not has_arithmetic(source)
    :math => is_sum(source)
    :substitution => is_sum(source) or not has_arithmetic(source)
    :other_brackets => true
  }
}

pub fn is_operator(token: Token) -> Bool { token.kind is :mark('+' | '-' | '*' | '/') }

// Whether it looks like a sum, whole or broken. `100%-8px` is read as two numbers with no space
// between them. A slash only counts at an end, since it also separates values.
fn has_arithmetic(source: [Token]) -> Bool {
  any at, token in source {
    token.kind is :mark('+' | '-' | '*')
      or (token.is_mark('/') and (at == 0 or at == source.size - 1))
      or (at > 0
        and token.source.bytes is ['+' | '-', ..]
        and source[at - 1].kind is :number(_, _) | :word(_) | :function(_, _) | :block(_, _))
  }
}

// Whether operands and operators take turns, so one operand alone counts. A + or a - also needs a
// space on each side.
fn is_sum(source: [Token]) -> Bool {
  sum = tokens.trim(source)
  terms = tokens.without_spaces(sum)
  terms.size % 2 == 1
    and (every at in 0..terms.size { is_operator(terms[at]) == (at % 2 == 1) })
    and every at in 0..sum.size {
      sum[at].kind is not :mark('+' | '-')
        or (sum[at - 1].kind is :space and sum[at + 1].kind is :space)
    }
}
