// A piece of CSS that isn't judged. It's never called dead, and it never defeats anything.
import ./tokens { Token }

pub data Unchecked { offset: Size, text: Text, reason: Text }

// `source` has to have a token.
pub fn Unchecked.new(source: [Token], reason: Str) -> Unchecked {
  Unchecked { offset: source[0].offset, text: tokens.text_of(tokens.trim(source)), reason }
}
