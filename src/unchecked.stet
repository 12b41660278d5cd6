// A piece of CSS that isn't judged. It's never called dead, and it never defeats anything.
import scan { Position }
import ./tokens { Token }

pub data Unchecked { position: Position, text: Text, reason: Text }

// `source` has to have a token.
pub fn Unchecked.new(source: [Token], reason: Str) -> Unchecked {
  Unchecked { position: source[0].position, text: tokens.text_of(tokens.trim(source)), reason }
}
