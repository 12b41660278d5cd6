fn kinds(css: Str) -> List<Kind> { read(css).map(token => token.kind) }

fn problem(css: Str) -> Text {
  _ = read(css) catch e { return "{e.line}:{e.column} {e.message}" }
  "none"
}

expect kinds("a.b #c#1") == [:word("a"), :mark('.'), :word("b"), :space, :id("c"), :hash("1")]
expect kinds("@media/* } */--x") == [:at_keyword("media"), :word("--x")]
expect kinds("-.5EM+1e3%2") == [:number("-.5", "em"), :number("+1e3", "%"), :number("2", "")]

test "escapes are decoded" {
  expect kinds(`md\:w-1\/2`) == [:word("md:w-1/2")]
  expect kinds(`\31 0é\0000411`) == [:word("10éA1")]
  expect kinds(`\0 \d800`) == [:word("\u{fffd}\u{fffd}")]
  expect kinds("'a\\'\\\r\nb'") == [:string("a'b")]
}

test "punctuation in a string or an address means nothing" {
  expect kinds(`"};/*"`) == [:string("};/*")]
  expect kinds(`URL(data:a;b/*{\))x`) == [:url, :word("x")]
  expect kinds(`url( ")" )`) is [:function("url", _)]
}

test "the text is kept, without its comments and extra spaces" {
  expect text_of(trim(read(" a[b='  ']  /* c */\n> F(1,\n 2) \{} "))) == "a[b='  '] > F(1, 2) \{}"
}

test "what isn't closed is refused, with its position" {
  expect problem("a \{\n b: c(") == "2:5 this c( is never closed"
  expect problem("a \{ ) }") == "1:3 this \{ is never closed"
  expect problem("a \{} }") == "1:6 this } closes nothing"
  expect problem("a /* b") == "1:3 this comment is never closed"
  expect problem("a 'b\n'") == "1:3 this string is never closed"
  expect problem("url(a\\)") == "1:1 this url( is never closed"
  expect problem("(".repeat(100_000)).ends_with("brackets are nested too deeply")
}

test "any text is read as tokens or refused" (css: Text) { _ = problem(css) }

test "a position counts lines and characters" {
  positions = without_spaces(read("é b/*\n*/c(\r\n) d")).map(token => token.position)
  expect positions.map(each => (each.line, each.column)) == [(1, 1), (1, 3), (2, 3), (3, 3)]
}
