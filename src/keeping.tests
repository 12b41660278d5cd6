fn keeps(name: Str, css: Str) -> Bool { is_kept(selectors.read(tokens.read(css)), [read(name)]) }

test "a selector is kept if any of its steps tests the name, in any case" {
  expect keeps(".open", each(".open", "nav.OPEN > a", "p + .a.open", `.\6f pen`))
  expect not keeps(".open", each("open", "#open", "[open]", ".opened", ".ope", "[a=open]"))
  expect keeps("[Open]", each("[open]", "a [OPEN^=x i] b", `[\6f pen]`))
  expect not keeps("[open]", each(".open", "[opened]", "[a=open]", "[class=open]"))
  expect not keeps(".é", ".É")
}

test "a name that ends in * covers all that begin that way" {
  expect keeps(".is-*", each(".is-", ".IS-open")) and keeps(".*", ".a")
  expect not keeps(".is-*", each(".is", ".this-a", "[is-a]"))
  expect keeps("[data-*]", "[data-a=b]") and not keeps("[data-*]", each("[data]", ".data-a"))
}

test "any class keeps the selectors that test the class attribute" {
  expect keeps(each(".a", ".a*"), each("[class]", "[CLASS^=icon]", "p[class~=b] i"))
  expect not keeps(".a", "[classes]")
}

test "a name may be written with or without its escapes" {
  expect keeps(each(".md:w-1.5", `.md\:w-1\.5`, `.md\3a w*`), `.md\:w-1\.5`)
  expect keeps(".w-[1px]", `.w-\[1px\]`) and keeps("[x-on:click]", `[x-on\:click]`)
  expect keeps(`.a\*`, `.a\*`) and not keeps(`.a\*`, ".ab")
}

test "a name that isn't one class or one attribute is refused" {
  written = each(
    "",
    "open",
    "#open",
    "*",
    "p.open",
    ".",
    ".a b",
    " .a",
    ".a*b",
    ".a**",
    `.a\`,
    "[]",
    "[a",
    "a]",
    "[a]*",
    "[ a ]",
    "[a=b]",
    "[a][b]",
    `["a"]`,
  )
  expect read(written) fails :malformed
}

test "an unescaped comma is refused, and so is a class's later dot unless a digit follows it" {
  written = each(
    ".a,.b",
    ".a,b",
    ".a,",
    ".1,5",
    "[a,b]",
    `.a\\,b`,
    ".a.b",
    "..a",
    ".a.",
    ".w-1.*",
    ".w-1.5.x",
    `.a.\35`,
  )
  expect read(written) fails :several
}

test "a comma or a dot may be escaped, and an attribute's dot needn't be" {
  expect keeps(each(`.a\,b`, `.a\2c b`), `.a\,b`) and keeps(`[a\,b]`, `[a\,b]`)
  expect keeps(each(`.a\.b`, `.a\.*`), `.a\.b`) and keeps("[x-on.stop]", `[x-on\.stop]`)
  expect keeps(".v1.0.9", `.v1\.0\.9`)
}

test "a name can't cover the attribute class, id or style" {
  expect read(
    each("[class]", "[ID]", `[st\79le]`, "[*]", "[c*]", "[id*]", "[STY*]")
  ) fails :reserved
  expect keeps("[idle]", "[idle]") and keeps("[class-*]", "[class-a]") and keeps(".id", ".id")
}

test "any text is read as a name or refused" (start: Bool, rest: Text) {
  _ = read(if start { ".{rest}" } else { "[{rest}]" }) catch _ { return }
}
