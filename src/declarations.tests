fn parse(css: Str) -> Block { read_block(tokens.read(css)) }
fn at(column: Int) -> Position { Position { line: 1, column } }

test "names lose their case, unless they're custom" {
  expect parse(" ;COLOR : Red ! /**/ IMPORTANT;; --Gap:\{a;b}; --none:").declarations == [
    Declaration { position: at(3), property: "color", value: "Red", is_important: true },
    Declaration { position: at(34), property: "--Gap", value: "\{a;b}", is_important: false },
    Declaration { position: at(47), property: "--none", value: "", is_important: false },
  ]
}

test "margin and padding have four parts, and nothing else is expanded" {
  block = parse("margin: 0 auto; Padding: 1px; margin-top: 0; border: 0")
  expect block.declarations.map(declaration => declaration.parts().join(" ")) == [
    "margin-top margin-right margin-bottom margin-left",
    "padding-top padding-right padding-bottom padding-left",
    "margin-top",
    "border",
  ]
}

test "a nested rule is unchecked, and the declarations around it are kept" {
  block = parse("top: 0; a:hover \{ color: red } @media print \{} left: 0")
  expect block.declarations.map(each => copy each.property) == ["top", "left"]
  expect block.unchecked.map(each => copy each.text) == ["a:hover", "@media print"]
}

test "ordinary values are accepted" {
  css = each(
    "margin: -1px auto 2% calc(1px + 2em)",
    "padding: var(--a) 1px",
    "margin: inherit",
    "width: 0",
    "padding-left: 0",
    "margin-inline: 1px 2px",
    "font: 12px/1.5 'A', -apple-system",
    "z-index: 2",
    "background: #0af url(a;b) !important",
    "grid-template-columns: [a] 1fr",
    "-webkit-flex: 1",
  )
  expect parse(css).declarations.size == 1 and parse(css).unchecked.is_empty()
}

test "a declaration that a browser may drop is unchecked" {
  css = each(
    "*zoom: 1",
    "color red",
    "color",
    "color:",
    "color: !important",
    `color: red\9`,
    `top: 1px\9`,
    "color: red !ie",
    "color: red top: 0",
    "color: #12345",
    "color: #ggg",
    "display: -webkit-box",
    "width: 100",
    "top: 1pz",
    "color: revert-layer",
    "margin: 1px 2px 3px 4px 5px",
    "margin: 5",
    "margin: 1px inherit",
    "margin: 1px, 2px",
    "margin-top: 0 0",
    "margin: 1s",
    "padding: -1px",
    "padding: auto",
  )
  expect parse(css).declarations.is_empty()
  expect parse(css).unchecked.map(skipped => copy skipped.text) == [css]
}
