fn parse(css: Str) -> Block { read_block(tokens.read(css)) }
fn at(column: Int) -> Position { Position { line: 1, column } }

test "names lose their case, unless they're custom" {
  expect parse(" ;COLOR : Red ! /**/ IMPORTANT;; --Gap:\{a;b}; --none:").declarations == [
    Declaration {
      position: at(3),
      span: Span { start: 2, end: 31 },
      property: "color",
      value: "Red",
      is_important: true,
    },
    Declaration {
      position: at(34),
      span: Span { start: 33, end: 45 },
      property: "--Gap",
      value: "\{a;b}",
      is_important: false,
    },
    Declaration {
      position: at(47),
      span: Span { start: 46, end: 53 },
      property: "--none",
      value: "",
      is_important: false,
    },
  ]
}

test "margin and padding have four parts, and nothing else is expanded" {
  block = parse("margin: 0 auto; Padding: 1px; margin-top: 0; border: 0")
  expect block.declarations.map(declaration => declaration.parts().join(" ")) == [
    "margin-top margin-right margin-bottom margin-left",
    "padding-top padding-right padding-bottom padding-left",
    "margin-top",
    "border",
  ]
}

test "a nested rule is unchecked, and the declarations around it are kept" {
  block = parse("top: 0; a:hover \{ color: red } @media print \{} left: 0")
  expect block.declarations.map(each => copy each.property) == ["top", "left"]
  expect block.unchecked.map(each => copy each.text) == ["a:hover", "@media print"]
}

test "ordinary values are accepted" {
  css = each(
    "margin: -1px auto 2% calc(1px + 2em)",
    "padding: var(--a) 1px",
    "margin: inherit",
    "width: 0",
    "padding-left: 0",
    "margin-inline: 1px 2px",
    "font: 12px/1.5 'A', -apple-system",
    "z-index: 2",
    "background: #0af url(a;b) !important",
    "grid-template-columns: [a] 1fr",
    "-webkit-flex: 1",
  )
  expect parse(css).declarations.size == 1 and parse(css).unchecked.is_empty()
}

test "a declaration that a browser may drop is unchecked" {
  css = each(
    "*zoom: 1",
    "color red",
    "color",
    "color:",
    "color: !important",
    `color: red\9`,
    `top: 1px\9`,
    "color: red !ie",
    "color: red top: 0",
    "color: #12345",
    "color: #ggg",
    "display: -webkit-box",
    "width: 100",
    "top: 1pz",
    "color: revert-layer",
    "margin: 1px 2px 3px 4px 5px",
    "margin: 5",
    "margin: 1px inherit",
    "margin: 1px, 2px",
    "margin-top: 0 0",
    "margin: 1s",
    "padding: -1px",
    "padding: auto",
  )
  expect parse(css).declarations.is_empty()
  expect parse(css).unchecked.map(skipped => copy skipped.text) == [css]
}

fn is_accepted(css: Str) -> Bool {
  block = parse(css)
  expect block.declarations.size + block.unchecked.size == 1
  block.unchecked.is_empty()
}

type Type = length | color | image

// `valid` and `slip` have the same type, but no browser that's in use accepts `slip`.
table Sample | kind: Type | valid: Str                   | slip: Str {
  unit       | :length    | "1px"                        | "1pz"
  prefix     | :length    | "calc(1px)"                  | "-moz-calc(1px)"
  script     | :length    | "var(--a, 1px)"              | "expression(a)"
  variable   | :length    | "var( --a )"                 | "var(a)"
  no_spaces  | :length    | "calc(9% - 1px)"             | "calc(9%-1px)"
  one_space  | :length    | "calc(9% + -1px)"            | "calc(9%+ 1px)"
  dangling   | :length    | "calc(2*(1px + 1em)/3)"      | "calc(2*(1px + )/3)"
  empty      | :length    | "clamp(1px, 2vw + 1px, 3px)" | "clamp(1px, , 3px)"
  sass       | :length    | "env(safe-area-inset-top)"   | "$gap"
  hex        | :color     | "#1234"                      | "#12345"
  misspelled | :color     | "RGB(0 0 0 / 50%)"           | "rbg(0 0 0 / 50%)"
  backslash  | :color     | "red"                        | `red\9`
  space      | :image     | `url( a\ b\20 c.png )`       | "url(a b.png)"
  quote      | :image     | `url("it's.png")`            | "url(it's.png)"
  bracket    | :image     | `url(a\(.png)`               | "url(a(.png)"
}

// Returns a larger value that holds this one, and its type.
fn wrap(value: Str, kind: Type, changes_type: Bool) -> (Text, Type) {
  match (kind, changes_type) {
    (:length, false) => ("max(1px, 2 * ({value}))", :length)
    (:length, true) => ("linear-gradient(red {value}, blue)", :image)
    (:color, false) => ("color-mix(in srgb, {value}, red)", :color)
    (:color, true) => ("radial-gradient(red, {value})", :image)
    (:image, _) => ("cross-fade({value} 50%, red)", :image)
  }
}

type Wrappings = List<Bool> where it.size <= 3

test "a slip is found however deep it is, and the same value without it is accepted" (
  wrappings: Wrappings,
) {
  for sample in Sample.all {
    for (start, is_valid) in [(sample.valid, true), (sample.slip, false)] {
      var value = Text(start), kind = sample.kind
      for changes_type in wrappings { (value, kind) = wrap(value, kind, changes_type) }

      property = ["width", "color", "background-image"][Int(kind)]
      expect is_accepted("{property}: {value}") == is_valid
    }
  }
}

test "a length needs its unit in any property, unless it's 0" {
  start = each(
    "border: solid",
    "border-top-width:",
    "border-top-left-radius:",
    "border-spacing:",
    "outline-offset:",
    "box-shadow: 0",
    "text-shadow: 0",
    "letter-spacing:",
    "text-indent:",
    "flex-basis:",
    "column-gap:",
    "column-width:",
    "inset:",
    "margin-inline:",
    "inline-size:",
    "background-position:",
    "background-size:",
    "grid-template-columns:",
    "vertical-align:",
  )
  expect is_accepted("{start} 2px") and is_accepted("{start} 0") and not is_accepted("{start} 2")
}

test "a plain number is accepted where it's meant" {
  property = each(
    "line-height",
    "opacity",
    "font-weight",
    "flex",
    "flex-grow",
    "order",
    "grid-column-end",
    "column-count",
    "aspect-ratio",
    "stroke-width",
    "animation-iteration-count",
    "-webkit-line-clamp",
    "--any",
  )
  expect is_accepted("{property}: 2")
}

// The properties of one family, as their standards have them. A bare name is written as "-".
table Family   | stem: Str      | numeric: Str                            | others: Str {
  animation    | "animation"    | "- -iteration-count"                    | "-delay -duration -name -range -timeline"
  border_image | "border-image" | "- -outset -slice -width"               | "-repeat -source"
  box          | "-webkit-box"  | "-flex -flex-group -ordinal-group"      | "-align -pack -shadow"
  column       | "column"       | "-count"                                | "-gap -rule -rule-width -span -width"
  counter      | "counter"      | "-increment -reset -set"                | ""
  flex         | "flex"         | "- -grow -shrink"                       | "-basis -direction -flow -wrap"
  old_flex     | "-ms-flex"     | "- -negative -order -positive"          | "-align -pack -preferred-size"
  font         | "font"         | "- -size-adjust -weight"                | "-family -size -stretch -style -variant"
  font_axes    | "font"         | "-feature-settings -variation-settings" | "-kerning -palette"
  grid         | "grid"         | "-area"                                 | "- -auto-rows -gap -template -template-rows"
  grid_column  | "grid-column"  | "- -end -start"                         | "-gap"
  grid_row     | "grid-row"     | "- -end -start"                         | "-gap"
  old_grid     | "-ms-grid"     | "-column-span -row-span"                | "-column-align -columns -row-align"
  line         | "line"         | "-clamp -height"                        | "-break -height-step"
  stroke       | "stroke"       | "-dasharray -dashoffset -miterlimit -opacity -width" | "- -linecap"
  transition   | "transition"   | ""                                      | "- -delay -duration"
}

test "a plain number is accepted by just those of a family that take one" {
  for family in Family.all {
    for (endings, takes_numbers) in [(family.numeric, true), (family.others, false)] {
      for ending in endings.words() {
        css = "{family.stem}{ending.trim_suffix("-")}: 2"
        expect (css, is_accepted(css)) == (css, takes_numbers)
      }
    }
  }
}

// Where a value may stand. The _ marks the spot.
table Spot   | text: Str                      | takes_sums: Bool {
  bare       | "_"                            | false
  translated | "translateX(_) scale(2)"       | false
  listed     | "translate(1px,_)"             | false
  stop       | "linear-gradient(red _, blue)" | false
  track      | "repeat(2, minmax(_, 1fr))"    | false
  fallback   | "calc(var(--a,_))"             | true
  inset      | "calc(env(a, _))"              | true
  bracketed  | "calc(2*(_))"                  | true
  stepped    | "round(up, 1px, _)"            | true
}

table Operand | text: Str {
  percent     | "50%"
  negative    | "-50%"
  length      | "1px"
  call        | "calc(1px)"
}

test "arithmetic is accepted just if it's whole and in a math function" (
  left: Operand,
  right: Operand,
) {
  one_argument = "calc min max abs sign sqrt sin cos tan".words().map(name => "{name}(_)")
  two_arguments = "round mod rem pow".words().map(name => "{name}(_, 1px)")
  spots = Spot.all.map(spot => (copy spot.text, spot.takes_sums))
    + (one_argument + two_arguments + ["clamp(0px, _, 9px)"]).map(text => (copy text, true))
  (a, b) = (left.text, right.text)
  for (spot, takes_sums) in spots {
    var cases: List<(Text, Bool)> = [(a, true), ("{a} * 2", takes_sums), ("{a}*-2", takes_sums)]
    for sign in ["+", "-"] {
      cases.push(("{a} {sign} {b}", takes_sums))
      for slip in ["{a}{sign}{b}", "{a}{sign} {b}"] { cases.push((slip, false)) }
    }

    for operator in ["+", "-", "*", "/"] {
      for slip in ["{a} {operator}", "{operator} {a}"] { cases.push((slip, false)) }
    }

    for (value, is_sound) in cases {
      css = "width: {spot.replace("_", value)}"
      if css.contains("red /") { continue }  // A slash may stand between two values.
      expect (css, is_accepted(css)) == (css, is_sound)
    }
  }
}

test "a sign or a slash that isn't arithmetic is accepted" {
  expect is_accepted(
    each(
      "margin: 5% -8px +1px",
      "transform: translate(-50%,-50%)rotate(-1deg)",
      "grid-column: 1/-1",
      "color: rgb(from red calc(r + 1) g b/50%)",
      "border-image: url(a) 30 / / 1px",
      "clip-path: inset(0 -1px round 1px / 2px)",
      "background: url(a)-8px 0/50%, red",
      "color: var(--a,)",
      "width: calc(-infinity * 1px)",
      "anchor-name: --a-b",
    )
  )
}

type Letter = u8 where it.is_letter()

test "a keyword with any vendor's prefix is unchecked" (first: Letter, rest: List<Letter>) {
  drawn = ([first] + rest).map(letter => "{Char(letter)}").join("")
  for vendor in "{drawn} khtml KHTML apple apple-system epub wap xv".words() {
    expect not is_accepted("display: -{vendor}-box")
    expect not is_accepted("color: light-dark(red, -{vendor}-blue)")
  }
}

test "a custom property takes anything but a stray ! or a broken address" {
  expect is_accepted("--a: 1pz #1 f(!) $b -moz-c !important")
  expect not is_accepted(each("--a: b !ie", "--a: b !important !important", "--a: f(url(b c))"))
}
