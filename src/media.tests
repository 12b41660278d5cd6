// Says whether the condition holds at 599, 600 and 601 pixels.
fn around_600(css: Str) -> Text? {
  condition = try read(tokens.read(css))
  [599, 600, 601].map(width => if condition.holds_at(width) { "y" } else { "-" }).join("")
}

test "min-width and max-width include their limit" {
  expect around_600("(min-width: 600px)") == "-yy"
  expect around_600("( MAX-WIDTH:600PX )") == "yy-"
  expect around_600("(width: 37.5em)") == "-y-"
  expect around_600("(max-width: 599.98px)") == "y--"
  expect around_600("(min-width: 0) and (max-width: 37.5rem)") == "yy-"
}

test "a range of widths may be written either way round" {
  expect around_600("(width < 600px)") == "y--"
  expect around_600("(width>=600px)") == "-yy"
  expect around_600("(600px < width)") == "--y"
  expect around_600("(600px >= width)") == "yy-"
  expect around_600("(599px < width <= 600px)") == "-y-"
}

test "a condition may have media types, a list or `not`" {
  expect around_600("only screen and (min-width: 601px)") == "--y"
  expect around_600("all") == "yyy"
  expect around_600("print and (min-width: 1px)") == "---"
  expect around_600("not print") == "yyy"
  expect around_600("not screen and (width: 600px)") == "y-y"
  expect around_600("not (width: 600px)") == "y-y"
  expect around_600("(max-width: 599px), print, (min-width: 601px)") == "y-y"
}

test "a malformed condition, or one with an unknown feature or unit, is unsupported" {
  css = each(
    "",
    "screen,",
    "tv",
    "not",
    "screen and",
    "screen print",
    "screen and print",
    "(hover: hover)",
    "screen, (min-height: 1px)",
    "(min-width: 600)",
    "(min-width: 50vw)",
    "(min-width: calc(1px))",
    "screen and(width: 1px)",
    "(width: 1px) or (width: 2px)",
    "only (width: 1px)",
    "(width)",
    "()",
    "not (width: 1px) and (width: 1px)",
    "(width < = 1px)",
    "(1px < width > 2px)",
    "(<= 1px)",
    "(min-width > 1px)",
    "(1px: width)",
    "(width <)",
    "(width: 1e999px)",
  )
  expect around_600(css) is none
}
