# Reviews

## 2027-01-07, at 6d4e771
One bug was found. There was no browser to compare with, so what a browser does is taken from the
standards. Unless a case says otherwise, the run is `deadstyle s.css p.html -w 800`.

### Bug: a page that's cut short inside a tag or a comment is accepted
s.css is `.cart { color: red }`, and p.html is what an interrupted download left:

    <!doctype html><html><head><title>Shop</title></head><body><div class="cart"

**The right answer** is exit code 2, with no report and no trimmed sheet. This isn't well-formed
HTML. README.md says that a page that a browser would have to repair is refused, and NOTES.md says
that a page that can't be read stops the run, "since a partial sample makes live rules look dead".
With one more byte, the `>`, the page is refused: `p.html:1: <div> isn't closed by line 1`.

**The program** gives no warning, exits with 1 and prints `s.css:1:1  .cart  (the whole rule is
unused)`. With `--trim`, it cuts the rule.

It does the same if the page ends in `<div class="ca` or `<!-- the ca`, or is only `<!doct`. A quote
or a comment that's never closed also hides the rest of a whole page, as in
`<p class="a>x<div class=main>y</div>`, where `.main` is called unused. In each of these, no element
that needs an end tag is open at the fault, as in the head or directly in the body.

### For the owner to decide
Each of these was run, and `--trim` cuts something that a user may need. These aren't named in
README.md or NOTES.md as risks:
- **A page that's cut short between tags** is valid HTML if only `<html>`, `<head>` or `<body>` is
  open. So a file that ends at `<body>` counts as a page, and the rules for the lost part are cut.
  Should an `<html>` with no `</html>` get a warning?
- **`details[open] summary`** is cut if the page was saved with its `<details>` closed. A click
  opens it with no script, and README.md only asks for a `--keep` for what scripts change.
- **`--keep .open:hover` and `--keep '.x[open]'`** are each taken as one class's name, with no
  warning. They keep nothing, so `.a.open` and `.x[open]` are cut.
- **Only a fallback for the same property in the same rule is spared.** The first declaration is cut
  from `p { height: 100vh } p { height: 100dvh }` and from `p { margin-top: 8px; margin: 1dvh }`.
- **An SVG `<use>` isn't followed.** With `<svg><defs><path id=i /></defs><use href="#i"/></svg>`,
  the first rule of `path { fill: red } defs path { fill: blue }` is cut. By SVG 2, it colors the
  copy that's drawn.

These are named there already:
- **A winner that a browser drops.** `p { color: red } p { color: bleu }` is trimmed to the second
  rule, so the text loses its color. So is `p { padding: 8px } p.a { padding: max(0, 1rem) }`, where
  the `0` needs a unit. The owner has accepted this limit.
- **`p { color: red } --a:hover, p { color: blue }`** loses its first rule, though a browser drops
  the second. That breaks rules 1 and 10, and is an open question in NOTES.md. Few sheets would have
  it.
- **The rest:** a class that's only in a `<template>` is cut, as is `body > img` for an `<img>` in
  the head's `<noscript>`. `PATH` defeats `path`, and `<h1>404 Not Found</h1>` counts as a page.

### What else was tried, with nothing that counts as a bug
- **Pages:** omitted tags, SVG and MathML, raw text, entities, odd attributes, and 20 charset
  labels. Some 300 pages of real documentation gave no panic. Two rare forms are refused though a
  browser takes them as written: `<input type=HIDDEN>` directly in a `<table>`, and
  `<svg><template/></svg>` in a `<template>`.
- **Sheets:** the edges of `@media` ranges, shorthands that lose in parts, nested rules, conditional
  selectors and broken `style` attributes.
- **Random input:** 59,000 sheets with typos and 71,000 runs of tags gave no panic. No second trim
  cut anything.
- **Files:** links, pipes, the same page twice, the trimmed sheet piped back in, and an OUT that
  exists, is a dangling link or can't be filled.
- **Size:** a 5 MB sheet against 200 pages took 8 s and 830 MB. Of 16 large cases, the slowest took
  11 s, and the largest 1.2 GB.

### What's called proved
Two slips, each made in a copy, left all 89 claims proved. README.md now calls both jobs only tested.
- Checking the first page over and over, in place of each page that was named.
- Recording only a declaration's first defeat. `--trim` needs them all, to spare what may win at
  another width or in print.
