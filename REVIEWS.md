# Reviews

## 2027-01-07, at 6d4e771
One bug was found. There was no browser to compare with, so what a browser does is taken from the
standards. Unless a case says otherwise, the run is `deadstyle s.css p.html -w 800`.

### Bug: a page that's cut short inside a tag or a comment is accepted
s.css is `.cart { color: red }`, and p.html is what an interrupted download left:

    <!doctype html><html><head><title>Shop</title></head><body><div class="cart"

**The right answer** is exit code 2, with no report and no trimmed sheet. This isn't well-formed
HTML. README.md says that a page that a browser would have to repair is refused, and NOTES.md says
that a page that can't be read stops the run, "since a partial sample makes live rules look dead".
With one more byte, the `>`, the page is refused: `p.html:1: <div> isn't closed by line 1`.

**The program** gives no warning, exits with 1 and prints `s.css:1:1  .cart  (the whole rule is
unused)`. With `--trim`, it cuts the rule.

It does the same if the page ends in `<div class="ca` or `<!-- the ca`, or is only `<!doct`. A quote
or a comment that's never closed also hides the rest of a whole page, as in
`<p class="a>x<div class=main>y</div>`, where `.main` is called unused. In each of these, no element
that needs an end tag is open at the fault, as in the head or directly in the body.

### For the owner to decide
Each of these was run, and `--trim` cuts something that a user may need. These aren't named in
README.md or NOTES.md as risks:
- **A page that's cut short between tags** is valid HTML if only `<html>`, `<head>` or `<body>` is
  open. So a file that ends at `<body>` counts as a page, and the rules for the lost part are cut.
  Should an `<html>` with no `</html>` get a warning?
- **`details[open] summary`** is cut if the page was saved with its `<details>` closed. A click
  opens it with no script, and README.md only asks for a `--keep` for what scripts change.
- **`--keep .open:hover` and `--keep '.x[open]'`** are each taken as one class's name, with no
  warning. They keep nothing, so `.a.open` and `.x[open]` are cut.
- **Only a fallback for the same property in the same rule is spared.** The first declaration is cut
  from `p { height: 100vh } p { height: 100dvh }` and from `p { margin-top: 8px; margin: 1dvh }`.
- **An SVG `<use>` isn't followed.** With `<svg><defs><path id=i /></defs><use href="#i"/></svg>`,
  the first rule of `path { fill: red } defs path { fill: blue }` is cut. By SVG 2, it colors the
  copy that's drawn.

These are named there already:
- **A winner that a browser drops.** `p { color: red } p { color: bleu }` is trimmed to the second
  rule, so the text loses its color. So is `p { padding: 8px } p.a { padding: max(0, 1rem) }`, where
  the `0` needs a unit. The owner has accepted this limit.
- **`p { color: red } --a:hover, p { color: blue }`** loses its first rule, though a browser drops
  the second. That breaks rules 1 and 10, and is an open question in NOTES.md. Few sheets would have
  it.
- **The rest:** a class that's only in a `<template>` is cut, as is `body > img` for an `<img>` in
  the head's `<noscript>`. `PATH` defeats `path`, and `<h1>404 Not Found</h1>` counts as a page.

### What else was tried, with nothing that counts as a bug
- **Pages:** omitted tags, SVG and MathML, raw text, entities, odd attributes, and 20 charset
  labels. Some 300 pages of real documentation gave no panic. Two rare forms are refused though a
  browser takes them as written: `<input type=HIDDEN>` directly in a `<table>`, and
  `<svg><template/></svg>` in a `<template>`.
- **Sheets:** the edges of `@media` ranges, shorthands that lose in parts, nested rules, conditional
  selectors and broken `style` attributes.
- **Random input:** 59,000 sheets with typos and 71,000 runs of tags gave no panic. No second trim
  cut anything.
- **Files:** links, pipes, the same page twice, the trimmed sheet piped back in, and an OUT that
  exists, is a dangling link or can't be filled.
- **Size:** a 5 MB sheet against 200 pages took 8 s and 830 MB. Of 16 large cases, the slowest took
  11 s, and the largest 1.2 GB.

### What's called proved
Two slips, each made in a copy, left all 89 claims proved. README.md now calls both jobs only tested.
- Checking the first page over and over, in place of each page that was named.
- Recording only a declaration's first defeat. `--trim` needs them all, to spare what may win at
  another width or in print.

## 2027-01-07, a second review, at 2e4cb41
Three bugs were found, and the one above is still there. Pages were compared with html5lib's trees.
There was still no browser, so what one does with CSS is taken from the standards. Each run is
`deadstyle s.css p.html -w 800`, and p.html begins with `<!doctype html>`.

### Bug 1: some slips that NOTES.md says are unchecked defeat live declarations
The page is `<p class=a>x`, and s.css is:

    p { animation-duration: 1s } p.a { animation-duration: 300 }

**The right answer** is that the second declaration is unchecked and nothing is dead, since a
browser drops it and uses `1s`. That's the answer for `transition-duration: 300`. This isn't the
accepted limit of `color: bleu`. NOTES.md lists as suspect a number with no unit "in a property that
isn't known to take one", "arithmetic with a missing operator, operand or space" and "a vendor
prefix", the last two at any depth.

**The program** calls `animation-duration: 1s` dead with no warning, and `--trim` cuts it. It does
the same to a valid declaration that comes up against any of these:
- **No unit:** `animation-delay: 2`, `grid-column-gap: 16` or `grid-row-gap: 16`. But
  `column-gap: 16` and `grid-gap: 16` are unchecked.
- **Broken arithmetic:** `width: round(50%+8px, 1px)`, `width: abs(50%-8px)`, `width: 100%-8px`,
  `transform: translateX(-50%+8px)` or `transform: translateX(100% -)`. But
  `width: min(50%+8px, 1px)` is unchecked.
- **A vendor prefix:** `display: -khtml-box`.

### Bug 2: a `style` attribute that hands a property back to the sheet still defeats it
s.css is `p { color: green }`, and the page is:

    <p style="color: var(--c, revert-layer)">x

**The right answer** is that nothing is dead. `--c` isn't set, and in a `style` attribute
`revert-layer` goes back to the sheet's value, so the text is green. All of it is valid CSS, so none
of README.md's limits applies, and rules 1 and 10 do. With plain `color: revert-layer`, the rule is
kept.

**The program** says that `color: green` "loses to the element's style attribute", and `--trim`
leaves an empty sheet. It does the same for `color: red; color: revert-layer` and
`color: red; all: revert-layer`, and to `p { margin-top: 8px }` for
`margin: 0; margin-top: revert-layer`. Few pages have any of these.

### Bug 3: a few pages that a browser would repair are accepted, with another tree
s.css is `body > p { color: red }`, and the page is:

    <math><annotation-xml><p>x</p></annotation-xml></math>

**The right answer** is exit code 2, as for `<svg><g><p>x</p></g></svg>`. With no
`encoding="text/html"`, a browser moves the `<p>` out to the body, where the rule selects it, and so
does html5lib. NOTES.md says that a tag that a browser would move makes a page unreadable.

**The program** gives no warning and says `body > p  (the whole rule is unused)`. `--trim` cuts it.

These are also accepted with a tree that isn't html5lib's. None is likely on a real site:
- HTML in an element of the other language, as in `<svg><mtext><p>` or `<math><desc><img>`.
- `<p><foreignObject><p></p></foreignObject>` with no `<svg>`, and `<rt>a<rt>b` with no `<ruby>`.
- A `<link>` after `</html>`, on a page whose body hasn't begun.

### For the owner to decide
In each of these, `--trim` cuts something that a user may need. The first is much the likeliest.
- **A `style` attribute that a script clears.** With `<ul class=menu style="display:none">`,
  `.menu { display: flex }` is cut, so the menu is a plain block once it's shown. README.md says to
  give a `--keep` for each attribute that a script changes, but `--keep '[style]'` is refused.
  `--keep .menu` saves it, though nothing tells the user so. Should a declaration that loses to a
  `style` attribute be spared, or should README.md warn of it?
- **A marked fallback loses its protection if the winner is repeated.**
  `p { height: 100vh; height: 100dvh } p { height: 100dvh }` is trimmed to its second rule. So a
  browser with no `dvh` gets no height, though the fallback was written in the usual way.
- **A page that forbids `style` attributes,** by a `<meta>` with the policy `style-src 'self'`. A
  browser ignores them there, but here they defeat the sheet.
- **Elements that a browser makes with no script:** those in an `<iframe srcdoc>` that links the
  sheet, and the copy of an option in `<selectedcontent>`. Their selectors are called unused.

### What else was tried, with nothing that counts as a bug
- **Trees and attributes, against html5lib:** 863 real pages showed no difference, outside
  `<template>`. 120,000 generated ones showed bug 3, what's documented about `<noscript>`, the older
  rules for `<select>` that html5lib follows, and oddities with NUL or misplaced CDATA.
- **Real sheets:** 63 were trimmed against 150 pages. None was refused, each trim only cut, and no
  second trim cut anything.
- **The command line:** odd file names, one that isn't UTF-8, paths through a linked folder, and odd
  widths. Of 20 runs that raced for one OUT, one wrote it whole and the rest exited with 2. If
  `--trim` is given twice, only the last file is written.
- **Positions** are right with CRLF and emoji. A sheet with only CR line ends counts as one line.
- **Size:** 1,601 widths, 2,000 `--keep` names, 20,000 pages, 200,000 different `style` attributes,
  100,000 attributes on a tag and a 50 MB attribute each took under 10 s.
