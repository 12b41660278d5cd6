# deadstyle

deadstyle tells you which parts of a style sheet still matter. You give it the sheet, some pages
that you've saved from the site and the screen widths to check at. It reports the selectors that
select nothing, and the declarations that always lose, with the rule that beats them. It can also
write a copy of the sheet with those cut out.

It only knows the pages that you give it, so sample widely, and read [Limits](#limits) before you
delete anything.

## Checking a sheet
These commands build the program, and check the small site in example/ at two widths:

    stet release -o out/deadstyle
    cd example
    ../out/deadstyle site.css about.html home.html -w 375 -w 1280

```text
Selectors that match nothing (2)
  site.css:2:5  h6  (keep the rest of the rule)
  site.css:3:1  .banner  (the whole rule is unused)

Declarations that match but never win (1)
  site.css:5:9  .card { padding: 8px }
      loses to site.css:6:14  main .card { padding: 16px }
        which is more specific; at 375px, 1280px; as on about.html:6

Rules that match but apply at none of these widths (1)
  site.css:11:16  @media print » nav

Unchecked (1)
  site.css:7:1  .card:hover  (:hover isn't supported)

Checked 2 pages at 375px, 1280px: 2 unmatched selectors, 1 dead declaration, 1 not applied, 1 unchecked.
```

The report has up to four sections:
- An *unmatched* selector selects nothing on any of the pages. Its note says whether to delete the
  whole rule or just that selector, or else gives [a warning](#warnings-in-the-report).
- A *dead* declaration applies to some element, but loses on every one, at every width. The report
  says what beats it and why, and gives the page and line of an element where that happens.
- A rule that's *not applied* selects something, but its `@media` holds at none of your widths. It
  isn't called dead.
- What's *unchecked* is something that the program can't judge. It's never called dead, and it never
  defeats another rule.

The program exits with 0 if nothing is unmatched or dead, with 1 if something is, and with 2 if it
couldn't check. If it refuses any file, it exits with 2 and prints no report.

## Trimming a sheet
**A page that wasn't sampled can lose its styles,** so hold on to the original sheet.

1. Save every kind of page that uses the sheet, with its dialogs, errors and signed-in states.
2. Read the report, and give a `--keep` for each class or attribute that a script changes.
3. Run it again with `--trim`, and read the diff, which shows only the cuts.
4. Try the site with the new sheet, and then put that in the old one's place.

Suppose that a script adds the class `banner` to the example site. Still in example/, run:

    ../out/deadstyle site.css about.html home.html -w 375 -w 1280 --keep .banner --trim new.css
    diff site.css new.css

The report ends with `Wrote new.css: kept 294 of 312 bytes.`, and the diff is:

```text
2c2
< h1, h6 { color: navy }
---
> h1 { color: navy }
5c5
< .card { padding: 8px; color: gray }
---
> .card { color: gray }
```

The file that you give to `--trim OUT` has to be new. If it exists or can't be written, the run
exits with 2, prints no report and leaves no file. Otherwise the exit code is as without `--trim`.
`--trim -` prints the trimmed sheet in place of the report.

### What's cut
- It cuts each rule that's marked `the whole rule is unused`, and each selector that's marked
  `keep the rest of the rule`.
- It cuts each dead declaration, unless that may be a fallback for older browsers, loses to a
  `style` attribute, or loses to one under an `@media` condition that it isn't under itself.
  Conditions are compared as the report prints them.
- It cuts each rule or `@media` that's then left with only white space and comments.

Nothing is cut from a rule that holds a nested one, or before the last top-level `@import` or
`@namespace`. Every other byte is copied. The sampled pages keep their styles at any width, on
screen and in print, within the [limits](#limits).

What loses to a `style` attribute is left because scripts change those. A menu that was saved with
`style="display:none"` needs its `display: flex` once it's shown. One such loss is enough, by any
part of the declaration, on any element and at any width. The report still calls it dead.

### Keeping what scripts use
`--keep NAME` names one class or attribute, as `.open` or `'[aria-expanded]'`. Repeat it for each. A
name that ends in `*`, as in `'.is-*'` or `'[data-*]'`, covers all that begin that way.

A selector that tests such a name is never called unmatched, and defeats nothing. It's listed as
unchecked, with `(kept for scripts)` unless it also has a part such as `:hover`. If any class is
named, the same goes for one that tests the `class` attribute.

Every run acts as if `--keep '[open]'` had been given, for any element, since a click opens or
closes a `<details>` with no script.

A name's case doesn't count, and `.md:open` and `.w-1.5` need no escape. A comma does, and so does a
class's second dot unless a digit follows it, so `.a,.b` and `.a.b` are refused. So is a name of any
other form, and one that covers the attribute `class`, `id` or `style`.

## What it understands
- **Selectors** may have `*`, types, `.class`, `#id`, attributes (`[a]`, `=`, `~=`, `|=`, `^=`,
  `$=`, `*=` and the `i` flag), `:root`, `:first-child`, `:last-child`, `:only-child`, and the
  combinators space, `>`, `+` and `~`.
- **A conditional selector** is one that's supported but for some of these parts:
  - It may have `:hover`, `:active`, `:focus`, `:focus-within`, `:focus-visible`, `:link`,
    `:visited`, `:any-link`, `:target`, `:empty`, `:checked`, `:disabled`, `:enabled`, `:required`,
    `:valid`, `:invalid`, `:first-of-type`, `:last-of-type` and `:only-of-type`.
  - It may end with one of `::before`, `::after`, `::first-line` and `::first-letter` (also with one
    colon), `::placeholder`, `::selection` and `::marker`.

  It's matched as if those parts were always true, so `nav > :hover` as `nav > *`. One that still
  selects nothing on any page is unmatched, and is counted and trimmed like any other. One that
  selects something is listed as unchecked. Neither defeats another rule.
- **An `@media` condition** may have `all`, `screen`, `print`, `only`, `not`, `and`, lists,
  `min-width`, `max-width`, `width` and ranges such as `(400px <= width < 50em)`. An em or a rem is
  16px.
- **The cascade** goes by `!important`, `style` attributes, specificity and order. `margin` and
  `padding` are expanded to their four sides. Any other shorthand only competes with itself.
- **A page** has to be well-formed HTML, though it may leave out the tags that HTML lets it, such as
  `</li>` and `<tbody>`. One with no doctype, or an old one, is read in quirks mode, as a browser
  would read it. There a class or an id matches whatever its case, so save each page with its
  doctype.

Other selectors, at-rules and nested rules are listed as unchecked.

## Rare cases
### Warnings in the report
Deleting an unmatched selector isn't always safe. In these cases its note is a warning, and `--trim`
leaves it.
- **`check its nested rules before you delete it`** means that its rule holds a nested rule, or a
  nested at-rule with a block. In `#gone, p { & b { … } }`, for example, deleting `#gone` makes the
  nested rule less specific.
- **`deleting it may switch on a later at-rule`** marks an unused rule before an `@import` or a
  `@namespace`, since a browser ignores either one if it comes after a rule.
- **`deleting it may switch on what follows`** marks a rule or a selector that may be all that keeps
  a typo, a late `@charset` or a byte order mark from taking effect, as in
  `.gone, @font-face { … }`. A `@charset` only counts at the very start of a file. So a rule on the
  line above one gets no warning, and if you delete it by hand, you should leave the line break, as
  `--trim` does.

### A rule that begins like a custom property
A browser drops a rule such as `--a:hover, p { … }`. So it defeats nothing, and none of its
declarations is dead. Its first selector is listed as unchecked, with `(a browser drops its rule)`.

### Files that are refused
A file's kind is told by its first character once it's decoded, after any byte order mark and any
spaces, tabs, form feeds and line ends. Its name doesn't count.
- **A page has to begin with `<`.** Any other file, such as a second sheet, an empty file or the
  JSON that a failed download left, is refused with `isn't an HTML page`.
- **The sheet can't begin with `<`,** unless it begins with `<!--`. So a page in its place is
  refused with `isn't a style sheet`. An empty sheet is read.
- **A page that a browser would have to repair is refused,** with the line at fault.
- **A page that's cut short is refused** if it ends inside a tag, a comment or a doctype, or if its
  last characters are `<` or `</`. That includes one whose rest is hidden by a quote or a comment
  that's never closed. The error gives the line where the unfinished part begins, unless the page
  has another fault, such as a `<div>` that isn't closed.

## Limits
In each of these cases, the report may call something unused or dead though you still need it.

### What the saved pages don't show
- **"Dead" only means dead on these pages, on a screen, at these widths.** A rule may still matter
  in print. Whatever only another page uses looks unused, and is cut. The same goes for elements
  that a script adds, and for classes that you don't keep.
- **A page that's cut short between tags may be valid HTML, and is then accepted,** since HTML lets
  a page leave out end tags such as `</p>`, `</body>` and `</html>`. The rules for the lost part
  look unused, so check that your downloads finished.
- **A server's error page in HTML counts as a page,** and a file that begins with `<!--` passes as
  either a page or a sheet.
- **A selector that tests the `style` attribute is matched as the page was saved.** So
  `[style*=block]` can be cut, or defeat another rule, though a script changes the attribute.
- **`--keep .open:hover` and `--keep '.x[open]'` each name one class,** whose name holds that
  punctuation. They don't keep `.open` or `.x`, and there's no warning.
- **An SVG `<use>`, an `<iframe srcdoc>` and `<selectedcontent>` aren't followed.** The elements
  that a browser makes for them aren't matched, so a style that only those use can be cut.

### Where a browser may differ
- **A value counts as valid unless it's plainly suspect,** so look at the winner too. `color: bleu`,
  `cursor: hand` and `width: -1px` win here, though a browser drops them, and the live declaration
  that they beat is called dead.
- **A fallback is only spared if it loses to the same property in its own rule,** so repeating the
  winner in a later rule gets it cut. `p { height: 100vh; height: 100dvh } p { height: 100dvh }` is
  trimmed to its second rule.
- **A `style` attribute still defeats the sheet in the report** if it hands a property back, as by
  `var(--c, revert-layer)`, or if the page's policy forbids it. `--trim` leaves what loses to it.
- **The rules after `--a:hover { … }` in an `@media` still compete,** though a browser may skip them
  along with that rule.
- **A few odd pages may get a tree that isn't a browser's.** They're those with HTML that's
  misplaced in SVG or MathML, an `<rt>` with no `<ruby>`, or a `<link>` after `</html>`.
- **Names ignore case on SVG elements,** as they do on HTML's. So `PATH` selects `<path>`, and can
  defeat `path`, though the standard says that it shouldn't. The same goes for attributes' names,
  and for values such as `type`'s.
- **A `<noscript>` keeps what it holds, and each page is checked once.** With scripts on, a browser
  has no elements in it. With scripts off, it moves an `<img>` from one in the head to the body,
  where `body > img` selects it, though here that selector is called unmatched.
- **What's inside a `<template>` isn't matched,** so a class that's only used there is cut.

## What's proved, and what's tested
The proofs cover the middle of a run: from the rules and pages as they were read, to what's found
and what's chosen for cutting. They also cover what follows a refusal, and which file is written.
They trust what was read, such as whether a rule has an unsupported selector or holds a nested rule,
and they say nothing of a run that doesn't finish.

In these lists, "any width" means any that you gave. A selector that's kept for scripts counts as
unsupported, as does one that makes a browser drop its rule. A conditional one is matched without
its conditional parts.

**This is proved about matching and the cascade:**
- A selector selects just the elements that it describes, and its specificity is counted as CSS
  says. A class or an id ignores ASCII case just on a page in quirks mode.
- Every element of each page that's checked counts, at every width that you gave and at no other.
- What competes on an element is its `style` attribute and the rules that select it, each by its
  most specific selector that does. `margin` and `padding` compete for all four sides.
- A conditional selector never competes. Nor does a rule that a browser may drop for an unsupported
  selector, or one in an `@media` that doesn't hold.
- Each property goes to the declaration that's first by importance, then specificity, then order.
  A `style` attribute is more specific than any selector.

**This is proved about what's found:**
- A declaration is never found dead if any part of it wins on any element at any width. Every other
  one that competed is found dead, unless its rule has an unsupported selector, or a conditional one
  that selects something.
- Each dead declaration comes with all of its defeats, and has at least one. Each of those really
  happened, at the width, page and line that it gives, and has the real winner and the real reason.
- The unmatched selectors are exactly the supported and conditional ones that select nothing on any
  page. A conditional one would select nothing whichever of its parts were true.
- A whole rule is found unused just when all of its selectors are unmatched and it holds no nested
  rule.
- An unmatched selector gets the warning about nested rules just when its rule holds one. An unused
  rule gets the warning about a later at-rule just when an `@import` or a `@namespace` comes after
  it. Either warning replaces the advice to delete.
- The rules found not to apply are exactly those that select something by a selector that isn't
  conditional, but whose `@media` holds at none of the widths.

**This is proved about trimming and files:**
- No rule or selector that's chosen for cutting selects a sampled element. No declaration that's
  chosen wins on one at any width, or is in a rule whose conditional selector selects one.
- No declaration that's chosen loses any part to a `style` attribute, on any element at any width.
- What's chosen is exactly what's found fit to delete or dead, less the exceptions in "What's cut".
- Holding back what may switch on what follows never adds to what's chosen. It changes nothing in
  the list of unmatched selectors, except to put its warning in place of advice to delete.
- If a `--keep` name, the sheet or a page is refused, no report or sheet is printed and no file is
  written. No report is printed if writing OUT fails.
- A run only writes to a file that it has just created. It tries to remove that file if the write
  fails, and removes no other.

**These jobs are only tested, and not proved:**
- It reads the files, and decides which to refuse. That includes that each page you named is
  checked, since only their count is proved.
- It reads CSS, in the sheet and in `style` attributes. That includes the declarations' order, which
  rule each is in, which selectors are unsupported or conditional, which values are suspect, and the
  list of what's unchecked.
- It builds a page's tree, and tells from its doctype whether it's in quirks mode.
- It decides whether one `@media` condition holds at a width, and whether an attribute's value fits
  a test such as `^=`.
- It reads `--keep` names, and decides which selectors they and `[open]` keep.
- It writes the report's text, and chooses the exit code.
- It decides which cuts to hold back because they may switch on what follows.
- It makes the cuts in the sheet's text, along with the rules and `@media` that they leave empty.

It's also only tested that a trimmed sheet gives the same styles at other widths, in print and after
a script has run or a `<details>` is opened or closed, and that a second trim cuts nothing.

**The tests compare the program with plain models,** and never with a real browser.
- On generated sites, every finding and the printed report are compared with a plain model. The
  report has to show a winner for each part of a dead shorthand.
- Deleting what's dead or unused, or following the printed notes, has to change no element, whatever
  a browser makes of what's unchecked or nested. On sheets with typos, following the notes has to
  switch nothing on.
- The trimmed sheet has to be the model's, and to give each element the same winners at each width,
  in print and after random changes to what's kept, to `open` and to `style` attributes.
- Generated valid pages have to give the same tree with and without their optional tags, and the
  matcher has a model of its own.
- Generated pages are cut short at each byte, and have to be refused if that's inside markup.
- A script checks and trims a sheet of 20,000 rules against 150,000 elements.

**Some indexes and counts are checked at run time.** If one were out of range, the run would stop
with a panic and no report.
