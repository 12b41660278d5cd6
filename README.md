# deadstyle

Matches a style sheet against saved pages, at the screen widths that you give. It reports the
selectors that select nothing, and the declarations that always lose, with the rule that beats them.
It can also write a copy of the sheet with those cut out.

Build it with `stet release -o out/deadstyle`. Then, to check the site in example/:

    cd example
    ../out/deadstyle site.css about.html home.html -w 375 -w 1280

```text
Selectors that match nothing (2)
  site.css:2:5  h6  (keep the rest of the rule)
  site.css:3:1  .banner  (the whole rule is unused)

Declarations that match but never win (1)
  site.css:5:9  .card { padding: 8px }
      loses to site.css:6:14  main .card { padding: 16px }
        which is more specific; at 375px, 1280px; as on about.html:6

Rules that match but apply at none of these widths (1)
  site.css:11:16  @media print » nav

Unchecked (1)
  site.css:7:1  .card:hover  (:hover isn't supported)

Checked 2 pages at 375px, 1280px: 2 unmatched selectors, 1 dead declaration, 1 not applied, 1 unchecked.
```

If a rule holds a nested rule, or a nested at-rule with a block, each of its unmatched selectors is
marked `(check its nested rules before you delete it)`. In `#gone, p { & b { … } }`, for example,
deleting `#gone` makes the nested rule less specific.

A browser ignores an `@import` or a `@namespace` that comes after a rule. So an unused rule before
one is marked `(deleting it may switch on a later at-rule)`.

An unused rule or selector may be all that keeps a typo, a late `@charset` or a byte order mark from
taking effect, as in `.gone, @font-face { … }`. Then `--trim` leaves it, and it's marked
`(deleting it may switch on what follows)`. A `@charset` only counts at the very start of a file, so
if you delete the rules above one by hand, leave the line break before it, as `--trim` does.

It exits with 0 if nothing is unmatched or dead, 1 if something is, and 2 if it couldn't check.

"Dead" only means dead on these pages, on a screen, at these widths. A rule may still matter on
another page, in print, or once a script adds a class, so sample widely before you delete it.

## Trimming a sheet
**A page that wasn't sampled can lose its styles.** Whatever only that page uses looks unused, and
is cut. The same goes for elements that a script adds, and for classes that you don't keep. So hold
on to the original sheet.

1. Save every kind of page that uses the sheet, with its dialogs, errors and signed-in states.
2. Read the report, and give a `--keep` for each class or attribute that a script changes.
3. Run it again with `--trim`, and read the diff, which shows only the cuts.
4. Try the site with the new sheet, and then put that in the old one's place.

In example/, if a script adds the class `banner`:

    ../out/deadstyle site.css about.html home.html -w 375 -w 1280 --keep .banner
    ../out/deadstyle site.css about.html home.html -w 375 -w 1280 --keep .banner --trim new.css
    diff site.css new.css

The report ends with `Wrote new.css: kept 294 of 312 bytes.`, and the diff is:

```text
2c2
< h1, h6 { color: navy }
---
> h1 { color: navy }
5c5
< .card { padding: 8px; color: gray }
---
> .card { color: gray }
```

**`--keep NAME`** names one class or attribute, as `.open` or `'[aria-expanded]'`. Repeat it for
each. A name that ends in `*`, as in `'.is-*'` or `'[data-*]'`, covers all that begin that way. Case
doesn't count, and `.md:open` and `.w-1.5` need no escape. A comma does, and so does a class's
second dot unless a digit follows it, so `.a,.b` and `.a.b` are refused. So is any other form, and
one that covers the attribute `class`, `id` or `style`.

A selector that tests such a name is never called unmatched, and defeats nothing. It's listed as
unchecked, with `(kept for scripts)` unless it also has a part such as `:hover`. If any class is
named, the same goes for one that tests the `class` attribute.

Every run acts as if `--keep '[open]'` had been given, for any element, since a click opens or
closes a `<details>` with no script.

**`--trim OUT`** cuts:
- Each rule marked `the whole rule is unused`, and each selector marked `keep the rest of the rule`.
- Each dead declaration, unless it may be a fallback for older browsers, loses to a `style`
  attribute, or loses to one under an `@media` condition that it isn't under itself. Conditions are
  compared as the report prints them.
- Each rule or `@media` that's then left with only white space and comments.

What loses to a `style` attribute is left because scripts change those. A menu that was saved with
`style="display:none"` needs its `display: flex` once it's shown. One such loss is enough, by any
part of the declaration, on any element and at any width. The report still calls it dead. But a
selector that tests the attribute, such as `[style*=block]`, is matched as the page was saved.

Nothing is cut from a rule that holds a nested one, or before the last top-level `@import` or
`@namespace`. Every other byte is copied. The sampled pages keep their styles at any width, on
screen and in print, within the limits in "Where a browser may differ" below.

OUT has to be a new file. If it exists or can't be written, the run exits with 2, prints no report
and leaves no file. Otherwise the exit code is as without `--trim`. `--trim -` prints the trimmed
sheet in place of the report.

## The wrong kind of file
A file's kind is told by its first character once it's decoded, after any byte order mark and any
spaces, tabs, form feeds and line ends. Its name doesn't count. If any file is refused, the run
exits with 2 and prints no report.
- **A page has to begin with `<`.** Any other file, such as a second sheet, an empty file or the
  JSON that a failed download left, is refused with `isn't an HTML page`.
- **The sheet can't begin with `<`,** unless it begins with `<!--`. So a page in its place is
  refused with `isn't a style sheet`. An empty sheet is read.

It guesses no further. So a server's error page in HTML still counts as a page, and a file that
begins with `<!--` passes as either kind.

## A page that's cut short
A page is refused if it ends inside a tag, a comment or a doctype, or if its last characters are `<`
or `</`. That includes one whose rest is hidden by a quote or a comment that's never closed. The
error gives the line where the unfinished part begins, unless the page has another fault, such as a
`<div>` that isn't closed.

**A page that's cut short between tags may be valid HTML, and is then accepted,** since HTML lets a
page leave out end tags such as `</p>`, `</body>` and `</html>`. The rules for the lost part look
unused, so check that your downloads finished.

## What it understands
- **Selectors:** `*`, types, `.class`, `#id`, attributes (`[a]`, `=`, `~=`, `|=`, `^=`, `$=`, `*=`
  and the `i` flag), `:root`, `:first-child`, `:last-child`, `:only-child`, and the combinators
  space, `>`, `+` and `~`.
- **Conditional selectors,** which are supported but for these parts:
  - `:hover`, `:active`, `:focus`, `:focus-within`, `:focus-visible`, `:link`, `:visited`,
    `:any-link`, `:target`, `:empty`, `:checked`, `:disabled`, `:enabled`, `:required`, `:valid`,
    `:invalid`, `:first-of-type`, `:last-of-type` and `:only-of-type`.
  - At the end, one of `::before`, `::after`, `::first-line` and `::first-letter` (also with one
    colon), `::placeholder`, `::selection` and `::marker`.

  They're matched as if those parts were always true, so `nav > :hover` as `nav > *`. One that still
  selects nothing on any page is unmatched, and is counted and trimmed like any other. One that
  selects something is listed as unchecked. Neither defeats another rule.
- **`@media`:** `all`, `screen`, `print`, `only`, `not`, `and`, lists, `min-width`, `max-width`,
  `width` and ranges such as `(400px <= width < 50em)`. An em or a rem is 16px.
- **The cascade:** `!important`, `style` attributes, specificity and order. `margin` and `padding`
  are expanded to their four sides. Any other shorthand only competes with itself.
- **Pages:** well-formed HTML, which may leave out the tags that HTML lets it, such as `</li>` and
  `<tbody>`. A page that a browser would have to repair is refused, with the line at fault. One
  with no doctype, or an old one, is read in quirks mode, as a browser would. There a class or an id
  matches whatever its case, so save each page with its doctype.

Other selectors, at-rules and nested rules are listed as unchecked. They're never called dead, and
never defeat another rule.

A browser drops a rule that begins like a custom property, as `--a:hover, p { … }` does. So it
defeats nothing, and none of its declarations is dead. Its first selector is listed as unchecked,
with `(a browser drops its rule)`.

## Where a browser may differ
- **A value counts as valid unless it's plainly suspect,** so look at the winner too. `color: bleu`,
  `cursor: hand` and `width: -1px` win here, though a browser drops them, and the live declaration
  that they beat is called dead.
- **Names ignore case on SVG elements,** as they do on HTML's. So `PATH` selects `<path>`, and can
  defeat `path`, though the standard says that it shouldn't. The same goes for attributes' names,
  and for values such as `type`'s.
- **A `<noscript>` keeps what it holds, and each page is checked once.** With scripts on, a browser
  has no elements in it. With scripts off, it moves an `<img>` from one in the head to the body,
  where `body > img` selects it, though here that selector is called unmatched.

## What's proved, and what's tested
The proofs cover the middle of a run: from the rules and pages as they were read, to what's found
and what's chosen for cutting. They also cover what follows a refusal, and which file is written.
They trust what was read, such as whether a rule has an unsupported selector or holds a nested rule,
and they say nothing of a run that doesn't finish.

In these lists, "any width" means any that you gave. A selector that's kept for scripts counts as
unsupported, as does one that makes a browser drop its rule. A conditional one is matched without
its conditional parts.

**Proved, about matching and the cascade:**
- A selector selects just the elements that it describes, and its specificity is counted as CSS
  says. A class or an id ignores ASCII case just on a page in quirks mode.
- Every element of each page that's checked counts, at every width that you gave and at no other.
- What competes on an element is its `style` attribute and the rules that select it, each by its
  most specific selector that does. `margin` and `padding` compete for all four sides.
- A conditional selector never competes. Nor does a rule that a browser may drop for an unsupported
  selector, or one in an `@media` that doesn't hold.
- Each property goes to the declaration that's first by importance, then specificity, then order.
  A `style` attribute is more specific than any selector.

**Proved, about what's found:**
- A declaration is never found dead if any part of it wins on any element at any width. Every other
  one that competed is found dead, unless its rule has an unsupported selector, or a conditional one
  that selects something.
- Each dead declaration comes with all of its defeats, and has at least one. Each of those really
  happened, at the width, page and line that it gives, and has the real winner and the real reason.
- The unmatched selectors are exactly the supported and conditional ones that select nothing on any
  page. A conditional one would select nothing whichever of its parts were true.
- A whole rule is found unused just when all of its selectors are unmatched and it holds no nested
  rule.
- An unmatched selector gets the warning about nested rules just when its rule holds one. An unused
  rule gets the warning about a later at-rule just when an `@import` or a `@namespace` comes after
  it. Either warning replaces the advice to delete.
- The rules found not to apply are exactly those that select something by a selector that isn't
  conditional, but whose `@media` holds at none of the widths.

**Proved, about trimming and files:**
- No rule or selector that's chosen for cutting selects a sampled element. No declaration that's
  chosen wins on one at any width, or is in a rule whose conditional selector selects one.
- No declaration that's chosen loses any part to a `style` attribute, on any element at any width.
- What's chosen is exactly what's found fit to delete or dead, less the exceptions in "Trimming a
  sheet".
- If a `--keep` name, the sheet or a page is refused, no report or sheet is printed and no file is
  written. No report is printed if writing OUT fails.
- A run only writes to a file that it has just created. It tries to remove that file if the write
  fails, and removes no other.

**Only tested:**
- Reading the files, and deciding which to refuse. That includes that each page you named is
  checked, since only their count is proved.
- Reading CSS, in the sheet and in `style` attributes. That includes the declarations' order, which
  rule each is in, which selectors are unsupported or conditional, which values are suspect, and the
  list of what's unchecked.
- Building a page's tree, and telling from its doctype whether it's in quirks mode.
- Whether one `@media` condition holds at a width, and whether an attribute's value fits a test such
  as `^=`.
- Reading `--keep` names, and which selectors they and `[open]` keep.
- The report's text and the exit code.
- Making the cuts in the sheet's text, which includes the rules and `@media` that they leave empty,
  and holding back and marking those that may switch on what follows.
- That a trimmed sheet gives the same styles at other widths, in print and after a script has run
  or a `<details>` is opened or closed, and that a second trim cuts nothing.

**How it's tested.** Nothing is compared with a real browser.
- On generated sites, every finding and the printed report are compared with a plain model. The
  report has to show a winner for each part of a dead shorthand.
- Deleting what's dead or unused, or following the printed notes, has to change no element, whatever
  a browser makes of what's unchecked or nested. On sheets with typos, following the notes has to
  switch nothing on.
- The trimmed sheet has to be the model's, and to give each element the same winners at each width,
  in print and after random changes to what's kept, to `open` and to `style` attributes.
- Generated valid pages have to give the same tree with and without their optional tags, and the
  matcher has a model of its own.
- Generated pages are cut short at each byte, and have to be refused if that's inside markup.
- A script checks and trims a sheet of 20,000 rules against 150,000 elements.

**Checked at run time:** some indexes and counts. If one were out of range, the run would stop with
a panic and no report.
