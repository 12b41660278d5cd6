# deadstyle

Matches a style sheet against saved pages, at the screen widths that you give. It reports the
selectors that select nothing, and the declarations that always lose, with the rule that beats them.

Build it with `stet release -o out/deadstyle`. Then, to check the site in example/:

    cd example
    ../out/deadstyle site.css about.html home.html -w 375 -w 1280

```text
Selectors that match nothing (2)
  site.css:2:5  h6  (keep the rest of the rule)
  site.css:3:1  .banner  (the whole rule is unused)

Declarations that match but never win (1)
  site.css:5:9  .card { padding: 8px }
      loses to site.css:6:14  main .card { padding: 16px }
        which is more specific; at 375px, 1280px; as on about.html:6

Rules that match but apply at none of these widths (1)
  site.css:11:16  @media print » nav

Unchecked (1)
  site.css:7:1  .card:hover  (:hover isn't supported)

Checked 2 pages at 375px, 1280px: 2 unmatched selectors, 1 dead declaration, 1 not applied, 1 unchecked.
```

It exits with 0 if nothing is unmatched or dead, 1 if something is, and 2 if it couldn't check.

"Dead" only means dead on these pages, on a screen, at these widths. A rule may still matter on
another page, in print, or once a script adds a class, so sample widely before you delete it.

## What it understands
- **Selectors:** `*`, types, `.class`, `#id`, attributes (`[a]`, `=`, `~=`, `|=`, `^=`, `$=`, `*=`
  and the `i` flag), `:root`, `:first-child`, `:last-child`, `:only-child`, and the combinators
  space, `>`, `+` and `~`.
- **`@media`:** `all`, `screen`, `print`, `only`, `not`, `and`, lists, `min-width`, `max-width`,
  `width` and ranges such as `(400px <= width < 50em)`. An em or a rem is 16px.
- **The cascade:** `!important`, `style` attributes, specificity and order. `margin` and `padding`
  are expanded to their four sides. Any other shorthand only competes with itself.
- **Pages:** well-formed HTML, which may leave out the tags that HTML lets it, such as `</li>` and
  `<tbody>`. A page that a browser would have to repair is refused, with the line at fault.

Other selectors, at-rules and nested rules are listed as unchecked. They're never called dead, and
never defeat another rule.

## What's proved, and what's tested
Proved, given the declarations that reach each element at each width:
- Each property goes to the declaration that's first by importance, then specificity, then order,
  with a `style` attribute more specific than any selector.
- One win keeps a declaration alive, whatever it loses before or afterward. A win by any one part
  of a shorthand is enough.
- The declarations found dead are exactly those that competed and never won, apart from any whose
  rule is marked as having an unsupported selector.
- Each dead declaration has a recorded defeat, and each recorded defeat names the real winner.

Finding the declarations that reach an element is only tested. That covers reading the CSS and the
HTML, counting specificity, marking unsupported selectors and keeping them from competing, expanding
shorthands, media conditions, matching, and skipping an element that's just like an earlier one. The
list of unmatched selectors and the printed report are only tested too. The combinators and the
whole audit are compared with plain models on generated input, and a script runs a sheet of 20,000
rules against 150,000 elements.
