# Notes

## Open questions
- **Inside an `@media`, should the rules after `--a:hover { … }` be dropped with it?** The CSS
  Syntax standard's latest draft seems to skip them, up to the next `;`, and browsers may differ.
  Only the one rule is dropped here, so those after it compete.
- **Should a selector that tests the `style` attribute be kept for scripts?** `[style*=block]` is
  matched as the page was saved, so it can be cut, or defeat another rule, though a script changes
  the attribute. `--keep '[style]'` is refused.

## Rules that must always hold
1. A declaration that wins on any sampled element, at any width, is never called dead.
2. A shorthand is dead only if all its parts lose.
3. An unsupported selector, or one that's kept for scripts, is listed as unchecked, unless it's a
   conditional one that's unmatched. It never defeats another rule, and nothing that it might keep
   alive is called dead. A *conditional* selector is one that's supported but for the common
   pseudo-classes and pseudo-elements in README.md, such as `:hover` and `::before`.
4. Each property's winner is decided by importance, then specificity, then order.
5. A declaration that competes and never wins is reported, with the rule that really beats it.
6. A selector is called unmatched only if it selects nothing on any page. For a conditional one,
   that has to be so whichever of those parts were true.
7. A whole rule is called unused only if all of its selectors are unmatched, and it has no nested
   rule, and no top-level `@import` or `@namespace` after it.
8. No report is printed if any file is refused, wherever it comes among the arguments.
9. Deleting every rule marked "the whole rule is unused" and every selector marked "keep the rest of
   the rule" changes no element's style on the sampled pages, nested rules included.
10. The trimmed sheet gives every element of the sampled pages the same style as the original does,
    at any width, on screen and in print, however a script changes the kept classes and attributes.
    README.md's limits on where a browser may differ still apply.
11. Trimming a trimmed sheet, with the same pages and options, cuts nothing.
12. Trimming only cuts. Every other byte is copied.
13. No file that exists is ever changed. If OUT exists or can't be written, or any input is refused,
    no report is printed and no file is left.
14. `--trim` never cuts a declaration that loses to a `style` attribute.
15. The trimmed sheet styles the sampled pages as the original does, with any `<details>` open or
    closed.
16. A page that ends inside a tag or a comment never gets a report or a trimmed sheet.

## Other rules
- At least one page and one width are required. Widths are whole pixels above 0.
- A page or a sheet that can't be read stops the run with no report, since a partial sample makes
  live rules look dead. That includes CSS with an unclosed bracket, string or comment, or with
  brackets nested some 500 deep, and HTML such as `<div/>`.
- A tag that a browser would drop, move or rename, such as a `<form>` in a form, an `<input>` in a
  `<select>` or `<image>`, makes a page unreadable.
- The sheet is UTF-8. A page is UTF-8, or in the charset that it declares. A file that can't be
  decoded is refused for that, whatever it begins with.
- In `a, a:hover { … }`, `a` is matched and can defeat other rules, but the rule's declarations are
  never called dead. In `a, .gone:hover { … }`, where `.gone:hover` is unmatched, they can be. If
  an unsupported selector isn't conditional, a browser may drop the whole rule, so none of it
  defeats anything.
- The first selector of a rule that begins like a custom property counts as unsupported, and not as
  conditional, whatever else it holds. So it's never cut, though the rule's unmatched selectors are.
- A conditional selector that tests a kept name is never unmatched. It's listed as unchecked for
  its first unsupported part, and not as kept for scripts.
- A fallback, such as the first of `height: 100vh; height: 100dvh`, is reported as dead, with a
  warning that it may be there for older browsers.
- A rule that matches, but whose `@media` holds at none of the widths, is listed apart. It isn't
  called dead. A conditional selector doesn't count as a match for that.
- A value counts as valid unless it's plainly suspect. There's no grammar for each property.
- A suspect declaration is listed as unchecked: an empty value, `revert-layer`, a margin or padding
  whose terms don't fit its grammar, or a number other than 0 with no unit, outside brackets, in a
  property that isn't known to take one. So is a value that has, at any depth, a vendor prefix, an
  old browser's hack, an unknown unit or function, a bad hex color, a `url(` that needs quotes, or
  arithmetic with a missing operator, operand or space.
- A `+`, `-` or `*` is suspect unless it's in brackets of its own, a math function such as `round`,
  or a fallback such as `var`'s. So is a `/` at either end of a value or an argument, and a sign
  that touches the value before it, as in `100%-8px`, even where that's valid. Outside a math
  function, `100% -8px` counts as two values, and competes.
- Any word that begins as `-khtml-box` does has a vendor prefix, even a name that the sheet made up.
  The font `-apple-system` is the one exception.
- A nested rule whose selector begins with `--`, such as `--a, & b { … }`, is listed as a
  declaration that isn't standard, up to the next `;`. The outer rule's unmatched selectors still
  get the note about nested rules. A `style` attribute isn't ignored for holding one.
- Nothing after a default `@namespace` is checked.
- A page's own `<style>` and `<link>` elements are ignored, and so is a `style` attribute that
  can't be read or that holds a rule. Ignoring them can only keep more alive.
- Names ignore case on SVG elements, as they do on HTML's. That goes for tags, for attributes, and
  for values such as `type`'s.
- What's inside a `<template>` isn't matched.
- A `<noscript>` keeps what it holds, which is matched there. Each page is checked once, and not
  with scripts both on and off.
- A page with no doctype or an old one is read in quirks mode, as a browser reads it. There, a
  class or an id matches whatever its case, and a `<table>` doesn't end a paragraph. So a page has
  to be saved with its doctype.
- An unmatched selector is reported whether or not its `@media` holds at any of the widths.
- The report names at most five of the ways that a declaration loses, and counts the rest. Those
  that it names have a winner for each part of a shorthand. It cuts a selector or a value short
  after 100 bytes.
- A loss's example element shows it for at least one of the parts and widths that it lists.
- A `--keep` name may have CSS escapes, so `.md:open` and `.md\:open` are the same. It's refused if
  it's empty, or has white space or a `*` before its end that isn't escaped. So is an attribute's
  name with `=`, a quote or a square bracket. `.*` covers every class.
- In a class that's given to `--keep`, every unescaped dot after the first needs a plain digit after
  it. So `.w-1.5.x`, `.w-1.*` and `.a.\35` are refused. An attribute's name may have dots.
- Any top-level `@import` or `@namespace` holds back the cuts before it, even one that's malformed
  or ends the sheet with no `;`. Unused rules in an `@media` before it get its note too.
- A declaration loses to a `style` attribute only where the attribute is the winner, as the report
  says. Where an `!important` rule beats them both, it loses to that rule, and may be cut.
- A comment inside what's cut goes with it, as does one between a value and its `;`.
- A rule or an `@media` that was empty to begin with isn't cut for that, and nor is a rule that's
  left with a stray `;`.
- A rule's first selector isn't cut if the rule would then begin with `@`, `<!--` or `--`. A stray
  `\` keeps its line break. The file's first cut isn't made if the file would then begin with
  `@charset "` or a byte order mark.
- Each unmatched selector that stays for one of those reasons is marked "deleting it may switch on
  what follows", even if the first cut is a whole `@media` around it. So is one before an `@import`
  that would otherwise be marked "keep the rest of the rule", and would stay for such a reason too.
- A rule on the line above a late `@charset` gets no such mark, since its cut leaves the line break.
- If the cuts leave stray text such as `</style>` first, the trimmed sheet is refused as a sheet.
- OUT stays if it was written and the report then can't be printed. A run that's killed as it writes
  may leave part of OUT.
