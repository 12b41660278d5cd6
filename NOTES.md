# Notes

## Rules that must always hold
1. A declaration is never called dead if any part of it wins on any sampled element, at any width.
   So a shorthand is dead only if all its parts lose.
2. Each property's winner is decided by importance, then specificity, then order.
3. A declaration that competes and never wins is reported, with the rule that really beats it.
4. An unsupported selector, or one that's kept for scripts, is listed as unchecked, unless it's a
   conditional one that's unmatched. It never defeats another rule, and nothing that it might keep
   alive is called dead. A *conditional* selector is one that's supported but for the common
   pseudo-classes and pseudo-elements in README.md, such as `:hover` and `::before`.
5. A selector is called unmatched only if it selects nothing on any page. For a conditional one,
   that has to be so whichever of those parts were true.
6. A whole rule is called unused only if all of its selectors are unmatched, and it has no nested
   rule, and no top-level `@import` or `@namespace` after it.
7. Deleting every rule marked "the whole rule is unused" and every selector marked "keep the rest of
   the rule" changes no element's style on the sampled pages, nested rules included.
8. The trimmed sheet gives every element of the sampled pages the same style as the original does,
   at any width, on screen and in print, with any `<details>` open or closed, and however a script
   changes the kept classes and attributes. README.md's limits still apply.
9. `--trim` never cuts a declaration that loses to a `style` attribute.
10. Trimming only cuts. Every other byte is copied.
11. Trimming a trimmed sheet, with the same pages and options, cuts nothing.
12. No file that exists is ever changed. If OUT exists or can't be written, or any input is refused,
    wherever it comes among the arguments, no report or sheet is printed and no file is left. A page
    that ends inside a tag or a comment is always refused.

## Other rules
### What's refused
- At least one page and one width are required. Widths are whole pixels above 0.
- A sheet is refused if it has an unclosed bracket, string or comment, or brackets nested some 500
  deep.
- A page is refused for HTML such as `<div/>`, and for a tag that a browser would drop, move or
  rename, such as a `<form>` in a form, an `<input>` in a `<select>` or `<image>`.
- The sheet is UTF-8. A page is UTF-8, or in the charset that it declares. A file that can't be
  decoded is refused for that, whatever it begins with.
- A `--keep` name is refused if it's empty, or has white space or a `*` before its end that isn't
  escaped. So is an attribute's name with `=`, a quote or a square bracket.
- A `--keep` name may have CSS escapes, so `.md:open` and `.md\:open` are the same. In a class, every
  unescaped dot after the first needs a plain digit after it, so `.w-1.5.x`, `.w-1.*` and `.a.\35`
  are refused. An attribute's name may have dots, and `.*` covers every class.

### Pages
- A page's own `<style>` and `<link>` elements are ignored, and so is a `style` attribute that
  can't be read or that holds a rule. Ignoring them can only keep more alive.
- In quirks mode, a `<table>` doesn't end a paragraph.

### Selectors and rules
- In `a, a:hover { … }`, `a` is matched and can defeat other rules, but the rule's declarations are
  never called dead. In `a, .gone:hover { … }`, where `.gone:hover` is unmatched, they can be. If
  an unsupported selector isn't conditional, a browser may drop the whole rule, so none of it
  defeats anything.
- The first selector of a rule that begins like a custom property counts as unsupported, and not as
  conditional, whatever else it holds. So it's never cut, though the rule's unmatched selectors are.
- A conditional selector that tests a kept name is listed as unchecked for its first unsupported
  part.
- A nested rule whose selector begins with `--`, such as `--a, & b { … }`, is listed as a
  declaration that isn't standard, up to the next `;`. The outer rule's unmatched selectors still
  get the note about nested rules. A `style` attribute isn't ignored for holding one.
- Nothing after a default `@namespace` is checked.

### Values
- A suspect declaration is listed as unchecked: an empty value, `revert-layer`, a margin or padding
  whose terms don't fit its grammar, or a number other than 0 with no unit, outside brackets, in a
  property that isn't known to take one. So is a value that has, at any depth, a vendor prefix, an
  old browser's hack, an unknown unit or function, a bad hex color, a `url(` that needs quotes, or
  arithmetic with a missing operator, operand or space.
- A `+`, `-` or `*` is suspect unless it's in brackets of its own, a math function such as `round`,
  or a fallback such as `var`'s. So is a `/` at either end of a value or an argument, and a sign
  that touches the value before it, as in `100%-8px`, even where that's valid. Outside a math
  function, `100% -8px` counts as two values, and competes.
- Any word that begins as `-khtml-box` does has a vendor prefix, even a name that the sheet made up.
  The font `-apple-system` is the one exception.

### The report
- An unmatched selector is reported whether or not its `@media` holds at any of the widths.
- A rule that matches, but whose `@media` holds at none of the widths, is listed apart. It isn't
  called dead. A conditional selector doesn't count as a match for that.
- A fallback, such as the first of `height: 100vh; height: 100dvh`, is reported as dead, with a
  warning that it may be there for older browsers.
- The report names at most five of the ways that a declaration loses, and counts the rest. Those
  that it names have a winner for each part of a shorthand. A loss's example element shows it for at
  least one of the parts and widths that it lists.
- The report cuts a selector or a value short after 100 bytes.

### Trimming
- Any top-level `@import` or `@namespace` holds back the cuts before it, even one that's malformed
  or ends the sheet with no `;`. Unused rules in an `@media` before it get its note too.
- A declaration loses to a `style` attribute only where the attribute is the winner, as the report
  says. Where an `!important` rule beats them both, it loses to that rule, and may be cut.
- A comment inside what's cut goes with it, as does one between a value and its `;`. A stray `\`
  keeps its line break.
- A rule or an `@media` that was empty to begin with isn't cut for that, and nor is a rule that's
  left with a stray `;`.
- A rule's first selector isn't cut if the rule would then begin with `@`, `<!--` or `--`. The
  file's first cut isn't made if the file would then begin with `@charset "` or a byte order mark.
- Each unmatched selector that stays for one of those two reasons is marked "deleting it may switch
  on what follows", even if the first cut is a whole `@media` around it. So is one before an
  `@import` that would otherwise be marked "keep the rest of the rule", and would stay for such a
  reason too.
- If the cuts leave stray text such as `</style>` first, the trimmed sheet is refused as a sheet.
- OUT stays if it was written and the report then can't be printed. A run that's killed as it writes
  may leave part of OUT.
