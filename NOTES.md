# Notes

## Open questions
- **Should values be checked in full?** A browser drops a declaration whose value it doesn't know,
  such as `color: bleu`, and the one that it would have beaten then wins. SPEC.md names only
  importance, specificity and order, so a value counts as valid unless it's plainly suspect. The
  report prints the winner's value, so that a reader can see a typo.
- **Is a fallback dead?** In `height: 100vh; height: 100dvh`, the first always loses, so it's
  reported, with a warning that it may be there for older browsers.
- **Is a rule dead if its `@media` holds at none of the widths?** It never competed, so it isn't
  called dead. It's listed apart.

## Rules that must always hold
1. A declaration that wins on any sampled element, at any width, is never called dead.
2. A shorthand is dead only if all its parts lose.
3. An unsupported selector is listed as unchecked. It never defeats another rule, and nothing that
   it might keep alive is called dead.
4. Each property's winner is decided by importance, then specificity, then order.
5. A declaration that competes and never wins is reported, with the rule that really beats it.
6. A selector is called unmatched only if it selects nothing on any page.
