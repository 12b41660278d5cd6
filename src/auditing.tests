// Builds an audit for the tests that don't run the whole command.
import ./audit { Audit }
import ./findings
import ./keeping
import ./pages
import ./sheets
import ./unchecked { Unchecked }

// An audit borrows its sheet, so it's lent to `inspect` and not returned.
pub fn with_audit<R: Owned>(
  css: Str,
  sources: [Str],
  widths: [Int],
  kept: [keeping.Name] = [],
  inspect: fn(Audit) -> R,
) -> R {
  sheet = sheets.read(sheets.Source(css), kept)
  var audit = Audit.new(sheet, widths)
  for source in sources { audit.add_page(pages.read(source)) }

  inspect(audit)
}

// What's listed as unchecked whatever the pages hold.
pub fn always_unchecked(sheet: sheets.Sheet) -> List<Unchecked> {
  findings.unchecked(Audit.new(sheet, []))
}
