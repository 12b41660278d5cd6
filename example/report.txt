Selectors that match nothing (2)
  site.css:2:5  h6  (keep the rest of the rule)
  site.css:3:1  .banner  (the whole rule is unused)

Declarations that match but never win (1)
  site.css:5:9  .card { padding: 8px }
      loses to site.css:6:14  main .card { padding: 16px }
        which is more specific; at 375px, 1280px; as on about.html:6

Rules that match but apply at none of these widths (1)
  site.css:11:16  @media print » nav

Unchecked (1)
  site.css:7:1  .card:hover  (:hover isn't supported)

Checked 2 pages at 375px, 1280px: 2 unmatched selectors, 1 dead declaration, 1 not applied, 1 unchecked.
