#!/bin/sh
# Runs the built program on a large site: a minified sheet of 20,000 rules, 100,000 elements in 20
# pages, and a page that's 50,000 elements deep.
set -eu
. "$(dirname "$0")/helpers.sh"

# Of each four rules, one is unmatched, one is dead, and each of the others wins at some width.
awk 'BEGIN {
  for (n = 0; n < 5000; n++) {
    printf ".gone%d{top:0}.c%d{margin-top:0}div .c%d{margin:0}", n, n, n
    printf "@media (min-width:600px){div>.c%d{margin:1px}}", n
  }
}' > site.css

for page in $(seq 20); do
  awk -v page="$page" 'BEGIN {
    for (n = 0; n < 2500; n++) printf "<div><p class=c%d>text</p></div>\n", (page * 250 + n) % 5000
  }' > "page$page.html"
done

awk 'BEGIN {
  for (n = 0; n < 50000; n++) printf "<div>"
  for (n = 0; n < 50000; n++) printf "</div>"
}' > deep.html

expect_exit 1 "$PROGRAM" site.css ./*.html -w 375 -w 768 -w 1280
tail -n 1 out > summary
echo 'Checked 21 pages at 375px, 768px, 1280px:' \
  '5,000 unmatched selectors, 5,000 dead declarations, 0 not applied, 0 unchecked.' | diff - summary

# Only the unmatched rules go, since each dead one also loses under an @media.
expect_exit 1 "$PROGRAM" site.css ./*.html -w 375 -w 768 -w 1280 --trim wide.css
printf %s "$(sed 's/\.gone[0-9]*{top:0}//g' site.css)" | cmp - wide.css

# The dead ones go too if that @media never holds, and what's kept for scripts stays.
expect_exit 1 "$PROGRAM" site.css ./*.html -w 375 --keep '.gone*' --trim -
mv out narrow.css
printf %s "$(sed 's/\.c[0-9]*{margin-top:0}//g' site.css)" | cmp - narrow.css
expect_exit 0 "$PROGRAM" narrow.css ./*.html -w 375 --keep '.gone*' --trim -
cmp narrow.css out

# With :hover on every selector, the same rules are unmatched, and the rest are unchecked.
sed 's/\([0-9]\){/\1:hover{/g' site.css > hover.css
expect_exit 1 "$PROGRAM" hover.css ./*.html -w 375 --trim used.css
expect_text out '5,000 unmatched selectors, 0 dead declarations, 0 not applied, 15000 unchecked.'
printf %s "$(sed 's/\.gone[0-9]*:hover{top:0}//g' hover.css)" | cmp - used.css
