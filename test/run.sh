#!/bin/sh
# Tests the output and exit codes of the built program, $PROGRAM. It runs in an empty folder.
set -eu
. "$(dirname "$0")/helpers.sh"
example=$(dirname "$0")/../example

cp "$example"/* .
expect_exit 1 "$PROGRAM" site.css about.html home.html -w 375 -w 1280
diff report.txt out

printf 'h1 { color: navy }' > used.css
expect_exit 0 "$PROGRAM" used.css home.html -w 375

expect_exit 2 "$PROGRAM" site.css missing.html -w 375
expect_text err 'no such file or folder'

expect_exit 0 "$PROGRAM" --help
expect_text out usage

expect_exit 1 "$PROGRAM" site.css about.html home.html -w 375 -w 1280 --trim new.css
expect_text out 'Wrote new.css: kept 265 of 312 bytes.'
diff trimmed.css new.css
expect_exit 0 "$PROGRAM" new.css about.html home.html -w 375 -w 1280 --trim -
diff trimmed.css out

# This is README.md's example of trimming.
expect_exit 1 "$PROGRAM" site.css about.html home.html -w 375 -w 1280 --keep .banner --trim kept.css
expect_text out 'Wrote kept.css: kept 294 of 312 bytes.'
sed 's/h1, h6/h1/; s/ padding: 8px;//' site.css | diff - kept.css

# A link counts as a file, even if it leads nowhere.
ln -s nowhere.css link.css
expect_exit 2 "$PROGRAM" site.css home.html -w 375 --trim link.css
[ ! -s out ]
[ ! -e nowhere.css ]

# A write that fails partway leaves no file.
printf '/* %20000s */' '' > long.css
mkdir empty
(ulimit -f 4; expect_exit 2 "$PROGRAM" long.css home.html -w 375 --trim empty/part.css)
[ ! -s out ]
[ -z "$(ls -A empty)" ]
