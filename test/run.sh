#!/bin/sh
# Tries the built program, $PROGRAM. It runs in an empty folder.
set -eu

mkdir book
printf 'edition: am Amharic\nunit: plants\n' > book/book.txt
code=0
"$PROGRAM" book > preview || code=$?
test "$code" = 1
grep -qF "missing: there's no am/text" preview
