#!/bin/sh
# Tries the built program, $PROGRAM. It runs in an empty folder.
set -eu

mkdir book
printf 'edition: am Amharic\nunit: plants\n' > book/book.txt
test "$("$PROGRAM" book)" = 'Amharic (am)'
