#!/bin/sh
# Takes the built program, $PROGRAM, through the sample book. It runs in an empty folder.
set -eu

# Runs the program, saves what it prints in the file output, and checks its exit code.
expect_exit() {
  expected=$1
  shift
  code=0
  "$PROGRAM" "$@" > output 2>&1 || code=$?
  [ "$code" = "$expected" ] || { echo "$*: exit $code, not $expected: $(cat output)"; exit 1; }
}

# Adds an approved revision, given its file and its source.
add_revision() {
  echo "$1" > "book/$1"
  printf 'source: %s\napproved: yes\n' "$2" > "book/${1%.*}.note"
}

cp -R "$(dirname "$0")/../example" book

# Tigrinya has a stale unit and lacks a labeled drawing.
expect_exit 1 book --out first
grep -qF 'stale: ti/text.1 comes by way of om/text.1 from am/text.1' output
grep -qF "missing: there's no ti/leaf" output
test "$(echo first/*)" = 'first/am first/om'
cmp book/water/om/text.2.md first/om/02-water/text.md
cmp book/water/am/drop.1.svg first/om/02-water/drop.svg
cmp book/plants/om/leaf.1.svg first/om/01-plants/leaf.svg

# A substantive revision in a misnamed folder gets the book refused.
for folder in Am amh; do
  mkdir "book/plants/$folder"
  add_revision "plants/$folder/text.2.md" original
  expect_exit 2 book --out misfiled
  grep -qF "plants/$folder is a folder that book.txt doesn't list" output
  test ! -e misfiled
  rm -r "book/plants/$folder"
done

add_revision water/ti/text.2.md om/text.2
add_revision plants/ti/leaf.1.svg am/leaf.1
expect_exit 2 book --out first
test ! -e first/ti

# An empty folder for the press's group is refused, and left as it is.
mkdir -m 2770 press
earlier=$(ls -ldi press)
for out in press press/ press/. .; do
  expect_exit 2 book --out "$out"
  grep -qF -e '--out has to be a new folder' output
  test "$(ls -ldi press)" = "$earlier"
done

expect_exit 0 book --out second
cmp book/water/ti/text.2.md second/ti/02-water/text.md

# Both folders are still fit, and the record's digests are those that other tools give.
expect_exit 0 book --check first
grep -qF 'Tigrinya (ti): not staged' output
expect_exit 0 book --check second
grep -qxF 'Fit to print: 3 of 3' output
digest() { python3 -c 'import hashlib, sys; print(hashlib.sha256(sys.stdin.buffer.read()).hexdigest())'; }
grep -qxF "revision: am/text.2 $(digest < book/water/am/text.2.md)" second/ti/record.txt
grep -qxF "checksum: $(sed '$d' second/ti/record.txt | digest)" second/ti/record.txt
cmp first/om/record.txt second/om/record.txt

# A pipe in place of a staged file or a record doesn't hang the check.
rm second/ti/02-water/text.md
mkfifo second/ti/02-water/text.md
expect_exit 1 book --check second
grep -qF "altered: it isn't what was staged" output
rm second/ti/record.txt
mkfifo second/ti/record.txt
expect_exit 2 book --check second
grep -qF 'second/ti has a damaged record.txt' output

# A link doesn't get the output into the book, and a pipe in place of a note doesn't hang the run.
ln -s book alias
expect_exit 2 book --out alias/third
mkfifo book/water/am/text.3.note
expect_exit 1 book
grep -qF 'Complete editions: 0 of 3' output
