# Notes

## Rules that must always hold
1. Nothing is staged unless it's approved, along with everything that it was made from.
2. Nothing is staged once it, or any source along its chain, has had a substantive revision. A
   revision whose note is missing or unclear counts as substantive.
3. An edition never has words in another language. Only drawings without words are shared, and none is
   shared while any folder's newest revision of it has labels.
4. A unit and its answers always come from the same revision of the original text. Even a minor
   revision is a different one.
5. An edition is staged whole or not at all: every unit, with its text, answers and drawings. None of
   those is empty, or has a name that marks it as a note, a partial file or a backup.
6. A preview or a check changes nothing. Staging never changes, replaces or removes a file or folder
   that was already there, even an empty one at `--out`.
7. Nothing is staged from a book that has an unlisted folder.
8. In all complete editions, each text or drawing goes back to the same folder's original. No extra
   file, link or folder that makes an original unclear ever frees its rival.
9. An edition is never staged with any other revision of a part that's kept for it. Rules 1, 2 and 4
   outrank a `keep` line.
10. An edition is called fit to print only if it's whole, is byte for byte what was staged, and its
    revisions meet every rule for staging today, except that their files may be gone from the book, and
    that a `keep` line may name another revision. A folder just staged from an unchanged book is fit to
    print, with no findings.

## Other rules
These are the ones that neither SPEC.md nor README.md gives.

### Names and files
- A name has only letters (in any script), digits, `-` and `_`, and upper and lower case differ.
  Alphabetical order goes by character code, so `Zu` comes before `am`.
- A name such as `text.1.note.bak` or `text.1.NOTE` counts as a note wherever it is, but isn't read.
  Beside book.txt it gets the book refused, unless it's hidden or a link.
- Any other ending that begins with `note` marks a note only in a name that could otherwise have been
  staged. So `am/meeting.2024.notes`, `am/txet.2.note-old`, `am/old/text.1.notes` and `am/text.1.note~`
  are listed as ignored, and block nothing.
- A note in a folder within a language's is a stray. So a folder such as `am/old` can keep old files,
  but not their notes.
- Other files that fit nothing in book.txt are listed as ignored. So are links, and folders within a
  language's folder, unless they're named for a revision. Only hidden names are skipped silently.
- A file that the disk won't let the command read ends the run, and nothing is staged or reported.
  Staging reads the files of the sources too, for the record. A check doesn't read an extra file.
- Each path that gets a book or a staged folder refused has a line of its own.

### Revisions
- A substantive revision counts from the moment that it's in the book's folder, approved or not. The
  revisions before it and all that was made from them are then out of date, even in its own language.
- A revision number that's skipped counts as a substantive revision of those before it, though it ends
  no original.
- A revision with two files, two notes, no note or a mistake in its note is unclear. So is one with a link
  or a folder that's named for it, such as `am/text.1.assets`. Unless it's a rival original, it blocks only
  what depends on it, or on the revisions before it.
- An empty file with no note is still a revision, and is unclear. An empty file beside a full one for the
  same revision counts as deleted, so the full one can be staged. That goes for an empty `.part` or
  `.bak` file too, while one that has something in it is a second file.
- Each plain `.note` file of an unclear text or drawing is read, even if there are several. One line
  `source: original` makes it an original, whatever the other lines or notes say, and even if those
  aren't UTF-8.

### The preview and staging
- The preview says why a newer revision was passed over, as when a kept text holds back the answers, or
  kept answers the text.
- If a kept drawing can't be used, the preview says only what's wrong with that one.
- A `keep` line's number may have leading zeros, as a file's may. A mistake in the line is reported only
  once the other lines of book.txt have none.
- A part in a folder that isn't an edition's is listed as not used, by its newest revision, unless one of
  an edition's revisions comes from it, or an edition shares it or a drawing that was made from it.
- If no edition is complete, the `--out` folder isn't made, and one that's already there isn't refused.
- A source that's emptied during staging, and isn't itself copied, is recorded as an empty one is.
- A run that's killed may leave a folder `.partial-tree-of-NAME` beside `--out`. The next run that stages
  there removes it.

### Checks
- A record is damaged if any byte of it differs from what staging wrote, even a line ending, or if it
  isn't a plain file.
- A revision that's now unclear is still compared with the record, so it can be `edited` as well. If it
  has two files, it's `edited` only if neither has the recorded bytes.
- A shared drawing's own revision prevents sharing once it has words or is unclear, even if it isn't its
  folder's newest.
- A pipe or a device in an edition's folder is `extra`, and an empty folder isn't. If a link stands in
  for a unit's folder, the link is `extra` and the unit's files are `missing`.
- Where `extra` shares a path with `added`, `stray` or `originals`, it comes first.
