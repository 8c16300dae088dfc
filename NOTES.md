# Notes

## Open questions about the spec
- **Is a name "otherwise a revision's" if it could never have been staged?** Taken as no. So
  `am/meeting.2024.notes`, `am/txet.2.note-old`, `am/old/text.1.notes` and `am/text.1.note~` are listed as
  ignored, and block nothing.
- **Should a check fail a folder that an earlier version staged with an empty file, a note or a partial
  file?** Taken as no, since the rule is for staging. It's judged by today's book like any other, so it
  can be fit. README.md says to stage it again.

## Rules that must always hold
1. Nothing is staged unless it's approved, along with everything that it was made from.
2. Nothing is staged once it, or any source along its chain, has had a substantive revision. A
   revision whose note is missing or unclear counts as substantive.
3. An edition never has words in another language. Only drawings without words are shared.
4. A unit and its answers always come from the same revision of the original text. Even a minor
   revision is a different one.
5. An edition is staged whole or not at all: every unit, with its text, answers and drawings.
6. A preview changes nothing, and staging never changes, replaces or removes a file or folder that was
   already there, even an empty one at `--out`.
7. Nothing is staged from a book that has an unlisted folder.
8. No edition is given another folder's bare drawing while any folder's newest version of it has labels.
9. In all complete editions, each text or drawing goes back to the same folder's original.
10. An edition is called fit to print only if it's whole, is byte for byte what was staged, and its
    revisions meet every rule for staging today, except that their files may be gone from the book, and
    that a `keep` line may name another revision.
11. A folder just staged from an unchanged book is fit to print, with no findings.
12. A check changes nothing.
13. An edition is never staged with any other revision of a part that's kept for it.
14. The rules for `keep` lines change nothing for a book that has none.
15. No extra file, link or folder that makes an original unclear ever frees its rival.
16. No staged text, answers or drawing is empty, or has a name that marks it as a note, a partial file or
    a backup.

## Other rules
- A substantive revision counts from the moment that it's in the book's folder, approved or not. The
  revisions before it and all that was made from them are then out of date, even in its own language.
- The newest usable text that has usable answers is chosen, and then the newest of those answers. The
  preview says why a newer revision was passed over. Where a part is kept, only that revision counts.
- Rules 1, 2 and 4 outrank a `keep` line. Keeping the text may hold back the answers, or the other way
  round, and the preview then says why a newer revision was passed over.
- A `keep` line has no extension, so `om/text.1.md` is refused. Its number may have leading zeros, as a
  file's may. A mistake in it is reported only once the other lines of book.txt have none.
- An edition whose kept drawing can't be used doesn't share another folder's, and the preview says only
  what's wrong with the kept one.
- A language's own drawing comes before a shared one. Among shared ones, the first language in
  alphabetical order wins, and then its newest revision.
- A revision number that's skipped counts as a substantive revision of those before it. But for the rule
  against two originals alone, an original stays current until a later revision has a clear note and is
  substantive.
- For that rule, each plain `.note` file of an unclear text or drawing is read, even if there are several.
  One line `source: original` is enough, whatever the other lines or notes say, and even if those aren't
  UTF-8. A note that's saved as UTF-16 has no line that can be read.
- An empty file with no note is still a revision, and is unclear. An empty file beside a full one for the
  same revision counts as deleted, so the full one can be staged. That goes for an empty `.part` or
  `.bak` file too, while one that has something in it is a second file.
- A revision with two files, two notes, no note or a mistake in its note is unclear. So is one with a link
  or a folder that's named for it, such as `am/text.1.assets`. Unless it's a rival original, it blocks only
  what depends on it, or on the revisions before it.
- A name such as `text.1.note.bak` or `text.1.NOTE` counts as a note wherever it is, but isn't read.
- A note that fits no part in book.txt blocks its unit in every edition, since it could be a
  substantive revision under the wrong name. So does a note in a folder within a language's, so a folder
  such as `am/old` can keep old files, but not their notes.
- Other files that don't fit are listed as ignored. So are links, and folders within a language's folder,
  unless they're named for a revision. Only hidden files and folders are skipped silently.
- A part in a folder that isn't an edition's is listed as not used, by its newest revision, unless one of
  an edition's revisions comes from it, or an edition shares it or a drawing that was made from it.
- A name that counts as a note gets the book refused if it's beside book.txt, unless it's hidden or a
  link. Each path that's refused gets a line of its own.
- A name has only letters (in any script), digits, `-` and `_`, and upper and lower case differ.
- Alphabetical order goes by character code, so `Zu` comes before `am`.
- A file that the disk won't let the command read ends the run, and nothing is staged or reported.
  Staging reads the files of the sources too, for the record. A check doesn't read an extra file.
- A source that's emptied during staging, and isn't itself copied, is recorded as an empty one is.
- If no edition is complete, the `--out` folder isn't made, and one that's already there isn't refused.
- A run that's killed may leave a folder `.partial-tree-of-NAME` beside `--out`. The next run that stages
  there removes it.
- A record is damaged if any byte of it differs from what staging wrote, even a line ending, or if it
  isn't a plain file. Each folder that a check refuses gets a line of its own.
- A link beside the staged editions gets the check refused if its name is an edition's code, wherever it
  leads. Other links and hidden folders there are ignored.
- A revision that's now unclear is still compared with the record, so it can be `edited` as well. If it
  has two files, it's `edited` only if neither has the recorded bytes.
- A shared drawing's own revision prevents sharing once it has words or is unclear, even if it isn't its
  folder's newest.
- A pipe or a device in an edition's folder is `extra`, and an empty folder isn't. If a link stands in
  for a unit's folder, the link is `extra` and the unit's files are `missing`.
- Where `extra` shares a path with `added`, `stray` or `originals`, it comes first.
