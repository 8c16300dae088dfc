# Reviews

## 2027-01-07, at 58c247b
No wrong choice of revision was found, and no wrong verdict on the notes. There are three bugs at the
edges. Each example begins with `cp -r example b`.

### Bugs, worst first
**1. A file that's emptied during staging is staged with no bytes, and is then called fit to print.**
A failed copy into the book does this. The large drawing only gives it time.

    head -c 300M /dev/urandom > b/plants/am/leaf.1.svg
    tmp/main b --out p | { read line; : > b/water/om/text.2.md; cat; }
    tmp/main b --check p

- Right: Afaan Oromo isn't staged, or the run fails, as it does when a file shrinks while it's being
  copied. An empty file counts as deleted, and an edition is staged whole or not at all (NOTES.md, rule 5).
- Seen: `Staged: am, om`, and `p/om/02-water/text.md` has 0 bytes. The check says
  `Afaan Oromo (om): fit to print` and exits with 0, while a preview says that the file is empty.

**2. A note's backup is staged as the text, if it's named like `text.1.note-old`.** So are
`text.1.note_old` and `text.1.notes`. The revision's own file has to be gone, as an old one's may be
when a `keep` line names it.

    rm b/plants/om/text.1.md
    cp b/plants/om/text.1.note b/plants/om/text.1.note-old
    tmp/main b --out p

- Right: Afaan Oromo is blocked, as it is with `text.1.note.bak`. It has no text, and NOTES.md says that
  such a name never counts as the revision's file.
- Seen: it's complete, and its text is `01-plants/text.note-old`, which holds the note's lines. A check
  calls it fit to print.

**3. An empty `--out` folder loses its group, which changes who can read the answers.**

    mkdir p; chgrp 50 p; chmod 2770 p    # any group but the user's main one, such as the press's
    tmp/main b --out p

- Right: the folder keeps its group and mode, or is refused. README.md offers an empty folder, and gives
  no warning. Staging is never to change what was already there (NOTES.md, rule 6).
- Seen: `Staged: am, om`, and `p` is a new folder with mode 750 and the user's main group. So the press's
  group can't open it, and the user's main group can read it all. A shell that was in `p` sees it empty.

### For the owner to decide
Each of these was tried. It follows the tickets, README.md or NOTES.md, but could get a wrong page printed.
- **Should an edition be able to keep a shared drawing?** Afaan Oromo shares `am/drop.1`. After a minor
  `am/drop.2` it gets the new one, even with `keep: am/drop.1`, and `keep: om/drop.1` blocks it. To spare
  those pages, it needs a copy and a note in its own folder.
- **Should a region's drawing be shared?** With `art/map.1` as the original, and a wordless `am/map.1` made
  from it for one region, every other edition gets `am/map.1`, since `am` sorts before `art`.
- **Should a check notice that a note's source has changed?** After a substantive `am/text.2`, point the
  old notes at it, and translate nothing. The staged Afaan Oromo is fit again, with no finding, though its
  record says that it came from `am/text.1`.
- **Should a check say when the folder lacks a kept revision?** Stage `om/text.2`, and then keep one that
  can't be used, such as `om/text.7`. The edition is fit with no finding, since its unit isn't complete.
- **Should `keep` hold a file's bytes?** A kept file that's edited in place is staged again as `(kept)`,
  and the new folder is fit. Only a check of the earlier folder shows the edit.
- **Should a check fail if an edition was lost?** With `p/om` deleted, it says `not staged` and exits with 0.
- **Should a linked folder block its unit?** If `water/en` is a link to a folder with a labeled drawing, the
  editions share the bare one. The link is only listed as ignored.

### What was tried, and held
- 3,000 generated one-unit books against a new model: chains, cycles, gaps, rival originals, shared
  drawings and `keep` lines. Staged bytes, preview chains, and verdicts and replacements after later changes
  all agreed.
- Odd `keep` lines, and names in Ethiopic, not in UTF-8, with line feeds, or differing only in case.
- `--out` in the book, through links and in an earlier press folder; a link or a pipe as book.txt.
- A kill and a rerun, three runs at once, a file cut short as it's copied, and writes that fail.
- 3,000 units with a limit of 64 open files, 2,000 revisions of each part, and 2,000 drawings. No command
  took two seconds.
- Not tried: unreadable files, and disks that ignore case.

### What's called proved
In a scratch copy, all the claims were still proved with three slips made together: dropping a repeated
line of book.txt, such as a second unit's `keep: om/text.1`; reading every unit from one unit's folder; and
writing each copy to another path than the one asked for. The program has none of these slips.

## 2027-01-07, a second review, at a330298
The code is the same as above, so those three bugs are still open. There's one new bug. Each example begins
with `cp -r example b`.

### Bug
**A false original is staged, and called fit to print, once the true original is unclear.** A backup
beside the true one is enough, though its note is untouched. Here Afaan Oromo's text wrongly says
`original`, and then the Amharic is corrected.

    printf 'source: original\napproved: yes\n' > b/plants/om/text.1.note
    printf 'source: om/text.1\napproved: yes\n' > b/plants/om/answers.1.note
    echo corrected > b/plants/am/text.2.md
    printf 'source: original\napproved: yes\nchange: substantive\n' > b/plants/am/text.2.note
    tmp/main b          # rightly blocks every edition, with an `originals` line
    for n in 1 2; do cp b/plants/am/text.$n.md b/plants/am/text.$n.md.bak; done
    tmp/main b --out p
    tmp/main b --check p

- Right: `plants` is still blocked in every edition. The note of `am/text.2` says `original`, and nothing
  follows it. An original is current "until a later revision has a clear note and is substantive"
  (README.md), and "an unclear or skipped revision no longer frees its rival" (the ticket at 5899795).
- Seen: the `originals` line is gone, and Amharic is blocked as `unclear`. Afaan Oromo is complete, and is
  staged with the text from before the correction. The check says `fit to print`, and exits with 0.
- If the original has just one revision, one backup does it. So does a link named for it, a mistake in its
  note or a lost note, and drawings go the same way. README.md calls it proved that no text or drawing has
  current originals in two folders, which misleads here.

### For the owner to decide
Each of these was tried, and could fairly be what's wanted.
- **Should a revision count if only another note names it?** Add `plants/ti/text.2` with `source: am/text.2`,
  before that has reached the book. Tigrinya is blocked, but the other two are staged from `am/text.1`, and
  are fit to print, though the note shows that there's a later one.
- **Should an unfinished download count as the revision's file?** A browser may leave an empty `text.2.md`
  and a partial `text.2.md.part`. The empty one counts as deleted, so the partial one is staged as
  `text.md.part`, and is fit to print.
- **Should a check list what the preview ignores?** Save `plants/am/text 2.md` with no note. The preview's
  list is the only warning, and a check says `fit to print` without it.
- **Should a lone carriage return or U+2028 in book.txt be refused?** Some editors show each as a line break.
  After a comment, it makes the next `keep` line part of the comment, and the newest revision is chosen.
- **Should `--check p --check q` be refused?** Only `q` is checked, so it exits with 0 when `p` isn't fit.
  The report doesn't name the folder.
- **Should a renamed note still approve?** `text.1.withdrawn.note` is read as the note, unlike `text.1.note.bak`.
- **Should private answers stay private?** A file with mode 600 in the book is staged with 644, by the umask.
- **Should a folder that's named for a revision block it?** An editor's `plants/am/text.1.assets` blocks every
  edition as `unclear`. That's safe, but NOTES.md says that such a folder is listed as ignored.

### What was tried, and held
- 4,000 generated books of one or two units, each then damaged in six ways. Only the bug above let damage
  complete an edition. Every `stale`, `unapproved` and `labeled` line was true, and every blocked edition had
  a reason. Neither the editions' order nor one edition's `keep` line changed another's preview.
- Unreadable files and folders, at each level of the book and of a staged folder. Each that was needed was
  named, with exit 2, and nothing was staged. A read-only book and staged folder work.
- Options in any order, `.` and `..`, odd names for the book and `--out`, and a full or closed output.
- An `--out` whose parent is a group's or is read-only, a link or a stranger's folder named
  `.partial-tree-of-p`, Ctrl-C and a rerun, and an editor's temporary files coming and going during a preview.
- 60 editions of 40 units, chained 60 deep, and folders with 100,000 other files: three seconds at most. A
  4.6 GB drawing was staged with the right digest, in 14 MB of memory. Folders nested 1,500 deep took 27
  seconds, but no real book has those.
- Not tried: disks that ignore case.
