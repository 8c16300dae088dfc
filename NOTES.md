# Notes

## Open questions about the spec
Each was decided for the reading that is less likely to get a wrong page printed, unless it says
otherwise.

- **Does a substantive revision count before it's approved?** Yes. From the moment that it's in the
  book's folder, the revisions before it and all that was made from them are out of date, even in its
  own language. Work that shouldn't count yet has to be kept outside the folder.
- **Do the sources of an approved translation need approval too?** Yes, all along the chain.
- **Is a minor revision a different "source revision" when a unit is paired with its answers?** Yes.
  Both chains have to end at the very same revision of the original text.
- **May a drawing without words stand in for a labeled one that's stale?** Yes, since the spec lets it
  be shared. This is the less cautious reading, so the preview says what was passed over, and why.

## Rules that must always hold
1. Nothing is staged unless it's approved, along with everything that it was made from.
2. Nothing is staged once it, or any source along its chain, has had a substantive revision. A
   revision whose note is missing or unclear counts as substantive.
3. An edition never has words in another language. Only drawings without words are shared.
4. A unit and its answers always come from the same revision of the original text.
5. An edition is staged whole or not at all: every unit, with its text, answers and drawings.
6. A preview changes nothing, and staging never changes or removes a file that was already there.
