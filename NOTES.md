# Notes

## Open questions
- **Do the unchanged lines around an edit count?** SPEC.md doesn't say. They do here, since the same
  line added in two places is two different edits. So a patch gets a new fingerprint if a rebase
  changes its context lines, or if it's exported with more or fewer of them.
- **Is a change of indentation a different edit?** SPEC.md asks both that runs of spaces and tabs
  are ignored and that a changed character is noticed. The first wins: a run of any length counts as
  one space, though it's never the same as no space. So two patches that differ only in how deeply
  they indent a line share a fingerprint, even in Python or a Makefile.

## Rules that must always hold
1. A patch keeps its fingerprint when its hunks' line numbers move, when runs of spaces and tabs in
   its changed lines grow or shrink, and when the hunks of a file are reordered.
2. Different edits never share a fingerprint. One changed character is enough to tell them apart.
3. Patches are grouped when their fingerprints are equal, and only then.
4. Every fingerprint is 40 lowercase hex characters. Anything else is refused as it arrives.
5. No patch goes missing: it's in one group, or I'm told why it isn't.
6. If the module fails a check, I'm told, and the command doesn't exit with 0.
7. The module can read my folder of patches, but can't change it or read my other files.
