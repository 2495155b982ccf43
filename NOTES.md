# Notes

## Open questions
- **May a revert be set aside when the commit that it reverts isn't seen to have the patch?** The owner's
  rule for reverts lets it count, but rule 15 doesn't: that commit may have been refused, or git may have
  worded a swap of two lines otherwise than the mail. Rule 15 wins, just for a patch that only moves
  lines or changes their blanks, as README.md says. The cost is that the mail of such a revert can itself
  be `reverted`, if the reverted commit was refused or the mail's context has moved on. Two cases are left:
  a swap that's worded otherwise can still be `applied` if the mail and the history are both `-U0`, or
  `likely` if its commit made other changes too, since it then looks just like the mail of the revert.

## Rules that must always hold
1. A patch keeps its fingerprint when its hunks' line numbers move, when runs of spaces and tabs in
   its changed lines grow or shrink, and when the hunks of a file are reordered.
2. Different edits never share a fingerprint, within the limits that README.md gives. One changed
   character is enough to tell them apart.
3. Patches are grouped when their fingerprints are equal, and only then.
4. Every fingerprint is 40 lowercase hex characters. Anything else is refused as it arrives.
5. No patch goes missing: it's in one group, or with `--history` each patch in INBOX gets exactly one
   verdict, or I'm told why not.
6. If the module fails a check, I'm told, and the command doesn't exit with 0.
7. The module can read the one or two folders that I name, but can't change them or read my other files.
8. A patch has the same fingerprint whether it's saved plain, flowed or with mail's CR LF, or else I'm
   told why it has none.
9. Undoing what mail did never merges different edits. A CR that belongs to the patched file counts.
10. I'm told `applied` only if a standing commit has the patch's fingerprint.
11. I'm never told `new` if a commit has all the patch's changes, or if part of HISTORY was refused.
12. Moving a patch's line numbers, resizing its runs of blanks or reordering its hunks doesn't change
    its verdict.
13. A commit gets the same fingerprint and the same verdict whether git exports it with `--no-prefix` or
    without.
14. A patch that git wrote with `a/` and `b/` keeps the fingerprint that earlier releases gave it.
15. A patch that's committed once and then undone by a plain `git revert` is never `applied` or `likely`
    against git's export of those two commits.
16. No part of an edit is left out of a fingerprint without a warning, beyond the limits that README.md
    gives.

## Other rules
The owner has decided these:
- Context lines count. So a patch gets a new fingerprint if a rebase changes them, or if it's exported
  with more or fewer of them.
- Depth of indentation doesn't count. A run of spaces and tabs is one space, but never no space.
- Position doesn't count: neither the line numbers nor the function name after `@@`.
- Damage that leaves a well-formed patch gets the fingerprint of what's left. The diffstat isn't
  compared.
- "Only in" from `diff -r` isn't part of the edit, and diff's notices are known only in English.
- In a name, a control character or a byte that isn't UTF-8 is printed as U+FFFD, so two names can
  look the same.
- A flowed line that ends in a space, and has no line to join to it, ends there, and `delsp=yes` still
  drops the space. At the end of the file it's taken for a line that was cut, and is refused if it's
  part of a diff.
- A diff in a later mail, saved in one file below a flowed one, is refused with "the mail has to be
  decoded first", with or without `--history`.
- A revert counts even if its own file is refused or has no diff, unless it's a cover letter
  (`[PATCH 0/3]`). A mail with no diff has to have a `From ` line with an ID.
- A plain diff from or to `/dev/null` is a creation or removal with mode 100644, with or without the
  prefixes. So against a commit with another mode it's only `partly`.
- A plain diff from `/dev/null` to `b/f` creates `f`, unless the patch's other plain diffs show that it
  has no prefixes. The same goes for removing `a/f`. A plain diff from `a/f` to `b/f` always edits `f`.
- A date beside `/dev/null` never counts. Another name stands for `/dev/null` if it's marked
  "(nonexistent)", or dated 1970-01-01 or the day before, and the hunks have no line on its side. The two
  names still show whether there are prefixes. Filling or emptying a file is a different edit.

The rest:
- A fingerprint covers file names, modes, renames, copies and a missing final newline. It ignores the
  mail, times, `index` lines and the order of different files.
- A file's two names count as if they had `a/` and `b/`, and are given both unless they have both. So
  `a/f` and `a/f` name a file in the folder `a`, and `f.orig` and `f` count as `a/f.orig` and `b/f`.
  In git's diffs the header decides, so a rename from `a/f` to `b/f` isn't taken for an edit of `f`.
- Names with `b/` and then `a/`, as `git diff -R` writes them, count as they're written.
- Diffs with the same `+++` name count in their order. Under two names, as when one removes a file and
  another adds it, they're taken for different files.
- A missing file's date may be written as `1970-01-01`, `Thu Jan 1 00:00:00 1970` or `1 Jan 1970`. If both
  names could stand for `/dev/null`, one stays a name.
- A cover letter that holds a diff, as one from `--interdiff` does, is grouped as a patch.
- Runs of spaces and tabs are collapsed in context lines too.
- A binary file counts by its data, or by its `index` line if the patch leaves the data out.
- The first line of a file's first diff, `diff --git` or `---`, decides what its CRs mean. If it ends
  in CR LF, mail did that, and one CR comes off each line that has one. The text around the diffs may
  have either ending, but a line inside one that has no CR gets the file refused, for "mixed line
  endings". If it ends in LF alone, every CR in the diffs is part of the edit.
- A mail is flowed if a Content-Type header above the file's first empty line has `format=flowed`, and
  isn't multipart. The header may be folded, in either case, and have quotes and comments.
- In a flowed body, a line that's exactly `-- ` stays, and is joined to nothing. Any other loses one
  leading space. If it then ends in a space, the next line is joined to it, and `delsp=yes` drops that
  space. The result is read and checked like any patch. A mail can be both flowed and in CR LF.
- The parts of a multipart mail aren't decoded, and nor is a forwarded mail or a later one in the file.
  A diff in one whose own header says flowed, however deeply it's nested, gets the file refused. A
  flowed message beside a plain attachment doesn't.
- A Content-Transfer-Encoding header of base64 or quoted-printable gets the file refused wherever it is
  outside the diffs, even quoted without indentation in the message. It may be folded, and have quotes
  and comments.
- A line number in a reason is that of the saved file. For a wrapped line, it's where the line begins.
- Every name in the folder is looked at, whatever its suffix. A subfolder, or a file with no unified
  diff, is named as skipped, and doesn't change the exit code.
- A file that can't be fingerprinted in full is named with the reason, the others are still reported,
  and the exit code is 2. That covers a damaged or unfinished hunk (even one quoted without
  indentation in the message), several patches in one file, a merge's combined diff, mail in base64
  or quoted-printable, a link and a pipe.
- Once the diffs have begun, a line outside them that starts with `+` or `-` gets the file refused,
  since it may be what's left of a hunk. That stops where the mail goes on: at the first ordinary text
  after a signature's `-- `, or after a line of a footer or MIME boundary (an empty line, then two
  dashes), and at a range-diff or the next mail or commit.
- A patch is also refused for half of a rename, a copy or a change of mode, and if one of those, binary
  data or a hunk in another format is outside its diffs, even quoted without indentation in the message.
- So is one whose binary data is malformed, or whose header promises changes that don't follow.
- So is one that only mentions a change, as `git diff --submodule=log` does for a submodule, and
  `diff -r` does for a link or for a file that became a folder. The message, above its `---`, may
  quote those lines, and those of the next rule.
- A file is refused, even if it has no diff at all, for diff's, Subversion's or Mercurial's notice of a
  binary file, for Subversion's "Property changes on", and for an `Index:` line and its line of `=` that
  have no diff. That diff has to come next, before any other `Index:`, though other text may come between.
  It has to name the same path, though either name may lack the other's top folders.
- A folder whose path has a line break is refused, with exit code 2.
- After a failed check the groups or verdicts are still printed, with a warning, and the exit code is 1
  even if a file was also refused. If the module crashes or gives a malformed answer, none are printed.
- Shared fingerprints are printed first. Otherwise, groups and their patches are in order of name.
- The characters that the checks change are the first, a middle one and the last of the added lines,
  and the same of the removed lines. A rewrite that would change nothing isn't tried or counted.
- The module and the checks each read the files, so one that changes during a run can fail a check.

With `--history`:
- Warnings name a file as `FOLDER/name`, and INBOX's come first. If either folder can't be read, there
  are no verdicts.
- A change ends at a context line or at the end of its hunk. The order of its lines counts, and so does
  a missing final newline on one of them.
- A line is blank if it has only spaces and tabs, and perhaps a CR at its end. Changes of blank lines
  count in "1 of 3 changes", and for `likely` and `reverted`.
- A mode, a rename or the like is the same change whether or not the file's lines change too.
- A commit's message is its subject, without the `[PATCH]`, and its text down to the last `---` above
  its last diff, not counting the lines of hunks. With no `---` it goes down to that diff. In a mail with
  an ID, a diff with no `diff --git` line is taken for a quote.
- A revert's ID has to be the same hex digits as the `From ` line's, and no more.
- A commit that's undone stays undone if its revert is reverted. A revert in INBOX undoes nothing.
- Of several Subject headers the first is shown, and an empty one is none. A tab that begins a folded
  line is shown as a space. An encoded word that's malformed, or isn't in UTF-8, is left as it is.
