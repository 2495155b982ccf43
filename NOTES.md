# Notes

## Open questions
- **Do the unchanged lines around an edit count?** SPEC.md doesn't say. They do here, since the same
  line added in two places is two different edits. So a patch gets a new fingerprint if a rebase
  changes its context lines, or if it's exported with more or fewer of them.
- **Is a change of indentation a different edit?** SPEC.md asks both that runs of spaces and tabs
  are ignored and that a changed character is noticed. The first wins: a run of any length counts as
  one space, though it's never the same as no space. So two patches that differ only in how deeply
  they indent a line share a fingerprint, even in Python or a Makefile.
- **What if only its position tells one edit from another?** Line numbers are ignored, so the same
  change between the same context lines is the same edit wherever it is in the file. That's most
  likely with patches that have no context (`-U0`). The function name after `@@` doesn't count,
  since a rebase can change it.
- **What about damage that leaves a well-formed patch?** It gets the fingerprint of what's left, so
  rule 2 can't hold for the edit that was meant. That covers a patch that's cut off between hunks or
  files, a hunk's last line that a mailer wrapped, a first diff that lost all its headers and reads as
  message, and leftover lines that read as a signature. Most cuts would be caught by refusing a patch
  that disagrees with its diffstat, but so would patches that were edited by hand. A wrapped line would
  be caught by refusing text straight after a hunk, but so would a "Thanks" there.
- **Is "Only in" from `diff -r` part of the edit?** It isn't here, since `patch` does nothing for it.
  So two patches that differ only in a new file that `diff` left out share a fingerprint. Refusing them
  would also refuse each patch from a tree with build output in it. diff's other notices, such as
  "Binary files differ", are known only in English, and are passed over in any other language.
- **Should odd names be printed with escapes?** A control character or a byte that isn't UTF-8 is
  printed as U+FFFD, so two names that differ only in those look the same in the groups.

## Rules that must always hold
1. A patch keeps its fingerprint when its hunks' line numbers move, when runs of spaces and tabs in
   its changed lines grow or shrink, and when the hunks of a file are reordered.
2. Different edits never share a fingerprint. One changed character is enough to tell them apart.
3. Patches are grouped when their fingerprints are equal, and only then.
4. Every fingerprint is 40 lowercase hex characters. Anything else is refused as it arrives.
5. No patch goes missing: it's in one group, or I'm told why it isn't.
6. If the module fails a check, I'm told, and the command doesn't exit with 0.
7. The module can read my folder of patches, but can't change it or read my other files.

## Other rules
- A fingerprint covers file names as they're written (with `a/` and `b/`), modes, renames, copies and
  a missing final newline. It ignores the mail, times, `index` lines and the order of different files.
- Diffs with the same `+++` name count in their order. Under two names, as when one removes a file and
  another adds it, they're taken for different files.
- The one time that counts is a `+++` line's date of 1970-01-01 or the day before, or Subversion's
  "(nonexistent)", above hunks that leave no line. That's how removing a file differs from emptying it.
- A cover letter that holds a diff, as one from `--interdiff` does, is grouped as a patch.
- Runs of spaces and tabs are collapsed in context lines too.
- A binary file counts by its data, or by its `index` line if the patch leaves the data out.
- The first line of a file's first diff, `diff --git` or `---`, decides what its CRs mean. If it ends
  in CR LF, mail did that, and one CR comes off each line that has one. The text around the diffs may
  have either ending, but a line inside one that has no CR gets the file refused, for "mixed line
  endings". If it ends in LF alone, every CR in the diffs is part of the edit.
- A mail is flowed if a Content-Type header above the file's first empty line has `format=flowed`, and
  isn't multipart. The header may be folded, in either case, and have quotes and comments.
- In a flowed body, a line that's exactly `-- ` stays, and is joined to nothing. Any other loses one
  leading space. If it then ends in a space, the next line is joined to it, and `delsp=yes` drops that
  space. The result is read and checked like any patch. A mail can be both flowed and in CR LF.
- A flowed file whose last line ends in a space was cut in the middle of that line, so it's refused if
  the line is part of a diff.
- The parts of a multipart or forwarded mail aren't decoded. A diff in one whose own header says
  flowed, however deeply it's nested, gets the file refused. A flowed message beside a plain
  attachment doesn't.
- A line number in a reason is that of the saved file. For a wrapped line, it's where the line begins.
- Every name in the folder is looked at, whatever its suffix. A subfolder, or a file with no unified
  diff, is named as skipped, and doesn't change the exit code.
- A file that can't be fingerprinted in full is named with the reason, the others are still grouped,
  and the exit code is 2. That covers a damaged or unfinished hunk (even one quoted without
  indentation in the message), several patches in one file, a merge's combined diff, mail in base64
  or quoted-printable, a link and a pipe.
- Once the diffs have begun, a line outside them that starts with `+` or `-` gets the file refused,
  since it may be what's left of a hunk. That stops where the mail goes on: at the first ordinary text
  after a signature's `-- `, or after a line of a footer or MIME boundary (an empty line, then two
  dashes), and at a range-diff or the next mail or commit.
- A patch is also refused for half of a rename, a copy or a change of mode, and if one of those, binary
  data or a hunk in another format is outside its diffs, even quoted without indentation in the message.
- So is one whose binary data is malformed, or whose header promises changes that don't follow.
- So is one that only mentions a change, as `git diff --submodule=log` does for a submodule, and
  `diff -r` does for a link or for a file that became a folder. The message, above its `---`, may
  quote those lines.
- A folder whose path has a line break is refused, with exit code 2.
- After a failed check the groups are still printed, with a warning, and the exit code is 1 even if a
  file was also refused. If the module crashes or gives a malformed answer, no groups are printed.
- Shared fingerprints are printed first. Otherwise, groups and their patches are in order of name.
- The characters that the checks change are the first, a middle one and the last of the added lines,
  and the same of the removed lines. A rewrite that would change nothing isn't tried or counted.
- The module and the checks each read the files, so one that changes during a run can fail a check.
