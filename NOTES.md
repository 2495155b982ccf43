# Notes

## Rules that must always hold
1. A patch keeps its fingerprint and its verdict when its hunks' line numbers move, when runs of spaces
   and tabs in its changed lines grow or shrink, and when the hunks of a file are reordered.
2. A patch has the same fingerprint whether it's saved plain, flowed or with mail's CR LF, or else the
   user is told why it has none.
3. A commit gets the same fingerprint and the same verdict whether git exports it with `--no-prefix` or
   without. With `a/` and `b/`, that's the fingerprint that earlier releases gave it.
4. Within the limits that README.md gives, different edits never share a fingerprint, and no part of an
   edit is left out of one without a warning. One changed character is enough to tell two edits apart,
   even a CR of the patched file, and undoing what mail did never merges them.
5. Every fingerprint is 40 lowercase hex characters. Anything else is refused as it arrives.
6. Patches are grouped when their fingerprints are equal, and only then.
7. No patch goes missing. It's in one group, or with `--history` each patch in the inbox gets exactly one
   verdict, or else the user is told why not.
8. A patch is `applied` only if a standing commit has its fingerprint.
9. A patch is never `new` if a commit has all its changes, or if part of the history was refused.
10. Within the limits that README.md gives, a patch that's committed once and then undone by a plain
    `git revert` is never `applied` or `likely` against git's export of those two commits.
11. If the module fails a check, the user is told, and the command doesn't exit with 0.
12. The module can read the one or two folders that the user names, but can't change them or read the
    user's other files.

## Other rules

### Fingerprints
- A fingerprint covers file names, modes, renames, copies and a missing final newline. It ignores the
  mail, times, `index` lines, the function name after `@@` and the order of different files.
- Context lines count. So a patch gets a new fingerprint if a rebase changes them, or if it's exported
  with more or fewer of them.
- A run of spaces and tabs counts as one space, in context lines too, but never as no space.
- A binary file counts by its data, or by its `index` line if the patch leaves the data out.
- Diffs with the same `+++` name count in their order. Under two names, as when one removes a file and
  another adds it, they're taken for different files.

### File names
- A file's two names are given `a/` and `b/` unless they have both, in either order. So `a/f` and `a/f`
  name a file in the folder `a`, and `f.orig` and `f` count as `a/f.orig` and `b/f`. In git's diffs the
  header decides, so a rename from `a/f` to `b/f` isn't taken for an edit of `f`.
- A plain diff from or to `/dev/null` is a creation or removal with mode 100644, whatever date is beside
  it. So against a commit with another mode it's only `partly`. Filling or emptying a file is a
  different edit.
- Another name stands for `/dev/null` if the hunks have no line on its side, and it's marked
  "(nonexistent)" or dated 1970-01-01 or the day before. The date may also be written as
  `Thu Jan 1 00:00:00 1970` or `1 Jan 1970`. The two names still show whether there are prefixes, and if
  both could stand for `/dev/null`, one stays a name.

### Mail
- The first line of a file's first diff, `diff --git` or `---`, decides what its CRs mean. If it ends in
  CR LF, mail did that, and one CR comes off each line that has one. The text around the diffs may still
  have either ending. If it ends in LF alone, every CR in the diffs is part of the edit.
- A mail is flowed if a Content-Type header above the file's first empty line has `format=flowed`, and
  isn't multipart. That header, like Content-Transfer-Encoding, may be folded, be in either case, and have
  quotes and comments.
- In a flowed body, a line that's exactly `-- ` stays, and is joined to nothing. Any other loses one
  leading space. If it then ends in a space, the next line is joined to it, and `delsp=yes` drops that
  space, even if there's no line to join. At the end of the file such a line is taken to be cut short,
  and is refused if it's part of a diff.
- A diff in a part or a forwarded mail, however deeply it's nested, is flowed only if its own header says
  so. So a flowed message beside a plain attachment isn't refused.

### Skipped and refused files
- Every name in a folder is looked at, whatever its suffix. A subfolder, or a file with no unified diff,
  is skipped, which doesn't change the exit code. A cover letter that holds a diff, as one from
  `--interdiff` does, is taken for a patch.
- A file that can't be fingerprinted in full is refused, and the others are still reported. That covers a
  link, a pipe, several patches in one file, a merge's combined diff, a damaged or unfinished hunk,
  malformed binary data, a header that promises changes that don't follow, and half of a rename, a copy
  or a change of mode.
- A line number in a reason is that of the saved file. For a wrapped line, it's where the line begins.
- Below a diff, a line that starts with `+` or `-` gets the file refused, since it may be what's left of a
  hunk. That stops where the mail goes on: at the first ordinary text after a signature's `-- `, or after
  a line of a footer or MIME boundary (an empty line, then two dashes), and at a range-diff or the next
  mail or commit.
- These get a file refused wherever they are outside its diffs, unless they're indented or the table
  says that the message, above its `---`, may quote them:

  | Text | May the message quote it? | Does it count in a file with no diff? |
  |-|-|-|
  | A unified hunk, or a Content-Transfer-Encoding of base64 or quoted-printable | No | Yes |
  | A rename, a copy, a mode, binary data, or a hunk in another format | No | No |
  | Diff's, Subversion's or Mercurial's notice of a binary file, Subversion's "Property changes on", or an `Index:` line and its line of `=` that have no diff | Yes | Yes |
  | Any other mention of a change, such as `git diff --submodule=log` writes for a submodule, and `diff -r` for a link or a file that became a folder | Yes | No |

- An `Index:` line's diff has to come before any other `Index:`, though other text may come between. It
  has to be the next diff and name the same path, though either name may lack the other's top folders.

### Verdicts
- A change ends at a context line or at the end of its hunk. The order of its lines counts, and so does
  a missing final newline on one of them.
- A mode, a rename or the like is the same change whether or not the file's lines change too.
- A line is blank if it has only spaces and tabs, and perhaps a CR at its end. Changes of blank lines
  count in "1 of 3 changes", and for `likely` and `reverted`.
- A commit's message is its subject, without the `[PATCH]`, and its text down to the last `---` above
  its last diff, not counting the lines of hunks. With no `---` it goes down to that diff. In a mail with
  an ID, a diff with no `diff --git` line is taken for a quote.
- A revert counts even if its own file is refused or has no diff, unless it's a cover letter
  (`[PATCH 0/3]`). A mail with no diff has to have a `From ` line with an ID.
- A revert's ID has to be the same hex digits as the `From ` line's, and no more.
- A commit that's undone stays undone if its revert is reverted. A revert in the inbox undoes nothing.

### The checks and the output
- The characters that the checks change are the first, a middle one and the last of the added lines,
  and the same of the removed lines. A rewrite that would change nothing isn't tried or counted.
- The module and the checks each read the files, so one that changes during a run can fail a check.
- After a failed check the groups or verdicts are still printed, with a warning. None are printed if the
  module crashes or gives a malformed answer, or if a folder can't be read.
- A folder whose path has a line break is refused, with exit code 2.
- Shared fingerprints are printed first. Otherwise, groups and their patches are in order of name. The
  inbox's warnings come before the history's.
- In a name, a control character or a byte that isn't UTF-8 is printed as U+FFFD, so two names can
  look the same.
- Of several Subject headers the first is shown, and an empty one is none. A tab that begins a folded
  line is shown as a space. An encoded word that's malformed, or isn't in UTF-8, is left as it is.
