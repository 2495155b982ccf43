# Reviews

## 2027-01-07, of a09bdc0
### What was tried
These showed no bug, panic or failed check:
- 700 random commits of every kind, with awkward names and lines that look like a diff's own. Git
  exported them four ways, each with and without `--no-prefix`. Both exports, a copy in CR LF and the
  module from before the last ticket gave the same fingerprints, and every verdict was `applied`.
- 8,000 damaged, flowed or CR LF copies of those, and one commit under 23 sets of options to
  `git format-patch`.
- One folder given twice, inside the other or through a link. A pipe, a link and a full disk.
- A commit of 77 MB (8 s), and one of 10,001 files and 13 MB (13 s).

Subversion and Mercurial weren't at hand, so their patches were written by hand in their formats.

### Bugs
**1. A Subversion patch is `applied` though its change to a binary file isn't in the history.**
The history's one commit changes `old` to `new` in `f`, and nothing else. The inbox has this, with a
tab before each bracket:

    Index: f
    ===================================================================
    --- f	(revision 1)
    +++ f	(working copy)
    @@ -1 +1 @@
    -old
    +new
    Index: logo.png
    ===================================================================
    Cannot display: file marked as a binary type.
    svn:mime-type = application/octet-stream

- Right answer: it's refused, with exit code 2, as it is with diff's "Binary files … differ" in place of
  the last four lines. NOTES.md refuses a patch that only mentions a change, and says that different
  edits never share a fingerprint. README.md supports Subversion's patches, and excepts only "Only in"
  and notices that aren't in English.
- What it did: `applied`, with no warning, so the mail would be closed and the new logo lost. With no
  history, it's grouped with the patch that only edits `f`.
- It does the same if `logo.png` comes first, and if the last four lines are any of these:
  - `Index: empty` and its line of `=`, which is all that Subversion writes for a new empty file.
  - `Index: gone (deleted)` and its line of `=`, from `svn diff --no-diff-deleted`.
  - Mercurial's `diff -r 111111111111 -r 222222222222 logo.png` and `Binary file logo.png has changed`,
    in a patch of Mercurial's.

**2. A reverted patch is `applied` if the revert's message quotes a diff above "This reverts commit".**
Commit a change, put its export in the inbox, and revert it with this message, which has the whole ID:

    Revert "Raise the limit"

    It breaks a test:

    --- expected
    +++ actual
    @@ -1 +1 @@
    -10
    +20

    This reverts commit ID.

- Right answer: `reverted`, which it is if that line is above the quote. README.md says that a commit is
  undone if a line of a message begins that way. The owner has decided that a revert counts even if
  its own file is refused, and rule 10 allows `applied` only for a standing commit.
- What it did: `applied`. After `git format-patch`, it warns that the revert's file is refused, and
  exits with 2. After `git format-patch -p` there's no warning, and it exits with 0.

**3. A patch that a commit's message only quotes is `likely`, in a history exported with `-p`.**
The inbox has `git diff` of a change to `f`, which was never applied. The history's one commit changes
only `g`. Its message is "Mend g", "We rejected this:", that diff without indentation, and "It was
wrong.", with empty lines between them.

- Right answer: `new`, or `unknown` with the commit refused, as it is without `-p`. The commit makes none
  of the patch's changes, and NOTES.md says that the mail around a diff is ignored.
- What it did: `likely`, naming that commit, with no warning and exit code 0.

### Gaps, for the owner to decide
Each of these was seen, and gives no warning unless that's said. They follow the rules as written.

README.md doesn't give these limits:
- **Reverting a merge doesn't undo its commits.** After `git merge --no-ff` and `git revert -m1`, the
  merged patch is still `applied`, since the message names only the merge.
- **Nor does any revert count in a history from `git show` or `git format-patch --zero-commit`.** The
  reverted patch is `applied`.
- **A patch that only moves lines within a file is `likely` once it's reverted.** The revert has the
  same changes, and is the commit that's named. If both are exported with `-U0`, it's `applied`.
- **A patch that was applied as it came is `new` if git words the diff differently.** Add a commented
  declaration above another: `diff -u` begins the added lines after the shared `/*`, and git begins them
  before it. A rename that's sent with `--no-renames` is `new` too, and so is a patch whose trailing
  space was dropped by `git am --whitespace=fix`.
- **A mail with the same diff both inline and attached is `partly`,** with "1 of 2 changes".
- **A cover letter in the history can undo a commit if it has an `--interdiff`.** One that quotes "This
  reverts commit ID" made a standing patch `reverted`. NOTES.md says that a cover letter's revert doesn't
  count, but also that one with a diff is grouped as a patch.
- **A patch is `new`, with exit code 0, if its commit is in a subfolder of the history.** There's a
  warning that the subfolder was "skipped, since it has no diff". Should that be `unknown`?
- **Subversion's creation of a file shares a fingerprint with adding the same lines to an empty one.**

README.md or NOTES.md gives these, and they could get a mail closed by mistake:
- A Python line at another depth of indentation is `applied`.
- So is a patch that's cut off between hunks, if the hunks that are left were committed.
- So is one whose new file is only listed as "Only in", or whose binary file has a notice in German.
- So is one that was reverted by `git revert --reference`, which writes a short ID.
- A plain diff that creates `b/n`, with no prefixes, is `likely` against a commit that creates `n`.

And these could get a patch applied twice, since each is `new` though it's in the history:
- Subversion's creation of a file, and its edit of `café`.
- `f.orig` against `f`, and the `i/` and `w/` of git's `diff.mnemonicPrefix`.
- A patch to a file in CR LF, if the mailer put its own line endings in place of the file's.

### What's called proved
Three slips were made together in a scratch copy, and all 131 claims were still proved: the check of a
changed character was given an empty patch, each right answer was also recorded as a failure, and a
verdict's line gave the fingerprint in place of the file's name. README.md no longer calls those proved.
