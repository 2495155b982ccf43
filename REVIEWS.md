# Reviews

## 2027-01-07, of a09bdc0
### What was tried
These showed no bug, panic or failed check:
- 700 random commits of every kind, with awkward names and lines that look like a diff's own. Git
  exported them four ways, each with and without `--no-prefix`. Both exports, a copy in CR LF and the
  module from before the last ticket gave the same fingerprints, and every verdict was `applied`.
- 8,000 damaged, flowed or CR LF copies of those, and one commit under 23 sets of options to
  `git format-patch`.
- One folder given twice, inside the other or through a link. A pipe, a link and a full disk.
- A commit of 77 MB (8 s), and one of 10,001 files and 13 MB (13 s).

Subversion and Mercurial weren't at hand, so their patches were written by hand in their formats.

### Bugs
**1. A Subversion patch is `applied` though its change to a binary file isn't in the history.**
The history's one commit changes `old` to `new` in `f`, and nothing else. The inbox has this, with a
tab before each bracket:

    Index: f
    ===================================================================
    --- f	(revision 1)
    +++ f	(working copy)
    @@ -1 +1 @@
    -old
    +new
    Index: logo.png
    ===================================================================
    Cannot display: file marked as a binary type.
    svn:mime-type = application/octet-stream

- Right answer: it's refused, with exit code 2, as it is with diff's "Binary files … differ" in place of
  the last four lines. NOTES.md refuses a patch that only mentions a change, and says that different
  edits never share a fingerprint. README.md supports Subversion's patches, and excepts only "Only in"
  and notices that aren't in English.
- What it did: `applied`, with no warning, so the mail would be closed and the new logo lost. With no
  history, it's grouped with the patch that only edits `f`.
- It does the same if `logo.png` comes first, and if the last four lines are any of these:
  - `Index: empty` and its line of `=`, which is all that Subversion writes for a new empty file.
  - `Index: gone (deleted)` and its line of `=`, from `svn diff --no-diff-deleted`.
  - Mercurial's `diff -r 111111111111 -r 222222222222 logo.png` and `Binary file logo.png has changed`,
    in a patch of Mercurial's.

**2. A reverted patch is `applied` if the revert's message quotes a diff above "This reverts commit".**
Commit a change, put its export in the inbox, and revert it with this message, which has the whole ID:

    Revert "Raise the limit"

    It breaks a test:

    --- expected
    +++ actual
    @@ -1 +1 @@
    -10
    +20

    This reverts commit ID.

- Right answer: `reverted`, which it is if that line is above the quote. README.md says that a commit is
  undone if a line of a message begins that way. The owner has decided that a revert counts even if
  its own file is refused, and rule 10 allows `applied` only for a standing commit.
- What it did: `applied`. After `git format-patch`, it warns that the revert's file is refused, and
  exits with 2. After `git format-patch -p` there's no warning, and it exits with 0.

**3. A patch that a commit's message only quotes is `likely`, in a history exported with `-p`.**
The inbox has `git diff` of a change to `f`, which was never applied. The history's one commit changes
only `g`. Its message is "Mend g", "We rejected this:", that diff without indentation, and "It was
wrong.", with empty lines between them.

- Right answer: `new`, or `unknown` with the commit refused, as it is without `-p`. The commit makes none
  of the patch's changes, and NOTES.md says that the mail around a diff is ignored.
- What it did: `likely`, naming that commit, with no warning and exit code 0.

### Gaps, for the owner to decide
Each of these was seen, and gives no warning unless that's said. They follow the rules as written.

README.md doesn't give these limits:
- **Reverting a merge doesn't undo its commits.** After `git merge --no-ff` and `git revert -m1`, the
  merged patch is still `applied`, since the message names only the merge.
- **Nor does any revert count in a history from `git show` or `git format-patch --zero-commit`.** The
  reverted patch is `applied`.
- **A patch that only moves lines within a file is `likely` once it's reverted.** The revert has the
  same changes, and is the commit that's named. If both are exported with `-U0`, it's `applied`.
- **A patch that was applied as it came is `new` if git words the diff differently.** Add a commented
  declaration above another: `diff -u` begins the added lines after the shared `/*`, and git begins them
  before it. A rename that's sent with `--no-renames` is `new` too, and so is a patch whose trailing
  space was dropped by `git am --whitespace=fix`.
- **A mail with the same diff both inline and attached is `partly`,** with "1 of 2 changes".
- **A cover letter in the history can undo a commit if it has an `--interdiff`.** One that quotes "This
  reverts commit ID" made a standing patch `reverted`. NOTES.md says that a cover letter's revert doesn't
  count, but also that one with a diff is grouped as a patch.
- **A patch is `new`, with exit code 0, if its commit is in a subfolder of the history.** There's a
  warning that the subfolder was "skipped, since it has no diff". Should that be `unknown`?
- **Subversion's creation of a file shares a fingerprint with adding the same lines to an empty one.**

README.md or NOTES.md gives these, and they could get a mail closed by mistake:
- A Python line at another depth of indentation is `applied`.
- So is a patch that's cut off between hunks, if the hunks that are left were committed.
- So is one whose new file is only listed as "Only in", or whose binary file has a notice in German.
- So is one that was reverted by `git revert --reference`, which writes a short ID.
- A plain diff that creates `b/n`, with no prefixes, is `likely` against a commit that creates `n`.

And these could get a patch applied twice, since each is `new` though it's in the history:
- Subversion's creation of a file, and its edit of `café`.
- `f.orig` against `f`, and the `i/` and `w/` of git's `diff.mnemonicPrefix`.
- A patch to a file in CR LF, if the mailer put its own line endings in place of the file's.

### What's called proved
Three slips were made together in a scratch copy, and all 131 claims were still proved: the check of a
changed character was given an empty patch, each right answer was also recorded as a failure, and a
verdict's line gave the fingerprint in place of the file's name. README.md no longer calls those proved.

## 2027-01-07, of c24d7dc
This looked where the review above didn't. The code hasn't changed since, so its bugs are still open.

### What was tried
Mail headers in their rarer forms, git's settings, histories with rebases and repeated reverts, and files
that change during a run. Besides what's listed below, these showed no bug, panic or failed check:
- 22 awkward names for a file and about as many for a folder. An inbox that holds `re.py` and `stet.py`
  as the working folder, a hostile `PYTHONPATH`, an empty environment, and output sent into the folder.
- Patches in UTF-16, in color, in gzip, with a byte order mark, quoted with `>` or from `--word-diff`.
  Each is read rightly, or is named as skipped or refused.
- This project's 118 commits against their own `git show -U1 --no-prefix`. All are `applied` or `likely`.
- 120,000 files (5 s), a stray file of 1.2 GB (26 s), and a line of 33 MB in both folders (56 s).

No mailer, quilt or Mercurial was at hand, so those mails and patches were written by hand.

### Bugs
**1. An encoded mail isn't refused if its Content-Transfer-Encoding header is folded.**
The history's one commit changes `x = 1` to `x = 2` in `f`. The inbox has:

    Subject: Two
    MIME-Version: 1.0
    Content-Transfer-Encoding:
     quoted-printable

    --- a/f
    +++ b/f
    @@ -1 +1 @@
    -x =3D 1
    +x =3D 2

- Right answer: it's refused, with exit code 2, as it is with the header on one line. README.md and
  NOTES.md both refuse such mail, and any header may be folded. `git mailinfo` decodes such a mail.
- What it did: `new`, with no warning and exit code 0. It's `new` too if a comment comes before the value.
- Worse, take a multipart mail with the committed diff as plain text, and a diff of `g` that was never
  applied in a base64 part whose header is folded that way. It's `applied`, with no warning, so the mail
  would be closed and the edit of `g` lost. `git mailinfo` finds both diffs.

**2. A mail that's replaced during a run is `applied` under the new mail's subject.**
The inbox has `a.eml`, which is the history's one commit, "Five", and 10,000 small patches with later
names, so that the run takes 4.5 s. After 1.5 s, `mv` puts a mail that was never applied in its place.

- Right answer: the old mail's subject and verdict, or the new one's, or a warning. Rule 10 allows
  `applied` only for a patch that a commit has. NOTES.md says only that such a file can fail a check.
- What it did: this, with no warning and exit code 0. A second run says `new`.

      applied: a.eml: [PATCH] Something else
        0001-Five.patch: [PATCH] Five

- If `a.eml` is cut short at that moment, the run says "the module failed: BadPatch", names no file,
  prints no verdicts and exits with 1. The fault is the file's, for which README.md gives 2.

**3. A binary patch that was applied as it came is `new` if the sender's git compresses differently.**

    printf '\0logo' > logo.bin; git add logo.bin; git commit -m "Add the logo"
    git -c core.compression=9 format-patch -1 -o inbox

Apply that to another branch with `git am`, and export that branch as the history.

- Right answer: `applied`. NOTES.md says that a binary file counts by its data, and rule 11 rules out
  `new`. The files are the same byte for byte, and the two exports have the same whole IDs after `index`.
- What it did: `new`, with no warning and exit code 0. With no history, exports of one commit at levels
  0, 1, 6 and 9 got four fingerprints.

**4. A plain removal doesn't match git's if its `/dev/null` is dated 1970.**
The history's one commit removes `f`, which held `old`. The inbox has this, with a tab before the date:

    --- a/f
    +++ /dev/null	1970-01-01 00:00:00.000000000 +0000
    @@ -1 +0,0 @@
    -old

- Right answer: `likely`, as it is with no date or with today's, and one group with those two. The owner
  has decided that a plain diff to `/dev/null` is a removal with mode 100644. The open question about
  1970 is about that date in place of `/dev/null`, and not beside it.
- What it did: `partly`, with "1 of 2 changes", and a fingerprint apart from those two. If the commit
  was reverted, it's `new` where the undated one is `reverted`.
- It's `partly` too without the `a/`, with Mercurial's `Thu Jan 01 00:00:00 1970 +0000` and with
  "(nonexistent)". Quilt and Mercurial are known to date a removal this way, so it may well be the
  commonest of these bugs.

**5. A commit is refused if its message quotes diff's notice about binary files.**
Export an ordinary edit whose message has the line `Binary files one/app and two/app differ`.

- Right answer: it's fingerprinted, as it is with `Files one/app and two/app differ`. NOTES.md lets the
  message quote a line that only mentions a change. The test that "people paste these into their
  messages" has this very notice, but only with a CR at its end.
- What it did: "the patch doesn't say how this binary file changes", and exit code 2. A diff of the
  same edit in the inbox is `unknown`, and not `applied`.

**6. A cover letter undoes a commit if its subject has two tags.**
Export a history with `--cover-letter --subject-prefix='meta][PATCH'`, which gives `[meta][PATCH 0/1]`.
Put `This reverts commit ID.` in the letter, with the ID of a standing commit.

- Right answer: `applied`, as it is with `[PATCH 0/1]`. The owner has decided that a cover letter's
  revert doesn't count.
- What it did: `reverted`, with exit code 0.

### Gaps, for the owner to decide
Each was seen, and follows the rules as written. README.md doesn't spell them out.

These are `applied` with no warning, though the change isn't in the tree:
- **A reverted patch that only changes indentation,** such as spaces to a tab in a Makefile. Its revert
  has the same fingerprint, stands, and is the commit that's named. The two are also grouped as one edit.
- **A patch and its revert, after their branch is rebased.** The message still gives the old ID.
- **A patch that's reverted, picked again, and reverted again by its first ID.**
- **A patch on a branch that was merged with `-s ours`.**
- **A reverted patch in a history exported with `-p`,** if the revert's message has a `---` line of its own
  above "This reverts commit". Without `-p` it's `reverted`.

These are `new` though they're in the history:
- **A binary change from plain `git diff`,** which leaves the data out. Two such diffs of one change
  aren't grouped either, if their `core.abbrev` differs.
- **Git's own edit of `café`, from a sender who set `core.quotePath=false`.** README.md gives that limit
  only for Subversion and diff.
- **A patch whose commit was saved in UTF-16 or in color.** That file is named as skipped, but the exit
  code is 0 and the verdict isn't `unknown`.

And one is slow. A diff of a whole release (4 MB, 120,000 changes) that's `partly` in each of 20,000
commits takes 115 s, against 40 s when it's in none. At half that size it takes 41 s.
