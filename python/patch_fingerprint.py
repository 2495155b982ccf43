"""Fingerprints for exported patches.

A fingerprint stands for the edit that a patch makes. It covers the files' names and modes, and the
lines of each hunk. It leaves out the mail around the diff, line numbers, the order of files and
hunks, and the length of each run of spaces and tabs. Names that are written without git's a/ and b/
count as if they had them.

The module also splits an edit into its changes, which leave out the context too.

This module needs only the standard library. It works on bytes, since a patch can be in any encoding.
"""
import collections
import hashlib
import os
import re

from patch_parser.errors import BadPatch
from patch_parser.lines import Lines
from patch_parser.mail import UNDECODED
from patch_parser.names import GIT_HEADER, are_name_lines

NO_FILE = b"/dev/null"
# git and diff put a name in quotes only if it has an escape or a space.
QUOTED_NAME = re.compile(rb'"(?=.*[\\ ]).*"')
# Two names on one line, wherever the first ends.
PREFIXED_NAMES = re.compile(rb'"?a/.* "?b/|"?b/.* "?a/')
HUNK_HEADER = re.compile(rb"@@ -\d{1,18}(?:,(\d{1,18}))? \+\d{1,18}(?:,(\d{1,18}))? @@")
ANY_HUNK_HEADER = re.compile(rb"@@+ -")
NEXT_PATCH = re.compile(rb"From |commit [0-9a-f]{7}")
SIGNATURE = re.compile(rb"-- ?$")
# After an empty line, two dashes begin a footer or a MIME boundary, unless they begin a file's name.
FOOTER = re.compile(rb"--(?!- \S)")
# Newer versions of git put this after the diffs, and some of its lines begin with a dash.
RANGE_DIFF = re.compile(rb"Range-diff( against v\d+)?:$")
BINARY_NOTICE = re.compile(rb"Binary files .* differ$")
# diff and git put one of these in place of a change that they don't write out.
CHANGE_NOTICE = re.compile(
    rb"(Files|Binary files|Symbolic links) (?=.* and ).* differ\r?$"
    rb"|File .* is a [a-z ]{1,30} while file "
    rb"|Submodule .* ([0-9a-f]{4,64}\.\.|contains \w+ content)"
)
# So do Subversion and Mercurial. This matches a line joined to the next one.
TOOL_NOTICE = re.compile(
    rb"Cannot display: file marked as a binary type"
    rb"|Property changes on: .*\n___"
    rb"|Binary file .* has changed\r?\n"
)
# Subversion, CVS and quilt put these two lines above each file's diff.
INDEX_LINES = re.compile(rb"Index: (.*?)\r?\n=+\r?$")
BINARY_BLOCK = re.compile(rb"(literal|delta) \d+$")
# A letter gives the number of bytes, and then there are five characters for each four of them.
BINARY_DATA = re.compile(rb"[A-Za-z](?:[!-~]{5})+$")
# diff -N dates a missing file at the start of 1970, in local time. Subversion uses a word.
MISSING_FILE_TIME = re.compile(
    rb"[^\t]*\t(1970-01-01|1969-12-31"
    rb"|Thu Jan [ 0]?1 \S+ 1970|Wed Dec 31 \S+ 1969"
    rb"|0?1 Jan 1970|31 Dec 1969"
    rb"|(.*\t)?\(nonexistent\))"
)
# An empty file is added or removed with no hunks. These begin its ids, in SHA-1 and in SHA-256.
EMPTY_FILE_IDS = re.compile(rb"index (0+\.\.(e69de29|473a0f4)|(e69de29|473a0f4)\w*\.\.0+$)")
BLANKS = re.compile(rb"[ \t]+")
# In a hunk as it counts in the fingerprint: a blank line, or the note of a missing newline.
BLANK_CHANGE = re.compile(rb"[-+] ?\r?|\\")

# The lines of git's header that are part of the edit, and those that depend on the rest of the file.
EDIT_HEADERS = (
    b"old mode ", b"new mode ", b"new file mode ", b"deleted file mode ",
    b"rename from ", b"rename to ", b"copy from ", b"copy to ",
)
BASE_HEADERS = (b"index ", b"similarity index ", b"dissimilarity index ")
HEADER_PAIRS = (
    (b"old mode ", b"new mode "), (b"rename from ", b"rename to "), (b"copy from ", b"copy to "),
)

# Parts of a diff that nobody would write as prose. This matches a line joined to the next one.
DIFF_FRAGMENT = re.compile(
    rb"(old|new|new file|deleted file) mode \d{6}\n"
    rb"|(rename|copy) from .*\n(rename|copy) to "
    rb"|\*{15}.*\n\*\*\* \d"  # A hunk of a context diff.
    rb"|\d+(,\d+)?[acd]\d+(,\d+)?\n[<>]"  # A hunk of a plain diff.
    rb"|GIT binary patch\n"
    rb"|(literal|delta) \d+\n" + BINARY_DATA.pattern
)
OUTSIDE_DIFF = "this line looks like part of an edit, but belongs to no diff"
ONLY_MENTIONED = "the patch doesn't say how this file changes"

# How many of the old and of the new file's lines each kind of line stands for. Some mailers strip
# the space from an empty context line.
LINE_COUNTS = {b" ": (1, 1), b"": (1, 1), b"-": (1, 0), b"+": (0, 1)}

# One file's diff. `git_line` may be None, and `headers` is what counts besides the names and hunks.
# `was_bare` says whether its names had to be given a/ and b/, and is None if it alone can't tell.
_File = collections.namedtuple("_File", "git_line names headers hunks was_bare")


def _digest(parts):
    """Hashes a list of byte strings, each with its size, so that none can run into the next."""
    state = hashlib.sha256()
    for part in parts:
        state.update(b"%d:" % len(part))
        state.update(part)
    return state.digest()


def _read_hunk(lines):
    """Returns the lines of the next hunk, as they count in the fingerprint."""
    header = HUNK_HEADER.match(lines.peek())
    if not header:
        raise lines.error("expected a hunk's header")
    lines.take()

    # Only the counts say where a hunk ends: "--- x" inside one is a removed line.
    old_left, new_left = (int(count) for count in header.groups(b"1"))
    body = []
    while old_left or new_left:
        if lines.at_end():
            raise lines.error("the patch is cut short")
        counts = LINE_COUNTS.get(lines.peek()[:1])
        if counts is None or counts[0] > old_left or counts[1] > new_left:
            raise lines.error("the hunk doesn't match the counts in its header")
        old_left -= counts[0]
        new_left -= counts[1]

        line = lines.take() or b" "
        body.append(line[:1] + BLANKS.sub(b" ", line[1:]))

        # The words of "\ No newline at end of file" depend on the sender's language.
        if lines.peek().startswith(b"\\"):
            lines.take()
            body.append(b"\\")
    return body


def _is_missing(name_line, hunks):
    """Says whether a `---` or `+++` line marks its file as missing, and that side has no line."""
    return MISSING_FILE_TIME.match(name_line) and not any(
        line.startswith((b" ", name_line[:1])) for hunk in hunks for line in hunk
    )


def _with_no_file(names, name_lines, hunks):
    """Puts /dev/null in place of a missing file's name, unless that would leave no name."""
    old, new = names
    if _is_missing(name_lines[1], hunks) and old != b"--- " + NO_FILE:
        return [old, b"+++ " + NO_FILE]
    if _is_missing(name_lines[0], hunks) and new != b"+++ " + NO_FILE:
        return [b"--- " + NO_FILE, new]
    return names


def _read_binary_blocks(lines):
    """Returns the lines of a "GIT binary patch". Each of its blocks ends with an empty line."""
    body = [lines.take()]
    if not BINARY_BLOCK.match(lines.peek()):
        raise lines.error("expected a binary file's data")
    while BINARY_BLOCK.match(lines.peek()):
        body.append(lines.take())
        while BINARY_DATA.match(lines.peek()):
            body.append(lines.take())
        if lines.take():
            raise lines.error("expected a binary file's data", ahead=-1)
    return body


def _at_file_names(lines):
    return are_name_lines(lines.peek(), lines.peek(1))


def _at_file(lines):
    return lines.peek().startswith(GIT_HEADER) or _at_file_names(lines)


def _check_end_of_hunks(lines):
    """Refuses lines that look like more of the last hunk. A signature begins with two dashes."""
    ahead = 0
    while lines.has(ahead) and not lines.peek(ahead):
        ahead += 1
    line = lines.peek(ahead)
    if line.startswith((b" ", b"+", b"-", b"\\")) and not line.startswith(b"--"):
        raise lines.error("the hunk doesn't match the counts in its header", ahead)


def _check_text(lines):
    """Refuses a line outside the files' diffs if skipping it could hide part of the edit."""
    if ANY_HUNK_HEADER.match(lines.peek()):
        raise lines.error("this hunk belongs to no file")
    if lines.says_encoded():
        raise lines.error(UNDECODED)


def _at_fragment(lines):
    return DIFF_FRAGMENT.match(lines.peek() + b"\n" + lines.peek(1))


def _may_name(names, path):
    """Says whether a diff's line has this path, though either may lack the other's top folders."""
    names, path = (text.partition(b"\t")[0].strip(b'"\r') for text in (names, path))
    unprefixed = names[2:] if names.startswith((b"a/", b"b/")) else names
    return names != NO_FILE and (
        b"/" + path + b" " in b"/" + names + b" " or path.endswith(b"/" + unprefixed)
    )


def _has_diff_below(lines, path):
    """Says whether the next line, which is this path's Index line, is followed by its diff."""
    ahead = 2
    while lines.has(ahead):
        line, next_line = lines.peek(ahead), lines.peek(ahead + 1)
        if INDEX_LINES.match(line + b"\n" + next_line):
            return False
        if are_name_lines(line, next_line):
            return any(_may_name(name, path) for name in _unmarked([line, next_line]))
        if line.startswith(GIT_HEADER) and _may_name(line[len(GIT_HEADER):], path):
            return True
        ahead += 1
    return False


def _missing_diff(lines):
    """Returns an error if the next line stands for a diff that the patch leaves out, or else None."""
    line = lines.peek()
    if not line.startswith((b"Binary ", b"Cannot ", b"Property ", b"Index: ")):
        return None  # Most lines end here, and the checks read each often.
    if BINARY_NOTICE.match(line):
        return lines.error("the patch doesn't say how this binary file changes")
    two_lines = line + b"\n" + lines.peek(1)
    index = INDEX_LINES.match(two_lines)
    if TOOL_NOTICE.match(two_lines) or (index and not _has_diff_below(lines, index[1])):
        return lines.error(ONLY_MENTIONED)
    return None


def _notice(lines):
    """Returns an error if the next line mentions a change, or else None."""
    return lines.error(ONLY_MENTIONED) if CHANGE_NOTICE.match(lines.peek()) else None


def _skip_text_after_diff(lines, is_binary):
    """Skips to the next diff, or to where the mail goes on, and refuses what's left of an edit."""
    if lines.at_end() and not lines.unfinished:
        return
    # Binary data ends with an empty line. One that ends a hunk is context, and sets nothing off.
    has_separator, follows_empty_line = False, is_binary
    while not (_at_file(lines) or NEXT_PATCH.match(lines.peek()) or RANGE_DIFF.match(lines.peek())):
        line = lines.peek()
        if SIGNATURE.match(line) or (follows_empty_line and FOOTER.match(line)):
            # It could also be a removed line, so only the text that follows it ends the diff.
            has_separator = True
        elif line.startswith((b"+", b"-") + EDIT_HEADERS) or _at_fragment(lines):
            raise lines.error(OUTSIDE_DIFF)
        elif has_separator and line[:1] not in (b"", b" ", b"\\"):
            return
        elif is_binary and BINARY_DATA.match(line):
            raise lines.error(OUTSIDE_DIFF)
        if lines.at_end():
            return
        _check_text(lines)
        if error := _missing_diff(lines) or _notice(lines):
            raise error
        follows_empty_line = not lines.take_text()


def _check_pairs(lines, headers):
    for pair in HEADER_PAIRS:
        has_first, has_second = (any(line.startswith(half) for line in headers) for half in pair)
        if has_first != has_second:
            raise lines.error("the file's header is incomplete")


def _unmarked(names):
    return [name[len(b"--- "):] for name in names]


def _has_same_names(git_line, names):
    old, new = _unmarked(names)
    return (
        (old == NO_FILE or git_line.startswith(GIT_HEADER + old + b" "))
        and (new == NO_FILE or git_line.endswith(b" " + new))
    )


def _prefixed(prefix, name):
    if name == NO_FILE:
        return name
    return b'"' + prefix + name[1:] if QUOTED_NAME.fullmatch(name) else prefix + name


def _without_prefix(prefix, name):
    """Returns None if the name doesn't have that prefix."""
    quote = b'"' if QUOTED_NAME.fullmatch(name) else b""
    return quote + name[len(quote + prefix):] if name.startswith(quote + prefix) else None


def _prefixed_git_line(old, new):
    return GIT_HEADER + _prefixed(b"a/", old) + b" " + _prefixed(b"b/", new)


def _prefixed_names(names):
    old, new = _unmarked(names)
    return [b"--- " + _prefixed(b"a/", old), b"+++ " + _prefixed(b"b/", new)]


def _are_bare(names):
    """Says whether the `---` and `+++` lines lack a/ and b/, or returns None if they can't tell."""
    old, new = _unmarked(names)
    old_start, new_start = (name.removeprefix(b'"')[:2] for name in (old, new))
    if NO_FILE in (old, new):
        return None if old_start == b"a/" or new_start == b"b/" else True
    return {old_start, new_start} != {b"a/", b"b/"}  # git diff -R swaps them.


def _bare_git_names(git_line, headers, names):
    """Returns the two names in git's line if they lack a/ and b/, or else None."""
    both = git_line[len(GIT_HEADER):]
    # A rename or a copy repeats its names, and never with the prefixes.
    moved = [line.split(b" ", 2)[2] for line in headers if line.startswith((b"rename ", b"copy "))]
    if len(moved) == 2 and b" ".join(moved) == both:
        return moved
    if names and b" ".join(_unmarked(names)) == both:
        return _unmarked(names) if _are_bare(names) else None

    # Any other commit has one name twice, so the middle space parts them, and prefixes would make
    # them differ. For two paths that git compared outside a repository, that space is a guess.
    words = both.split(b" ")
    old, new = b" ".join(words[:len(words) // 2]), b" ".join(words[len(words) // 2:])
    if len(words) % 2 or (PREFIXED_NAMES.match(both) and (moved or old != new)):
        return None
    return old, new


def _add_prefixes(git_line, headers, names):
    """Returns git's line and the names as they'd be with a/ and b/, and whether they were bare."""
    if not headers and names and names[0].startswith(b"--- a/") and names[1].startswith(b"+++ b/"):
        return git_line, names, False  # Most diffs are like this, and the checks read each often.

    is_bare = _are_bare(names) if names else None
    if git_line:
        # Git's line decides for its own names, but these may be those of another file's plain diff.
        git_names = _bare_git_names(git_line, headers, names)
        if git_names:
            git_line = _prefixed_git_line(*git_names)
            if all(name in (own, NO_FILE) for name, own in zip(_unmarked(names), git_names)):
                is_bare = True
        elif is_bare and _has_same_names(git_line, names):
            is_bare = False
        if is_bare is None:
            is_bare = git_names is not None
    return git_line, _prefixed_names(names) if is_bare and names else names, is_bare


def _settle_prefixes(files):
    """Takes a created b/f or a removed a/f for a whole path, if the other plain diffs are bare."""
    # Git's diffs have no say, or --no-prefix would change a diff that a commit's message quotes.
    if {file.was_bare for file in files if not file.git_line} != {True, None}:
        return files
    return [
        file._replace(names=_prefixed_names(file.names)) if file.was_bare is None else file
        for file in files
    ]


def _read_git_header(lines):
    """Returns the header's lines that count, its index line, and whether the contents change."""
    headers, blob_ids, promises_changes = [], None, False
    while lines.peek().startswith(EDIT_HEADERS + BASE_HEADERS):
        line = lines.take()
        if line.startswith(EDIT_HEADERS):
            headers.append(line)
        elif line.startswith(b"index "):
            blob_ids = line
            promises_changes |= not EMPTY_FILE_IDS.match(line)
        else:
            promises_changes |= not line.startswith(b"similarity index 100%")
    if headers:
        _check_pairs(lines, headers)
    return headers, blob_ids, promises_changes


def _read_unified_diff(lines):
    """Returns the file's `---` and `+++` lines, and its hunks."""
    name_lines = [lines.take(), lines.take()]
    hunks = [_read_hunk(lines)]
    while lines.peek().startswith(b"@@ -"):
        hunks.append(_read_hunk(lines))
    _check_end_of_hunks(lines)
    return name_lines, hunks


def _read_file(lines):
    """Returns the next file's diff."""
    git_line, headers, blob_ids, promises_changes = None, [], None, False
    if lines.peek().startswith(GIT_HEADER):
        git_line = lines.take()
        headers, blob_ids, promises_changes = _read_git_header(lines)

    name_lines, hunks, is_binary = [], [], False
    if _at_file_names(lines):
        name_lines, hunks = _read_unified_diff(lines)
    names = [line.partition(b"\t")[0] for line in name_lines]  # A tab sets off the file's time.
    git_line, names, was_bare = _add_prefixes(git_line, headers, names)

    if hunks:
        # This comes second, since it takes both names to show whether they have prefixes.
        names = _with_no_file(names, name_lines, hunks)
        if headers and not _has_same_names(git_line, names):
            # Git's header may be all of one file's diff, and these the hunks of another.
            headers.append(git_line)
    elif lines.peek() == b"GIT binary patch":
        headers.extend(_read_binary_blocks(lines))
        is_binary = True
    elif blob_ids and BINARY_NOTICE.match(lines.peek()):
        # The patch leaves out the contents, so only their ids tell one edit from another.
        lines.take()
        headers.append(blob_ids)
    elif promises_changes or not headers:
        raise lines.error("expected the changes to a file")
    elif lines.at_end() and lines.unfinished:
        raise lines.error("the patch is cut short")

    _skip_text_after_diff(lines, is_binary)
    return _File(git_line, names or [git_line], headers, hunks, was_bare)


def _in_order_of_name(files):
    """Returns the diffs' digests. Those that write one file stay in the order that they apply."""
    by_file = {}
    for _, names, headers, hunks, _ in files:
        digest = _digest([_digest(names), _digest(headers), _digest(sorted(map(_digest, hunks)))])
        name = names[0] if names[-1] == b"+++ " + NO_FILE else names[-1]
        by_file.setdefault(name, (names, []))[1].append(digest)
    return [digest for _, digests in sorted(by_file.values()) for digest in digests]


def _read_files(patch):
    """Returns each file's diff. Raises BadPatch."""
    lines = Lines(patch)
    files, has_ended, fragment, notice, missing = [], False, None, None, None
    while not lines.at_end():
        if _at_file(lines):
            if has_ended:
                raise lines.error("the file holds more than one patch")
            files.append(_read_file(lines))
        else:
            _check_text(lines)
            if not fragment and _at_fragment(lines):
                fragment = lines.error(OUTSIDE_DIFF)
            missing, notice = missing or _missing_diff(lines), notice or _notice(lines)
            line = lines.take_text()
            if files:
                has_ended = has_ended or NEXT_PATCH.match(line)
            elif line in (b"---", b"---\r"):
                missing = notice = None  # The message ends here, so they were only quoted.
    if lines.unfinished.startswith((GIT_HEADER, b"@@")):
        raise lines.error("the patch is cut short")
    if lines.unfinished:
        missing, notice = missing or _missing_diff(lines), notice or _notice(lines)

    # A missing diff counts even if the file has no other.
    if missing or (files and (fragment or notice)):
        raise missing or fragment or notice
    return _settle_prefixes(files)


def fingerprint(patch):
    """Returns 40 lowercase hex characters, or None if there's no diff. Raises BadPatch."""
    files = _read_files(patch)
    return _digest(_in_order_of_name(files)).hex()[:40] if files else None


def _runs(hunk):
    """Returns each unbroken run of removed and added lines, with any note of a missing newline."""
    runs = [[]]
    for line in hunk:
        if line.startswith(b" "):
            runs.append([])
        elif line != b"\\" or runs[-1]:
            runs[-1].append(line)
    return [run for run in runs if run]


def _rest_of_edit(file):
    """Returns the lines that say what a diff does besides its hunks, if it does anything."""
    if file.headers:
        # Git's line names the file in the same way whether or not hunks follow.
        names = [file.git_line] if file.git_line else file.names
        return names + [line for line in file.headers if line != file.git_line]

    # A plain diff can create or remove a file too. It's given the header that git would write.
    old, new = _unmarked(file.names)
    if old == NO_FILE and (name := _without_prefix(b"b/", new)):
        return [_prefixed_git_line(name, name), b"new file mode 100644"]
    if new == NO_FILE and (name := _without_prefix(b"a/", old)):
        return [_prefixed_git_line(name, name), b"deleted file mode 100644"]
    return file.names if NO_FILE in (old, new) else []


def changes(patch):
    """Yields a digest of each change, and whether it's only of blank lines. Raises BadPatch."""
    for file in _read_files(patch):
        names = _digest(file.names)
        for hunk in file.hunks:
            for run in _runs(hunk):
                yield _digest([b"lines", names, *run]), all(map(BLANK_CHANGE.fullmatch, run))
        rest = _rest_of_edit(file)
        if rest:
            yield _digest([b"rest", *rest]), False


def _fingerprint_entry(entry):
    if entry.is_dir(follow_symlinks=False):
        return None
    # A link could lead out of the folder, and reading a pipe could wait forever.
    if not entry.is_file(follow_symlinks=False):
        raise BadPatch("it isn't a regular file")
    try:
        with open(entry.path, "rb") as file:
            return fingerprint(file.read())
    except OSError as error:
        raise BadPatch(error.strerror) from error


def fingerprint_folder(folder):
    """Yields each name in the folder, in order, with its fingerprint, None or a BadPatch."""
    for entry in sorted(os.scandir(folder), key=lambda entry: entry.name):
        try:
            yield entry.name, _fingerprint_entry(entry)
        except BadPatch as error:
            yield entry.name, error
