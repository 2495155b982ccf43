"""Fingerprints for exported patches.

A fingerprint stands for the edit that a patch makes. It covers the files' names and modes, and the
lines of each hunk. It leaves out the mail around the diff, line numbers, the order of files and
hunks, and the length of each run of spaces and tabs. Names that are written without git's a/ and b/
count as if they had them.

The module also splits an edit into its changes, which leave out the context too.

This file makes the digests, and patch_parser reads the patch. They need only the standard library,
and work on bytes, since a patch can be in any encoding.
"""
import hashlib
import os
import re

from patch_parser import read_patch
from patch_parser.errors import BadPatch
from patch_parser.names import NO_FILE, git_line_has, prefixed_git_line, without_prefix


def _digest(parts):
    """Hashes a list of byte strings, each with its size, so that none can run into the next."""
    state = hashlib.sha256()
    for part in parts:
        state.update(b"%d:" % len(part))
        state.update(part)
    return state.digest()


def _title(diff):
    """Returns the lines that stand for a diff's file in a digest."""
    if not diff.names:
        return [diff.git_line]
    old, new = diff.names
    return [b"--- " + old, b"+++ " + new]


def _lines_besides_hunks(diff):
    return diff.header + diff.binary_data + ([diff.blob_ids] if diff.blob_ids else [])


def _digest_of_diff(diff, title):
    rest = _lines_besides_hunks(diff)
    if diff.header and diff.names and not git_line_has(diff.git_line, diff.names):
        # Git's header may be all of one file's diff, and these the hunks of another.
        rest.append(diff.git_line)
    return _digest([_digest(title), _digest(rest), _digest(sorted(map(_digest, diff.hunks)))])


def _in_order_of_name(diffs):
    """Returns the diffs' digests. Those that write one file stay in the order that they apply."""
    by_file = {}
    for diff in diffs:
        title = _title(diff)
        is_removal = diff.names and diff.names[1] == NO_FILE
        file = title[0] if is_removal else title[-1]
        by_file.setdefault(file, (title, []))[1].append(_digest_of_diff(diff, title))
    return [digest for _, digests in sorted(by_file.values()) for digest in digests]


def fingerprint(patch):
    """Returns 40 lowercase hex characters, or None if there's no diff. Raises BadPatch."""
    diffs = read_patch(patch)
    return _digest(_in_order_of_name(diffs)).hex()[:40] if diffs else None


def _runs(hunk):
    """Returns each unbroken run of removed and added lines, with any note of a missing newline."""
    runs = [[]]
    for line in hunk:
        if line.startswith(b" "):
            runs.append([])
        elif line != b"\\" or runs[-1]:
            runs[-1].append(line)
    return [run for run in runs if run]


def _rest_of_edit(diff):
    """Returns the lines that say what a diff does besides its hunks, if it does anything."""
    if rest := _lines_besides_hunks(diff):
        # Git's line names the file in the same way whether or not hunks follow.
        return [diff.git_line] + rest

    # A plain diff can create or remove a file too. It's given the header that git would write.
    old, new = diff.names
    if old == NO_FILE and (name := without_prefix(b"b/", new)):
        return [prefixed_git_line((name, name)), b"new file mode 100644"]
    if new == NO_FILE and (name := without_prefix(b"a/", old)):
        return [prefixed_git_line((name, name)), b"deleted file mode 100644"]
    return _title(diff) if NO_FILE in diff.names else []


# In a hunk as it counts in the fingerprint: a blank line, or the note of a missing newline.
BLANK_CHANGE = re.compile(rb"[-+] ?\r?|\\")


def changes(patch):
    """Yields a digest of each change, and whether it's only of blank lines. Raises BadPatch."""
    for diff in read_patch(patch):
        title = _digest(_title(diff))
        for hunk in diff.hunks:
            for run in _runs(hunk):
                yield _digest([b"lines", title, *run]), all(map(BLANK_CHANGE.fullmatch, run))
        if rest := _rest_of_edit(diff):
            yield _digest([b"rest", *rest]), False


def _fingerprint_entry(entry):
    if entry.is_dir(follow_symlinks=False):
        return None
    # A link could lead out of the folder, and reading a pipe could wait forever.
    if not entry.is_file(follow_symlinks=False):
        raise BadPatch("it isn't a regular file")
    try:
        with open(entry.path, "rb") as file:
            return fingerprint(file.read())
    except OSError as error:
        raise BadPatch(error.strerror) from error


def fingerprint_folder(folder):
    """Yields each name in the folder, in order, with its fingerprint, None or a BadPatch."""
    for entry in sorted(os.scandir(folder), key=lambda entry: entry.name):
        try:
            yield entry.name, _fingerprint_entry(entry)
        except BadPatch as error:
            yield entry.name, error
