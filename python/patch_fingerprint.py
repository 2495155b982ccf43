"""Fingerprints for exported patches.

A fingerprint stands for the edit that a patch makes. It covers the files' names and modes, and the
lines of each hunk. It leaves out the mail around the diff, line numbers, the order of files and
hunks, and the length of each run of spaces and tabs. Names that are written without git's a/ and b/
count as if they had them.

The module also splits an edit into its changes, which leave out the context too.

This module needs only the standard library. It works on bytes, since a patch can be in any encoding.
"""
import hashlib
import os
import re

from patch_parser.diffs import BINARY_DATA, BINARY_NOTICE, EDIT_HEADERS, at_file, read_file
from patch_parser.errors import BadPatch
from patch_parser.lines import Lines
from patch_parser.mail import UNDECODED
from patch_parser.names import (
    GIT_HEADER, NO_FILE, are_name_lines, may_name, prefixed_git_line, settle_prefixes, unmarked,
    without_prefix,
)

ANY_HUNK_HEADER = re.compile(rb"@@+ -")
NEXT_PATCH = re.compile(rb"From |commit [0-9a-f]{7}")
SIGNATURE = re.compile(rb"-- ?$")
# After an empty line, two dashes begin a footer or a MIME boundary, unless they begin a file's name.
FOOTER = re.compile(rb"--(?!- \S)")
# Newer versions of git put this after the diffs, and some of its lines begin with a dash.
RANGE_DIFF = re.compile(rb"Range-diff( against v\d+)?:$")
# diff and git put one of these in place of a change that they don't write out.
CHANGE_NOTICE = re.compile(
    rb"(Files|Binary files|Symbolic links) (?=.* and ).* differ\r?$"
    rb"|File .* is a [a-z ]{1,30} while file "
    rb"|Submodule .* ([0-9a-f]{4,64}\.\.|contains \w+ content)"
)
# So do Subversion and Mercurial. This matches a line joined to the next one.
TOOL_NOTICE = re.compile(
    rb"Cannot display: file marked as a binary type"
    rb"|Property changes on: .*\n___"
    rb"|Binary file .* has changed\r?\n"
)
# Subversion, CVS and quilt put these two lines above each file's diff.
INDEX_LINES = re.compile(rb"Index: (.*?)\r?\n=+\r?$")
# In a hunk as it counts in the fingerprint: a blank line, or the note of a missing newline.
BLANK_CHANGE = re.compile(rb"[-+] ?\r?|\\")


# Parts of a diff that nobody would write as prose. This matches a line joined to the next one.
DIFF_FRAGMENT = re.compile(
    rb"(old|new|new file|deleted file) mode \d{6}\n"
    rb"|(rename|copy) from .*\n(rename|copy) to "
    rb"|\*{15}.*\n\*\*\* \d"  # A hunk of a context diff.
    rb"|\d+(,\d+)?[acd]\d+(,\d+)?\n[<>]"  # A hunk of a plain diff.
    rb"|GIT binary patch\n"
    rb"|(literal|delta) \d+\n" + BINARY_DATA.pattern
)
OUTSIDE_DIFF = "this line looks like part of an edit, but belongs to no diff"
ONLY_MENTIONED = "the patch doesn't say how this file changes"


def _digest(parts):
    """Hashes a list of byte strings, each with its size, so that none can run into the next."""
    state = hashlib.sha256()
    for part in parts:
        state.update(b"%d:" % len(part))
        state.update(part)
    return state.digest()


def _check_text(lines):
    """Refuses a line outside the files' diffs if skipping it could hide part of the edit."""
    if ANY_HUNK_HEADER.match(lines.peek()):
        raise lines.error("this hunk belongs to no file")
    if lines.says_encoded():
        raise lines.error(UNDECODED)


def _at_fragment(lines):
    return DIFF_FRAGMENT.match(lines.peek() + b"\n" + lines.peek(1))


def _has_diff_below(lines, path):
    """Says whether the next line, which is this path's Index line, is followed by its diff."""
    ahead = 2
    while lines.has(ahead):
        line, next_line = lines.peek(ahead), lines.peek(ahead + 1)
        if INDEX_LINES.match(line + b"\n" + next_line):
            return False
        if are_name_lines(line, next_line):
            return any(may_name(name, path) for name in unmarked([line, next_line]))
        if line.startswith(GIT_HEADER) and may_name(line[len(GIT_HEADER):], path):
            return True
        ahead += 1
    return False


def _missing_diff(lines):
    """Returns an error if the next line stands for a diff that the patch leaves out, or else None."""
    line = lines.peek()
    if not line.startswith((b"Binary ", b"Cannot ", b"Property ", b"Index: ")):
        return None  # Most lines end here, and the checks read each often.
    if BINARY_NOTICE.match(line):
        return lines.error("the patch doesn't say how this binary file changes")
    two_lines = line + b"\n" + lines.peek(1)
    index = INDEX_LINES.match(two_lines)
    if TOOL_NOTICE.match(two_lines) or (index and not _has_diff_below(lines, index[1])):
        return lines.error(ONLY_MENTIONED)
    return None


def _notice(lines):
    """Returns an error if the next line mentions a change, or else None."""
    return lines.error(ONLY_MENTIONED) if CHANGE_NOTICE.match(lines.peek()) else None


def _skip_text_after_diff(lines, is_binary):
    """Skips to the next diff, or to where the mail goes on, and refuses what's left of an edit."""
    if lines.at_end() and not lines.unfinished:
        return
    # Binary data ends with an empty line. One that ends a hunk is context, and sets nothing off.
    has_separator, follows_empty_line = False, is_binary
    while not (at_file(lines) or NEXT_PATCH.match(lines.peek()) or RANGE_DIFF.match(lines.peek())):
        line = lines.peek()
        if SIGNATURE.match(line) or (follows_empty_line and FOOTER.match(line)):
            # It could also be a removed line, so only the text that follows it ends the diff.
            has_separator = True
        elif line.startswith((b"+", b"-") + EDIT_HEADERS) or _at_fragment(lines):
            raise lines.error(OUTSIDE_DIFF)
        elif has_separator and line[:1] not in (b"", b" ", b"\\"):
            return
        elif is_binary and BINARY_DATA.match(line):
            raise lines.error(OUTSIDE_DIFF)
        if lines.at_end():
            return
        _check_text(lines)
        if error := _missing_diff(lines) or _notice(lines):
            raise error
        follows_empty_line = not lines.take_text()


def _in_order_of_name(files):
    """Returns the diffs' digests. Those that write one file stay in the order that they apply."""
    by_file = {}
    for _, names, headers, hunks, _ in files:
        digest = _digest([_digest(names), _digest(headers), _digest(sorted(map(_digest, hunks)))])
        name = names[0] if names[-1] == b"+++ " + NO_FILE else names[-1]
        by_file.setdefault(name, (names, []))[1].append(digest)
    return [digest for _, digests in sorted(by_file.values()) for digest in digests]


def _read_files(patch):
    """Returns each file's diff. Raises BadPatch."""
    lines = Lines(patch)
    files, has_ended, fragment, notice, missing = [], False, None, None, None
    while not lines.at_end():
        if at_file(lines):
            if has_ended:
                raise lines.error("the file holds more than one patch")
            file, is_binary = read_file(lines)
            files.append(file)
            _skip_text_after_diff(lines, is_binary)
        else:
            _check_text(lines)
            if not fragment and _at_fragment(lines):
                fragment = lines.error(OUTSIDE_DIFF)
            missing, notice = missing or _missing_diff(lines), notice or _notice(lines)
            line = lines.take_text()
            if files:
                has_ended = has_ended or NEXT_PATCH.match(line)
            elif line in (b"---", b"---\r"):
                missing = notice = None  # The message ends here, so they were only quoted.
    if lines.unfinished.startswith((GIT_HEADER, b"@@")):
        raise lines.error("the patch is cut short")
    if lines.unfinished:
        missing, notice = missing or _missing_diff(lines), notice or _notice(lines)

    # A missing diff counts even if the file has no other.
    if missing or (files and (fragment or notice)):
        raise missing or fragment or notice
    return settle_prefixes(files)


def fingerprint(patch):
    """Returns 40 lowercase hex characters, or None if there's no diff. Raises BadPatch."""
    files = _read_files(patch)
    return _digest(_in_order_of_name(files)).hex()[:40] if files else None


def _runs(hunk):
    """Returns each unbroken run of removed and added lines, with any note of a missing newline."""
    runs = [[]]
    for line in hunk:
        if line.startswith(b" "):
            runs.append([])
        elif line != b"\\" or runs[-1]:
            runs[-1].append(line)
    return [run for run in runs if run]


def _rest_of_edit(file):
    """Returns the lines that say what a diff does besides its hunks, if it does anything."""
    if file.headers:
        # Git's line names the file in the same way whether or not hunks follow.
        names = [file.git_line] if file.git_line else file.names
        return names + [line for line in file.headers if line != file.git_line]

    # A plain diff can create or remove a file too. It's given the header that git would write.
    old, new = unmarked(file.names)
    if old == NO_FILE and (name := without_prefix(b"b/", new)):
        return [prefixed_git_line(name, name), b"new file mode 100644"]
    if new == NO_FILE and (name := without_prefix(b"a/", old)):
        return [prefixed_git_line(name, name), b"deleted file mode 100644"]
    return file.names if NO_FILE in (old, new) else []


def changes(patch):
    """Yields a digest of each change, and whether it's only of blank lines. Raises BadPatch."""
    for file in _read_files(patch):
        names = _digest(file.names)
        for hunk in file.hunks:
            for run in _runs(hunk):
                yield _digest([b"lines", names, *run]), all(map(BLANK_CHANGE.fullmatch, run))
        rest = _rest_of_edit(file)
        if rest:
            yield _digest([b"rest", *rest]), False


def _fingerprint_entry(entry):
    if entry.is_dir(follow_symlinks=False):
        return None
    # A link could lead out of the folder, and reading a pipe could wait forever.
    if not entry.is_file(follow_symlinks=False):
        raise BadPatch("it isn't a regular file")
    try:
        with open(entry.path, "rb") as file:
            return fingerprint(file.read())
    except OSError as error:
        raise BadPatch(error.strerror) from error


def fingerprint_folder(folder):
    """Yields each name in the folder, in order, with its fingerprint, None or a BadPatch."""
    for entry in sorted(os.scandir(folder), key=lambda entry: entry.name):
        try:
            yield entry.name, _fingerprint_entry(entry)
        except BadPatch as error:
            yield entry.name, error
