"""Reads one file's diff: git's header, and then its hunks or its binary data."""
import collections
import re

from .names import GIT_HEADER, add_prefixes, are_name_lines, has_same_names, with_no_file

# One file's diff. `git_line` may be None, and `headers` is what counts besides the names and hunks.
# `was_bare` says whether its names had to be given a/ and b/, and is None if it alone can't tell.
_File = collections.namedtuple("_File", "git_line names headers hunks was_bare")


def _at_file_names(lines):
    return are_name_lines(lines.peek(), lines.peek(1))


def at_file(lines):
    return lines.peek().startswith(GIT_HEADER) or _at_file_names(lines)


# The lines of git's header that are part of the edit, and those that depend on the rest of the file.
EDIT_HEADERS = (
    b"old mode ", b"new mode ", b"new file mode ", b"deleted file mode ",
    b"rename from ", b"rename to ", b"copy from ", b"copy to ",
)
BASE_HEADERS = (b"index ", b"similarity index ", b"dissimilarity index ")
HEADER_PAIRS = (
    (b"old mode ", b"new mode "), (b"rename from ", b"rename to "), (b"copy from ", b"copy to "),
)
# An empty file is added or removed with no hunks. These begin its ids, in SHA-1 and in SHA-256.
EMPTY_FILE_IDS = re.compile(rb"index (0+\.\.(e69de29|473a0f4)|(e69de29|473a0f4)\w*\.\.0+$)")


def _check_pairs(lines, headers):
    for pair in HEADER_PAIRS:
        has_first, has_second = (any(line.startswith(half) for line in headers) for half in pair)
        if has_first != has_second:
            raise lines.error("the file's header is incomplete")


def _read_git_header(lines):
    """Returns the header's lines that count, its index line, and whether the contents change."""
    headers, blob_ids, promises_changes = [], None, False
    while lines.peek().startswith(EDIT_HEADERS + BASE_HEADERS):
        line = lines.take()
        if line.startswith(EDIT_HEADERS):
            headers.append(line)
        elif line.startswith(b"index "):
            blob_ids = line
            promises_changes |= not EMPTY_FILE_IDS.match(line)
        else:
            promises_changes |= not line.startswith(b"similarity index 100%")
    if headers:
        _check_pairs(lines, headers)
    return headers, blob_ids, promises_changes


HUNK_HEADER = re.compile(rb"@@ -\d{1,18}(?:,(\d{1,18}))? \+\d{1,18}(?:,(\d{1,18}))? @@")
# How many of the old and of the new file's lines each kind of line stands for. Some mailers strip
# the space from an empty context line.
LINE_COUNTS = {b" ": (1, 1), b"": (1, 1), b"-": (1, 0), b"+": (0, 1)}
BLANKS = re.compile(rb"[ \t]+")


def _read_hunk(lines):
    """Returns the lines of the next hunk, as they count in the fingerprint."""
    header = HUNK_HEADER.match(lines.peek())
    if not header:
        raise lines.error("expected a hunk's header")
    lines.take()

    # Only the counts say where a hunk ends: "--- x" inside one is a removed line.
    old_left, new_left = (int(count) for count in header.groups(b"1"))
    body = []
    while old_left or new_left:
        if lines.at_end():
            raise lines.error("the patch is cut short")
        counts = LINE_COUNTS.get(lines.peek()[:1])
        if counts is None or counts[0] > old_left or counts[1] > new_left:
            raise lines.error("the hunk doesn't match the counts in its header")
        old_left -= counts[0]
        new_left -= counts[1]

        line = lines.take() or b" "
        body.append(line[:1] + BLANKS.sub(b" ", line[1:]))

        # The words of "\ No newline at end of file" depend on the sender's language.
        if lines.peek().startswith(b"\\"):
            lines.take()
            body.append(b"\\")
    return body


def _check_end_of_hunks(lines):
    """Refuses lines that look like more of the last hunk. A signature begins with two dashes."""
    ahead = 0
    while lines.has(ahead) and not lines.peek(ahead):
        ahead += 1
    line = lines.peek(ahead)
    if line.startswith((b" ", b"+", b"-", b"\\")) and not line.startswith(b"--"):
        raise lines.error("the hunk doesn't match the counts in its header", ahead)


def _read_unified_diff(lines):
    """Returns the file's `---` and `+++` lines, and its hunks."""
    name_lines = [lines.take(), lines.take()]
    hunks = [_read_hunk(lines)]
    while lines.peek().startswith(b"@@ -"):
        hunks.append(_read_hunk(lines))
    _check_end_of_hunks(lines)
    return name_lines, hunks


BINARY_NOTICE = re.compile(rb"Binary files .* differ$")
BINARY_BLOCK = re.compile(rb"(literal|delta) \d+$")
# A letter gives the number of bytes, and then there are five characters for each four of them.
BINARY_DATA = re.compile(rb"[A-Za-z](?:[!-~]{5})+$")


def _read_binary_blocks(lines):
    """Returns the lines of a "GIT binary patch". Each of its blocks ends with an empty line."""
    body = [lines.take()]
    if not BINARY_BLOCK.match(lines.peek()):
        raise lines.error("expected a binary file's data")
    while BINARY_BLOCK.match(lines.peek()):
        body.append(lines.take())
        while BINARY_DATA.match(lines.peek()):
            body.append(lines.take())
        if lines.take():
            raise lines.error("expected a binary file's data", ahead=-1)
    return body


def read_file(lines):
    """Returns the next file's diff, and whether that ends in binary data."""
    git_line, headers, blob_ids, promises_changes = None, [], None, False
    if lines.peek().startswith(GIT_HEADER):
        git_line = lines.take()
        headers, blob_ids, promises_changes = _read_git_header(lines)

    name_lines, hunks, is_binary = [], [], False
    if _at_file_names(lines):
        name_lines, hunks = _read_unified_diff(lines)
    names = [line.partition(b"\t")[0] for line in name_lines]  # A tab sets off the file's time.
    git_line, names, was_bare = add_prefixes(git_line, headers, names)

    if hunks:
        # This comes second, since it takes both names to show whether they have prefixes.
        names = with_no_file(names, name_lines, hunks)
        if headers and not has_same_names(git_line, names):
            # Git's header may be all of one file's diff, and these the hunks of another.
            headers.append(git_line)
    elif lines.peek() == b"GIT binary patch":
        headers.extend(_read_binary_blocks(lines))
        is_binary = True
    elif blob_ids and BINARY_NOTICE.match(lines.peek()):
        # The patch leaves out the contents, so only their ids tell one edit from another.
        lines.take()
        headers.append(blob_ids)
    elif promises_changes or not headers:
        raise lines.error("expected the changes to a file")
    elif lines.at_end() and lines.unfinished:
        raise lines.error("the patch is cut short")

    return _File(git_line, names or [git_line], headers, hunks, was_bare), is_binary
