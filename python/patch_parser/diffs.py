"""Reads one file's diff: git's header, and then its hunks or its binary data."""
import re

from .names import GIT_HEADER, are_name_lines, split_name_line


class Diff:
    """One file's diff. It has hunks, or binary data, or blob IDs, or else only a header."""

    def __init__(self):
        self.git_line = None  # The "diff --git" line, which a plain diff doesn't have.
        self.header = []  # Git's lines about a mode, a rename, a copy, a creation or a removal.
        self.names = None  # The old and the new name, if there are hunks.
        self.name_notes = None  # What follows each of those names, such as a date.
        self.hunks = []
        self.binary_data = []
        self.blob_ids = None  # The index line, if it stands for binary data that's left out.


def _at_name_lines(lines):
    return are_name_lines(lines.peek(), lines.peek(1))


def at_diff(lines):
    line = lines.peek()
    return line.startswith(GIT_HEADER) or are_name_lines(line, lines.peek(1))


# The lines of git's header that are part of the edit. The others depend on the rest of the file.
EDIT_HEADERS = (
    b"old mode ", b"new mode ", b"new file mode ", b"deleted file mode ",
    b"rename from ", b"rename to ", b"copy from ", b"copy to ",
)
ALL_HEADERS = EDIT_HEADERS + (b"index ", b"similarity index ", b"dissimilarity index ")
HEADER_PAIRS = (
    (b"old mode ", b"new mode "), (b"rename from ", b"rename to "), (b"copy from ", b"copy to "),
)
# An empty file is added or removed with no hunks. These begin its ids, in SHA-1 and in SHA-256.
EMPTY_FILE_IDS = re.compile(rb"index (0+\.\.(e69de29|473a0f4)|(e69de29|473a0f4)\w*\.\.0+$)")


def _check_pairs(lines, header):
    for pair in HEADER_PAIRS:
        has_first, has_second = (any(line.startswith(half) for line in header) for half in pair)
        if has_first != has_second:
            raise lines.error("the file's header is incomplete")


def _read_git_header(lines):
    """Returns the header's lines that count, its index line, and whether the contents change."""
    header, blob_ids, promises_changes = [], None, False
    while lines.peek().startswith(ALL_HEADERS):
        line = lines.take()
        if line.startswith(EDIT_HEADERS):
            header.append(line)
        elif line.startswith(b"index "):
            blob_ids = line
            promises_changes |= not EMPTY_FILE_IDS.match(line)
        else:
            promises_changes |= not line.startswith(b"similarity index 100%")
    if header:
        _check_pairs(lines, header)
    return header, blob_ids, promises_changes


HUNK_HEADER = re.compile(rb"@@ -\d{1,18}(?:,(\d{1,18}))? \+\d{1,18}(?:,(\d{1,18}))? @@")
# How many of the old and of the new file's lines each kind of line stands for. Some mailers strip
# the space from an empty context line.
LINE_COUNTS = {b" ": (1, 1), b"": (1, 1), b"-": (1, 0), b"+": (0, 1)}
BLANKS = re.compile(rb"[ \t]+")


def _read_hunk(lines):
    """Returns the lines of the next hunk, as they count in the fingerprint."""
    header = HUNK_HEADER.match(lines.peek())
    if not header:
        raise lines.error("expected a hunk's header")
    lines.take()

    # Only the counts say where a hunk ends: "--- x" inside one is a removed line.
    old_left, new_left = map(int, header.groups(b"1"))
    body = []
    while old_left or new_left:
        if lines.at_end():
            raise lines.error("the patch is cut short")
        counts = LINE_COUNTS.get(lines.peek()[:1])
        if counts is None or counts[0] > old_left or counts[1] > new_left:
            raise lines.error("the hunk doesn't match the counts in its header")
        old_left -= counts[0]
        new_left -= counts[1]

        line = lines.take() or b" "
        body.append(line[:1] + BLANKS.sub(b" ", line[1:]))

        # The words of "\ No newline at end of file" depend on the sender's language.
        if lines.peek().startswith(b"\\"):
            lines.take()
            body.append(b"\\")
    return body


def _check_end_of_hunks(lines):
    """Refuses lines that look like more of the last hunk. A signature begins with two dashes."""
    ahead = 0
    while not (line := lines.peek(ahead)) and lines.has(ahead):
        ahead += 1
    if line.startswith((b" ", b"+", b"-", b"\\")) and not line.startswith(b"--"):
        raise lines.error("the hunk doesn't match the counts in its header", ahead)


def _read_unified_diff(lines, diff):
    old, old_note = split_name_line(lines.take())
    new, new_note = split_name_line(lines.take())
    diff.names, diff.name_notes = (old, new), (old_note, new_note)
    diff.hunks.append(_read_hunk(lines))
    while lines.peek().startswith(b"@@ -"):
        diff.hunks.append(_read_hunk(lines))
    _check_end_of_hunks(lines)


BINARY_NOTICE = re.compile(rb"Binary files .* differ$")
BINARY_BLOCK = re.compile(rb"(literal|delta) \d+$")
# A letter gives the number of bytes, and then there are five characters for each four of them.
BINARY_DATA = re.compile(rb"[A-Za-z](?:[!-~]{5})+$")


def _read_binary_blocks(lines):
    """Returns the lines of a "GIT binary patch". Each of its blocks ends with an empty line."""
    body = [lines.take()]
    if not BINARY_BLOCK.match(lines.peek()):
        raise lines.error("expected a binary file's data")
    while BINARY_BLOCK.match(lines.peek()):
        body.append(lines.take())
        while BINARY_DATA.match(lines.peek()):
            body.append(lines.take())
        if lines.take():
            raise lines.error("expected a binary file's data", ahead=-1)
    return body


def read_diff(lines):
    """Returns the next file's diff, with its names as they're written."""
    diff = Diff()
    blob_ids, promises_changes = None, False
    if lines.peek().startswith(GIT_HEADER):
        diff.git_line = lines.take()
        diff.header, blob_ids, promises_changes = _read_git_header(lines)

    if _at_name_lines(lines):
        _read_unified_diff(lines, diff)
    elif lines.peek() == b"GIT binary patch":
        diff.binary_data = _read_binary_blocks(lines)
    elif blob_ids and BINARY_NOTICE.match(lines.peek()):
        # The patch leaves out the contents, so only their ids tell one edit from another.
        lines.take()
        diff.blob_ids = blob_ids
    elif promises_changes or not diff.header:
        raise lines.error("expected the changes to a file")
    elif lines.at_end() and lines.unfinished:
        raise lines.error("the patch is cut short")
    return diff
