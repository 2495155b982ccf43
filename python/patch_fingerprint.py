"""Fingerprints for exported patches.

A fingerprint stands for the edit that a patch makes. It covers the files' names and modes, and the
lines of each hunk. It leaves out the mail around the diff, line numbers, the order of files and
hunks, and the length of each run of spaces and tabs.

This module needs only the standard library. It works on bytes, since a patch can be in any encoding.
"""
import hashlib
import re

GIT_HEADER = b"diff --git "
HUNK_HEADER = re.compile(rb"@@ -\d{1,18}(?:,(\d{1,18}))? \+\d{1,18}(?:,(\d{1,18}))? @@")
BLANKS = re.compile(rb"[ \t]+")

# The lines of git's header that are part of the edit, and those that depend on the rest of the file.
EDIT_HEADERS = (
    b"old mode ", b"new mode ", b"new file mode ", b"deleted file mode ",
    b"rename from ", b"rename to ", b"copy from ", b"copy to ",
)
BASE_HEADERS = (b"index ", b"similarity index ", b"dissimilarity index ")

# How many of the old and of the new file's lines each kind of line stands for. Some mailers strip
# the space from an empty context line.
LINE_COUNTS = {b" ": (1, 1), b"": (1, 1), b"-": (1, 0), b"+": (0, 1)}


class BadPatch(Exception):
    """The patch can't be read in full, so a fingerprint might leave out part of its edit."""


class _Lines:
    """A patch's lines, without their endings, and a position among them."""

    def __init__(self, patch):
        # If every line ends in CR LF, mail did that. Otherwise a CR is part of the patched file.
        if patch.count(b"\r\n") == patch.count(b"\n"):
            patch = patch.replace(b"\r\n", b"\n")
        # Whatever follows the last line break is an unfinished line, which no hunk can use.
        *self._lines, self.unfinished = patch.split(b"\n")
        self._at = 0

    def at_end(self):
        return self._at == len(self._lines)

    def peek(self, ahead=0):
        """Returns a line that's still to come, or an empty one past the end."""
        at = self._at + ahead
        if at < len(self._lines):
            return self._lines[at]
        return self.unfinished if at == len(self._lines) else b""

    def take(self):
        if self.at_end():
            raise self.error("the patch is cut short")
        self._at += 1
        return self._lines[self._at - 1]

    def error(self, reason):
        return BadPatch("line %d: %s" % (self._at + 1, reason))


def _digest(parts):
    """Hashes a list of byte strings, each with its size, so that none can run into the next."""
    state = hashlib.sha256()
    for part in parts:
        state.update(b"%d:" % len(part))
        state.update(part)
    return state.digest()


def _read_hunk(lines):
    """Returns the digest of the next hunk."""
    header = HUNK_HEADER.match(lines.peek())
    if not header:
        raise lines.error("expected a hunk's header")
    lines.take()

    # Only the counts say where a hunk ends: "--- x" inside one is a removed line.
    old_left, new_left = (int(count) for count in header.groups(b"1"))
    body = []
    while old_left or new_left:
        counts = LINE_COUNTS.get(lines.peek()[:1])
        if counts is None or counts[0] > old_left or counts[1] > new_left:
            raise lines.error("the hunk doesn't match the counts in its header")
        old_left -= counts[0]
        new_left -= counts[1]

        line = lines.take() or b" "
        body.append(line[:1] + BLANKS.sub(b" ", line[1:]))

        # The words of "\ No newline at end of file" depend on the sender's language.
        if lines.peek().startswith(b"\\"):
            lines.take()
            body.append(b"\\")
    return _digest(body)


def _at_file_names(lines):
    return lines.peek().startswith(b"--- ") and lines.peek(1).startswith(b"+++ ")


def _at_file(lines):
    return lines.peek().startswith(GIT_HEADER) or (
        _at_file_names(lines) and lines.peek(2).startswith(b"@@")
    )


def _read_file(lines):
    """Returns the names in the next file's diff, and a digest of that diff."""
    names, headers, hunks = [], [], []
    if lines.peek().startswith(GIT_HEADER):
        names = [lines.take()]
        while lines.peek().startswith(EDIT_HEADERS + BASE_HEADERS):
            line = lines.take()
            if line.startswith(EDIT_HEADERS):
                headers.append(line)

    if _at_file_names(lines):
        # A tab sets off the file's time.
        names = [lines.take().partition(b"\t")[0] for _ in range(2)]
        hunks.append(_read_hunk(lines))
        while lines.peek().startswith(b"@@ -"):
            hunks.append(_read_hunk(lines))
    elif not headers:
        raise lines.error("expected the changes to a file")

    return names, _digest([_digest(names), _digest(headers), _digest(sorted(hunks))])


def fingerprint(patch):
    """Returns 40 lowercase hex characters, or None if there's no diff. Raises BadPatch."""
    lines = _Lines(patch)
    files = []
    while not lines.at_end():
        if _at_file(lines):
            files.append(_read_file(lines))
        else:
            lines.take()
    if not files:
        return None

    # Two diffs of one file stay in their order, since the second applies on top of the first.
    files.sort(key=lambda file: file[0])
    return _digest(digest for _, digest in files).hex()[:40]
