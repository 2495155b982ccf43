"""Skips the text around a patch's diffs, and refuses any that could hide part of the edit."""
import collections
import re

from .diffs import BINARY_DATA, BINARY_NOTICE, EDIT_HEADERS, at_diff
from .lines import Lines
from .mail import ENCODING_HEADER, UNDECODED
from .names import GIT_HEADER, are_name_lines, may_name, split_name_line

# Subversion, CVS and quilt put these two lines above each file's diff.
INDEX_LINES = re.compile(rb"Index: (.*?)\r?\n=+\r?$")


def _index_lacks_diff(lines):
    """Says whether the next line, which is an Index line, has no diff of its path below it."""
    path = INDEX_LINES.match(lines.peek_two())[1]
    ahead = 2
    while lines.has(ahead):
        line, next_line = lines.peek(ahead), lines.peek(ahead + 1)
        if INDEX_LINES.match(line + b"\n" + next_line):
            return True
        if are_name_lines(line, next_line):
            return not any(may_name(split_name_line(each)[0], path) for each in (line, next_line))
        if line.startswith(GIT_HEADER) and may_name(line[len(GIT_HEADER):], path):
            return False
        ahead += 1
    return True


# A sign is text which shows that part of the edit isn't in the diffs. Its kind says whether the
# message may quote it above its "---", and whether it refuses a file that has no diff at all.
_Kind = collections.namedtuple("_Kind", "name may_be_quoted counts_alone")

UNREADABLE = _Kind("unreadable", may_be_quoted=False, counts_alone=True)
MISSING_DIFF = _Kind("missing diff", may_be_quoted=True, counts_alone=True)
FRAGMENT = _Kind("fragment", may_be_quoted=False, counts_alone=False)
MENTION = _Kind("mention", may_be_quoted=True, counts_alone=False)

# The pattern matches a line joined to the next one. If there's a condition, that has to hold too.
_Sign = collections.namedtuple("_Sign", "kind reason pattern condition", defaults=[None])

STRAY = "this line looks like part of an edit, but belongs to no diff"
UNSAID = "the patch doesn't say how this file changes"

# No line matches two of these.
SIGNS = [
    _Sign(UNREADABLE, "this hunk belongs to no file", rb"@@+ -"),
    _Sign(UNREADABLE, UNDECODED, b"(?i:%s)" % ENCODING_HEADER.pattern, Lines.says_encoded),

    # What git, diff, Subversion and Mercurial write in place of a file's diff.
    _Sign(MISSING_DIFF, "the patch doesn't say how this binary file changes", BINARY_NOTICE.pattern),
    _Sign(MISSING_DIFF, UNSAID, rb"Binary file .* has changed\r?$"),
    _Sign(MISSING_DIFF, UNSAID, rb"Cannot display: file marked as a binary type"),
    _Sign(MISSING_DIFF, UNSAID, rb"Property changes on: .*\n___"),
    _Sign(MISSING_DIFF, UNSAID, INDEX_LINES.pattern, _index_lacks_diff),

    # Parts of a diff that nobody would write as prose.
    _Sign(FRAGMENT, STRAY, rb"(?:old|new|new file|deleted file) mode \d{6}$"),
    _Sign(FRAGMENT, STRAY, rb"(?:rename|copy) from .*\n(?:rename|copy) to "),
    _Sign(FRAGMENT, STRAY, rb"\*{15}.*\n\*\*\* \d"),  # A hunk of a context diff.
    _Sign(FRAGMENT, STRAY, rb"\d+(?:,\d+)?[acd]\d+(?:,\d+)?\n[<>]"),  # A hunk of a normal diff.
    _Sign(FRAGMENT, STRAY, rb"GIT binary patch$"),
    _Sign(FRAGMENT, STRAY, rb"(?:literal|delta) \d+\n" + BINARY_DATA.pattern),

    # What git and diff write of the other changes that they don't spell out.
    _Sign(MENTION, UNSAID, rb"(?:Files|Symbolic links) (?=.* and ).* differ\r?$"),
    _Sign(MENTION, UNSAID, rb"Binary files (?=.* and ).* differ\r$"),  # This one has a stray CR.
    _Sign(MENTION, UNSAID, rb"File .* is a [a-z ]{1,30} while file "),
    _Sign(MENTION, UNSAID, rb"Submodule .* (?:[0-9a-f]{4,64}\.\.|contains \w+ content)"),
]

# The checks read each line often, so one match tries all the signs. An empty group ends each
# pattern, and its name says which sign that is.
SIGNS_BY_GROUP = {"sign%d" % at: sign for at, sign in enumerate(SIGNS)}
ANY_SIGN = re.compile(
    b"|".join(b"(?:%s)(?P<sign%d>)" % (sign.pattern, at) for at, sign in enumerate(SIGNS)),
    re.MULTILINE,
)


def _sign_at(lines):
    """Returns the sign that begins at the next line, or None."""
    match = ANY_SIGN.match(lines.peek_two())
    if not match:
        return None
    sign = SIGNS_BY_GROUP[match.lastgroup]
    return sign if not sign.condition or sign.condition(lines) else None


NEXT_PATCH = re.compile(rb"From |commit [0-9a-f]{7}")
SIGNATURE = re.compile(rb"-- ?$")
# After an empty line, two dashes begin a footer or a MIME boundary, unless they begin a file's name.
FOOTER = re.compile(rb"--(?!- \S)")
# Newer versions of git put this after the diffs, and some of its lines begin with a dash.
RANGE_DIFF = re.compile(rb"Range-diff( against v\d+)?:$")


class Text:
    """The text around the diffs of one patch."""

    def __init__(self, lines):
        self._lines = lines
        # The first error of each kind. Whether it counts depends on what comes later in the file.
        self._pending = {}

    def skip_above_diffs(self):
        """Skips to the first diff, or to the end if there's none."""
        lines = self._lines
        while not (lines.at_end() or at_diff(lines)):
            if sign := _sign_at(lines):
                self._report(sign)
            if lines.take_text() in (b"---", b"---\r") and self._pending:
                self._forget_quotes()

    def skip_below_diff(self, diff):
        """Skips to the next diff, or to the end."""
        lines = self._lines
        if (lines.at_end() and not lines.unfinished) or at_diff(lines):
            return  # Most diffs have no text below them.
        self._skip_edge_of_diff(is_binary=bool(diff.binary_data))
        has_ended = False
        while not lines.at_end():
            if at_diff(lines):
                if has_ended:
                    raise lines.error("the file holds more than one patch")
                return
            if sign := _sign_at(lines):
                self._report(sign)
            if NEXT_PATCH.match(lines.take_text()):
                has_ended = True

    def finish(self, has_diffs):
        """Checks any unfinished last line, and raises the pending error that counts, if one does."""
        lines = self._lines
        if lines.unfinished:
            if lines.unfinished.startswith((GIT_HEADER, b"@@")):
                raise lines.error("the patch is cut short")
            sign = _sign_at(lines)
            if sign and sign.kind in (MISSING_DIFF, MENTION):
                self._report(sign)

        if not self._pending:
            return
        # Of several kinds, the first of these gives the reason, wherever it is in the file.
        for kind in (MISSING_DIFF, FRAGMENT, MENTION):
            if kind in self._pending and (has_diffs or kind.counts_alone):
                raise self._pending[kind]

    def _report(self, sign, at_once=False):
        """Refuses the file for the sign at the next line, now or when the rest has been read."""
        if at_once or sign.kind is UNREADABLE:
            raise self._lines.error(sign.reason)
        if sign.kind not in self._pending:
            self._pending[sign.kind] = self._lines.error(sign.reason)

    def _forget_quotes(self):
        self._pending = {
            kind: error for kind, error in self._pending.items() if not kind.may_be_quoted
        }

    def _skip_edge_of_diff(self, is_binary):
        """Skips to the next diff or to where the mail goes on, and refuses remains of an edit."""
        lines = self._lines
        # Binary data ends with an empty line. One that ends a hunk is context, and sets nothing off.
        has_separator, follows_empty_line = False, is_binary
        while not at_diff(lines):
            line, sign = lines.peek(), _sign_at(lines)
            if NEXT_PATCH.match(line) or RANGE_DIFF.match(line):
                return
            if SIGNATURE.match(line) or (follows_empty_line and FOOTER.match(line)):
                # It could also be a removed line, so only the text that follows it ends the diff.
                has_separator = True
            elif line.startswith((b"+", b"-") + EDIT_HEADERS) or (sign and sign.kind is FRAGMENT):
                raise lines.error(STRAY)
            elif has_separator and line[:1] not in (b"", b" ", b"\\"):
                return
            elif is_binary and BINARY_DATA.match(line):
                raise lines.error(STRAY)
            if lines.at_end():
                return
            if sign:
                self._report(sign, at_once=True)
            follows_empty_line = not lines.take_text()
