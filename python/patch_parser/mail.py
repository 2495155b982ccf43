"""Undoes format=flowed, and finds the mail that has to be decoded by other means."""
import re

from .errors import error_at
from .names import GIT_HEADER, are_name_lines

UNDECODED = "the mail has to be decoded first"
EMPTY_LINES = (b"", b"\r")
# In a mailbox, each mail begins with its sender and a date.
MAIL_START = re.compile(rb"From \S+ +\w{3} \w{3} +\d+ \d\d:\d\d")
LATER_MAIL = re.compile(rb"\n" + MAIL_START.pattern)


def _find_diff(lines):
    """Returns the position of the first diff's first line, or None."""
    for at, line in enumerate(lines):
        if line.startswith(GIT_HEADER):
            return at
        if at and are_name_lines(lines[at - 1], line):
            return at - 1
    return None


def keeps_crs(lines):
    """Mail adds a CR to a diff's first line too. If that has none, any CR is the patched file's."""
    at = _find_diff(lines)
    return at is not None and not lines[at].endswith(b"\r")


CONTENT_TYPE = re.compile(rb"^content-type:(.*(?:\n[ \t].*)*)", re.IGNORECASE | re.MULTILINE)
# A comment, a string in quotes, a semicolon or a word.
HEADER_TOKEN = re.compile(rb'\([^)]*\)?|"((?:\\.|[^"\\])*)"?|(;)|([^ \t;"(]+)')


class _ContentType:
    """What a header, given as its lines, says about the body below it."""

    def __init__(self, header, default=b""):
        text = b"\n".join(line.removesuffix(b"\r") for line in header)
        value = b";".join(CONTENT_TYPE.findall(text)).replace(b"\n", b"") or default
        fields = [bytearray()]
        for quoted, semicolon, word in HEADER_TOKEN.findall(value):
            if semicolon:
                fields.append(bytearray())
            fields[-1] += quoted + word

        lowered = [field.lower() for field in fields]
        self.is_multipart = any(field.startswith(b"multipart/") for field in lowered)
        self.is_flowed = b"format=flowed" in lowered and not self.is_multipart
        self.has_delsp = b"delsp=yes" in lowered
        self.default_for_parts = b"message/rfc822" if b"multipart/digest" in lowered else b""
        self.is_mail = b"message/rfc822" in lowered and not self.is_flowed
        self.boundaries = [
            b"--" + field[len(b"boundary="):]
            for field in fields if self.is_multipart and field.lower().startswith(b"boundary=")
        ]


ENCODING_HEADER = re.compile(rb"content-transfer-encoding[ \t]*:", re.IGNORECASE)
ENCODED = re.compile(rb'\s*"?(quoted-printable|base64)', re.IGNORECASE)
COMMENT_TOKEN = re.compile(rb"\\.?|[()]|[^\\()]+")


def _without_comments(value):
    """A header's comments can hold others, and brackets that are escaped."""
    depth, kept = 0, []
    for token in COMMENT_TOKEN.findall(value):
        if token == b"(":
            depth += 1
        elif not depth:
            kept.append(token)
        elif token == b")":
            depth -= 1
    return b"".join(kept)


def says_encoded(lines, at):
    """Says whether a header begins at this line, and names quoted-printable or base64."""
    name = ENCODING_HEADER.match(lines[at])
    if not name:
        return False
    end = at + 1
    while end < len(lines) and lines[end].startswith((b" ", b"\t")):
        end += 1
    return ENCODED.match(_without_comments(b"".join(lines[at:end])[name.end():])) is not None


def _unflow(saved, has_delsp, cr):
    """Returns a flowed body's lines, and where each begins. `cr` is mail's CR, or is empty."""
    texts = [line.removesuffix(cr) for line in saved]
    lines, starts, pieces = [], [], []
    for at, text in enumerate(texts):
        if not pieces:
            starts.append(at)
        goes_on = False
        if text != b"-- ":
            text = text.removeprefix(b" ")
            if text.endswith(b" "):
                goes_on = at + 1 < len(texts) and texts[at + 1] != b"-- "
                text = text[:-1] if has_delsp else text
        pieces.append(text)
        if not goes_on:
            lines.append(b"".join(pieces) + saved[at][len(texts[at]):])
            pieces = []
    return lines, starts


def _parts(saved):
    """Yields the Content-Type of each mail and part, at any depth, and where its body lies."""
    defaults = {}  # For each boundary, the type of a part below it that names none.
    start, content_type, default = 0, None, b""
    for at, line in enumerate(saved):
        if line.rstrip() in defaults:
            if content_type:
                yield content_type, start, at
            start, content_type, default = at + 1, None, defaults[line.rstrip()]
        elif content_type and not content_type.is_flowed and MAIL_START.match(line):
            yield content_type, start, at
            start, content_type = at + 1, None
        elif not content_type and line in EMPTY_LINES:
            start, content_type, default = at + 1, _ContentType(saved[start:at], default), b""
            for boundary in content_type.boundaries:
                defaults.update({boundary: content_type.default_for_parts, boundary + b"--": b""})
            if content_type.is_mail:
                content_type = None  # The enclosed mail's own header comes next.
    if content_type:
        yield content_type, start, len(saved)


def _refuse_diff(saved, start, end, has_delsp):
    """Refuses a diff among these lines, even one that shows only after decoding."""
    body = saved[start:end]
    for lines, starts in (_unflow(body, has_delsp, b"\r"), (body, range(len(body)))):
        at = _find_diff(lines)
        if at is not None:
            raise error_at(start + starts[at], UNDECODED)


def _check_parts(saved):
    """Refuses a diff in a flowed part or later mail."""
    for content_type, start, end in _parts(saved):
        if content_type.is_flowed:
            _refuse_diff(saved, start, end, content_type.has_delsp)


def _check_later_mails(saved, body):
    """Refuses a diff in a mail below a flowed one, however that later mail was sent."""
    start = next((at for at in range(body, len(saved)) if MAIL_START.match(saved[at])), len(saved))
    for has_delsp in (True, False):
        _refuse_diff(saved, start, len(saved), has_delsp)
    # Its header isn't flowed, and wouldn't be found once it was decoded with the first mail's body.
    for at in range(start, len(saved)):
        if says_encoded(saved, at):
            raise error_at(at, UNDECODED)


def decode(saved, has_later_mail):
    """Returns the lines as they were before any flowing, and where each begins in `saved`."""
    body = next((at + 1 for at, line in enumerate(saved[:-1]) if line in EMPTY_LINES), 0)
    if not body:
        return saved, range(len(saved))  # There's no header to read.
    content_type = _ContentType(saved[:body])
    if not content_type.is_flowed:
        if content_type.is_multipart or content_type.is_mail or has_later_mail:
            _check_parts(saved)
        return saved, range(len(saved))
    if has_later_mail:
        _check_later_mails(saved, body)

    # The first diff says whether the CRs are mail's, but it may be wrapped too, so try both ways.
    for cr in (b"\r", b""):
        lines, starts = _unflow(saved[body:], content_type.has_delsp, cr)
        lines = saved[:body] + lines
        if not keeps_crs(lines):
            break
    return lines, [*range(body), *(body + start for start in starts)]
