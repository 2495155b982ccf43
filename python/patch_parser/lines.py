"""Hands out a patch's lines one by one, and knows where each is in the saved file."""
from .errors import error_at
from .mail import LATER_MAIL, decode, keeps_crs, says_encoded


class Lines:
    """A patch's lines as they were before it was mailed, and a position among them."""

    def __init__(self, patch):
        saved = patch.split(b"\n")
        lines, self._starts = decode(saved, LATER_MAIL.search(patch))
        has_mail_crs = b"\r\n" in patch and not keeps_crs(lines)
        # Whatever follows the last line break is an unfinished line, which no hunk can use.
        *lines, self.unfinished = lines
        self._lacking_cr = set()  # These are positions among the saved lines.
        if has_mail_crs:
            self._lacking_cr = {at for at, line in enumerate(saved[:-1]) if line[-1:] != b"\r"}
            lines = [line.removesuffix(b"\r") for line in lines]
        self._lines = lines
        self._at = 0

    def at_end(self):
        return self._at == len(self._lines)

    def has(self, ahead):
        return self._at + ahead < len(self._lines)

    def peek(self, ahead=0):
        """Returns a line that's still to come, or an empty one past the end."""
        at = self._at + ahead
        if at < len(self._lines):
            return self._lines[at]
        return self.unfinished if at == len(self._lines) else b""

    def peek_two(self):
        """Returns the next line joined to the one after it."""
        return self.peek() + b"\n" + self.peek(1)

    def says_encoded(self):
        return not self.at_end() and says_encoded(self._lines, self._at)

    def take(self):
        """Returns the next line of a diff."""
        if self.at_end():
            raise self.error("the patch is cut short")
        if self._lacking_cr:
            for at in range(self._starts[self._at], self._starts[self._at + 1]):
                if at in self._lacking_cr:
                    raise error_at(at, "the diff has mixed line endings")
        self._at += 1
        return self._lines[self._at - 1]

    def take_text(self):
        """Returns the next line of the text around the diffs, which may have either ending."""
        self._at += 1
        return self._lines[self._at - 1]

    def error(self, reason, ahead=0):
        return error_at(self._starts[self._at + ahead], reason)
