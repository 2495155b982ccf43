"""How a patch is refused."""


class BadPatch(Exception):
    """The patch can't be read in full, so a fingerprint might leave out part of its edit."""


def error_at(saved_at, reason):
    return BadPatch("line %d: %s" % (saved_at + 1, reason))
