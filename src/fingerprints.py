"""The Python side of fingerprints.stet, which turns the module's results into Stet's types."""
import patch_fingerprint
from patch_fingerprint import BadPatch
from stet import Answer, Change, Entry


def _answer(outcome) -> Answer:
    if outcome is None:
        return Answer.no_diff
    if isinstance(outcome, BadPatch):
        return Answer.refused(str(outcome))
    return Answer.fingerprint(outcome)


def _path_bytes(path: str) -> bytes:
    """Undoes system.decode_file_name, which gives a byte that isn't UTF-8 as U+10FE00 plus it."""
    surrogates = {0x10FE00 + byte: 0xDC00 + byte for byte in range(0x80, 0x100)}
    return path.translate(surrogates).encode("utf-8", "surrogateescape")


def fingerprint_patch(patch: bytes) -> Answer:
    try:
        return _answer(patch_fingerprint.fingerprint(patch))
    except BadPatch as error:
        return _answer(error)


def fingerprint_folder(folder: str) -> list[Entry]:
    outcomes = patch_fingerprint.fingerprint_folder(_path_bytes(folder))
    return [Entry(name, _answer(outcome)) for name, outcome in outcomes]


def list_changes(patch: bytes) -> list[Change]:
    return [Change(digest, is_blank) for digest, is_blank in patch_fingerprint.changes(patch)]
