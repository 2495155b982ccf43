"""The Python side of fingerprints.stet, which turns the module's results into Stet's types."""
import os

import patch_fingerprint
from patch_fingerprint import BadPatch
from stet import Answer, Entry


def _answer(outcome) -> Answer:
    if outcome is None:
        return Answer.no_diff
    if isinstance(outcome, BadPatch):
        return Answer.refused(str(outcome))
    return Answer.fingerprint(outcome)


def fingerprint_patch(patch: bytes) -> Answer:
    try:
        return _answer(patch_fingerprint.fingerprint(patch))
    except BadPatch as error:
        return _answer(error)


def fingerprint_folder(folder: str) -> list[Entry]:
    outcomes = patch_fingerprint.fingerprint_folder(os.fsencode(folder))
    return [Entry(name, _answer(outcome)) for name, outcome in outcomes]
