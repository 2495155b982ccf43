"""The Python side of fingerprints.stet, which turns the module's results into Stet's types."""
import patch_fingerprint
from stet import Answer


def fingerprint_patch(patch: bytes) -> Answer:
    try:
        fingerprint = patch_fingerprint.fingerprint(patch)
    except patch_fingerprint.BadPatch as error:
        return Answer.refused(str(error))
    return Answer.no_diff if fingerprint is None else Answer.fingerprint(fingerprint)
