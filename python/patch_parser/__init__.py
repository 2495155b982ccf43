"""Reads a patch into the diffs of its files, for patch_fingerprint.py."""
from .diffs import read_diff
from .lines import Lines
from .names import normalize_names
from .text import Text


def read_patch(patch):
    """Returns a Diff for each file. Raises BadPatch."""
    lines = Lines(patch)
    text = Text(lines)
    diffs = []
    text.skip_above_diffs()
    while not lines.at_end():
        diffs.append(read_diff(lines))
        text.skip_below_diff(diffs[-1])
    text.finish(has_diffs=bool(diffs))
    normalize_names(diffs)
    return diffs
