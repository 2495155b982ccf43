"""Reads a patch into the diffs of its files, for patch_fingerprint.py."""
from .diffs import read_file
from .lines import Lines
from .names import settle_prefixes
from .text import Text


def read_files(patch):
    """Returns each file's diff. Raises BadPatch."""
    lines = Lines(patch)
    text = Text(lines)
    files = []
    text.skip_above_diffs()
    while not lines.at_end():
        file, is_binary = read_file(lines)
        files.append(file)
        text.skip_below_diff(is_binary)
    text.finish(has_diffs=bool(files))
    return settle_prefixes(files)
