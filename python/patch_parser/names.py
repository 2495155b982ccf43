"""The names of the files in a diff."""

GIT_HEADER = b"diff --git "


def are_name_lines(line, next_line):
    return line.startswith(b"--- ") and next_line.startswith(b"+++ ")
