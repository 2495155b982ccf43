"""The names of the files in a diff."""
import re

GIT_HEADER = b"diff --git "
NO_FILE = b"/dev/null"


def are_name_lines(line, next_line):
    return line.startswith(b"--- ") and next_line.startswith(b"+++ ")


def unmarked(names):
    return [name[len(b"--- "):] for name in names]


def may_name(names, path):
    """Says whether a diff's line has this path, though either may lack the other's top folders."""
    names, path = (text.partition(b"\t")[0].strip(b'"\r') for text in (names, path))
    unprefixed = names[2:] if names.startswith((b"a/", b"b/")) else names
    return names != NO_FILE and (
        b"/" + path + b" " in b"/" + names + b" " or path.endswith(b"/" + unprefixed)
    )


def has_same_names(git_line, names):
    old, new = unmarked(names)
    return (
        (old == NO_FILE or git_line.startswith(GIT_HEADER + old + b" "))
        and (new == NO_FILE or git_line.endswith(b" " + new))
    )


# git and diff put a name in quotes only if it has an escape or a space.
QUOTED_NAME = re.compile(rb'"(?=.*[\\ ]).*"')


def _prefixed(prefix, name):
    if name == NO_FILE:
        return name
    return b'"' + prefix + name[1:] if QUOTED_NAME.fullmatch(name) else prefix + name


def without_prefix(prefix, name):
    """Returns None if the name doesn't have that prefix."""
    quote = b'"' if QUOTED_NAME.fullmatch(name) else b""
    return quote + name[len(quote + prefix):] if name.startswith(quote + prefix) else None


def prefixed_git_line(old, new):
    return GIT_HEADER + _prefixed(b"a/", old) + b" " + _prefixed(b"b/", new)


def _prefixed_names(names):
    old, new = unmarked(names)
    return [b"--- " + _prefixed(b"a/", old), b"+++ " + _prefixed(b"b/", new)]


def _are_bare(names):
    """Says whether the `---` and `+++` lines lack a/ and b/, or returns None if they can't tell."""
    old, new = unmarked(names)
    old_start, new_start = (name.removeprefix(b'"')[:2] for name in (old, new))
    if NO_FILE in (old, new):
        return None if old_start == b"a/" or new_start == b"b/" else True
    return {old_start, new_start} != {b"a/", b"b/"}  # git diff -R swaps them.


# Two names on one line, wherever the first ends.
PREFIXED_NAMES = re.compile(rb'"?a/.* "?b/|"?b/.* "?a/')


def _bare_git_names(git_line, headers, names):
    """Returns the two names in git's line if they lack a/ and b/, or else None."""
    both = git_line[len(GIT_HEADER):]
    # A rename or a copy repeats its names, and never with the prefixes.
    moved = [line.split(b" ", 2)[2] for line in headers if line.startswith((b"rename ", b"copy "))]
    if len(moved) == 2 and b" ".join(moved) == both:
        return moved
    if names and b" ".join(unmarked(names)) == both:
        return unmarked(names) if _are_bare(names) else None

    # Any other commit has one name twice, so the middle space parts them, and prefixes would make
    # them differ. For two paths that git compared outside a repository, that space is a guess.
    words = both.split(b" ")
    old, new = b" ".join(words[:len(words) // 2]), b" ".join(words[len(words) // 2:])
    if len(words) % 2 or (PREFIXED_NAMES.match(both) and (moved or old != new)):
        return None
    return old, new


def add_prefixes(git_line, headers, names):
    """Returns git's line and the names as they'd be with a/ and b/, and whether they were bare."""
    if not headers and names and names[0].startswith(b"--- a/") and names[1].startswith(b"+++ b/"):
        return git_line, names, False  # Most diffs are like this, and the checks read each often.

    is_bare = _are_bare(names) if names else None
    if git_line:
        # Git's line decides for its own names, but these may be those of another file's plain diff.
        git_names = _bare_git_names(git_line, headers, names)
        if git_names:
            git_line = prefixed_git_line(*git_names)
            if all(name in (own, NO_FILE) for name, own in zip(unmarked(names), git_names)):
                is_bare = True
        elif is_bare and has_same_names(git_line, names):
            is_bare = False
        if is_bare is None:
            is_bare = git_names is not None
    return git_line, _prefixed_names(names) if is_bare and names else names, is_bare


def settle_prefixes(files):
    """Takes a created b/f or a removed a/f for a whole path, if the other plain diffs are bare."""
    # Git's diffs have no say, or --no-prefix would change a diff that a commit's message quotes.
    if {file.was_bare for file in files if not file.git_line} != {True, None}:
        return files
    return [
        file._replace(names=_prefixed_names(file.names)) if file.was_bare is None else file
        for file in files
    ]


# diff -N dates a missing file at the start of 1970, in local time. Subversion uses a word.
MISSING_FILE_TIME = re.compile(
    rb"[^\t]*\t(1970-01-01|1969-12-31"
    rb"|Thu Jan [ 0]?1 \S+ 1970|Wed Dec 31 \S+ 1969"
    rb"|0?1 Jan 1970|31 Dec 1969"
    rb"|(.*\t)?\(nonexistent\))"
)


def _is_missing(name_line, hunks):
    """Says whether a `---` or `+++` line marks its file as missing, and that side has no line."""
    return MISSING_FILE_TIME.match(name_line) and not any(
        line.startswith((b" ", name_line[:1])) for hunk in hunks for line in hunk
    )


def with_no_file(names, name_lines, hunks):
    """Puts /dev/null in place of a missing file's name, unless that would leave no name."""
    old, new = names
    if _is_missing(name_lines[1], hunks) and old != b"--- " + NO_FILE:
        return [old, b"+++ " + NO_FILE]
    if _is_missing(name_lines[0], hunks) and new != b"+++ " + NO_FILE:
        return [b"--- " + NO_FILE, new]
    return names
