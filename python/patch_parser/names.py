"""The names of the files in a diff, and how they count.

A diff has two names, the old and the new. They count as git writes them: with a/ and b/, and with
/dev/null for a file that's missing. Names that lack a/ and b/ are called bare.
"""
import re

GIT_HEADER = b"diff --git "
NO_FILE = b"/dev/null"


def are_name_lines(line, next_line):
    return line.startswith(b"--- ") and next_line.startswith(b"+++ ")


def split_name_line(line):
    """Returns the name in a `---` or `+++` line, and the date or other note that follows it."""
    name, _, note = line[len(b"--- "):].partition(b"\t")
    return name, note


def may_name(text, path):
    """Says whether the text has this path, though either may lack the other's top folders."""
    text, path = (each.partition(b"\t")[0].strip(b'"\r') for each in (text, path))
    unprefixed = text[2:] if text.startswith((b"a/", b"b/")) else text
    return text != NO_FILE and (
        b"/" + path + b" " in b"/" + text + b" " or path.endswith(b"/" + unprefixed)
    )


def git_line_has(git_line, names):
    old, new = names
    return (
        (old == NO_FILE or git_line.startswith(GIT_HEADER + old + b" "))
        and (new == NO_FILE or git_line.endswith(b" " + new))
    )


# git and diff put a name in quotes only if it has an escape or a space.
QUOTED_NAME = re.compile(rb'"(?=.*[\\ ]).*"')


def _with_prefix(prefix, name):
    if name == NO_FILE:
        return name
    return b'"' + prefix + name[1:] if QUOTED_NAME.fullmatch(name) else prefix + name


def without_prefix(prefix, name):
    """Returns None if the name doesn't have that prefix."""
    quote = b'"' if QUOTED_NAME.fullmatch(name) else b""
    return quote + name[len(quote + prefix):] if name.startswith(quote + prefix) else None


def _with_prefixes(names):
    old, new = names
    return _with_prefix(b"a/", old), _with_prefix(b"b/", new)


def prefixed_git_line(bare_names):
    return GIT_HEADER + b" ".join(_with_prefixes(bare_names))


def _look_prefixed(names):
    old, new = names
    starts = old.removeprefix(b'"')[:2], new.removeprefix(b'"')[:2]
    if NO_FILE in names:
        return starts[0] == b"a/" or starts[1] == b"b/"
    return starts in ((b"a/", b"b/"), (b"b/", b"a/"))  # git diff -R swaps them.


def _are_bare(names, others_are_bare):
    """Beside /dev/null, an a/ or a b/ could be a folder, so there the other names decide."""
    return (others_are_bare and NO_FILE in names) or not _look_prefixed(names)


def _plain_diffs_are_bare(diffs):
    """Says whether one of the plain diffs shows that it's bare, and none shows that it isn't."""
    has_bare = False
    for diff in diffs:
        # Git's diffs have no say, or --no-prefix would change a diff that a commit's message quotes.
        if diff.git_line:
            continue
        if not _look_prefixed(diff.names):
            has_bare = True
        elif NO_FILE not in diff.names:
            return False
    return has_bare


# Two names on one line, wherever the first ends.
PREFIXED_NAMES = re.compile(rb'"?a/.* "?b/|"?b/.* "?a/')


def _bare_names_in_git_line(diff):
    """Returns the two names in git's line if they're bare, or else None."""
    both = diff.git_line[len(GIT_HEADER):]
    # A rename or a copy repeats its names, and never with the prefixes.
    moved = [
        line.split(b" ", 2)[2] for line in diff.header if line.startswith((b"rename ", b"copy "))
    ]
    if len(moved) == 2 and b" ".join(moved) == both:
        return moved
    if diff.names and b" ".join(diff.names) == both:
        return None if _look_prefixed(diff.names) else diff.names

    # Any other commit has one name twice, so the middle space parts them, and prefixes would make
    # them differ. For two paths that git compared outside a repository, that space is a guess.
    words = both.split(b" ")
    old, new = b" ".join(words[:len(words) // 2]), b" ".join(words[len(words) // 2:])
    if len(words) % 2 or (PREFIXED_NAMES.match(both) and (moved or old != new)):
        return None
    return old, new


def _add_prefixes_to_git_diff(diff):
    """Git's line decides for its own file, but the names below it may be another's plain diff."""
    bare_names = _bare_names_in_git_line(diff)
    if bare_names:
        diff.git_line = prefixed_git_line(bare_names)
    if not diff.names:
        return

    if bare_names:
        old, new = diff.names
        are_its_own = old in (bare_names[0], NO_FILE) and new in (bare_names[1], NO_FILE)
        are_bare = are_its_own or _are_bare(diff.names, others_are_bare=True)
    else:
        are_bare = not (_look_prefixed(diff.names) or git_line_has(diff.git_line, diff.names))
    if are_bare:
        diff.names = _with_prefixes(diff.names)


# diff -N dates a missing file at the start of 1970, in local time. Subversion uses a word.
MISSING_FILE_NOTE = re.compile(
    rb"1970-01-01|1969-12-31"
    rb"|Thu Jan [ 0]?1 \S+ 1970|Wed Dec 31 \S+ 1969"
    rb"|0?1 Jan 1970|31 Dec 1969"
    rb"|(.*\t)?\(nonexistent\)"
)


def _is_missing(note, hunks, mark):
    """Says whether one side's file is missing. `mark` begins the lines that only that side has."""
    return MISSING_FILE_NOTE.match(note) and not any(
        line.startswith((b" ", mark)) for hunk in hunks for line in hunk
    )


def _with_no_file(diff):
    """Returns the names with /dev/null for a missing file, unless that would leave no name."""
    (old, new), (old_note, new_note) = diff.names, diff.name_notes
    if old != NO_FILE and _is_missing(new_note, diff.hunks, b"+"):
        return old, NO_FILE
    if new != NO_FILE and _is_missing(old_note, diff.hunks, b"-"):
        return NO_FILE, new
    return diff.names


def normalize_names(diffs):
    """Puts the names and git's line of each of a patch's diffs in the form in which they count."""
    plain_diffs_are_bare = _plain_diffs_are_bare(diffs)
    for diff in diffs:
        if diff.git_line:
            _add_prefixes_to_git_diff(diff)
        elif _are_bare(diff.names, others_are_bare=plain_diffs_are_bare):
            diff.names = _with_prefixes(diff.names)

        # This comes second, since it takes both names to show whether they have prefixes.
        if diff.names and any(diff.name_notes):
            diff.names = _with_no_file(diff)
