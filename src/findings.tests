import system
import ./fingerprints { Change }
import ./verdicts { Commit }

// Each letter is a change, and the letters together are the fingerprint.
fn summary(name: Str, subject: Str, letters: Str) -> Summary {
  changes = letters.bytes.map(letter => Change { digest: [letter], is_blank: false })
  Summary { name, subject, fingerprint: letters, changes: verdicts.tally(changes) }
}

test "each verdict is above the commits that fit it, and the totals give all six" {
  commits: List<Commit> = [
    Commit { id: none, patch: summary("1", "One", "ab") },
    Commit { id: none, patch: summary("2", "", "b") },
    Commit { id: copy "3".bytes, patch: summary("3", "Three", "c") },
  ]

  patches = [
    summary("a", "A", "b"),
    summary("b", "", "a"),
    summary("c", "C", "c"),
    summary("d", "D", "abb"),
    summary("e", "E", "e"),
    summary("f", "F", "f"),
  ]

  expect report(patches, History(commits, Set.of([copy "3".bytes]), false)) == """
    applied: a: A
      2
    likely: b
      1: One
    reverted: c: C
      3: Three
    partly: d: D
      2 of 3 changes in 1: One
      1 of 3 changes in 2
    new: e: E
    new: f: F
    6 patches: 1 applied, 1 likely, 1 reverted, 1 partly, 2 new, 0 unknown

    """
}

test "an empty inbox has only totals" {
  expect report([], History([], Set(), each(false, true)))
    == "0 patches: 0 applied, 0 likely, 0 reverted, 0 partly, 0 new, 0 unknown\n"
}

test "a subject is printed as safely as a name" {
  odd = system.decode_file_name(concat(["a\nnew: b\t", [0x1b, 0xff]]))
  shown = "a\u{fffd}new: b\u{fffd}\u{fffd}\u{fffd}"
  expect report([summary(odd, odd, "a")], History([], Set(), true)) == """
    unknown: {shown}: {shown}
    1 patch: 0 applied, 0 likely, 0 reverted, 0 partly, 0 new, 1 unknown

    """
}
