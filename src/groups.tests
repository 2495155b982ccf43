fn members(pairs: [(Str, Str)]) -> List<Member> {
  pairs.map(((name, fingerprint)) => Member { name, fingerprint })
}

test "shared fingerprints come first, and each group keeps its order" {
  patches = members([("a", "01"), ("b", "02"), ("c", "03"), ("d", "02"), ("e", "02")])
  expect report(patches) == """
    02 is shared by 3 patches
      b
      d
      e
    01
      a
    03
      c
    5 patches, 3 fingerprints, 1 shared

    """
}

expect report([]) == "0 patches, 0 fingerprints, 0 shared\n"

test "a file's name can't add a line to the report" {
  expect report(members([("a\nb", "01")])) == "01\n  a\u{fffd}b\n1 patch, 1 fingerprint, 0 shared\n"
}
