// Groups the patches that share a fingerprint.
import printf

pub data Member { name: Text, fingerprint: Text }

// The groups are in the order of their first patches.
pub fn by_fingerprint(patches: [Member]) -> Map<Text, List<Member>> {
  // A group is exactly the patches that have its fingerprint, and no patch is left without one.
  claim every fingerprint, group in result {
    group.size > 0 and group == patches.filter(patch => patch.fingerprint == fingerprint)
  }

  claim every patch in patches { result.has(patch.fingerprint) }

  // Nobody is told that two patches are the same when their fingerprints differ.
  claim every _, group in result {
    every a in group {
      every b in group { a.fingerprint == b.fingerprint }
    }
  }

  patches.group_by(patch => patch.fingerprint)
}

// Lists each fingerprint above its patches, beginning with the fingerprints that are shared.
pub fn report(patches: [Member]) -> Text {
  groups = by_fingerprint(patches).entry_list()
  var text = ""
  for group in groups.sorted_by(group => group.value.size == 1) {
    text.add(group.key)
    if group.value.size > 1 {
      text.add(" is shared by {group.value.size.with_commas()} patches")
    }

    text.add("\n")
    for patch in group.value { text.add("  {printf.replace_control_chars(patch.name)}\n") }
  }

  shared_count = groups.count(group => group.value.size > 1)
  text.add("{patches.size.with_noun("patch", "patches")}, {groups.size.with_noun("fingerprint")}")
  text.add(", {shared_count.with_commas()} shared\n")
  text
}
