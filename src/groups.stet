// Groups the patches that share a fingerprint.
import printf

pub data Member { name: Text, fingerprint: Text }

// The groups are in the order of their first patches.
pub fn by_fingerprint(patches: [Member]) -> Map<Text, List<Member>> {
  // A group is exactly the patches that have its fingerprint, and no patch is left without one.
  claim every fingerprint, group in result {
    group.size > 0 and group == patches.filter(patch => patch.fingerprint == fingerprint)
  }

  claim every patch in patches { result.has(patch.fingerprint) }

  // Nobody is told that two patches are the same when their fingerprints differ.
  claim every _, group in result {
    every a in group {
      every b in group { a.fingerprint == b.fingerprint }
    }
  }

  patches.group_by(patch => patch.fingerprint)
}

type Group = MapEntry<Text, List<Member>>

// The fingerprints that are shared come first.
fn in_printed_order(patches: [Member]) -> List<Group> {
  // Sorting doesn't lose, repeat or alter a group.
  claim is_permutation(result, by_fingerprint(patches).entry_list())
  claim result.all_distinct(group => group.key)
  claim every group in result {
    group.value == patches.filter(patch => patch.fingerprint == group.key)
  }

  claim every patch in patches { result.any(group => group.key == patch.fingerprint) }

  by_fingerprint(patches).entry_list().sorted_by(group => group.value.size == 1)
}

spec fn name_line(patch: Member) -> [u8] {
  // Whatever a file is called, it can't add a line, and so pass for another patch or group.
  claim result.count(byte => byte == '\n') == 1

  "  {printf.replace_control_chars(patch.name)}\n".bytes
}

spec fn group_lines(group: Group) -> [u8] {
  count = group.value.size
  note = " is shared by ".bytes + decimal_with_commas(count) + " patches".bytes
  group.key.bytes + (if count > 1 { note } else { [] }) + ['\n'] + group.value.flat_map(name_line)
}

fn listing(groups: [Group]) -> Text {
  claim result.bytes == groups.flat_map(group_lines)

  var text = ""
  for group in groups {
    text.add(group.key)
    if group.value.size > 1 {
      text.add(" is shared by {group.value.size.with_commas()} patches")
    }

    text.add("\n")
    for patch in group.value { text.add("  {printf.replace_control_chars(patch.name)}\n") }
  }

  text
}

fn totals(patch_count: Size, groups: [Group]) -> Text {
  shared_count = groups.count(group => group.value.size > 1)
  "{patch_count.with_noun("patch", "patches")}, {groups.size.with_noun("fingerprint")}"
    + ", {shared_count.with_commas()} shared\n"
}

// Lists each fingerprint above its patches, and then counts them.
pub fn report(patches: [Member]) -> Text {
  spec printed = in_printed_order(patches)
  claim result.bytes == printed.flat_map(group_lines) + totals(patches.size, printed).bytes

  groups = in_printed_order(patches)
  listing(groups) + totals(patches.size, groups)
}
