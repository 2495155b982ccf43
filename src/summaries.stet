// Reads what the verdicts need from the files of a folder that has been surveyed.
import grants
import ./fingerprints
import ./groups { Member }
import ./rearrangements
import ./reverts { Id }
import ./subjects
import ./survey { Survey }
import ./verdicts { Commit, History, Summary }

spec fn is_of(found: Summary, patch: Member) -> Bool {
  found.name == patch.name and found.fingerprint == patch.fingerprint
}

fn summary(patch: Member, contents: [u8]) -> Summary {
  claim if succeeds { is_of(result, patch) }

  Summary {
    name: patch.name,
    subject: subjects.of_mail(contents),
    fingerprint: patch.fingerprint,
    changes: verdicts.tally(fingerprints.changes_of(contents)),
    is_rearrangement: rearrangements.is_rearrangement(contents),
  }
}

pub fn of_inbox(folder: grants.Readable, found: Survey) -> List<Summary> {
  claim if succeeds {
    result.size == found.patches.size
      and every at, patch in found.patches { is_of(result[at], patch) }
  }

  found.patches.map(patch => summary(patch, folder.read(patch.name)))
}

data SkippedAndRefusedIds {
  reverted: List<Id> = [],   // The commits that those files revert.
  refused: Set<Id> = Set(),  // The commits whose own files were refused.
}

// A commit that was skipped or refused may still give its ID, and say what it reverts.
fn ids_in_skipped_and_refused(folder: grants.Readable, found: Survey) -> SkippedAndRefusedIds {
  claim if succeeds {
    every reverts.ids_in(_) returned read_ids {
      every id in read_ids.reverted { result.reverted.has(id) }
    }
  }

  // Reading a pipe could wait forever.
  files = folder.list(".").filter(file => file.stat.kind == :file)
  names = Set.of(files.map(file => file.name))

  var all_ids = SkippedAndRefusedIds {}
  for name in found.skipped {
    if names.has(name) {
      all_ids.reverted.append(reverts.ids_in(folder.read(name)).reverted)
    }
  }

  for refusal in found.refused {
    if not names.has(refusal.name) { continue }

    // That it can't be read may be why it was refused, which the user is told.
    contents = folder.read(refusal.name) catch _ { continue }
    ids = reverts.ids_in(contents)
    all_ids.reverted.extend(ids.reverted)
    if ids.own is some(id) { all_ids.refused.add(id) }
  }

  all_ids
}

pub fn of_history(folder: grants.Readable, found: Survey) -> History {
  claim if succeeds {
    result.commits.size == found.patches.size
      and every at, patch in found.patches { is_of(result.commits[at].patch, patch) }
  }

  claim if succeeds { result.has_refused == not found.refused.is_empty() }

  // No revert that was read is forgotten.
  claim if succeeds {
    every reverts.ids_in(_) returned ids {
      every id in ids.reverted { result.reverted.has(id) }
    }
  }

  skipped_and_refused = ids_in_skipped_and_refused(folder, found)
  var commits = List<Commit>(), reverted = Set.of(skipped_and_refused.reverted)
  for patch in found.patches {
    contents = folder.read(patch.name)
    ids = reverts.ids_in(contents)
    reverted.extend(ids.reverted)
    commits.push(Commit { id: ids.own, patch: summary(patch, contents), reverts: ids.reverted })
  }

  History(commits, reverted, not found.refused.is_empty(), skipped_and_refused.refused)
}
