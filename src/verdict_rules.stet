// Says which commits belong below a verdict. Only claims use this, and it shares no code with
// verdicts.stet, where the method of the same name is proved to give each of these answers.
import ./verdicts { Commit, History, Summary, Verdict }

// The commit makes each of the patch's changes at least as often, and there is one.
pub spec fn has_all_of(commit: Summary, patch: Summary) -> Bool {
  patch.changes.size > 0 and every change, times in patch.changes {
    commit.changes.get(change) is some(found) and found >= times
  }
}

pub spec fn has_patch(commit: Summary, patch: Summary) -> Bool {
  commit.fingerprint == patch.fingerprint or has_all_of(commit, patch)
}

pub spec fn has_some_of(commit: Summary, patch: Summary) -> Bool {
  any change, _ in patch.changes { commit.changes.has(change) and not change.is_blank }
}

pub spec fn is_undone(history: History, commit: Commit) -> Bool {
  any id in history.reverted { commit.id == id }
}

// The commit reverts one that has the patch.
pub spec fn reverts_patch(history: History, commit: Commit, patch: Summary) -> Bool {
  any other in history.commits {
    other.id is some(id) and commit.reverts.has(id) and has_patch(other.patch, patch)
  }
}

// The commit has a rearrangement, and reverts one that can't show whether it has that too.
pub spec fn may_revert_patch(history: History, commit: Commit, patch: Summary) -> Bool {
  is_refused = any id in commit.reverts { history.refused_ids.has(id) }
  is_reworded = commit.patch.fingerprint != patch.fingerprint and any other in history.commits {
    other.id is some(id) and commit.reverts.has(id) and other.patch.is_rearrangement
  }

  patch.is_rearrangement and has_patch(commit.patch, patch) and (is_refused or is_reworded)
}

// The commit belongs below the verdict, if that's the one that the patch gets.
pub spec fn supports(history: History, verdict: Verdict, patch: Summary, commit: Commit) -> Bool {
  if is_undone(history, commit) {
    verdict == :reverted and has_patch(commit.patch, patch)
  } else if reverts_patch(history, commit, patch) {
    verdict == :partly and has_some_of(commit.patch, patch)
  } else if may_revert_patch(history, commit, patch) {
    verdict == :reverted
  } else {
    (verdict == :applied and commit.patch.fingerprint == patch.fingerprint)
      or (verdict == :likely and has_all_of(commit.patch, patch))
      or (verdict == :partly and has_some_of(commit.patch, patch))
  }
}
