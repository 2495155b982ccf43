// Says whether a patch has been applied, going by the commits in a history.
import ./fingerprints { Change }
import ./reverts { Id }
import ./verdict_rules as rules

// These are in the order that the totals give them.
pub type Verdict = applied | likely | reverted | partly | new | unknown

// All that's needed of a mailed patch or a commit. `changes` says how often each one is made.
pub data Summary {
  name: Text,
  subject: Text,
  fingerprint: Text,
  changes: Map<Change, Times>,
  is_rearrangement: Bool = false,  // It only moves lines or resizes their blanks.
}

pub type Times = Int where it >= 1

pub data Commit { id: Id?, patch: Summary, reverts: List<Id> = [] }

pub fn tally(changes: [Change]) -> Map<Change, Times> {
  claim every change: Change {
    (result.get(change) else 0) == changes.count(other => other == change)
  }

  var times = Map<Change, Times>()
  for change in changes { times[change] = (times.get(change) else 0) + 1 }
  times
}

fn Summary.times(self, change: Change) -> Int { @changes.get(change) else 0 }

// A patch with no change is matched by its fingerprint alone.
fn Summary.has_all_of(self, patch: Summary) -> Bool {
  claim result == rules.has_all_of(self, patch)

  not patch.changes.is_empty() and patch.changes.all((change, times) => @times(change) >= times)
}

fn Summary.has_patch(self, patch: Summary) -> Bool {
  claim result == rules.has_patch(self, patch)

  @fingerprint == patch.fingerprint or @has_all_of(patch)
}

fn Summary.has_some_of(self, patch: Summary) -> Bool {
  claim result == rules.has_some_of(self, patch)

  patch.changes.any((change, _) => not change.is_blank and @changes.has(change))
}

// How many of the patch's changes this has. One that's made twice has to be found twice.
pub fn Summary.share_of(self, patch: Summary) -> Int {
  patch.changes.map((change, times) => min(@times(change), times)).sum()
}

spec fn is_listed<K: Key>(index: Map<K, List<Size>>, key: K, at: Int) -> Bool {
  index.get(key) is some(positions) and any position in positions { position == at }
}

// The indexes give the positions of the commits that have each ID, fingerprint and change.
pub type History {
  pub readonly commits: List<Commit> = [],
  pub readonly reverted: Set<Id>,
  pub readonly has_refused: Bool,
  pub readonly refused_ids: Set<Id>,
  by_id: Map<Id, List<Size>> = Map(),
  by_fingerprint: Map<Text, List<Size>> = Map(),
  by_change: Map<Change, List<Size>> = Map(),
}
  claim every commit in @commits {
    every id in commit.reverts { @reverted.has(id) }
  }
  claim every at, commit in @commits {
    if commit.id is some(id) { is_listed(@by_id, id, at) }
  }
  claim every id, positions in @by_id {
    every at in positions { at < @commits.size and @commits[at].id == id }
  }
  claim every at, commit in @commits { is_listed(@by_fingerprint, commit.patch.fingerprint, at) }
  claim every at, commit in @commits {
    every change, _ in commit.patch.changes { is_listed(@by_change, change, at) }
  }

pub fn History.new(
  take commits: List<Commit>,
  take reverted: Set<Id>,
  has_refused: Bool,
  take refused_ids: Set<Id> = Set(),
) -> History {
  require commits.all(commit => commit.reverts.all(id => reverted.has(id)))
  claim identical(result.commits, commits) and identical(result.reverted, reverted)
  claim result.has_refused == has_refused and identical(result.refused_ids, refused_ids)

  var by_id = Map<Id, List<Size>>()
  var by_fingerprint = Map<Text, List<Size>>(), by_change = Map<Change, List<Size>>()
  for at, commit in commits {
    if commit.id is some(id) { by_id.get_or_insert(id, []).push(at) }
    by_fingerprint.get_or_insert(commit.patch.fingerprint, []).push(at)
    for change, _ in commit.patch.changes { by_change.get_or_insert(change, []).push(at) }
  }

  History { commits, reverted, has_refused, refused_ids, by_id, by_fingerprint, by_change }
}

fn History.is_undone(self, commit: Commit) -> Bool {
  claim result == rules.is_undone(self, commit)

  commit.id is some(id) and @reverted.has(id)
}

fn History.reverts_patch(self, commit: Commit, patch: Summary) -> Bool {
  claim result == rules.reverts_patch(self, commit, patch)

  commit.reverts.any(id => @with_id(id).any(at => @commits[at].patch.has_patch(patch)))
}

// A reverted commit can't show that it has a rearrangement if its file was refused, or if git
// worded that in another way than the mail does.
fn History.may_revert_patch(self, commit: Commit, patch: Summary) -> Bool {
  claim result == rules.may_revert_patch(self, commit, patch)

  if not patch.is_rearrangement { return false }
  is_refused = commit.reverts.any(id => @refused_ids.has(id))
  is_reworded = commit.patch.fingerprint != patch.fingerprint
    and commit.reverts.any(id => @with_id(id).any(at => @commits[at].patch.is_rearrangement))
  (is_refused or is_reworded) and commit.patch.has_patch(patch)
}

// What the reverts make of a commit, for one patch. A rearrangement can read the same backwards, so
// a commit that has the patch may be the very one that took it out.
type Role =
  | undone           // Another commit reverts it.
  | revert           // It reverts a commit that has the patch.
  | presumed_revert  // It has the patch, and reverts a commit that can't show whether it does too.
  | ordinary

fn History.role(self, commit: Commit, patch: Summary) -> Role {
  if @is_undone(commit) { return :undone }
  if @reverts_patch(commit, patch) { return :revert }
  if @may_revert_patch(commit, patch) { :presumed_revert } else { :ordinary }
}

// A presumed revert is shown in place of the commit that it undid.
table can_support(role: Role, verdict: Verdict) -> Bool {
  :ordinary                   | :applied or :likely => true
  :undone or :presumed_revert | :reverted           => true
  :ordinary or :revert        | :partly             => true
  _                           | _                   => false
}

fn History.supports(self, verdict: Verdict, patch: Summary, commit: Commit) -> Bool {
  claim result == rules.supports(self, verdict, patch, commit)

  if not can_support(@role(commit, patch), verdict) { return false }
  match verdict {
    :applied => commit.patch.fingerprint == patch.fingerprint
    :likely => commit.patch.has_all_of(patch)
    :reverted => commit.patch.has_patch(patch)
    :partly => commit.patch.has_some_of(patch)
    :new | :unknown => false
  }
}

fn History.with_id(self, id: Id) -> [Size] {
  from self

  if @by_id.get(id) is some(positions) { positions } else { [] }
}

fn History.with_fingerprint(self, fingerprint: Str) -> [Size] {
  if @by_fingerprint.get(fingerprint) is some(positions) { positions } else { [] }
}

fn History.with_change(self, change: Change) -> [Size] {
  from self

  if @by_change.get(change) is some(positions) { positions } else { [] }
}

// A commit that has all of a patch's changes has the rarest of them.
fn History.with_rarest_change(self, patch: Summary) -> [Size] {
  claim every at, commit in @commits {
    if rules.has_all_of(commit.patch, patch) { result.has(at) }
  }

  changes = patch.changes.keys()
  rarest = changes.min_by(change => @with_change(change).size) else return []
  @with_change(rarest)
}

// The commits that are worth a look, so that a patch needn't be compared with them all.
fn History.candidates(self, verdict: Verdict, patch: Summary) -> List<Size> {
  claim every at, commit in @commits {
    if rules.supports(self, verdict, patch, commit) { result.has(at) }
  }

  match verdict {
    :applied => @with_fingerprint(patch.fingerprint)
    :likely => @with_rarest_change(patch)
    :reverted => @with_fingerprint(patch.fingerprint) + @with_rarest_change(patch)
    :partly => {
      changes = patch.changes.keys().filter(change => not change.is_blank)
      changes.flat_map(change => @with_change(change))
    }
    :new | :unknown => []
  }
}

// These are the positions of just the commits that support the verdict, each once and in order.
pub spec fn History.are_supporters(
  self,
  positions: [Size],
  verdict: Verdict,
  patch: Summary,
) -> Bool {
  (every at in 1..positions.size { positions[at - 1] < positions[at] })
    and (every at in positions {
      at < @commits.size and rules.supports(self, verdict, patch, @commits[at])
    })
    and (every at, commit in @commits {
      if rules.supports(self, verdict, patch, commit) { positions.has(at) }
    })
}

fn History.supporters(self, verdict: Verdict, patch: Summary) -> List<Size> {
  claim @are_supporters(result, verdict, patch)

  var positions = @candidates(verdict, patch)
  positions.sort()
  positions.dedup()
  prove every at, commit in @commits {
    if rules.supports(self, verdict, patch, commit) { positions.has(at) }
  }

  positions.filter(at => @supports(verdict, patch, @commits[at]))
}

// `positions` says which of the history's commits fit the verdict.
pub data Finding { verdict: Verdict, positions: List<Size> = [] }

pub fn History.judge(self, patch: Summary) -> Finding {
  // It's the first verdict that a commit supports, with all the commits that do.
  claim @are_supporters(result.positions, result.verdict, patch)
  claim result.positions.is_empty() == (result.verdict is :new | :unknown)
  claim every verdict: Verdict {
    if Int(verdict) < Int(result.verdict) {
      every commit in @commits { not rules.supports(self, verdict, patch, commit) }
    }
  }

  claim if result.verdict == :unknown { @has_refused }

  // No mail is closed for a patch that isn't there, or was taken out again.
  claim if result.verdict == :applied {
    any commit in @commits {
      commit.patch.fingerprint == patch.fingerprint and not rules.is_undone(self, commit)
    }
  }

  // Nor is one closed for a commit that's followed by its revert alone, whatever that revert holds.
  claim if @commits is [first, second] and first.id is some(id) and second.reverts.has(id) {
    if rules.has_patch(first.patch, patch) { result.verdict == :reverted }
  }

  // No patch is applied a second time because it was overlooked.
  claim if result.verdict == :new {
    not @has_refused and every commit in @commits {
      commit.patch.fingerprint != patch.fingerprint and not rules.has_all_of(commit.patch, patch)
    }
  }

  for verdict in [Verdict.applied, :likely, :reverted, :partly] {
    positions = @supporters(verdict, patch)
    if not positions.is_empty() { return Finding { verdict, positions } }
  }

  Finding { verdict: if @has_refused { :unknown } else { :new } }
}
