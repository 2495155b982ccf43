// Says whether a patch has been applied, going by the commits in a history.
import ./fingerprints { Change }
import ./reverts { Id }

// These are in the order that the totals give them.
pub type Verdict = applied | likely | reverted | partly | new | unknown

// All that's needed of a mailed patch or a commit. `changes` says how often each one is made.
pub data Summary { name: Text, subject: Text, fingerprint: Text, changes: Map<Change, Times> }

pub type Times = Int where it >= 1

pub data Commit { id: Id?, patch: Summary }

pub fn tally(changes: [Change]) -> Map<Change, Times> {
  claim every change: Change {
    (result.get(change) else 0) == changes.count(other => other == change)
  }

  var times = Map<Change, Times>()
  for change in changes { times[change] = (times.get(change) else 0) + 1 }
  times
}

fn Summary.times(self, change: Change) -> Int { @changes.get(change) else 0 }

// A patch with no change is matched by its fingerprint alone.
fn Summary.has_all_of(self, patch: Summary) -> Bool {
  not patch.changes.is_empty() and patch.changes.all((change, times) => @times(change) >= times)
}

fn Summary.has_some_of(self, patch: Summary) -> Bool {
  patch.changes.any((change, _) => not change.is_blank and @changes.has(change))
}

// How many of the patch's changes this has. One that's made twice has to be found twice.
pub fn Summary.share_of(self, patch: Summary) -> Int {
  patch.changes.map((change, times) => min(@times(change), times)).sum()
}

// The indexes give the positions of the commits that have each fingerprint and each change.
pub type History {
  pub readonly commits: List<Commit> = [],
  pub readonly reverted: Set<Id>,
  pub readonly has_refused: Bool,
  by_fingerprint: Map<Text, List<Size>> = Map(),
  by_change: Map<Change, List<Size>> = Map(),
}

pub fn History.new(
  take commits: List<Commit>,
  take reverted: Set<Id>,
  has_refused: Bool,
) -> History {
  var by_fingerprint = Map<Text, List<Size>>(), by_change = Map<Change, List<Size>>()
  for at, commit in commits {
    by_fingerprint.get_or_insert(commit.patch.fingerprint, []).push(at)
    for change, _ in commit.patch.changes { by_change.get_or_insert(change, []).push(at) }
  }

  History { commits, reverted, has_refused, by_fingerprint, by_change }
}

fn History.stands(self, commit: Commit) -> Bool {
  not (commit.id is some(id) and @reverted.has(id))
}

fn History.fits(self, verdict: Verdict, patch: Summary, commit: Commit) -> Bool {
  is_same = commit.patch.fingerprint == patch.fingerprint
  match verdict {
    :applied => @stands(commit) and is_same
    :likely => @stands(commit) and commit.patch.has_all_of(patch)
    :reverted => not @stands(commit) and (is_same or commit.patch.has_all_of(patch))
    :partly => @stands(commit) and commit.patch.has_some_of(patch)
    :new | :unknown => false
  }
}

fn History.with_fingerprint(self, fingerprint: Str) -> [Size] {
  if @by_fingerprint.get(fingerprint) is some(positions) { positions } else { [] }
}

fn History.with_change(self, change: Change) -> [Size] {
  from self

  if @by_change.get(change) is some(positions) { positions } else { [] }
}

// A commit that has all of a patch's changes has the rarest of them.
fn History.with_rarest_change(self, patch: Summary) -> [Size] {
  changes = patch.changes.keys()
  rarest = changes.min_by(change => @with_change(change).size) else return []
  @with_change(rarest)
}

// The commits that are worth a look, so that a patch needn't be compared with them all.
fn History.candidates(self, verdict: Verdict, patch: Summary) -> List<Size> {
  match verdict {
    :applied => @with_fingerprint(patch.fingerprint)
    :likely => @with_rarest_change(patch)
    :reverted => @with_fingerprint(patch.fingerprint) + @with_rarest_change(patch)
    :partly => {
      changes = patch.changes.keys().filter(change => not change.is_blank)
      changes.flat_map(change => @with_change(change))
    }
    :new | :unknown => []
  }
}

fn History.fitting(self, verdict: Verdict, patch: Summary) -> List<Size> {
  var positions = @candidates(verdict, patch)
  positions.sort()
  positions.dedup()
  positions.filter(at => @fits(verdict, patch, @commits[at]))
}

// `positions` says which of the history's commits fit the verdict.
pub data Finding { verdict: Verdict, positions: List<Size> = [] }

pub fn History.judge(self, patch: Summary) -> Finding {
  for verdict in [Verdict.applied, :likely, :reverted, :partly] {
    positions = @fitting(verdict, patch)
    if not positions.is_empty() { return Finding { verdict, positions } }
  }

  Finding { verdict: if @has_refused { :unknown } else { :new } }
}
