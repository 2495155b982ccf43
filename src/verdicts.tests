// Tries the verdicts against a slow model, which compares each patch with every commit.

// There are few changes, fingerprints and IDs, so that they often match. Change 0 is blank.
type Small = u8 where it <= 3
type Several<T> = List<T> where it.size <= 4

data Drawn {
  id: Small?,
  fingerprint: Small,
  changes: Several<Small>,
  reverts: Several<Small> = [],
  is_rearrangement: Bool = false,
}

fn summary(fingerprint: u8, changes: [Small], is_rearrangement: Bool = false) -> Summary {
  Summary {
    name: "p",
    subject: "",
    fingerprint: "{fingerprint}",
    changes: tally(changes.map(number => Change { digest: [number], is_blank: number == 0 })),
    is_rearrangement,
  }
}

fn ids_of(numbers: [Small]) -> List<Id> { numbers.map(id => List.filled(1, u8(id))) }

// `reverted` is what the files that aren't among the commits revert.
fn history_of(
  commits: [Drawn],
  reverted: [Small],
  has_refused: Bool = false,
  refused: [Small] = [],
) -> History {
  History(
    commits.map(drawn => Commit {
      id: drawn.id.map(id => List.filled(1, u8(id))),
      patch: summary(drawn.fingerprint, drawn.changes, drawn.is_rearrangement),
      reverts: ids_of(drawn.reverts),
    }),
    Set.of(ids_of(reverted) + commits.flat_map(drawn => ids_of(drawn.reverts))),
    has_refused,
    Set.of(ids_of(refused)),
  )
}

// Crosses off one of the commit's changes for each of the patch's that's found.
fn found_in(commit: Drawn, patch: Drawn) -> List<Small> {
  var left: List<Small> = commit.changes, found = List<Small>()
  for change in patch.changes {
    if left.find(change) is some(at) { found.push(left.remove(at)) }
  }

  found
}

// What the commit would make of the patch, if no commit reverted any other.
fn matches(commit: Drawn, patch: Drawn) -> List<Verdict> {
  found = found_in(commit, patch)
  var verdicts = List<Verdict>()
  if commit.fingerprint == patch.fingerprint { verdicts.push(:applied) }
  if found.size > 0 and found.size == patch.changes.size { verdicts.push(:likely) }
  if found.any(change => change != 0) { verdicts.push(:partly) }
  verdicts
}

fn model_verdicts(
  commit: Drawn,
  patch: Drawn,
  commits: [Drawn],
  reverted: [Small],
  refused: [Small],
) -> List<Verdict> {
  holders = commits.filter(other => matches(other, patch).any(verdict => verdict != :partly))
  if (reverted + commits.flat_map(other => other.reverts)).any(id => commit.id == id) {
    return if holders.has(commit) { [:reverted] } else { [] }
  }

  targets = commits.filter(other => commit.reverts.any(id => other.id == id))
  verdicts = matches(commit, patch)
  if targets.any(target => holders.has(target)) {
    return verdicts.filter(verdict => verdict == :partly)
  }

  if patch.is_rearrangement and holders.has(commit) {
    if refused.any(id => commit.reverts.has(id)) { return [:reverted] }
    if targets.any(target => target.is_rearrangement) and not verdicts.has(:applied) {
      return [:reverted]
    }
  }

  verdicts
}

test "a patch gets the first verdict that fits, with all the commits that fit it" (
  patch: Drawn,
  commits: Several<Drawn>,
  reverted: Several<Small>,
  has_refused: Bool,
  refused: Several<Small>,
) {
  fitted = commits.map(commit => model_verdicts(commit, patch, commits, reverted, refused))
  in_order = [Verdict.applied, :likely, :reverted, :partly]
  last_resort = if has_refused { Verdict.unknown } else { :new }
  verdict = in_order.first_where(first => fitted.any(all => all.has(first))) else last_resort

  history = history_of(commits, reverted, has_refused, refused)
  mailed = summary(patch.fingerprint, patch.changes, patch.is_rearrangement)
  finding = history.judge(mailed)
  expect finding.verdict == verdict
  expect finding.positions.map(at => Int(at))
    == List.filled_by(commits.size, at => at).filter(at => fitted[at].has(verdict))
  expect history.commits.map(commit => commit.patch.share_of(mailed))
    == commits.map(commit => found_in(commit, patch).size)
}

test "a patch with no change is matched by its fingerprint alone" {
  commits = [Drawn { id: 1, fingerprint: 1, changes: [] }]
  expect history_of(commits, []).judge(summary(1, [])).verdict == :applied
  expect history_of(commits, [1]).judge(summary(1, [])).verdict == :reverted
  expect history_of(commits, each([1], [2])).judge(summary(2, [])).verdict == :new
}

test "blank lines count only if the commit has all the changes, or another of them" {
  history = history_of([Drawn { id: none, fingerprint: 1, changes: [0, 1] }], [])
  expect history.judge(summary(2, [0])).verdict == :likely
  expect history.judge(summary(2, each([0, 0], [0, 2]))).verdict == :new
  expect history.judge(summary(2, [0, 1, 2])).verdict == :partly
}

test "some of the changes in an undone commit count for nothing" {
  history = history_of([Drawn { id: 1, fingerprint: 1, changes: [1] }], [1])
  expect history.judge(summary(2, [1, 2])) == Finding { verdict: :new }
}

test "a revert counts unless a commit that it reverts has the patch too" {
  (undone, verdict) = each(
    (Drawn { id: 1, fingerprint: 1, changes: [2] }, Verdict.reverted),
    (Drawn { id: 1, fingerprint: 2, changes: [1, 2] }, Verdict.reverted),
    (Drawn { id: 1, fingerprint: 2, changes: [2] }, Verdict.applied),
  )

  revert = Drawn { id: 2, fingerprint: 1, changes: [1], reverts: [3, 1] }
  expect history_of([revert, undone], []).judge(summary(1, [1])).verdict == verdict
  expect history_of([revert], []).judge(summary(1, [1])).verdict == :applied
}

test "a patch that reads the same backwards stays reverted when its revert is reverted" {
  commit = Drawn { id: 1, fingerprint: 1, changes: [1] }
  commits = [
    commit,
    Drawn { ..commit, id: 2, reverts: [1] },
    Drawn { ..commit, id: 3, reverts: [2] },
  ]
  expect history_of(commits, []).judge(summary(1, [1]))
    == Finding { verdict: :reverted, positions: [0, 1] }
}
