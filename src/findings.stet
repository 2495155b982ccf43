// Reports the verdict on each patch in the inbox.
import printf
import ./verdicts { Finding, History, Summary, Verdict }

fn label(patch: Summary) -> Text {
  // Whatever a name or a subject holds, it can't add a line, and so pass for another verdict.
  claim not result.bytes.has('\n')

  name = printf.replace_control_chars(patch.name)
  if patch.subject.is_empty() { return name }
  "{name}: {printf.replace_control_chars(patch.subject)}"
}

fn commit_line(verdict: Verdict, patch: Summary, commit: Summary) -> Text {
  claim result.bytes.count(byte => byte == '\n') == 1

  if verdict != :partly { return "  {label(commit)}\n" }
  total = patch.changes.values().sum().with_noun("change")
  "  {commit.share_of(patch).with_commas()} of {total} in {label(commit)}\n"
}

fn entry(patch: Summary, finding: Finding, history: History) -> Text {
  claim (finding.verdict.name.bytes + ": ".bytes + label(patch).bytes + ['\n']).is_prefix_of(
    result.bytes
  )
  claim result.bytes.count(byte => byte == '\n') == 1 + finding.positions.size

  var text = "{finding.verdict.name}: {label(patch)}\n"
  for at in finding.positions {
    text.add(commit_line(finding.verdict, patch, history.commits[at].patch))
  }

  text
}

fn totals(given: [Verdict]) -> Text {
  counts = Verdict.all.map(verdict => {
    "{given.count(other => other == verdict).with_commas()} {verdict.name}"
  })

  "{given.size.with_noun("patch", "patches")}: {counts.join(", ")}\n"
}

// Lists each patch's verdict above the commits that fit it, and then counts the verdicts.
pub fn report(patches: [Summary], history: History) -> Text {
  // Each patch is there once, in order and with its own verdict.
  claim result.bytes
    == patches.flat_map(patch => entry(patch, history.judge(patch), history).bytes)
      + totals(patches.map(patch => history.judge(patch).verdict)).bytes

  var text = "", given = List<Verdict>()
  for patch in patches {
    finding = history.judge(patch)
    text.add(entry(patch, finding, history))
    given.push(finding.verdict)
  }

  text + totals(given)
}
