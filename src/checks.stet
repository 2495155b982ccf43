// Checks the module by rewriting a patch, and asking for the fingerprint of each rewrite.
import ./edits
import ./fingerprints { Answer, Fingerprinter }
import ./patches { Patch }
import ./rewrites
import ./typos

pub table Rewrite   | title: Str             | is_same_edit: Bool {
  shifted_lines     | "shifted line numbers" | true
  collapsed_blanks  | "collapsed whitespace" | true
  widened_blanks    | "widened whitespace"   | true
  reordered_hunks   | "reordered hunks"      | true
  changed_character | "a changed character"  | false
}

const wide_blank = "\t  \t"

pub data Failure { name: Text, reason: Text }

pub type Checks {
  tried: Map<Rewrite, Int> = Map(),
  passed: Map<Rewrite, Int> = Map(),
  pub readonly failures: List<Failure> = [],
}

pub fn Checks.new() -> Checks { Checks {} }

// Says what's wrong with the module's answer for a rewrite of a patch whose fingerprint is
// `original`.
fn fault(rewrite: Rewrite, original: Str, answer: Answer) -> Text? {
  claim (result is none)
    == (answer is :fingerprint(text) and (text == original) == (rewrite != :changed_character))

  match answer {
    :fingerprint(text) if (text == original) == rewrite.is_same_edit => none
    :fingerprint(_) if rewrite.is_same_edit => "the fingerprint changed with {rewrite.title}"
    :fingerprint(_) => "the fingerprint stayed the same with {rewrite.title}"
    :no_diff => "the module found no diff with {rewrite.title}"
    :refused(reason) => "the module refused the patch with {rewrite.title}: {reason}"
  }
}

pub spec fn Checks.blames(self, name: Str) -> Bool {
  @failures.any(failure => failure.name == name)
}

fn Checks.add_failure(edit self, name: Str, reason: Str) {
  claim @blames(name) and (old @failures).is_prefix_of(@failures)

  failure = Failure { name, reason }
  if @failures.last() != failure { @failures.push(failure) }
}

fn Checks.try_rewrite(edit self, name: Str, original: Str, rewrite: Rewrite, rewritten: Patch) {
  // The module is given the whole rewritten patch, and it's that answer that's judged.
  claim before Fingerprinter.fingerprint_patch(given) { given == rewritten.written() }
  claim if succeeds {
    any fingerprints.of_patch(_) returned answer {
      fault(rewrite, original, answer) is none or @blames(name)
    }
  }

  // A wrong answer is recorded under this file's name, and no earlier failure is lost.
  claim if fault returned some(_) { @blames(name) }
  claim (old @failures).is_prefix_of(@failures)

  answer = fingerprints.of_patch(rewritten.contents())
  @tried.increment(rewrite)
  if fault(rewrite, original, answer) is some(reason) {
    @add_failure(name, reason)
  } else {
    @passed.increment(rewrite)
  }
}

// `version` keeps the edit of `patch`, in the way that the check's name says.
spec fn is_rewrite(patch: Patch, rewrite: Rewrite, version: Patch) -> Bool {
  version.files.size == patch.files.size and every at, file in patch.files {
    hunks = version.files[at].hunks
    match rewrite {
      :shifted_lines => rewrites.have_moved(file.hunks, hunks)
      :collapsed_blanks => rewrites.are_respaced(file.hunks, hunks, [' '])
      :widened_blanks => rewrites.are_respaced(file.hunks, hunks, wide_blank.bytes)
      :reordered_hunks => hunks == file.hunks.reversed()
      :changed_character => false
    }
  }
}

fn versions(patch: Patch, rewrite: Rewrite) -> List<Patch> {
  // No check passes by trying nothing, or by trying another check's rewrite.
  claim if rewrite == :changed_character {
    not result.is_empty() or not (typos.has_text(patch, :added) or typos.has_text(patch, :removed))
  } else {
    result.size == 1 and is_rewrite(patch, rewrite, result[0])
  }

  claim every version in result {
    edits.is_same_edit(patch, version) == (rewrite != :changed_character)
  }

  match rewrite {
    :shifted_lines => [rewrites.shift_line_numbers(copy patch)]
    :collapsed_blanks => [rewrites.replace_blanks(copy patch, " ")]
    :widened_blanks => [rewrites.replace_blanks(copy patch, wide_blank)]
    :reordered_hunks => [rewrites.reverse_hunks(copy patch)]
    :changed_character => typos.choose(patch).map(typo => typo.apply(copy patch))
  }
}

fn Checks.try_versions(edit self, name: Str, original: Str, rewrite: Rewrite, patch: Patch) {
  claim if succeeds {
    Checks.try_rewrite.calls.size == versions(patch, rewrite).count(version => version != patch)
  }

  claim every Checks.add_failure(_, blamed, _) returned _ { blamed == name and @blames(name) }

  // A rewrite that changes nothing, as when there's only one hunk to reorder, would show nothing.
  for version in versions(patch, rewrite) {
    if version != patch { @try_rewrite(name, original, rewrite, version) }
  }
}

// Checks a file to which the module gave this fingerprint.
pub fn Checks.check_patch(edit self, name: Str, contents: [u8], fingerprint: Str) {
  // No check blames the module for a right answer, or passes by trying the patch unchanged.
  claim before Checks.try_rewrite(_, _, original, rewrite, rewritten) {
    original == fingerprint
      and patches.parse(contents) returns parsed
      and rewritten != parsed
      and edits.is_same_edit(parsed, rewritten) == (rewrite != :changed_character)
  }

  claim never uses Fingerprinter except [Checks.try_rewrite]

  // A patch that the checks can't read doesn't pass for checked.
  claim if patches.parse(contents) fails { @blames(name) }

  // No check is left out.
  claim if succeeds and patches.parse(contents) succeeds {
    every rewrite in Rewrite.all {
      any Checks.try_versions(_, _, _, tried, _) returned _ { tried == rewrite }
    }
  }

  // A wrong answer is recorded under this file's name, and no earlier failure is lost.
  claim if fault returned some(_) { @blames(name) }
  claim every Checks.add_failure(_, blamed, _) returned _ { blamed == name and @blames(name) }
  claim (old @failures).is_prefix_of(@failures)

  patch = patches.parse(contents) catch e {
    @add_failure(name, "the module accepted the damaged hunk at line {e.line_number}")
    return
  }

  for rewrite in Rewrite.all { @try_versions(name, fingerprint, rewrite, patch) }
}

// Checks a file in which the module found no diff.
pub fn Checks.check_skipped(edit self, name: Str, contents: [u8]) {
  claim @blames(name) or (patches.parse(contents) returns parsed and parsed.files.is_empty())
  claim (old @failures).is_prefix_of(@failures)

  has_hunks = (not patches.parse(contents).files.is_empty()) catch _ { true }
  if has_hunks {
    @add_failure(name, "the module found no diff, but the file has hunks")
  }
}

pub fn Checks.plus(self, other: Checks) -> Checks {
  claim result.failures == @failures + other.failures

  var sum = Checks { tried: @tried, passed: @passed, failures: @failures + other.failures }
  for rewrite, count in other.tried { sum.tried.get_or_insert(rewrite, 0) += count }
  for rewrite, count in other.passed { sum.passed.get_or_insert(rewrite, 0) += count }
  sum
}

// `results` is what's printed above the report.
pub fn Checks.report(self, results: Str = "groups") -> Text {
  var text = "Checks of the module:\n"
  for rewrite in Rewrite.all {
    passed = @passed.get(rewrite) else 0
    tried = @tried.get(rewrite) else 0
    text.add("  {rewrite.title}: {passed.with_commas()} of {tried.with_commas()} passed\n")
  }

  if not @failures.is_empty() {
    text.add("The module failed, so don't rely on these {results}.\n")
  }

  text
}
