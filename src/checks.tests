// These tests run the checks on stand-ins for the module that each have one flaw.
import codec
import grants
import sha256
import ./fingerprints { Fingerprinter }
import ./helpers { fingerprint }
import ./patches { Hunk }

const sample = """
  --- a/f
  +++ b/f
  @@ -1,2 +1,2 @@
   kept
  -old  line
  +new line
  @@ -20,0 +21 @@
  +last

  """

type Flaw =
  | flawless
  | counts_line_numbers
  | counts_blanks
  | counts_tabs
  | counts_order
  | ignores_removed_lines
  | ignores_ends_of_lines
  | ignores_later_hunks

type StandIn { flaw: Flaw }

fn StandIn.describe(self, hunk: Hunk) -> Text {
  var description = if @flaw == :counts_line_numbers { "{hunk.new_start}" } else { "" }
  for line in hunk.lines {
    text = line.text.utf8_lossy()
    seen: Text = match @flaw {
      :counts_blanks => text
      :counts_tabs => text.replace("  ", " ")
      :ignores_removed_lines if line.kind == :removed => ""
      :ignores_ends_of_lines => text.first_bytes(3)
      else => text.words().list().join(" ")
    }

    description.add("{line.kind}{seen}\n")
  }

  description
}

StandIn is Fingerprinter {
  fn fingerprint_patch(self, contents: [u8]) -> Fingerprinter.fingerprint_patch {
    patch = patches.parse(contents) catch _ { return :ok(:refused("damaged")) }
    var hunks = patch.files[0].hunks.map(hunk => @describe(hunk))
    if @flaw == :ignores_later_hunks { hunks.truncate(1) }
    if @flaw != :counts_order { hunks.sort() }
    :ok(:fingerprint(codec.hex(sha256.sha256(hunks.join("@@"))).first_bytes(40)))
  }

  fn fingerprint_folder(self, _folder: grants.Readable) -> Fingerprinter.fingerprint_folder {
    :ok([])
  }

  fn list_changes(self, _patch: [u8]) -> Fingerprinter.list_changes { :ok([]) }
}

fn checks_of(contents: [u8]) -> Checks {
  var checks = Checks()
  checks.check_patch("p", contents, fingerprint(contents))
  checks
}

table expected_failures(flaw: Flaw) -> [Rewrite] {
  :flawless              => []
  :counts_line_numbers   => [:shifted_lines]
  :counts_blanks         => [:collapsed_blanks, :widened_blanks]
  :counts_tabs           => [:widened_blanks]
  :counts_order          => [:reordered_hunks]
  :ignores_removed_lines => [:changed_character]
  :ignores_ends_of_lines => [:changed_character]
  :ignores_later_hunks   => [:reordered_hunks, :changed_character]
}

test "each flaw fails the checks that it should, and no others" {
  flaw = each(Flaw.all)
  with Fingerprinter = StandIn { flaw } {
    checks = checks_of(sample)
    expect Rewrite.all.filter(rewrite => checks.passed.get(rewrite) != checks.tried.get(rewrite))
      == expected_failures(flaw)
    expect checks.failures.size == expected_failures(flaw).size
  }
}

test "a rewrite that would change nothing isn't counted" {
  expect checks_of("--- a/f\n+++ b/f\n@@ -0,0 +1 @@\n+ab\n").report() == """
    Checks of the module:
      shifted line numbers: 1 of 1 passed
      collapsed whitespace: 0 of 0 passed
      widened whitespace: 0 of 0 passed
      reordered hunks: 0 of 0 passed
      a changed character: 2 of 2 passed

    """
}

test "a rewrite that gets no fingerprint is a failure" {
  expect fault(each(Rewrite.all), "0", each(Answer.no_diff, :refused("no"))) is not none
}

test "a fingerprint for a damaged patch is a failure" {
  var checks = Checks()
  checks.check_patch("p", sample.trim(), "0".repeat(40))
  expect checks.failures
    == [Failure { name: "p", reason: "the module accepted the damaged hunk at line 7" }]
}

test "skipping a file that has hunks is a failure" {
  var checks = Checks()
  checks.check_skipped("letter", "Subject: Hello\n")
  checks.check_skipped("whole", sample)
  checks.check_skipped("damaged", sample.trim())
  expect checks.failures.map(failure => failure.name) == ["whole", "damaged"]
}
