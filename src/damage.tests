// Damages each line of each kind of diff, in each of many ways, and tries the real Python module on
// the result. It has to refuse the patch, or else count all that's left of the edit and no more.
import ./fingerprints
import ./helpers { fingerprint }

const hunks = """
  diff --git a/f b/f
  index 1234567..89abcde 100644
  --- a/f
  +++ b/f
  @@ -1,3 +1,3 @@
   kept
  -old
  +new
  --- dashes
  +++ pluses
  @@ -20,3 +20 @@
  -first
  --second
  +last
  --third
  """

const plain_hunk = """
  --- a/plain
  +++ b/plain
  @@ -1 +1 @@
  -old
  +new
  """

const mode_and_rename = """
  diff --git a/g b/h
  old mode 100644
  new mode 100755
  similarity index 100%
  rename from g
  rename to h
  """

const mode_alone = """
  diff --git a/m b/m
  old mode 100644
  new mode 100755
  """

const copy_and_hunk = """
  diff --git a/i b/j
  similarity index 90%
  copy from i
  copy to j
  index 1234567..89abcde 100644
  --- a/i
  +++ b/j
  @@ -0,0 +1 @@
  +new
  """

const empty_file = """
  diff --git a/k b/k
  new file mode 100644
  index 0000000..e69de29
  """

const binary = """
  diff --git a/x b/x
  index 1234567..89abcde 100644
  GIT binary patch
  literal 60
  zcmV-20L)jb0s(mE1_uZU3JVMk4i69!5)%(^78e*98XFuP9v>hfA|oUvCMPH<Dk)y6
  JcmZQz0ssI600RI3

  literal 0
  HcmV?d00001

  """

pub const diffs = [
  hunks,
  plain_hunk,
  mode_and_rename,
  mode_alone,
  copy_and_hunk,
  empty_file,
  binary,
]

const other_file = "diff --git a/z b/z\n--- a/z\n+++ b/z\n@@ -0,0 +1 @@\n+other"

data Line { text: Text, is_edit: Bool = false }

// The other lines only say where the edit is, or how to read it.
fn is_edit(text: Str) -> Bool {
  framing = [" ", "@@ ", "diff ", "index ", "similarity ", "GIT ", "literal "]
  not text.is_empty() and not framing.any(start => text.starts_with(start))
}

fn lines_of(diff: Str) -> List<Line> {
  diff.split('\n').map(text => Line { text, is_edit: is_edit(text) })
}

// The diff by itself, before another file's and after it.
fn placed(diff: Str) -> List<List<Line>> {
  own = lines_of(diff)
  other = lines_of(other_file)
  [own, own + other, other + own]
}

type Damage = remove | repeat | garble | indent | cut_after | insert(Text)

const damages: List<Damage> = [
  :remove,
  :repeat,
  :garble,
  :indent,
  :cut_after,
  :insert(""),
  :insert("text"),
  :insert("From here on"),
  :insert("-- "),
  :insert(" a"),
  :insert("+a"),
  :insert("-a"),
  :insert("\\ No newline"),
]

fn damaged(take lines: List<Line>, damage: Damage, at: Size) -> List<Line> {
  match damage {
    :remove => _ = lines.remove(at)
    :repeat => lines.insert(at, Line { text: lines[at].text })
    :garble => lines[at].text = "?{lines[at].text.last_bytes(max(lines[at].text.size - 1, 0))}"
    :indent => lines[at].text.insert(0, " ")
    :cut_after => lines.truncate(at + 1)
    :insert(text) => lines.insert(at, Line { text })
  }

  lines
}

// Puts the lines in a mail. Its message has a list, whose lines aren't part of the edit.
fn answer_for(lines: [Line], signature: Str) -> fingerprints.Answer {
  body = lines.map(line => "{line.text}\n").join("")
  fingerprints.of_patch("Subject: [PATCH] Mend\n\n- one\n+ two\n---\n{body}{signature}")
}

// Returns the lines of the edit that can change without changing the fingerprint.
fn passed_over(lines: [Line], signature: Str) -> List<Text> {
  :fingerprint(original) = answer_for(lines, signature) else return []
  var missed = List<Text>()
  for at, line in lines {
    if not line.is_edit { continue }
    var altered = copy lines
    altered[at].text.add("00000")  // Binary data comes in fives.
    if not (answer_for(altered, signature) is :fingerprint(text) and text != original) {
      missed.push(line.text)
    }
  }

  missed
}

test "no single damaged line hides part of an edit" {
  diff = each(diffs)
  signature = each("", "-- \n2.39.5\n")

  var hidden = List<(Damage, Int, List<Text>)>()
  for lines in placed(diff) {
    expect answer_for(lines, signature) is :fingerprint(_) and passed_over(lines, signature) == []
    for damage in damages {
      for at in 0..lines.size {
        missed = passed_over(damaged(lines, damage, at), signature)
        if not missed.is_empty() { hidden.push((damage, at, missed)) }
      }
    }
  }

  expect hidden == []
}

// The same lines as they'd be after a rebase.
fn rebased(take lines: List<Line>) -> List<Line> {
  for edit line in lines { line.text = line.text.replace("@@ -", "@@ -1") }
  lines
}

test "no single damaged line makes a line number or the signature count" {
  var counted = List<(Damage, Int)>()
  for lines in placed(each(diffs)) {
    for damage in damages {
      for at in 0..lines.size {
        sent = damaged(lines, damage, at)
        if answer_for(sent, "-- \n2.39.5\n\n") != answer_for(rebased(sent), "-- \n2.46.0\n\n") {
          counted.push((damage, at))
        }
      }
    }
  }

  expect counted == []
}

// The same diff, of a file in another folder.
fn elsewhere(diff: Str, folder: Str) -> Text {
  var moved: Text = diff
  for before in [" a/", " b/", " from ", " to "] {
    moved = moved.replace(before, "{before}{folder}/")
  }

  moved
}

test "whichever two kinds of diff are side by side, each counts with its own file" {
  var prints = Set<Text>()
  first = each(diffs)
  second = each(diffs)
  for (one, other) in [("p", "q"), ("r", "q"), ("p", "r")] {
    prints.add(fingerprint("{elsewhere(first, one)}\n{elsewhere(second, other)}\n"))
  }

  expect prints.size == 3
}

// What git writes for each mix of a change of mode, a rename or a copy, and an edit.
fn whole_git_diffs() -> List<Text> {
  var wholes = List<Text>()
  for mode in ["", "old mode 100644\nnew mode 100755\n"] {
    for name in ["f", "g"] {
      start = "diff --git a/f b/{name}\n{mode}"
      changes = "index 1234567..89abcde\n--- a/f\n+++ b/{name}\n@@ -1 +1 @@\n-old\n+new\n"
      if name == "f" {
        wholes.extend([start + changes, "{start}dissimilarity index 100%\n{changes}"])
        if not mode.is_empty() { wholes.push(start) }
        continue
      }

      for verb in ["rename", "copy"] {
        names = "{verb} from f\n{verb} to g\n"
        wholes.push("{start}similarity index 100%\n{names}")
        wholes.push("{start}similarity index 90%\n{names}{changes}")
      }
    }
  }

  wholes
}

test "a diff that's cut at any byte passes for another only if it is that one" {
  wholes = whole_git_diffs()
  answers = wholes.map(whole => fingerprints.of_patch(whole))
  expect answers.all(answer => answer is :fingerprint(_))
  for whole in wholes {
    for size in 0..whole.size {
      left = whole.first_bytes(size)
      if answers.has(fingerprints.of_patch(left)) { expect wholes.has(left) }
    }
  }
}
