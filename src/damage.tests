// Damages each line of each kind of diff, in each of many ways, and tries the real Python module on
// the result. It has to refuse the patch, or else count all that's left of the edit.
import ./fingerprints

const hunks = """
  diff --git a/f b/f
  index 1234567..89abcde 100644
  --- a/f
  +++ b/f
  @@ -1,3 +1,3 @@
   kept
  -old
  +new
  --- dashes
  +++ pluses
  @@ -20,3 +20 @@
  -first
  --second
  +last
  --third
  """

const plain_hunk = """
  --- a/plain
  +++ b/plain
  @@ -1 +1 @@
  -old
  +new
  """

const mode_and_rename = """
  diff --git a/g b/h
  old mode 100644
  new mode 100755
  similarity index 100%
  rename from g
  rename to h
  """

const copy_and_hunk = """
  diff --git a/i b/j
  similarity index 90%
  copy from i
  copy to j
  index 1234567..89abcde 100644
  --- a/i
  +++ b/j
  @@ -0,0 +1 @@
  +new
  """

const empty_file = """
  diff --git a/k b/k
  new file mode 100644
  index 0000000..e69de29
  """

const binary = """
  diff --git a/x b/x
  index 1234567..89abcde 100644
  GIT binary patch
  literal 60
  zcmV-20L)jb0s(mE1_uZU3JVMk4i69!5)%(^78e*98XFuP9v>hfA|oUvCMPH<Dk)y6
  JcmZQz0ssI600RI3

  literal 0
  HcmV?d00001

  """

const other_file = ["diff --git a/z b/z", "--- a/z", "+++ b/z", "@@ -0,0 +1 @@", "+other"]

data Line { text: Text, is_edit: Bool = false }

// The other lines only say where the edit is, or how to read it.
fn is_edit(text: Str) -> Bool {
  framing = [" ", "@@ ", "diff ", "index ", "similarity ", "GIT ", "literal "]
  not text.is_empty() and not framing.any(start => text.starts_with(start))
}

type Damage = remove | repeat | garble | indent | cut_after | insert(Text)

const damages: List<Damage> = [
  :remove,
  :repeat,
  :garble,
  :indent,
  :cut_after,
  :insert(""),
  :insert("text"),
  :insert("From here on"),
  :insert("-- "),
  :insert(" a"),
  :insert("+a"),
  :insert("-a"),
  :insert("\\ No newline"),
]

fn damaged(take lines: List<Line>, damage: Damage, at: Size) -> List<Line> {
  match damage {
    :remove => _ = lines.remove(at)
    :repeat => lines.insert(at, Line { text: lines[at].text })
    :garble => lines[at].text = "?{lines[at].text.last_bytes(max(lines[at].text.size - 1, 0))}"
    :indent => lines[at].text.insert(0, " ")
    :cut_after => lines.truncate(at + 1)
    :insert(text) => lines.insert(at, Line { text })
  }

  lines
}

// Puts the lines in a mail. Its message has a list, whose lines aren't part of the edit.
fn answer_for(lines: [Line], signature: Str) -> fingerprints.Answer {
  body = lines.map(line => "{line.text}\n").join("")
  fingerprints.of_patch("Subject: [PATCH] Mend\n\n- one\n+ two\n---\n{body}{signature}")
}

// Returns the lines of the edit that can change without changing the fingerprint.
fn passed_over(lines: [Line], signature: Str) -> List<Text> {
  :fingerprint(original) = answer_for(lines, signature) else return []
  var missed = List<Text>()
  for at, line in lines {
    if not line.is_edit { continue }
    var altered = copy lines
    altered[at].text.push('0')
    if not (answer_for(altered, signature) is :fingerprint(text) and text != original) {
      missed.push(line.text)
    }
  }

  missed
}

test "no single damaged line hides part of an edit" {
  diff = each(hunks, plain_hunk, mode_and_rename, copy_and_hunk, empty_file, binary)
  signature = each("", "-- \n2.39.5\n")
  own = diff.split('\n').map(text => Line { text, is_edit: is_edit(text) })
  other = other_file.map(text => Line { text, is_edit: is_edit(text) })

  var hidden = List<(Damage, Int, List<Text>)>()
  for lines in [own, own + other, other + own] {
    expect answer_for(lines, signature) is :fingerprint(_) and passed_over(lines, signature) == []
    for damage in damages {
      for at in 0..lines.size {
        missed = passed_over(damaged(lines, damage, at), signature)
        if not missed.is_empty() { hidden.push((damage, at, missed)) }
      }
    }
  }

  expect hidden == []
}
