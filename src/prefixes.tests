// Tries the real Python module on patches that are written with and without git's a/ and b/.
import sha256
import ./fingerprints { changes_of }
import ./model

fn fingerprint(patch: [u8]) -> Text {
  :fingerprint(text) = fingerprints.of_patch(patch) else panic("the patch has no fingerprint")
  text
}

// Many of these look as if they had a prefix, or as if they were two names.
const paths = [
  "f",
  "a/f",
  "b/f",
  "a/a/f",
  "b/b/f",
  "dev/null",
  "f f",
  "my own file",
  "f b/f",
  "a/f b/f",
  "f a/f b/f",
  " f ",
  "é",
  "a/é",
  "b/é f",
  "\"f\"",
]

// A name as git writes it.
fn written(path: Str) -> Text {
  escaped = path.replace("\"", "\\\"").replace("é", "\\303\\251")
  if escaped == path { escaped } else { "\"{escaped}\"" }
}

const mode: List<Text> = ["old mode 100644", "new mode 100755"]
const binary: List<Text> = ["GIT binary patch", "literal 2", "JcmZQb0ssJH0Am0E"]

// One file's diff. Only its hunk's lines are here, since the counts follow from them.
data Diff { from: Str, to: Str, headers: List<Text> = [], hunk: List<Text> = [] }

// The `---` and `+++` lines, without the tab that git puts after a name with a space.
fn Diff.names(self, a: Str, b: Str) -> List<Text> {
  [
    "--- {if @headers.has("new file mode 100644") { "/dev/null" } else { written(a + @from) }}",
    "+++ {if @headers.has("deleted file mode 100644") { "/dev/null" } else { written(b + @to) }}",
  ]
}

fn Diff.git_line(self, a: Str, b: Str) -> Text {
  "diff --git {written(a + @from)} {written(b + @to)}"
}

fn Diff.plain(self, a: Str, b: Str) -> Text {
  if @hunk.is_empty() { return "" }
  names = @names(a, b).map(name => if name[4..].has(' ') { "{name}\t\n" } else { "{name}\n" })
  (removed, added) = (@hunk.count(line => line == "-old"), @hunk.count(line => line == "+new"))
  "{names.join("")}@@ -1,{removed} +1,{added} @@\n{@hunk.join("\n")}\n"
}

fn Diff.git(self, a: Str, b: Str) -> Text {
  header = @headers.map(line => "{line}\n").join("")
  "{@git_line(a, b)}\n{header}{@plain(a, b)}{if @headers.has(binary[0]) { "\n" } else { "" }}"
}

fn creation(path: Str) -> Diff {
  Diff { from: path, to: path, headers: ["new file mode 100644"], hunk: ["+new"] }
}

fn removal(path: Str) -> Diff {
  Diff { from: path, to: path, headers: ["deleted file mode 100644"], hunk: ["-old"] }
}

fn line_edit(from: Str, to: Str) -> Diff { Diff { from, to, hunk: ["-old", "+new"] } }

// Each kind of edit that a commit can make, for each path or pair of paths.
fn commits() -> List<Diff> {
  var diffs = List<Diff>()
  for from in paths {
    edited = line_edit(from, from)
    diffs.extend([edited, Diff { ..edited, headers: binary, hunk: [] }])
    for diff in [Diff { ..edited, headers: mode }, creation(from), removal(from)] {
      diffs.extend([diff, Diff { ..diff, hunk: [] }])
      diffs.push(Diff { ..diff, headers: diff.headers + binary, hunk: [] })
    }

    for to in paths.filter(path => path != from) {
      for verb in ["rename", "copy"] {
        headers = ["{verb} from {written(from)}", "{verb} to {written(to)}"]
        diffs.extend([Diff { from, to, headers }, Diff { ..line_edit(from, to), headers }])
      }
    }
  }

  diffs
}

fn digest(parts: [List<u8>]) -> List<u8> {
  sha256.sha256(parts.flat_map(part => concat(["{part.size}:", part])))
}

fn digest_lines(lines: [Text]) -> List<u8> { digest(lines.map(line => copy line.bytes)) }

// What earlier releases gave git's diff, whose names counted as they were written.
fn Diff.earlier_fingerprint(self, a: Str, b: Str) -> Text {
  names = if @hunk.is_empty() { [@git_line(a, b)] } else { @names(a, b) }
  hunks: List<List<u8>> = if @hunk.is_empty() { [] } else { [digest_lines(@hunk)] }
  whole = digest([digest([digest_lines(names), digest_lines(@headers), digest(hunks)])])
  whole[..20].map(byte => byte.hex(2)).join("")
}

test "a patch that git wrote with the prefixes keeps its fingerprint, even from git diff -R" {
  (a, b) = each(("a/", "b/"), ("b/", "a/"))
  for diff in commits() {
    expect fingerprint(diff.git(a, b)) == diff.earlier_fingerprint(a, b)
  }
}

fn expect_twins(bare: [u8], prefixed: [u8]) {
  expect fingerprint(bare) == fingerprint(prefixed)
  expect changes_of(bare) == changes_of(prefixed)
}

test "each kind of edit is the same whether git writes it with the prefixes or without" {
  for diff in commits() { expect_twins(diff.git("", ""), diff.git("a/", "b/")) }
}

test "no two edits are taken for one, though their paths look like prefixes" {
  patches = commits().map(diff => diff.git("", ""))
  expect Set.of(patches.map(patch => fingerprint(patch))).size == patches.size
  expect Set.of(patches.map(patch => changes_of(patch))).size == patches.size
}

test "the diffs of several files are the same patch too" (choices: model.Few<u16>) {
  all = commits()
  diffs = choices.map(choice => all[Int(choice) % all.size])
  expect_twins(
    diffs.map(diff => diff.git("", "")).join(""),
    diffs.map(diff => diff.git("a/", "b/")).join(""),
  )
}

test "a plain diff creates or removes a file as git does, even if its name is in quotes" {
  for diff in paths.flat_map(path => [creation(path), removal(path)]) {
    expect changes_of(diff.plain("a/", "b/")) == changes_of(diff.git("a/", "b/"))
  }
}

test "a plain diff is the same with the prefixes or without" {
  for path in paths {
    var diffs: List<Diff> = [line_edit(path, path)]

    // The others are the very text of another file's diff, with the prefixes.
    if not path.starts_with("b/") { diffs.push(creation(path)) }
    if not path.starts_with("a/") { diffs.push(removal(path)) }
    for diff in diffs { expect_twins(diff.plain("", ""), diff.plain("a/", "b/")) }
  }
}

test "Subversion's notes on a name count as they do with the prefixes" {
  (from, to, hunk) = each(
    ("(revision 7)", "(working copy)", "@@ -1 +1 @@\n-old\n+new\n"),
    ("(nonexistent)", "(working copy)", "@@ -0,0 +1 @@\n+new\n"),
    ("(revision 7)", "(nonexistent)", "@@ -1 +0,0 @@\n-old\n"),
  )

  for path in paths {
    expect_twins(
      "Index: {path}\n===\n--- {path}\t{from}\n+++ {path}\t{to}\n{hunk}",
      "--- a/{path}\t{from}\n+++ b/{path}\t{to}\n{hunk}",
    )
  }
}

test "other prefixes and suffixes are part of the name, with a/ and b/ or without" {
  (old_form, new_form) = each(("old/*", "new/*"), ("*.orig", "*"), ("a/*", "new/*"), ("i/*", "w/*"))
  for path in ["f", "src/f", "my file", "é"] {
    (from, to) = (old_form.replace("*", path), new_form.replace("*", path))
    diff = line_edit(from, to)
    expect_twins(diff.plain("", ""), diff.plain("a/", "b/"))
    expect_twins(diff.git("", ""), diff.git("a/", "b/"))
    expect changes_of(diff.plain("", "")) != changes_of(line_edit(path, path).plain("", ""))

    no_lines = Diff { from, to, headers: binary }
    expect_twins(no_lines.git("", ""), no_lines.git("a/", "b/"))
  }
}

test "two paths that git compared outside a repository keep their fingerprint" {
  for from in paths {
    for to in paths {
      diff = line_edit(from, to)
      expect fingerprint(diff.git("a/", "b/")) == diff.earlier_fingerprint("a/", "b/")
    }
  }

  no_lines = Diff { from: "f", to: each("g", "my file", "my own file"), headers: mode }
  expect fingerprint(no_lines.git("a/", "b/")) == no_lines.earlier_fingerprint("a/", "b/")
}

test "git's header and another file's plain diff each have their own prefixes, or none" {
  (a, b) = each(("", ""), ("a/", "b/"))
  (plain_a, plain_b) = each(("", ""), ("a/", "b/"))
  for path in paths.filter(path => path != "f") {
    header = Diff { from: path, to: path, headers: mode }
    other = line_edit("f", "f")
    expect_twins(
      header.git(a, b) + other.plain(plain_a, plain_b),
      header.git("a/", "b/") + other.plain("a/", "b/"),
    )
  }
}

test "a plain creation or removal is read as the patch's other plain diffs are written" {
  other = line_edit("g", "g")
  (bare, prefixed) = (other.plain("", ""), other.plain("a/", "b/"))
  for diff in paths.flat_map(path => [creation(path), removal(path)]) {
    with_prefixes = diff.plain("a/", "b/")
    expect_twins(diff.plain("", "") + bare, with_prefixes + prefixed)
    expect_twins(bare + diff.plain("", ""), prefixed + with_prefixes)

    // If the others are written in both ways, what looks like a prefix is one.
    expect_twins(with_prefixes + bare + prefixed, with_prefixes + prefixed + prefixed)

    // A commit's message may quote it, and git exports that the same in either way.
    expect_twins(with_prefixes + other.git("", ""), with_prefixes + other.git("a/", "b/"))
  }
}
