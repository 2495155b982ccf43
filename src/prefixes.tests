// Tries the real Python module on patches that are written with and without git's a/ and b/.
import sha256
import ./fingerprints { changes_of }
import ./helpers { Few, fingerprint }
import ./samples { return_two, without_prefixes }

// Many of these look as if they had a prefix, or as if they were two names.
const paths = [
  "f",
  "a/f",
  "b/f",
  "a/a/f",
  "b/b/f",
  "dev/null",
  "f f",
  "my own file",
  "f b/f",
  "a/f b/f",
  "f a/f b/f",
  " f ",
  "é",
  "a/é",
  "b/é f",
  "\"f\"",
]

// A name as git writes it.
fn written(path: Str) -> Text {
  escaped = path.replace("\"", "\\\"").replace("é", "\\303\\251")
  if escaped == path { escaped } else { "\"{escaped}\"" }
}

const mode: List<Text> = ["old mode 100644", "new mode 100755"]
const binary: List<Text> = ["GIT binary patch", "literal 2", "JcmZQb0ssJH0Am0E"]

// One file's diff. Only its hunk's lines are here, since the counts follow from them.
data Diff { from: Str, to: Str, headers: List<Text> = [], hunk: List<Text> = [] }

// The `---` and `+++` lines, without the tab that git puts after a name with a space.
fn Diff.names(self, a: Str, b: Str) -> List<Text> {
  [
    "--- {if @headers.has("new file mode 100644") { "/dev/null" } else { written(a + @from) }}",
    "+++ {if @headers.has("deleted file mode 100644") { "/dev/null" } else { written(b + @to) }}",
  ]
}

fn Diff.git_line(self, a: Str, b: Str) -> Text {
  "diff --git {written(a + @from)} {written(b + @to)}"
}

fn Diff.plain(self, a: Str, b: Str) -> Text {
  if @hunk.is_empty() { return "" }
  names = @names(a, b).map(name => if name[4..].has(' ') { "{name}\t\n" } else { "{name}\n" })
  (removed, added) = (@hunk.count(line => line == "-old"), @hunk.count(line => line == "+new"))
  "{names.join("")}@@ -1,{removed} +1,{added} @@\n{@hunk.join("\n")}\n"
}

fn Diff.git(self, a: Str, b: Str) -> Text {
  header = @headers.map(line => "{line}\n").join("")
  "{@git_line(a, b)}\n{header}{@plain(a, b)}{if @headers.has(binary[0]) { "\n" } else { "" }}"
}

fn creation(path: Str) -> Diff {
  Diff { from: path, to: path, headers: ["new file mode 100644"], hunk: ["+new"] }
}

fn removal(path: Str) -> Diff {
  Diff { from: path, to: path, headers: ["deleted file mode 100644"], hunk: ["-old"] }
}

fn line_edit(from: Str, to: Str) -> Diff { Diff { from, to, hunk: ["-old", "+new"] } }

// Each kind of edit that a commit can make, for each path or pair of paths.
fn commits() -> List<Diff> {
  var diffs = List<Diff>()
  for from in paths {
    edited = line_edit(from, from)
    diffs.extend([edited, Diff { ..edited, headers: binary, hunk: [] }])
    for diff in [Diff { ..edited, headers: mode }, creation(from), removal(from)] {
      diffs.extend([diff, Diff { ..diff, hunk: [] }])
      diffs.push(Diff { ..diff, headers: diff.headers + binary, hunk: [] })
    }

    for to in paths.filter(path => path != from) {
      for verb in ["rename", "copy"] {
        headers = ["{verb} from {written(from)}", "{verb} to {written(to)}"]
        diffs.extend([Diff { from, to, headers }, Diff { ..line_edit(from, to), headers }])
      }
    }
  }

  diffs
}

fn digest(parts: [List<u8>]) -> List<u8> {
  sha256.sha256(parts.flat_map(part => concat(["{part.size}:", part])))
}

fn digest_lines(lines: [Text]) -> List<u8> { digest(lines.map(line => copy line.bytes)) }

// What earlier releases gave git's diff, whose names counted as they were written.
fn Diff.earlier_fingerprint(self, a: Str, b: Str) -> Text {
  names = if @hunk.is_empty() { [@git_line(a, b)] } else { @names(a, b) }
  hunks: List<List<u8>> = if @hunk.is_empty() { [] } else { [digest_lines(@hunk)] }
  whole = digest([digest([digest_lines(names), digest_lines(@headers), digest(hunks)])])
  whole[..20].map(byte => byte.hex(2)).join("")
}

fn expect_twins(bare: [u8], prefixed: [u8]) {
  expect fingerprint(bare) == fingerprint(prefixed)
  expect changes_of(bare) == changes_of(prefixed)
}

// Git's diffs.

test "each kind of edit is the same whether git writes it with the prefixes or without" {
  for diff in commits() { expect_twins(diff.git("", ""), diff.git("a/", "b/")) }
}

test "git's diffs of several files are the same patch with the prefixes or without" (
  choices: Few<u16>,
) {
  all = commits()
  diffs = choices.map(choice => all[Int(choice) % all.size])
  expect_twins(
    diffs.map(diff => diff.git("", "")).join(""),
    diffs.map(diff => diff.git("a/", "b/")).join(""),
  )
}

test "no two edits are taken for one, though their paths look like prefixes" {
  patches = commits().map(diff => diff.git("", ""))
  expect Set.of(patches.map(patch => fingerprint(patch))).size == patches.size
  expect Set.of(patches.map(patch => changes_of(patch))).size == patches.size
}

// Plain diffs, and names with other prefixes.

test "a plain diff is the same with the prefixes or without" {
  for path in paths {
    var diffs: List<Diff> = [line_edit(path, path)]

    // The others are the very text of another file's diff, with the prefixes.
    if not path.starts_with("b/") { diffs.push(creation(path)) }
    if not path.starts_with("a/") { diffs.push(removal(path)) }
    for diff in diffs { expect_twins(diff.plain("", ""), diff.plain("a/", "b/")) }
  }
}

test "a plain diff creates or removes a file as git does, even if its name is in quotes" {
  for diff in paths.flat_map(path => [creation(path), removal(path)]) {
    expect changes_of(diff.plain("a/", "b/")) == changes_of(diff.git("a/", "b/"))
  }
}

test "Subversion's notes on a name count as they do with the prefixes" {
  (from, to, hunk) = each(
    ("(revision 7)", "(working copy)", "@@ -1 +1 @@\n-old\n+new\n"),
    ("(nonexistent)", "(working copy)", "@@ -0,0 +1 @@\n+new\n"),
    ("(revision 7)", "(nonexistent)", "@@ -1 +0,0 @@\n-old\n"),
  )

  for path in paths {
    expect_twins(
      "Index: {path}\n===\n--- {path}\t{from}\n+++ {path}\t{to}\n{hunk}",
      "--- a/{path}\t{from}\n+++ b/{path}\t{to}\n{hunk}",
    )
  }
}

test "other prefixes and suffixes are part of the name, with a/ and b/ or without" {
  (old_form, new_form) = each(("old/*", "new/*"), ("*.orig", "*"), ("a/*", "new/*"), ("i/*", "w/*"))
  for path in ["f", "src/f", "my file", "é"] {
    (from, to) = (old_form.replace("*", path), new_form.replace("*", path))
    diff = line_edit(from, to)
    expect_twins(diff.plain("", ""), diff.plain("a/", "b/"))
    expect_twins(diff.git("", ""), diff.git("a/", "b/"))
    expect changes_of(diff.plain("", "")) != changes_of(line_edit(path, path).plain("", ""))

    no_lines = Diff { from, to, headers: binary }
    expect_twins(no_lines.git("", ""), no_lines.git("a/", "b/"))
  }
}

// Patches whose diffs are written in different ways.

test "git's header and another file's plain diff each have their own prefixes, or none" {
  (a, b) = each(("", ""), ("a/", "b/"))
  (plain_a, plain_b) = each(("", ""), ("a/", "b/"))
  for path in paths.filter(path => path != "f") {
    header = Diff { from: path, to: path, headers: mode }
    other = line_edit("f", "f")
    expect_twins(
      header.git(a, b) + other.plain(plain_a, plain_b),
      header.git("a/", "b/") + other.plain("a/", "b/"),
    )
  }
}

test "a plain creation or removal is read as the patch's other plain diffs are written" {
  other = line_edit("g", "g")
  (bare, prefixed) = (other.plain("", ""), other.plain("a/", "b/"))
  for diff in paths.flat_map(path => [creation(path), removal(path)]) {
    with_prefixes = diff.plain("a/", "b/")
    expect_twins(diff.plain("", "") + bare, with_prefixes + prefixed)
    expect_twins(bare + diff.plain("", ""), prefixed + with_prefixes)

    // If the others are written in both ways, what looks like a prefix is one.
    expect_twins(with_prefixes + bare + prefixed, with_prefixes + prefixed + prefixed)

    // A commit's message may quote it, and git exports that the same in either way.
    expect_twins(with_prefixes + other.git("", ""), with_prefixes + other.git("a/", "b/"))
  }
}

// Fingerprints that people may have kept.

test "a patch that git wrote with the prefixes keeps its fingerprint, even from git diff -R" {
  (a, b) = each(("a/", "b/"), ("b/", "a/"))
  for diff in commits() {
    expect fingerprint(diff.git(a, b)) == diff.earlier_fingerprint(a, b)
  }
}

test "two paths that git compared outside a repository keep their fingerprint" {
  for from in paths {
    for to in paths {
      diff = line_edit(from, to)
      expect fingerprint(diff.git("a/", "b/")) == diff.earlier_fingerprint("a/", "b/")
    }
  }

  no_lines = Diff { from: "f", to: each("g", "my file", "my own file"), headers: mode }
  expect fingerprint(no_lines.git("a/", "b/")) == no_lines.earlier_fingerprint("a/", "b/")
}

test "git's two exports and Subversion's diff share a fingerprint" {
  prefixed = "diff --git a/src/f.c b/src/f.c\nindex 06f5969..b93771e 100644\n"
    + "--- a/src/f.c\n+++ b/src/f.c\n{return_two}-- \n2.39.5\n"
  subversion = "Index: src/f.c\n{"=".repeat(67)}\n"
    + "--- src/f.c\t(revision 7)\n+++ src/f.c\t(working copy)\n{return_two}"
  expect fingerprint(prefixed) == "5621b8e55fe2290d1bb7430aa253a4bf96b9dfe3"
  expect_twins(each(without_prefixes(prefixed), subversion), prefixed)
}

test "each kind of edit has its known fingerprint, with spaces and quotes too" {
  (expected, prefixed) = each(
    (
      "2e93c02de43346075932519d55d79acec31a79df",
      "diff --git a/logo b/logo\n"
        + "index daa8f618e0690a8d31f6b1f9d29a5dee879911c1..10f50c4d4bd377007eaba60150cf5a6569eac0d1 100644\n"
        + "GIT binary patch\nliteral 2\nJcmZQb0ssJH0Am0E\n\nliteral 2\nJcmZQb1ONbI0Ac_D\n\n",
    ),
    (
      "8df0337f8e04bb8d2f94e6db245000f164905de8",
      "diff --git a/f.c b/src/g.c\nsimilarity index 100%\ncopy from f.c\ncopy to src/g.c\n",
    ),
    (
      "90ecd907456ad8ff88d077f6ac9217f54a60bd54",
      "diff --git a/src/n b/src/n\nnew file mode 100644\nindex 0000000..3e75765\n"
        + "--- /dev/null\n+++ b/src/n\n@@ -0,0 +1 @@\n+new\n",
    ),
    (
      "a34a55d1b340248b7bcbc71c0eb4b773e1024d87",
      "diff --git a/run b/run\nold mode 100644\nnew mode 100755\n",
    ),
    (
      "e9f4733b52105df5f36aa7856f0a0e292bac9faa",
      "diff --git a/src/o b/src/o\ndeleted file mode 100644\nindex 3367afd..0000000\n"
        + "--- a/src/o\n+++ /dev/null\n@@ -1 +0,0 @@\n-old\n",
    ),
    (
      "144a6d5954273270ed4eb31b5c0f03354592bc86",
      "diff --git a/f.c b/src/g.c\nsimilarity index 59%\nrename from f.c\nrename to src/g.c\n"
        + "index 06f5969..b93771e 100644\n--- a/f.c\n+++ b/src/g.c\n{return_two}",
    ),
    (
      "4723b2ac332ce5aad47d4fe41155105e994c73e1",
      "diff --git \"a/doc/caf\\303\\251\" \"b/doc/caf\\303\\251\"\n"
        + "index 587be6b..975fbec 100644\n--- \"a/doc/caf\\303\\251\"\n"
        + "+++ \"b/doc/caf\\303\\251\"\n@@ -1 +1 @@\n-x\n+y\n",
    ),
    (
      "2551827d0ab81ca87f8797b2a0b2d209ef112903",
      "diff --git a/cafe \"b/caf\\303\\251\"\nsimilarity index 100%\nrename from cafe\n"
        + "rename to \"caf\\303\\251\"\n",
    ),
    (
      "2843474c6f1412988fb40e1f8c978e0ad2e9c563",
      "diff --git a/my file b/my file\nindex 587be6b..975fbec 100644\n--- a/my file\t\n"
        + "+++ b/my file\t\n@@ -1 +1 @@\n-x\n+y\n",
    ),
    (
      "75792ba832e655ca37c2a390fa046e6e694462ad",
      "diff --git a/my file b/my file\nold mode 100644\nnew mode 100755\n",
    ),
    (
      "e0612cdd0f6a7c11b5c4d90407ab2077c0b0888c",
      "diff --git a/my file b/your own file\nsimilarity index 100%\nrename from my file\n"
        + "rename to your own file\n",
    ),
  )

  expect fingerprint(prefixed) == expected
  expect_twins(without_prefixes(prefixed), prefixed)
}
