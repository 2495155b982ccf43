// Reads an exported commit's ID, and the IDs of the commits that its message says it reverts.
import ./mail
import ./patches
import ./subjects

pub type Id = List<u8>

pub data Ids { own: Id? = none, reverted: List<Id> = [] }

const hex_digits = ascii_set("0123456789abcdefABCDEF")

// The hex digits that follow `start`, if the line begins with it.
fn id_after(start: Str, line: [u8]) -> Id? {
  rest = try line.strip_prefix(start)
  size = rest.skip(0, hex_digits)
  if size > 0 { copy rest[..size] } else { none }
}

fn own_id(contents: [u8]) -> Id? {
  id = try id_after("From ", contents)
  if contents.starts_with(concat(["From ", id, " "])) { id } else { none }
}

// Git begins each mail with a line that has this date.
fn begins_mail(line: [u8]) -> Bool {
  line.starts_with("From ") and line.trim_end().ends_with(" Mon Sep 17 00:00:00 2001")
}

fn mails_in(contents: [u8]) -> List<[u8]> {
  var mails = List<[u8]>(), start = 0, at = 0
  for line in contents.split_inclusive('\n') {
    if begins_mail(line) {
      mails.push(contents[start..at])
      start = at
    }

    at += line.size
  }

  mails.push(contents[start..])
  mails
}

// Splits "[PATCH 1/2] Mend f" into "PATCH 1/2" and "Mend f".
fn tag_and_title(subject: Str) -> (Str, Str) {
  (tag, title) = (subject.strip_prefix("[") else "").cut(']')
  if title is some(text) { (tag, text.trim()) } else { ("", subject) }
}

// An empty commit has no diff, and nor has a cover letter, which is number 0 of its series.
fn is_commit(contents: [u8]) -> Bool {
  if mail.diffs_start(contents) is not none { return true }
  subject = subjects.of_mail(contents)
  tag = tag_and_title(subject).0
  own_id(contents) is not none
    and not tag.words().any(word => word.has('/') and word.cut('/').0.to_int() == 0)
}

// The message may quote diffs, so it can go on as far as the last one. Git never writes a plain
// diff, so in its exports that's a quote too, and the message can go on to the signature.
fn above_last_diff(diffs: [u8], is_export: Bool) -> List<[u8]> {
  var lines = patches.lines_outside_hunks(diffs)
  last_diff = lines.find_last_where(line => {
    line.starts_with("diff --git ") or (not is_export and line.starts_with("+++ "))
  })

  lines.truncate(last_diff else lines.find_where(line => line == "-- ") else lines.size)
  lines
}

fn reverted_by(contents: [u8]) -> List<Id> {
  start = mail.diffs_start(contents) else contents.size
  diffs = contents[start..].replace("\r\n", "\n")
  lines = contents[..start].split('\n').map(mail.without_cr)
    + above_last_diff(diffs, own_id(contents) is not none)

  // The message may have a "---" of its own, so it's the last one that ends it.
  end = lines.find_last_where(line => line == "---") else lines.size
  subject = subjects.of_mail(contents)
  message = [tag_and_title(subject).1.bytes] + lines[..end]
  message.filter_map(line => id_after("This reverts commit ", line))
}

// The file may be one that was skipped or refused, so it can hold any number of commits.
pub fn ids_in(saved: [u8]) -> Ids {
  contents = mail.plain_twin(saved)?.contents else copy saved
  commits = mails_in(contents).filter(is_commit)
  first = commits.first() else return Ids {}
  Ids { own: own_id(first), reverted: commits.flat_map(reverted_by) }
}
