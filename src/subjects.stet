// Reads a mail's subject.
import codec
import system
import ./mail

const word_start = "=?utf-8?"

// `size` is how many bytes the word took up while it was encoded.
data Word { bytes: List<u8>, size: Int }

fn from_q(text: [u8]) -> List<u8>? {
  text.replace("%", "%25").replace("=", "%").replace("_", " ").percent_decode()
}

// Decodes a word such as "=?UTF-8?q?caf=C3=A9?=", if the text begins with one.
fn first_word(text: [u8]) -> Word? {
  if not text.starts_with_no_case_ascii(word_start) { return none }
  (encoding, rest) = text[word_start.size..].cut('?')
  (encoded, end) = (try rest).cut('?')
  after = try (try end).strip_prefix("=")
  bytes = match encoding {
    ['q' | 'Q'] => try from_q(encoded)
    ['b' | 'B'] => try codec.from_base64(encoded)
    else => return none
  }

  Word { bytes, size: text.size - after.size }
}

fn decoded(value: [u8]) -> List<u8> {
  var bytes = List<u8>(), rest = value
  while not rest.is_empty() {
    if first_word(rest) is some(word) {
      bytes.extend(word.bytes)
      rest = rest[word.size..]

      // Blanks between two encoded words only keep them apart.
      if first_word(rest.trim_start()) is not none { rest = rest.trim_start() }
    } else {
      bytes.push(rest[0])
      rest = rest[1..]
    }
  }

  bytes
}

// It's empty if there's none. As in a file's name, it can hold control characters and bytes that
// aren't UTF-8.
pub fn of_mail(contents: [u8]) -> Text {
  values = mail.header_values(contents, "subject:")
  value = values.first() else return ""
  system.decode_file_name(decoded(value.trim()))
}
