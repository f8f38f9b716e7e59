// Decides which differences between two lines of code are only spacing. It knows no language in
// particular, so where a space may matter, it's kept.

const quotes = ascii_set("\"'`")

// Two of one of these can make another operator, as `- -x` and `--x` do.
const doubling_signs = ascii_set("+-*/&|<>=")

// Returns the line without the spaces that don't matter. Two lines differ only in spacing if this
// gives the same text for both.
pub fn squeeze(line: Str) -> Text {
  // Only white space is ever dropped or added.
  claim visible(result) == visible(line)

  var squeezed = List<u8>(), follows_space = false, quoted_until = 0
  for at, byte in line.bytes {
    invariant visible(squeezed) == visible(line.bytes[..at])

    is_quoted = at < quoted_until
    if byte.is_space() and not is_quoted {
      follows_space = true
      continue
    }

    if follows_space and squeezed.last() is some(last) and would_join(last, byte) {
      squeezed.push(' ')
    }

    if not is_quoted and quotes.has(byte) { quoted_until = end_of_quote(line, at) }
    squeezed.push(byte)
    follows_space = false
  }

  squeezed.into_text() else panic("only ASCII was added or removed")
}

// The line without any of its white space.
pub spec fn visible(line: [u8]) -> [u8] { line.filter(byte => not byte.is_space()) }

fn would_join(left: u8, right: u8) -> Bool {
  (is_in_word(left) and is_in_word(right)) or (left == right and doubling_signs.has(left))
}

pub fn is_in_word(byte: u8) -> Bool {
  byte.is_letter() or byte.is_digit() or byte == '_' or byte >= 0x80
}

// Returns the position after the quoted text that opens at `start`. A mark that isn't closed on
// this line, such as an apostrophe, quotes nothing.
pub fn end_of_quote(line: Str, start: Size) -> Int {
  var at = start + 1
  while at < line.size {
    if line[at] == line[start] { return at + 1 }
    at += if line[at] == '\\' { 2 } else { 1 }
  }

  start + 1
}
