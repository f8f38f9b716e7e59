// Decides which differences between two lines of code are only spacing. It knows no language in
// particular, so where a space may matter, it's kept.

const quotes = ascii_set("\"'`")

// Two of one of these can make another operator, as `- -x` and `--x` do.
const doubling_signs = ascii_set("+-*/&|<>=")

// Returns the line without the spaces that don't matter. Two lines differ only in spacing if this
// gives the same text for both.
pub fn squeeze(line: Str) -> Text {
  // Only white space is ever dropped or added.
  claim visible(result) == visible(line)

  var squeezed = List<u8>(), follows_space = false, quoting = Quoting()
  for at, byte in line.bytes {
    invariant visible(squeezed) == visible(line.bytes[..at])

    is_quoted = quoting.step(line, at)
    if byte.is_space() and not is_quoted {
      follows_space = true
      continue
    }

    if follows_space and squeezed.last() is some(last) and would_join(last, byte) {
      squeezed.push(' ')
    }

    squeezed.push(byte)
    follows_space = false
  }

  squeezed.into_text() else panic("only ASCII was added or removed")
}

// The line without any of its white space.
pub spec fn visible(line: [u8]) -> [u8] { line.filter(byte => not byte.is_space()) }

fn would_join(left: u8, right: u8) -> Bool {
  (is_in_word(left) and is_in_word(right)) or (left == right and doubling_signs.has(left))
}

pub fn is_in_word(byte: u8) -> Bool {
  byte.is_letter() or byte.is_digit() or byte == '_' or byte >= 0x80
}

// Keeps track of the quotes in one line. A mark that isn't closed on that line, such as an
// apostrophe, quotes nothing.
pub type Quoting { quoted_until: Int = 0, unclosed: List<u8> = [] }

pub fn Quoting.new() -> Quoting { Quoting {} }

// Takes each position in turn, and says whether a quote that opened before it is still open.
pub fn Quoting.step(edit self, line: Str, at: Size) -> Bool {
  if at < @quoted_until { return true }

  // If a mark isn't closed, nor is any like it further on, so those needn't search the line again.
  mark = line[at]
  if quotes.has(mark) and not @unclosed.has(mark) {
    if end_of_quote(line, at) is some(end) { @quoted_until = end } else { @unclosed.push(mark) }
  }

  false
}

// Returns the position after the quoted text that opens at `start`.
fn end_of_quote(line: Str, start: Size) -> Int? {
  var at = start + 1
  while at < line.size {
    if line[at] == line[start] { return at + 1 }
    at += if line[at] == '\\' { 2 } else { 1 }
  }

  none
}
