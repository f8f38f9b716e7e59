// Reads a code checker's output.
import json { Json }
import ./gcc
import ./spacing

pub type LineNumber = Size where it >= 1

// gcc puts the warning for each use of a macro, an inlined function or a template on its
// definition. `used_at` says which use it is.
pub data Warning {
  line: LineNumber,
  column: Size? = none,
  message: Text,
  used_at: List<Text> = [],
  is_whole_file: Bool = false,  // the list has it on line 0, and it's only shown at line 1
} where line == 1 or not is_whole_file, "a warning about a whole file isn't at line 1"

pub Warning is Json { omits_defaults = true }

pub fn Warning.description(self) -> Text {
  if @used_at.is_empty() { @message } else { "{@message} (used at {@used_at.join(", ")})" }
}

// The file of each place in `used_at`, as the checker spelled it.
pub fn Warning.use_files(self) -> List<Text> { @used_at.map(place => Text(gcc.file_of(place))) }

pub fn Warning.position_in(self, path: Str) -> Text {
  if @column is some(column) { "{path}:{@line}:{column}" } else { "{path}:{@line}" }
}

pub fn Warning.listed_as(self, path: Str) -> Text { "{@position_in(path)}: {@description()}" }

// Orders a file's warnings in a way that depends neither on the checker's order nor on lines that
// are inserted.
pub fn Warning.sort_key(self) -> (Size, Size, Text) {
  (@line, @column else 0, with_padded_numbers(@description()))
}

const max_line_digits = 17

// So that "line 9" sorts before "line 10".
fn with_padded_numbers(text: Str) -> Text {
  var padded = ""
  for bytes in text.bytes.chunks_by(byte => byte.is_digit()) {
    run = bytes.utf8() else panic("it was only cut beside ASCII")
    padded.add(if run[0].is_digit() { run.pad_start(max_line_digits, '0') } else { Text(run) })
  }

  padded
}

pub fn in_order(take found: List<Warning>) -> List<Warning> {
  claim every warning: Warning { result.count_of(warning) == (old found).count_of(warning) }
  claim every warning: Warning { result.has(warning) == (old found).has(warning) }

  found.sort_by(warning => warning.sort_key())
  found
}

// A compiler repeats a header's warnings for each file that includes it, so exact repeats are
// dropped. Without a column they could be about two things on the line, and are kept.
pub fn without_repeats(found: [Warning]) -> List<Warning> {
  claim every warning: Warning {
    result.count_of(warning)
      == if warning.column is none {
        found.count_of(warning)
      } else {
        min(found.count_of(warning), 1)
      }
  }

  claim every warning: Warning { result.has(warning) == found.has(warning) }

  var seen = Set<Warning>(), kept = List<Warning>()
  for done, warning in found {
    invariant every each: Warning {
      seen.has(each) == found[..done].has(each)
        and kept.has(each) == found[..done].has(each)
        and kept.count_of(each)
          == if each.column is none {
            found[..done].count_of(each)
          } else {
            min(found[..done].count_of(each), 1)
          }
    }

    if warning.column is none or not seen.has(warning) { kept.push(warning) }
    seen.add(warning)
  }

  kept
}

// A warning, and its file as the checker spelled it.
pub data Listed { path: Text, warning: Warning }

pub data Listing { warnings: List<Listed> = [], other_lines: List<Text> = [] }

// Checkers also print excerpts, notes and totals. Those end up in `other_lines`.
pub fn parse(lines: [Text]) -> Listing {
  // No line is dropped unless it's blank, and no warning is made up.
  claim result.warnings.map(listed => without_uses(listed))
    == lines.filter_map(line => parse_line(line))
  claim result.other_lines == lines.filter(line => parse_line(line) is none and not line.is_blank())

  var listing = Listing {}, reader = gcc.Reader()
  for line in lines {
    if parse_line(line) is some(listed) {
      reader.add_warning(listed.path, listed.warning.message)
      listing.warnings.push(listed)
    } else if not line.is_blank() {
      listing.other_lines.push(line)
      reader.add_other(line)
    }
  }

  uses = reader.uses()
  for at, edit listed in listing.warnings { listed.warning.used_at = uses[at] }
  listing
}

spec fn without_uses(listed: Listed) -> Listed {
  Listed { ..listed, warning: Warning { ..listed.warning, used_at: [] } }
}

// Reads `path:line: message` or `path:line:column: message`.
fn parse_line(text: Str) -> Listed? {
  (path, some(after_path)) = text.cut(':') else return none
  (digits, some(after_line)) = after_path.cut(':') else return none
  if path.is_empty() or path[0].is_space() or gcc.is_excerpt(text) { return none }

  line = try parse_number(digits)
  (column, message) = split_column(after_line)
  if message.is_empty() or is_note(message) or gcc.is_explanation(message) { return none }
  Listed {
    path,
    warning: Warning { line: max(line, 1), column, message, is_whole_file: line == 0 },
  }
}

fn split_column(text: Str) -> (Size?, Str) {
  (digits, rest) = text.cut(':')
  if rest is some(message) and parse_number(digits) is some(column) {
    return (column, message.trim())
  }

  (none, text.trim())
}

fn parse_number(digits: Str) -> Size? { Size.of(try digits.parse_digits(10)) }

// A compiler's note explains the warning before it. One that ends with a rule's name in brackets,
// as ShellCheck's do, is a warning in its own right.
fn is_note(message: Str) -> Bool { message.starts_with("note:") and not message.ends_with("]") }

// Returns the message without the line numbers that it mentions, as in "first defined on line 12"
// or "see a.c:12:3". Those change when unrelated lines are inserted, and the warning doesn't.
pub fn gist(message: Str) -> Text {
  var words = List<Text>(), expects_line = starts_with_lines(message), is_in_list = false
  for word in message.words() {
    is_line_number = expects_line and word.trim_prefix("#").get(0)?.is_digit() == true
    words.push(if is_line_number { without_digits(word) } else { without_position(word) })

    // A list such as "lines 3-5, 7 and 9" goes on.
    is_in_list = (is_line_number and word.bytes.all(byte => byte is '0'..='9' | '-' | ','))
      or (is_in_list and word is "and" | "or" | "to")
    expects_line = is_in_list or is_word_for_line(word)
  }

  words.join(" ")
}

// As in "12-30 lines are duplicate of". One number there would be a count.
fn starts_with_lines(message: Str) -> Bool {
  (range, some(_)) = message.cut_text(" lines ") else return false
  range.has('-') and range.bytes.all(byte => byte is '0'..='9' | '-')
}

const punctuation = ascii_set("([:\"")

fn is_word_for_line(word: Str) -> Bool {
  word.trim_chars(punctuation).lower_ascii() is "line" | "lines"
}

// Turns "a.c:12:3" into "a.c::", "12:3" into ":", and "line=12" into "line=".
fn without_position(word: Str) -> Text {
  if is_word_for_line(word.cut('=').0) { return without_digits(word) }
  (name, some(position)) = word.cut(':') else return word
  if name.trim_chars(punctuation).parse_digits(10) is not none { return without_digits(word) }
  is_file = name.has('.') or name.has('/') or name.ends_with("file")
  if is_file or is_word_for_line(name) { "{name}:{without_digits(position)}" } else { word }
}

fn without_digits(text: Str) -> Text {
  text.bytes.filter(byte => not byte.is_digit()).into_text() else panic("only ASCII was removed")
}

// Returns the message without its numbers and quoted names, which leaves the rule that was broken.
pub fn rule(message: Str) -> Text {
  plain = gcc.with_straight_quotes(message)
  var kept = List<u8>(), quoting = spacing.Quoting()
  for at, byte in plain.bytes {
    if not quoting.step(plain, at) { kept.push(byte) }
  }

  without_digits(kept.utf8() else panic("only whole characters were removed"))
}
