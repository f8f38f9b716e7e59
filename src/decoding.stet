// Turns the bytes of a source file or a warning list into lines of text.
import system

pub fn source_lines(bytes: [u8]) -> List<Text> { split_lines(bytes, decode) }

pub fn list_lines(bytes: [u8]) -> List<Text> { split_lines(bytes, decode_listed) }

// What follows the last line break is a line too, even if it's empty, since checkers can flag it.
fn split_lines(bytes: [u8], to_text: fn([u8]) -> Text) -> List<Text> {
  content = bytes.strip_prefix("\u{feff}") else bytes
  content.split('\n').map(line => to_text(line.strip_suffix("\r") else line))
}

// Old projects have files that aren't UTF-8. Reading those as Latin-1 keeps different bytes
// different, which a replacement character wouldn't.
fn decode(line: [u8]) -> Text {
  if line.utf8() is some(text) { return text }
  var text = ""
  for byte in line { text.push_char(Char(byte)) }
  text
}

// A line of the list begins with a path, which has to keep its bytes to name the same file.
fn decode_listed(line: [u8]) -> Text {
  end_of_path = line.find_or_end(':')
  system.decode_file_name(line[..end_of_path]) + decode(line[end_of_path..])
}
