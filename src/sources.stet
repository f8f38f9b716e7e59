// Finds and reads the project's source files, which are those under the working folder.
import file_details
import io
import system { FileTime }
import ./decoding
import ./warnings { Warning }

const project: Path = "."

pub data Source { path: Text, lines: List<Text>, modified: FileTime }

pub data Unusable { reason: Text }

// Only the disk can say where a `..` leads, since the name before it may be a link.
pub fn path_in_project(spelled: Str) -> Text {
  claim Path.relative_path_of failed _
    or (succeeds
      and any Path.relative_path_of(_, text) returned path { text == spelled and result == path })

  project.relative_path_of(spelled) catch outside {
    (start, some(rest)) = spelled.cut_text("/../") else fail outside
    folder = project.relative_path_of(start)
    file_details.resolve_inside_text(project, "./{folder}/../{rest}", :keep_link)
  }
}

// A file that can't be looked for may still be there.
pub fn is_missing(path: Str) -> Bool {
  project.inside(path) is some(file) and not (io.exists(file) catch _ { true })
}

pub fn read(path: Str) -> Source {
  file = project.inside(path) else fail Unusable { reason: "its path doesn't name a file" }
  (bytes, stat) = read_with_stat(file) catch e { fail Unusable { reason: "can't read {e}" } }
  Source { path, lines: decoding.source_lines(bytes), modified: stat.modified }
}

fn read_with_stat(path: Path) -> (List<u8>, system.Stat) {
  file = io.open(path)
  (file.read_all(), file.stat())
}

// Fails unless it's clear which of the file's lines each of these warnings is on.
pub fn Source.check_line_numbers(self, found: [Warning]) {
  // gcc ends a line at a carriage return, and Go doesn't, so a line number below one is unclear.
  if @lines.find_where(line => line.has('\r')) is some(at)
      and found.any(warning => warning.line > at + 1) {
    fail Unusable {
      reason: "{@path}:{at + 1} has a stray carriage return, so the line numbers below it are unclear",
    }
  }

  if found.any(warning => warning.line > @lines.size) {
    fail Unusable { reason: "the list names a line past the end of its file, so it's out of date" }
  }
}
