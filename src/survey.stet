// Reads the warning list and the files that it names, and brings every dossier up to date.
import io
import system { FileTime }
import ./dossier { Dossier, Gone, Update }
import ./warnings { Listed, Warning }

const project: Path = "."

// Something in the list that can't be asked about.
pub data Skipped { text: Text, reason: Text }

pub data Survey {
  dossiers: List<Dossier> = [],  // in order of path
  unsaved: Set<Size> = Set(),    // the positions of those that differ from what's saved
  gone: List<Gone> = [],
  unreadable: List<Skipped> = [],  // one for each warning whose file couldn't be used
  other_lines: List<Text> = [],
  has_warnings: Bool = false,
  newer_files: List<Text> = [],  // changed since the list was written, so its lines may be wrong
}

type Unusable { reason: Text }

// Fails only if the list can't be read. The dossier of a source file that can't be read is left as
// it is.
pub fn take_survey(list: Path, saved: Map<Text, Dossier>) -> Survey {
  listing = warnings.parse(split_lines(io.read(list)))
  listed_at = io.stat(list)?.modified
  var survey = Survey {
    other_lines: listing.other_lines,
    has_warnings: not listing.warnings.is_empty(),
  }

  var by_path = survey.group_by_path(listing.warnings)
  for path, _ in saved { _ = by_path.get_or_insert(path, []) }

  for path in by_path.keys().sorted() {
    found = in_order(by_path.get(path) else panic("it's one of the keys"))
    former = saved.get(path) else Dossier { path }
    if found.is_empty() {
      survey.add(former, former.updated(former.lines, []))
      continue
    }

    (lines, modified) = read_source(path, found) catch problem {
      for warning in found { survey.skip(path, warning, problem.reason) }
      continue
    }

    if listed_at is some(time) and modified > time { survey.newer_files.push(path) }
    survey.add(former, former.updated(lines, found))
  }

  survey
}

// Gives each file one spelling, so that a.py, ./a.py and its absolute path share their verdicts.
fn Survey.group_by_path(edit self, all: [Listed]) -> Map<Text, List<Warning>> {
  var by_path = Map<Text, List<Warning>>()
  for listed in all {
    path = project.relative_path_of(listed.path) catch _ {
      @skip(listed.path, listed.warning, "its path doesn't stay within the working folder")
      continue
    }

    by_path.get_or_insert(path, []).push(listed.warning)
  }

  by_path
}

fn Survey.add(edit self, former: Dossier, take update: Update) {
  if update.dossier != former { @unsaved.add(@dossiers.size) }
  @gone.append(take update.gone)
  @dossiers.push(take update.dossier)
}

fn Survey.skip(edit self, path: Str, warning: Warning, reason: Str) {
  @unreadable.push(Skipped { text: warning.listed_as(path), reason })
}

// A compiler repeats a header's warnings for each file that includes it, so exact repeats are
// dropped. Without a column they could be about two things on the line, and are kept.
fn in_order(found: [Warning]) -> List<Warning> {
  var seen = Set<Warning>(), kept = List<Warning>()
  for warning in found {
    if warning.column is none or not seen.has(warning) { kept.push(warning) }
    seen.add(warning)
  }

  kept.sorted_by(warning => (warning.line, warning.column else 0))
}

// Returns the file's lines, and when it was last changed.
fn read_source(path: Str, found: [Warning]) -> (List<Text>, FileTime) {
  file = project.inside(path) else fail Unusable { reason: "its path doesn't name a file" }
  (bytes, stat) = read_with_stat(file) catch e { fail Unusable { reason: "can't read {e}" } }
  lines = split_lines(bytes)
  if found.any(warning => warning.line > lines.size) {
    fail Unusable { reason: "the list names a line past the end of its file, so it's out of date" }
  }

  (lines, stat.modified)
}

fn read_with_stat(path: Path) -> (List<u8>, system.Stat) {
  file = io.open(path)
  (file.read_all(), file.stat())
}

// What follows the last line break is a line too, even if it's empty, since checkers can flag it.
fn split_lines(bytes: [u8]) -> List<Text> {
  content = bytes.strip_prefix("\u{feff}") else bytes
  content.split('\n').map(line => decode(line.strip_suffix("\r") else line))
}

// Old projects have files that aren't UTF-8. Reading those as Latin-1 keeps different bytes
// different, which a replacement character wouldn't.
fn decode(line: [u8]) -> Text {
  if line.utf8() is some(text) { return text }
  var text = ""
  for byte in line { text.push_char(Char(byte)) }
  text
}
