// Reads the warning list and the files that it names, and brings every dossier up to date.
import io
import system { FileTime }
import ./dossier { Dossier, Gone, Update }
import ./warnings { Listed, Warning }

const project: Path = "."

// A warning that can't be asked about.
pub data Skipped { path: Text, warning: Warning, reason: Text }

pub data Survey {
  dossiers: List<Dossier> = [],  // in order of path
  unsaved: Set<Size> = Set(),    // the positions of those that differ from what's saved
  gone: List<Gone> = [],
  unreadable: List<Skipped> = [],  // one for each warning whose file couldn't be used
  other_lines: List<Text> = [],
  has_warnings: Bool = false,
  newer_files: List<Text> = [],  // changed since the list was written, so its lines may be wrong
}

type Unusable { reason: Text }

// Fails only if the list can't be read. The dossier of a source file that can't be read is left as
// it is.
pub fn take_survey(list: Path, saved: Map<Text, Dossier>) -> Survey {
  proved require every path, dossier in saved { dossier.path == path }

  // Each listed warning gets a case in its file's dossier, or else a notice.
  claim if succeeds {
    any warnings.parse(_) returned listing {
      result.other_lines == listing.other_lines and every listed in listing.warnings {
        result.has_notice(listed.path, listed.warning)
          or any Path.relative_path_of(_, spelled) returned path {
            spelled == listed.path and result.accounts_for(path, listed.warning)
          }
      }
    }
  }

  listing = warnings.parse(split_lines(io.read(list)))
  listed_at = io.stat(list)?.modified
  var survey = Survey {
    other_lines: listing.other_lines,
    has_warnings: not listing.warnings.is_empty(),
  }

  by_path = survey.group_by_path(listing.warnings)
  survey.add_files(by_path, saved, listed_at)
  survey
}

pub spec fn Survey.has_notice(self, path: Str, warning: Warning) -> Bool {
  any skipped in @unreadable { skipped.path == path and skipped.warning == warning }
}

pub spec fn Survey.accounts_for(self, path: Str, warning: Warning) -> Bool {
  @has_notice(path, warning) or any dossier in @dossiers {
    dossier.path == path and any each in dossier.cases { each.warning == warning }
  }
}

// Gives each file one spelling, so that a.py, ./a.py and its absolute path share their verdicts.
fn Survey.group_by_path(edit self, all: [Listed]) -> Map<Text, List<Warning>> {
  claim identical(self, Survey { ..old self, unreadable: @unreadable })
  claim every listed in all {
    @has_notice(listed.path, listed.warning)
      or any Path.relative_path_of(_, spelled) returned path {
        spelled == listed.path and result.get(path) is some(found) and found.has(listed.warning)
      }
  }

  var by_path = Map<Text, List<Warning>>()
  for done, listed in all {
    invariant every earlier in all[..done] {
      @has_notice(earlier.path, earlier.warning)
        or any Path.relative_path_of(_, spelled) returned path {
          spelled == earlier.path
            and by_path.get(path) is some(found)
            and found.has(earlier.warning)
        }
    }

    path = project.relative_path_of(listed.path) catch _ {
      @skip(listed.path, listed.warning, "its path doesn't stay within the working folder")
      continue
    }

    by_path.get_or_insert(path, []).push(listed.warning)
  }

  by_path
}

// Takes in each file that has warnings now, or had some before.
fn Survey.add_files(
  edit self,
  by_path: Map<Text, List<Warning>>,
  saved: Map<Text, Dossier>,
  listed_at: FileTime?,
) {
  proved require every path, dossier in saved { dossier.path == path }
  claim @other_lines == old @other_lines and (old @unreadable).is_prefix_of(@unreadable)
  claim every path, found in by_path {
    every warning in found { @accounts_for(path, warning) }
  }

  paths = Set.of(by_path.keys() + saved.keys()).keys().sorted()
  for done, path in paths {
    invariant @other_lines == old @other_lines and (old @unreadable).is_prefix_of(@unreadable)
    invariant every earlier in paths[..done] {
      if by_path.get(earlier) is some(found) {
        every warning in found { @accounts_for(earlier, warning) }
      }
    }

    @add_file(saved.get(path) else Dossier { path }, in_order(by_path.get(path) else []), listed_at)
  }
}

fn Survey.add_file(edit self, former: Dossier, found: [Warning], listed_at: FileTime?) {
  claim @other_lines == old @other_lines
  claim (old @unreadable).is_prefix_of(@unreadable) and (old @dossiers).is_prefix_of(@dossiers)
  claim every warning in found { @accounts_for(former.path, warning) }

  if found.is_empty() { return @add(former, former.updated(former.lines, [])) }
  (lines, modified) = read_source(former.path, found) catch problem {
    for done, warning in found {
      invariant (old @unreadable).is_prefix_of(@unreadable)
      invariant every earlier in found[..done] { @has_notice(former.path, earlier) }

      @skip(former.path, warning, problem.reason)
    }

    return
  }

  if listed_at is some(time) and modified > time { @newer_files.push(former.path) }
  @add(former, former.updated(lines, found))
}

fn Survey.add(edit self, former: Dossier, take update: Update) {
  if update.dossier != former { @unsaved.add(@dossiers.size) }
  @gone.append(take update.gone)
  @dossiers.push(take update.dossier)
}

fn Survey.skip(edit self, path: Str, warning: Warning, reason: Str) {
  @unreadable.push(Skipped { path, warning, reason })
}

// A compiler repeats a header's warnings for each file that includes it, so exact repeats are
// dropped. Without a column they could be about two things on the line, and are kept.
fn in_order(found: [Warning]) -> List<Warning> {
  claim every warning: Warning {
    result.count_of(warning)
      == if warning.column is none {
        found.count_of(warning)
      } else {
        min(found.count_of(warning), 1)
      }
  }

  claim every warning: Warning { result.has(warning) == found.has(warning) }

  var seen = Set<Warning>(), kept = List<Warning>()
  for done, warning in found {
    invariant every each: Warning {
      seen.has(each) == found[..done].has(each)
        and kept.has(each) == found[..done].has(each)
        and kept.count_of(each)
          == if each.column is none {
            found[..done].count_of(each)
          } else {
            min(found[..done].count_of(each), 1)
          }
    }

    if warning.column is none or not seen.has(warning) { kept.push(warning) }
    seen.add(warning)
  }

  kept.sorted_by(warning => (warning.line, warning.column else 0))
}

// Returns the file's lines, and when it was last changed.
fn read_source(path: Str, found: [Warning]) -> (List<Text>, FileTime) {
  file = project.inside(path) else fail Unusable { reason: "its path doesn't name a file" }
  (bytes, stat) = read_with_stat(file) catch e { fail Unusable { reason: "can't read {e}" } }
  lines = split_lines(bytes)
  if found.any(warning => warning.line > lines.size) {
    fail Unusable { reason: "the list names a line past the end of its file, so it's out of date" }
  }

  (lines, stat.modified)
}

fn read_with_stat(path: Path) -> (List<u8>, system.Stat) {
  file = io.open(path)
  (file.read_all(), file.stat())
}

// What follows the last line break is a line too, even if it's empty, since checkers can flag it.
fn split_lines(bytes: [u8]) -> List<Text> {
  content = bytes.strip_prefix("\u{feff}") else bytes
  content.split('\n').map(line => decode(line.strip_suffix("\r") else line))
}

// Old projects have files that aren't UTF-8. Reading those as Latin-1 keeps different bytes
// different, which a replacement character wouldn't.
fn decode(line: [u8]) -> Text {
  if line.utf8() is some(text) { return text }
  var text = ""
  for byte in line { text.push_char(Char(byte)) }
  text
}
