// Runs whose lists leave out warnings that are still there, or that find their files missing.
import io
import system { FakeDisk, any_path }
import time { Date }
import ./fake_project { open, run, write_project }
import ./verdicts { Case, Verdict }
import ./warnings { Warning }

with Fs, Disk, FileInfo, FileControl = FakeDisk.new()

// One of a file's lines. It has up to three repeats of a warning, which are each excused or not. It
// may then be altered, and in the end the list has those that are in `returning`.
data Flagged { listed: [Bool; 3], excused: [Bool; 3], is_altered: Bool, returning: [Bool; 3] }

// A run between two others. It finds each file missing, or else lists some of its lines.
data Gap { is_missing: [Bool; 2], is_listed: [[Bool; 2]; 2] }

// Writes two files, which have the same lines unless just one is altered.
fn write_flagged(
  files: [[Flagged; 2]; 2],
  paths: [Str; 2],
  is_edited: Bool,
  repeats: fn(Size, Size) -> [Bool; 3],
) {
  var sources = List<(Text, Text)>(), list = ""
  for file, lines in files {
    var source = ""
    for at, line in lines {
      source.add("x{at} = {line.is_altered and is_edited}\n")
      for column, is_listed in repeats(file, at) {
        if is_listed { list.add("{paths[file]}:{at + 1}:{column}: bad\n") }
      }
    }

    sources.push((paths[file], source))
  }

  write_project(sources, list)
}

// Returns the cases of the last run.
fn cases_after(files: [[Flagged; 2]; 2], gaps: [Gap], last_paths: [Str; 2]) -> List<Case> {
  io.remove_tree("kept")
  paths = ["p/x/a", "p/x/b"]
  write_flagged(files, paths, false, (file, at) => files[file][at].listed)
  var desk = open()
  for number, id in desk.ids(:queued) {
    file = paths.find(desk.dossier(id).path) else panic("there are no others")
    Warning { line, column, .. } = desk.case(id).warning
    if files[file][line - 1].excused[column else panic("each has one")] {
      _ = desk.judge([id], Verdict { choice: :excuse, judged_on: Date.from_day_number(number) })
    }
  }

  desk.close()
  write_flagged(files, paths, true, (file, at) => files[file][at].listed)
  var before = run()
  for gap in gaps {
    write_flagged(files, paths, true, (file, at) => {
      if gap.is_listed[file][at] and not gap.is_missing[file] {
        files[file][at].listed
      } else {
        [false; 3]
      }
    })

    for file, path in paths {
      if gap.is_missing[file] { io.remove(any_path(path)) }
    }

    // Just the warnings that have disappeared since the run before are reported.
    now = run()
    expect places_in(now, is_gone: true) == places_in(before, is_gone: false)
      .filter(place => not places_in(now, is_gone: false).has(place))
    before = now
  }

  write_flagged(files, last_paths, true, (file, at) => files[file][at].returning)
  open().survey.dossiers.flat_map(file => file.cases)
}

fn places_in(listed: [Text], is_gone: Bool) -> List<Text> {
  listed
    .filter(row => row.starts_with("gone") == is_gone)
    .filter_map(row => Text(try row.cut(' ').1))
}

test "warnings return as if the runs that left their lines out hadn't happened" (
  files: [[Flagged; 2]; 2],
  gaps: [Gap; 2],
) {
  last_paths = each(["p/x/a", "p/x/b"], ["p/y/a", "p/y/b"], ["p/c", "p/d"])
  expect cases_after(files, gaps, last_paths) == cases_after(files, [], last_paths)
}
