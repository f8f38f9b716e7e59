// A project on a fake disk, for the tests that take whole runs through the survey and the store.
// Its list is in the file `list`, and its store in the folder `kept`.
import io
import system { FakeDisk }
import time { Date }
import ./desk { Desk }
import ./helpers { day, sample_list }
import ./store
import ./survey { Survey }
import ./verdicts { Verdict }
import ./wording

with Fs, Disk, FileInfo, FileControl = FakeDisk.new()

// Paths whose ends are alike in several ways.
pub const places: List<Text> = ["p/a", "p/b", "p/x/a", "p/x/b", "p/y/a", "p/y/x/a"]

// Makes these the only source files. Without a `list`, it flags each `print(` and `eval(` in them.
pub fn write_project(sources: [(Text, Text)], list: Str? = none) {
  io.make_folders("kept")
  for name in io.list_names(".") {
    if name != "kept" { io.remove_tree("./{name}") }
  }

  for (path, source) in sources { Fs.write_file(path, source.bytes) }
  io.save("list", if list is some(given) { Text(given) } else { sample_list(sources) })
}

pub fn write_copies(source: Str, paths: [Text]) {
  write_project(paths.map(path => (path, Text(source))))
}

// Starts a run on the screen.
pub fn open(today: Date = day) -> Desk {
  desk = Desk(survey.take_survey("list", store.load("kept")), "kept", today)
  store.save_together("kept", desk.survey.renames)
  desk
}

// Judges the queue in order, where `f` is to fix and `e` excuses, and quits.
pub fn judge(keys: Str) {
  var desk = open()
  for at, id in desk.ids(:queued) {
    verdict = Verdict { choice: if keys[at] == 'f' { :fix } else { :excuse }, judged_on: day }
    expect desk.judge([id], verdict).problem is none
  }

  desk.close()
}

// Returns the status and the place of each warning, and then those that are gone.
fn rows(desk: Desk) -> List<Text> {
  desk.survey.dossiers.flat_map(file => {
    file.cases.map(each => "{wording.tag(each, day)} {file.path}:{each.warning.line}")
  }) + desk.survey.gone.map(gone => "gone {gone.path}:{gone.former.warning.line}")
}

pub fn run() -> List<Text> {
  desk = open()
  desk.close()
  rows(desk)
}

// Takes a survey of this list, as if the store had the dossiers of `earlier`.
pub fn survey_of(list: Str, earlier: Survey = Survey {}) -> Survey {
  io.save("list", list)
  survey.take_survey("list", Map.of(earlier.dossiers, each => (each.path, each)))
}

pub fn positions(taken: Survey) -> List<Text> {
  taken.dossiers.flat_map(file => file.cases.map(each => each.warning.position_in(file.path)))
}

pub fn all_excused(take judged: Survey) -> Survey {
  for edit file in judged.dossiers {
    for edit each in file.cases { each.verdict = Verdict { choice: :excuse, judged_on: day } }
  }

  judged
}
