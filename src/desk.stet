// The warnings of one run, and the verdicts as they're given. It knows nothing about the screen.
import time { Date }
import ./dossier { Dossier }
import ./store
import ./survey { Survey }
import ./verdicts { Case, Standing, Verdict }

// The position of a dossier in the survey, and of a case in that dossier.
pub data CaseId { file: Size, index: Size }

data Judgment { id: CaseId, replaced: Case }

pub type Desk {
  pub readonly survey: Survey,
  // waits are measured against this, so the queue never grows by itself
  pub readonly opened_on: Date,
  folder: Path,
  history: List<Judgment> = [],
}

pub fn Desk.new(take survey: Survey, take folder: Path, today: Date) -> Desk {
  Desk { survey, opened_on: today, folder }
}

pub fn Desk.dossier(self, id: CaseId) -> read Dossier { @survey.dossiers[id.file] }

pub fn Desk.case(self, id: CaseId) -> read Case { @survey.dossiers[id.file].cases[id.index] }

// Returns the cases that have this standing, in order of file and line.
pub fn Desk.ids(self, standing: Standing) -> List<CaseId> {
  claim every id: CaseId { result.has(id) == @stands(id, standing) }
  claim every first in 0..result.size, second in first + 1..result.size {
    is_before(result[first], result[second].file, result[second].index)
  }

  var ids = List<CaseId>()
  for file, dossier in @survey.dossiers {
    invariant every id: CaseId {
      ids.has(id) == (is_before(id, file, 0) and @stands(id, standing))
    }

    for index, each in dossier.cases {
      invariant every id: CaseId {
        ids.has(id) == (is_before(id, file, index) and @stands(id, standing))
      }

      if each.standing(@opened_on) == standing { ids.push(CaseId { file, index }) }
    }
  }

  ids
}

// Says that there is such a case, and that it had this standing on the day that the run began.
pub spec fn Desk.stands(self, id: CaseId, standing: Standing) -> Bool {
  @survey.dossiers.get(id.file) is some(dossier)
    and dossier.cases.get(id.index) is some(found)
    and found.standing(@opened_on) == standing
}

spec fn is_before(id: CaseId, file: Int, index: Int) -> Bool {
  id.file < file or (id.file == file and id.index < index)
}

// Fails if the verdict can't be saved, and then it doesn't count.
pub fn Desk.judge(edit self, id: CaseId, verdict: Verdict) {
  claim if succeeds { store.save returned _ and @case(id).verdict == verdict }
  claim if fails { @survey.dossiers == old @survey.dossiers }

  // A verdict goes to one warning only.
  claim every file in 0..old @survey.dossiers.size, index in 0..(old @survey.dossiers)[file].cases.size {
    CaseId { file, index } == id
      or @survey.dossiers[file].cases[index] == (old @survey.dossiers)[file].cases[index]
  }

  replaced = copy @case(id)
  @put(id, Case { warning: replaced.warning, verdict })
  @history.push(Judgment { id, replaced })
}

pub fn Desk.can_undo(self) -> Bool { not @history.is_empty() }

// Takes back the last verdict of this run, and returns its case.
pub fn Desk.undo(edit self) -> CaseId {
  require @can_undo()

  Judgment { id, replaced } = copy @history[@history.size - 1]
  @put(id, replaced)
  _ = @history.pop()
  id
}

fn Desk.put(edit self, id: CaseId, take replacement: Case) {
  var changed = copy @dossier(id)

  // allow(slow-guard): saving the dossier takes much longer than checking it.
  changed.cases[id.index] = replacement

  // A save that fails may still have reached the disk, so it's put right at the end.
  @survey.unsaved.add(id.file)
  store.save(@folder, changed)
  @survey.dossiers[id.file] = changed
  _ = @survey.unsaved.swap_remove(id.file)
}

// Saves the dossiers that changed without a verdict, so that the next run starts from this one.
pub fn Desk.close(self) {
  for file in @survey.unsaved { store.save(@folder, @survey.dossiers[file]) }
}
