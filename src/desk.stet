// The warnings of one run, and the verdicts as they're given. It knows nothing about the screen.
import time { Date }
import ./dossier { Dossier }
import ./filters { Filter }
import ./store
import ./survey { Survey }
import ./verdicts { Case, Standing, Verdict }

// The position of a dossier in the survey, and of a case in that dossier.
pub data CaseId { file: Size, index: Size }

data Judgment { id: CaseId, replaced: Case }

pub type Desk {
  pub readonly survey: Survey,
  // waits are measured against this, so the queue never grows by itself
  pub readonly opened_on: Date,
  folder: Path,
  history: List<Judgment> = [],
}
  // Two dossiers of one file would be saved over each other.
  claim @survey.has_one_per_file()

pub fn Desk.new(take survey: Survey, take folder: Path, today: Date) -> Desk {
  proved require survey.has_one_per_file()
  claim identical(result.survey, survey) and result.folder == folder and result.opened_on == today

  Desk { survey, opened_on: today, folder }
}

pub fn Desk.dossier(self, id: CaseId) -> read Dossier { @survey.dossiers[id.file] }

pub fn Desk.case(self, id: CaseId) -> read Case { @survey.dossiers[id.file].cases[id.index] }

// Returns the cases that have this standing, in order of file and line.
pub fn Desk.ids(self, standing: Standing) -> List<CaseId> {
  claim every id: CaseId { result.has(id) == @stands(id, standing) }
  claim every first in 0..result.size, second in first + 1..result.size {
    is_before(result[first], result[second].file, result[second].index)
  }

  var ids = List<CaseId>()
  for file, dossier in @survey.dossiers {
    for index, each in dossier.cases {
      invariant every id: CaseId {
        ids.has(id) == (is_before(id, file, index) and @stands(id, standing))
      }

      if each.standing(@opened_on) == standing { ids.push(CaseId { file, index }) }
    }
  }

  ids
}

pub fn Desk.matches(self, id: CaseId, filter: Filter) -> Bool {
  filter.matches(@dossier(id).path, @case(id).warning.message)
}

// Returns the cases that have this standing and match the filter, in order of file and line.
pub fn Desk.rows(self, standing: Standing, filter: Filter) -> List<CaseId> {
  claim every id: CaseId {
    result.has(id) == (@stands(id, standing) and @matches(id, filter))
  }

  var ids = @ids(standing)
  if not filter.is_empty() { ids.retain(id => @matches(id, filter)) }
  ids
}

// Returns the positions in `survey.gone` of the warnings that match the filter.
pub fn Desk.gone_rows(self, filter: Filter) -> List<Size> {
  var rows = List<Size>()
  for at, gone in @survey.gone {
    if filter.matches(gone.path, gone.former.warning.message) { rows.push(at) }
  }

  rows
}

// Says that there is such a case, and that it had this standing on the day that the run began.
pub spec fn Desk.stands(self, id: CaseId, standing: Standing) -> Bool {
  @survey.dossiers.get(id.file) is some(dossier)
    and dossier.cases.get(id.index) is some(found)
    and found.standing(@opened_on) == standing
}

spec fn is_before(id: CaseId, file: Int, index: Int) -> Bool {
  id.file < file or (id.file == file and id.index < index)
}

// Fails if the verdict can't be saved, and then it doesn't count.
pub fn Desk.judge(edit self, id: CaseId, verdict: Verdict) {
  claim if succeeds {
    @case(id).verdict == verdict
      and @case(id).warning == (old self).case(id).warning
      and @is_saved(id)
  }

  claim if succeeds {
    @history == old @history + [Judgment { id, replaced: (old self).case(id) }]
  }

  claim if fails {
    @survey.dossiers == old @survey.dossiers and @history == old @history
  }

  claim if fails { store.save failed _ and @survey.unsaved.has(id.file) }

  // A verdict goes to one warning only.
  claim @differs_only_at(id, old self)

  replaced = copy @case(id)
  @put(id, Case { warning: replaced.warning, verdict })
  @history.push(Judgment { id, replaced })
}

pub fn Desk.can_undo(self) -> Bool { not @history.is_empty() }

// Takes back the last verdict of this run, and returns its case. If that can't be saved, it fails
// and the verdict stays.
pub fn Desk.undo(edit self) -> CaseId {
  require @can_undo()
  spec latest = (old @history)[old @history.size - 1]
  claim if succeeds {
    result == latest.id and @case(result) == latest.replaced and @is_saved(result)
  }

  claim if succeeds { @history + [latest] == old @history }
  claim if fails {
    @survey.dossiers == old @survey.dossiers and @history == old @history
  }

  claim if fails { store.save failed _ and @survey.unsaved.has(latest.id.file) }
  claim @differs_only_at(latest.id, old self)

  Judgment { id, replaced } = copy @history[@history.size - 1]
  @put(id, replaced)
  _ = @history.pop()
  id
}

// Says that the last save succeeded, and was of this case's dossier as it is now, in this store.
// What has gone from the file was saved with it, in case this run never makes its report.
pub spec fn Desk.is_saved(self, id: CaseId) -> Bool {
  last store.save(folder, saved) returned _
    and folder == @folder
    and @survey.dossiers.get(id.file) is some(now)
    and saved.path == now.path
    and saved.cases == now.cases
    and saved.dormant == now.dormant
    and saved.lines == now.lines
    and every gone in @survey.gone { saved.unreported.has(gone) == (gone.path == now.path) }
}

// Says that no other case has changed, nor any file's text or dormant verdicts, and that every
// other file that had to be saved still has to be.
pub spec fn Desk.differs_only_at(self, id: CaseId, earlier: Desk) -> Bool {
  @folder == earlier.folder
    and @opened_on == earlier.opened_on
    and @survey.gone == earlier.survey.gone
    and (every file in earlier.survey.unsaved { file == id.file or @survey.unsaved.has(file) })
    and @survey.dossiers.size == earlier.survey.dossiers.size
    and every file, now in @survey.dossiers {
      was = earlier.survey.dossiers[file]
      now.path == was.path
        and now.lines == was.lines
        and now.dormant == was.dormant
        and now.cases.size == was.cases.size
        and every index, each in now.cases {
          (file == id.file and index == id.index) or each == was.cases[index]
        }
    }
}

fn Desk.put(edit self, id: CaseId, take replacement: Case) {
  var changed = copy @dossier(id)

  // allow(slow-guard): saving the dossier takes much longer than checking it.
  changed.cases[id.index] = replacement

  // A save that fails may still have reached the disk, so it's put right at the end.
  @survey.unsaved.add(id.file)
  unreported = @survey.gone.filter(gone => gone.path == changed.path)
  store.save(@folder, Dossier { ..changed, unreported })
  @survey.dossiers[id.file] = changed

  // Once they've been reported, `close` saves the dossier without them.
  if unreported.is_empty() { _ = @survey.unsaved.swap_remove(id.file) }
}

// Saves the dossiers that changed without a verdict, so that the next run starts from this one.
pub fn Desk.close(self) {
  // Nothing older is written over a verdict.
  claim before store.save(folder, saved) { folder == @folder and @survey.dossiers.has(saved) }
  claim if succeeds {
    every file in @survey.unsaved {
      any store.save(_, saved) returned _ { @survey.dossiers.get(file) == saved }
    }
  }

  for file in @survey.unsaved { store.save(@folder, @survey.dossiers[file]) }
}
