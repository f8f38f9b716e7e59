// The warnings of one run, and the verdicts as they're given. It knows nothing about the screen.
import io
import time { Date }
import ./dossier { Dossier }
import ./filters { Filter }
import ./store
import ./survey { Survey }
import ./verdicts { Case, Standing, Verdict }

// The position of a dossier in the survey, and of a case in that dossier.
pub data CaseId { file: Size, index: Size }

// The rows of a tab that can be judged together, and the number of those that can't.
pub type Batch { pub readonly ids: List<CaseId>, pub readonly left_out: Size }
  claim is_in_order(@ids)

pub fn Batch.file_count(self) -> Size { Set.of(@ids.map(id => id.file)).size }

// A case, and the place to put it.
data Entry { id: CaseId, case: Case }

// The cases whose change has been saved, and why the others' hasn't, if there are others.
pub data Outcome { changed: List<CaseId>, problem: io.Error? }

pub type Desk {
  pub readonly survey: Survey,
  // waits are measured against this, so the queue never grows by itself
  pub readonly opened_on: Date,
  folder: Path,
  history: List<List<Entry>> = [],  // what each judgment replaced
}
  // Two dossiers of one file would be saved over each other.
  claim @survey.has_one_per_file()
  claim every replaced in @history { not replaced.is_empty() and is_in_order(ids_of(replaced)) }

pub fn Desk.new(take survey: Survey, take folder: Path, today: Date) -> Desk {
  proved require survey.has_one_per_file()
  claim identical(result.survey, survey) and result.folder == folder and result.opened_on == today

  Desk { survey, opened_on: today, folder }
}

pub fn Desk.dossier(self, id: CaseId) -> read Dossier { @survey.dossiers[id.file] }

pub fn Desk.case(self, id: CaseId) -> read Case { @survey.dossiers[id.file].cases[id.index] }

// Returns the cases that have this standing, in order of file and line.
pub fn Desk.ids(self, standing: Standing) -> List<CaseId> {
  claim every id: CaseId { result.has(id) == @stands(id, standing) }
  claim every first in 0..result.size, second in first + 1..result.size {
    is_before(result[first], result[second].file, result[second].index)
  }

  claim if standing is :queued and result.is_empty() { @is_all_judged() }

  var ids = List<CaseId>()
  for file, dossier in @survey.dossiers {
    for index, each in dossier.cases {
      invariant every id: CaseId {
        ids.has(id) == (is_before(id, file, index) and @stands(id, standing))
      }

      if each.standing(@opened_on) == standing { ids.push(CaseId { file, index }) }
    }
  }

  ids
}

fn Desk.needs_a_look(self, id: CaseId) -> Bool { @case(id).needs_a_look() }

pub fn Desk.matches(self, id: CaseId, filter: Filter) -> Bool {
  filter.matches(@dossier(id).path, @case(id).warning.message)
}

// Returns the cases that have this standing and match the filter, in order of file and line.
pub fn Desk.rows(self, standing: Standing, filter: Filter) -> List<CaseId> {
  claim every id: CaseId {
    result.has(id) == (@stands(id, standing) and @matches(id, filter))
  }

  claim is_in_order(result)
  claim if filter.is_empty() { result == @ids(standing) }

  var ids = @ids(standing)
  if not filter.is_empty() { ids.retain(id => @matches(id, filter)) }
  ids
}

pub fn Desk.batch(self, standing: Standing, filter: Filter) -> Batch {
  // It has no case that's hidden, altered or ambiguous, and every other one.
  claim every id: CaseId {
    result.ids.has(id)
      == (@stands(id, standing) and @matches(id, filter) and not @case(id).needs_a_look())
  }

  claim result.ids.size + result.left_out == @rows(standing, filter).size

  rows = @rows(standing, filter)
  ids = rows.filter(id => not @needs_a_look(id))
  Batch { ids, left_out: rows.count(id => @needs_a_look(id)) }
}

// Returns the positions in `survey.gone` of the warnings that match the filter.
pub fn Desk.gone_rows(self, filter: Filter) -> List<Size> {
  claim every at: Size {
    result.has(at)
      == (@survey.gone.get(at) is some(gone)
        and filter.matches(gone.path, gone.former.warning.message))
  }

  var rows = List<Size>()
  for at, gone in @survey.gone {
    if filter.matches(gone.path, gone.former.warning.message) { rows.push(at) }
  }

  rows
}

// Says that there is such a case, and that it had this standing on the day that the run began.
pub spec fn Desk.stands(self, id: CaseId, standing: Standing) -> Bool {
  @survey.dossiers.get(id.file) is some(dossier)
    and dossier.cases.get(id.index) is some(found)
    and found.standing(@opened_on) == standing
}

// Says that no case was in the queue on the day that the run began.
pub spec fn Desk.is_all_judged(self) -> Bool {
  every dossier in @survey.dossiers, each in dossier.cases {
    each.standing(@opened_on) is not :queued
  }
}

spec fn is_before(id: CaseId, file: Int, index: Int) -> Bool {
  id.file < file or (id.file == file and id.index < index)
}

pub spec fn is_in_order(ids: [CaseId]) -> Bool {
  every first in 0..ids.size, second in first + 1..ids.size {
    is_before(ids[first], ids[second].file, ids[second].index)
  }
}

fn ids_of(entries: [Entry]) -> List<CaseId> { entries.map(entry => entry.id) }

// Gives each of these cases the verdict, as one step to undo. It stops at a file that can't be
// saved, and from there on the verdict doesn't count.
pub fn Desk.judge(edit self, ids: [CaseId], verdict: Verdict) -> Outcome {
  proved require is_in_order(ids)
  claim @stopped_only_at_failure(ids, result)
  claim every id in result.changed {
    @case(id).verdict == verdict
      and @case(id).warning == (old self).case(id).warning
      and @is_saved(id.file)
  }

  claim if result.changed.is_empty() {
    @survey.dossiers == old @survey.dossiers and @history == old @history
  } else {
    @history.last() is some(latest)
      and @history == old @history + [latest]
      and ids_of(latest) == result.changed
      and every entry in latest { (old self).has(entry) }
  }

  // The verdict goes to no other warning.
  claim @differs_only_at(result.changed, old self)

  var replaced = List<Entry>(), judged = List<Entry>()
  for done, id in ids {
    invariant replaced.size == done and judged.size == done
    invariant every at in 0..done {
      replaced[at].id == ids[at]
        and @has(replaced[at])
        and judged[at].id == ids[at]
        and judged[at].case.verdict == verdict
        and judged[at].case.warning == replaced[at].case.warning
    }

    replaced.push(Entry { id, case: @case(id) })
    judged.push(Entry { id, case: Case { ..@case(id), verdict, earlier: none } })
  }

  outcome = @put(judged)
  replaced.truncate(outcome.changed.size)
  if not replaced.is_empty() { @history.push(replaced) }
  outcome
}

pub fn Desk.can_undo(self) -> Bool { not @history.is_empty() }

// Takes back the last judgment of this run. It stops at a file that can't be saved, and the
// verdicts from there on stay, for the next undo.
pub fn Desk.undo(edit self) -> Outcome {
  require @can_undo()
  spec earlier = (old @history)[..old @history.size - 1]
  spec latest = (old @history)[old @history.size - 1]
  claim @stopped_only_at_failure(ids_of(latest), result)
  claim every entry in latest[..result.changed.size] {
    @case(entry.id) == entry.case and @is_saved(entry.id.file)
  }

  claim if result.problem is none {
    @history == earlier
  } else {
    @history == earlier + [latest[result.changed.size..]]
  }

  claim if result.changed.is_empty() { @survey.dossiers == old @survey.dossiers }
  claim @differs_only_at(result.changed, old self)

  replaced = @history.pop() else panic("there's a judgment to undo")
  outcome = @put(replaced)
  if outcome.problem is not none { @history.push(replaced[outcome.changed.size..]) }
  outcome
}

spec fn Desk.has(self, entry: Entry) -> Bool {
  @survey.dossiers.get(entry.id.file) is some(dossier)
    and dossier.cases.get(entry.id.index) == entry.case
}

// Says that all of `ids` were changed, or else those before a file whose save failed, and which
// is marked to be put right.
pub spec fn Desk.stopped_only_at_failure(self, ids: [CaseId], outcome: Outcome) -> Bool {
  outcome.changed.is_prefix_of(ids)
    and if ids.get(outcome.changed.size) is some(next) {
      outcome.problem is not none and store.save failed _ and @survey.unsaved.has(next.file)
    } else {
      outcome.problem is none
    }
}

// Says that this dossier was saved, and that each save of it succeeded and was of the dossier as it
// is now, in this store. What has gone from the file was saved with it, in case this run never
// makes its report.
pub spec fn Desk.is_saved(self, file: Size) -> Bool {
  @survey.dossiers.get(file) is some(now)
    and (any store.save(_, saved) returned _ { saved.path == now.path })
    and (every store.save(_, saved) failed _ { saved.path != now.path })
    and every store.save(folder, saved) returned _ {
      if saved.path == now.path {
        folder == @folder
          and saved.cases == now.cases
          and saved.dormant == now.dormant
          and saved.lines == now.lines
          and every gone in @survey.gone { saved.unreported.has(gone) == (gone.path == now.path) }
      }
    }
}

// Says that no other case has changed, nor any file's text or dormant cases, and that every
// other file that had to be saved still has to be.
pub spec fn Desk.differs_only_at(self, ids: [CaseId], earlier: Desk) -> Bool {
  @folder == earlier.folder
    and @opened_on == earlier.opened_on
    and @survey.gone == earlier.survey.gone
    and (every file in earlier.survey.unsaved {
      @survey.unsaved.has(file) or any id in ids { id.file == file }
    })
    and @survey.dossiers.size == earlier.survey.dossiers.size
    and every file, now in @survey.dossiers {
      was = earlier.survey.dossiers[file]
      now.path == was.path
        and now.lines == was.lines
        and now.dormant == was.dormant
        and now.cases.size == was.cases.size
        and every index, each in now.cases {
          ids.has(CaseId { file, index }) or each == was.cases[index]
        }
    }
}

// Saves each file once, with all of its entries.
fn Desk.put(edit self, entries: [Entry]) -> Outcome {
  proved require is_in_order(ids_of(entries))
  claim @stopped_only_at_failure(ids_of(entries), result)
  claim every entry in entries[..result.changed.size] { @has(entry) and @is_saved(entry.id.file) }
  claim @differs_only_at(result.changed, old self) and @history == old @history
  claim if result.changed.is_empty() { @survey.dossiers == old @survey.dossiers }

  var done: Size = 0
  while done < entries.size {
    invariant every at in 0..done, later in done..entries.size {
      entries[at].id.file < entries[later].id.file
    }

    invariant @differs_only_at(ids_of(entries[..done]), old self)
    invariant every at in 0..done { @has(entries[at]) }
    invariant every at in 0..done { @is_saved(entries[at].id.file) }
    invariant store.save never failed _
    invariant every store.save(_, saved) returned _ {
      any at in 0..done {
        @survey.dossiers.get(entries[at].id.file)?.path == saved.path
      }
    }

    file = entries[done].id.file
    count = entries[done..].find_where(entry => entry.id.file != file) else (entries.size - done)
    @put_in_file(file, entries[done..done + count]) catch problem {
      return Outcome { changed: ids_of(entries[..done]), problem }
    }

    done += count
  }

  Outcome { changed: ids_of(entries), problem: none }
}

fn Desk.put_in_file(edit self, file: Size, entries: [Entry]) {
  proved require is_in_order(ids_of(entries))
  proved require not entries.is_empty() and every entry in entries { entry.id.file == file }
  claim if succeeds {
    @is_saved(file) and store.save never failed _ and every entry in entries { @has(entry) }
  }

  claim if succeeds { @differs_only_at(ids_of(entries), old self) }
  claim if fails {
    @differs_only_at([], old self) and @survey.dossiers == old @survey.dossiers
  }

  claim if fails {
    store.save failed _ and store.save never returned _ and @survey.unsaved.has(file)
  }

  claim @history == old @history
  claim every store.save(_, saved) returned _ { @survey.dossiers.get(file)?.path == saved.path }
  claim every store.save(_, saved) failed _ { @survey.dossiers.get(file)?.path == saved.path }

  var cases = copy @survey.dossiers[file].cases
  for done, entry in entries {
    invariant cases.size == @survey.dossiers[file].cases.size
    invariant every at in 0..done { cases.get(entries[at].id.index) == entries[at].case }
    invariant every index, each in cases {
      ids_of(entries).has(CaseId { file, index }) or each == @survey.dossiers[file].cases[index]
    }

    cases[entry.id.index] = entry.case
  }

  changed = Dossier { ..@survey.dossiers[file], cases }

  // A save that fails may still have reached the disk, so it's put right at the end.
  @survey.unsaved.add(file)
  unreported = @survey.gone.filter(gone => gone.path == changed.path)
  store.save(@folder, Dossier { ..changed, unreported })
  @survey.dossiers[file] = changed

  // Once they've been reported, `close` saves the dossier without them.
  if unreported.is_empty() { _ = @survey.unsaved.swap_remove(file) }
}

// Saves the dossiers that changed without a verdict, so that the next run starts from this one.
pub fn Desk.close(self) {
  // Nothing older is written over a verdict.
  claim before store.save(folder, saved) { folder == @folder and @survey.dossiers.has(saved) }
  claim if succeeds {
    every file in @survey.unsaved {
      any store.save(_, saved) returned _ { @survey.dossiers.get(file) == saved }
    }
  }

  for file in @survey.unsaved { store.save(@folder, @survey.dossiers[file]) }
}
