// Looks on the disk for the files that may have been renamed: those in the store that are missing,
// and those in the list that are new. `renames` then decides which is which.
import ./carry
import ./dossier { Dossier }
import ./renames { Arrival }
import ./sources { Source, is_missing }
import ./warnings { Warning }

// `by_path` has the list's warnings. Returns the dossiers to put in the store.
pub fn find(by_path: Map<Text, List<Warning>>, saved: Map<Text, Dossier>) -> List<Dossier> {
  proved require every path, dossier in saved { dossier.path == path }
  claim only_changes_missing(result, saved)
  claim carry.over never called

  new_paths = by_path.keys().filter(path => is_free(path, saved)).sorted()
  if new_paths.is_empty() { return [] }
  var missing = List<Dossier>()
  for known in saved.keys().sorted() {
    invariant only_changes_missing(missing, saved)

    former = saved.get(known) else panic("it's one of the keys")
    if not former.is_retired and is_missing(known) { missing.push(former) }
  }

  if missing.is_empty() { return [] }

  var arrivals = List<Arrival>()
  for path in new_paths {
    invariant every arrival in arrivals { is_free(arrival.path, saved) }

    // Its warnings aren't checked here, so that it's followed even if they have to be skipped.
    Source { lines, .. } = sources.read(path) catch _ { continue }
    if saved.get(path) is some(returned) and returned.lines == lines { continue }
    arrivals.push(Arrival { path, lines, found: by_path.get(path) else [] })
  }

  renames.move_dossiers(missing, arrivals)
}

// Says that a renamed file may take this name.
fn is_free(path: Str, saved: Map<Text, Dossier>) -> Bool {
  claim result == keeps_nothing_for(path, saved)

  former = saved.get(path) else return true
  former.has_nothing_to_lose()
}

// Says that each change is to a file that's missing, or for which the store has nothing that a user
// would miss.
pub spec fn only_changes_missing(changes: [Dossier], saved: Map<Text, Dossier>) -> Bool {
  every changed in changes {
    keeps_nothing_for(changed.path, saved)
      or any is_missing(path) returned true { path == changed.path }
  }
}

// Says that the store has no verdict, reminder or unreported warning under this name, and no
// warning that the last run had. This mustn't call `is_free`, or it would share its mistakes.
spec fn keeps_nothing_for(path: Str, saved: Map<Text, Dossier>) -> Bool {
  if saved.get(path) is some(former) {
    former.cases.is_empty()
      and former.unreported.is_empty()
      and (every kept in former.dormant { kept.verdict is none })
      and every kept in former.dormant { kept.earlier is none }
  }
}
