// Decides which files have been renamed, and gives their dossiers the new names.
import ./dossier { Dossier, Gone }
import ./unique

// A file that the list names and the store doesn't know.
pub data Arrival { path: Text, lines: List<Text> }

// `missing` has the dossiers whose files no longer exist. Returns the dossiers to put in the store,
// with an empty one for each name to forget.
pub fn follow(missing: [Dossier], arrivals: [Arrival]) -> List<Dossier> {
  var changes = List<Dossier>()
  for at, origin in find_origins(missing, arrivals) {
    former = missing[origin else continue]
    changes.push(Dossier { path: former.path })
    changes.push(renamed(former, arrivals[at]))
  }

  changes
}

// Returns, for each arrival, the position of the missing file that it clearly is.
fn find_origins(missing: [Dossier], arrivals: [Arrival]) -> List<Size?> {
  unique.partners(arrivals.map(file => file.lines), missing.map(file => file.lines))
}

fn renamed(former: Dossier, arrival: Arrival) -> Dossier {
  Dossier {
    ..former,
    path: arrival.path,
    unreported: former.unreported.map(gone => Gone { ..gone, path: arrival.path }),
  }
}
