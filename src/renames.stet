// Decides which files have been renamed, and gives their dossiers the new names.
import ./dossier { Dossier, Gone }
import ./unique

// A file that the list names and the store doesn't know.
pub data Arrival { path: Text, lines: List<Text> }

// `missing` has the dossiers whose files no longer exist. Returns the dossiers to put in the store,
// with an empty one for each name to forget.
pub fn follow(missing: [Dossier], arrivals: [Arrival]) -> List<Dossier> {
  var changes = List<Dossier>()
  for at, origin in find_origins(missing, arrivals) {
    former = missing[origin else continue]
    changes.push(Dossier { path: former.path })
    changes.push(renamed(former, arrivals[at]))
  }

  changes
}

// Two files are the same if these are equal. `ending` tells apart files that have the same lines.
data Identity { lines: List<Text>, ending: Text }

// Returns, for each arrival, the position of the missing file that it clearly is.
fn find_origins(missing: [Dossier], arrivals: [Arrival]) -> List<Size?> {
  // Paths only count among several missing files. If one has become two, either may be the copy.
  alone = unique.only_positions(missing.map(file => file.lines))
  var old_endings = Map<List<Text>, Set<Text>>(), new_endings = Map<List<Text>, Set<Text>>()
  for file in missing {
    old_endings.get_or_insert(file.lines, Set()).extend(endings(file.path))
  }

  for file in arrivals {
    new_endings.get_or_insert(file.lines, Set()).extend(endings(file.path))
  }

  unique.partners(
    arrivals.map(file => identify(file.path, file.lines, alone.has(file.lines), old_endings)),
    missing.map(file => identify(file.path, file.lines, alone.has(file.lines), new_endings)),
  )
}

// Uses the longest ending that the path shares with a file on the other side that has these lines.
fn identify(
  path: Str,
  lines: [Text],
  is_alone: Bool,
  others: Map<List<Text>, Set<Text>>,
) -> Identity {
  if not is_alone and others.get(lines) is some(theirs) {
    for ending in endings(path) {
      if theirs.has(ending) { return Identity { lines, ending } }
    }
  }

  Identity { lines, ending: "" }
}

// Turns "a/b/c" into "a/b/c", "b/c" and "c".
fn endings(path: Str) -> List<Text> {
  names = path.split('/').list()
  List.filled_by(names.size, at => names[at..].join("/"))
}

fn renamed(former: Dossier, arrival: Arrival) -> Dossier {
  Dossier {
    ..former,
    path: arrival.path,
    unreported: former.unreported.map(gone => Gone { ..gone, path: arrival.path }),
  }
}
