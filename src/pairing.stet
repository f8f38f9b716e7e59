// Decides which missing file each new one is, by their content and then by the ends of their paths.
import ./unique { is_only }

// `content` is whatever the caller knows a file by, such as its lines.
pub data File<C> { path: Text, content: C }

// Two files are the same if these are equal. `ending` tells apart files that have the same content.
data Identity<C> { content: C, ending: Text }

// Returns, for each arrival, the position of the missing file that it clearly is.
pub fn pair_files<C: Key + Copy + Owned>(missing: [File<C>], arrivals: [File<C>]) -> List<Size?> {
  spec old_contents = missing.map(file => file.content)
  spec new_contents = arrivals.map(file => file.content)
  claim result.size == arrivals.size

  // An edited file is never taken for renamed, nor one old file for two new ones.
  claim every at, arrival in arrivals {
    if result[at] is some(origin) {
      origin < missing.size and missing[origin].content == arrival.content
    }
  }

  claim every first in 0..arrivals.size, second in 0..first {
    result[first] is none or result[first] != result[second]
  }

  // If just one missing file has this content, it's followed exactly when just one new file has
  // it.
  claim every origin in 0..missing.size, at in 0..arrivals.size {
    if is_only(old_contents, origin) and old_contents[origin] == new_contents[at] {
      (result[at] == origin) == is_only(new_contents, at)
    }
  }

  // Paths only count among several missing files. If one has become two, either may be the copy.
  alone = unique.only_positions(missing.map(file => file.content))
  var old_endings = Map<C, Set<Text>>(), new_endings = Map<C, Set<Text>>()
  for file in missing {
    old_endings.get_or_insert(file.content, Set()).extend(endings(file.path))
  }

  for file in arrivals {
    new_endings.get_or_insert(file.content, Set()).extend(endings(file.path))
  }

  unique.partners(
    arrivals.map(file => identify(file.path, file.content, alone.has(file.content), old_endings)),
    missing.map(file => identify(file.path, file.content, alone.has(file.content), new_endings)),
  )
}

// Uses the longest ending that the path shares with a file on the other side that has this content.
fn identify<C: Key + Copy + Owned>(
  path: Str,
  content: C,
  is_alone: Bool,
  others: Map<C, Set<Text>>,
) -> Identity<C> {
  claim result.content == content and if is_alone { result.ending == "" }

  if not is_alone and others.get(content) is some(theirs) {
    for ending in endings(path) {
      if theirs.has(ending) { return Identity { content, ending } }
    }
  }

  Identity { content, ending: "" }
}

// Turns "a/b/c" into "a/b/c", "b/c" and "c".
fn endings(path: Str) -> List<Text> {
  names = path.split('/').list()
  List.filled_by(names.size, at => names[at..].join("/"))
}
