// Keeps the uses of a macro, an inlined function or a template with their own verdicts. They're
// repeats on one line, which are matched by their order, and renaming a file can change that.
import ./dossier { Dossier }
import ./matching { Spot, Version }
import ./renames { File }
import ./unique
import ./verdicts { Case, Earlier }
import ./warnings { Warning }

// The files that uses are in, as they are on the disk now. One that can't be read is in neither
// map.
pub data Users {
  paths: Map<Text, Text> = Map(),    // for each way that the checker has spelled one
  digests: Map<Text, Text> = Map(),  // of their lines, by path
}

fn Users.paths_of(self, warning: Warning) -> List<Text> {
  warning.users().map(spelled => @paths.get(spelled) else spelled)
}

pub fn Users.digests_of(self, warning: Warning) -> List<Text?> {
  @paths_of(warning).map(path => @digests.get(path))
}

// Puts the old uses on each line in the order that they have in `found`.
pub fn follow(take former: Dossier, lines: [Text], found: [Warning], users: Users) -> Dossier {
  if found.all(warning => warning.used_at.is_empty()) { return former }

  after = Version(lines, found)
  var repeats = Map<Spot, List<(Size, Warning)>>()
  for at, matched in matching.match_up(former.version(), after).origins {
    if matched is some(origin) {
      repeats.get_or_insert(after.spots[at], []).push((origin, found[at]))
    }
  }

  var known = former.known()
  for _, pairs in repeats {
    olds = pairs.map(((origin, _)) => known[origin])
    for at, heir in reordered(former, olds, pairs.map(((_, warning)) => warning), users) {
      known[pairs[at].0] = heir
    }
  }

  former.with_known(known)
}

// Returns the old case for each of one line's new repeats. If that's unclear, it only has a
// reminder.
fn reordered(former: Dossier, olds: [Case], news: [Warning], users: Users) -> List<Case> {
  names = new_names(olds, news, users) else return olds
  origins = pair_in_order(
    news.map(warning => users.paths_of(warning).map(path => some(path))),
    olds.map(each => users.paths_of(each.warning).map(path => names.get(path))),
  )

  taken = Set.of(origins)
  var earlier: Earlier? = none
  for origin, each in olds {
    if earlier is none and not taken.has(origin) { earlier = former.reminder_of(each, :ambiguous) }
  }

  List.filled_by(news.size, at => {
    if origins[at] is some(origin) {
      olds[origin]
    } else {
      Case { ..olds[at], verdict: none, earlier }
    }
  })
}

// Uses that are in the same files are paired in order, if there are as many as before.
fn pair_in_order(news: [List<Text?>], olds: [List<Text?>]) -> List<Size?> {
  (new_ranks, old_ranks) = (matching.ranks(news), matching.ranks(olds))
  unique.partners(
    List.filled_by(news.size, at => (news[at], new_ranks[at])),
    List.filled_by(olds.size, at => (olds[at], old_ranks[at])),
  )
}

// Returns the path that each of the old uses' files has now, where that's clear. Returns none if
// files have only been edited, since uses that are replaced or reordered go by their order.
fn new_names(olds: [Case], news: [Warning], users: Users) -> Map<Text, Text>? {
  var before = Map<Text, Text?>()
  for each in olds {
    for at, path in users.paths_of(each.warning) { before[path] = each.digests.get(at) else none }
  }

  // A file has kept its name, unless that now has the lines of another.
  listed = Set.of(news.flat_map(warning => users.paths_of(warning)))
  old_texts = Set.of(before.values().filter(digest => digest is not none))
  var names = Map<Text, Text>(), leavers = List<User>()
  for path, digest in before {
    now = users.digests.get(path)
    if listed.has(path) and (now == digest or not old_texts.has(now)) {
      names[path] = path
    } else {
      leavers.push(User { path, digest })
    }
  }

  arrivals = listed.keys()
    .filter(path => not names.has(path))
    .map(path => User { path, digest: users.digests.get(path) })
  moved_texts = texts_of(leavers).intersection(texts_of(arrivals))
  have_traded_names = not leavers.is_empty() and leavers.all(user => moved_texts.has(user.digest))
  if leavers.all(user => users.fate(user) is :edited) and not have_traded_names { return none }

  // A file that's as it was still has its uses, so the list has only left them out.
  leavers.retain(user => users.fate(user) is not :unchanged)
  origins = renames.pair_files(
    leavers.map(user => user.file(moved_texts)),
    arrivals.map(user => user.file(moved_texts)),
  )

  for at, arrival in arrivals {
    if origins[at] is some(origin) { names[leavers[origin].path] = arrival.path }
  }

  names
}

// The digest is none if the file couldn't be read, or an earlier release saved the use.
data User { path: Text, digest: Text? }

fn texts_of(files: [User]) -> Set<Text?> {
  Set.of(files.map(user => user.digest).filter(digest => digest is not none))
}

// The files whose lines haven't turned up may have been edited too. They're all taken to be alike,
// so that only their paths can tell them apart.
fn User.file(self, moved_texts: Set<Text?>) -> File {
  File {
    path: @path,
    lines: if @digest is some(digest) and moved_texts.has(digest) { [digest] } else { [] },
  }
}

type Fate = missing | unchanged | edited

fn Users.fate(self, former: User) -> Fate {
  digest = @digests.get(former.path) else return :missing
  if former.digest == digest { :unchanged } else { :edited }
}
