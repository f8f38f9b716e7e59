// Keeps the uses of a macro, an inlined function or a template with their own verdicts. They're
// repeats on one line, which are matched by their order, and renaming a file can change that.
import ./dossier { Dossier, copies }
import ./matching { Rank, Spot, Version }
import ./pairing { File }
import ./unique
import ./use_files { UseFiles }
import ./verdicts { Case, Earlier, Verdict }
import ./warnings { Warning, gist }

// Puts the old uses on each line in the order that they have in `found`. One that's unclear is left
// with a reminder.
pub fn reorder(take former: Dossier, lines: [Text], found: [Warning], files: UseFiles) -> Dossier {
  spec was = (old former).cases + (old former).dormant
  claim result.path == (old former).path and result.lines == (old former).lines
  claim if found.all(warning => warning.used_at.is_empty()) { result == old former }
  claim result.unreported == (old former).unreported

  // A case stays just as it is unless it, or one of its repeats, is about a use.
  claim every at, now in result.cases + result.dormant {
    now == was[at] or any each in was {
      not each.warning.used_at.is_empty()
        and each.warning.line == was[at].warning.line
        and gist(each.warning.message) == gist(was[at].warning.message)
    }
  }

  // A verdict only goes to a repeat of its own warning, and none is multiplied.
  claim result.cases.size == (old former).cases.size
  claim result.dormant.size == (old former).dormant.size
  claim every at, now in result.cases + result.dormant {
    now.verdict is none or any each in was {
      each.verdict == now.verdict
        and each.warning.line == was[at].warning.line
        and gist(each.warning.message) == gist(was[at].warning.message)
    }
  }

  claim every verdict: Verdict { result.copies_of(verdict) <= (old former).copies_of(verdict) }

  if found.all(warning => warning.used_at.is_empty()) { return former }

  (known, before) = (former.known(), former.version())
  origins = matching.match_up(before, Version(lines, found)).origins
  sources = find_sources(known, before.spots, origins, found, files)

  taken = Set.of(sources)
  var reminders = Map<Spot, Earlier>()
  for origin, each in known {
    if not taken.has(origin) and former.reminder_of(each, :ambiguous) is some(earlier) {
      _ = reminders.get_or_insert(before.spots[origin], earlier)
    }
  }

  reordered = List.filled_by(known.size, at => {
    if sources[at] is some(source) {
      known[source]
    } else {
      Case { ..known[at], verdict: none, earlier: reminders.get(before.spots[at]) }
    }
  })

  prove every verdict: Verdict { copies(reordered, verdict) <= copies(known, verdict) } by {
    dossier.carried_once(known, reordered, sources, verdict)
  }

  former.with_known(reordered)
}

// The repeats of a warning whose uses are in the same files. A path is none if it's unclear.
data Group { spot: Spot, paths: List<Text?> }

// Returns, for each position in `known`, that of the case which belongs there. `origins` has the
// position that each of `found` would be matched with.
fn find_sources(
  known: [Case],
  spots: [Spot],
  origins: [Size?],
  found: [Warning],
  files: UseFiles,
) -> List<Size?> {
  require spots.size == known.size
  claim result.size == known.size
  claim every at, each in result {
    if each is some(source) {
      source < known.size
        and spots[source] == spots[at]
        and every other in 0..at { result[other] != source }
    }
  }

  claim every at, spot in spots { result[at] == at or has_uses_at(spot, known, spots) }

  var repeats = Map<Spot, List<(Size, Warning)>>()
  for at, matched in origins {
    invariant every spot, pairs in repeats {
      every pair in pairs { spots.get(pair.0) == spot }
    }

    if matched is some(origin) {
      repeats.get_or_insert(spots[origin], []).push((origin, found[at]))
    }
  }

  var old_paths = List.filled(known.size, List<Text?>()), new_paths = copy old_paths
  for _, pairs in repeats {
    invariant every at, spot in spots {
      has_uses_at(spot, known, spots) or (old_paths[at].is_empty() and new_paths[at].is_empty())
    }

    olds = pairs.map(((origin, _)) => known[origin])
    names = new_names(olds, pairs.map(((_, warning)) => warning), files) else continue
    for (origin, warning) in pairs {
      old_paths[origin] = files.paths_of(known[origin].warning).map(path => names.get(path))
      new_paths[origin] = files.paths_of(warning).map(path => some(path))
    }
  }

  unique.partners(ranked(spots, new_paths), ranked(spots, old_paths))
}

spec fn has_uses_at(spot: Spot, known: [Case], spots: [Spot]) -> Bool {
  any at, each in known {
    spots.get(at) == spot and not each.warning.used_at.is_empty()
  }
}

spec fn has_no_paths_at(spot: Spot, spots: [Spot], paths: [List<Text?>]) -> Bool {
  every at, each in paths { spots.get(at) != spot or each.is_empty() }
}

// A group's uses are paired in order, if there are as many as before.
fn ranked(spots: [Spot], paths: [List<Text?>]) -> List<(Group, Rank)> {
  claim result.size == spots.size and every at, spot in spots { result[at].0.spot == spot }
  claim every at in 0..spots.size { unique.is_only(result, at) }
  claim every at, spot in spots {
    if has_no_paths_at(spot, spots, paths) {
      result[at].0.paths.is_empty()
        and result[at].1.earlier == spots[..at].count_of(spot)
        and result[at].1.total == spots.count_of(spot)
    }
  }

  groups = List.filled_by(spots.size, at => Group { spot: spots[at], paths: paths[at] })
  ranks = matching.ranks(groups)
  prove every at, spot in spots {
    if has_no_paths_at(spot, spots, paths) {
      groups[..at].count_of(groups[at]) == spots[..at].count_of(spot)
        and groups.count_of(groups[at]) == spots.count_of(spot)
    }
  }

  List.filled_by(spots.size, at => (groups[at], ranks[at]))
}

// The digest is none if the file couldn't be read, or an earlier release saved the use.
data UseFile { path: Text, digest: Text? }

// Returns the path that each of the old uses' files has now, where that's clear. Returns none if
// the uses go by their order instead. If the warning's own file was renamed, `NameChange.apply` in
// renames.stet has already given the uses there its new path, so that one has kept its name here.
fn new_names(olds: [Case], news: [Warning], files: UseFiles) -> Map<Text, Text>? {
  claim if olds.all(each => each.warning.used_at.is_empty()) { result is none }

  formers = saved_files(olds, files)
  old_digests = digests_in(formers)
  listed = Set.of(news.flat_map(warning => files.paths_of(warning)))
  var names = Map<Text, Text>(), leavers = List<UseFile>()
  for former in take formers {
    if listed.has(former.path) and not is_name_taken(former, old_digests, files) {
      names[former.path] = former.path
    } else {
      leavers.push(former)
    }
  }

  arrivals = listed.keys()
    .filter(path => not names.has(path))
    .map(path => UseFile { path, digest: files.digests.get(path) })
  moved = digests_in(leavers).intersection(digests_in(arrivals))
  if were_only_edited(leavers, files) and not have_traded_names(leavers, moved) { return none }

  leavers.retain(former => not is_only_left_out(former, files))
  origins = pairing.pair_files(to_pair(leavers, moved), to_pair(arrivals, moved))
  for at, arrival in arrivals {
    if origins[at] is some(origin) { names[leavers[origin].path] = arrival.path }
  }

  names
}

// Returns each file of these cases' uses once, as it was when they were saved.
fn saved_files(cases: [Case], files: UseFiles) -> List<UseFile> {
  claim if cases.all(each => each.warning.used_at.is_empty()) { result.is_empty() }

  var digests = Map<Text, Text?>()
  for each in cases {
    for at, path in files.paths_of(each.warning) { digests[path] = each.digests.get(at) else none }
  }

  digests.map((path, digest) => UseFile { path, digest })
}

fn digests_in(all: [UseFile]) -> Set<Text?> {
  Set.of(all.map(file => file.digest).filter(digest => digest is not none))
}

// A name that's still listed is the same file's, unless it now has the lines that another had.
fn is_name_taken(former: UseFile, old_digests: Set<Text?>, files: UseFiles) -> Bool {
  now = files.digests.get(former.path)
  now != former.digest and old_digests.has(now)
}

// If files have only been edited, their uses were replaced or reordered, and not renamed.
fn were_only_edited(leavers: [UseFile], files: UseFiles) -> Bool {
  leavers.all(former => files.digests.get(former.path) is some(now) and former.digest != now)
}

// Files that trade names look edited, but each one's lines have turned up under another name.
fn have_traded_names(leavers: [UseFile], moved: Set<Text?>) -> Bool {
  not leavers.is_empty() and leavers.all(former => moved.has(former.digest))
}

// A file that's as it was still has its uses, so the list has only left them out.
fn is_only_left_out(former: UseFile, files: UseFiles) -> Bool {
  files.digests.get(former.path) is some(now) and former.digest == now
}

type Content = unchanged(digest: Text) | perhaps_edited

// `moved` has the digests that have left one name and turned up under another. Any other file may
// have been edited too, so only their paths can tell those apart.
fn to_pair(all: [UseFile], moved: Set<Text?>) -> List<File<Content>> {
  all.map(file => File {
    path: file.path,
    content: if file.digest is some(digest) and moved.has(digest) {
      Content.unchanged(digest)
    } else {
      Content.perhaps_edited
    },
  })
}
