// Reads the warning list and the files that it names, and brings every dossier up to date.
import io
import system { FileTime }
import ./carry
import ./decoding
import ./dossier { Dossier, Gone, Update }
import ./rename_search { only_changes_missing }
import ./sources { Source, path_in_project }
import ./use_files { UseFiles }
import ./warnings { Listed, Warning }

// A warning that can't be asked about.
pub data Skipped { path: Text, warning: Warning, reason: Text }

pub data Survey {
  dossiers: List<Dossier> = [],  // in order of path
  unsaved: Set<Size> = Set(),    // the positions of those that differ from what's saved
  renames: List<Dossier> = [],   // what renaming changes in the store, to be saved before those
  gone: List<Gone> = [],
  skipped: List<Skipped> = [],
  other_lines: List<Text> = [],
  has_warnings: Bool = false,
  newer_files: List<Text> = [],  // changed since the list was written, so its lines may be wrong
}

// Fails only if the list can't be read. The dossier of a source file that can't be read is left as
// it is.
pub fn take_survey(list: Path, take saved: Map<Text, Dossier>) -> Survey {
  proved require every path, dossier in saved { dossier.path == path }

  // Each listed warning gets a case in its file's dossier, or else a notice.
  claim if succeeds {
    any warnings.parse(_) returned listing {
      result.other_lines == listing.other_lines and every listed in listing.warnings {
        result.has_notice(listed.path, listed.warning)
          or any path_in_project(spelled) returned path {
            spelled == listed.path and result.accounts_for(path, listed.warning)
          }
      }
    }
  }

  // Each saved file is brought up to date, or else has a notice, and what has disappeared is kept.
  claim if succeeds {
    result.continues(with_changes(saved, result.renames)) and result.has_what_is_gone()
  }

  claim if succeeds { result.has_one_per_file() }
  claim if succeeds {
    every path, _ in saved { result.mentions(path) }
  }

  // A rename leaves a saved file alone unless it's missing, or has no verdict, reminder or
  // unreported warning.
  claim if succeeds { only_changes_missing(result.renames, saved) }

  // No warning is skipped unless a path or a file couldn't be used, and none is made up.
  claim if succeeds {
    result.skipped.is_empty() or path_in_project failed _ or has_refused_a_source()
  }

  claim if succeeds {
    any warnings.parse(_) returned listing {
      every dossier in result.dossiers, each in dossier.cases {
        is_listed(each.warning, listing.warnings)
      }
    }
  }

  listing = warnings.parse(decoding.list_lines(io.read(list)))
  listed_at = io.stat(list)?.modified
  var survey = Survey {
    other_lines: listing.other_lines,
    has_warnings: not listing.warnings.is_empty(),
  }

  by_path = survey.group_by_path(listing.warnings)
  survey.renames = rename_search.find(by_path, saved)
  renamed = with_changes(saved, survey.renames)
  survey.add_files(by_path, renamed, read_use_files(by_path, renamed), listed_at)
  survey
}

fn with_changes(take saved: Map<Text, Dossier>, changes: [Dossier]) -> Map<Text, Dossier> {
  claim every path: Text {
    if changes.any(changed => changed.path == path) {
      result.get(path) is some(now) and now.path == path and changes.has(now)
    } else {
      result.get(path) == (old saved).get(path)
    }
  }

  for changed in changes { saved[changed.path] = changed }
  saved
}

// Reads each file that a listed warning is used in, or was.
fn read_use_files(by_path: Map<Text, List<Warning>>, saved: Map<Text, Dossier>) -> UseFiles {
  claim carry.over never called

  var spellings = Set<Text>()
  for path, found in by_path {
    for warning in found { spellings.extend(warning.use_files()) }
    former = saved.get(path) else continue
    for each in former.known() { spellings.extend(each.warning.use_files()) }
  }

  use_files.read(spellings)
}

// Gives each file one spelling, so that a.py, ./a.py and its absolute path share their verdicts.
fn Survey.group_by_path(edit self, all: [Listed]) -> Map<Text, List<Warning>> {
  claim carry.over never called
  claim identical(self, Survey { ..old self, skipped: @skipped })
  claim @skipped == old @skipped or path_in_project failed _
  claim every _, found in result {
    every warning in found { is_listed(warning, all) }
  }

  claim every listed in all {
    @has_notice(listed.path, listed.warning) or any path_in_project(spelled) returned path {
      spelled == listed.path and result.get(path) is some(found) and found.has(listed.warning)
    }
  }

  var by_path = Map<Text, List<Warning>>()
  for listed in all {
    path = path_in_project(listed.path) catch _ {
      @skip(listed.path, [listed.warning], "its path can't be followed within the working folder")
      continue
    }

    by_path.get_or_insert(path, []).push(listed.warning)
  }

  ready_to_match(by_path)
}

fn ready_to_match(by_path: Map<Text, List<Warning>>) -> Map<Text, List<Warning>> {
  claim every path, found in by_path {
    result.get(path) is some(kept) and every warning in found { kept.has(warning) }
  }

  claim every path, kept in result {
    by_path.get(path) is some(found) and every warning in kept { found.has(warning) }
  }

  var ready = Map<Text, List<Warning>>()
  for path, found in by_path {
    ready[path] = warnings.in_order(warnings.without_repeats(found))
  }

  ready
}

// Takes in each file that has warnings now, or had some before.
fn Survey.add_files(
  edit self,
  by_path: Map<Text, List<Warning>>,
  saved: Map<Text, Dossier>,
  files: UseFiles,
  listed_at: FileTime?,
) {
  proved require every path, dossier in saved { dossier.path == path }
  proved require @dossiers.is_empty() and @gone.is_empty()
  claim @other_lines == old @other_lines and (old @skipped).is_prefix_of(@skipped)
  claim every path, found in by_path {
    every warning in found { @accounts_for(path, warning) }
  }

  claim @skipped == old @skipped or has_refused_a_source()
  claim every dossier in @dossiers { has_only(dossier, by_path.get(dossier.path) else []) }
  claim @has_one_per_file() and @renames == old @renames
  claim @continues(saved) and @has_what_is_gone()
  claim every path, _ in saved { @mentions(path) }

  paths = Set.of(by_path.keys() + saved.keys()).keys().sorted()
  prove paths.all_distinct(path => path)
  for done, path in paths {
    invariant @other_lines == old @other_lines and (old @skipped).is_prefix_of(@skipped)
    invariant every dossier in @dossiers { paths[..done].has(dossier.path) }
    invariant @skipped == old @skipped or has_refused_a_source()
    invariant every dossier in @dossiers { has_only(dossier, by_path.get(dossier.path) else []) }
    invariant @has_one_per_file() and @renames == old @renames
    invariant @continues(saved)
    invariant @has_what_is_gone()
    invariant every earlier in paths[..done] { not saved.has(earlier) or @mentions(earlier) }
    invariant every earlier in paths[..done] {
      if by_path.get(earlier) is some(found) {
        every warning in found { @accounts_for(earlier, warning) }
      }
    }

    @add_file(saved.get(path) else Dossier { path }, by_path.get(path) else [], files, listed_at)
  }
}

// `found` is empty if the list no longer names the file.
fn Survey.add_file(
  edit self,
  former: Dossier,
  found: [Warning],
  files: UseFiles,
  listed_at: FileTime?,
) {
  claim @other_lines == old @other_lines and @renames == old @renames
  claim (old @skipped).is_prefix_of(@skipped) and (old @dossiers).is_prefix_of(@dossiers)
  claim every warning in found { @accounts_for(former.path, warning) }
  claim @dossiers.size <= old @dossiers.size + 1
  claim every at in old @dossiers.size..@dossiers.size {
    @dossiers[at].path == former.path and has_only(@dossiers[at], found)
  }

  claim @mentions(former.path)
  claim @skipped == old @skipped or has_refused_a_source()
  claim @unsaved.has_all(old @unsaved)

  // The file is either skipped, or updated once.
  claim (@dossiers.size == old @dossiers.size and @gone == old @gone and carry.over never called)
    or (any carry.over(given, _, _, _) returned update {
      given == former
        and @dossiers == old @dossiers + [update.dossier]
        and update.dossier.path == former.path
        and @gone == old @gone + update.gone
        and (update.dossier == former or @unsaved.has(old @dossiers.size))
    } and every carry.over returned update { @gone == old @gone + update.gone })

  source = sources.read(former.path) catch problem {
    // A deleted file's warnings are gone. It may come back, so its verdicts stay with the old text.
    if found.is_empty() {
      return @add(former, carry.over(former, former.lines, [], files))
    }

    return @skip(former.path, found, problem.reason)
  }

  source.check_line_numbers(found) catch problem {
    return @skip(former.path, found, problem.reason)
  }

  if not found.is_empty() and listed_at is some(time) and source.modified > time {
    @newer_files.push(former.path)
  }

  @add(former, carry.over(former, source.lines, found, files))
}

fn Survey.add(edit self, former: Dossier, take update: Update) {
  if update.dossier != former { @unsaved.add(@dossiers.size) }
  @gone.append(take update.gone)
  @dossiers.push(take update.dossier)
}

fn Survey.skip(edit self, path: Str, found: [Warning], reason: Str) {
  claim identical(self, Survey { ..old self, skipped: @skipped })
  claim (old @skipped).is_prefix_of(@skipped)
  claim every warning in found { @has_notice(path, warning) }

  for warning in found { @skipped.push(Skipped { path, warning, reason }) }
}

spec fn has_refused_a_source() -> Bool {
  sources.read failed _ or Source.check_line_numbers failed _
}

spec fn is_listed(warning: Warning, all: [Listed]) -> Bool {
  all.any(listed => listed.warning == warning)
}

pub spec fn Survey.has_notice(self, path: Str, warning: Warning) -> Bool {
  any each in @skipped { each.path == path and each.warning == warning }
}

pub spec fn Survey.accounts_for(self, path: Str, warning: Warning) -> Bool {
  @has_notice(path, warning) or any dossier in @dossiers {
    dossier.path == path and any each in dossier.cases { each.warning == warning }
  }
}

pub spec fn Survey.has_one_per_file(self) -> Bool {
  @dossiers.all_distinct(dossier => dossier.path)
}

// Says that each dossier is the saved one brought up to date, and is marked if it differs from
// that.
pub spec fn Survey.continues(self, saved: Map<Text, Dossier>) -> Bool {
  every at, dossier in @dossiers {
    any carry.over(former, _, _, _) returned update {
      is_saved_as(former, saved)
        and update.dossier == dossier
        and (@unsaved.has(at) or dossier == former)
    }
  }
}

// Says that the warnings that are gone are those that the updates reported.
pub spec fn Survey.has_what_is_gone(self) -> Bool {
  (every carry.over returned update {
    every gone in update.gone { @gone.has(gone) }
  })
    and every gone in @gone {
      any carry.over returned update { update.gone.has(gone) }
    }
}

spec fn has_only(dossier: Dossier, found: [Warning]) -> Bool {
  dossier.cases.all(each => found.has(each.warning))
}

spec fn is_saved_as(former: Dossier, saved: Map<Text, Dossier>) -> Bool {
  former == (saved.get(former.path) else Dossier { path: former.path })
}

// Says that the file has a dossier or a notice.
pub spec fn Survey.mentions(self, path: Str) -> Bool {
  @dossiers.any(dossier => dossier.path == path) or @skipped.any(each => each.path == path)
}
