// Brings one file's dossier up to date, in steps that each have a module of their own.
import ./dossier { Dossier, Update }
import ./uses { Users }
import ./warnings { Warning }
import ./whole_files

// Carries the verdicts over to the file's new text and warnings, which are in order of position.
pub fn over(former: Dossier, lines: [Text], found: [Warning], users: Users) -> Update {
  var rest = whole_files.recognize(former, lines, found)
  whole = whole_files.split_off(edit rest)
  whole_files.join(
    over_part(whole, whole_files.text, found.filter(warning => warning.is_whole_file), users),
    over_part(rest, lines, found.filter(warning => not warning.is_whole_file), users),
  )
}

fn over_part(take former: Dossier, lines: [Text], found: [Warning], users: Users) -> Update {
  var update = uses.follow(former, lines, found, users).updated(lines, found)
  for edit each in update.dossier.cases { each.digests = users.digests_of(each.warning) }
  update
}
