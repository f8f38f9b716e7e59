// Keeps the dossiers in a folder, with a JSON file for each. A file has its verdicts and the text
// that they're about, and is replaced whole, so a crash can't leave those out of step.
import codec
import io
import json { Json }
import sha256
import system
import ./dossier { Dossier }

pub type Failure = in_use | damaged(name: Text, reason: Text)

Failure is Shown {
  fn text(self) -> LogLine {
    match self {
      :in_use => "another copy of this program is using them"
      :damaged(name, reason) => "{name} is damaged: {system.unquoted_line(reason)}"
    }
  }
}

// Creates the folder if need be, and keeps other runs out until the result is dropped.
pub fn lock(folder: Path) -> io.Lock {
  io.make_folders(folder)
  io.lock("{folder}/", wait: 0s) catch io.Error { reason: :busy, .. } { fail Failure.in_use }
}

// Keeps out the runs that could change the folder, until the result is dropped. Returns none if
// there's no folder.
pub fn lock_to_read(folder: Path) -> io.Lock? {
  io.lock("{folder}/", wait: 0s, shared: true) catch e {
    if e.reason is :missing { return none }
    if e.reason is :busy { fail Failure.in_use }
    fail e
  }
}

// Returns the dossiers by their paths. A damaged one stops the run, since carrying on would
// overwrite it.
pub fn load(folder: Path) -> Map<Text, Dossier> {
  claim if succeeds {
    every path, dossier in result { dossier.path == path }
  }

  var dossiers = Map<Text, Dossier>()
  for name in io.list_names(folder) {
    if not is_file_name(name) { continue }
    bytes = io.read("{folder}/{name}")
    saved = json.decode_saved<Dossier>(bytes) catch e { fail Failure.damaged(name, "{e}") }
    if file_name(saved.path) != name {
      fail Failure.damaged(name, "its name doesn't go with its path")
    }

    // Repeats on a line are matched by their order, and an older store has the checker's.
    dossiers[saved.path] = Dossier {
      ..saved,
      cases: saved.cases.sorted_by(each => each.warning.sort_key()),
      dormant: saved.dormant.sorted_by(each => each.warning.sort_key()),
    }
  }

  for saved in unfinished(folder) else [] {
    if saved.is_empty() {
      _ = dossiers.swap_remove(saved.path)
    } else {
      dossiers[saved.path] = saved
    }
  }

  dossiers
}

pub fn save(folder: Path, saved: Dossier) {
  // Only the dossier's own file is removed, and only if there's nothing to remember.
  claim before io.remove(path, _) {
    path == path_of(folder, saved.path)
      and saved.cases.is_empty()
      and saved.dormant.is_empty()
      and saved.unreported.is_empty()
  }

  // Otherwise the dossier's JSON is written in a way that survives a power cut.
  claim if succeeds and not saved.is_empty() {
    any io.save(path, bytes, durable) returned _ {
      durable and path == path_of(folder, saved.path) and bytes == encode(saved)
    }
  }

  path = path_of(folder, saved.path)
  if saved.is_empty() { return io.remove(path) }
  io.save(path, encode(saved))
}

// Dossiers that are being saved together. They count as saved from the moment that this is.
data Journal { dossiers: List<Dossier> }

Journal is Json { is_saved = true }

const journal_name = "unfinished-save.json"

// Saves all of these or none. A run has to call this before it saves anything else, even with no
// dossiers, since what an earlier call left unfinished would hide that.
pub fn save_together(folder: Path, dossiers: [Dossier]) {
  claim if succeeds {
    every saved in dossiers {
      any save(place, each) returned _ { place == folder and each == saved }
    }
  }

  if unfinished(folder) is some(left) { finish(folder, left) }
  if dossiers.is_empty() { return }
  io.save("{folder}/{journal_name}", json.encode(Journal { dossiers }))
  finish(folder, dossiers)
}

fn finish(folder: Path, dossiers: [Dossier]) {
  claim if succeeds {
    every saved in dossiers {
      any save(place, each) returned _ { place == folder and each == saved }
    }
  }

  for saved in dossiers { save(folder, saved) }
  io.remove("{folder}/{journal_name}")
}

fn unfinished(folder: Path) -> List<Dossier>? {
  bytes = io.read("{folder}/{journal_name}") catch io.Error { reason: :missing, .. } { return none }
  journal = json.decode_saved<Journal>(bytes) catch e { fail Failure.damaged(journal_name, "{e}") }
  journal.dossiers
}

fn path_of(folder: Path, source_path: Str) -> Path { "{folder}/{file_name(source_path)}" }

fn encode(saved: Dossier) -> Text {
  claim json.decode_saved<Dossier>(result) == saved

  json.pretty(json.encode(saved)) + "\n"
}

const digest_bytes = 16

// A source file's path may be too long for a name, so its hash is used.
fn file_name(source_path: Str) -> Text {
  "{codec.hex(sha256.sha256(source_path)[..digest_bytes])}.json"
}

fn is_file_name(name: Str) -> Bool {
  name.strip_suffix(".json") is some(stem) and codec.from_hex(stem)?.size == digest_bytes
}
