// The files that uses are in. They may have no warnings of their own, and so no dossier. A digest
// of each one's lines is saved with the use instead, to know the file by if it's renamed.
import codec
import sha256
import ./sources
import ./warnings { Warning }

// They're as they are on the disk now. One that can't be read is in neither map.
pub data UseFiles {
  paths: Map<Text, Text> = Map(),    // for each way that the checker has spelled one
  digests: Map<Text, Text> = Map(),  // of their lines, by path
}

pub fn read(spellings: Set<Text>) -> UseFiles {
  var files = UseFiles {}
  for spelled in spellings {
    path = sources.path_in_project(spelled) catch _ { continue }
    source = sources.read(path) catch _ { continue }
    files.digests[path] = codec.hex(sha256.sha256(source.lines.join("\n")))
    files.paths[spelled] = path
  }

  files
}

pub fn UseFiles.paths_of(self, warning: Warning) -> List<Text> {
  warning.use_files().map(spelled => @paths.get(spelled) else spelled)
}

pub fn UseFiles.digests_of(self, warning: Warning) -> List<Text?> {
  @paths_of(warning).map(path => @digests.get(path))
}
