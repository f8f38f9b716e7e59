// The files that uses are in. They may have no warnings of their own, and so no dossier. A digest
// of each one's lines is saved with the use instead, to know the file by if it's renamed.
import ./warnings { Warning }

// They're as they are on the disk now. One that can't be read is in neither map.
pub data UseFiles {
  paths: Map<Text, Text> = Map(),    // for each way that the checker has spelled one
  digests: Map<Text, Text> = Map(),  // of their lines, by path
}

pub fn UseFiles.paths_of(self, warning: Warning) -> List<Text> {
  warning.use_files().map(spelled => @paths.get(spelled) else spelled)
}

pub fn UseFiles.digests_of(self, warning: Warning) -> List<Text?> {
  @paths_of(warning).map(path => @digests.get(path))
}
