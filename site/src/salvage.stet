// Reading a save, which may be damaged.
import json { Json }
import ./archive { Archive }
import ./case_file { CaseFile }

data UnreadArchive { files: List<json.RawJson> = [] }
UnreadArchive is Json

// If the save is damaged, each file is read by itself, so that one doesn't take the rest with it.
pub fn read_archive(text: Str) -> Archive? {
  if json.try_decode<Archive>(text) is some(whole) { return whole }
  unread = try json.try_decode<UnreadArchive>(text)
  files = unread.files.filter_map(file => json.try_decode<CaseFile>(file.text()))
  if files.is_empty() { none } else { Archive.of(files) }
}
