// Reads a folder that staging made, as it is today. It follows no link.
import io
import system { FileKind }
import ./hashing { Digests }
import ./naming { is_hidden }
import ./outline { Language, is_edition }
import ./records { Record }

// One edition's folder. `kinds` has every path in it that isn't hidden, and `digests` has the
// recorded ones that are plain files.
pub data Staged { record: Record, kinds: Map<Text, FileKind>, digests: Digests }

// Why a folder can't be judged.
pub table Fault | message: Str {
  no_edition    | "holds no edition"
  unlisted      | "is the folder of no edition in book.txt"
  link          | "is a link in place of an edition's folder"
  no_record     | "has no record.txt"
  damaged       | "has a damaged record.txt"
  misplaced     | "has another edition's record.txt"
}

// Each fault comes with its folder's path.
pub data Refusal { faults: List<(Text, Fault)> }

fn read_record(press: io.Folder, languages: [Language], code: Str) -> Record {
  if not is_edition(languages, code) { fail Fault.unlisted }

  path = "{code}/{records.file_name}"
  stat = press.stat(path) else fail Fault.no_record
  if stat.kind is not :file { fail Fault.damaged }
  record = records.parse(press.read(path)) else fail Fault.damaged
  if record.code != code { fail Fault.misplaced }
  record
}

// Only paths from the listing are opened, so a record can't send it anywhere else.
fn read_edition(press: io.Folder, record: Record) -> Staged {
  folder = press.subfolder(record.code)
  listing = folder.walk(enter: below => not is_hidden(below))
  recorded = record.paths()
  var kinds = Map<Text, FileKind>(), digests = Digests()
  for found in listing {
    if is_hidden(found.name) { continue }
    kinds[found.name] = found.stat.kind
    if found.stat.kind is :file and recorded.has(found.name) {
      digests[found.name] = hashing.digest_of(folder, found.name)
    }
  }

  Staged { record, kinds, digests }
}

// Returns the editions that are in `press`, or fails with every folder that can't be judged.
pub fn inspect(press: io.Folder, languages: [Language]) -> List<Staged> {
  var found = List<Record>(), faults = List<(Text, Fault)>()
  for entry in press.list() {
    if entry.stat.kind is :link and is_edition(languages, entry.name) {
      faults.push((press.name_of(entry.name), :link))
    }

    if entry.stat.kind is not :folder or is_hidden(entry.name) { continue }
    record = read_record(press, languages, entry.name) catch Fault(fault) {
      faults.push((press.name_of(entry.name), fault))
      continue
    }

    found.push(record)
  }

  if not faults.is_empty() { fail Refusal { faults } }
  if found.is_empty() { fail Refusal { faults: [(press.name, :no_edition)] } }
  found.map(record => read_edition(press, record))
}
