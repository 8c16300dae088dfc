// record.txt, which says what was staged in an edition's folder, and what that came from.
import codec
import sha256
import ./fields
import ./revisions { Id, Part }

// A SHA-256, in lower-case hex.
pub type Digest = Text

// `digest` is none if the revision's file was deleted or empty.
pub data Link { id: Id, digest: Digest? }

// One staged file. `path` is in the edition's folder, `id` is the revision that it's a copy of, and
// `sources` lead from there to the original.
pub data Entry { path: Text, id: Id, digest: Digest, sources: List<Link> }

// Where an edition has a part, whatever its file's extension. `folder` is like 01-plants.
pub data Place { folder: Text, part: Part }

pub type Record { pub readonly code: Text, pub readonly entries: Map<Place, Entry> }
  claim every place, entry in @entries { place == entry.place() }

pub const file_name = "record.txt"

pub fn Place.label(self) -> Text { "{@folder}/{@part.label()}" }

pub fn Entry.place(self) -> Place { Place { folder: @path.cut('/').0, part: @id.series.part } }

pub fn Entry.chain(self) -> List<Link> { [Link { id: @id, digest: @digest }] + @sources }

pub fn Record.new(code: Str) -> Record { Record { code, entries: Map() } }

pub fn Record.add(edit self, take entry: Entry) { @entries.put(entry.place(), entry) }

pub fn Record.add_all(edit self, take entries: List<Entry>) {
  for entry in take entries { @add(entry) }
}

pub fn Record.paths(self) -> Set<Text> { Set.of(@entries.map((_, entry) => entry.path)) }

pub fn Record.encode(self) -> Text {
  var text = "edition: {@code}\n\n"
  for _, entry in @entries {
    text.add("file: {entry.path}\n")
    for link in entry.chain() {
      text.add("revision: {link.id.label()}")
      if link.digest is some(digest) { text.add(" {digest}") }
      text.add("\n")
    }

    text.add("\n")
  }

  text + "checksum: {codec.hex(sha256.sha256(text))}\n"
}

fn parse_link(value: Str) -> Link? {
  (name, digest) = value.cut(' ')
  (id, _) = try revisions.parse_name(name)
  Link { id, digest }
}

// Returns none if the record is damaged.
pub fn parse(contents: [u8]) -> Record? {
  lines = fields.parse(contents) catch _ { return none }
  var record = Record.new((try lines.first()).value)
  for at, line in lines {
    if line.key != "file" { continue }

    var chain = List<Link>()
    for next in lines[at + 1..] {
      if next.key != "revision" { break }
      chain.push(try parse_link(next.value))
    }

    own = try chain.first()
    entry = Entry { path: line.value, id: own.id, digest: try own.digest, sources: chain[1..] }
    if entry.path.cut('.').0 != entry.place().label() { return none }
    record.add(entry)
  }

  // This checks the checksum, and that no line was skipped above.
  if record.encode().bytes == contents { record } else { none }
}
