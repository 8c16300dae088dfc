// Works out what a record says of each file that's staged.
import io
import ./hashing { Digests }
import ./layout { Placement }
import ./materials { Material }
import ./records { Digest, Entry, Link }
import ./revisions { Id }

// Many chains lead to the same source, so it remembers the digest of each of the book's files that
// has been copied or read.
pub type Recorder { known: Digests }

pub fn Recorder.new() -> Recorder { Recorder { known: Digests() } }

// The placement's file has just been copied from `folder`, and the copy has this digest.
pub fn Recorder.entry_for(
  edit self,
  folder: io.Folder,
  material: Material,
  placement: Placement,
  digest: Digest,
) -> Entry {
  @known[placement.from] = digest
  sources = placement.pick.chain[1..].map(id => @link_source(folder, material, id))
  Entry { path: placement.to, id: placement.pick.id, digest, sources }
}

fn Recorder.link_source(edit self, folder: io.Folder, material: Material, id: Id) -> Link {
  path = material.paths_of(id).first() else return Link { id, digest: none }
  digest = @known.get_or_insert_by(path, () => hashing.digest_of(folder, path))
  Link { id, digest: if digest == hashing.empty { none } else { some(digest) } }
}
