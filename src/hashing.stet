// Takes the SHA-256 of files, a piece at a time, since a drawing can be large.
import codec
import io
import sha256 { Sha256 }
import ./records { Digest }

// The digests of some files, by their paths in one folder.
pub type Digests = Map<Text, Digest>

// What's returned for a file that had no bytes when it was read, however it was listed.
pub const empty: Digest = codec.hex(sha256.sha256(""))

// Passes each piece to `also`, so that a copy's digest is that of the very bytes that were copied.
pub fn read_file<E>(file: io.File, also: fn([u8]) fails E) -> Digest {
  var hash = Sha256.new()
  file.read_with(piece => {
    hash.add(piece)
    also(piece)
  })

  codec.hex(hash.digest())
}

pub fn digest_of(folder: io.Folder, path: Str) -> Digest {
  read_file(folder.open(path), _ => {})
}
