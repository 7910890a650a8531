// What is known about which files are copies of each other.
import system { FileKind }
import ./tree { Access, File }

pub type Hash = [u8; 32]

// What a file holds. `attributes` is none if it has no extended attributes.
pub type Digest =
  | regular(bytes: Hash, attributes: Hash?)
  | special(kind: FileKind, major: Int, minor: Int)

// A conversion reads only the regular files that compete for a name, so most have no digest.
pub data Fingerprints { digests: Map<File, Digest> = Map() }

// Whether one file can stand in for the other.
pub fn Fingerprints.are_same(self, a: File, b: File) -> Bool {
  claim if a == b { result }
  claim if result { a.access == b.access }
  claim if result and a != b { @digests.has(a) and @digests.get(a) == @digests.get(b) }
  claim if a.access == b.access and @digests.has(a) and @digests.get(a) == @digests.get(b) {
    result
  }

  if a == b { return true }
  digest = @digests.get(a) else return false
  a.access == b.access and @digests.get(b) == digest
}

// A key by which a file finds those that can stand in for it.
pub type Likeness = unread(File) | holding(Digest, Access)

pub fn Fingerprints.likeness(self, file: File) -> Likeness {
  if @digests.get(file) is some(digest) { :holding(digest, file.access) } else { :unread(file) }
}
