// What is known about which files are copies of each other.
import ./tree { File }

// A hash of a file's bytes and extended attributes.
pub type Digest = [u8; 32]

// Only files that compete for a name are ever read, so most have no digest.
pub data Fingerprints { digests: Map<File, Digest> = Map() }

// Whether one file can stand in for the other.
pub fn Fingerprints.are_same(self, a: File, b: File) -> Bool {
  claim if a == b { result }
  claim if result { a.access == b.access }
  claim if result and a != b { @digests.has(a) and @digests.get(a) == @digests.get(b) }
  claim if a.access == b.access and @digests.has(a) and @digests.get(a) == @digests.get(b) {
    result
  }

  if a == b { return true }
  digest = @digests.get(a) else return false
  a.access == b.access and @digests.get(b) == digest
}
