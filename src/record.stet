// A tree as text, to be read, approved and checked again later. README.md describes the lines.
import codec
import sha256
import system { FileKind }
import ./audit { Fault }
import ./escapes { escaped, unescaped }
import ./fingerprints { Digest, Fingerprints, Hash }
import ./paths
import ./tree { Access, Entry, File, Folder, Tree }

// Every file of the tree has a digest.
pub data Record { tree: Tree, prints: Fingerprints }

// Returns the paths that fail in `staged`. `read_anew` has digests for `audit.files_to_read`.
pub fn Record.judge(self, staged: Tree, take read_anew: Fingerprints) -> List<Fault> {
  claim last audit.differences(recorded, judged, _) returned found
    and identical(recorded, @tree)
    and identical(judged, staged)
    and found == result

  for file, digest in @prints.digests { read_anew.digests[file] = digest }
  audit.differences(@tree, staged, read_anew)
}

// The first line sorts before every path, and the last one after, so the whole text is in order.
pub const first_line: Str = "# foldroot record 1\n"

fn last_line(above: [u8]) -> Text { "end\t{codec.hex(sha256.sha256(above))}\n" }

const no_attributes: Str = "-"

// `prints` has a digest for every file.
pub fn text_of(staged: Tree, prints: Fingerprints) -> Text {
  var lines = List<Text>()
  staged.each_below(paths.root, (path, entry) => {
    lines.push("{escaped(path)}\t{fields_of(entry, prints)}\n")
  })

  lines.sort()
  var text: Text = first_line
  for line in lines { text.add(line) }
  text.add(last_line(text))
  text
}

fn fields_of(entry: Entry, prints: Fingerprints) -> Text {
  match entry {
    :folder(_) => "folder"
    :link(target) => "link\t{escaped(target)}"
    :file(file) => {
      access = "{file.access.mode.to_radix(8, 4)}\t{file.access.user}\t{file.access.group}"
      match prints.digests.get(file) else panic("every file has been read") {
        :regular(bytes, none) => "file\t{codec.hex(bytes)}\t{access}\t{no_attributes}"
        :regular(bytes, some(hash)) => "file\t{codec.hex(bytes)}\t{access}\t{codec.hex(hash)}"
        :special(kind, major, minor) => "special\t{kind.name}\t{access}\t{major}\t{minor}"
      }
    }
  }
}

// Returns none unless `bytes` are a whole record.
pub fn parse(bytes: [u8]) -> Record? {
  text = try bytes.utf8()
  above = (try text.strip_suffix("\n")).cut_last('\n').0
  if bytes[above.size + 1..] != last_line(bytes[..above.size + 1]).bytes { return none }

  var record = Record { tree: Tree.new(), prints: Fingerprints {} }, number = 0
  for line in (try text[..above.size + 1].strip_prefix(first_line)).split('\n') {
    number += 1
    if line.is_empty() { continue }
    fields = line.split('\t').list()
    path = try unescaped(fields[0])
    if not is_free(record.tree, path) { return none }
    entry = try entry_of(fields[1..], number, edit record.prints)
    record.tree.put(path, entry)
  }

  record
}

// Whether an entry could be made at `path`.
fn is_free(staged: Tree, path: Str) -> Bool {
  paths.name(path) is not "" | "." | ".."
    and staged.is_folder(paths.parent(path))
    and staged.at(path) is none
}

// A record has no folder's mode or owner, since they don't count.
const any_folder = Folder { access: Access { mode: 0, user: 0, group: 0 } }

// No disk has this number, so a recorded file matches a real one only by its digest.
const no_device = -1

// Adds a file's digest to `prints`. Its line's `number` stands in for its inode.
fn entry_of(fields: [Str], number: Int, edit prints: Fingerprints) -> Entry? {
  digest: Digest = match fields {
    ["folder"] => return :folder(any_folder)
    ["link", target] => return :link(try unescaped(target))
    ["file", bytes, _, _, _, attributes] if attributes == no_attributes =>
      :regular(try hash_from(bytes), none)
    ["file", bytes, _, _, _, attributes] =>
      :regular(try hash_from(bytes), try hash_from(attributes))
    ["special", kind, _, _, _, major, minor] =>
      :special(try FileKind.from_name(kind), try major.to_int(), try minor.to_int())
    else => return none
  }

  file = File {
    device: no_device,
    inode: number,
    is_regular: digest is :regular(_, _),
    size: 0,
    modified: system.FileTime.from_seconds(0),
    access: Access {
      mode: try fields[2].parse_digits(8),
      user: try fields[3].to_int(),
      group: try fields[4].to_int(),
    },
  }

  prints.digests[file] = digest
  :file(file)
}

fn hash_from(hex: Str) -> Hash? {
  bytes = try codec.from_hex(hex)
  var hash: Hash = [0; 32]
  if bytes.size != hash.size { return none }
  for at, byte in bytes { hash[at] = byte }
  hash
}
