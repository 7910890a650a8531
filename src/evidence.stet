// A record on the disk. It's made once, and from then on trees are only compared with it.
import file_details
import io
import ./audit { Fault }
import ./paths
import ./plan { Blocked }
import ./record { Record }
import ./scan
import ./tree { Tree }

pub table Refusal | message: LogLine {
  inside          | "is inside the tree"
  not_whole       | "isn't a whole record"
}

pub data Refused { file: Text, why: Refusal }

fn refusal(file: Path, why: Refusal) -> Refused { Refused { file: file.display(), why } }

// What the report says about the record.
pub data Receipt { path_count: Int, is_new: Bool }

// Returns the record that was approved, or none if nothing has that name yet.
pub fn find(file: Path, root: Path) -> Record? {
  // The second test is for a link to a name that's still free.
  if is_inside(file, root) or is_inside(file_details.resolve_link(file), root) {
    fail refusal(file, :inside)
  }

  if io.exists(file) { read(file) } else { none }
}

fn is_inside(file: Path, root: Path) -> Bool {
  // The tree's own links may lead anywhere on this machine, so the spelling counts too.
  is_named_below = file.display().strip_prefix("{root.display().trim_suffix("/")}/") is some(rest)
    and not paths.names(rest).has("..")
  is_named_below or io.is_within(file, root)
}

fn read(file: Path) -> Record {
  opened = file_details.open_regular_file(file) catch e {
    if e.reason is :is_folder | :not_file { fail refusal(file, :not_whole) }
    fail e
  }

  // Something else may be too large to read whole.
  if opened.read_exact(0, record.first_line.size) != record.first_line.bytes {
    fail refusal(file, :not_whole)
  }

  record.parse(opened.read_all()) else fail refusal(file, :not_whole)
}

// A conversion as it was rehearsed. `before` is what's on the disk.
pub data Rehearsal { before: read Tree, after: Tree, is_dry_run: Bool }

// Sees to it that `file` is a record that the converted tree will verify against.
pub fn secure(file: Path, approved: Record?, root: io.Folder, rehearsal: Rehearsal) -> Receipt {
  // None of these can replace a file, and a new one appears whole and synced, or not at all.
  claim never uses files except [files.read, io.save_new, io.sync, io.sync_parent]
  claim if approved is not none { io.save_new never called }

  // The very text that's saved has been read back, and the converted tree verifies against it.
  claim before io.save_new(_, saved, _) {
    last record.parse(parsed) returned some(read_back)
      and parsed == saved
      and last Record.judge(compared, judged, _) returned found
      and identical(compared, read_back)
      and identical(judged, rehearsal.after)
      and found.is_empty()
  }

  claim if succeeds { io.save_new returned _ or confirm returned _ }

  if approved is some(existing) { return confirm(file, existing, root, rehearsal) }

  prints = scan.fingerprints(root, rehearsal.before.files())
  text = record.text_of(rehearsal.before, prints)
  made = record.parse(text) else panic("a new record is whole")
  block_on(made.judge(rehearsal.after, prints))

  // Dry runs don't take turns, and nor do runs on different trees.
  io.save_new(file, text) catch io.Error { reason: :exists, .. } {
    return confirm(file, read(file), root, rehearsal)
  }

  Receipt { path_count: made.tree.size(), is_new: true }
}

fn confirm(file: Path, approved: Record, root: io.Folder, rehearsal: Rehearsal) -> Receipt {
  claim if succeeds {
    last read_and_judge(compared, _, _, judged) returned found
      and identical(compared, approved)
      and identical(judged, rehearsal.after)
      and found.is_empty()
  }

  claim if succeeds and not rehearsal.is_dry_run {
    io.sync returned _ and io.sync_parent returned _
  }

  block_on(read_and_judge(approved, root, rehearsal.before, rehearsal.after))

  // It may have just been copied here, or made by a run that was killed before its own sync.
  if not rehearsal.is_dry_run {
    real = file_details.resolve_link(file)
    io.sync(real)
    io.sync_parent(real)
  }

  Receipt { path_count: approved.tree.size(), is_new: false }
}

// How a tree compares with a record. It's verified if there are no differences.
pub data Verdict { path_count: Int, differences: List<Fault> }

pub fn verify(file: Path, root_path: Path) -> Verdict {
  claim never uses files except [files.read, io.Folder.lock]
  claim if succeeds {
    last read_and_judge returned found and found == result.differences
  }

  // It's the record that was read that's compared, with the whole of the tree that was read.
  claim before read_and_judge(compared, _, on_disk, judged) {
    (last read returned parsed and identical(parsed, compared))
      and last scan.whole_tree returned seen
      and seen.blockers.is_empty()
      and identical(seen.tree, on_disk)
      and identical(seen.tree, judged)
  }

  if is_inside(file, root_path) { fail refusal(file, :inside) }
  root = io.Folder.open_to_read(root_path)
  _lock = root.lock(shared: true)
  approved = read(file)
  scanned = scan.whole_tree(root)
  if not scanned.blockers.is_empty() { fail Blocked { blockers: scanned.blockers } }

  Verdict {
    path_count: approved.tree.size(),
    differences: read_and_judge(approved, root, scanned.tree, scanned.tree),
  }
}

fn block_on(faults: [Fault]) {
  if not faults.is_empty() {
    fail Blocked { blockers: faults.map(fault => :would_break(fault)) }
  }
}

// Each file of `judged` is read where it is in `on_disk`, since it may not have moved yet.
fn read_and_judge(approved: Record, root: io.Folder, on_disk: Tree, judged: Tree) -> List<Fault> {
  claim if succeeds {
    last Record.judge(compared, staged, _) returned found
      and identical(compared, approved)
      and identical(staged, judged)
      and found == result
  }

  wanted = audit.files_to_read(approved.tree, judged)
  prints = scan.fingerprints(root, on_disk.files().filter(((_, file)) => wanted.has(file)))
  approved.judge(judged, prints)
}
