// foldroot [--dry-run] [--prune] [--record FILE] ROOT OLD NEW [OLD NEW...]
// foldroot --verify FILE ROOT
import cli
import io
import ./convert { Stopped }
import ./evidence { Refused, Rehearsal }
import ./layout { Pair }
import ./leftovers
import ./paths
import ./plan { Blocked }
import ./prune { Pruned }
import ./report
import ./scan

// Moves the entries of each OLD folder of the staged tree ROOT into the NEW one after it, and
// replaces OLD with a link.
data Options {
  dry_run: Bool,      // report what would happen, and change nothing
  prune: Bool,        // remove the links in each NEW that would lead nowhere
  record: cli.File?,  // record every old path in FILE, or match the record that's there
  verify: cli.File?,  // only compare ROOT with the record in FILE
  root: cli.File,
  folders: List<Text>,
}
  where verify is none or (folders.is_empty() and record is none and not dry_run and not prune),
    "--verify takes no pairs or other options"

Options is cli.Cli {
  dry_run as "-n --dry-run",
  record as "--record FILE",
  verify as "--verify FILE",
  root as "ROOT",
  folders as "OLD NEW"
}

table Exit | code: u8 {
  success  | 0
  blocked  | 1
  differs  | 1
  unable   | 2
  failed   | 3
}

fn pairs_of(folders: [Text]) -> List<Pair> {
  if folders.is_empty() or folders.size % 2 == 1 {
    fail cli.invalid("foldroot", "expected pairs of folders, as in bin usr/bin")
  }

  folders.chunks(2).map(pair => Pair { legacy: folder_path(pair[0]), home: folder_path(pair[1]) })
}

// A folder is named from the top of the staged tree, with or without a slash in front.
fn folder_path(operand: Str) -> Text {
  names = paths.names(operand).filter(name => name != ".")
  if names.is_empty() or names.has("..") {
    fail cli.invalid(
      "foldroot",
      "expected a folder below the root, with no `..`, but got {operand}",
    )
  }

  "/{names.join("/")}"
}

fn print_lines(lines: [Text]) {
  for line in lines { Console.print(line) }
}

// A conversion that stopped, what it was to prune, and what the report says about its record.
data Failed { stopped: Stopped, pruned: List<Pruned>, record_line: Text? }

fn run(options: Options, pairs: [Pair]) {
  // Opening and locking the root changes nothing, so only `carry_out` and `secure` can.
  claim never uses files except [
    files.read,
    io.Folder.open_to_edit,
    io.Folder.lock,
    convert.carry_out,
    evidence.secure,
  ]
  claim if options.dry_run { convert.carry_out never called }
  claim before convert.carry_out(_, carried, _, _, _) { plan.make returned carried }
  claim before convert.carry_out(_, carried, _, _, _) { carried.goal.pairs == pairs }
  claim before report.done(_, _, _) { convert.carry_out returned _ }
  claim if succeeds and not options.dry_run { convert.carry_out returned _ }

  // The record comes after every blocker, and before anything moves.
  claim if options.record is none { evidence.secure never called }
  claim before convert.carry_out(_, _, _, _, _) {
    options.record is none or evidence.secure returned _
  }

  claim before evidence.secure(_, _, _, secured) {
    (last scan.whole_tree returned seen and identical(seen.tree, secured.before))
      and (last plan.make returned made
        and identical(made.steps.rehearse(secured.before), secured.after))
      and secured.is_dry_run == options.dry_run
  }

  // It's the tree that was read that's surveyed and rehearsed on, and that the outcome is compared
  // with, by the digests that were read.
  claim before plan.survey(staged, _, is_pruning, interruption) {
    last scan.whole_tree returned seen
      and identical(seen.tree, staged)
      and (interruption is not none) == seen.has_leftovers
      and is_pruning == options.prune
  }

  claim before plan.make(staged, surveyed, digests) {
    (last scan.whole_tree returned seen and identical(seen.tree, staged))
      and (last plan.survey returned made and identical(made, surveyed))
      and (last scan.fingerprints returned taken and identical(taken, digests))
  }

  claim before convert.carry_out(_, _, _, digests, _) {
    last plan.make(_, _, taken) returned _ and identical(taken, digests)
  }

  claim before convert.carry_out(_, _, staged, _, _) {
    last scan.whole_tree returned seen and identical(seen.tree, staged) and seen.blockers.is_empty()
  }

  // What an interrupted run left has been compared with that tree, before it's cleared away.
  claim before convert.carry_out(_, _, staged, _, left) {
    last scan.whole_tree returned seen
      and if seen.has_leftovers {
        last leftovers.inspect(_, compared) returned found
          and identical(compared, staged)
          and identical(left, some(found))
      }
  }

  claim before plan.survey(_, _, _, interruption) {
    if interruption is some(earlier) {
      last leftovers.inspect returned found and found.interruption == earlier
    }
  }

  // No new record is made while a conversion is interrupted.
  claim before evidence.secure(_, existing, _, _) {
    last scan.whole_tree returned seen and (existing is not none or not seen.has_leftovers)
  }

  path = options.root.path()
  root = if options.dry_run { io.Folder.open_to_read(path) } else { io.Folder.open_to_edit(path) }
  _lock = root.lock(shared: options.dry_run)
  existing = if options.record is some(file) { evidence.find(file.path(), path) } else { none }
  scanned = scan.whole_tree(root)
  var blockers = scanned.blockers
  if scanned.has_leftovers and options.record is not none and existing is none {
    blockers.push(:interrupted)
  }

  if not blockers.is_empty() { fail Blocked { blockers } }

  before = scanned.tree
  left = if scanned.has_leftovers { leftovers.inspect(root, before) } else { none }
  survey = plan.survey(before, pairs, is_pruning: options.prune, interruption: left?.interruption)
  fingerprints = scan.fingerprints(root, survey.files_to_read())
  approved = plan.make(before, survey, fingerprints)
  var record_line: Text? = none
  if options.record is some(file) {
    after = approved.steps.rehearse(before)
    rehearsal = Rehearsal { before, after, is_dry_run: options.dry_run }
    receipt = evidence.secure(file.path(), existing, root, rehearsal)
    record_line = report.recorded(receipt, file.text())
  }

  if options.dry_run {
    return print_lines(report.rehearsed(approved, before, record_line))
  }

  convert.carry_out(root, approved, before, fingerprints, left) catch stopped {
    fail Failed { stopped, pruned: approved.pruned, record_line }
  }

  print_lines(report.done(approved, before, record_line))
}

fn verify(file: Path, root: Path) -> Exit {
  claim never uses files except [files.read, io.Folder.lock]
  claim if succeeds {
    last evidence.verify returned found and (result == :success) == found.differences.is_empty()
  }

  verdict = evidence.verify(file, root)
  print_lines(report.verdict_lines(verdict))
  if verdict.differences.is_empty() { :success } else { :differs }
}

fn main() -> u8 {
  claim if run called { (result == 0) == (run returned _) }
  claim if verify called { (result == 0) == (verify returned :success) }
  claim run called or verify called or cli.report returned result

  options = cli.read<Options>("foldroot") catch e { return cli.report(e) }
  {
    if options.verify is some(file) { return verify(file.path(), options.root.path()).code }
    pairs = pairs_of(options.folders) catch e { return cli.report(e) }
    run(options, pairs)
  } catch failure {
    return match failure {
      Blocked(blocked) => {
        print_lines(report.blocked(blocked.blockers))
        Exit.blocked.code
      }
      Failed(failed) => {
        print_lines(report.stopped(failed.stopped, failed.pruned, failed.record_line))
        Exit.failed.code
      }
      Refused(refused) =>
        io.report(Exit.unable.code, "foldroot: {refused.file} {refused.why.message}")
      io.Error(e) => io.report(Exit.unable.code, "foldroot: {e}")
    }
  }

  Exit.success.code
}
