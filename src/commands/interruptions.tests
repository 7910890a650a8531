// What later runs make of an interrupted conversion, and of its work folder.
import io
import random
import server/scenarios { main_host, power_loss, remove_file, run_command, write_file }
import ../main { with_tree }
import ./faults { each_call, each_operation, kill_at, run_failing_at, run_paused_at }
import ./machine { expect_blocked, recording, replace_entries, tree_now, without_work_folder }
import ./results { blocked_by, printed }

fn only_copy(path: Str) -> Text {
  "/.foldroot-work/{path} has no copy in the tree, so move it out first"
}

const folding = "root bin usr/bin"

// Returns each place in the work folder where a file could turn up, below that folder: in one of
// its slots' folders, in place of anything else that a slot holds, or as a slot of its own.
fn leftover_places() -> List<Text> {
  main_host().run_function(() => {
    held = io.Folder.open_to_read("root/.foldroot-work").walk(enter: _ => true)
    held
        .filter(entry => entry.name.starts_with("step-"))
        .map(entry => if entry.stat.kind is :folder { "{entry.name}/late" } else { entry.name })
      + ["step-99"]
  })
}

// Between them, the slots bring and take out files, links, folders and a duplicate.
const assorted = "bin/a = 1, bin/d/e = 2, bin/same = 3, usr/bin/a -> /bin/a, usr/bin/same = 3"
const assorted_folded = "bin -> usr/bin, usr/bin/a = 1, usr/bin/d/e = 2, usr/bin/same = 3"

// Runs a command that's killed, loses power or has a call fail, unless it ends first.
fn stop_early(edit rng: random.Rng, command: Str) {
  if rng.chance(0.6) {
    kill_at(rng.between(1, 250), command)
  } else {
    _ = run_failing_at(rng.below(150), command)
  }

  if rng.chance(0.3) { power_loss() }
}

// A tree, the pairs for it, and what they make of it. A later run may find that a link and its copy
// lead to two folders that merge, and then points it right at the new one, which gives `respelled`.
data Job { drawn: Text, folders: Text, finished: Text, respelled: Text? = none }

fn Job.is_done(self, left: Text) -> Bool { left == @finished or left == @respelled }

const jobs: List<Job> = [
  Job { drawn: assorted, folders: "bin usr/bin", finished: assorted_folded },
  Job {
    drawn: "run/lock/, var/lock/a = a, var/run/b -> ../lock/a",
    folders: "var/run run var/lock run/lock",
    finished: "run/b -> lock/a, run/lock/a = a, var/lock -> ../run/lock, var/run -> ../run",
  },
  Job {
    drawn: "lib/a -> ../sbin/a, sbin/a -> ../usr/sbin, usr/lib -> ../lib, usr/sbin/a -> /sbin",
    folders: "sbin usr/lib/a lib usr/lib",
    finished: "lib -> usr/lib, sbin -> usr/sbin, usr/lib/a -> ../sbin/a, usr/sbin/a -> .",
    respelled: "lib -> usr/lib, sbin -> usr/sbin, usr/lib/a -> ../sbin, usr/sbin/a -> .",
  },
  Job {
    drawn: "bin/a -> gone, bin/b = b, usr/bin/c -> gone",
    folders: "--prune bin usr/bin",
    finished: "bin -> usr/bin, usr/bin/b = b",
  },
]

fn unfinished(folder: Str) -> Text {
  "the interrupted conversion of /{folder} has to be finished first"
}

test "a file that's only in a leftover work folder blocks, before the pairs are looked at"
    with scenarios {
  drawn = each(
    ".foldroot-work/step-1/notes = n, bin/a = a",
    ".foldroot-work/step-1/notes = n, bin/a = a, usr/bin/a = A",
  )
  expect_blocked(drawn, each("bin usr/bin", "--prune bin usr/bin"), only_copy("step-1/notes"))
}

test "each such file has a line, and one with a copy in the tree has none" with scenarios {
  drawn = """
    bin/a = a, .foldroot-work/step-1/a = a, .foldroot-work/step-1/b = b,
    .foldroot-work/step-0/sub/b = b
    """
  with_tree(drawn, () => {
    expect run_command("--dry-run root bin usr/bin")
      == blocked_by([only_copy("step-0/sub/b"), only_copy("step-1/b")])
  })
}

test "a work folder that has to be looked through gets just that blocker" with scenarios {
  expect_blocked(
    "bin/a = a, .foldroot-work/mine = m, .foldroot-work/step-1/n = n",
    "bin usr/bin",
    "/.foldroot-work has to be looked through and removed first",
  )
}

test "a leftover work folder is cleared away if its files have copies" with scenarios {
  with_tree("bin/a = a, etc/kept = n, .foldroot-work/step-1/notes = n", () => {
    expect run_command("root bin usr/bin") == printed([
      "fold: /bin into /usr/bin",
      "done: 1 folder folded, 2 entries moved, 4 old paths checked",
    ])
    expect run_command("--dry-run {recording}") == printed([
      "skip: /bin is folded already",
      "record: 6 old paths written to rec",
      "rehearsed: 0 folders folded, 0 entries moved, 6 old paths checked, and nothing was changed",
    ])
  })
}

test "wherever a run is killed, just the files in its work folder that have no copy block the next"
    with scenarios {
  set_time_limit(120s)
  operation = each_operation()
  with_tree(assorted, () => {
    kill_at(operation, folding)
    if not tree_now().contains(".foldroot-work") { return }
    expect run_command("-n {folding}").exit_code == 0

    // All are of one size, so that only their bytes tell which have a copy.
    var rng = random.new(u64(operation)), lone: List<Text> = ["step-99"]
    for place in leftover_places() {
      if rng.chance(0.5) { lone.push_unique(place) }
      replace_entries(".foldroot-work/{place} = {if lone.has(place) { 9 } else { 3 }}")
    }

    left = tree_now()
    for command in ["-n {folding}", folding] {
      expect run_command(command) == blocked_by(lone.sorted().map(place => only_copy(place)))
      expect tree_now() == left
    }

    for place in lone { remove_file("root/.foldroot-work/{place}") }
    expect run_command(folding).exit_code == 0 and tree_now() == assorted_folded
  })
}

test "whenever a file turns up in a leftover work folder, clearing that away doesn't destroy it"
    with scenarios {
  set_time_limit(120s)
  operation = each_operation()
  with_tree(".foldroot-work/step-7/a = 1, bin/a = 1", () => {
    (_, is_written) = run_paused_at(operation, folding, _ => {
      main_host().run_function(() => {
        is_there = io.exists("root/.foldroot-work/step-7")
        if is_there { io.save("root/.foldroot-work/step-7/late", "late") }
        is_there
      })
    })

    if is_written == true {
      expect run_command(folding) == blocked_by([only_copy("step-7/late")])
    }
  })
}

test "however many runs stop early, no half-converted tree is recorded, and the job gets finished" (
  seed: u64,
) with scenarios {
  set_time_limit(120s)
  var rng = random.new(seed)
  job = jobs[rng.below(jobs.size)]
  command = "root {job.folders}"
  with_tree(job.drawn, () => {
    for _ in 0..12 {
      stop_early(edit rng, command)
      left = without_work_folder(tree_now())
      if job.is_done(left) { break }
      if left != job.drawn {
        expect run_command("-n --record new {command}")
          == blocked_by(["the interrupted conversion has to be finished before a record is made"])
      }

      expect run_command("-n {command}").exit_code == 0
    }

    expect run_command(command).exit_code == 0 and job.is_done(tree_now())
  })
}

test "wherever a run is killed, other pairs are blocked by just the old folders that they'd leave real"
    with scenarios {
  set_time_limit(120s)
  operation = each_operation()
  others =
    each("etc usr/etc", "gone usr/gone", "bin opt/bin", "lib usr/lib bin usr/bin etc usr/etc")
  (drawn, command) = ("bin/a = a, etc/, lib/b = b", "root lib usr/lib bin usr/bin")
  with_tree(drawn, () => {
    kill_at(operation, command)
    left = tree_now()
    if without_work_folder(left) == drawn { return }

    real = ["bin", "lib"].filter(
      folder => not left.split_text(", ").any(item => item.starts_with("{folder} -> "))
    )
    missed = real.filter(folder => not others.words().has(folder))
    if others == "bin opt/bin" and not real.has("bin") {
      expect run_command("root {others}") == blocked_by(["/bin is a link, but not to /opt/bin"])
      return
    }

    if missed.is_empty() {
      expect run_command("root {others}").exit_code == 0
      return
    }

    for start in ["-n root", "root"] {
      expect run_command("{start} {others}") == blocked_by(missed.map(folder => unfinished(folder)))
      expect tree_now() == left
    }

    expect run_command(command).exit_code == 0
  })
}

test "whenever a retry with more pairs fails and is undone, the first command still finishes"
    with scenarios {
  set_time_limit(120s)
  call = each_call()
  with_tree("bin/a = a, lib/b = b", () => {
    replace_entries(".foldroot-work/")
    result = run_failing_at(call, "{folding} lib usr/lib")

    if result.stdout.ends_with("the tree is as it was\n") and result.stderr == "" {
      expect run_command("-n {recording}").exit_code == 1
      expect run_command(folding).exit_code == 0
    }
  })
}

test "a journal that an earlier release wrote blocks other pairs, and its own finish the job"
    with scenarios {
  bin = `{"legacy":"/bin","home":"/usr/bin"}`
  journal = `{"old_folders":["/bin"],"readings":[{"pair":BIN,"meaning":{"fold":BIN}}]}`
  with_tree("bin/a = a, lib/b = b, usr/bin/a = a", () => {
    write_file("root/.foldroot-work/run-0/journal", journal.replace("BIN", bin))
    expect run_command("root lib usr/lib") == blocked_by([unfinished("bin")])
    expect run_command(folding) == printed([
      "fold: /bin into /usr/bin",
      "duplicate: /bin/a is the same as /usr/bin/a",
      "done: 1 folder folded, 0 entries moved, 7 old paths checked",
    ])
  })
}
