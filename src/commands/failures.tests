// Conversions that a failing disk, a kill or another program gets in the way of.
import io
import server/scenarios { main_host, power_loss, run_command }
import ../main { with_tree }
import ../on_disk
import ../paths
import ../sketch
import ./faults { each_operation, run_paused_at }
import ./machine { contents_at, tree_now, without_work_folder }

// What another program may do. Each entry of `puts` takes the place of whatever has its name.
data Meddling { puts: Text = "", removes: Text? = none }

const meddlings: List<Meddling> = [
  Meddling { puts: "bin/b -> /late" },
  Meddling { puts: "bin/a -> /late" },
  Meddling { puts: "usr/bin/a = first, usr/bin/b = second" },
  Meddling { puts: "usr/bin/a -> /late, usr/bin/b -> ../../late" },
  Meddling { removes: "bin/b" },
]

fn Meddling.make(self) {
  root = io.Folder.open_to_edit("root")
  if @removes is some(path) { root.remove(real_path(root, "/{path}")) }
  for (path, shape) in sketch.parse(@puts) {
    at = real_path(root, path)
    root.remove(at)
    on_disk.put(root, at, shape)
  }
}

// Follows /bin, once that's a link.
fn real_path(root: io.Folder, path: Str) -> Text {
  is_folded = path.starts_with("/bin/") and root.stat("bin")?.kind == :link
  if is_folded { "usr{path}" } else { paths.below_root(path) }
}

test "whatever fails, every path still works, and a second run finishes" with scenarios {
  set_time_limit(120s)
  drawn = "bin/d/x = x, bin/ed -> ../etc/ed, bin/ls = ls, etc/ed -> /bin/../f, f = f, "
    + "usr/bin/d -> /bin/d, usr/bin/gone -> /bin/gone, usr/bin/ls -> d/../ls, bin/sh = sh"
  finished = "bin -> usr/bin, etc/ed -> /f, f = f, usr/bin/d/x = x, usr/bin/ed -> ../../etc/ed, "
    + "usr/bin/ls = ls, usr/bin/sh = sh"
  with_tree(drawn, () => {
    before = tree_now()
    first = simulate(() => run_command("root bin usr/bin"))
    for (path, contents) in [
      ("/bin/d/x", "x"),
      ("/bin/ed", "f"),
      ("/bin/ls", "ls"),
      ("/bin/sh", "sh"),
      ("/usr/bin/d/x", "x"),
      ("/usr/bin/ls", "ls"),
    ] {
      expect contents_at(path) == contents
    }

    if first.exit_code == 0 { expect tree_now() == finished }
    if first.stdout.contains("as it was") { expect without_work_folder(tree_now()) == before }

    expect run_command("root bin usr/bin").exit_code == 0
    power_loss()
    expect tree_now() == finished
  })
}

test "whatever fails, a second run finishes a fold of one run-time folder into another"
    with scenarios {
  set_time_limit(120s)
  with_tree("dev/shm/a -> b, dev/shm/b = b, dev/shm/c -> later, run/shm/", () => {
    _ = simulate(() => run_command("root dev/shm run/shm"))
    expect run_command("root dev/shm run/shm").exit_code == 0
    expect tree_now() == "dev/shm -> ../run/shm, run/shm/a -> b, run/shm/b = b, run/shm/c -> later"
  })
}

test "a disk that can't exchange two names is left as it was" with scenarios {
  with_tree("bin/a = 1, bin/b -> gone, usr/bin/b = 2", () => {
    main_host().edit_disk(disk => { disk.supports_swaps = false })
    result = run_command("root bin usr/bin")
    expect result.exit_code == 3 and result.stdout.starts_with("error: root/bin: ")
    expect result.stdout.ends_with("failed: the tree is as it was\n")
    expect tree_now() == "bin/a = 1, bin/b -> gone, usr/bin/b = 2"
  })
}

test "a file that another program writes during a conversion isn't lost" with scenarios {
  set_time_limit(120s)
  name = each("new", "a")
  operation = each_operation()
  with_tree("bin/a = 1, usr/bin/", () => {
    (result, written) = run_paused_at(operation, "root bin usr/bin", _ => {
      main_host().run_function(() => io.save("root/bin/{name}", "late"))
    })

    if written is none { return }
    if result.exit_code == 0 {
      expect contents_at("/bin/{name}") == "late"
    } else {
      expect result.stdout.ends_with("what that took out is kept in /.foldroot-work\n")
      expect run_command("root bin usr/bin").exit_code == 1
      expect tree_now().contains(" = late") and contents_at("/bin/a") is not none
    }
  })
}

test "whenever another program changes the tree, that stands or is set aside" with scenarios {
  set_time_limit(120s)
  meddling = each(meddlings)
  operation = each_operation()
  with_tree("bin/a = 1, bin/b -> a, late = 2, {each("usr/bin/", "usr/bin/b -> gone")}", () => {
    (result, made) = run_paused_at(operation, "root bin usr/bin", _ => {
      main_host().run_function(() => meddling.make())
    })

    if made is none { return }

    is_set_aside = result.stdout.ends_with(" is kept in /.foldroot-work\n")
    if is_set_aside { expect run_command("root bin usr/bin").exit_code == 1 }
    kept = if is_set_aside { tree_now() } else { without_work_folder(tree_now()) }
    for item in meddling.puts.split_text(", ") {
      if item.cut(' ').1 is some(shape) { expect kept.contains(" {shape}") }
    }

    // An undo puts the old folder back whole, so it may bring back what was removed from the new.
    is_warned = is_set_aside or result.stdout.contains("partly converted")
    if meddling.removes is some(path) and not is_warned { expect contents_at(path) is none }
  })
}
