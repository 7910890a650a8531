// Comparing a tree with a record, with --verify.
import file_details
import io
import server/scenarios { check_concurrent, main_host, run_command, write_file }
import ./machine {
  give, make_link, record_now, recording, replace_entries, verifying, with_recorded_tree,
  with_three_trees,
}
import ./results { blocked_by, differs, refused, verified }

test "a tree verifies before and after its conversion, and another tree doesn't" with scenarios {
  with_three_trees(() => {
    for options in ["-n --record rec", "--record rec"] {
      expect run_command("{options} r bin usr/bin").exit_code == 0
      expect run_command("--verify rec r") == verified(7)
    }

    expect run_command("--verify rec t") == differs([
      "/bin/a reaches something different",
      "/etc no longer reaches anything",
      "/usr/bin/b reaches different bytes",
    ])
  })
}

test "a path through a link to a folder is verified, and so is a masked service" with scenarios {
  (drawn, damage, difference) = each(
    ("lib/a = 1, lib64 -> lib", "lib64/", "/lib64/a no longer reaches anything"),
    ("lib/a = 1, lib64 -> lib", "lib/b = 1, lib/a -> b", "/lib/a is a link instead of a real file"),
    ("lib/x -> /dev/null", "lib/x = unit", "/lib/x no longer leads where it would at run time"),
  )
  with_recorded_tree(drawn, () => {
    replace_entries(damage)
    expect run_command(verifying) == differs([difference])
  })
}

test "other bytes are noticed, even with the same inode, size and time" with scenarios {
  with_recorded_tree("lib/a = 1, lib64 -> lib", () => {
    main_host().run_function(() => {
      file = io.open_to_write("root/lib/a")
      modified = file_details.metadata_of(file).modified
      file.write_at(0, "2")
      file_details.set_metadata(file, modified: modified)
    })

    expect run_command(verifying) == differs(["/lib/a reaches different bytes"])
  })
}

test "a file's owner counts, but not a folder's, nor a new file that can't be read" with scenarios {
  with_recorded_tree("lib/a = 1", () => {
    give("lib", 7, 7)
    write_file("root/lib/new", "new")
    main_host().run_function(() => file_details.chmod("root/lib/new", 0))
    expect run_command(verifying) == verified(2)
    expect run_command("-n --record rec root lib usr/lib").exit_code == 0

    give("lib/a", 0, 7)
    expect run_command(verifying) == differs(["/lib/a has a different mode, owner or group"])

    main_host().run_function(() => file_details.chmod("root/lib/a", 0))
    result = run_command(verifying)
    expect result.exit_code == 2 and result.stdout == "" and result.stderr.contains("lib/a")
  })
}

test "what blocks reading a tree blocks verifying it" with scenarios {
  with_recorded_tree("bin/a = 1, proc/", () => {
    main_host().edit_disk(disk => disk.mount("root/proc"))
    expect run_command(verifying) == blocked_by(["/proc is a mount point"])
  })
}

test "verifying takes a whole record from outside the tree, and nothing else" with scenarios {
  with_recorded_tree("bin/a = 1", () => {
    whole = record_now()
    write_file("root/rec", whole)
    make_link("link", "root/rec")
    for file in ["root/rec", "link"] {
      expect run_command("--verify {file} root") == refused("{file} is inside the tree")
    }

    write_file("short", whole.replace(whole.lines()[2] + "\n", ""))
    expect run_command("--verify short root") == refused("short isn't a whole record")
    expect run_command("--verify gone root").exit_code == 2
    for extra in ["bin usr/bin", "-n", "--record rec", "--prune"] {
      result = run_command("{verifying} {extra}")
      expect result.exit_code == 2 and result.stderr.contains("takes no pairs or other options")
    }
  })
}

test "verifying takes turns with a conversion" with scenarios {
  set_time_limit(120s)
  with_recorded_tree("bin/a = 1, usr/bin/a -> /bin/a", () => {
    check_concurrent(verifying, recording)
  })
}

test "verifying passes over a file in a leftover work folder" with scenarios {
  with_recorded_tree("bin/a = a", () => {
    write_file("root/.foldroot-work/step-1/n", "n")
    expect run_command(verifying) == verified(2)
  })
}
