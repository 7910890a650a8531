// Making and matching a record, with --record.
import file_details
import io
import server/scenarios {
  check_concurrent, main_host, power_loss, read_file, run_command, write_file,
}
import ../main { with_tree }
import ../record
import ./faults { each_operation, kill_at }
import ./machine {
  make_link, record_now, recording, replace_entries, tree_now, verifying, with_recorded_tree,
  with_three_trees,
}
import ./results { blocked_by, differs, printed, refused, verified }

test "a dry run makes a record, and only a conversion that matches it goes ahead" with scenarios {
  with_three_trees(() => {
    expect run_command("--dry-run --record rec r bin usr/bin") == printed([
      "fold: /bin into /usr/bin",
      "record: 7 old paths written to rec",
      "rehearsed: 1 folder folded, 1 entry moved, 7 old paths checked, and nothing was changed",
    ])

    made = read_file("rec") else panic("it was written")
    entries = made.lines().filter(line => line.starts_with("/"))
    expect entries.map(line => line.cut('\t').0).join(" ")
      == "/bin /bin/a /etc /etc/c /usr /usr/bin /usr/bin/b"
    expect entries[1].starts_with(
      "/bin/a\tfile\t87428fc522803d31065e7bce3cf03fe475096631e5e07bbd7a0fde60c4cf25c7\t"
    )

    expect run_command("--record rec s bin usr/bin")
      == blocked_by(["afterward, /bin/a reaches different bytes"])
    expect read_file("r/usr/bin/a") is none and read_file("s/usr/bin/a") is none

    expect run_command("--record rec r bin usr/bin") == printed([
      "fold: /bin into /usr/bin",
      "record: 7 old paths match rec",
      "done: 1 folder folded, 1 entry moved, 7 old paths checked",
    ])

    expect run_command("--record rec r bin usr/bin") == printed([
      "skip: /bin is folded already",
      "record: 7 old paths match rec",
      "done: 0 folders folded, 0 entries moved, 7 old paths checked",
    ])

    expect read_file("rec") == made
  })
}

test "a match counts the record's paths, and FILE is shown as it was typed" with scenarios {
  with_tree("bin/", () => {
    expect run_command("-n --record 'root/.././a\tb' root bin usr/bin").stdout
      .contains("\nrecord: 1 old path written to root/.././a\\x09b\n")
    write_file("root/bin/new", "new")
    expect run_command("--record 'a\tb' root bin usr/bin").stdout.ends_with("""
      record: 1 old path matches a\\x09b
      done: 1 folder folded, 2 entries moved, 2 old paths checked

      """)
  })
}

test "a blocked conversion makes no record, and isn't compared with one" with scenarios {
  with_tree("bin/a = 1", () => {
    expect run_command("-n --record old root bin usr/bin").exit_code == 0
    write_file("root/bin/a", "2")
    write_file("root/usr/bin/a", "3")
    expect run_command("--record {each("old", "new")} root bin usr/bin")
      == blocked_by(["/usr/bin/a and /bin/a want one name, but they are different files"])
    expect read_file("new") is none
  })
}

test "a record can't be inside the tree, even by way of a link" with scenarios {
  file = each("root", "root/etc/rec", "root/gone/rec", "root/out/rec", "etc/rec", "old", "new")
  with_tree("bin/a = 1, etc/old = 2, out -> /tmp", () => {
    before = tree_now()
    for name in ["old", "new"] { make_link(name, "root/etc/{name}") }
    make_link("etc", "root/etc")
    expect run_command("--record {file} root bin usr/bin") == refused("{file} is inside the tree")
    expect tree_now() == before
  })
}

test "a FILE that's something else is refused, and left as it is" with scenarios {
  contents = each("hello\n", "", record.first_line)
  with_tree("bin/a = 1", () => {
    write_file("folder/notes", contents)
    for file in ["folder", "folder/notes"] {
      expect run_command("--record {file} root bin usr/bin")
        == refused("{file} isn't a whole record")
    }

    expect read_file("folder/notes") == contents and tree_now() == "bin/a = 1"
  })
}

test "nothing moves if the record can't be written, or a file can't be read" with scenarios {
  with_tree("bin/a = 1, secret = 2", () => {
    make_link("dead", "gone")
    for file in ["gone/rec", "dead"] {
      result = run_command("--record {file} root bin usr/bin")
      expect result.exit_code == 2 and result.stderr.contains("no such file")
    }

    main_host().run_function(() => file_details.chmod("root/secret", 0))
    result = run_command("--record rec root bin usr/bin")
    expect result.exit_code == 2 and result.stderr.contains("secret")
    expect read_file("rec") is none and read_file("gone") is none
    expect read_file("root/usr/bin/a") is none
  })
}

test "a conversion that fails still says where its record is" with scenarios {
  with_tree("bin/a = 1", () => {
    main_host().edit_disk(disk => { disk.supports_swaps = false })
    result = run_command("--record rec root bin usr/bin")
    expect result.exit_code == 3
    expect result.stdout.ends_with(
      "record: 2 old paths written to rec\nfailed: the tree is as it was\n"
    )
  })
}

test "whatever fails, a record is whole or absent, and is there if anything has moved"
    with scenarios {
  set_time_limit(120s)
  with_tree("bin/a = 1, bin/b -> ../f, f = f, usr/bin/a -> /bin/a", () => {
    (before, whole) = (tree_now(), record_now())
    first = simulate(() => run_command(recording))
    power_loss()
    expect read_file("rec") == whole
      or (read_file("rec") is none and tree_now() == before and first.exit_code != 0)

    expect run_command(recording).exit_code == 0
    power_loss()
    expect read_file("rec") == whole
    expect tree_now() == "bin -> usr/bin, f = f, usr/bin/a = 1, usr/bin/b -> ../../f"
    expect run_command(verifying) == verified(7)
  })
}

test "a record that has only just been copied is made safe too" with scenarios {
  file = each("kept/rec", "link")
  with_tree("bin/a = 1", () => {
    whole = record_now()
    make_link("link", "kept/rec")
    main_host().run_function(() => {
      io.make_folders("kept")
      io.save("kept/rec", whole, durable: false)
    })

    expect run_command("--record {file} root bin usr/bin").exit_code == 0
    main_host().edit_disk(disk => disk.restart(each(0..10)))
    expect read_file("kept/rec") == whole
  })
}

test "a killed conversion is finished against its record, and can't be given a new one"
    with scenarios {
  set_time_limit(120s)
  operation = each_operation()
  with_tree("bin/a = 1, usr/bin/", () => {
    kill_at(operation, recording)
    if not tree_now().contains(".foldroot-work") { return }

    for options in ["--record new", "-n --record new"] {
      expect run_command("{options} root bin usr/bin")
        == blocked_by(["the interrupted conversion has to be finished before a record is made"])
    }

    left = tree_now()
    expect run_command(verifying) == verified(4) and tree_now() == left

    second = run_command(recording)
    expect second.exit_code == 0 and second.stdout.contains("record: 4 old paths match rec\ndone: ")
    expect read_file("new") is none and tree_now() == "bin -> usr/bin, usr/bin/a = 1"
  })
}

test "of two runs at once that want one FILE, one makes it and the other has to match it"
    with scenarios {
  set_time_limit(120s)
  second = each("-n {recording}", recording, "-n --record rec other bin usr/bin")
  with_tree("bin/a = 1", () => {
    write_file("other/bin/a", "2")
    check_concurrent("-n {recording}", second)
  })
}

test "a second run that would change a run-time destination's meaning isn't called a match"
    with scenarios {
  with_recorded_tree("bin/d -> /bin, l -> /run/a/d/../f", () => {
    replace_entries(".foldroot-work/, run/a/, run/a/d -> /bin")  // As the first step leaves it.
    expect run_command("--record rec root bin run/a")
      == blocked_by(["afterward, /l no longer leads where it would at run time"])
    expect run_command("root bin run/a").exit_code == 0
    expect run_command(verifying) == differs(["/l no longer leads where it would at run time"])
  })
}
