// What pairs are taken to mean, and which are refused or skipped.
import server/scenarios { run_command, write_file }
import ../main { with_tree }
import ./machine { expect_blocked }
import ./results { blocked_by, printed }

test "a pair can't name the work folder, and that's said once" with scenarios {
  expect_blocked(
    "bin/a = a, lib/b = b, top -> /, work -> .foldroot-work",
    each(
      "bin .foldroot-work",
      "bin /.foldroot-work/bin lib ./.foldroot-work/lib",
      "bin usr/bin .foldroot-work usr/work",
      "bin top/.foldroot-work",
      "bin work",
      "work/a usr/a",
    ),
    "/.foldroot-work is reserved for the conversion",
  )
}

test "a name that's only like the work folder's is ordinary" with scenarios {
  home = each("usr/.foldroot-work", ".foldroot-works")
  with_tree("bin/a = a", () => {
    expect run_command("root bin {home}") == printed([
      "fold: /bin into /{home}",
      "done: 1 folder folded, 2 entries moved, 2 old paths checked",
    ])
  })
}

test "an old folder can't be named through a link that leads nowhere" with scenarios {
  drawn = "bin/a = a, opt -> {each("/usr/bin", "/run/opt", "opt", "bin/a/b")}"
  parent = each("opt", "opt/local")
  expect_blocked(drawn, "{parent}/tools usr/bin bin usr/bin", "/{parent} isn't a folder")
}

test "a command is blocked from the start if it couldn't be repeated" with scenarios {
  expect_blocked(
    "bin/a = a, opt -> /usr",
    "usr/lib opt bin usr/bin",
    "a second run would find that /usr/lib is inside /usr, which a pair also names",
  )
}

test "any other missing old folder is skipped, however often the command is run" with scenarios {
  with_tree("bin/a = a", () => {
    command = "root opt/tools usr/bin bin usr/bin"
    expect run_command(command) == printed([
      "fold: /bin into /usr/bin",
      "skip: /opt/tools doesn't exist",
      "done: 1 folder folded, 2 entries moved, 2 old paths checked",
    ])

    expect run_command(command) == printed([
      "skip: /opt/tools doesn't exist",
      "skip: /bin is folded already",
      "done: 0 folders folded, 0 entries moved, 4 old paths checked",
    ])
  })
}

test "a skipped pair that an interruption could spoil is refused before anything moves"
    with scenarios {
  expect_blocked(
    "bin/a -> b, usr/bin/a -> gone, usr/bin/b/",
    "bin usr/bin old usr/bin/a/x",
    "/usr/bin/a/x depends on a dead link at /usr/bin/a, so an interrupted run might not finish",
  )
}

test "a pair that's refused is reported before another pair's conflicts" with scenarios {
  with_tree("bin/a = 1, bin/d/x = x, lib = l, usr/bin/a = 2, usr/bin/d = d", () => {
    expect run_command("root bin usr/bin lib usr/lib") == blocked_by([
      "/lib isn't a folder",
      "/usr/bin/a and /bin/a want one name, but they are different files",
      "/usr/bin/d and /bin/d want one name, but one is a file and the other is a folder",
    ])
  })
}

test "a chain that goes in a circle is reported before an overlap" with scenarios {
  with_tree("bin/a = a, lib/d/b = b", () => {
    expect run_command("root bin bin/x lib usr/lib lib/d opt/d") == blocked_by([
      "/bin would be folded into itself",
      "/lib/d is inside /lib, which a pair also names",
    ])
  })
}

test "a chain is followed to its end, and a folded link can't be sent elsewhere" with scenarios {
  with_tree("sbin/a = a, usr/bin/c = c, usr/sbin/b = b", () => {
    for folder in ["sbin", "usr/bin"] { write_file("root/{folder}/t\tb", "t") }
    expect run_command("root sbin usr/sbin usr/sbin usr/bin") == printed([
      "fold: /sbin into /usr/bin",
      "fold: /usr/sbin into /usr/bin",
      `duplicate: /sbin/t\x09b is the same as /usr/bin/t\x09b`,
      "done: 2 folders folded, 2 entries moved, 9 old paths checked",
    ])
    expect run_command("root sbin opt/sbin")
      == blocked_by(["/sbin is a link, but not to /opt/sbin"])
  })
}

test "the links that one conversion makes are untangled and rewritten by the next" with scenarios {
  with_tree("lib/e/y = y, usr/lib/d/x = x", () => {
    expect run_command("root usr/lib/d lib/d lib/e etc/e") == printed([
      "fold: /usr/lib/d into /lib/d",
      "fold: /lib/e into /etc/e",
      "done: 2 folders folded, 4 entries moved, 7 old paths checked",
    ])
    expect run_command("root lib usr/lib") == printed([
      "fold: /lib into /usr/lib",
      "untangle: the link /usr/lib/d gives way to /lib/d",
      "rewrite: /lib/e -> ../etc/e becomes ../../etc/e",
      "done: 1 folder folded, 3 entries moved, 10 old paths checked",
    ])
  })
}
