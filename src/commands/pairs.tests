// Which pairs are refused, and which are skipped.
import server/scenarios { run_command }
import ../main { with_tree }
import ./machine { expect_blocked }
import ./results { printed }

test "a pair can't name the work folder, and that's said once" with scenarios {
  expect_blocked(
    "bin/a = a, lib/b = b, top -> /, work -> .foldroot-work",
    each(
      "bin .foldroot-work",
      "bin /.foldroot-work/bin lib ./.foldroot-work/lib",
      "bin usr/bin .foldroot-work usr/work",
      "bin top/.foldroot-work",
      "bin work",
      "work/a usr/a",
    ),
    "/.foldroot-work is reserved for the conversion",
  )
}

test "a name that's only like the work folder's is ordinary" with scenarios {
  home = each("usr/.foldroot-work", ".foldroot-works")
  with_tree("bin/a = a", () => {
    expect run_command("root bin {home}") == printed([
      "fold: /bin into /{home}",
      "done: 1 folder folded, 2 entries moved, 2 old paths checked",
    ])
  })
}

test "an old folder can't be named through a link that leads nowhere" with scenarios {
  drawn = "bin/a = a, opt -> {each("/usr/bin", "/run/opt", "opt", "bin/a/b")}"
  parent = each("opt", "opt/local")
  expect_blocked(drawn, "{parent}/tools usr/bin bin usr/bin", "/{parent} isn't a folder")
}

test "a command is blocked from the start if it couldn't be repeated" with scenarios {
  expect_blocked(
    "bin/a = a, opt -> /usr",
    "usr/lib opt bin usr/bin",
    "a second run would find that /usr/lib is inside /usr, which a pair also names",
  )
}

test "any other missing old folder is skipped, however often the command is run" with scenarios {
  with_tree("bin/a = a", () => {
    command = "root opt/tools usr/bin bin usr/bin"
    expect run_command(command) == printed([
      "fold: /bin into /usr/bin",
      "skip: /opt/tools doesn't exist",
      "done: 1 folder folded, 2 entries moved, 2 old paths checked",
    ])

    expect run_command(command) == printed([
      "skip: /opt/tools doesn't exist",
      "skip: /bin is folded already",
      "done: 0 folders folded, 0 entries moved, 4 old paths checked",
    ])
  })
}

test "a skipped pair that an interruption could spoil is refused before anything moves"
    with scenarios {
  expect_blocked(
    "bin/a -> b, usr/bin/a -> gone, usr/bin/b/",
    "bin usr/bin old usr/bin/a/x",
    "/usr/bin/a/x depends on a dead link at /usr/bin/a, so an interrupted run might not finish",
  )
}
