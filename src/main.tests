// These tests run the real main on a simulated machine, where the staged tree is in ./root. The
// main job is here, and commands/ has a file for each other subject, and the helpers that they
// share.
import server/scenarios { check_concurrent, main_host, run_command }
import ./commands/machine { tree_now, verifying }
import ./commands/results { blocked_by, printed, refused, verified }
import ./on_disk

pub fn with_tree(drawn: Str, scene: fn()) {
  scenarios.run(main, autostart: false, () => {
    main_host().run_function(() => { _ = on_disk.write(drawn) })
    scene()
  })
}

// One of each thing that the report mentions.
const tangled = """
  bin/cat = cat, bin/dead -> gone, bin/ed -> ../etc/ed, bin/ls = ls, bin/sh = sh, etc/ed = ed,
  sbin -> usr/sbin, usr/bin/cat = cat, usr/bin/dead = alive, usr/bin/ls -> /bin/ls,
  usr/bin/self -> /bin/self, usr/sbin/
  """

const pairs = "bin usr/bin /sbin/ ./usr/sbin lib usr/lib"

const tangled_report = """
  fold: /bin into /usr/bin
  skip: /lib doesn't exist
  skip: /sbin is folded already
  duplicate: /bin/cat is the same as /usr/bin/cat
  drop: /bin/dead -> gone leads nowhere, and gives way to /usr/bin/dead
  rewrite: /bin/ed -> ../etc/ed becomes ../../etc/ed
  untangle: the link /usr/bin/ls gives way to /bin/ls
  drop: /usr/bin/self -> /bin/self leads nowhere, and would point at itself
  """

const tangled_totals = "1 folder folded, 3 entries moved, 16 old paths checked"

const converted = """
  bin -> usr/bin, etc/ed = ed, sbin -> usr/sbin, usr/bin/cat = cat, usr/bin/dead = alive,
  usr/bin/ed -> ../../etc/ed, usr/bin/ls = ls, usr/bin/sh = sh, usr/sbin/
  """.replace("\n", " ")

test "a conversion does what it reports, and a second one has nothing to do" with scenarios {
  with_tree(tangled, () => {
    expect run_command("root {pairs}") == printed(["{tangled_report}", "done: {tangled_totals}"])
    expect tree_now() == converted

    expect run_command("root bin usr/bin") == printed([
      "skip: /bin is folded already",
      "done: 0 folders folded, 0 entries moved, 12 old paths checked",
    ])

    expect tree_now() == converted
  })
}

test "two runs at once act as if one ran after the other" with scenarios {
  second = each("root bin usr/bin", "root sbin usr/bin", "-n root bin usr/bin")
  with_tree("bin/a = 1, sbin/a = 2, usr/bin/", () => {
    check_concurrent("root bin usr/bin", second, reads: ["-n root bin usr/bin sbin usr/bin"])
  })
}

test "a dry run reports what it would do, and changes nothing" with scenarios {
  with_tree(tangled, () => {
    before = tree_now()
    expect run_command("--dry-run root {pairs}")
      == printed(["{tangled_report}", "rehearsed: {tangled_totals}, and nothing was changed"])

    expect tree_now() == before
  })
}

test "different files block the conversion before anything moves" with scenarios {
  drawn = "bin/a = free, bin/ls = one, lib/x = 1, sbin/b = free, usr/bin/ls = two, usr/lib/x/"
  with_tree(drawn, () => {
    expect run_command("root sbin usr/sbin bin usr/bin lib usr/lib") == blocked_by([
      "/usr/bin/ls and /bin/ls want one name, but they are different files",
      "/usr/lib/x and /lib/x want one name, but one is a file and the other is a folder",
    ])

    expect tree_now() == drawn
  })
}

test "a wrong command line or a missing root exits with 2" with scenarios {
  with_tree("bin/", () => {
    for arguments in ["root", "root bin", "root bin ../x", "root / usr"] {
      result = run_command(arguments)
      expect result.exit_code == 2 and result.stderr.contains("expected")
    }

    expect run_command("gone bin usr/bin") == refused(`"gone": no such file or folder`)
  })
}

test "a tangled conversion verifies, and verifying asks for no change" with scenarios {
  with_tree(tangled, () => {
    expect run_command("--record rec root {pairs}").stdout
      == "{tangled_report}\nrecord: 16 old paths written to rec\ndone: {tangled_totals}\n"

    var before = 0, after = -1
    main_host().edit_disk(disk => { before = disk.changes_tried })
    expect run_command(verifying) == verified(16)
    main_host().edit_disk(disk => { after = disk.changes_tried })
    expect after == before
  })
}
