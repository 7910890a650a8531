// Removing dead links, with --prune.
import server/scenarios { check_concurrent, main_host, power_loss, run_command }
import ../main { with_tree }
import ./faults { each_call, run_failing_at }
import ./machine {
  expect_blocked, make_link, make_read_only, read_only_now, recording, tree_now, verifying,
  without_work_folder,
}
import ./results { printed, verified }

test "dead links are pruned from the new folders, and the tree still verifies" with scenarios {
  drawn = """
    bin/a = x, bin/old -> ../../opt/old, bin/tools/t = x, etc/gone -> ../../opt/gone,
    usr/bin/live -> ../../../usr/bin/tools, usr/bin/sub/stale -> ../../../../opt/stale
    """
  start = """
    fold: /bin into /usr/bin
    prune: /bin/old -> ../../opt/old leads nowhere
    prune: /usr/bin/sub/stale -> ../../../../opt/stale leads nowhere
    """
  totals = "1 folder folded, 3 entries moved, 12 old paths checked"
  nothing_folded = "done: 0 folders folded, 0 entries moved, 10 old paths checked"
  with_tree(drawn, () => {
    expect run_command("--dry-run --prune root bin usr/bin")
      == printed([start, "rehearsed: {totals}, and nothing was changed"])
    expect tree_now() == drawn.replace("\n", " ")

    expect run_command("--prune {recording}")
      == printed([start, "record: 12 old paths written to rec", "done: {totals}"])
    expect run_command("--prune root bin usr/bin")
      == printed(["skip: /bin is folded already", nothing_folded])

    skip = "skip: /config doesn't exist"
    expect run_command("root config etc") == printed([skip, nothing_folded])
    expect run_command("--prune root config etc")
      == printed([skip, "prune: /etc/gone -> ../../opt/gone leads nowhere", nothing_folded])

    expect run_command(verifying) == verified(12)
    expect tree_now()
      == "bin -> usr/bin, etc/, usr/bin/a = x, "
        + "usr/bin/live -> ../../../usr/bin/tools, usr/bin/sub/, usr/bin/tools/t = x"
  })
}

test "a pruned link has one line, with its old target, and a dropped one keeps its own"
    with scenarios {
  drawn = """
    bin/both -> gone, bin/detour -> /bin/../gone, bin/mask -> ../dev/null, bin/up -> ../gone,
    usr/bin/both -> lost, usr/bin/here -> /bin/../gone, usr/bin/self -> /bin/self
    """
  with_tree(drawn, () => {
    expect run_command("--prune root bin usr/bin") == printed([
      "fold: /bin into /usr/bin",
      "drop: /bin/both -> gone leads nowhere, and gives way to /usr/bin/both",
      "rewrite: /bin/mask -> ../dev/null becomes ../../dev/null",
      "drop: /usr/bin/self -> /bin/self leads nowhere, and would point at itself",
      "prune: /bin/detour -> /bin/../gone leads nowhere",
      "prune: /bin/up -> ../gone leads nowhere",
      "prune: /usr/bin/both -> lost leads nowhere",
      "prune: /usr/bin/here -> /bin/../gone leads nowhere",
      "done: 1 folder folded, 1 entry moved, 10 old paths checked",
    ])
    expect tree_now() == "bin -> usr/bin, usr/bin/mask -> ../../dev/null"
  })
}

test "pruned links are escaped, and sorted by their paths as they're printed" with scenarios {
  with_tree("new/d/a -> gone, new/d-a -> gone", () => {
    for name in ["a\t", "a !", "a", "aZ"] { make_link("root/new/{name}", "x\ny") }
    expect run_command("--prune root old new") == printed([
      "skip: /old doesn't exist",
      `prune: /new/a -> x\x0ay leads nowhere`,
      `prune: /new/a ! -> x\x0ay leads nowhere`,
      `prune: /new/aZ -> x\x0ay leads nowhere`,
      `prune: /new/a\x09 -> x\x0ay leads nowhere`,
      "prune: /new/d-a -> gone leads nowhere",
      "prune: /new/d/a -> gone leads nowhere",
      "done: 0 folders folded, 0 entries moved, 8 old paths checked",
    ])
  })
}

test "a run that's blocked prunes nothing" with scenarios {
  expect_blocked(
    "bin/a = 1, bin/b -> gone, usr/bin/a = 2, usr/bin/c -> gone",
    "--prune bin usr/bin",
    "/usr/bin/a and /bin/a want one name, but they are different files",
  )
}

test "a run-time link that would end up dead blocks pruning" with scenarios {
  expect_blocked(
    "run/b -> a/b, var/run/a = 1",
    "--prune var/run run",
    "afterward, /run/b leads nowhere, but can't be pruned",
  )
}

test "whatever fails, pruning is undone or a second run finishes it, in read-only folders too"
    with scenarios {
  set_time_limit(120s)
  (drawn, folder, finished) = each(
    (
      "old/a -> /gone, old/b -> a, run/d/c -> /old/b, run/e -> /old/../gone",
      "run/d",
      "old -> run, run/d/",
    ),
    ("old -> new, new/d/a -> gone, run -> new", "new/d", "new/d/, old -> new, run -> new"),
  )
  closed: List<Text> = [folder]
  with_tree(drawn, () => {
    make_read_only(closed)
    before = tree_now()
    rehearsed = run_command("-n --prune root old run").stdout.cut_text("rehearsed: ").0
    first = simulate(() => run_command("--prune root old run"))
    if first.exit_code == 0 {
      expect tree_now() == finished and first.stdout.cut_text("done: ").0 == rehearsed
    }

    if first.stdout.contains("as it was") { expect without_work_folder(tree_now()) == before }

    expect run_command("--prune root old run").exit_code == 0
    power_loss()
    expect tree_now() == finished and read_only_now() == closed
  })
}

test "whichever call fails, a report lists just the links that are gone" with scenarios {
  set_time_limit(120s)
  call = each_call()
  with_tree("bin/a -> ../gone, usr/bin/b -> gone", () => {
    result = run_failing_at(call, "--prune root bin usr/bin")

    // A run that can't be undone is as good as killed, and can't tell what it has left.
    if result.stdout.contains("partly converted") {
      expect not result.stdout.contains("prune:")
      return
    }

    left = without_work_folder(tree_now())
    gone = ["bin/a -> ../gone", "usr/bin/b -> gone"].filter(link => not left.contains(link))
    expect result.stdout.lines().filter(line => line.starts_with("prune: ")).join("\n")
      == gone.map(link => "prune: /{link} leads nowhere").join("\n")
  })
}

test "a conversion that's undone puts the pruned links back, and doesn't list them" with scenarios {
  drawn = "bin/a -> ../gone, usr/bin/b -> gone"
  with_tree(drawn, () => {
    main_host().edit_disk(disk => { disk.supports_swaps = false })
    result = run_command("--prune root bin usr/bin")
    expect result.exit_code == 3 and not result.stdout.contains("prune:")
    expect tree_now() == drawn
  })
}

test "of two runs at once, only the one that prunes a link lists it" with scenarios {
  second = each("--prune root bin usr/bin", "-n --prune root bin usr/bin", "root bin usr/bin")
  with_tree("bin/a -> ../gone, usr/bin/b -> gone", () => {
    check_concurrent("--prune root bin usr/bin", second, reads: ["-n --prune root bin usr/bin"])
  })
}
