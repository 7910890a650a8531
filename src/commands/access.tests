// Owners, and read-only folders.
import file_details
import io
import server/scenarios { main_host, power_loss, run_command }
import ../main { with_tree }
import ./machine { give, make_read_only, read_only_now, tree_now }
import ./results { blocked_by }

// Between them, the steps add to, remove from, bring in and take out a read-only folder.
const guarded = "bin/d/a -> gone, bin/ro/x = x, etc/e -> /bin/../f, f = f, usr/bin/d/a = a"
const guarded_folders: List<Text> = ["", "bin", "bin/d", "bin/ro", "etc", "usr/bin", "usr/bin/d"]

fn owner_of(path: Str) -> (Int, Int)? {
  main_host().run_function(() => {
    details = file_details.metadata_in(io.Folder.open_to_read("root"), path) else return none
    (details.user, details.group)
  })
}

// Each entry after a conversion, and the entry before it whose owner and group it has to have.
const heirs: List<(Text, Text)> = [
  ("bin", "bin"),
  ("etc", "etc"),
  ("etc/detour", "etc/detour"),
  ("usr", "bin"),
  ("usr/bin", "bin"),
  ("usr/bin/d", "bin/d"),
  ("usr/bin/d/f", "bin/d/f"),
  ("usr/bin/same", "bin/same"),
  ("usr/bin/up", "bin/up"),
]

test "a different owner or group blocks a merge, until both sides have it" with scenarios {
  path = each("bin", "bin/d", "bin/f")
  (user, group) = each((7, 0), (0, 7))
  drawn = "bin/d/, bin/f = same, usr/bin/d/, usr/bin/f = same"
  with_tree(drawn, () => {
    give(path, user, group)
    expect run_command("root bin usr/bin") == blocked_by([
      "/usr/{path} and /{path} want one name, but their modes, owners or groups differ",
    ])

    expect tree_now() == drawn

    give("usr/{path}", user, group)
    expect run_command("root bin usr/bin").exit_code == 0
    expect owner_of("usr/{path}") == (user, group)
  })
}

test "whatever a conversion makes gets the owner of what it stands for" with scenarios {
  with_tree("bin/d/f = f, bin/same -> d, bin/up -> ../etc, etc/detour -> /bin/../etc", () => {
    originals = Set.of(heirs.map(((_, original)) => original)).keys()
    for n, original in originals { give(original, 100 + n, 200 + n) }
    owners = heirs.map(((_, original)) => owner_of(original))

    expect run_command("root bin usr/bin").exit_code == 0
    expect heirs.map(((heir, _)) => owner_of(heir)) == owners
    expect not owners.has(none)
  })
}

test "a read-only folder is moved, and nothing is left of the old one" with scenarios {
  with_tree("bin/d/e/a = 1, usr/bin/", () => {
    main_host().run_function(() => file_details.chmod("root/bin/d/e", 0o555))
    expect run_command("root bin usr/bin").exit_code == 0
    expect tree_now() == "bin -> usr/bin, usr/bin/d/e/a = 1"
  })
}

test "whatever fails, a second run leaves the read-only folders read-only" with scenarios {
  set_time_limit(120s)
  with_tree(guarded, () => {
    make_read_only(guarded_folders)
    afterward: List<Text> = ["", "etc", "usr/bin", "usr/bin/d", "usr/bin/ro"]
    first = simulate(() => run_command("root bin usr/bin"))
    if first.exit_code == 0 { expect read_only_now() == afterward }
    if first.stdout.contains("as it was") { expect read_only_now() == guarded_folders }

    expect run_command("--dry-run root bin usr/bin").exit_code == 0
    expect run_command("root bin usr/bin").exit_code == 0
    power_loss()
    expect tree_now() == "bin -> usr/bin, etc/e -> /f, f = f, usr/bin/d/a = a, usr/bin/ro/x = x"
    expect read_only_now() == afterward
  })
}

test "a conversion that's undone closes the folders that it opened" with scenarios {
  with_tree("bin/ro/x = x, usr/bin/", () => {
    make_read_only(["", "bin", "bin/ro", "usr/bin"])
    main_host().edit_disk(disk => { disk.supports_swaps = false })
    expect run_command("root bin usr/bin").stdout.ends_with("failed: the tree is as it was\n")
    expect tree_now() == "bin/ro/x = x, usr/bin/"
    expect read_only_now() == ["", "bin", "bin/ro", "usr/bin"]
  })
}
