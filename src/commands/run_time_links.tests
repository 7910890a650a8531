// Run-time links that compete for a name.
import server/scenarios { run_command }
import ../main { with_tree }
import ./machine { expect_blocked, tree_now }

// Folding lib into usr/lib gives just this note, and leaves the tree `after`.
fn expect_settled(drawn: Str, note: Str, after: Str) {
  with_tree(drawn, () => {
    result = run_command("root lib usr/lib")
    expect result.exit_code == 0
    expect result.stdout.cut_text("done: ").0 == "fold: /lib into /usr/lib\n{note}\n"
    expect tree_now() == after
  })
}

test "a masked service isn't unmasked" with scenarios {
  expect_blocked(
    each(
      "dev/, lib/x.service -> /dev/null, usr/lib/x.service = unit",
      "lib/x.service -> /dev/null, usr/lib/x.service = unit",
      "dev/, lib/x.service = unit, usr/lib/x.service -> /dev/null",
      "dev/, etc/mask -> /dev/null, lib/x.service -> ../etc/mask, usr/lib/x.service = unit",
    ),
    "lib usr/lib",
    "/usr/lib/x.service and /lib/x.service want one name, but they may differ at run time",
  )
}

test "links to different run-time destinations block the conversion" with scenarios {
  expect_blocked(
    "lib/x -> /run/a, usr/lib/x -> /run/b",
    "lib usr/lib",
    "/usr/lib/x and /lib/x want one name, but they may differ at run time",
  )
}

test "links to one run-time destination are untangled" with scenarios {
  expect_settled(
    "lib/x -> /run/a, usr/lib/x -> /var/run/a, var/run -> /run",
    "untangle: the link /usr/lib/x gives way to /lib/x",
    "lib -> usr/lib, usr/lib/x -> /run/a, var/run -> /run",
  )
}

test "any other dead link gives way to a run-time link" with scenarios {
  expect_settled(
    "lib/x -> /dev/null, usr/lib/x -> /opt/gone",
    "drop: /usr/lib/x -> /opt/gone leads nowhere, and gives way to /lib/x",
    "lib -> usr/lib, usr/lib/x -> /dev/null",
  )
}

test "a link into /devices isn't a run-time link" with scenarios {
  expect_settled(
    "lib/x -> /devices/x, usr/lib/x = real",
    "drop: /lib/x -> /devices/x leads nowhere, and gives way to /usr/lib/x",
    "lib -> usr/lib, usr/lib/x = real",
  )
}
