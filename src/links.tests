import ./findings { Findings }
import ./sketch { pairs_of, tree_of }

const drawn = "bin/sub/, lib/, etc/a/, usr/bin/, shortcut -> bin, bin/out -> /etc/a"

fn usual_layout() -> Layout {
  var found = Findings {}
  layout.of(tree_of(drawn), pairs_of("bin usr/bin, lib usr/lib"), edit found)
}

fn straight(folder: Str, target: Str) -> Text? {
  straightened(tree_of(drawn), usual_layout(), folder, target)
}

fn after_move(folder: Str, target: Str) -> Text {
  moved(tree_of(drawn), usual_layout(), folder, target)
}

test "a detour through a folder that moves is cut out" {
  expect straight("/etc", "/bin/../etc/x") == "/etc/x"
  expect straight("/etc", "../shortcut/..//etc/x/") == "../etc/x/"
  expect straight("/etc", "/bin/sub/../..") == "/"
  expect straight("/lib", "../bin/out/..") == "../etc"
  expect straight("/bin", "sub/../x") == "x"
  expect straight("/etc", "/bin/../etc/a/../missing/../x") == "/etc/missing/../x"
}

test "other targets aren't straightened" {
  expect straight("/bin", each("../etc/x", "/etc/a/../x", "/bin/x", "missing/../x")) is none
}

test "a link that climbs out of its folder is rewritten as it moves" {
  expect after_move("/bin", "../etc/x") == "../../etc/x"
  expect after_move("/bin", "../run/not-there-yet") == "../../run/not-there-yet"
  expect after_move("/bin", "./../usr/bin/x") == "x"
  expect after_move("/bin/sub", "../../shortcut/x") == "../../../shortcut/x"
  expect after_move("/bin", "..") == "../.."
}

test "a link that still works keeps its target" {
  target = each("x", "/etc/x", "../lib/x", "../../etc/x", "sub//x/", ".")
  expect after_move("/bin", target) == target
  expect after_move("/bin/sub", "../x") == "../x"
}
