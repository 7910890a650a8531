// Paths inside the staged tree, as text. The root is "", and any other path is a slash before each
// name, as in "/usr/bin". Nothing here looks at a tree, so nothing here knows about links.

pub const root: Str = ""

// Returns the path as a user or a link would write it.
pub fn absolute(path: Str) -> Text {
  if path == root { "/" } else { path }
}

// Returns the path as an open folder's methods take it.
pub fn below_root(path: Str) -> Str { path.trim_prefix("/") }

pub fn join(folder: Str, name: Str) -> Text { "{folder}/{name}" }

// The root is its own parent, so `..` never leads out of the staged tree.
pub fn parent(path: Str) -> Str { path.cut_last('/').0 }

pub fn name(path: Str) -> Str { path.cut_last('/').1 else "" }

pub fn names(path: Str) -> List<Str> { path.split('/').filter(part => not part.is_empty()) }

// Whether `path` is `folder` itself or something below it.
pub fn is_within(path: Str, folder: Str) -> Bool {
  claim result == (path == folder or (path.starts_with(folder) and path.get(folder.size) == '/'))

  path.strip_prefix(folder) is some(rest) and (rest.is_empty() or rest.starts_with("/"))
}

// The running system fills these folders, so what the staged tree lacks there may yet exist.
pub fn is_run_time(path: Str) -> Bool {
  ["/dev", "/proc", "/run", "/sys"].any(folder => is_within(path, folder))
}

// Returns what `path` is called once the folder `from`, which holds it, is called `to`.
pub fn rebase(path: Str, from: Str, to: Str) -> Text {
  "{to}{path.strip_prefix(from) else panic("the path is within the folder")}"
}

// Returns the shortest link target that leads from `folder` to `path`.
pub fn relative(folder: Str, path: Str) -> Text {
  var shared = folder, parts = List<Str>()
  while not is_within(path, shared) {
    shared = parent(shared)
    parts.push("..")
  }

  below = rebase(path, shared, root)
  parts.extend(names(below))
  if parts.is_empty() { "." } else { parts.join("/") }
}

expect parent("/usr/bin") == "/usr" and parent("/usr") == root and parent(root) == root
expect is_within("/lib/x", "/lib") and is_within("/lib", "/lib") and is_within("/lib", root)
expect not is_within("/lib64", "/lib") and not is_within(root, "/lib")
expect rebase("/lib/x", "/lib", "/usr/lib") == "/usr/lib/x"
expect relative(root, "/usr/bin") == "usr/bin" and relative("/usr/bin", root) == "../.."
expect relative("/usr/lib", "/usr/lib64/x") == "../lib64/x" and relative("/usr", "/usr") == "."
