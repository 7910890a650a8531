// Rewrites link targets. A fold keeps the meaning of plain names, so only `..` needs attention: a
// folder that moves gets a new parent.
//
// Only the start of a target is replaced. A link that went through /etc/alternatives still does.
import ./layout { Layout }
import ./paths
import ./tree { Entry, Tree }

// A target such as /bin/../etc/x goes through a folder that will move, and then backs up. Returns
// one that goes straight there, which means the same both now and afterward, or none if there's no
// need.
pub fn straightened(staged: Tree, layout: Layout, folder: Str, target: Str) -> Text? {
  is_absolute = target.starts_with("/")
  parts = target.split('/').list()
  var here: Text = if is_absolute { paths.root } else { folder }
  var is_detour = false, straight: Text? = none
  for at, part in parts {
    if part == ".." and is_detour {
      base = paths.parent(here)
      start = if is_absolute { paths.absolute(base) } else { paths.relative(folder, base) }
      straight = joined(start, parts[at + 1..])
    }

    :folder(next) = staged.resolve(part, here).end else break
    if is_name(part) and (layout.moves(here) or layout.moves(next)) { is_detour = true }
    here = next
  }

  straight
}

// Returns what a straightened link in `folder` has to say once that folder has moved.
pub fn moved(staged: Tree, layout: Layout, folder: Str, target: Str) -> Text {
  if target.starts_with("/") { return target }
  parts = target.split('/').list()
  home = layout.home_of(folder)

  var at = 0, base: Text = folder, new_base = copy home
  while at < parts.size and not is_name(parts[at]) {
    if parts[at] == ".." {
      (base, new_base) = (paths.parent(base), paths.parent(new_base))
    }

    at += 1
  }

  if layout.home_of(base) == new_base { return target }

  // Real folders are taken into the base, so that ../usr/bin/x becomes x and not ../../usr/bin/x.
  while at < parts.size and staged.is_folder(paths.join(base, parts[at])) {
    base = paths.join(base, parts[at])
    at += 1
  }

  joined(paths.relative(home, layout.home_of(base)), parts[at..])
}

// Whether it's a link with a `..` after a name.
pub fn backs_up(entry: Entry) -> Bool {
  :link(target) = entry else return false
  parts = target.split('/').list()
  parts.find_where(part => is_name(part)) is some(first) and parts[first..].has("..")
}

fn is_name(part: Str) -> Bool { part is not "" | "." | ".." }

// `start` leads to a folder, so a slash or a dot right after it adds nothing.
fn joined(start: Str, parts: [Str]) -> Text {
  first = parts.find_where(part => part is not "" | ".") else return start
  rest = parts[first..].join("/")
  if start == "." { rest } else { "{start.trim_suffix("/")}/{rest}" }
}
