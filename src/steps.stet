// The changes that make up a conversion. Each step is one rename, so it happens whole or not at
// all.
import ./tree { Entry, Tree }

// An entry to put at `path`. A file is a new name for the one at `origin`. A folder or a link takes
// its owner and times from there. Origins are paths in the tree as it was before any step.
pub data Item { path: Text, entry: Entry, origin: Text? }

pub type Action = add | replace | remove

// The first item is for `path` itself, and any others are inside it. A removal has none.
pub data Step { path: Text, action: Action, items: List<Item> = [] }

// The phases, in order. A step keeps every path working once the earlier phases are done, whichever
// others of its own phase are, so the disk only has to be synced between phases.
// NOTES.md has the exceptions, under "During a conversion".
pub type Phase =
  // Cut the detours through legacy folders out of links.
  | straighten
  // Remove the dead links that lose or would point at themselves, or leave placeholders for them.
  // Point the live links that will be dropped right at their winners or run-time destinations.
  | clear
  // Remove the links that are pruned, or leave placeholders for them. They have no rivals left to
  // take their names.
  | prune
  // Remove the links that decide whether others are run-time links, now that those others are gone:
  // the rest of the self-pointing ones, and the placeholders whose names nothing will take.
  | unloop
  // Fill the names in each home that are free or have placeholders. The legacy folders stay as they
  // are.
  | add
  // Put the winners in place of the live links that lost to them.
  | replace
  // Exchange each legacy folder for a link.
  | fold

pub data Steps { by_phase: List<List<Step>> = List.filled(Phase.all.size, List<Step>()) }

// Returns the tree that the steps would leave.
pub fn Steps.rehearse(self, before: Tree) -> Tree {
  var after = before
  for phase in @by_phase {
    for step in phase { step.rehearse(edit after) }
  }

  after
}

pub fn Step.rehearse(self, edit staged: Tree) {
  if @action is :remove { staged.remove(@path) }
  for item in @items { staged.put(item.path, item.entry) }
}
