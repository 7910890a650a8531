// What belongs in the work folder, where a conversion keeps what it's about to put in place, and
// what it has taken out. Nothing here touches the disk.
//
// A *held* path begins at the work folder, as "/step-0" does, and a `held` tree is what it holds.
import ./paths { below_root }
import ./tree { Tree }

pub const path: Str = "/.foldroot-work"
pub const name: Str = below_root(path)

// Returns a held path as a path of the staged tree.
pub fn full_path(held_path: Str) -> Text { "{path}{held_path}" }

// Returns a held path as the open root's methods take it.
pub fn on_disk(held_path: Str) -> Text { "{name}{held_path}" }

const slot_prefix: Str = "step-"

// Each step has a slot, which holds what the step will put in place, and then what it took out.
pub fn slot(step: u64) -> Text { "/{slot_prefix}{step}" }

pub fn slot_number(top_name: Str) -> u64? { (try top_name.strip_prefix(slot_prefix)).to_u64() }

const run_prefix: Str = "run-"

// Each run has a folder of its own, for its journal.
pub fn run_folder(run: Int) -> Text { "/{run_prefix}{run}" }

pub fn journal(run: Int) -> Text { "{run_folder(run)}/journal" }

fn run_number(top_name: Str) -> Int? {
  Int(try u32.of(try (try top_name.strip_prefix(run_prefix)).to_u64()))
}

// The read-only folders that a run has opened are listed in the draft, which is then renamed.
pub const opened_list: Str = "/opened-folders"
pub const opened_draft: Str = "/opened-folders.draft"

// This marks a folder that a person has to look through.
pub const keep_notice: Str = "/README"

// Nothing ever has this name, so a link to it stays dead.
pub const nowhere: Str = "/pruned"

pub fn is_run_folder(held: Tree, held_path: Str) -> Bool {
  held.is_folder(held_path) and run_number(below_root(held_path)) is not none
}

fn runs_in(held: Tree) -> List<Int> {
  held.names_at_top().filter_map(top_name => run_number(top_name)).sorted()
}

// Returns a number that no run in `held` has.
pub fn next_run(held: Tree) -> Int {
  if runs_in(held).last() is some(last) { last + 1 } else { 0 }
}

// Whether an interrupted run may have left this name. A folder with any other is someone else's, so
// it blocks. That goes for `keep_notice` too, on purpose. This is asked before the folder is read,
// so it goes by the name alone, and `own_files` looks closer.
pub fn may_be_cleared(top_name: Str) -> Bool {
  slot_number(top_name) is not none
    or run_number(top_name) is not none
    or [opened_list, opened_draft].any(list => below_root(list) == top_name)
}

// The files that runs write for themselves, so they need no copy in the tree. The `journals` are
// oldest first, and stay until the conversion is finished. The `lists` go when the next run begins.
pub data OwnFiles { journals: List<Text>, lists: List<Text> }

pub fn own_files(held: Tree) -> OwnFiles {
  journals = runs_in(held).map(run => journal(run))
  lists: List<Text> = [opened_list, opened_draft]
  OwnFiles {
    journals: journals.filter(own => held.at(own) is some(:file(file)) and file.is_regular),
    lists: lists.filter(own => held.at(own) is some(:file(_))),
  }
}

// Returns a path that another program has made, given what a run that's past its preparation holds
// beside its slots. That run has renamed its draft, so any draft there isn't its own.
pub fn first_stray(take held: Tree) -> Text? {
  own = own_files(held)
  for file in own.lists + own.journals {
    if file != opened_draft { held.remove(file) }
  }

  held.entry_paths()
    .first_where(left => not is_run_folder(held, left))
    .map(stray => full_path(stray))
}
