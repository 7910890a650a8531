// What the program has to say about a tree. Paths are as they were before the conversion.
import ./audit { Fault }

// A reason not to begin.
pub type Blocker =
  | mount(path: Text)
  | work_folder_taken
  | work_folder_reserved
  | only_copy(path: Text)
  | interrupted
  | unfinished(legacy: Text)
  | not_a_folder(path: Text)
  | link_elsewhere(legacy: Text, home: Text)
  | into_itself(legacy: Text)
  | overlap(legacy: Text, with_folder: Text)
  | conflict(first: Text, second: Text, ConflictReason)
  | would_break(Fault)
  | unsure(folder: Text, by_way_of: Text)
  | on_repeat(Blocker)

// Why two entries can't share a name.
pub table ConflictReason | message: Str {
  files                  | "they are different files"
  folders                | "they are different folders"
  kinds                  | "one is a file and the other is a folder"
  access                 | "their modes, owners or groups differ"
  acls                   | "their ACLs differ"
  run_time               | "they may differ at run time"
}

// Something that a conversion does or leaves out, beyond moving an entry as it is.
pub type Note =
  | absent(legacy: Text)
  | already_folded(legacy: Text)
  | untangled(link: Text, kept: Text)
  | duplicate(file: Text, kept: Text)
  | dead_loser(link: Text, target: Text, kept: Text)
  | self_pointing(link: Text, target: Text)
  | retargeted(link: Text, from: Text, to: Text)

pub data Findings { blockers: List<Blocker> = [], notes: List<Note> = [] }

pub fn Findings.block(edit self, take blocker: Blocker) { @blockers.push(blocker) }

pub fn Findings.note(edit self, take note: Note) { @notes.push(note) }
