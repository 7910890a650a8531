// What a command prints, and how it exits.
import server/scenarios { CommandResult }

pub fn printed(lines: [Text], exit_code: u8 = 0) -> CommandResult {
  CommandResult { exit_code, stdout: "{lines.join("\n")}\n" }
}

pub fn blocked_by(blockers: [Text]) -> CommandResult {
  total = "blocked: {blockers.size.with_noun("blocker")}, and nothing was changed"
  printed(blockers.map(blocker => "blocker: {blocker}") + [total], exit_code: 1)
}

pub fn verified(count: Int) -> CommandResult { printed(["verified: {count} old paths checked"]) }

pub fn differs(differences: [Text]) -> CommandResult {
  total = "unverified: {differences.size.with_noun("difference")}"
  printed(differences.map(difference => "differs: {difference}") + [total], exit_code: 1)
}

pub fn refused(message: Str) -> CommandResult {
  CommandResult { exit_code: 2, stderr: "foldroot: {message}\n" }
}
