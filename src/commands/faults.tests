// Gets in a command's way, at one of its file operations.
import sim
import server/scenarios { CommandResult, main_host, run_command }

// No command here gets this far, in operations or in calls. That's checked when this one's turn
// comes, so a test that tries each of them can't leave any out.
const out_of_reach = 300

pub fn each_operation() -> Int { each(1..=out_of_reach) }

pub fn each_call() -> Int { each(0..=out_of_reach) }

// Runs a command, and calls `meddle` with its process just before this operation. The second result
// is none if the command ended first.
pub fn run_paused_at<T>(
  operation: Int,
  command: Str,
  meddle: concurrent fn(Int) -> T,
) -> (CommandResult, T?) {
  (result, outcome) = sim.pause_at_file_operation(operation, 1m, () => run_command(command), meddle)
  if operation == out_of_reach { expect outcome is none }
  (result, outcome)
}

// Runs a command, and kills it before this operation, unless it ends first.
pub fn kill_at(operation: Int, command: Str) { _ = run_paused_at(operation, command, sim.kill) }

// Runs a command, and has the disk fail this one of its calls, unless it ends first.
pub fn run_failing_at(call: Int, command: Str) -> CommandResult {
  main_host().edit_disk(disk => { disk.failing_calls = [call] })
  result = run_command(command)
  main_host().edit_disk(disk => {
    if call == out_of_reach { expect not disk.failing_calls.is_empty() }
    disk.failing_calls = []
  })

  result
}
