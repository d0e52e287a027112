// Notices a command that failed in the default shell, though the input went on after it.
import ./commands { Command, commands_in, key_of }
import ./crashes
import ./shell_reports { Failure }

pub fn is_failure(status: Int) -> Bool { status != 0 and status != crashes.broken_pipe }

// Leaves out the shell's reports of commands that only had a broken pipe.
pub fn reported(output: [u8]) -> List<Failure> {
  var found = shell_reports.failures_in(output)
  found.retain(failure => failure.statuses.any(status => is_failure(status)))
  found
}

// A background job's status only shows in the shell's notice, such as "[1]+  Exit 127  tool".
// That may follow an unfinished line.
pub fn is_job_notice(line: Str) -> Bool {
  (before, some(after)) = line.cut_text("  Exit ") else return false
  [number, _, ..] = after.words().list() else return false
  crashes.ends_with_job(before) and number.to_int() is some(status) and is_failure(status)
}

// Bash gives no status for a history expansion that fails, or for a syntax error in backquotes.
pub fn is_refusal(line: Str) -> Bool {
  line.contains("bash: command substitution: line ")
    or (line.starts_with("bash: ") and history_errors.any(error => line.ends_with(error)))
}

const history_errors: List<Text> = [
  ": event not found",
  ": bad word specifier",
  ": unrecognized history modifier",
  ": no previous substitution",
  ": substitution failed",
]

// `inputs` are all that have been typed, since an earlier one may have defined a function.
pub fn any_untested(failures: [Failure], inputs: [Text]) -> Bool {
  latest = inputs.last_items(1).flat_map(input => commands_in(input))
  typed = Typed { latest, all: inputs.flat_map(input => commands_in(input)) }
  failures.any(failure => not typed.excuses(failure))
}

type Typed { latest: List<Command>, all: List<Command> }

// If a command is in several places, it's only taken to be tested if it is in each.
fn Typed.excuses(self, failure: Failure) -> Bool {
  for name in failure.functions {
    calls = @find(command => key_of(command.key.cut(' ').0) == name)
    if not calls.is_empty() and calls.all(call => call.is_tested) { return true }
  }

  is_pipeline = failure.evidence is not :trapped and failure.statuses.size > 1
  places =
    @find(command => command.key == failure.key and (command.ends_pipeline or not is_pipeline))
  if places.is_empty() { return failure.evidence is :possible }
  places.all(place => if failure.evidence is :trapped { place.is_negated } else { place.is_tested })
}

fn Typed.find(self, is_wanted: fn(Command) -> Bool) -> List<Command> {
  found = @latest.filter(is_wanted)
  if found.is_empty() { @all.filter(is_wanted) } else { found }
}
