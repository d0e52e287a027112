// Reads what a shell reports about its commands. A report is an escape sequence, so that it's no
// part of any reply. The prompt below writes some, and hooks.bash writes the rest.
//
// A status report is `ESC ]stay-true;STATUS ENDING BEL`. It has a status, an `Ending` or both:
//
//     0           the status of an input's last command, from any shell's $PS1
//     0 own       the same, from the default shell's $PS1
//     0           one for each command in the last pipeline, from its $PROMPT_COMMAND
//      prompt     after those, and just before the prompt's text
//     139 midway  from its traps, while the input is still running
//
// A failure report is `ESC ]stay-true-failure;EVIDENCE;STATUSES;FUNCTIONS;COMMAND BEL`. Only the
// default shell's traps write one. `Failure` explains the fields, and any further ones are ignored.
import ./commands { key_of }

const status_start = "\u{1b}]stay-true;"
const failure_start = "\u{1b}]stay-true-failure;"
const bell: u8 = 0x07

table Ending | text: Str {
  own        | " own"
  prompt     | " prompt"
  midway     | " midway"
}

// A command that may have failed. `statuses` are those of its pipeline, `key` is that of the latest
// simple command, and `functions` has the names of those that it ran in.
pub data Failure { evidence: Evidence, statuses: List<Int>, functions: List<Text>, key: Text }

pub type Evidence =
  | trapped   // by ERR, so nothing tests the command, except perhaps `!`
  | likely    // it failed, but bash doesn't say whether it's tested
  | possible  // the status may be another command's, so the input has to show this one

// For $PS1. With this prompt, any shell reports the status of each input's last command.
pub fn reporting_prompt() -> Text { "{status_start}$?\u{7}$ " }

pub fn statuses_in(output: [u8]) -> List<Int> {
  var statuses = List<Int>()
  for report in scan(output, status_start) { statuses.append(numbers_in(report.body)) }

  statuses
}

// Whether the latest status was reported while a command still ran, and not at the shell's prompt.
pub fn ends_midway(output: [u8]) -> Bool {
  scan(output, status_start).last() is some(report) and report.has(:midway)
}

// Returns the bytes of the default shell's prompt, if it starts on this line.
pub fn prompt_on(line: [u8]) -> [u8]? {
  var prompt: [u8]? = none
  for report in scan(line, status_start) {
    if report.has(:prompt) { prompt = report.following }
  }

  prompt
}

// Whether the default shell showed its own prompt anywhere but at the output's end. An example may
// replace $PROMPT_COMMAND or $PS1, so the reports of both are looked for. Only the one in $PS1 has
// to be on the last line, since the other comes before all of a prompt that takes several.
pub fn has_stray_prompt(output: [u8], ends_at_prompt: Bool) -> Bool {
  expected = if ends_at_prompt { 1 } else { 0 }
  (ended, last) = output.cut_last('\n')
  count_of(:prompt, output) > expected
    or count_of(:own, output) > expected
    or (last is not none and count_of(:own, ended) > 0)
}

// A failure that a loop repeats is returned once.
pub fn failures_in(output: [u8]) -> List<Failure> {
  var bodies = Set<Text>()
  for report in scan(output, failure_start) { _ = bodies.add(report.body.utf8_lossy()) }

  bodies.filter_map(body => read_failure(body))
}

fn read_failure(body: Str) -> Failure? {
  [evidence, statuses, functions, command, ..] = body.split(';').list() else return none
  Failure {
    evidence: try Evidence.from_name(evidence),
    statuses: numbers_in(statuses),
    functions: functions.words().map(name => key_of(name)),
    key: key_of(command),
  }
}

fn numbers_in(field: [u8]) -> List<Int> { field.words().filter_map(word => word.to_int()) }

fn count_of(ending: Ending, output: [u8]) -> Int {
  var count = 0
  for report in scan(output, status_start) {
    if report.has(ending) { count += 1 }
  }

  count
}

// `following` is all the output after the report's BEL, or none if that hasn't come.
type ShellReport { body: [u8], following: [u8]? }

fn ShellReport.has(self, ending: Ending) -> Bool { @body.ends_with(ending.text) }

// The reports that begin with `start`, in order.
type Scan { rest: [u8], start: Str }

fn scan(output: [u8], start: Str) -> Scan { Scan { rest: output, start } }

Scan is Iterator {
  fn next(edit self) -> ShellReport? {
    @rest = try @rest.cut_bytes(@start).1
    (body, following) = @rest.cut(bell)
    ShellReport { body, following }
  }
}
