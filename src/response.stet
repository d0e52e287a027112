// What a program did when a line was typed, and whether an example can go on from there.
import unix
import ./crashes
import ./failures
import ./prompts { Prompt, Prompts }
import ./screen
import ./shell_reports { Failure }

// `statuses` are those of a shell's commands, and the program's own if it exited. They always
// count, while `failures` only count if the input doesn't test them.
pub data Response {
  lines: List<Text>,
  stop: Stop,
  statuses: List<Int> = [],
  failures: List<Failure> = [],
  is_midway: Bool = false,         // the command went on after those statuses
  has_stray_prompt: Bool = false,  // the default shell's own prompt is among the lines
}

// Why the response ended.
pub type Stop = prompt(Prompt) | exited(Int) | killed(Int) | timed_out | flooded

// How the typed line comes back at the start of the output.
pub type Echo =
  | absent  // nothing was typed
  | by_terminal
  | by_program(Text)  // the terminal is raw, so the line comes back if the program has an editor
  | hidden            // as for a password

// Why an example couldn't be run to its end.
pub type Trouble =
  | not_started(Text)
  | hung
  | flooded
  | crashed(signal: Int)
  | crash_notice(Text)
  | exited_early(status: Int)
  | wrong_prompt(expected: Text, shown: Text)
  | unfinished_input(prompt: Text)
  | no_value(placeholder: Text)
  | input_too_long
  | lost_terminal
  | not_aligned
  | not_written(path: Text)

pub fn Trouble.message(self) -> Text {
  match self {
    :not_started(cause) => "the program didn't start: {cause}"
    :hung => "hung: no prompt came in time"
    :flooded => "hung: the output went past --max-output"
    :crashed(signal) => "crashed with {signal_name(signal)}"
    :crash_notice(notice) => "crashed: the reply says \"{notice}\""
    :exited_early(status) => "the program exited with status {status} before the example's end"
    :wrong_prompt(expected, shown) => "the program's prompt is \"{shown}\", not \"{expected}\""
    :unfinished_input(prompt) => "hung: the program is waiting at \"{prompt}\" for more input"
    :no_value(placeholder) => "the replies so far have no value to type for {placeholder}"
    :input_too_long => "the input is longer than the terminal's line of 4,095 bytes"
    :lost_terminal => "the program's terminal can't be reached"
    :not_aligned => "the replies couldn't be aligned in time"
    :not_written(path) => "can't write \"{path}\""
  }
}

// Returns the prompt that the output ends with. The end of an echo doesn't count.
pub fn prompt_in(output: [u8], echo: Echo, prompts: Prompts) -> Prompt? {
  (_, last) = output.cut_last('\n')
  if last is none and echo is :by_terminal { return none }

  line = screen.render(last else output).last_line
  if last is none and echo is :by_program(typed) and typed.starts_with(line) { return none }
  known = try prompts.at_end_of(line)

  // The default shell says where its prompt starts, so "(venv) $ " isn't taken for "$ ".
  written = shell_reports.prompt_on(last else output) else return known
  whole = screen.render(written).last_line
  if whole.ends_with(known) { Prompt.of(whole) } else { known }
}

// Leaves out the echo, the prompt, and blank lines at the end.
pub fn read_response(output: [u8], echo: Echo, stop: Stop) -> Response {
  shown = screen.render(output)
  var lines = copy shown.lines
  if lines.first() is some(first) and echo.accounts_for(output.cut('\n').0, first) {
    _ = lines.remove(0)
  }

  // If the output didn't end its last line, the prompt is on that line.
  last = if stop is :prompt(prompt) { shown.last_line.trim_suffix(prompt) } else { shown.last_line }
  lines.push(last.trim_end())
  while lines.last() == "" { _ = lines.pop() }

  var statuses = shell_reports.statuses_in(output)
  if stop is :exited(status) { statuses.push(status) }

  // If an example has a DEBUG trap of its own, a crash is only reported as a failure.
  reported = failures.reported(output)
  for failure in reported {
    statuses.append(failure.statuses.filter(status => crashes.is_crash(status)))
  }

  Response {
    lines,
    stop,
    statuses,
    failures: reported,
    is_midway: shell_reports.ends_midway(output),
    has_stray_prompt: shell_reports.has_stray_prompt(output, ends_at_prompt: stop is :prompt(_)),
  }
}

pub fn Response.ends_command(self) -> Bool { not @statuses.is_empty() and not @is_midway }

// Python's prompt gives no status, but an exception starts with these words. They may follow an
// unfinished line, or "Exception Group".
pub fn Response.is_error(self) -> Bool {
  claim every line in @lines {
    if line.ends_with("Traceback (most recent call last):") { result }
  }

  if @lines.any(line => line.ends_with("Traceback (most recent call last):")) { return true }
  if @statuses.is_empty() { return is_syntax_error(@lines) }

  @statuses.any(status => failures.is_failure(status))
    or @lines.any(line => failures.is_job_notice(line) or failures.is_refusal(line))
}

// An input that Python refuses gets no traceback, but a place with no function, and then the error.
fn is_syntax_error(lines: [Text]) -> Bool {
  last = lines.last() else return false
  last.cut(':').0 is "SyntaxError" | "IndentationError" | "TabError" and lines.any(line => {
    line.starts_with(`  File "`) and line.cut_text(`", line `).1?.to_int() is not none
  })
}

// `next` is the prompt at which the manual shows the next input, if there is one.
pub fn Response.trouble(self, next: Prompt?, prompts: Prompts) -> Trouble? {
  if @statuses.first_where(status => crashes.is_crash(status)) is some(status) {
    return :crashed(status - 128)
  }

  match @stop {
    :timed_out => :hung
    :flooded => :flooded
    :killed(signal) => :crashed(signal)
    :exited(status) => if next is none { none } else { :exited_early(status) }
    :prompt(shown) => match next {
      some(expected) => if shown == expected { none } else { :wrong_prompt(expected, shown) }
      none if prompts.questions.has(shown) => :unfinished_input(shown)
      none if prompts.primary.has(shown) => none
      none => match prompts.primary.first() {
        some(usual) if not prompts.continuations.has(shown) => :wrong_prompt(usual, shown)
        else => :unfinished_input(shown)
      }
    }
  }
}

// Takes the first line of the output, as it was written and as it's shown.
fn Echo.accounts_for(self, written: [u8], shown: Str) -> Bool {
  match self {
    :absent => false
    :by_terminal => true
    :hidden => shown.is_empty()
    :by_program(typed) => {
      if shown.is_empty() { return true }
      if not screen.is_redrawn(written) { return is_plain_echo(shown, typed) }

      // An editor may scroll a long line, and expands a tab.
      typed.size > screen.columns / 2 or typed.has('\t') or is_copy(shown, typed)
    }
  }
}

// An editor may break a long line, and shows tabs and other special bytes in its own way.
fn is_plain_echo(line: Str, typed: Str) -> Bool {
  (shown, wanted) = (line.trim(), typed.trim())
  if wanted.bytes.find_where(byte => byte is not ' '..='~') is some(special) {
    return shown.bytes.starts_with(wanted.bytes[..special])
  }

  shown == wanted or (shown.size > screen.columns / 2 and wanted.starts_with(shown))
}

// An editor may draw its prompt again before the line.
fn is_copy(line: Str, typed: Str) -> Bool {
  before = line.strip_suffix(typed.trim()) else return false
  not before.trim_end().bytes.last_items(1).any(byte => byte.is_letter() or byte.is_digit())
}

fn signal_name(number: Int) -> Text {
  kind = unix.SignalKind.of_number(number) else return "signal {number}"
  "SIG{kind.name.upper_ascii()}"
}
