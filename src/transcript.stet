// The record of a run. New text for a manual comes only from here.
import ./crashes
import ./example { Example, Reply }
import ./failures
import ./fit { Fit }
import ./pattern { Pattern, Values }
import ./response { Response, Stop, Trouble }

pub type Transcript { pub readonly responses: List<Response>, pub readonly typed: Values }
  // Nothing that hung or crashed is on the record.
  claim every response in @responses { response.stop is :prompt(_) | :exited(_) }
  claim every response in @responses {
    every status in response.statuses { status < 130 or status > 192 or status == 141 }
  }
  // Once text has been typed for a placeholder, the placeholder stands for that text.
  claim every method {
    every name, value in old @typed { @typed.get(name) == value }
  }

pub fn Transcript.new() -> Transcript { Transcript { responses: [], typed: Map() } }

// Adds the next response, or fails with the reason that the example can't go on.
pub fn Transcript.add(edit self, take response: Response, example: Example) {
  next = example.inputs.get(@responses.size)
  if response.trouble(copy next?.prompt, example.prompts) is some(trouble) { fail trouble }
  if next is none and @new_prompt_in(response) is some(prompt) {
    fail Trouble.unfinished_input(prompt)
  }

  if crash_notice_in(response.lines, example.replies[@responses.size]) is some(notice) {
    fail Trouble.crash_notice(notice)
  }

  @responses.push(response)
}

// A notice that the author wrote out is just text, as when a manual prints a log. So each one needs
// a line of the manual with its words, and one that's laid out as a shell's needs a line that fits.
fn crash_notice_in(lines: [Text], reply: Reply) -> Text? {
  var counts = Map<Text, Int>(), shown = Map<Text, List<Pattern>>()
  for line in lines {
    notice = crashes.notice_in(line) else continue
    counts.increment(notice)

    patterns = shown.get_or_insert_by(notice, () => reply.lines_with(notice))
    if counts[notice] > patterns.size { return copy notice }
    if crashes.is_from_shell(line, notice) and not patterns.any(one => one.fits(line, Map())) {
      return copy notice
    }
  }

  none
}

// Returns the prompt that follows an input if it's a new one: neither a shell's own, nor one that a
// program that's still running has shown before. What a program showed is forgotten once the prompt
// that started it comes back.
fn Transcript.new_prompt_in(self, response: Response) -> Text? {
  :prompt(shown) = response.stop else return none
  if @responses.is_empty() or response.ends_command() { return none }

  var open = List<(Stop, Bool)>()
  for earlier in @responses {
    level = (earlier.stop, earlier.ends_command())
    if open.find(level) is some(at) { open.truncate(at + 1) } else { open.push(level) }
  }

  if open.has((response.stop, false)) { none } else { copy shown }
}

pub fn Transcript.note_typed(edit self, name: Str, value: Str) {
  if not @typed.has(name) { @typed[name] = value }
}

// Returns the lines of each reply. Manuals seldom show the greeting that a program prints before
// its first input, so that only counts if the example has some of it, or has nothing else.
pub fn Transcript.outputs(self, example: Example) -> List<List<Text>> {
  claim result.size == @responses.size
  claim every at, response in @responses {
    result[at] == response.lines or (at == 0 and example.replies[0].items.size == 0)
  }

  var outputs = @responses.map(response => copy response.lines)
  if example.replies[0].items.is_empty() and not example.inputs.is_empty() { outputs[0] = [] }

  outputs
}

// Whether a reply that differs from the manual's has the default shell's own prompt in it.
pub fn Transcript.has_new_stray_prompt(self, fit: Fit) -> Bool {
  any at, response in @responses { response.has_stray_prompt and fit.differs(at) }
}

// Whether a reply that differs from the manual's comes from a command that failed.
pub fn Transcript.has_new_error(self, example: Example, fit: Fit) -> Bool {
  claim result or @has_only_old_errors(example, fit)

  // Nothing is held back if no error is noticed in a reply that differs.
  claim if result {
    any at in 0..@responses.size { fit.has_changes_in(at) and @is_error(at, example) }
  }

  any at in 0..@responses.size { fit.differs(at) and @is_error(at, example) }
}

// Whether each reply that has a sign of failure is already what the manual shows.
pub spec fn Transcript.has_only_old_errors(self, example: Example, fit: Fit) -> Bool {
  every at, response in @responses {
    if fit.has_changes_in(at) {
      not response.is_error() and every other_at, other in @responses {
        if @is_same_command(at, other_at) {
          (every status in other.statuses { status == 0 or status == 141 })
            and (other.failures.is_empty()
              or not failures.any_untested(other.failures, @inputs(other_at, example)))
        }
      }
    }
  }
}

// Two responses belong to one command if a shell's prompt comes before them, and none between.
spec fn Transcript.is_same_command(self, one: Int, other: Int) -> Bool {
  one == other
    or ((any at, response in @responses {
      at < min(one, other) and response.statuses.size > 0 and not response.is_midway
    })
      and every at, response in @responses {
        if min(one, other) <= at < max(one, other) {
          response.statuses.size == 0 or response.is_midway
        }
      })
}

fn Transcript.is_error(self, at: Int, example: Example) -> Bool {
  (first, last) = @command_around(at)
  @responses[at].is_error() or any other in first..=last { @reports_failure(other, example) }
}

// Returns the first and the last response of the shell command that this one belongs to. It has
// several if it asks questions, and ends with the status at the shell's own prompt.
fn Transcript.command_around(self, at: Int) -> (Int, Int) {
  claim every other in 0..@responses.size {
    if at < @responses.size {
      (result.0 <= other <= result.1) == @is_same_command(at, other)
    }
  }

  prompted =
    @responses[..at].find_last_where(response => response.ends_command()) else return (at, at)
  rest = @responses[at..].find_where(response => response.ends_command())
  (prompted + 1, if rest is some(count) { at + count } else { @responses.size - 1 })
}

fn Transcript.reports_failure(self, at: Int, example: Example) -> Bool {
  response = @responses[at]
  if response.statuses.any(status => failures.is_failure(status)) { return true }
  not response.failures.is_empty()
    and failures.any_untested(response.failures, @inputs(at, example))
}

// Returns what the first `count` lines typed. A line that continues another is part of its input.
fn Transcript.inputs(self, count: Int, example: Example) -> List<Text> {
  var inputs = List<Text>()
  for input in example.inputs[..count] {
    line = input.pattern.fill(@typed) else panic("the line has been typed")
    if example.prompts.continuations.has(input.prompt) and edit inputs.last() is some(unfinished) {
      unfinished.add("\n{line}")
    } else {
      inputs.push(line)
    }
  }

  inputs
}
