import ./fit { best_fit }
import ./helpers { example_of }
import ./prompts { Prompt }
import ./shell_reports { Failure }

// One response of a program. A question has no status, unless a pipe broke before it.
table Turn | statuses: List<Int> | has_failure: Bool | is_failure: Bool {
  question | []                  | false             | false
  slip     | []                  | true              | true  // a command failed before a question
  pipe     | [141, 0]            | false             | false
  success  | [0]                 | false             | false
  failure  | [0, 1]              | false             | true
}

type Turns = List<(Turn, Bool)> where 1 <= it.size <= 6

// Each turn comes with whether its reply has changed. The greeting has these statuses.
fn has_new_error(greeting: List<Int>, turns: Turns) -> Bool {
  // One more input follows, so that the last turn may be a question.
  example = example_of(turns.map(_ => copy "$ run|same|").join("") + "$ more")
  var transcript = Transcript.new()
  transcript.add(Response { lines: [], stop: :prompt("$ "), statuses: greeting }, example)
  for (turn, has_changed) in turns {
    failed = Failure { evidence: :trapped, statuses: [1], functions: [], key: "run" }
    response = Response {
      lines: [if has_changed { "changed" } else { "same" }],
      stop: :prompt("$ "),
      statuses: turn.statuses,
      failures: if turn.has_failure { [failed] } else { [] },
      is_midway: turn is :pipe,
    }

    transcript.add(response, example)
  }

  outputs = transcript.outputs(example)
  transcript.has_new_error(example, best_fit(example.replies[..outputs.size], outputs, Map()))
}

test "a shell command's reply lasts through its questions, until the shell's next prompt" (
  turns: Turns,
) {
  var is_new_error = false, has_failed = false, has_changed = false
  for (turn, differs) in turns {
    has_failed = has_failed or turn.is_failure
    has_changed = has_changed or differs
    is_new_error = is_new_error or (has_failed and has_changed)
    if turn is :success | :failure { (has_failed, has_changed) = (false, false) }
  }

  expect has_new_error([0], turns) == is_new_error
}

test "another program's exit status only counts against its last reply" {
  expect not has_new_error([], [(:question, true), (:failure, false)])
  expect has_new_error([], [(:question, false), (:failure, true)])
}

// What the user does next in a shell: runs a command, perhaps answers it, or uses a REPL.
type Errand = command | answered_question | visit_to_repl | visit_to_plain_shell
type Errands = List<Errand> where it.size <= 4

// How the last command goes. The prompt of a shell that reports statuses is "$ " too.
table Ending       | prompts: List<Text>        | is_stuck: Bool {
  done             | ["shell"]                  | false
  answered         | ["Sure? ", "shell"]        | false
  in_repl          | [">>> ", ">>> "]           | false
  answered_in_repl | [">>> ", "Sure? ", ">>> "] | false
  in_plain_shell   | ["$ ", "$ "]               | false
  asks             | ["Sure? "]                 | true
  asks_for_dollars | ["$ "]                     | true
  asks_more        | ["Name: ", "Sure? "]       | true
  asks_in_repl     | [">>> ", "Sure? "]         | true
}

test "an example has hung if its last input is still asking, whatever was answered before" (
  errands: Errands,
  ending: Ending,
) {
  earlier: List<Text> = errands.flat_map(errand => match errand {
    :command => [copy "shell"]
    :answered_question => [copy "Sure? ", copy "shell"]
    :visit_to_repl => [copy ">>> ", copy ">>> ", copy "shell"]
    :visit_to_plain_shell => [copy "$ ", copy "shell"]
  })

  prompts = [copy "shell"] + earlier + ending.prompts
  shown = prompts.map(prompt => prompt.replace("shell", "$ "))
  example = example_of(
    shown[..shown.size - 1].map(prompt => "{prompt}x").join("|"),
    info: `console prompt="Sure? " prompt="Name: " prompt=">>> "`,
  )

  var transcript = Transcript.new()
  for at, prompt in shown {
    statuses: List<Int> = if prompts[at] == "shell" { [0] } else { [] }
    transcript.add(Response { lines: [], stop: :prompt(prompt), statuses }, example) catch trouble {
      expect ending.is_stuck and at == shown.size - 1 and trouble == :unfinished_input(prompt)
      return
    }
  }

  expect not ending.is_stuck
}

// A prompt that a program shows, and whether the fence below names it as a question.
table Wait   | prompt: Prompt | statuses: List<Int> | is_question: Bool {
  shell      | "$ "           | [0]                 | false
  repl       | ">>> "         | []                  | false
  question   | "Port? "       | []                  | true
  after_pipe | "Port? "       | [141, 0]            | true
  named_both | "Name? "       | []                  | true
}

type Waits = List<Wait> where it.size <= 5

test "an example can't end at a named question, whatever came before" (earlier: Waits, last: Wait) {
  // The last prompt has been answered before, as a REPL's would have been.
  answered = earlier + [last]
  example = example_of(
    answered.map(wait => "{wait.prompt}x").join("|"),
    info: `console prompt=">>> " ask="Port? " prompt="Name? " ask="Name? "`,
  )

  var transcript = Transcript.new()
  for wait in answered { transcript.add(wait.response(), example) }

  if last.is_question {
    expect transcript.add(last.response(), example) fails Trouble.unfinished_input(_)
  } else {
    transcript.add(last.response(), example)
  }
}

fn Wait.response(self) -> Response {
  Response { lines: [], stop: :prompt(@prompt), statuses: @statuses }
}

// A line that the manual shows, and what the program prints in its place.
table Logged    | shown: Str                        | real: Str                     | is_crash: Bool {
  plain         | "started"                         | "stopped"                     | false
  same_log      | "09:00 Bus error in worker"       | "09:00 Bus error in worker"   | false
  changed_log   | "09:00 Bus error in worker"       | "09:01 Bus error in worker"   | false
  same_notice   | "Killed"                          | "Killed"                      | false
  marked_notice | `x: line 3: {{id}} Aborted  tool` | "x: line 3: 71 Aborted  tool" | false
  new_crash     | "done"                            | "Bus error"                   | true
  crash_midline | "half done"                       | "halfBus error"               | true
  crash_in_gap  | `{{...}}`                         | "Killed"                      | true
  crash_for_log | "no Segmentation fault"           | "Segmentation fault"          | true
  job_for_log   | "Hangup is handled"               | "[1]+  Hangup  tool"          | true
  core_for_log  | "no core dumped"                  | "Quit (core dumped)"          | true
}

test "a crash is noticed whatever else the reply shows, and a log may still change" (
  lines: List<Logged>,
) {
  example = example_of("$ run" + lines.map(line => "|{line.shown}").join(""))
  var transcript = Transcript.new()
  transcript.add(Response { lines: [], stop: :prompt("$ ") }, example)

  response = Response { lines: lines.map(line => copy line.real), stop: :prompt("$ ") }
  if lines.any(line => line.is_crash) {
    expect transcript.add(response, example) fails Trouble.crash_notice(_)
  } else {
    transcript.add(response, example)
  }
}
