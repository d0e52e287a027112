// One run of an example: types its inputs to its program, writes its files and records the replies.
import exec
import tasks
import ./example { Example, File, Reply }
import ./fit
import ./markup
import ./pattern { Pattern, Values, includes }
import ./response { Response, Trouble }
import ./revise
import ./terminal { Allowance, Interrupted, Place, Terminal }
import ./transcript { Transcript }
import ./workspace { Workspace }

// Where an example broke off and why, with the last lines that were on its terminal.
pub data Breakdown { line_number: Int, trouble: Trouble, last_lines: List<Text> }

const last_line_count = 10

// A short time limit is meant for the program, so aligning its replies gets at least this long.
const least_time_to_align = 10s

// Whether no program so far has timed out, flooded, been killed or reported a crash's status, and
// no run has broken off for any other reason.
pub spec fn has_no_breakdown() -> Bool { record never failed and all_replies_ended() }

spec fn all_replies_ended() -> Bool {
  every Terminal.exchange returned heard { has_ended(heard) }
}

spec fn has_ended(heard: Response) -> Bool {
  heard.stop is :prompt(_) | :exited(_)
    and every status in heard.statuses { status < 130 or status > 192 or status == 141 }
}

// Whether each line so far was an input, typed with the values on record, and its response is on
// record as that input's reply.
spec fn is_on_record(example: Example, transcript: Transcript) -> Bool {
  every Terminal.ask(_, line, _) returned heard {
    any at, input in example.inputs {
      transcript.responses.get(at + 1) == heard and every all: Values {
        if includes(all, transcript.typed) { input.pattern.stands_for(line, all) }
      }
    }
  }
}

// Whether the last input's reply, if it's on record, ended anywhere but at a named question.
spec fn leaves_no_question(example: Example, transcript: Transcript) -> Bool {
  if transcript.responses.get(example.inputs.size)?.stop is some(:prompt(shown)) {
    not example.prompts.questions.has(shown)
  }
}

pub fn record(example: Example, place: Place, manuals: [Path], allowance: Allowance) -> Transcript {
  claim if succeeds { all_replies_ended() and Transcript.add never failed }
  claim if succeeds { result.responses.size == example.inputs.size + 1 }
  claim if succeeds {
    Terminal.ask.calls.size == example.inputs.size and is_on_record(example, result)
  }

  // A run that ends at a question that the fence names leaves no record to pass or update from.
  claim if succeeds { leaves_no_question(example, result) }

  // Nor does one with a file that wasn't written.
  claim if succeeds { Workspace.write never failed }

  // Files go to the folder that the program starts in, and are kept off all the manuals.
  claim before Workspace.open(folder, spared) { folder == place.folder and spared == manuals }

  var run = Run { example, allowance, line_number: example.line_number() }
  run.play(place, manuals) catch Trouble(trouble) {
    fail Breakdown { line_number: run.line_number, trouble, last_lines: run.last_lines }
  }

  run.transcript
}

fn allowance_for(reply: Reply, usual: Allowance) -> Allowance {
  Allowance { ..usual, time: reply.timeout else usual.time }
}

// Aligning may take exponential time, if many placeholders could stand for the same lines.
pub fn within_time_to_align<R: Copy + Owned>(
  example: Example,
  allowance: Allowance,
  work: concurrent fn() -> R,
) -> R {
  var time = least_time_to_align
  for reply in example.replies { time = max(time, allowance_for(reply, allowance).time) }

  limits = tasks.Limits { cpu: :total(time) }
  tasks.isolated(limits: limits, work) catch tasks.StopReport(report) {
    match report.reason {
      :cpu | :memory => fail Trouble.not_aligned
      :canceled | :shutdown => fail Interrupted {}
      :panic => panic("aligning the replies panicked")
    }
  }
}

type Run {
  example: read Example,
  allowance: Allowance,
  line_number: Int,  // of the latest input
  transcript: Transcript = Transcript.new(),
  last_lines: List<Text> = [],
}

fn Run.play(edit self, place: Place, manuals: [Path]) {
  claim if succeeds { Workspace.write never failed }
  claim if succeeds { all_replies_ended() and Transcript.add never failed }
  claim if succeeds and old @transcript.responses.size == 0 {
    Terminal.ask.calls.size == @example.inputs.size and is_on_record(@example, @transcript)
  }

  claim if succeeds and old @transcript.responses.size == 0 {
    leaves_no_question(@example, @transcript)
  }

  // However the run ends, its program is stopped.
  claim after Terminal.start returned _ { exec.stop called }

  workspace = @open_workspace(place.folder, manuals)
  @write_files(workspace, 0)

  terminal = Terminal.start(@example.program, @example.prompts, place)
  @converse(terminal, workspace) catch failure {
    terminal.close()
    fail failure
  }

  terminal.close()
}

fn Run.converse(edit self, terminal: Terminal, workspace: Workspace?) {
  claim if succeeds { Workspace.write never failed }
  claim if succeeds { all_replies_ended() and Transcript.add never failed }
  claim if succeeds and old @transcript.responses.size == 0 {
    Terminal.ask.calls.size == @example.inputs.size and is_on_record(@example, @transcript)
  }

  claim if succeeds and old @transcript.responses.size == 0 {
    leaves_no_question(@example, @transcript)
  }

  @hear(terminal.greeting(allowance_for(@example.replies[0], @allowance)))
  for at, input in @example.inputs {
    invariant @transcript.responses.size == old @transcript.responses.size + 1 + at
    invariant if old @transcript.responses.size == 0 { is_on_record(@example, @transcript) }

    @write_files(workspace, at + 1)
    @line_number = @example.blocks[input.block_index].number_of(input.at)
    line = @text_to_type(input.pattern)
    @remember(["{input.prompt}{line}"])
    prove if old @transcript.responses.size == 0 { is_on_record(@example, @transcript) }
    @hear(terminal.ask(line, allowance_for(@example.replies[at + 1], @allowance)))
  }

  @write_files(workspace, @example.inputs.size + 1)
}

// Returns none if the example has no files.
fn Run.open_workspace(self, folder: Path, manuals: [Path]) -> Workspace? {
  first = try @example.files.first()
  Workspace.open(folder, manuals) catch _ { fail @not_written(first) }
}

fn Run.write_files(self, workspace: Workspace?, replies_so_far: Int) {
  claim if succeeds { Workspace.write never failed }
  claim Terminal.ask never called and Terminal.exchange never called and Transcript.add never called

  opened = workspace else return
  for file in @example.files {
    if file.replies_before != replies_so_far { continue }
    opened.write(file.path, file.bytes) catch _ { fail @not_written(file) }
  }
}

fn Run.not_written(self, file: File) -> Breakdown {
  if tasks.is_canceled() { fail Interrupted {} }

  Breakdown {
    line_number: file.line_number,
    trouble: :not_written(file.path),
    last_lines: @last_lines,
  }
}

fn Run.hear(edit self, take response: Response) {
  claim if succeeds {
    Transcript.add never failed
      and @transcript.responses == old @transcript.responses + [response]
      and identical(@transcript.typed, old @transcript.typed)
      and has_ended(response)
  }

  @remember(response.lines)
  @transcript.add(response, @example)
}

fn Run.remember(edit self, lines: [Text]) {
  @last_lines = copy (@last_lines + lines.last_items(last_line_count)).last_items(last_line_count)
}

fn Run.text_to_type(edit self, input: Pattern) -> Text {
  claim @transcript.responses == old @transcript.responses
  claim includes(@transcript.typed, old @transcript.typed)
  claim if succeeds {
    every all: Values {
      if includes(all, @transcript.typed) { input.stands_for(result, all) }
    }
  }

  new_names = input.names().filter(name => not @transcript.typed.has(name))
  if not new_names.is_empty() {
    values = within_time_to_align(@example, @allowance, () => values_so_far(@example, @transcript))
    for name in new_names {
      value = values.get(name) else fail Trouble.no_value(markup.placeholder(name))
      @transcript.note_typed(name, value)
    }
  }

  input.fill(@transcript.typed) else panic("an input has no gap, and each name has a value")
}

// A placeholder may still have a value if the line that shows it has changed. But what's
// guessed from an error message isn't safe to type.
fn values_so_far(example: Example, transcript: Transcript) -> Values {
  outputs = transcript.outputs(example)
  best = fit.best_fit(example.replies[..outputs.size], outputs, transcript.typed)
  if transcript.has_new_error(example, best) { return best.values }

  revise.revise(example, outputs, best).values
}
