// These run the real main on a simulated machine, where a script plays the example's program. The
// scripts in test/ try real programs.
import exec { Script, ScriptStep, TerminalModes }
import sim
import tasks
import server/scenarios {
  CommandResult, check_all_or_nothing, read_file, run_command, start_command, write_file,
}

with scenarios

const original = "Intro\n```console\n$ greet\nhello\n```\nThe end"

// A run of an example's program, which does one of these after each input.
fn replying(replies: [List<ScriptStep>]) -> Script {
  var steps: List<ScriptStep> = [:stdout("$ ")]
  for reply in replies {
    steps.extend([:read_until("greet\r"), :stdout("greet\r\n")])
    steps.extend(reply)
  }

  Script { steps: steps + [:sleep(1h)] }
}

fn printing(output: Str) -> List<ScriptStep> { [:stdout(output)] }

// Runs a test's commands beside manual.md.
fn with_program(reply: List<ScriptStep>, scene: fn()) {
  scenarios.run(main, autostart: false, files: [("manual.md", original)], () => {
    Exec.terminal = TerminalModes {}
    Exec.register("sh", replying([reply]))
    scene()
  })
}

test "a true example passes" {
  with_program([:stdout("hello\r\n$ ")], () => {
    expect run_command("manual.md") == CommandResult { stdout: "1 example: 1 passed, 0 failed\n" }
  })
}

test "a check shows what has changed, and leaves the manual alone" {
  with_program([:stdout("hi\r\n$ ")], () => {
    expect run_command("manual.md") == CommandResult {
      exit_code: 1,
      stdout: "manual.md:2: outdated\n     3   $ greet\n     4 - hello\n       + hi\n"
        + "1 example: 0 passed, 1 failed\n",
    }

    expect read_file("manual.md") == original
  })
}

test "a hang is a failure, even after the right text" {
  with_program([:stdout("hello\r\n")], () => {
    expect run_command("manual.md") == CommandResult {
      exit_code: 1,
      stdout: "manual.md:3: hung: no prompt came in time\n    | $ greet\n    | hello\n"
        + "1 example: 0 passed, 1 failed\n",
    }
  })
}

test "a manual that can't be read doesn't stop the others" {
  with_program([:stdout("hello\r\n$ ")], () => {
    expect run_command("x manual.md") == CommandResult {
      exit_code: 2,
      stdout: "1 example: 1 passed, 0 failed\n",
      stderr: "stay-true: \"x\": no such file or folder\n",
    }

    expect run_command("").exit_code == 2
    expect run_command("--timeout 0s manual.md").exit_code == 2
  })
}

test "an update rewrites the reply, and then the example passes" {
  with_program([:stdout("hi\r\n$ ")], () => {
    expect run_command("--update manual.md") == CommandResult {
      stdout: "manual.md:2: updated\n     3   $ greet\n     4 - hello\n       + hi\n"
        + "1 example: 0 passed, 1 updated, 0 failed\n",
    }

    expect read_file("manual.md") == original.replace("hello", "hi")
    expect run_command("manual.md").exit_code == 0
  })
}

table Misbehavior | output: Str {
  hang            | "hi\r\n"
  crash           | "hi\r\n\u{1b}]stay-true;139\u{7}$ "
  crash_notice    | "hi\r\nBus error\r\n$ "
  unfinished      | "hi\r\n> "
}

test "a hang or a crash in either run never becomes the new text" {
  bad: List<ScriptStep> = [:stdout(each(Misbehavior.all).output)]
  good: List<ScriptStep> = [:stdout("hi\r\n$ ")]
  (first, second) = each((bad, good), (good, bad))
  with_program(second, () => {
    Exec.register_once("sh", replying([first]))
    expect run_command("--update --accept-errors manual.md").exit_code == 1
    expect read_file("manual.md") == original
  })
}

test "the text that a placeholder showed is typed, and has to come back" {
  manual =
    "```console\n$ greet\n" + `id {{id}}` + "\n$ show " + `{{id}}` + "\n" + `{{id}}` + "\n```\n"
  (echoed, exit_code) = each(("71", 0), ("72", 1))
  with_program(
    [:stdout("id 71\r\n$ "), :read_until("show 71\r"), :stdout("show 71\r\n{echoed}\r\n$ ")],
    () => {
      write_file("manual.md", manual)
      checked = run_command("manual.md")
      expect checked.exit_code == exit_code and not checked.stdout.contains("hung")
    },
  )
}

test "a reply that varies isn't written" {
  with_program([:stdout("hi 2\r\n$ ")], () => {
    Exec.register_once("sh", replying([printing("hi 1\r\n$ ")]))
    expect run_command("--update manual.md").stdout.contains("not updated: a second run gave")
    expect read_file("manual.md") == original
  })
}

test "an error is only written on request" {
  with_program([:stdout("no\r\n\u{1b}]stay-true;127\u{7}$ ")], () => {
    expect run_command("--update manual.md").stdout.contains("not updated: a command failed")
    expect read_file("manual.md") == original
    expect run_command("--accept-errors manual.md").exit_code == 2
    expect run_command("--update --accept-errors manual.md").exit_code == 0
    expect read_file("manual.md") == original.replace("hello", "no")
  })
}

test "the shell's own prompt in either run's reply is refused, even if errors are accepted" {
  prompt = "\u{1b}]stay-true;1\u{7}\u{1b}]stay-true; prompt\u{7}$ "
  stray: List<ScriptStep> = [:stdout("hi\r\n{prompt}{prompt}")]
  good: List<ScriptStep> = [:stdout("hi\r\n$ ")]
  (first, second) = each((stray, good), (good, stray))
  with_program(second, () => {
    Exec.register_once("sh", replying([first]))
    updated = run_command("--update {each("", "--accept-errors ")}manual.md")
    expect updated.exit_code == 1
      and updated.stdout.contains("not updated: the shell prompted twice")
    expect read_file("manual.md") == original
  })
}

test "an edit that's made while the examples run isn't lost" {
  with_program([:sleep(2s), :stdout("hi\r\n$ ")], () => {
    checker = start_command("--update manual.md")
    _ = tasks.sleep(3s)
    write_file("manual.md", original + "!")
    expect checker.wait_for_exit(1m) == 2
    expect checker.stdout().contains("not updated: the manual couldn't be saved")
    expect read_file("manual.md") == original + "!"
  })
}

test "of two updates at once, one is saved and the other says that it wasn't" {
  with_program([:sleep(2s), :stdout("hi\r\n$ ")], () => {
    one = start_command("--update manual.md")
    other = start_command("--update manual.md")
    expect Set.of([one.wait_for_exit(1m), other.wait_for_exit(1m)]) == Set.of([0, 2])
    expect read_file("manual.md") == original.replace("hello", "hi")
  })
}

// A run that finds nothing to update writes and syncs nothing. So if an earlier run failed to sync,
// a power loss may still bring the old manual back, whole, and the next check reports it.
test "whatever fails, the manual is the old one or the new one" {
  with_program([:stdout("hi\r\n$ ")], () => {
    check_all_or_nothing("--update --folder . manual.md", second_run_lasts: false)
  })
}

// What an example's program prints in a first run and in a second, where the manual has "hello".
table Fate      | first: Str                             | second: Str {
  passes        | "hello\r\n$ "                          | ""
  grows         | "hi\r\n\r\n```\r\n$ "                  | "hi\r\n\r\n```\r\n$ "
  shrinks       | "$ "                                   | "$ "
  errs          | "no\r\n\u{1b}]stay-true;1\u{7}$ "      | "no\r\n\u{1b}]stay-true;1\u{7}$ "
  varies        | "hi 1\r\n$ "                           | "hi 2\r\n$ "
  hangs         | "hello\r\n"                            | ""
  crashes       | "hello\r\n\u{1b}]stay-true;139\u{7}$ " | ""
  crashes_later | "hi\r\n$ "                             | "hi\r\n\u{1b}]stay-true;134\u{7}$ "
}

// What starts the opening fence, the other lines and an empty one, and what ends them all.
table Layout | opening: Str | margin: Str | blank: Str | ending: Str {
  plain      | ""           | ""          | ""         | "\n"
  windows    | ""           | ""          | ""         | "\r\n"
  quoted     | "> "         | "> "        | ">"        | "\n"
  listed     | "1. "        | "   "       | ""         | "\n"
}

// The text before an example.
table Prose   | text: Str {
  nothing     | ""
  same_words  | "$ greet\nhello  \r\n"
  other_block | "````text\n```console\n$ greet\nhello\n```\n````\n"
  skipped     | "```console skip\n$ greet\nhello\n```\n"
}

table Request        | flags: Str {
  check              | ""
  update             | "--update "
  update_even_errors | "--update --accept-errors "
}

// A stretch of a manual, with one block.
data Passage { prose: Prose, layout: Layout, fate: Fate }
type Passages = List<Passage> where it.size <= 4

fn Layout.example(self, reply: List<Text>, info: Str = "console") -> Text {
  var text = "{@opening}```{info}{@ending}"
  for line in [copy "$ greet"] + reply + ["```"] {
    text.add("{if line.is_empty() { @blank } else { @margin }}{line}{@ending}")
  }

  text
}

// Returns the reply that should be written, if there is one.
fn Fate.new_reply(self, request: Request) -> List<Text>? {
  if request is :check { return none }
  match self {
    :grows => ["hi", "", `{{""}}` + "```"]
    :shrinks => []
    :errs if request is :update_even_errors => ["no"]
    else => none
  }
}

fn Fate.runs_twice(self, request: Request) -> Bool {
  @new_reply(request) is not none or (request is not :check and self is :varies | :crashes_later)
}

// An example's fate, and how long its first run takes.
data Plan { fate: Fate, time: Duration = 0s }

// Queues each example's first run, and then the second runs, which is the order that main starts
// them in. Returns the positions of the examples that run twice.
fn queue_runs(plans: [Plan], request: Request) -> List<Int> {
  var run_twice = List<Int>()
  for at, plan in plans {
    Exec.register_once("sh", replying([[:sleep(plan.time), :stdout(plan.fate.first)]]))
    if plan.fate.runs_twice(request) { run_twice.push(at) }
  }

  for at in run_twice {
    Exec.register_once("sh", replying([printing(plans[at].fate.second)]))
  }

  run_twice
}

test "in a manual of several examples, just the right ones change, and the rest are reported" (
  passages: Passages,
  request: Request,
) {
  with_program([], () => {
    var before = "", after = "", failed_lines = List<Int>()
    for Passage { prose, layout, fate } in passages {
      new_reply = fate.new_reply(request)
      before.add(prose.text)
      if fate is not :passes and new_reply is none {
        failed_lines.push(before.count("\n") + if fate is :hangs | :crashes { 2 } else { 1 })
      }

      before.add(layout.example(["hello"]))
      after.add(prose.text + layout.example(new_reply else ["hello"]))
    }

    _ = queue_runs(passages.map(passage => Plan { fate: passage.fate }), request)
    write_file("manual.md", before)
    ran = run_command("{request.flags}--timeout 1s manual.md")
    expect read_file("manual.md") == after
    expect ran.exit_code == if failed_lines.is_empty() { 0 } else { 1 }
    expect ran.stdout.ends_with(" {failed_lines.size} failed\n")
    expect failed_lines.all(line => ran.stdout.contains("manual.md:{line}: "))
  })
}

test "a failure in one manual isn't forgotten when the next one passes" {
  with_program([:stdout("hello\r\n$ ")], () => {
    Exec.register_once("sh", replying([printing(each(Misbehavior.all).output)]))
    expect run_command("manual.md manual.md").exit_code == 1
  })
}

test "a session is updated whole or not at all, whatever happens to an example inside it" (
  first: Passage,
  later: Passages,
  request: Request,
) {
  passages = [first] + later
  fates = passages.map(passage => passage.fate)
  passes = fates.all(fate => fate is :passes)
  ends_true = fates.all(fate => fate is :passes or fate.new_reply(request) is not none)
  runs_twice = not passes
    and request is not :check
    and not fates.any(fate => fate is :hangs | :crashes or (fate is :errs and request is :update))

  var before = "", after = ""
  for at, Passage { prose, layout, fate } in passages {
    new_reply = if ends_true { fate.new_reply(request) } else { none }
    before.add(prose.text + layout.example(["hello"], "console session=a"))
    after.add(prose.text + layout.example(new_reply else ["hello"], "console session=a"))
    if at == 0 {
      before.add(layout.example(["hello"]))
      after.add(layout.example([if request is :check { "hello" } else { "inside" }]))
    }
  }

  with_program([:stdout("inside\r\n$ ")], () => {
    Exec.register_once("sh", replying(fates.map(fate => printing(fate.first))))
    Exec.register_once("sh", replying([printing("inside\r\n$ ")]))
    if runs_twice {
      outputs = fates.map(fate => if fate is :passes { fate.first } else { fate.second })
      Exec.register_once("sh", replying(outputs.map(output => printing(output))))
    }

    write_file("manual.md", before)
    ran = run_command("{request.flags}--timeout 1s manual.md")
    expect read_file("manual.md") == after

    failed = [not ends_true, request is :check].count(has_failed => has_failed)
    expect ran.exit_code == if failed == 0 { 0 } else { 1 }
    expect ran.stdout.contains("2 examples: ") and ran.stdout.ends_with(" {failed} failed\n")
  })
}

// Which of an example's four lines --only gives, if any.
type Offset = Int where 0 <= it <= 3
data Choice { passage: Passage, pick: Offset? }
type Choices = List<Choice> where it.size <= 4

test "only the picked examples are started, reported, counted and changed" (
  choices: Choices,
  request: Request,
) {
  count = choices.count(choice => choice.pick is not none)
  if count == 0 { return }

  with_program([], () => {
    var before = "", after = "", only = "", failed = 0, unpicked = List<Int>(), plans = List<Plan>()
    for Choice { passage: Passage { prose, layout, fate }, pick } in choices {
      before.add(prose.text)
      fence = before.count("\n") + 1
      before.add(layout.example(["hello"]))

      new_reply = if pick is none { none } else { fate.new_reply(request) }
      after.add(prose.text + layout.example(new_reply else ["hello"]))
      offset = pick else {
        unpicked.push(fence)
        continue
      }

      only = "--only {fence + offset} {only}"
      if fate is not :passes and new_reply is none { failed += 1 }
      plans.push(Plan { fate })
    }

    run_twice = queue_runs(plans, request)
    write_file("manual.md", before)
    ran = run_command("{request.flags}{only}--timeout 1s manual.md")
    expect read_file("manual.md") == after
    expect Exec.calls.size == count + run_twice.size
    expect ran.exit_code == if failed == 0 { 0 } else { 1 }
    expect ran.stdout.contains("{count} example") and ran.stdout.ends_with(" {failed} failed\n")
    expect not unpicked.any(line => ran.stdout.contains("manual.md:{line}: "))
  })
}

test "a line that's in no example stops everything" {
  with_program([:stdout("hi\r\n$ ")], () => {
    expect run_command("--update --only 3 --only 6 --only 1 manual.md")
      == CommandResult { exit_code: 2, stderr: "stay-true: manual.md:6: no example at this line\n" }

    expect Exec.calls.is_empty()
    expect read_file("manual.md") == original
  })
}

test "--only takes whole numbers from 1, and one manual" {
  wrong = each("0", "-3", "x", "3.0", "2,3", "3 manual.md", "3 --only 0", "--update")
  with_program([:stdout("hi\r\n$ ")], () => {
    ran = run_command("--only {wrong} manual.md")
    expect ran.exit_code == 2 and ran.stdout == "" and ran.stderr.contains("--only")
    expect Exec.calls.is_empty()
  })
}

// One block of a session.
data Step { layout: Layout, differs: Bool, is_picked: Bool }
type Steps = List<Step> where it.size <= 4

test "a session is only updated if each of its blocks that differs is picked" (steps: Steps) {
  if not steps.any(step => step.is_picked) { return }

  is_refused = steps.any(step => step.differs and not step.is_picked)
  var before = "", after = "", only = ""
  for Step { layout, differs, is_picked } in steps {
    if is_picked { only.add("--only {before.count("\n") + 1} ") }
    before.add(layout.example([if differs { "hello" } else { "hi" }], "console session=a"))
    after.add(layout.example(["hi"], "console session=a"))
  }

  with_program([], () => {
    Exec.register("sh", replying(steps.map(_ => printing("hi\r\n$ "))))
    write_file("manual.md", before)
    ran = run_command("--update {each("", "--accept-errors ")}{only}manual.md")
    expect read_file("manual.md") == if is_refused { before } else { after }
    expect ran.exit_code == if is_refused { 1 } else { 0 }
    expect ran.stdout.contains("not updated: a session is updated whole") == is_refused
  })
}

// The block that an example runs on into, if its closing fence is forgotten.
table Neighbor | text: Str {
  example      | "```console\n$ greet\nhello\n```\n"
  code         | "```sh\nmake\n```\n"
  spaced       | "   ``` sh\n   make\n   ```\n"
  longer       | "````text\na\n````\n"
  remark       | "``` and `more`\n```\n"
}

test "no prose is lost, and nothing of the example runs, whichever closing fence is forgotten" (
  neighbor: Neighbor,
  prose: List<Bool>,
  request: Request,
) {
  between = prose.map(is_blank => if is_blank { "\n" } else { "Some prose.\n" }).join("")
  (earlier, info) = each(
    ("", "console"),
    ("```console session=a\n$ greet\nhello\n```\n", "console session=a"),
    ("```console session=a\n$ greet\nhello\n```\n", "text session=a file=a"),
  )

  forgotten = "{earlier}```{info}\n$ greet\nhello\n{between}{neighbor.text}"
  with_program([:stdout("hi\r\n$ ")], () => {
    write_file("manual.md", forgotten + Layout.plain.example(["hi"]))
    expect run_command("{request.flags}manual.md") == CommandResult {
      exit_code: 1,
      stdout: "manual.md:{earlier.count("\n") + 1}: this fence is never closed\n"
        + "2 examples: 1 passed, 1 failed\n",
    }

    expect read_file("manual.md") == forgotten + Layout.plain.example(["hi"])
    expect Exec.calls.size == 1
  })
}

const tick = 10ms

// Returns when each run started and when it was stopped, to within a tick, and when main ended.
fn timed_runs(arguments: Str) -> (List<Duration>, List<Duration>, Duration) {
  began = Clock.monotonic()
  checker = start_command(arguments)
  var starts = List<Duration>(), stops = List<Duration>()
  loop {
    _ = tasks.sleep(tick)
    now = Clock.monotonic() - began
    starts.grow_to(Exec.calls.size, now)
    stops.grow_to(Exec.signals.count(signal => signal is :hup), now)
    if checker.stdout().ends_with(" failed\n") { return (starts, stops, now) }
  }
}

// How many tenths of a second an example takes.
type Tenths = Int where 0 <= it <= 12
data Timing { tenths: Tenths, fate: Fate, is_in_second_manual: Bool }
type Timings = List<Timing> where it.size <= 4

test "a second run starts a second after its first, and all the waiting takes no more than that" (
  timings: Timings,
  request: Request,
) {
  sim.set_max_delay(0ms)  // Otherwise the disk's calls would count as waiting.
  with_program([], () => {
    var plans = List<Plan>()
    for name, is_second in Map.of_pairs([("a.md", false), ("b.md", true)]) {
      examples = timings.filter(timing => timing.is_in_second_manual == is_second)
      write_file(name, Layout.plain.example(["hello"]).repeat(examples.size))
      plans.append(examples.map(timing => Plan { fate: timing.fate, time: 100ms * timing.tenths }))
    }

    run_twice = queue_runs(plans, request)
    (starts, stops, ended) = timed_runs("{request.flags}--timeout 2s a.md b.md")
    expect starts.size == plans.size + run_twice.size
    for at, first in run_twice { expect starts[plans.size + at] - stops[first] >= 1s - tick }

    var idle = ended
    for at, start in starts { idle -= stops[at] - start }
    expect idle <= (if run_twice.is_empty() { 0s } else { 1s }) + tick * (starts.size + 2)
  })
}
