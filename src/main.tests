// These run the real main on a simulated machine, where a script plays the example's program. The
// scripts in test/ try real programs.
import exec { Script, ScriptStep, TerminalModes }
import tasks
import server/scenarios {
  CommandResult, check_all_or_nothing, read_file, run_command, start_command, write_file,
}

with scenarios

const original = "Intro\n```console\n$ greet\nhello\n```\nThe end"

// A run of the example's program, which does `reply` after its input.
fn replying(reply: List<ScriptStep>) -> Script {
  start: List<ScriptStep> = [:stdout("$ "), :read_until("greet\r"), :stdout("greet\r\n")]
  Script { steps: start + reply + [:sleep(1h)] }
}

// Runs a test's commands beside manual.md.
fn with_program(reply: List<ScriptStep>, scene: fn()) {
  scenarios.run(main, autostart: false, files: [("manual.md", original)], () => {
    Exec.terminal = TerminalModes {}
    Exec.register("sh", replying(reply))
    scene()
  })
}

test "a true example passes" {
  with_program([:stdout("hello\r\n$ ")], () => {
    expect run_command("manual.md") == CommandResult { stdout: "1 example: 1 passed, 0 failed\n" }
  })
}

test "a check shows what has changed, and leaves the manual alone" {
  with_program([:stdout("hi\r\n$ ")], () => {
    expect run_command("manual.md") == CommandResult {
      exit_code: 1,
      stdout: "manual.md:2: outdated\n     3   $ greet\n     4 - hello\n       + hi\n"
        + "1 example: 0 passed, 1 failed\n",
    }

    expect read_file("manual.md") == original
  })
}

test "a hang is a failure, even after the right text" {
  with_program([:stdout("hello\r\n")], () => {
    expect run_command("manual.md") == CommandResult {
      exit_code: 1,
      stdout: "manual.md:3: hung: no prompt came in time\n    | $ greet\n    | hello\n"
        + "1 example: 0 passed, 1 failed\n",
    }
  })
}

test "a manual that can't be read doesn't stop the others" {
  with_program([:stdout("hello\r\n$ ")], () => {
    expect run_command("x manual.md") == CommandResult {
      exit_code: 2,
      stdout: "1 example: 1 passed, 0 failed\n",
      stderr: "stay-true: \"x\": no such file or folder\n",
    }

    expect run_command("").exit_code == 2
    expect run_command("--timeout 0s manual.md").exit_code == 2
  })
}

test "an update rewrites the reply, and then the example passes" {
  with_program([:stdout("hi\r\n$ ")], () => {
    expect run_command("--update manual.md") == CommandResult {
      stdout: "manual.md:2: updated\n     3   $ greet\n     4 - hello\n       + hi\n"
        + "1 example: 0 passed, 1 updated, 0 failed\n",
    }

    expect read_file("manual.md") == original.replace("hello", "hi")
    expect run_command("manual.md").exit_code == 0
  })
}

table Misbehavior | output: Str {
  hang            | "hi\r\n"
  crash           | "hi\r\n\u{1b}]stay-true;139\u{7}$ "
  crash_notice    | "hi\r\nBus error\r\n$ "
  unfinished      | "hi\r\n> "
}

test "a hang or a crash in either run never becomes the new text" {
  bad: List<ScriptStep> = [:stdout(each(Misbehavior.all).output)]
  good: List<ScriptStep> = [:stdout("hi\r\n$ ")]
  (first, second) = each((bad, good), (good, bad))
  with_program(second, () => {
    Exec.register_once("sh", replying(first))
    expect run_command("--update --accept-errors manual.md").exit_code == 1
    expect read_file("manual.md") == original
  })
}

test "the text that a placeholder showed is typed, and has to come back" {
  manual =
    "```console\n$ greet\n" + `id {{id}}` + "\n$ show " + `{{id}}` + "\n" + `{{id}}` + "\n```\n"
  (echoed, exit_code) = each(("71", 0), ("72", 1))
  with_program(
    [:stdout("id 71\r\n$ "), :read_until("show 71\r"), :stdout("show 71\r\n{echoed}\r\n$ ")],
    () => {
      write_file("manual.md", manual)
      checked = run_command("manual.md")
      expect checked.exit_code == exit_code and not checked.stdout.contains("hung")
    },
  )
}

test "a reply that varies isn't written" {
  with_program([:stdout("hi 2\r\n$ ")], () => {
    Exec.register_once("sh", replying([:stdout("hi 1\r\n$ ")]))
    expect run_command("--update manual.md").stdout.contains("not updated: a second run gave")
    expect read_file("manual.md") == original
  })
}

test "an error is only written on request" {
  with_program([:stdout("no\r\n\u{1b}]stay-true;127\u{7}$ ")], () => {
    expect run_command("--update manual.md").stdout.contains("not updated: a command failed")
    expect read_file("manual.md") == original
    expect run_command("--accept-errors manual.md").exit_code == 2
    expect run_command("--update --accept-errors manual.md").exit_code == 0
    expect read_file("manual.md") == original.replace("hello", "no")
  })
}

test "an edit that's made while the examples run isn't lost" {
  with_program([:sleep(2s), :stdout("hi\r\n$ ")], () => {
    checker = start_command("--update manual.md")
    _ = tasks.sleep(3s)
    write_file("manual.md", original + "!")
    expect checker.wait_for_exit(1m) == 2
    expect checker.stdout().contains("not updated: the manual couldn't be saved")
    expect read_file("manual.md") == original + "!"
  })
}

test "of two updates at once, one is saved and the other says that it wasn't" {
  with_program([:sleep(2s), :stdout("hi\r\n$ ")], () => {
    one = start_command("--update manual.md")
    other = start_command("--update manual.md")
    expect Set.of([one.wait_for_exit(1m), other.wait_for_exit(1m)]) == Set.of([0, 2])
    expect read_file("manual.md") == original.replace("hello", "hi")
  })
}

// A run that finds nothing to update writes and syncs nothing. So if an earlier run failed to sync,
// a power loss may still bring the old manual back, whole, and the next check reports it.
test "whatever fails, the manual is the old one or the new one" {
  with_program([:stdout("hi\r\n$ ")], () => {
    check_all_or_nothing("--update --folder . manual.md", second_run_lasts: false)
  })
}
