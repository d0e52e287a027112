// These run the real main on a simulated machine, where a script plays the example's program. The
// scripts in test/ try real programs.
import exec { Script, ScriptStep, TerminalModes }
import server/scenarios { CommandResult, read_file, run_command }

with scenarios

const manual = "Intro\n```console\n$ greet\nhello\n```\nThe end"

// Runs a test's commands beside manual.md. The example's program does `reply` after its input.
fn with_program(reply: List<ScriptStep>, scene: fn()) {
  scenarios.run(main, autostart: false, files: [("manual.md", manual)], () => {
    start: List<ScriptStep> = [:stdout("$ "), :read_until("greet\r"), :stdout("greet\r\n")]
    Exec.terminal = TerminalModes {}
    Exec.register("sh", Script { steps: start + reply + [:sleep(1h)] })
    scene()
  })
}

test "a true example passes" {
  with_program([:stdout("hello\r\n$ ")], () => {
    expect run_command("manual.md") == CommandResult { stdout: "1 example: 1 passed, 0 failed\n" }
  })
}

test "a check shows what has changed, and leaves the manual alone" {
  with_program([:stdout("hi\r\n$ ")], () => {
    expect run_command("manual.md") == CommandResult {
      exit_code: 1,
      stdout: "manual.md:2: outdated\n     3   $ greet\n     4 - hello\n       + hi\n"
        + "1 example: 0 passed, 1 failed\n",
    }

    expect read_file("manual.md") == manual
  })
}

test "a hang is a failure, even after the right text" {
  with_program([:stdout("hello\r\n")], () => {
    expect run_command("manual.md") == CommandResult {
      exit_code: 1,
      stdout: "manual.md:3: hung: no prompt came in time\n    | $ greet\n    | hello\n"
        + "1 example: 0 passed, 1 failed\n",
    }
  })
}

test "a manual that can't be read doesn't stop the others" {
  with_program([:stdout("hello\r\n$ ")], () => {
    expect run_command("x manual.md") == CommandResult {
      exit_code: 2,
      stdout: "1 example: 1 passed, 0 failed\n",
      stderr: "stay-true: \"x\": no such file or folder\n",
    }

    expect run_command("").exit_code == 2
    expect run_command("--timeout 0s manual.md").exit_code == 2
  })
}
