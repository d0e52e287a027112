import exec { FakeExec, FakeStreams, Script, ScriptStep, Scripts, TerminalModes }

with Exec, Scripts = FakeExec.new(), Net = FakeStreams.new()

const allowance = Allowance { time: 5s, bytes: 99 }

fn start_playing(steps: List<ScriptStep>) -> Terminal {
  Exec.terminal = TerminalModes {}
  Exec.register("sh", Script { steps })
  prompts = Prompts { primary: ["$ "] }
  Terminal.start(:command("tool"), prompts, Place { folder: ".", manual_folder: "." })
}

test "a line is typed, and its reply lasts until the next prompt" {
  terminal = start_playing([
    :stdout("hello\r\n$ "),
    :read_until("ls\r"),
    :stdout("ls\r\na\r\n"),
    :sleep(3s),
    :stdout("b\r\n$ "),
    :read_until("exit\r"),
    :stdout("exit\r\nbye\r\n"),
  ])
  expect terminal.greeting(allowance) == Response { lines: ["hello"], stop: :prompt("$ ") }
  expect terminal.ask("ls", allowance) == Response { lines: ["a", "b"], stop: :prompt("$ ") }
  expect terminal.ask("exit", allowance)
    == Response { lines: ["bye"], stop: :exited(0), statuses: [0] }
}

test "a reply has a limited time and size" {
  expect start_playing([:stdout("wait"), :sleep(1h)]).greeting(allowance)
    == Response { lines: ["wait"], stop: :timed_out }
}

test "endless output is cut off" {
  expect start_playing([:stdout("y\r\n".repeat(50)), :sleep(1h)]).greeting(allowance).stop
    is :flooded
}

test "a line that the terminal would cut short isn't typed" {
  terminal = start_playing([:stdout("$ "), :sleep(1h)])
  expect terminal.ask("a".repeat(4096), allowance) fails Trouble.input_too_long
}
