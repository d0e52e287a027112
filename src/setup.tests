expect read_setup("") is none and read_setup("python it's") is none
expect read_setup("console skip") is none
expect read_setup(`python title="how to use run=x"`) is none
expect read_setup("pycon title=x")?.command == python_without_history()
expect read_setup(`console prompt="Name: "`)?.prompts == ["$ ", "Name: "]

expect read_setup(`sql run="sqlite3 -box" prompt="sqlite> " more="...> " timeout=2m`)
  == Setup { command: "sqlite3 -box", prompts: ["sqlite> "], continuations: ["...> "], timeout: 2m }

expect read_setup(`text run=tool ask="Name? " prompt="> " ask="Age? "`)
  == Setup { command: "tool", prompts: ["Name? ", "> ", "Age? "], questions: ["Name? ", "Age? "] }

test "a bad setting is refused" {
  setting = each(`run="x`, "run=", `prompt=" "`, `ask=" "`, "more=", "timeout=soon", "timeout=0s")
  expect read_setup("console {setting}") fails BadSetup { .. }
}

test "the longest prompt wins" {
  setup = Setup { prompts: ["> ", ">>> ", "> > "] }
  expect setup.prompt_ending("a>>> ") == ">>> "
  expect setup.prompt_starting("> > a", follows_input: false) == "> > "
}
