expect read_fence("") is none and read_fence("python it's") is none
expect read_fence("console skip") is none
expect read_fence(`python title="how to use run=x"`) is none
expect read_fence("pycon title=x")?.program == :python
expect read_fence(`console prompt="Name: "`)?.prompts.primary == ["$ ", "Name: "]

expect read_fence(`sql run="sqlite3 -box" prompt="sqlite> " more="...> " timeout=2m`) == Fence {
  program: :command("sqlite3 -box"),
  prompts: Prompts { primary: ["sqlite> "], continuations: ["...> "] },
  timeout: 2m,
}

expect read_fence(`text run=tool ask="Name? " prompt="> " ask="Age? "`) == Fence {
  program: :command("tool"),
  prompts: Prompts { primary: ["Name? ", "> ", "Age? "], questions: ["Name? ", "Age? "] },
}

test "a bad setting is refused" {
  setting = each(`run="x`, "run=", `prompt=" "`, `ask=" "`, "more=", "timeout=soon", "timeout=0s")
  expect read_fence("console {setting}") fails BadSetup { .. }
}

test "a fence in any language may name a session" {
  expect session_name("text session=a") == "a"
  expect session_name(`session=a session="my tour"`) == "my tour"
  expect session_name(each("console", "text session=a skip", `c title="a session=b"`)) is none
  expect read_fence("text session=a") == Fence {}
}

test "a fence with an open quote is still in its session, as a mistake" {
  info = each(`text session=a prompt="> `, `text title=it's session="a"`, `text session="a`)
  expect session_name(info) == "a"
  expect read_fence(info) fails BadSetup { .. }
}
