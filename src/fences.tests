fn settings_of(info: Str) -> Settings {
  (read_fence(info) else panic("it's an example")).settings()
}

expect read_fence("") is none and read_fence("python it's") is none
expect read_fence("console skip") is none
expect read_fence(`python title="how to use run=x"`) is none
expect settings_of("pycon title=x").program == :python
expect settings_of(`console prompt="Name: "`).prompts.primary == ["$ ", "Name: "]

expect settings_of(`sql run="sqlite3 -box" prompt="sqlite> " more="...> " timeout=2m`) == Settings {
  program: :command("sqlite3 -box"),
  prompts: Prompts { primary: ["sqlite> "], continuations: ["...> "] },
  timeout: 2m,
}

expect settings_of(`text run=tool ask="Name? " prompt="> " ask="Age? "`) == Settings {
  program: :command("tool"),
  prompts: Prompts { primary: ["Name? ", "> ", "Age? "], questions: ["Name? ", "Age? "] },
}

test "a bad setting is refused" {
  setting = each(`run="x`, "run=", `prompt=" "`, `ask=" "`, "more=", "timeout=soon", "timeout=0s")
  expect settings_of("console {setting}") fails BadFence { .. }
}

test "a fence in any language may name a session" {
  expect session_of("text session=a") == "a"
  expect session_of(`session=a session="my tour"`) == "my tour"
  expect session_of(each("console", "text session=a skip", `c title="a session=b"`)) is none
  expect settings_of("text session=a") == Settings {}
}

test "a fence with an open quote is still in its session, as a mistake" {
  info = each(`text session=a prompt="> `, `text title=it's session="a"`, `text session="a`)
  expect session_of(info) == "a"
  expect settings_of(info) fails BadFence { .. }
}

expect read_fence(`text "run=x"`) is none
expect settings_of(`console run= "run=x"`).program == :command("x")

fn mistake_in(info: Str) -> Text {
  _ = settings_of(info) catch bad { return bad.message }

  "no mistake"
}

test mistake_in {
  `console skip session= title="`     => "a quote in the fence isn't closed"
  "text run= more= file=/a session="  => "session= needs a name"
  "text run= more= file=/a session=a" => "file= needs a path inside the example's folder"
  "text run= more= timeout=0s"        => "a prompt can't be blank"
  "text run= timeout=0s more="        => "timeout= needs a time above zero, such as 30s"
  "text run=x run= file=a"            => "run= needs a command"
  "text run= file=a session=a"        => "no mistake"
}
