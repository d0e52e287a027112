const shell = Prompts { primary: ["$ "], continuations: ["> "] }

fn lines_of(output: Str, echo: Echo) -> List<Text> {
  read_response(output, echo, :prompt("$ ")).lines
}

expect lines_of("hello\r\n$ ", :absent) == ["hello"]
expect lines_of("cat x\r\ncat x\r\n\r\nb\r\n\r\n$ ", :by_terminal) == ["cat x", "", "b"]
expect lines_of("printf a\r\na$ ", :by_terminal) == ["a"]
expect lines_of("\r\nok\r\n$ ", :hidden) == ["ok"] and lines_of("ok\r\n$ ", :hidden) == ["ok"]
expect lines_of("\r$ hi\r\nhi\r\n$ ", :by_program("hi")) == ["hi"]
expect lines_of("you said hi\r\n$ ", :by_program("hi")) == ["you said hi"]

expect prompt_in("a\r\nb$ ", :by_terminal, shell) == "$ "
expect prompt_in("$ \r\n", :absent, shell) is none
expect prompt_in("echo $ ", :by_terminal, shell) is none
expect prompt_in("echo $ ", :by_program("echo $ x"), shell) is none

fn trouble_at(stop: Stop, next: Prompt?) -> Trouble? {
  Response { lines: [], stop }.trouble(next, shell)
}

expect trouble_at(:prompt("$ "), "$ ") is none and trouble_at(:prompt("$ "), none) is none
expect trouble_at(:prompt("> "), "$ ") == :wrong_prompt("$ ", "> ")
expect trouble_at(:prompt("> "), none) == :unfinished_input("> ")
expect trouble_at(:exited(0), none) is none and trouble_at(:exited(0), "$ ") == :exited_early(0)
expect trouble_at(:killed(11), none)?.message() == "crashed with SIGSEGV"

test "a traceback or a job's notice is a failure, whatever came before it on its line" {
  before = each("", "half a line", "[50%", "  + Exception Group ")
  sign = each("Traceback (most recent call last):", "[1]+  Exit 3                  tool [x]")
  expect Response { lines: [before + sign], stop: :prompt("$ "), statuses: [0] }.is_error()
}

test "a syntax error is a failure at Python's prompt, and its name alone isn't" {
  lines: List<Text> = [
    `  File "<stdin>", line 1`,
    "    1 +* 2",
    "       ^",
    "SyntaxError: invalid syntax",
  ]
  expect Response { lines, stop: :prompt(">>> ") }.is_error()
  expect not Response { lines: lines[1..], stop: :prompt(">>> ") }.is_error()
  expect not Response { lines, stop: :prompt("$ "), statuses: [0] }.is_error()
}

table Typed | text: Str {
  short     | "ls"
  indented  | "\tprint(1)"
  tabbed    | "print(1)\t# one"
  accented  | "say(`é`) and then enough other words to fill half of a row"
  long      | "words that go on and on, until they are a good deal more than a row of the terminal has room for"
}

type Editor = absent | silent | plain | redraws | scrolls | wraps

// Returns what an editor prints as the line is typed and entered.
fn Editor.echo_of(self, typed: Str) -> Text {
  shown = typed.replace("\t", "    ")
  match self {
    :absent => ""
    :silent => "\r\n"
    :scrolls if shown.size > 78 => "{shown[..77]}\r<{shown[60..]}\u{1b}[K\r\n"
    :wraps if shown.size > 78 => "{shown[..78]} \r{shown[78..]}\r\n"
    :redraws => "\u{1b}[1G\u{1b}[0Jtool$ {shown}\r\r\n"
    else => "{shown}\r\n"
  }
}

test "whatever a raw terminal's program echoes, the reply is just what follows that" (
  typed: Typed,
  editor: Editor,
) {
  first =
    each("ok", "unknown: {typed.text}", "\u{1b}[31merror\u{1b}[0m", "{typed.text.last_bytes(2)}!")
  expect lines_of("{editor.echo_of(typed.text)}{first}\r\nend\r\n$ ", :by_program(typed.text))
    == [screen.render(first).last_line, "end"]
}
