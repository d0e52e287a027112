import ./blocks { find_blocks }
import ./helpers { example_of }

fn typed(example: Example) -> List<Text> {
  example.inputs.map(input => markup.spell(input.pattern))
}

test "inputs divide the replies" {
  example = example_of(`hello|$ ls|{{unordered}}|a|b|{{end}}|{{...}}||c||$ pwd|$`)
  expect typed(example) == ["ls", "pwd", ""]
  expect example.replies.map(reply => reply.items.size) == [1, 4, 0, 0]

  listing = example.replies[1]
  expect listing.items.map(item => item.kind) == [:unordered, :gap, :line, :line]
  expect listing.items[0].members.map(member => member.at) == [3, 4]
  expect listing.end == 9
}

test "a continuation only counts straight after an input" {
  expect typed(example_of("> a|$ if x|> then y|>|< a|> b")) == ["if x", "then y", ""]
}

test "a mistake is reported with its line" {
  (lines, line_number, words) = each(
    (`$ a|{{end}}`, 3, "has no"),
    (`$ a|{{unordered}}|b|$ c|{{end}}`, 3, "has no"),
    (`$ a|{{unordered}}|{{...}}|{{end}}`, 4, "among unordered"),
    (`$ a {{id}}|{{id}}`, 2, "no earlier reply"),
    (`$ a {{...}}`, 2, "gap"),
    (`$ a {{"\x0a"}}`, 2, "control character"),
    ("root# ls|a", 1, "no line starts with a prompt"),
    (`$ a|{{x}} {{x...}}`, 1, "spelled both"),
  )

  _ = example_of(lines) catch Mistake(found) {
    expect found.line_number == line_number and found.message.contains(words)
    return
  }

  expect false
}

expect read_example(find_blocks("```console\n$ ls\n")) fails Mistake { line_number: 1, .. }
expect read_example(find_blocks("```c\nint x;\n")) is none
expect read_example(find_blocks("```console skip\n```sh\n```\n")) is none

test "an example can show a fence that wouldn't close it" {
  line = each("```sh", "~~~~sh", "    ````sh", "a ````", "> ````")
  expect read_example(find_blocks("````console\n$ a\nb\n{line}\n````\n")) is not none
}

test "a session's replies end with their blocks, and have those blocks' time limits" {
  example = example_of(
    `$ a|{{id}}||# text session=s timeout=3s|| |$ b {{id}}|$ c|x|# shell-session session=s|$ d`,
    info: "console session=s timeout=2s",
  )

  expect typed(example) == ["a", `b {{id}}`, "c", "d"]
  expect example.replies.map(reply => (reply.block_index, reply.end, reply.items.size))
    == [(0, 0, 0), (0, 2, 1), (1, 3, 0), (1, 5, 1), (2, 1, 0)]
  expect example.replies.map(reply => reply.timeout else 0s) == [2s, 2s, 3s, 3s, 0s]
}

test "any fence's prompts hold for the whole session" {
  example = example_of(
    `% a|: b|? c|# text session=s prompt="% " more=": " ask="? "|$ d`,
    info: "console session=s",
  )

  expect typed(example) == ["a", "b", "c", "d"] and example.prompts.questions == ["? "]
}

test "a program's greeting may have the first block to itself" {
  example = example_of("Welcome|# text session=s|% a", info: `text session=s run=tool prompt="% "`)
  expect typed(example) == ["a"] and example.replies[0].items.size == 1
}

fn mistake_in(lines: Str, info: Str = "console session=s") -> Text {
  _ = example_of(lines, info) catch Mistake(found) { return "{found.line_number}: {found.message}" }

  "no mistake"
}

test "a session has a name, and one program" {
  expect mistake_in("$ a", each("console session=", `text session=" "`))
    == "1: session= needs a name"
  expect mistake_in("$ a|# console session=s|$ b", "text session=s")
    == "1: this session names no program"

  (first, later) =
    each(("console", "pycon"), ("console", "text run=sh"), ("console run=sh", "console"))
  expect mistake_in("$ a|# {later} session=s|$ b", "{first} session=s")
    == "4: this session already runs another program"
  expect mistake_in("$ a|# text run=sh session=s|$ b", "console run=sh session=s") == "no mistake"
}

test "a later block begins with an input that isn't a continuation" {
  lines = each("", "x", "x|$ b", "> b|$ c", `{{...}}|$ b`)
  expect mistake_in("$ a|# console session=s|{lines}") == "4: this block has to begin with an input"
}

test "an example's usual mistakes are reported in their own blocks" {
  expect mistake_in("a|# text session=s|$ b").starts_with("1: no line starts with a prompt")
  expect mistake_in("$ a|# text session=s timeout=0s|$ b").starts_with("4: timeout= needs")
  expect mistake_in(`$ a|# text session=s|$ b {{id}}`).starts_with("5: no earlier reply")
  expect mistake_in(`$ a|{{x}}|# text session=s|$ b|{{x...}}`).starts_with("5: a placeholder is")
  expect mistake_in(`$ a|{{unordered}}|# text session=s|$ b|{{end}}`).starts_with("3: this")
}

test "a file has its lines exactly, apart from their margins and line endings" {
  document = concat([
    "```console session=s\n$ a\n```\n> ```pycon session=s file=a.py run=x ask=?\r\n",
    "> >>> \{\{x}} \t\r\n>\r\n>   a\rb",
    [0xff],
    "\n> \r\n> ```\r\n",
  ])

  example = read_example(find_blocks(document)) else panic("it's an example")
  bytes = concat([">>> \{\{x}} \t\n\n  a\rb", [0xff], "\n\n"])
  expect example.files == [File { path: "a.py", bytes, line_number: 4, replies_before: 2 }]
  expect typed(example) == ["a"] and example.prompts.primary == ["$ ", "?"]
}

test "a file needs a path inside the folder, but only in a session" {
  path = each("", `" "`, "/a", "..", "../a", "a/../b", "a/..")
  expect mistake_in("$ a|# c session=s file={path}")
    == "4: file= needs a path inside the example's folder"
  expect example_of("$ a", "console file={path}").files.is_empty()
}

expect mistake_in("$ a|# c session=s file=..a/b../...") == "no mistake"

expect mistake_in("a|# text session=s|$ b", "console session=s file=a")
  == "1: this session names no program"

expect mistake_in("a|# c session=s file=a", "console run=sh session=s").starts_with("1: no line")
