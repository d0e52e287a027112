import ./blocks { find_blocks }
import ./helpers { example_of }

fn typed(example: Example) -> List<Text> {
  example.inputs.map(input => markup.spell(input.pattern))
}

test "inputs divide the replies" {
  example = example_of(`hello|$ ls|{{unordered}}|a|b|{{end}}|{{...}}||c||$ pwd|$`)
  expect typed(example) == ["ls", "pwd", ""]
  expect example.replies.map(reply => reply.items.size) == [1, 4, 0, 0]

  listing = example.replies[1]
  expect listing.items.map(item => item.kind) == [:unordered, :gap, :line, :line]
  expect listing.items[0].members.map(member => member.at) == [3, 4]
  expect listing.end == 9
}

test "a continuation only counts straight after an input" {
  expect typed(example_of("> a|$ if x|> then y|>|< a|> b")) == ["if x", "then y", ""]
}

test "a mistake is reported with its line" {
  (lines, line_number, words) = each(
    (`$ a|{{end}}`, 3, "has no"),
    (`$ a|{{unordered}}|b|$ c|{{end}}`, 3, "has no"),
    (`$ a|{{unordered}}|{{...}}|{{end}}`, 4, "among unordered"),
    (`$ a {{id}}|{{id}}`, 2, "no earlier reply"),
    (`$ a {{...}}`, 2, "gap"),
    (`$ a {{"\x0a"}}`, 2, "control character"),
    ("root# ls|a", 1, "no line starts with a prompt"),
    (`$ a|{{x}} {{x...}}`, 1, "spelled both"),
  )

  _ = example_of(lines) catch Mistake(found) {
    expect found.line_number == line_number and found.message.contains(words)
    return
  }

  expect false
}

expect read_example(find_blocks("```console\n$ ls\n")) fails Mistake { line_number: 1, .. }
expect read_example(find_blocks("```c\nint x;\n")) is none
