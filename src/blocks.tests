// Returns the content of each closed block, with a bar between its lines.
fn contents(document: Str) -> List<Text> {
  closed = find_blocks(document).filter(block => block.is_closed)
  closed.map(block => block.lines.map(line => block.content(line)).join("|"))
}

expect contents("text\n```sh\na\n\nb\n```\nmore\n~~~\nc\n~~~") == ["a||b", "c"]
expect contents("````\n```\n~~~~\n    ````\n`````  \n") == ["```|~~~~|    ````"]
expect contents("\u{feff}```\r\na\r\n```\r\n") == ["a"]
expect contents("```not a fence```\n``\n```\na\n```\n") == ["a"]
expect contents("1. ```\n   a\n\n     b\n   ```\n") == ["a||  b"]
expect contents("> - ```\n>   a\n>\n>   ```\n") == ["a|"]
expect contents("> ```\n> a\n```\nb\n```\n") == ["b"]
expect contents("```\nnever closed\n") == []

test "a new line gets the block's margin and line ending" {
  block = find_blocks("> ``` sh x\r\n> ```\r\n")[0]
  expect block.info == "sh x"
  expect block.line_for("a") == "> a\r\n".bytes
  expect block.line_for("") == ">\r\n".bytes
}

table Fragment | bytes: Str {
  fence        | "```"
  tildes       | "~~~"
  newline      | "\n"
  crlf         | "\r\n"
  quote        | "> "
  bullet       | "- "
  word         | "é"
}

test "a block's lines are the bytes between its fences" (fragments: List<Fragment>, noise: [u8]) {
  text = fragments.map(fragment => fragment.bytes).join("")
  document = concat([text, noise, text])
  var done = 0
  for block in find_blocks(document) {
    expect done < block.start
    expect document[block.start..block.end()] == block.lines.flat_map(line => copy line)
    expect document[..block.start - 1].count(byte => byte == '\n') == block.line_number - 1
    done = block.end()
  }
}
