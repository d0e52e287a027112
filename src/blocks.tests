// Returns the content of each closed block, with a bar between its lines.
fn contents(document: Str) -> List<Text> {
  closed = find_blocks(document).filter(block => block.is_closed)
  closed.map(block => block.lines.map(line => block.content(line)).join("|"))
}

expect contents("text\n```sh\na\n\nb\n```\nmore\n~~~\nc\n~~~") == ["a||b", "c"]
expect contents("````\n```\n~~~~\n    ````\n`````  \n") == ["```|~~~~|    ````"]
expect contents("\u{feff}```\r\na\r\n```\r\n") == ["a"]
expect contents("```not a fence```\n``\n```\na\n```\n") == ["a"]
expect contents("1. ```\n   a\n\n     b\n   ```\n") == ["a||  b"]
expect contents("> - ```\n>   a\n>\n>   ```\n") == ["a|"]
expect contents("> ```\n> a\n```\nb\n```\n") == ["b"]
expect contents("```\nnever closed\n") == []

test "a new line gets the block's margin and line ending" {
  block = find_blocks("> ``` sh x\r\n> ```\r\n")[0]
  expect block.info == "sh x"
  expect block.line_for("a") == "> a\r\n".bytes
  expect block.line_for("") == ">\r\n".bytes
}

table Fragment | bytes: Str {
  fence        | "```"
  tildes       | "~~~"
  newline      | "\n"
  crlf         | "\r\n"
  quote        | "> "
  bullet       | "- "
  word         | "é"
}

test "a block's lines are the bytes between its fences" (fragments: List<Fragment>, noise: [u8]) {
  text = fragments.map(fragment => fragment.bytes).join("")
  document = concat([text, noise, text])
  var done = 0
  for block in find_blocks(document) {
    expect done < block.start
    expect document[block.start..block.end()] == block.lines.flat_map(line => copy line)
    expect document[..block.start - 1].count(byte => byte == '\n') == block.line_number - 1
    done = block.end()
  }
}

// What comes before a block's opening fence, what its lines start with, and what starts a line
// that's outside its list item or quotation.
table Nest         | before: Str            | margin: Str | outside: Str? {
  top              | ""                     | ""          | none
  indented         | "  "                   | "  "        | none
  after_list       | "- a\n\nb\n\n  "       | "  "        | none
  bullet           | "- "                   | "  "        | ""
  below_bullet     | "- a\n\n  "            | "  "        | " "
  below_number     | "10. a\n    b\n\n    " | "    "      | "   "
  second_item      | "- a\n- b\n  "         | "  "        | "- "
  inner_list       | "- a\n  - b\n\n    "   | "    "      | "  "
  outer_list       | "- a\n  - b\n\n  "     | "  "        | ""
  tabbed           | "1. a\n\n\t"           | "\t"        | ""
  quotation        | "> "                   | "> "        | ""
  quoted_list      | "> - a\n>\n>   "       | ">   "      | "> "
  quote_after_list | "- "                   | "  "        | "> "
}

// Lines that a block may hold, after its margin.
table Held     | text: Str {
  word         | "a"
  blank        | ""
  bullet       | "- a"
  prompt       | ">>> a"
  deep_fence   | "    ```"
  tabbed_fence | "\t\t```"
}

test "a block has its own lines, and never those after its list item or quotation" (
  parts: List<(Nest, List<Held>, Bool)>,
) {
  var document = "", expected = List<Text>()
  for (nest, held, is_forgotten) in parts {
    document.add("{nest.before}```\n")
    for line in held { document.add("{"{nest.margin}{line.text}".trim_end()}\n") }

    if is_forgotten and nest.outside is some(outside) {
      document.add("{outside}prose\n")
    } else {
      document.add("{nest.margin}```\n")
      expected.push(held.map(line => line.text).join("|"))
    }

    document.add("\nprose\n\n")
  }

  expect contents(document) == expected
}

// Outside a list, a block's lines needn't be indented as its fence is.
expect contents("- a\n\nb\n\n  ```\nc\n  ```\n") == ["c"]
