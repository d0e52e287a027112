// Returns the content of each closed block, with a bar between its lines.
fn contents(document: Str) -> List<Text> {
  closed = find_blocks(document).filter(block => block.has_closing_fence)
  closed.map(block => block.lines.map(line => block.content(line)).join("|"))
}

expect contents("text\n```sh\na\n\nb\n```\nmore\n~~~\nc\n~~~") == ["a||b", "c"]
expect contents("````\n```\n~~~~\n    ````\n`````  \n") == ["```|~~~~|    ````"]
expect contents("\u{feff}```\r\na\r\n```\r\n") == ["a"]
expect contents("```not a fence```\n``\n```\na\n```\n") == ["a"]
expect contents("1. ```\n   a\n\n     b\n   ```\n") == ["a||  b"]
expect contents("> - ```\n>   a\n>\n>   ```\n") == ["a|"]
expect contents("> ```\n> a\n```\nb\n```\n") == ["b"]
expect contents("```\nnever closed\n") == []

test "a new line gets the block's margin and line ending" {
  block = find_blocks("> ``` sh x\r\n> ```\r\n")[0]
  expect block.info == "sh x"
  expect block.line_for("a") == "> a\r\n".bytes
  expect block.line_for("") == ">\r\n".bytes
}

table Fragment | bytes: Str {
  fence        | "```"
  tildes       | "~~~"
  newline      | "\n"
  crlf         | "\r\n"
  quote        | "> "
  bullet       | "- "
  word         | "é"
}

test "a block's lines are the bytes between its fences" (fragments: List<Fragment>, noise: [u8]) {
  text = fragments.map(fragment => fragment.bytes).join("")
  document = concat([text, noise, text])
  var done = 0
  for block in find_blocks(document) {
    expect done < block.start
    expect document[block.start..block.end()] == block.lines.flat_map(line => copy line)
    expect document[..block.start - 1].count(byte => byte == '\n') == block.line_number - 1
    done = block.end()
  }
}

// What comes before a block's opening fence, what its lines start with, and what starts a line
// that's outside its list item or quotation.
table Nest         | before: Str            | margin: Str | outside: Str? {
  top              | ""                     | ""          | none
  indented         | "  "                   | "  "        | none
  after_list       | "- a\n\nb\n\n  "       | "  "        | none
  bullet           | "- "                   | "  "        | ""
  below_bullet     | "- a\n\n  "            | "  "        | " "
  below_number     | "10. a\n    b\n\n    " | "    "      | "   "
  second_item      | "- a\n- b\n  "         | "  "        | "- "
  inner_list       | "- a\n  - b\n\n    "   | "    "      | "  "
  outer_list       | "- a\n  - b\n\n  "     | "  "        | ""
  tabbed           | "1. a\n\n\t"           | "\t"        | ""
  quotation        | "> "                   | "> "        | ""
  quoted_list      | "> - a\n>\n>   "       | ">   "      | "> "
  quote_after_list | "- "                   | "  "        | "> "
}

// Lines that a block may hold, after its margin.
table Held     | text: Str {
  word         | "a"
  blank        | ""
  bullet       | "- a"
  prompt       | ">>> a"
  deep_fence   | "    ```"
  tabbed_fence | "\t\t```"
}

test "a block has its own lines, and never those after its list item or quotation" (
  parts: List<(Nest, List<Held>, Bool)>,
) {
  var document = "", expected = List<Text>()
  for (nest, held, is_forgotten) in parts {
    document.add("{nest.before}```\n")
    for line in held { document.add("{"{nest.margin}{line.text}".trim_end()}\n") }

    if is_forgotten and nest.outside is some(outside) {
      document.add("{outside}prose\n")
    } else {
      document.add("{nest.margin}```\n")
      expected.push(held.map(line => line.text).join("|"))
    }

    document.add("\nprose\n\n")
  }

  expect contents(document) == expected
}

// Outside a list, a block's lines needn't be indented as its fence is.
expect contents("- a\n\nb\n\n  ```\nc\n  ```\n") == ["c"]

// Text that Markdown leaves as it is: what comes before its lines, starts each one and follows
// them.
table Verbatim | opening: Str                     | margin: Str | closing: Str {
  comment      | "<!--\n"                         | ""          | "-->\n"
  tight        | "<!-- ```sh\n"                   | ""          | "``` -->\n"
  second       | "<!-- a --> <!-- b\n"            | "    "      | "c --> d\n"
  chained      | "<!--\n~~~\n--> <!--\n"          | ""          | "-->\n"
  pre          | "<pre>\n"                        | ""          | "</pre>\n"
  capitals     | "  <PRE class=a><code>\n"        | ""          | "~~~</code></Pre>\n"
  in_tags      | "<div><pre\n"                    | ""          | "</pre></div>\n"
  below_tags   | "<div>\n    a\n    <pre>\n"      | ""          | "    </pre>\n</div>\n"
  code         | ""                               | "    "      | ""
  code_at_once | "a\n"                            | "      "    | ""
  code_in_item | "-     a\n"                      | "      "    | "\na\n"
  code_of_html | "    <!--\n    <pre>\n    - a\n" | "      "    | ""
}

// What starts the first line of a list item or a quotation, and its later ones.
table Holder | opening: Str | margin: Str {
  top        | ""           | ""
  item       | "10. "       | "    "
  quotation  | "> "         | "> "
  both       | "> - "       | ">   "
}

table Stray | text: Str {
  word      | "a"
  blank     | ""
  fence     | "```"
  example   | "```console"
  carets    | "~~~~^~~"
  listed    | "- ```"
  quoted    | "> ~~~"
  comment   | "<!--"
  pre       | "<pre>"
}

// Lines that leave nothing open, whatever they look like.
table Decoy   | text: Str {
  nothing     | ""
  bare_block  | "```\na\n```\n"
  in_a_block  | "~~~ <!--\n<!--\n<pre>\n~~~\n"
  in_prose    | "Type <!-- or <pre> here.\n"
  in_code     | "<b>Note:</b> type `<!--` or `<pre>`.\n"
  closed      | "<!-- <pre> --> <pre></pre> <!-->\n"
  another_tag | "<preview>\n\n"
}

fn Holder.around(self, text: Str) -> Text {
  "{@opening}a\n{@margin}\n" + text.lines().map(line => "{@margin}{line}\n").join("")
}

test "nothing in a comment, a <pre> or indented code hides an example after it" (
  parts: List<(Holder, Verbatim, List<Stray>, Decoy, Bool)>,
) {
  example = "```console wanted\n$ a\n\n--> </pre>\n```\n"
  var document = ""
  for (holder, verbatim, strays, decoy, is_held_too) in parts {
    inside = strays.map(stray => "{verbatim.margin}{stray.text}\n").join("")
    before = verbatim.opening + inside + verbatim.closing
    after = decoy.text + example
    document.add(
      if is_held_too { holder.around(before + after) } else { holder.around(before) + after }
    )
    document.add("\n")
  }

  if each(false, true) { document = document.replace("\n", "\r\n") }

  found = find_blocks(document)
    .filter(block => block.info == "console wanted" and block.has_closing_fence)
  expect found.map(block => block.lines.map(line => block.content(line)).join("|"))
    == parts.map(_ => copy "$ a||--> </pre>")
}

test "a block that's closed in a comment, a <pre> or indented code has its own lines" (
  holder: Holder,
  verbatim: Verbatim,
  held: List<Held>,
) {
  lines = [copy "```sh"] + held.map(line => copy line.text) + ["```"]
  inside = lines.map(line => "{"{verbatim.margin}{line}".trim_end()}\n").join("")
  expect contents(holder.around(verbatim.opening + inside + verbatim.closing))
    == [held.map(line => line.text).join("|")]
}
