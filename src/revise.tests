import system
import ./blocks { find_blocks }
import ./example { Reply, read_example }
import ./fit { best_fit }
import ./helpers { example_of }
import ./model { Entries, Entry, Reals, Word }

// Revises the example, and expects the result to pass with the same replies.
fn revised(example: Example, replies: List<List<Text>>) -> Example {
  outputs = [List<Text>()] + replies
  blocks = revise(example, outputs, best_fit(example.replies, outputs, Map())).blocks(example)
  updated = read_example(blocks) else panic("the fences are the same")
  for block in blocks { expect block.lines.all(line => not block.has_fence_on(line)) }

  expect updated.inputs.map(input => input.pattern) == example.inputs.map(input => input.pattern)
  expect best_fit(updated.replies, outputs, Map()).cost.is_zero()
  updated
}

// Bars separate lines, and " $ " separates replies.
fn update(shown: Str, real: Str) -> Text {
  replies = real.split_text(" $ ").map(reply => {
    if reply.is_empty() { [] } else { reply.split('|').map(line => copy line) }
  })

  block = revised(example_of("$ run|{shown.replace(" $ ", "|$ run|")}"), replies).blocks[0]
  block.lines[1..].map(line => block.content(line)).join("|").replace("|$ run|", " $ ")
}

test "only the lines that differ change" {
  expect update("a  |b|c| $ d", "a|x|c|y $ d") == "a  |x|c|y| $ d"
  expect update("a|b $ c", "b $ ") == "b|$ run"
  expect update(`{{"a"}}|{{x}} b|c`, "a|1 b") == `{{"a"}}|{{x}} b`
}

test "a gap at a line's end may be empty, though the space before it has been trimmed away" {
  expect update(`Name: {{...}}`, "Name:") == `Name: {{...}}`
}

test "a gap stays, and doesn't swallow a line that has changed" {
  expect update(`v1|{{...}}|OK`, "v2|a|b|FAILED") == `v2|{{...}}|FAILED`
  expect update(`{{...}}|5 files copied|{{...}}`, "a|no files|6 files copied|b")
    == `{{...}}|6 files copied|{{...}}`
  expect update(`{{...}}|gone|{{...}}`, "a|b") == `{{...}}|{{...}}`
}

test "a changed line beside a gap is replaced by one line, however like it a farther one is" {
  help = "usage: tool [-v]|  add|  list|Usage of one: tool <command> -h"
  expect update(`Usage: tool <command>|{{...}}`, help) == `usage: tool [-v]|{{...}}`

  units = List.filled_by(300, n => "compiling unit {n + 1}").join("|")
  expect update(`{{...}}|Build finished`, "Build started|{units}|Done") == `{{...}}|Done`
  expect update(`{{...}}|a 1|b 1|{{...}}`, "w|a 2|x|y|b 2|z") == `{{...}}|a 2|x|{{...}}`
}

test "so is a changed line of an unordered group" {
  group = `{{unordered}}|port 80|{{end}}`
  expect update(`{{...}}|` + group, "log line|port 81") == `{{...}}|{{unordered}}|port 81|{{end}}`
  expect update(group + `|{{...}}`, "port 81|log line") == `{{unordered}}|port 81|{{end}}|{{...}}`

  // With "port 81" alone this wouldn't pass, since no gap comes before the group.
  expect update(group + `|{{...}}`, "log line|port 81") == `{{unordered}}|log line|{{end}}|{{...}}`
}

test "an unordered group keeps its order, and takes the new lines beside it" {
  expect update(`{{unordered}}|a|b|c|{{end}}`, "x|c|y|a|z") == `{{unordered}}|a|c|x|y|z|{{end}}`
  expect update(`2 files|{{unordered}}|a|b|{{end}}|old`, "3 files|c|b|a|new")
    == `3 files|{{unordered}}|a|b|c|{{end}}|new`
  expect update(`{{unordered}}|a|{{end}}`, "x|y") == `{{unordered}}|x|y|{{end}}`
  expect update(`{{unordered}}|a|{{end}}|b`, "b") == "b"
}

test "a placeholder stays where it still stands for the same text" {
  expect update(`made {{id}} $ {{id}} runs $ {{id}} ends`, "made job 17 $ 17 runs $ 18 ends")
    == `made job {{id}} $ {{id}} runs $ 18 ends`
  expect update(`{{...}}|took {{n}} ms|{{...}}`, "a|it took 31 ms|b")
    == `{{...}}|it took {{n}} ms|{{...}}`
}

test "a line that would be read as something else is escaped" {
  expect update("a", "> x|> y|$ z|```") == `{{""}}> x|> y|{{""}}$ z|{{""}}` + "```"
  expect update("a", "```sh|    ```sh|~~~") == `{{""}}` + "```sh|    ```sh|~~~"
  expect update("a|> x", "> x") == `{{""}}> x`
  expect update("a", `{{...}}|{{id}}`) == `{{"{{"}}...}}|{{"{{"}}id}}`
}

table Awkward | text: Str {
  prompt      | "$"
  more        | ">"
  space       | " "
  fence       | "```"
  gap         | `{{...}}`
  end         | `{{end}}`
  open        | `{`
  name        | `{x}}`
  dashes      | "--"
  comment_end | "-->"
  pre_end     | "</PRE>"
}

test "any output can be written down" (lines: List<(List<Awkward>, List<u8>)>) {
  texts = lines.map(((words, bytes)) => {
    noise = system.decode_file_name(bytes.filter(byte => byte != '\n'))
    copy (words.map(word => word.text).join("") + noise).trim_end()
  })

  _ = revised(example_of(`$ run|old {{x}}|> kept`), [texts + ["> kept"]])
}

test "whatever is written, the manual still divides into the same blocks" (
  lines: List<List<Awkward>>,
) {
  (before, margin, after) = each(
    ("", "", ""),
    ("", "    ", ""),
    ("<!--\n", "", "-->\n"),
    ("<pre>\n", "", "</pre>\n"),
    ("> <pre><!--\n", "> ", "> --></pre>\n"),
  )

  start = "{before}{margin}```console\n"
  end = "{margin}```\n{after}```sh\n```\n"
  found = find_blocks("{start}{margin}$ run\n{end}")
  example = read_example(found[..1]) else panic("it's an example")

  texts = lines.map(words => copy words.map(word => word.text).join("").trim_end())
  block = revised(example, [texts + ["last"]]).blocks[0]
  saved = find_blocks(concat([start, block.lines.join([]), end]))
  expect saved.size == 2 and saved[0] == block and saved[1].info == "sh"
}

expect update("a", "--> </pre>") == "--> </pre>"

test "an update passes, and keeps each gap and each line that can be kept" (
  first: (Entries, Reals),
  second: (Entries, Reals),
) {
  example = example_of([first, second].map(reply => "$ run{model.source_of(reply.0)}").join("|"))
  replies = [first, second].map(reply => reply.1.map(real => real.text()))
  updated = revised(example, replies)

  fit = best_fit(example.replies, [List<Text>()] + replies, Map())
  if fit.cost.is_zero() { expect updated.blocks == example.blocks }
  for at, reply in example.replies {
    items = updated.replies[at].items
    expect items.count(item => item.kind is :gap) == reply.items.count(item => item.kind is :gap)
    for pair in fit.alignments[at].pairs {
      kept = pair.expected(reply.items).pattern
      expect items.any(item => item.members.any(member => member.pattern == kept))
    }
  }
}

// Returns how many lines the reply shows before its first gap, and after each gap.
fn stretches(reply: Reply) -> List<Int> {
  var sizes: List<Int> = [0]
  for item in reply.items {
    if item.kind is :gap { sizes.push(0) } else { sizes[sizes.size - 1] += item.members.size }
  }

  sizes
}

test "an update adds only the lines that it needs, and one for each that it removes there" (
  entries: Entries,
  reals: Reals,
) {
  shown = List.filled(each(0, 1), Entry.gap) + entries + List.filled(each(0, 1), Entry.gap)
  costs = Word.all.flat_map(x => Word.all.map(y => model.least_cost(shown, reals, x, y)))
  (_, needed) = costs.min() else panic("there are words")

  example = example_of("$ run{model.source_of(shown)}")
  before = stretches(example.replies[1])
  after = stretches(revised(example, [reals.map(real => real.text())]).replies[1])
  expect List.filled_by(before.size, at => max(after[at] - before[at], 0)).sum() <= needed
}

test "a session gets the lines that one block would, and only in the blocks that differ" (
  first: (Entries, Reals),
  second: (Entries, Reals),
) {
  sources = [first, second].map(reply => "$ run{model.source_of(reply.0)}")
  replies = [first, second].map(reply => reply.1.map(real => real.text()))
  session = example_of(sources.join("|# text session=s|"), info: "console session=s")
  blocks = revised(session, replies).blocks
  expect blocks[0].lines + blocks[1].lines
    == revised(example_of(sources.join("|")), replies).blocks[0].lines

  fit = best_fit(session.replies, [List<Text>()] + replies, Map())
  for block_index, block in blocks {
    expect fit.differs(block_index + 1) or block == session.blocks[block_index]
  }
}
