import ./blocks { find_blocks }
import ./sessions { gather }

// A stretch of a manual. Its first `example_lines` lines are an example's block.
table Stretch | text: Str                                | example_lines: Int | is_in_session: Bool {
  prose       | "words\n\n"                              | 0                  | false
  code        | "```sh\nls\n```\n"                       | 0                  | false
  skipped     | "```console session=a skip\n$ a\n```\n"  | 0                  | false
  plain       | "```console\n$ a\nb\n```\n"              | 4                  | false
  windows     | "```pycon\r\n>>> a\rb\r\n```\r\n\r\n"    | 3                  | false
  empty       | "~~~text run=a\n~~~\n"                   | 2                  | false
  mistaken    | "```console timeout=0s\n$ a\n```\n"      | 3                  | false
  unclosed    | "> ```console\n> $ a\n\n"                | 2                  | false
  step        | "```console session=a\n$ a\n```\n"       | 3                  | true
  file        | "```text session=a file=a\nwords\n```\n" | 3                  | true
}

type Stretches = List<Stretch> where it.size <= 8

// Returns the lines of each picked example's opening fences.
fn fences_for(document: Str, only: [Line]) -> List<List<Int>> {
  picked = keep_picked(gather(find_blocks(document)), only)
  picked.map(blocks => blocks.map(block => block.line_number))
}

test "each line picks the whole example that it's in, or else is refused" (stretches: Stretches) {
  var document = "", session = List<Int>(), owners = Map<Int, (Stretch, Int)>()
  for stretch in stretches {
    fence = document.count("\n") + 1
    for line in fence..fence + stretch.example_lines { owners[line] = (stretch, fence) }
    if stretch.is_in_session { session.push(fence) }
    document.add(stretch.text)
  }

  for line in 1..=document.count("\n") + 2 {
    match owners.get(line) {
      some((stretch, _)) if stretch.is_in_session =>
        expect fences_for(document, [line]) == [session]
      some((_, fence)) => expect fences_for(document, [line]) == [[fence]]
      none => expect fences_for(document, [line]) fails NoExample { .. }
    }
  }
}

test "examples are picked once and in order, and the first wrong line is the one that's given" {
  document = Stretch.plain.text.repeat(3)
  expect fences_for(document, [12, 1, 4, 12]) == [[1], [9]]
  expect fences_for(document, []) == [[1], [5], [9]]
  expect fences_for(document, [1, 14, 13, 15]) fails NoExample { line: 14 }
}

expect fences_for("\u{feff}```console\n$ a\n```", [3]) == [[1]]
expect fences_for("```console\n$ a", [2]) == [[1]]
expect fences_for("```console\n$ a\n", [3]) fails NoExample { line: 3 }
expect fences_for("> ```console\n```console\n```\n", [2]) == [[2]]
expect fences_for("<!--\n```console\n``` -->\n", [3]) == [[2]]
