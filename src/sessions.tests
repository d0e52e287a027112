import ./blocks { find_blocks }

table Opening | info: Str                  | session: Str? {
  plain       | "console"                  | none
  first       | "console session=a"        | "a"
  quoted      | `text session="a"`         | "a"
  open_quote  | `text session=a title="`   | "a"
  other       | "pycon session=A"          | "A"
  skipped     | "console session=a skip"   | none
  blank       | "console session="         | none
  mention     | `text title="x session=a"` | none
}

test "a session has all of its blocks in order, in its first one's turn" (openings: List<Opening>) {
  blocks = find_blocks(openings.map(opening => "```{opening.info}\n```\n").join(""))
  places = List.filled_by(openings.size, at => at)

  var expected = List<List<Block>>()
  for at, opening in openings {
    fellows = places.filter(other => {
      other == at or (opening.session is not none and openings[other].session == opening.session)
    })

    if fellows[0] == at { expected.push(fellows.map(other => copy blocks[other])) }
  }

  expect gather(blocks) == expected
}
