expect parse(`job {{id}} at {{when...}}{{...}}`).pieces
  == [:text("job "), :placeholder("id"), :text(" at "), :placeholder("when..."), :gap]

expect parse(`{{{id}}}`).pieces == [:text(`{`), :placeholder("id"), :text(`}`)]
expect parse(`{{"{{"}}id}}`).pieces == [:text(`{{id}}`)]
expect parse(empty_marker + "$ ls").pieces == [:text("$ ls")]

test "other braces are plain text" {
  line = each(`{{ id }}`, `{{.Name}}`, `{{"a":1}}`, `{{1}}`, `{{id}`, `{{`, `a{{end}}`, `{{"\xg"}}`)
  expect parse(line).pieces == [:text(line)]
}

test "bytes that aren't UTF-8 are written as escapes" {
  expect spell(Pattern { pieces: [:text(system.decode_file_name(['a', 0xff]))] }) == `a{{"\xff"}}`
}

table Fragment | piece: Piece {
  open         | :text(`{`)
  close        | :text(`}}`)
  quote        | :text(`"`)
  letter       | :text("a")
  dots         | :text("...")
  escape       | :text(`\x41`)
  control      | :text("\r")
  gap          | :gap
  word         | :placeholder("a")
  phrase       | :placeholder("b...")
}

test "what is spelled reads back the same" (fragments: List<Fragment>, bytes: List<u8>) {
  var pieces = List<Piece>()
  for fragment in fragments { add_piece(edit pieces, fragment.piece) }
  add_piece(edit pieces, :text(system.decode_file_name(bytes)))
  expect parse(spell(Pattern { pieces })).pieces == pieces
}
