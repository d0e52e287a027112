// How authors spell a pattern: {{name}}, {{name...}}, {{...}}, and {{"text"}} for text that would
// otherwise be read as something else. Any other braces are plain text.
import codec
import system
import ./pattern { Pattern, Piece }

// Each of these has a line to itself.
pub const gap_marker = `{{...}}`
pub const unordered_marker = `{{unordered}}`
pub const end_marker = `{{end}}`

// This stands for no text. A line that begins with it can't be an input, a marker or a fence.
pub const empty_marker = `{{""}}`

const name_bytes = ascii_set_where(c => c is 'a'..='z' | 'A'..='Z' | '0'..='9' | '_' | '-')

pub fn parse(line: Str) -> Pattern {
  var pieces = List<Piece>(), rest = line
  while rest.bytes.find_bytes(`{{`) is some(at) {
    (piece, after) = read_marker(rest[at..]) else (Piece.text(`{`), rest[at + 1..])
    add_piece(edit pieces, :text(rest[..at]))
    add_piece(edit pieces, piece)
    rest = after
  }

  add_piece(edit pieces, :text(rest))
  Pattern { pieces }
}

// Returns a line that `parse` reads back as this pattern.
pub fn spell(pattern: Pattern) -> Text {
  pattern.pieces
    .map(piece => match piece {
      :text(text) => escape_unprintable(text.replace(`{{`, quoted(`{{`)))
      :gap => copy gap_marker
      :placeholder(name) => `{{` + name + `}}`
    })
    .join("")
}

pub fn placeholder(name: Str) -> Text { spell(Pattern { pieces: [:placeholder(name)] }) }

// Adds a piece, so that no text is empty or follows another.
pub fn add_piece(edit pieces: List<Piece>, take piece: Piece) {
  if piece is :text(text) {
    if text.is_empty() { return }
    if edit pieces.last() is some(:text(before)) {
      before.add(text)
      return
    }
  }

  pieces.push(piece)
}

// Replaces control characters other than tabs, and bytes that aren't UTF-8, as in {{"\xff"}}.
pub fn escape_unprintable(text: Str) -> Text {
  var escaped = ""
  for char in text.chars {
    if char == '\t' or not char.is_unsafe_to_print() {
      escaped.push_char(char)
    } else {
      bytes = system.raw_name_bytes("{char}")
      escaped.add(quoted(bytes.map(byte => `\x` + codec.hex([byte])).join("")))
    }
  }

  escaped
}

fn quoted(text: Str) -> Text { `{{"` + text + `"}}` }

// Reads the marker that `text` starts with, and returns it with the text that follows.
fn read_marker(text: Str) -> (Piece, Str)? {
  if text.strip_prefix(gap_marker) is some(after) { return (:gap, after) }
  if text.starts_with(unordered_marker) or text.starts_with(end_marker) { return none }

  if text.strip_prefix(`{{"`) is some(inside) {
    (content, after) = inside.cut('"')
    return (:text(try unescape(content)), try (try after).strip_prefix(`}}`))
  }

  if not (try text.get(2)).is_letter() { return none }
  var end = text.bytes.skip(2, name_bytes)
  if text[end..].starts_with("...") { end += 3 }
  (:placeholder(text[2..end]), try text[end..].strip_prefix(`}}`))
}

fn unescape(content: Str) -> Text? {
  var bytes = List<u8>()
  for at, chunk in content.split_text(`\x`) {
    if at > 0 { bytes.extend(try codec.from_hex(try chunk.slice(0, 2))) }
    bytes.extend(system.raw_name_bytes(if at > 0 { chunk[2..] } else { chunk }))
  }

  system.decode_file_name(bytes)
}
