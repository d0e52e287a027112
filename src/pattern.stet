// A line of a manual, as a pattern of plain text, gaps and placeholders. markup.stet reads and
// writes the way that authors spell these.

pub type Piece =
  | text(Text)
  | gap                // any text, or none
  | placeholder(Text)  // one word, or several if the name ends in "..."

pub data Pattern { pieces: List<Piece> }

// The text that each placeholder stands for, by its name.
pub type Values = Map<Text, Text>

// The text that one use of a placeholder covers in a real line.
pub data Sighting { name: Text, value: Text }

// Whether the line is just these pieces, in order, if a gap stands for any text, and a placeholder
// for its value and nothing else. If the last is a gap, the line may lack white space at its end.
pub spec fn Pattern.stands_for(self, line: Str, values: Values) -> Bool {
  spells(@pieces, 0, line.bytes, 0, values)
    or (@pieces.last() is some(:gap) and any whole: List<u8> {
      only_adds_space(line.bytes, whole) and spells(@pieces, 0, whole, 0, values)
    })
}

spec fn only_adds_space(line: [u8], whole: [u8]) -> Bool {
  line.is_prefix_of(whole) and every at in line.size..whole.size { whole[at].is_space() }
}

// The same, of the pieces from the index `first` on, and the bytes from `start` on.
spec fn spells(pieces: [Piece], first: Int, line: [u8], start: Int, values: Values) -> Bool {
  decreases pieces.size - first

  piece = pieces.get(first) else return start == line.size
  0 <= start and any end in start..=line.size {
    is_spelled(piece, line[start..end], values) and spells(pieces, first + 1, line, end, values)
  }
}

spec fn is_spelled(piece: Piece, part: [u8], values: Values) -> Bool {
  match piece {
    :text(text) => part == text.bytes
    :gap => true
    :placeholder(name) => values.get(name) is some(value) and part == value.bytes
  }
}

pub spec fn agrees(values: Values, sightings: [Sighting]) -> Bool {
  every sighting in sightings { values.get(sighting.name) == sighting.value }
}

pub spec fn includes(values: Values, known: Values) -> Bool {
  every name, value in known { values.get(name) == value }
}

pub fn is_phrase(name: Str) -> Bool { name.ends_with("...") }

// Returns the name of each placeholder, once for each use.
pub fn Pattern.names(self) -> List<Text> {
  @pieces.filter_map(piece => if piece is :placeholder(name) { copy name } else { none })
}

pub fn Pattern.has_markers(self) -> Bool { @pieces.any(piece => piece is not :text(_)) }

pub fn Pattern.mentions(self, words: Str) -> Bool {
  @pieces.any(piece => piece is :text(text) and text.contains(words))
}

// Returns the one line that fits, or none if there's a gap, or a placeholder that has no value.
pub fn Pattern.fill(self, values: Values) -> Text? {
  claim if result is some(filled) {
    every all: Values {
      if includes(all, values) { @stands_for(filled, all) }
    }
  }

  var line = ""
  for at, piece in @pieces {
    invariant every all: Values {
      every whole: List<u8> {
        if includes(all, values)
            and line.bytes.is_prefix_of(whole)
            and spells(@pieces, at, whole, line.size, all) {
          spells(@pieces, 0, whole, 0, all)
        }
      }
    }

    line.add(try piece.known_text(values))
  }

  line
}

// Whether the line fits. Each use of a placeholder that has no value may stand for different text.
pub fn Pattern.fits(self, line: Str, values: Values) -> Bool {
  // Most lines differ from the start, and that's quick to see.
  if @pieces.first() is some(:text(text)) and not line.starts_with(text.trim_end()) { return false }

  fits_from(@pieces, @padded(line), 0, values)
}

// Returns what the placeholders cover in one of the ways that the line fits, from left to right.
pub fn Pattern.sightings(self, real: Str, values: Values) -> List<Sighting>? {
  // No use of a placeholder is missed or misread.
  claim if result is some(seen) {
    every all: Values {
      if agrees(all, seen) { @stands_for(real, all) }
    }
  }

  line = @padded(real)
  starts = piece_starts(@pieces, line, 0, values)
  if starts.last()?.last() != line.size { return none }

  var found = List<Sighting>(), end = line.size
  for at, piece in reverse @pieces {
    invariant 0 <= end <= line.size and (at > 0 or end == 0)
    invariant every all: Values {
      if agrees(all, found) { spells(@pieces, at, line.bytes, end, all) }
    }

    // A gap leaves a placeholder all that it can cover, and not just its last character.
    chosen = if piece is :placeholder(name) and @pieces.get(at - 1) is some(:gap) {
      earliest = if is_phrase(name) { 0 } else { start_of_last_word(line.bytes[..end]) }
      starts[at].first_where(from => from >= earliest and piece.covers(line, from, end, values))
    } else {
      starts[at].last_where(from => piece.covers(line, from, end, values))
    }

    start = chosen else panic("a piece only ends where one of its starts leads")
    if piece is :placeholder(name) { found.push(Sighting { name, value: line[start..end] }) }
    end = start
  }

  found.reverse()
  found
}

// Returns all that the first use of `name` covers, in any of the ways that the line fits.
pub fn Pattern.possible_values(self, name: Str, real: Str, values: Values) -> List<Text> {
  line = @padded(real)
  at = @pieces.find_where(piece => piece is :placeholder(used) and used == name) else return []
  starts = piece_starts(@pieces, line, 0, values)
  if starts.last()?.last() != line.size { return [] }

  var found = List<Text>()
  for end in starts[at + 1] {
    if not fits_from(@pieces[at + 1..], line, end, values) { continue }
    for start in starts[at] {
      if @pieces[at].covers(line, start, end, values) { found.push(line[start..end]) }
    }
  }

  found
}

// A real line has lost the white space at its end, as "Name: " has. If the pattern ends with a gap,
// this adds what the pattern has before it. Where the line didn't need that, the gap takes it.
fn Pattern.padded(self, line: Str) -> Text {
  claim @pieces.last() is some(:gap) or result == line
  claim only_adds_space(line.bytes, result.bytes)

  var padding = ""
  if @pieces.last() is some(:gap) {
    for piece in reverse @pieces {
      if piece is :gap { continue }

      :text(text) = piece else break
      padding = text[text.trim_end().size..] + padding
      if not text.is_blank() { break }
    }
  }

  line + padding
}

fn Piece.known_text(self, values: Values) -> Str? {
  match self {
    :text(text) => text[..]
    :gap => none
    :placeholder(name) => (try values.get(name))[..]
  }
}

fn Piece.covers(self, line: Str, start: Int, end: Int, values: Values) -> Bool {
  part = line.slice(start, end) else return false
  if @known_text(values) is some(text) { return part == text }
  :placeholder(name) = self else return true

  if part.is_empty() or part.trim() != part { return false }
  is_phrase(name) or not part.bytes.any(byte => byte.is_space())
}

fn start_of_last_word(line: [u8]) -> Int {
  line.find_last_where(byte => byte.is_space()).map(at => at + 1) else 0
}

fn fits_from(pieces: [Piece], line: Str, start: Int, values: Values) -> Bool {
  piece_starts(pieces, line, start, values).last()?.last() == line.size
}

// Returns the offsets at which each piece can start, in rising order, and then those at which the
// last can end. It stops early at a piece that can't start anywhere. Following all the offsets at
// once takes one pass for each piece, however many ways there are to fit the line.
fn piece_starts(pieces: [Piece], line: Str, start: Int, values: Values) -> List<List<Int>> {
  claim 1 <= result.size <= pieces.size + 1 and result[0] == [start]

  var starts: List<List<Int>> = [[start]]
  for at, piece in pieces {
    if starts[at].is_empty() { break }
    starts.push(piece.ends(line, starts[at], values))
  }

  starts
}

fn Piece.ends(self, line: Str, starts: [Int], values: Values) -> List<Int> {
  var ends = List<Int>()
  if @known_text(values) is some(text) {
    for start in starts {
      if line.bytes[start..].starts_with(text) { ends.push(start + text.size) }
    }
  } else if self is :placeholder(name) {
    var tried_to = 0
    for start in starts {
      if start < tried_to or start == line.size or line[start].is_space() { continue }

      tried_to = start
      while tried_to < line.size and (is_phrase(name) or not line[tried_to].is_space()) {
        tried_to += 1
        if line.is_boundary(tried_to) and not line[tried_to - 1].is_space() { ends.push(tried_to) }
      }
    }
  } else {
    for end in starts[0]..=line.size {
      if line.is_boundary(end) { ends.push(end) }
    }
  }

  ends
}
