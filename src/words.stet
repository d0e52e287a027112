// Aligns the words of a stale pattern with those of the line that replaces it.
import ./markup
import ./pattern { Pattern, Piece, Values, is_phrase }

// A word of the old pattern, and the bytes of the new line that take its place.
pub data Span { pattern: Pattern, start: Int, end: Int }

// IDs and paths don't have these. The finer set also divides paths and addresses.
pub const separators = ascii_set(" \t\"'`()[]\{}<>,;=|")
pub const finer_separators = ascii_set(" \t\"'`()[]\{}<>,;=|/:#@")

const closing_marks = ascii_set(".:!?")

// Returns where the old words that have gaps or placeholders belong in the line, from left to
// right. If the two lines aren't alike, that takes more evidence than a word's position.
pub fn place_markers(
  old_line: Pattern,
  line: Str,
  values: Values,
  between_words: AsciiSet,
  is_alike: Bool,
) -> List<Span> {
  old_words = pattern_words(old_line, between_words)
  words = line_words(line, between_words)
  pairs = heaviest_pairs(old_words.size, words.size, (old_at, at) => {
    weight(old_words[old_at], line[words[at].0..words[at].1], values, is_alike)
  })

  var spans = List<Span>(), previous = (-1, -1)
  for (old_at, at) in pairs + [(old_words.size, words.size)] {
    // A gap or a phrase takes the words between two pairs, but for one for each of its neighbors.
    unpaired = old_words[previous.0 + 1..old_at]
    if is_alike and unpaired.find_where(word => is_elastic(word)) is some(offset) {
      first = previous.1 + 1 + offset
      last = at - (unpaired.size - offset)
      if first <= last {
        spans.push(Span { pattern: unpaired[offset], start: words[first].0, end: words[last].1 })
      }
    }

    if old_words.get(old_at) is some(word) and word.has_markers() {
      spans.push(Span { pattern: word, start: words[at].0, end: words[at].1 })
    }

    previous = (old_at, at)
  }

  spans
}

fn is_elastic(word: Pattern) -> Bool {
  [piece] = word.pieces else return false
  piece is :gap or (piece is :placeholder(name) and is_phrase(name))
}

// How strongly it suggests that the new word is the old one, or 0 if it can't be.
fn weight(old_word: Pattern, word: Str, values: Values, is_alike: Bool) -> Int {
  if old_word.pieces is [:text(text)] {
    return if text.equals_no_case_ascii(word) { 4 } else { 0 }
  }

  if is_elastic(old_word) or not old_word.fits(word, values) { return 0 }
  if old_word.pieces.size > 1 or old_word.fill(values) is not none { return 6 }

  // A placeholder alone fits any word, but generated values nearly always have a digit.
  if word.bytes.any(byte => byte.is_digit()) { 3 } else if is_alike { 1 } else { 0 }
}

// Returns the pairs of indexes, rising on both sides, with the greatest total weight.
fn heaviest_pairs(rows: Int, columns: Int, weight_of: fn(Int, Int) -> Int) -> List<(Int, Int)> {
  var best = List.filled(rows + 1, List.filled(columns + 1, 0))
  for row in reverse 0..rows {
    for column in reverse 0..columns {
      skipped = max(best[row + 1][column], best[row][column + 1])
      best[row][column] = max(skipped, weight_of(row, column) + best[row + 1][column + 1])
    }
  }

  var pairs = List<(Int, Int)>(), row = 0, column = 0
  while row < rows and column < columns {
    gain = weight_of(row, column)
    if gain > 0 and best[row][column] == gain + best[row + 1][column + 1] {
      pairs.push((row, column))
      row += 1
      column += 1
    } else if best[row][column] == best[row][column + 1] {
      column += 1
    } else {
      row += 1
    }
  }

  pairs
}

// Returns where each word starts and ends.
fn line_words(line: Str, between_words: AsciiSet) -> List<(Int, Int)> {
  var words = List<(Int, Int)>(), start = 0
  for part in line.split_in(between_words) {
    word = part.trim_end_chars(closing_marks)
    if not word.is_empty() { words.push((start, start + word.size)) }
    start += part.size + 1
  }

  words
}

fn pattern_words(line: Pattern, between_words: AsciiSet) -> List<Pattern> {
  var words = List<Pattern>(), word = List<Piece>()
  for piece in line.pieces {
    :text(text) = piece else {
      word.push(piece)
      continue
    }

    for at, part in text.split_in(between_words) {
      if at > 0 { end_word(edit words, edit word) }
      markup.add_piece(edit word, :text(part))
    }
  }

  end_word(edit words, edit word)
  words
}

fn end_word(edit words: List<Pattern>, edit word: List<Piece>) {
  if word.pop() is some(last) {
    trimmed = if last is :text(text) {
      Piece.text(text.trim_end_chars(closing_marks))
    } else {
      last
    }

    markup.add_piece(edit word, trimmed)
  }

  if not word.is_empty() { words.push(Pattern { pieces: replace(edit word, []) }) }
}
