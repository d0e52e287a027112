// Carries the placeholders and gaps of a reply's stale lines over to its new ones. These are
// guesses, but each is kept only if it fits the real line and agrees with the values so far.
import ./fit { agreement }
import ./likeness { Likeness, Vocabulary }
import ./markup
import ./pattern { Pattern, Piece, Values }
import ./words { Span }

// A value that's shorter than this may turn up in a line by chance.
const distinctive_size = 4

// Returns a pattern for each new line, and adds the values that it finds in them.
pub fn reword(stale: [Pattern], lines: [Text], edit values: Values) -> List<Pattern> {
  vocabularies = lines.map(line => Vocabulary.of_line(line))
  var drafts = lines.map(line => Draft { line })
  for at, old_line in stale {
    if not old_line.has_markers() { continue }

    if drafts.find_where(draft => draft.is_free() and old_line.fits(draft.line, values))
          is some(moved)
        and drafts[moved].try_span(
          Span { pattern: old_line, start: 0, end: lines[moved].size },
          edit values,
        ) {
      continue
    }

    if most_alike(old_line, drafts, vocabularies) is some(closest) {
      drafts[closest].inherit(old_line, edit values, is_alike: true)
    } else if stale.size == lines.size and drafts[at].is_free() {
      drafts[at].inherit(old_line, edit values, is_alike: false)
    }
  }

  // A known value in a new line would be different at the next run, unless the author wrote it out.
  known = values.entry_list().filter(entry => {
    entry.value.size >= distinctive_size
      and not stale.any(old_line => old_line.mentions(entry.value))
  })

  for entry in known.sorted_by(entry => -entry.value.size) {
    for edit draft in drafts {
      while draft.mark_value(entry.key, entry.value) {}
    }
  }

  drafts.map(draft => draft.pattern())
}

// A new line, with the parts that won't be written as plain text. Those never overlap.
type Draft { line: Text, spans: List<Span> = [] }

fn most_alike(old_line: Pattern, drafts: [Draft], vocabularies: [Vocabulary]) -> Int? {
  wanted = Vocabulary.of_pattern(old_line)
  var closest: Int? = none, best: Likeness? = none
  for at, draft in drafts {
    if not draft.is_free() { continue }

    likeness = wanted.likeness(vocabularies[at]) else continue
    if best is some(record) and likeness <= record { continue }
    closest = at
    best = likeness
  }

  closest
}

fn Draft.is_free(self) -> Bool { @spans.is_empty() }

fn Draft.has_room(self, start: Int, end: Int) -> Bool {
  @spans.all(span => span.end <= start or end <= span.start)
}

fn Draft.inherit(edit self, old_line: Pattern, edit values: Values, is_alike: Bool) {
  coarse = words.place_markers(old_line, @line, values, words.separators, is_alike)
  fine = words.place_markers(old_line, @line, values, words.finer_separators, is_alike)
  for span in if fine.size > coarse.size { fine } else { coarse } {
    _ = @try_span(span, edit values)
  }

  // A placeholder that has moved within its line can be found by its value.
  for name in old_line.names() {
    is_placed = @spans.any(span => span.pattern.names().has(name))
    if not is_placed and values.get(name) is some(value) { _ = @mark_value(name, value) }
  }
}

fn Draft.try_span(edit self, span: Span, edit values: Values) -> Bool {
  sightings = span.pattern.sightings(@line[span.start..span.end], values) else return false
  :agreed(agreed) = agreement(sightings, values) else return false
  values = agreed
  @spans.push(span)
  true
}

// Puts the placeholder where the value first stands apart from the letters and digits around it.
fn Draft.mark_value(edit self, name: Str, value: Str) -> Bool {
  var from = 0
  while @line.bytes[from..].find_bytes(value) is some(offset) {
    start = from + offset
    end = start + value.size
    if @has_room(start, end)
        and not is_inside_word(@line, start)
        and not is_inside_word(@line, end) {
      @spans.push(Span { pattern: Pattern { pieces: [:placeholder(name)] }, start, end })
      return true
    }

    from = start + 1
  }

  false
}

fn is_inside_word(line: Str, at: Int) -> Bool {
  around = line.bytes.slice(at - 1, at + 1) else return false
  around.all(byte => byte.is_letter() or byte.is_digit())
}

fn Draft.pattern(self) -> Pattern {
  var pieces = List<Piece>(), done = 0
  for span in @spans.sorted_by(span => span.start) {
    markup.add_piece(edit pieces, :text(@line[done..span.start]))
    for piece in span.pattern.pieces { markup.add_piece(edit pieces, piece) }
    done = span.end
  }

  markup.add_piece(edit pieces, :text(@line[done..]))
  Pattern { pieces }
}
