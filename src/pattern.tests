import ./markup { parse }

fn fits(source: Str, line: Str) -> Bool { parse(source).fits(line, Map.of_pairs([("known", "7")])) }

expect fits("", "") and not fits("", "a") and not fits("a", "ab")
expect fits(`job {{id}}`, "job é1") and not fits(`job {{id}}`, "job ")
expect not fits(`job {{id}}`, "job 1 failed")
expect fits(`at {{when...}}.`, "at Mon 5 Jan.")
expect fits(`a{{...}}b`, "ab") and fits(`a{{...}}b`, "a b b")
expect fits(`job {{known}}`, "job 7") and not fits(`job {{known}}`, "job 77")
expect not fits(`{{a}}{{b}}`, "é")
expect parse(`cat {{a}}`).fill(Map.of_pairs([("a", "x")])) == "cat x"
expect parse(`cat {{a}}`).fill(Map()) is none
expect parse(`{{a}}-{{b}}`).possible_values("a", "1-2-3", Map()) == ["1", "1-2"]

test "many gaps on a long line don't take long" {
  expect not fits(`{{...}}a`.repeat(20) + "b", "a".repeat(2000))
}

table Part | piece: Piece {
  letter   | :text("a")
  space    | :text(" ")
  gap      | :gap
  word     | :placeholder("word")
  phrase   | :placeholder("phrase...")
  known    | :placeholder("known")
}

table Letter | text: Str {
  a          | "a"
  seven      | "7"
  accent     | "é"
  space      | " "
}

// Tries every way to cut the line.
fn fits_slowly(parts: [Part], line: Str) -> Bool {
  first = parts.first() else return line.is_empty()
  for cut in 0..=line.size {
    head = line.slice(0, cut) else continue
    is_phrase = head != "" and not head.starts_with(" ") and not head.ends_with(" ")
    is_covered = match first {
      :letter => head == "a"
      :space => head == " "
      :gap => true
      :word => head != "" and not head.contains(" ")
      :phrase => is_phrase
      :known => head == "7"
    }

    if is_covered and fits_slowly(parts[1..], line[cut..]) { return true }
  }

  false
}

test "a line fits just when some way to cut it does" (parts: List<Part>, letters: List<Letter>) {
  few = parts.first_items(5)
  pattern = Pattern { pieces: few.map(part => part.piece) }
  line = letters.first_items(9).map(letter => letter.text).join("")
  values: Values = Map.of_pairs([("known", "7")])

  // Before a last gap, the line may have lost spaces at its end.
  most_lost = if few.last() is some(:gap) { few.size } else { 0 }
  is_fitting = any lost in 0..=most_lost { fits_slowly(few, line + " ".repeat(lost)) }
  expect pattern.fits(line, values) == is_fitting
  expect (pattern.sightings(line, values) is not none) == is_fitting
}

test "a line that a pattern stands for still fits once its end is trimmed" (
  parts: List<(Part, List<Letter>)>,
) {
  var pieces = List<Piece>(), line = ""
  for (part, letters) in parts.first_items(6) {
    markup.add_piece(edit pieces, part.piece)
    line.add(match part {
      :letter | :word => "a"
      :space => " "
      :gap => letters.first_items(2).map(letter => letter.text).join("")
      :phrase => "a a"
      :known => "7"
    })
  }

  expect fits(markup.spell(Pattern { pieces }).trim_end(), line.trim_end())
}

test "a gap never takes a part of the word beside it" (before: List<Letter>, after: List<Letter>) {
  (start, end) = (before.map(one => one.text).join(""), after.map(one => one.text).join(""))
  (source, line) = each(
    (`{{...}}{{id}}`, "{start} 47é1"),
    (`{{...}}{{id}}!{{...}}`, "{start} 47é1!{end}"),
    (`{{id}}{{...}}`, "47é1 {end}"),
    (`{{...}}={{id}}{{...}}`, "{start}=47é1 {end}"),
    (`{{...}}{{id}}{{...}}`, "{start} 47é1"),
  )

  expect parse(source).sightings(line, Map()) == [Sighting { name: "id", value: "47é1" }]
}
