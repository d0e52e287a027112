// Judges whether a real line is a new version of an expected one, by the words that they share.
import ./pattern { Pattern }

pub type Vocabulary { words: Set<Text> }

// More shared words make a closer likeness, and then fewer others.
pub data Likeness { shared: Int, brevity: Int }

pub Likeness is Ordered

const punctuation = ascii_set_where(c => c is not 'a'..='z' | 'A'..='Z' | '0'..='9')

pub fn Vocabulary.of_line(line: Str) -> Vocabulary {
  words = line.split_in(punctuation).filter(word => not word.is_empty())
  Vocabulary { words: Set.of(words.map(word => word.lower_ascii())) }
}

pub fn Vocabulary.of_pattern(pattern: Pattern) -> Vocabulary {
  texts = pattern.pieces.filter_map(piece => if piece is :text(text) { copy text } else { none })
  Vocabulary.of_line(texts.join(" "))
}

// Returns none unless the line has at least half of these words.
pub fn Vocabulary.likeness(self, line: Vocabulary) -> Likeness? {
  shared = @words.count(word => line.words.has(word))
  if shared == 0 or shared * 2 < @words.size { return none }

  Likeness { shared, brevity: shared - line.words.size }
}
