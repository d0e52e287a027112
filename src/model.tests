// A slow and obvious way to compare replies, which tries everything. It shares no code with the
// program. A line is two words, so a placeholder can only stand for one of three.

pub type Word = a | b | c
pub type Slot = word(Word) | x | y | anything
pub data Real { first: Word, second: Word }
pub data Shown { first: Slot, second: Slot }
pub type Entry = line(Shown) | gap | unordered(Group)
pub type Group = List<Shown> where it.size <= 3
pub type Entries = List<Entry> where it.size <= 4
pub type Reals = List<Real> where it.size <= 5

pub fn Real.text(self) -> Text { "{@first.name} {@second.name}" }

// Returns the lines of the manual, each with a bar in front.
pub fn source_of(entries: [Entry]) -> Text {
  entries
    .map(entry => match entry {
      :line(shown) => shown.source()
      :gap => copy `|{{...}}`
      :unordered(group) =>
        `|{{unordered}}` + group.map(shown => shown.source()).join("") + `|{{end}}`
    })
    .join("")
}

// Returns the fewest lines to remove, and then to add, when x and y stand for these words.
pub fn least_cost(entries: [Entry], reals: [Real], x: Word, y: Word) -> (Int, Int) {
  entry = entries.first() else return (0, reals.size)
  costs = List.filled_by(reals.size + 1, taken => {
    (removed, added) = least_cost(entries[1..], reals[taken..], x, y)
    group: List<Shown> = match entry {
      :line(shown) => [shown]
      :gap => return (removed, added)
      :unordered(members) => copy members
    }

    kept = most_pairs(group, reals[..taken], x, y)
    (removed + group.size - kept, added + taken - kept)
  })

  costs.min() else panic("there's a cost for taking no lines")
}

fn most_pairs(group: [Shown], reals: [Real], x: Word, y: Word) -> Int {
  shown = group.first() else return 0
  var most = most_pairs(group[1..], reals, x, y)
  for at, real in reals {
    if not (shown.first.allows(real.first, x, y) and shown.second.allows(real.second, x, y)) {
      continue
    }

    var others = copy reals
    _ = others.remove(at)
    most = max(most, 1 + most_pairs(group[1..], others, x, y))
  }

  most
}

fn Slot.allows(self, real: Word, x: Word, y: Word) -> Bool {
  match self {
    :word(word) => real == word
    :x => real == x
    :y => real == y
    :anything => true
  }
}

fn Shown.source(self) -> Text { "|{@first.source()} {@second.source()}" }

fn Slot.source(self) -> Str {
  match self {
    :word(word) => word.name
    :x => `{{x}}`
    :y => `{{y}}`
    :anything => `{{...}}`
  }
}
