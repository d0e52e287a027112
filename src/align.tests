import ./helpers { example_of }
import ./model { Entries, Reals, Word }

fn cost_of(expected: Str, real: Str) -> (Int, Int) {
  items = example_of("$ run|{expected}").replies[1].items
  cost = align(items, real.split('|').map(line => copy line), Map()).cost
  (cost.removed, cost.added)
}

expect cost_of("a|b|c", "a|b|c") == (0, 0)
expect cost_of("a|b|c", "a|x|c|d") == (1, 2)
expect cost_of("a|b", "b|a") == (1, 1)
expect cost_of(`a|{{...}}|b`, "a|b") == (0, 0)
expect cost_of(`{{...}}|b|{{...}}|b`, "a|b|b|c|b") == (0, 0)
expect cost_of(`{{unordered}}|a|b|{{end}}`, "b|a") == (0, 0)
expect cost_of(`{{unordered}}|a|a|{{end}}`, "a") == (1, 0)
expect cost_of(`{{unordered}}|a|b|{{end}}|c`, "b|c|a") == (1, 1)

test "a loose member leaves a line to the only member that fits it" {
  expect cost_of(`{{unordered}}|a{{...}}|ab|{{end}}`, "ab|ac") == (0, 0)
}

test "a line that still holds is kept, though a gap could hide it" {
  expect cost_of(`{{...}}|done`, "a|done|b|c") == (0, 2)
}

test "no alignment costs less" (entries: Entries, reals: Reals, x: Word, y: Word) {
  items = example_of("$ run{model.source_of(entries)}").replies[1].items
  lines = reals.map(real => real.text())
  values: Values = Map.of_pairs([("x", "{x.name}"), ("y", "{y.name}")])

  Alignment { pairs, cost } = align(items, lines, values)
  expect (cost.removed, cost.added) == model.least_cost(entries, reals, x, y)
  expect pairs.size == items.sum(item => item.members.size) - cost.removed
  expect Set.of(pairs.map(pair => (pair.item, pair.member))).size == pairs.size
  expect pairs.all(pair => pair.expected(items).pattern.fits(lines[pair.line], values))
  for at in 1..pairs.size {
    expect pairs[at - 1].line < pairs[at].line and pairs[at - 1].item <= pairs[at].item
  }
}
