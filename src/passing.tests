import ./align { align }
import ./helpers { example_of }
import ./model { Entries, Reals, Word }
import ./pattern { Values }

// Each pair is an item, a member and a line.
fn accepts(expected: Str, line_count: Int, pairs: List<(Int, Int, Int)>) -> Bool {
  items = example_of("$ run|{expected}").replies[1].items
  is_complete(items, line_count, pairs.map(((item, member, line)) => Pair { item, member, line }))
}

const group = `{{unordered}}|a|b|{{end}}`

test accepts {
  "a|b", 2, [(0, 0, 0), (1, 0, 1)]              => true
  "a|b", 1, [(0, 0, 0)]                         => false
  "a|b", 3, [(0, 0, 0), (1, 0, 1)]              => false
  "a|b", 3, [(0, 0, 0), (1, 0, 2)]              => false
  "a|b", 3, [(0, 0, 1), (1, 0, 2)]              => false
  "a|b", 1, [(0, 0, 0), (1, 0, 0)]              => false
  "a|b", 2, [(1, 0, 0), (0, 0, 1)]              => false
  "a", 2, [(0, 0, 0), (0, 0, 1)]                => false
  `a|{{...}}|b`, 5, [(0, 0, 0), (2, 0, 4)]      => true
  `a|{{...}}|b`, 5, [(0, 0, 0), (2, 0, 3)]      => false
  `a|{{...}}|b`, 1, [(0, 0, 0), (2, 0, 0)]      => false
  group, 2, [(0, 1, 0), (0, 0, 1)]              => true
  group, 2, [(0, 1, 0), (0, 1, 1)]              => false
  group + `|{{...}}`, 3, [(0, 0, 0), (0, 1, 2)] => false
}

test "an alignment is complete just when the model finds nothing to change" (
  entries: Entries,
  reals: Reals,
  x: Word,
  y: Word,
) {
  items = example_of("$ run{model.source_of(entries)}").replies[1].items
  values: Values = Map.of_pairs([("x", "{x.name}"), ("y", "{y.name}")])
  pairs = align(items, reals.map(real => real.text()), values).pairs
  expect is_complete(items, reals.size, pairs) == (model.least_cost(entries, reals, x, y) == (0, 0))
}
