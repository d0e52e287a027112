import ./helpers { example_of }
import ./model { Entries, Reals, Word }

// Each of `real` is one reply, with bars between its lines.
fn fit_of(source: Str, real: [Text], typed: Values = Map()) -> Fit {
  outputs = real.map(reply => reply.split('|').map(line => copy line))
  best_fit(example_of(source).replies[1..], outputs, typed)
}

test "a placeholder has one value in all the replies" {
  source = `$ new|made {{id}}|$ list|has {{id}}`
  expect fit_of(source, ["made 5", "has 5"]).cost.is_zero()
  expect fit_of(source, ["made 5", "has 6"]).cost == Cost { removed: 1, added: 1 }
  expect not fit_of(`$ a|{{id}} {{id}}`, ["1 2"]).cost.is_zero()
  expect fit_of(`$ a|{{one}} {{other}}`, ["1 1"]).cost.is_zero()
}

test "a later reply settles what an earlier one leaves open" {
  listed =
    fit_of(`$ a|{{unordered}}|{{x}} up|{{y}} up|{{end}}|$ b|{{x}} leads`, ["1 up|2 up", "2 leads"])
  expect listed.cost.is_zero() and listed.values == Map.of_pairs([("x", "2"), ("y", "1")])
  expect fit_of(`$ a|{{x}}-{{y}}|$ b|{{x}}`, ["1-2-3", "1"]).values["y"] == "2-3"
  expect fit_of(`$ a|{{...}}|{{x}}|{{...}}|$ b|{{x}}`, ["1|2|3", "2"]).cost.is_zero()
}

expect fit_of(`$ a|{{...}}{{id}}`, ["job 4711"]).values["id"] == "4711"

test "the value that suits the most lines wins, unless another was typed" {
  source = `$ a|{{id}}|$ b|{{id}}|$ c|{{id}}`
  expect fit_of(source, ["1", "2", "2"]).values["id"] == "2"
  expect fit_of(source, ["1", "2", "2"], Map.of_pairs([("id", "1")])).cost.removed == 2
}

test "many disputes don't take exponential time" {
  source = List.filled_by(60, n => "$ a|{`{{`}n{n}{`}}`}|{`{{`}n{n}{`}}`}").join("|")
  expect fit_of(source, List.filled(60, copy "1|2")).cost == Cost { removed: 60, added: 60 }
}

test "a way to pass is found however many values come before it" {
  numbers = List.filled_by(1100, n => "{n} {n + 1}").join("|")
  source = `$ a|{{...}}|{{x}} {{y}}|{{...}}|$ b|{{...}}|{{x}} {{...}}|{{y}} last`
  expect fit_of(source, [numbers, "{numbers}|1100 last"]).values["x"] == "1099"
}

test "no choice of values costs less" (first: (Entries, Reals), second: (Entries, Reals)) {
  replies = [first, second]
  source = replies.map(reply => "$ run{model.source_of(reply.0)}").join("|")
  outputs = replies.map(reply => reply.1.map(real => real.text()))
  cost = best_fit(example_of(source).replies[1..], outputs, Map()).cost

  costs = Word.all.flat_map(x => Word.all.map(y => {
    one = model.least_cost(first.0, first.1, x, y)
    other = model.least_cost(second.0, second.1, x, y)
    (one.0 + other.0, one.1 + other.1)
  }))

  expect (cost.removed, cost.added) == costs.min()
}
