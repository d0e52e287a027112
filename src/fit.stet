// Chooses one value for each placeholder, so that the replies of an example align as well as they
// can.
//
// It's a branch and bound. An alignment in which a placeholder with no value fits anything costs no
// more than any real choice would. If its lines happen to agree on every value, it's the answer,
// and that's the usual case. If they disagree about a name, each of its possible values is tried.
import ./align { Alignment, Cost, Pair, align }
import ./example { Reply }
import ./pattern { Sighting, Values, agrees, includes }

// The search for a way to pass is never cut short. The search for a smaller update is, after this
// many values, since it may take exponential time to learn that there's none.
const tries_for_a_smaller_update = 1000

// `values` has the typed placeholders, and those in a line that has a pair.
pub data Fit { values: Values, alignments: List<Alignment>, cost: Cost }

// Whether each paired line is what its pattern stands for, with the one set of values.
pub spec fn Fit.is_true_to(self, replies: [Reply], outputs: [List<Text>]) -> Bool {
  pairs_hold(@alignments, replies, outputs, @values)
}

spec fn pairs_hold(
  alignments: [Alignment],
  replies: [Reply],
  outputs: [List<Text>],
  values: Values,
) -> Bool {
  every at, alignment in alignments {
    every pair in alignment.pairs { pair_holds(pair, at, replies, outputs, values) }
  }
}

spec fn pair_holds(
  pair: Pair,
  at: Int,
  replies: [Reply],
  outputs: [List<Text>],
  values: Values,
) -> Bool {
  reply = replies.get(at) else return false
  item = reply.items.get(pair.item) else return false
  expected = item.members.get(pair.member) else return false
  lines = outputs.get(at) else return false
  lines.get(pair.line) is some(line) and expected.pattern.stands_for(line, values)
}

// Whether the reply at this index isn't what the manual shows.
pub spec fn Fit.has_changes_in(self, at: Int) -> Bool {
  @alignments.get(at) is some(alignment) and alignment.cost != Cost { removed: 0, added: 0 }
}

pub fn Fit.differs(self, at: Int) -> Bool {
  claim result == @has_changes_in(at)

  not @alignments[at].cost.is_zero()
}

// `outputs` has the real lines of each reply. `typed` has the values that the program was given,
// which it's too late to change.
pub fn best_fit(replies: [Reply], outputs: [List<Text>], typed: Values) -> Fit {
  require replies.size == outputs.size

  // A placeholder stands for the same text in every line that's kept, and that's what was typed.
  claim result.is_true_to(replies, outputs)
  claim includes(result.values, typed)

  var search = Search { replies, outputs, typed }
  for at, reply in replies {
    for name in reply.names() { search.replies_with.get_or_insert(name, Set()).add(at) }
  }

  alignments = List.filled_by(replies.size, at => align(replies[at].items, outputs[at], typed))
  search.explore(Node { chosen: typed, alignments })
  search.best else panic("the search goes on until it has a fit")
}

pub type Agreement = agreed(Values) | disputed(Text)

pub fn agreement(sightings: [Sighting], known: Values) -> Agreement {
  // A name has one value, which is the one that was known and the one that each line shows.
  claim if result is :agreed(values) {
    (every sighting in sightings { values.get(sighting.name) == sighting.value })
      and (every name, value in known { values.get(name) == value })
  }

  var values = copy known
  for sighting in sightings {
    if values.get(sighting.name) is some(value) {
      if value != sighting.value { return :disputed(sighting.name) }
    } else {
      values[sighting.name] = sighting.value
    }
  }

  :agreed(values)
}

// The best alignments when only the chosen placeholders have values.
data Node { chosen: Values, alignments: List<Alignment> }

// A value, and how many of the lines that have its placeholder can't fit with it.
data Candidate { value: Text, misses: Int }

type Search {
  replies: [Reply],
  outputs: [List<Text>],
  typed: Values,
  replies_with: Map<Text, Set<Int>> = Map(),
  best: Fit? = none,
  tries: Int = 0,
}
  claim if @best is some(best) {
    best.is_true_to(@replies, @outputs) and includes(best.values, @typed)
  }

fn Node.cost(self) -> Cost {
  Cost {
    removed: @alignments.sum(alignment => alignment.cost.removed),
    added: @alignments.sum(alignment => alignment.cost.added),
  }
}

fn Search.explore(edit self, node: Node) {
  if not @is_promising(node.cost()) { return }

  match agreement(@sightings(node), @typed) {
    :agreed(values) => @best = Fit { values, alignments: node.alignments, cost: node.cost() }
    :disputed(name) => @branch(node, name)
  }
}

fn Search.branch(edit self, node: Node, name: Str) {
  cost = node.cost()
  var dearer = List<(Cost, Text)>()
  for candidate in @candidates(node, name) {
    may_pass = cost.is_zero() and candidate.misses == 0
    has_fallback = @best is not none or not dearer.is_empty()
    if @is_out_of_tries() and has_fallback and not may_pass { break }

    @tries += 1
    child = @choose(node, name, candidate.value)
    if child.cost() == cost {
      @explore(child)
    } else {
      dearer.push((child.cost(), candidate.value))
    }

    if not @is_promising(cost) { return }
  }

  for (child_cost, value) in dearer.sorted_by(child => child.0) {
    if @is_promising(child_cost) { @explore(@choose(node, name, value)) }
  }
}

fn Search.is_out_of_tries(self) -> Bool { @tries >= tries_for_a_smaller_update }

fn Search.is_promising(self, cost: Cost) -> Bool {
  best = @best else return true
  cost < best.cost and (cost.is_zero() or not @is_out_of_tries())
}

fn Search.choose(self, node: Node, name: Str, value: Str) -> Node {
  var child = copy node
  child.chosen[name] = value
  for at in @replies_with[name] {
    child.alignments[at] = align(@replies[at].items, @outputs[at], child.chosen)
  }

  child
}

fn Search.sightings(self, node: Node) -> List<Sighting> {
  claim every all: Values {
    if agrees(all, result) { pairs_hold(node.alignments, @replies, @outputs, all) }
  }

  var sightings = List<Sighting>()
  for at, alignment in node.alignments {
    for done, pair in alignment.pairs {
      invariant every all: Values {
        if agrees(all, sightings) {
          pairs_hold(node.alignments[..at], @replies, @outputs, all)
            and every earlier in alignment.pairs[..done] {
              pair_holds(earlier, at, @replies, @outputs, all)
            }
        }
      }

      pattern = pair.expected(@replies[at].items).pattern
      line = @outputs[at][pair.line]
      sightings.append(pattern.sightings(line, node.chosen) else panic("a pair's line fits"))
    }
  }

  sightings
}

// Returns each value with which some line fits, starting with those that suit the most lines.
fn Search.candidates(self, node: Node, name: Str) -> List<Candidate> {
  var votes = Map<Text, Int>(), voters = 0
  for at in @replies_with[name] {
    for item in @replies[at].items {
      for member in item.members {
        if not member.pattern.names().has(name) { continue }

        voters += 1
        values =
          @outputs[at].flat_map(line => member.pattern.possible_values(name, line, node.chosen))
        for value in Set.of(values) { votes.increment(value) }
      }
    }
  }

  candidates = votes.map((value, count) => Candidate { value, misses: voters - count })
  candidates.sorted_by(candidate => candidate.misses)
}
