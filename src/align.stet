// Aligns the lines that a reply should have with those that it has. The alignment keeps as many of
// the expected lines as any can, and of those leaves the fewest real lines unexplained.
import ./example { Expected, Item }
import ./matching { Candidates, Matching }
import ./pattern { Values }

// A member of an item, and the real line that it stands for.
pub data Pair { item: Int, member: Int, line: Int }

// How many expected lines have no real one, and how many real lines no item accounts for.
pub data Cost { removed: Int = 0, added: Int = 0 }

pub Cost is Ordered

pub data Alignment { pairs: List<Pair>, cost: Cost }  // The pairs are in the order of their lines.

pub fn Cost.is_zero(self) -> Bool { @removed == 0 and @added == 0 }

pub fn Pair.expected(self, items: [Item]) -> read Expected { items[@item].members[@member] }

// Pairs each pattern only with a line that fits it.
pub fn align(items: [Item], lines: [Text], values: Values) -> Alignment {
  // Lines that fit at either end are part of some best alignment, and usually that's all of them.
  room = min(items.size, lines.size)
  var head = 0, tail = 0
  while head < room and is_line_for(items[head], lines[head], values) { head += 1 }
  while head + tail < room
      and is_line_for(items[items.size - 1 - tail], lines[lines.size - 1 - tail], values) {
    tail += 1
  }

  middle = align_middle(items[head..items.size - tail], lines[head..lines.size - tail], values)
  var pairs = List.filled_by(head, at => Pair { item: at, member: 0, line: at })
  for pair in middle.pairs {
    pairs.push(Pair { ..pair, item: head + pair.item, line: head + pair.line })
  }

  for back in reverse 1..=tail {
    pairs.push(Pair { item: items.size - back, member: 0, line: lines.size - back })
  }

  Alignment { pairs, cost: middle.cost }
}

// `lines_for` returns the lines that a member of an item may be paired with, in rising order.
pub fn align_by(items: [Item], line_count: Int, lines_for: fn(Int, Int) -> List<Int>) -> Alignment {
  var table = Table.new(line_count), groups = Map<Int, Candidates>()
  for index, item in items {
    match item.kind {
      :line => table.add_line(index, lines_for(index, 0))
      :gap => table.add_gap()
      :unordered => {
        var candidates = Candidates()
        for member in 0..item.members.size {
          for line in lines_for(index, member) { candidates.get_or_insert(line, []).push(member) }
        }

        table.add_group(index, item.members.size, candidates)
        groups[index] = candidates
      }
    }
  }

  best = table.best_before(line_count)
  pairs = table.steps_of(best).flat_map(step => step.pairs(groups))
  removed = items.sum(item => item.members.size) - best.kept
  Alignment { pairs, cost: Cost { removed, added: line_count - best.explained } }
}

fn is_line_for(item: Item, line: Str, values: Values) -> Bool {
  item.kind is :line and item.members[0].pattern.fits(line, values)
}

fn align_middle(items: [Item], lines: [Text], values: Values) -> Alignment {
  var places = Map<Text, List<Int>>()
  for at, line in lines { places.get_or_insert(line, []).push(at) }

  align_by(items, lines.size, (item, member) => {
    pattern = items[item].members[member].pattern
    if pattern.fill(values) is some(text) { return copy places.get(text) else [] }

    var fitting = List<Int>()
    for at, line in lines {
      if pattern.fits(line, values) { fitting.push(at) }
    }

    fitting
  })
}

// A way to align some items with some lines. `explained` counts kept lines and those in gaps.
data Partial { kept: Int = 0, explained: Int = 0, last_step: Int? = none }

// An item that has its pairs among the lines `start..end`.
data Step { item: Int, start: Int, end: Int, previous: Int? }

// For each number of lines, the best way to align the items so far with that many. `tree` is a
// Fenwick tree of maxima, so an expected line only costs time for the real lines that it fits.
type Table { tree: List<Partial>, steps: List<Step> = [] }

fn Partial.beats(self, other: Partial) -> Bool {
  (@kept, @explained) > (other.kept, other.explained)
}

fn Table.new(line_count: Int) -> Table { Table { tree: List.filled(line_count + 1, Partial {}) } }

fn Table.best_before(self, end: Int) -> Partial {
  var best = Partial {}, node = end
  while node > 0 {
    if not best.beats(@tree[node]) { best = @tree[node] }
    node -= node & -node
  }

  best
}

fn Table.offer(edit self, end: Int, partial: Partial) {
  var node = end
  while node < @tree.size and partial.beats(@tree[node]) {
    @tree[node] = partial
    node += node & -node
  }
}

// Offers `before`, followed by `count` pairs for an item among the lines `start..end`.
fn Table.offer_step(edit self, before: Partial, item: Int, start: Int, end: Int, count: Int) {
  after = Partial {
    kept: before.kept + count,
    explained: before.explained + count,
    last_step: @steps.size,
  }

  if not after.beats(@best_before(end)) { return }
  @steps.push(Step { item, start, end, previous: before.last_step })
  @offer(end, after)
}

// Returns the indexes of the lines at which it's worth starting an item, each with the best way to
// get there. A later start is only worth it if the items so far do better with the extra lines.
fn Table.starts_among(self, lines: [Int]) -> List<(Int, Partial)> {
  var starts = List<(Int, Partial)>()
  for at, line in lines {
    before = @best_before(line)
    if starts.last() is some((_, earlier)) and not before.beats(earlier) { continue }
    starts.push((at, before))
  }

  starts
}

fn Table.add_line(edit self, item: Int, lines: [Int]) {
  for (at, before) in @starts_among(lines) {
    @offer_step(before, item, lines[at], lines[at] + 1, 1)
  }
}

fn Table.add_gap(edit self) {
  for end in 1..@tree.size {
    before = @best_before(end - 1)
    @offer(end, Partial { ..before, explained: before.explained + 1 })
  }
}

fn Table.add_group(edit self, item: Int, member_count: Int, candidates: Candidates) {
  lines = candidates.keys().sorted()
  for (first, before) in @starts_among(lines) {
    var matching = Matching()
    for line in lines[first..] {
      if matching.size() == member_count { break }
      if matching.add(line, candidates) {
        @offer_step(before, item, lines[first], line + 1, matching.size())
      }
    }
  }
}

fn Table.steps_of(self, partial: Partial) -> List<Step> {
  var steps = List<Step>(), next = partial.last_step
  while next is some(at) {
    steps.push(@steps[at])
    next = @steps[at].previous
  }

  steps.reversed()
}

fn Step.pairs(self, groups: Map<Int, Candidates>) -> List<Pair> {
  candidates = groups.get(@item) else return [Pair { item: @item, member: 0, line: @start }]
  var matching = Matching()
  for line in @start..@end { _ = matching.add(line, candidates) }

  pairs = matching.line_of_member.map((member, line) => Pair { item: @item, member, line })
  pairs.sorted_by(pair => pair.line)
}
