// Checks an alignment that's about to let an example pass. The aligner counts its cost apart from
// its pairs, so a slip there could otherwise pass a wrong reply. This shares no code with it.
import ./align { Pair }
import ./example { Item }

// Whether the pairs leave nothing over: each expected line has a real line of its own, in the
// items' order, and every other real line is where the manual has a gap. Whether a pair's two
// lines fit each other isn't asked here.
pub fn is_complete(items: [Item], line_count: Int, pairs: [Pair]) -> Bool {
  start = Pair { item: -1, member: 0, line: -1 }
  end = Pair { item: items.size, member: 0, line: line_count }
  path = [start] + pairs + [end]
  pairs_each_member_once(items, pairs)
    and every at in 1..path.size { may_follow(items, path[at - 1], path[at]) }
}

fn pairs_each_member_once(items: [Item], pairs: [Pair]) -> Bool {
  paired = Set.of(pairs.map(pair => (pair.item, pair.member)))
  pairs.size == items.sum(item => item.members.size) and every index, item in items {
    every member in 0..item.members.size { paired.has((index, member)) }
  }
}

fn may_follow(items: [Item], previous: Pair, next: Pair) -> Bool {
  if next.item < previous.item or next.line <= previous.line { return false }
  next.line == previous.line + 1
    or any at in previous.item + 1..next.item { items[at].kind is :gap }
}
