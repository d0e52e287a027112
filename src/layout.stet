// Decides which real lines an update writes out, and where. The author's gaps and unordered groups
// stay, and a line that has changed is replaced, even if a gap beside it could hide the change. But
// of the lines that a gap could cover, at most one is written for each stale line.
import ./align { Pair, align_by }
import ./example { Expected, Item, Reply }
import ./likeness { Likeness, Vocabulary }

pub data Layout {
  stale: List<Expected> = [],
  insertions: List<Insertion> = [],  // in the order of their real lines
  emptied_groups: List<Item> = [],
}

// A real line, and the line of the block that it goes before.
pub data Insertion { line: Int, before: Int }

// The two ends of a reply hold the lines beside them in place, as a kept line does.
const start_anchor = Pair { item: -1, member: 0, line: -1 }

fn end_anchor(items: [Item], line_count: Int) -> Pair {
  Pair { item: items.size, member: 0, line: line_count }
}

// `kept` has the pairs whose lines fit.
pub fn lay_out(reply: Reply, lines: [Text], kept: [Pair]) -> Layout {
  items = reply.items
  kept_lines = Set.of(kept.map(pair => pair.line))
  anchors = drawn_in(items, lines.size, kept_lines, with_successors(items, lines, kept))

  var layout = Layout {}, previous = start_anchor
  for anchor in anchors {
    layout.place_between(reply, previous, anchor)
    if not kept_lines.has(anchor.line) { layout.insert(anchor.line, anchor.expected(items).at) }
    previous = anchor
  }

  layout.place_between(reply, previous, end_anchor(items, lines.size))

  kept_places = Set.of(kept.map(pair => pair.expected(items).at))
  filled_places = Set.of(layout.insertions.map(insertion => insertion.before))
  for item in items {
    stale = item.members.filter(member => not kept_places.has(member.at))
    layout.stale.extend(stale)

    is_refilled =
      filled_places.has(item.end - 1) or stale.any(member => filled_places.has(member.at))
    is_emptied = not stale.is_empty() and stale.size == item.members.size and not is_refilled
    if item.kind is :unordered and is_emptied { layout.emptied_groups.push(item) }
  }

  layout
}

fn Layout.insert(edit self, line: Int, before: Int) { @insertions.push(Insertion { line, before }) }

// Places the real lines between two anchors. Stale lines next to an anchor are replaced one for
// one. The rest are left to a gap, or else join a group, since they may come in any order too.
fn Layout.place_between(edit self, reply: Reply, previous: Pair, next: Pair) {
  first = previous.line + 1
  if previous.item == next.item {
    for line in first..next.line { @insert(line, reply.items[next.item].end - 1) }
    return
  }

  between = reply.items[previous.item + 1..next.item]
  group_before = end_of_group(reply, previous.item)
  leading = between.find_where(item => item.kind is not :line)
    else if group_before is none { between.size } else { 0 }
  trailing = between[leading..].reversed().find_where(item => item.kind is not :line)
    else between.size - leading

  head = min(leading, next.line - first)
  tail = min(trailing, next.line - first - head)
  for at in 0..head { @insert(first + at, between[at].start) }

  if not between.any(item => item.kind is :gap) {
    group_between = between.first_where(item => item.kind is :unordered).map(group => group.end - 1)
    group = group_between else group_before else end_of_group(reply, next.item)
    before = group else reply.items.get(next.item)?.start else reply.end
    for line in first + head..next.line - tail { @insert(line, before) }
  }

  for back in reverse 1..=tail {
    @insert(next.line - back, between[between.size - back].start)
  }
}

// Returns the line of the item's {{end}}, if it's a group.
fn end_of_group(reply: Reply, index: Int) -> Int? {
  item = try reply.items.get(index)
  if item.kind is :unordered { item.end - 1 } else { none }
}

// Adds pairs for stale lines and the real lines that are most like them. Without gaps or groups
// those would make no difference, since each real line is then written, in order.
fn with_successors(items: [Item], lines: [Text], kept: [Pair]) -> List<Pair> {
  is_complete = kept.size == items.sum(item => item.members.size)
  if is_complete or items.all(item => item.kind is :line) { return copy kept }

  line_of = Map.of(kept, pair => ((pair.item, pair.member), pair.line))
  kept_lines = Set.of(kept.map(pair => pair.line))
  vocabularies = lines.map(line => Vocabulary.of_line(line))
  align_by(items, lines.size, (item, member) => {
    if line_of.get((item, member)) is some(line) { return [line] }

    // A successor has to lie between the kept lines around it, so that it displaces none of them.
    start = kept[..kept.partition_point(pair => pair.item < item)].last()?.line else -1
    end = kept.get(kept.partition_point(pair => pair.item <= item))?.line else lines.size
    wanted = Vocabulary.of_pattern(items[item].members[member].pattern)

    var closest = List<Int>(), best: Likeness? = none
    for line in start + 1..end {
      if kept_lines.has(line) { continue }

      likeness = wanted.likeness(vocabularies[line]) else continue
      if best is some(record) and likeness < record { continue }
      if best != likeness { closest.clear() }
      best = likeness
      closest.push(line)
    }

    closest
  }).pairs
}

// Every real line between two anchors is written, unless a gap lies between them. So where that
// would take more lines than are stale, this moves a successor to the farthest line that it may
// have.
fn drawn_in(items: [Item], line_count: Int, kept_lines: Set<Int>, pairs: [Pair]) -> List<Pair> {
  var unpaired = items.map(item => Int(item.members.size))
  for pair in pairs { unpaired[pair.item] -= 1 }

  var anchors = [start_anchor] + pairs + [end_anchor(items, line_count)], start = 0
  for end in 1..=anchors.size {
    if end < anchors.size and not has_gap(items, anchors[end - 1], anchors[end]) { continue }

    // Between two gaps there may be nothing but successors, and then the first one stays.
    var first_fixed: Int? = none, last_fixed = start
    for at in start..end {
      line = anchors[at].line
      if 0 <= line < line_count and not kept_lines.has(line) { continue }
      first_fixed = first_fixed else at
      last_fixed = at
    }

    var room = 0
    for at in reverse start..(first_fixed else start) {
      draw_toward(anchors[at + 1], edit anchors[at], edit unpaired, edit room)
    }

    for at in last_fixed + 1..end {
      draw_toward(anchors[at - 1], edit anchors[at], edit unpaired, edit room)
    }

    start = end
  }

  copy anchors[1..anchors.size - 1]
}

fn has_gap(items: [Item], previous: Pair, next: Pair) -> Bool {
  any at in previous.item + 1..next.item { items[at].kind is :gap }
}

// Each stale line that has no successor makes room for one real line. `unpaired` counts those of
// each item until they're passed, and `room` counts those that have been passed and not yet
// replaced.
fn draw_toward(neighbor: Pair, edit successor: Pair, edit unpaired: [Int], edit room: Int) {
  for item in min(neighbor.item, successor.item)..=max(neighbor.item, successor.item) {
    if edit unpaired.get(item) is some(count) { room += replace(edit count, 0) }
  }

  offset = successor.line - neighbor.line
  between = min(offset.abs() - 1, room)
  room -= between
  successor.line = neighbor.line + offset.sign() * (between + 1)
}
