// Picks blocks by the lines that --only gives. With no lines, every block is picked.
import ./blocks { Block }
import ./setup { BadSetup, read_fence }

pub type Line = Int where it >= 1, "has to be a whole number from 1"

pub data NoExample { line: Line }

pub fn is_picked(block: Block, only: [Line]) -> Bool {
  only.is_empty() or only.any(line => block.has_line(line))
}

pub fn has_pick(group: [Block], only: [Line]) -> Bool { group.any(block => is_picked(block, only)) }

// Returns the groups that have a picked block, or fails at the first line that's in no example.
pub fn picked_groups(take groups: List<List<Block>>, only: [Line]) -> List<List<Block>> {
  groups.retain(group => has_pick(group, only))
  for line in only {
    if not groups.any(group => group.any(block => block.has_line(line) and is_example(block))) {
      fail NoExample { line }
    }
  }

  groups
}

// A fence with a mistake is still an example's.
fn is_example(block: Block) -> Bool {
  fence = read_fence(block.info) catch BadSetup(_) { return true }
  fence is not none
}
