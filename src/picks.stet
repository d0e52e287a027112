// Picks blocks by the lines that --only gives. With no lines, every block is picked.
import ./blocks { Block }
import ./fences { read_fence }

pub type Line = Int where it >= 1, "has to be a whole number from 1"

pub data NoExample { line: Line }

// Whether the user asked for the block, by giving no line, or one from its first fence to its last.
pub spec fn is_asked_for(block: Block, only: [Line]) -> Bool {
  fences = if block.has_closing_fence { 2 } else { 1 }
  only.size == 0 or any line in only { 0 <= line - block.line_number < block.lines.size + fences }
}

pub spec fn has_pick(blocks: [Block], only: [Line]) -> Bool {
  any block in blocks { is_asked_for(block, only) }
}

pub fn is_picked(block: Block, only: [Line]) -> Bool {
  claim result == is_asked_for(block, only)

  only.is_empty() or only.any(line => block.has_line(line))
}

// Takes what `sessions.gather` returns. Keeps each session or lone block that has a pick, or fails
// at the first line that's in no example.
pub fn keep_picked(take gathered: List<List<Block>>, only: [Line]) -> List<List<Block>> {
  claim if succeeds {
    result == (old gathered).filter(blocks => has_pick(blocks, only))
  }

  gathered.retain(blocks => blocks.any(block => is_picked(block, only)))
  for line in only {
    if not gathered.any(blocks => blocks.any(block => block.has_line(line) and is_example(block))) {
      fail NoExample { line }
    }
  }

  gathered
}

// A fence with a mistake is still an example's.
fn is_example(block: Block) -> Bool { read_fence(block.info) is not none }
