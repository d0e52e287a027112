// Gathers the blocks of each session. Any other block stands by itself.
import ./blocks { Block }
import ./fences

// Each list is one example, or one block that's no example. They're in the order of their first
// blocks.
pub fn gather(take blocks: List<Block>) -> List<List<Block>> {
  // No block is lost or made up.
  claim every block in blocks {
    any fellows in result { fellows.has(block) }
  }

  claim every fellows in result {
    every block in fellows { blocks.has(block) }
  }

  // No session is split between two lists.
  claim every at, fellows in result {
    every other in result[..at] {
      every block in fellows {
        every earlier in other {
          session_of(block) is none or session_of(block) != session_of(earlier)
        }
      }
    }
  }

  var gathered = List<List<Block>>(), index_of = Map<Text, Int>()
  for block in take blocks {
    invariant every index, fellows in gathered {
      every member in fellows {
        if session_of(member) is some(name) { index_of.get(name) == index }
      }
    }

    at = match session_of(block) {
      some(name) => index_of.get_or_insert(name, gathered.size)
      none => gathered.size
    }

    if at == gathered.size { gathered.push([block]) } else { gathered[at].push(block) }
  }

  gathered
}

fn session_of(block: Block) -> Text? { fences.session_of(block.info) }
