// Gathers the blocks of each session. Any other block is a group by itself.
import ./blocks { Block }
import ./setup

// The groups are in the order of their first blocks.
pub fn gather(take blocks: List<Block>) -> List<List<Block>> {
  // No block is lost or made up.
  claim every block in blocks {
    any group in result { group.has(block) }
  }

  claim every group in result {
    every block in group { blocks.has(block) }
  }

  // No session is split between two groups.
  claim every at, group in result {
    every other in result[..at] {
      every block in group {
        every earlier in other {
          session_of(block) is none or session_of(block) != session_of(earlier)
        }
      }
    }
  }

  var groups = List<List<Block>>(), group_of = Map<Text, Int>()
  for block in take blocks {
    invariant every index, group in groups {
      every member in group {
        if session_of(member) is some(name) { group_of.get(name) == index }
      }
    }

    at = match session_of(block) {
      some(name) => group_of.get_or_insert(name, groups.size)
      none => groups.size
    }

    if at == groups.size { groups.push([block]) } else { groups[at].push(block) }
  }

  groups
}

// A blank name is a mistake, and joins no blocks.
fn session_of(block: Block) -> Text? {
  name = try setup.session_name(block.info)
  if name.is_blank() { none } else { name }
}
