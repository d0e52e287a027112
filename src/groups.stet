// Gathers the blocks of each session. Any other block is a group by itself.
import ./blocks { Block }
import ./setup

// The groups are in the order of their first blocks.
pub fn gather(take blocks: List<Block>) -> List<List<Block>> {
  // No block is lost or made up.
  claim every block in blocks {
    any group in result { group.has(block) }
  }

  claim every group in result {
    every block in group { blocks.has(block) }
  }

  var groups = List<List<Block>>(), group_of = Map<Text, Int>()
  for block in take blocks {
    at = match session_of(block) {
      some(name) => group_of.get_or_insert(name, groups.size)
      none => groups.size
    }

    if at == groups.size { groups.push([block]) } else { groups[at].push(block) }
  }

  groups
}

// A blank name is a mistake, and joins no blocks.
fn session_of(block: Block) -> Text? {
  name = try setup.session_name(block.info)
  if name.is_blank() { none } else { name }
}
