// Writes the new lines of an outdated example. A line that still holds keeps its exact bytes.
import ./blocks { Block }
import ./example { Example, is_marker_line }
import ./fit { Fit }
import ./layout
import ./markup
import ./nesting { Html }
import ./pattern { Values }
import ./reword { reword }

// The changes to an example, by the indexes of a block and of a line in it. `values` includes those
// of the placeholders that were carried over to new lines.
pub type Revision { pub readonly values: Values, edits: Map<Int, Edits> = Map() }

type Edits { removed: Set<Int> = Set(), added_before: Map<Int, List<Text>> = Map() }

// Whether the block at this index has a reply that isn't what the manual shows.
pub spec fn has_changes_in(example: Example, fit: Fit, block_index: Int) -> Bool {
  any at, reply in example.replies { reply.block_index == block_index and fit.has_changes_in(at) }
}

// `outputs` has the real lines of the example's first replies, or of them all.
pub fn revise(example: Example, outputs: [List<Text>], fit: Fit) -> Revision {
  // New text is only taken from the replies that differ.
  claim before reword(_, new_lines, _) {
    any at, lines in outputs {
      fit.has_changes_in(at) and every line in new_lines { lines.has(line) }
    }
  }

  // Only a block with a reply that differs is edited.
  claim every block_index, _ in result.edits { has_changes_in(example, fit, block_index) }

  var revision = Revision { values: fit.values }
  for at, lines in outputs {
    invariant every block_index, _ in revision.edits { has_changes_in(example, fit, block_index) }

    if not fit.differs(at) { continue }

    edit edits = revision.edits.get_or_insert(example.replies[at].block_index, Edits {})
    plan = layout.lay_out(example.replies[at], lines, fit.alignments[at].pairs)
    edits.removed.extend(plan.stale.map(expected => expected.at))
    for group in plan.emptied_groups { edits.removed.extend([group.start, group.end - 1]) }

    stale = plan.stale.map(expected => expected.pattern)
    new_lines = plan.insertions.map(insertion => lines[insertion.line])
    for index, pattern in reword(stale, new_lines, edit revision.values) {
      before = plan.insertions[index].before
      edits.added_before.get_or_insert(before, []).push(markup.spell(pattern))
    }
  }

  revision
}

// Returns the example's blocks, with the lines that they should have.
pub fn Revision.blocks(self, example: Example) -> List<Block> {
  claim result.size == example.blocks.size
  claim every block_index, block in example.blocks {
    @edits.has(block_index) or result[block_index] == block
  }

  List.filled_by(example.blocks.size, block_index => {
    block = example.blocks[block_index]
    edits = @edits.get(block_index) else return copy block
    Block { ..block, lines: edits.lines(example, block_index) }
  })
}

fn Edits.lines(self, example: Example, block_index: Int) -> List<List<u8>> {
  block = example.blocks[block_index]
  inputs =
    Set.of(example.inputs.filter(input => input.block_index == block_index).map(input => input.at))
  var lines = List<List<u8>>(), follows_input = false
  for at in 0..=block.lines.size {
    for content in @added_before.get(at) else [] {
      is_misread = is_marker_line(content)
        or block.has_fence_on(block.line_for(content))
        or example.prompts.at_start_of(content, follows_input) is not none
      safe = without_end_marks(content, block.enclosing_html)
      lines.push(block.line_for(if is_misread { markup.empty_marker + safe } else { safe }))
      follows_input = false
    }

    if at == block.lines.size or @removed.has(at) { continue }

    // With the lines above it gone, a line such as "> text" would continue the input.
    content = block.content(block.lines[at])
    if not inputs.has(at) and example.prompts.at_start_of(content, follows_input) is not none {
      lines.push(block.line_for(markup.empty_marker + content))
    } else {
      lines.push(block.lines[at])
    }

    follows_input = inputs.has(at)
  }

  lines
}

// An end mark would end the HTML that the block is in, and the block with it.
fn without_end_marks(content: Str, around: [Html]) -> Text {
  var safe = ""
  for char in content.chars {
    if char == '>'
        and around.any(html => safe.bytes.ends_with_no_case_ascii(html.end_mark.trim_suffix(">"))) {
      safe.add(markup.empty_marker)
    }

    safe.push_char(char)
  }

  safe
}
