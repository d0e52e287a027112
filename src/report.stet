// Words the verdicts for the person who runs the checker.
import diff
import ./blocks { Block }
import ./markup
import ./verdict { Objection, Proposal, Verdict }

const context_lines = 2

pub data Tally { passed: Int = 0, updated: Int = 0, failed: Int = 0 }

pub fn Tally.add(edit self, verdict: Verdict) {
  match verdict {
    :passed => @passed += 1
    :updated(_) => @updated += 1
    :outdated(_) | :not_updated(_, _) | :broken(_) | :unreadable(_) => @failed += 1
  }
}

pub fn Tally.summary(self) -> Text {
  total = (@passed + @updated + @failed).with_noun("example", "examples")
  updated = if @updated > 0 { "{@updated} updated, " } else { "" }
  "{total}: {@passed} passed, {updated}{@failed} failed"
}

// Returns lines that are safe to print, whatever the manual and the program put in them.
pub fn describe(file: Str, blocks: [Block], verdict: Verdict) -> List<Text> {
  claim result.is_empty() == (verdict is :passed)

  lines: List<Text> = match verdict {
    :passed => []
    :outdated(proposal) => changed_blocks(file, blocks, proposal, "outdated")
    :updated(proposal) => changed_blocks(file, blocks, proposal, "updated")
    :not_updated(proposal, objection) => {
      changed_blocks(file, blocks, proposal, "not updated: {explain(objection)}")
    }
    :unreadable(mistake) => ["{file}:{mistake.line_number}: {mistake.message}"]
    :broken(breakdown) => {
      heading = "{file}:{breakdown.line_number}: {breakdown.trouble.message()}"
      [heading] + breakdown.last_lines.map(line => "    | {shortened(line)}")
    }
  }

  lines.map(line => markup.escape_unprintable(line.trim_end()))
}

fn explain(objection: Objection) -> Text {
  match objection {
    :stray_prompt => {
      "the shell prompted twice after one input; a question that takes one key isn't supported"
    }
    :error => "a command failed; if the manual should show that, add --accept-errors"
    :not_picked => "a session is updated whole, so --only has to pick each block that differs"
    :unreadable(message) => "with these changes, {message}"
    :varies => "a second run gave other replies; mark what varies with a placeholder or a gap"
    :broke(trouble) => "in a second run, {trouble.message()}"
    :not_saved => "the manual couldn't be saved"
  }
}

// Gives each block that changes a heading. If none does, the verdict still needs one.
fn changed_blocks(file: Str, blocks: [Block], proposal: Proposal, heading: Str) -> List<Text> {
  var lines = List<Text>()
  for block_index, block in blocks {
    revised = proposal.blocks[block_index]
    if revised == block { continue }

    lines.push("{file}:{block.line_number}: {heading}")
    lines.append(changes(block, revised))
  }

  if lines.is_empty() { ["{file}:{blocks[0].line_number}: {heading}"] } else { lines }
}

// Shows each change among the lines around it. An old line has its number in the manual.
fn changes(block: Block, revised: Block) -> List<Text> {
  rows = diff.lines(block.lines.join([]), revised.lines.join([]), context_lines)
  rows.filter(row => row.kind is not :collapsed).map(row => {
    number = if row.kind is :added { "" } else { "{block.number_of(row.old_line - 1)}" }
    "{number.pad_start(6)} {row.kind.mark()} {block.content(row.text)}"
  })
}

fn shortened(line: Str) -> Text {
  start = line.first_chars(200)
  if start.size < line.size { "{start}…" } else { copy line }
}
