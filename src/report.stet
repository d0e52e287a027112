// Words the verdicts for the person who runs the checker.
import diff
import ./blocks { Block }
import ./markup
import ./verdict { Verdict }

const context_lines = 2

pub data Tally { passed: Int = 0, failed: Int = 0 }

pub fn Tally.add(edit self, verdict: Verdict) {
  if verdict is :passed { @passed += 1 } else { @failed += 1 }
}

pub fn Tally.summary(self) -> Text {
  "{(@passed + @failed).with_noun("example", "examples")}: {@passed} passed, {@failed} failed"
}

// Returns lines that are safe to print, whatever the manual and the program put in them.
pub fn describe(file: Str, block: Block, verdict: Verdict) -> List<Text> {
  lines: List<Text> = match verdict {
    :passed => []
    :outdated(proposed) => ["{file}:{block.line_number}: outdated"] + changes(block, proposed)
    :unreadable(mistake) => ["{file}:{mistake.line_number}: {mistake.message}"]
    :broken(breakdown) => {
      heading = "{file}:{breakdown.line_number}: {breakdown.trouble.message()}"
      [heading] + breakdown.last_lines.map(line => "    | {shortened(line)}")
    }
  }

  lines.map(line => markup.escape_unprintable(line.trim_end()))
}

// Shows each change among the lines around it. An old line has its number in the manual.
fn changes(block: Block, proposed: [List<u8>]) -> List<Text> {
  rows = diff.lines(block.lines.join([]), proposed.join([]), context_lines)
  rows.filter(row => row.kind is not :collapsed).map(row => {
    number = if row.kind is :added { "" } else { "{block.number_of(row.old_line - 1)}" }
    "{number.pad_start(6)} {row.kind.mark()} {block.content(row.text)}"
  })
}

fn shortened(line: Str) -> Text {
  start = line.first_chars(200)
  if start.size < line.size { "{start}…" } else { copy line }
}
