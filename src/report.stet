// Words the verdicts for the person who runs the checker.
import ./blocks { Block }
import ./markup
import ./verdict { Verdict }

pub data Tally { passed: Int = 0, failed: Int = 0 }

pub fn Tally.add(edit self, verdict: Verdict) {
  if verdict is :passed { @passed += 1 } else { @failed += 1 }
}

pub fn Tally.summary(self) -> Text {
  "{(@passed + @failed).with_noun("example", "examples")}: {@passed} passed, {@failed} failed"
}

// Returns lines that are safe to print, whatever the manual and the program put in them.
pub fn describe(file: Str, block: Block, verdict: Verdict) -> List<Text> {
  lines: List<Text> = match verdict {
    :passed => []
    :outdated => ["{file}:{block.line_number}: outdated"]
    :unreadable(mistake) => ["{file}:{mistake.line_number}: {mistake.message}"]
    :broken(breakdown) => {
      heading = "{file}:{breakdown.line_number}: {breakdown.trouble.message()}"
      [heading] + breakdown.last_lines.map(line => "    | {shortened(line)}")
    }
  }

  lines.map(line => markup.escape_unprintable(line.trim_end()))
}

fn shortened(line: Str) -> Text {
  start = line.first_chars(200)
  if start.size < line.size { "{start}…" } else { copy line }
}
