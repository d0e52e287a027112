import ./blocks { find_blocks }
import ./example { Example, read_example }

// Reads a console example whose lines are separated by bars. "|# " ends a block, and the rest of
// its line is the next one's fence.
pub fn example_of(lines: Str, info: Str = "console") -> Example {
  document = "```{info}\n{lines.replace("|# ", "|```|```").replace("|", "\n")}\n```\n"
  read_example(find_blocks(document)) else panic("it's an example")
}
