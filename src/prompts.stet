// The prompts of an example, which mark its inputs in the manual and end its replies on a terminal.

pub type Prompt = Text where not it.is_blank()

pub data Prompts {
  primary: List<Prompt> = [],        // these ask for a new input
  continuations: List<Prompt> = [],  // these ask for the rest of an unfinished one
  questions: List<Prompt> = [],      // the primary ones that `ask=` names, where no example can end
}

pub fn Prompts.add_all(edit self, other: Prompts) {
  for prompt in other.primary { @primary.push_unique(prompt) }
  for prompt in other.continuations { @continuations.push_unique(prompt) }
  for prompt in other.questions { @questions.push_unique(prompt) }
}

// Returns the prompt that a line of the manual starts with, if it's an input. A continuation only
// counts straight after another input, since replies often have lines such as "> text".
pub fn Prompts.at_start_of(self, line: Str, follows_input: Bool) -> Prompt? {
  possible = if follows_input { @all() } else { copy @primary }
  shown = possible.filter(prompt => line.starts_with(prompt) or line == prompt.trim_end())
  copy shown.max_by(prompt => prompt.size)
}

// Returns the prompt that the last line on a terminal ends with.
pub fn Prompts.at_end_of(self, line: Str) -> Prompt? {
  shown = @all().filter(prompt => line.ends_with(prompt))
  copy shown.max_by(prompt => prompt.size)
}

fn Prompts.all(self) -> List<Prompt> { @primary + @continuations }

test "the longest prompt wins" {
  prompts = Prompts { primary: ["> ", ">>> ", "> > "] }
  expect prompts.at_end_of("a>>> ") == ">>> "
  expect prompts.at_start_of("> > a", follows_input: false) == "> > "
}
