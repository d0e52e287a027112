// Reads an opening fence, which says whether its block is an example, and how to run it.
import shlex
import time
import ./crashes

pub type Prompt = Text where not it.is_blank()

pub data Setup {
  command: Text = "",
  prompts: List<Prompt> = [],
  continuations: List<Prompt> = [],  // prompts that ask for the rest of an unfinished input
  questions: List<Prompt> = [],      // those of the prompts at which an example can't end
}

// In a session, a fence may name no program, and then its command is empty.
pub data Fence { setup: Setup, timeout: Duration? = none, file: Text? = none }

pub data BadSetup { message: Text }

// Returns none for a block that isn't an example, or is to be skipped. An unknown word is ignored,
// since it may be for the program that publishes the manual.
pub fn read_fence(info: Str) -> Fence? {
  preset = preset_for(info.words().first() else "")
  session = session_name(info)
  needs_run = preset is none and session is none

  // Another block's fence may have a quote that isn't closed.
  if needs_run and not info.words().any(word => word.starts_with("run=")) { return none }

  words = shlex.split(info) else fail BadSetup { message: "a quote in the fence isn't closed" }
  if words.has("skip") { return none }

  has_run = words.any(word => word.starts_with("run="))
  if needs_run and not has_run { return none }
  if session is some(name) and name.is_blank() {
    fail BadSetup { message: "session= needs a name" }
  }

  file = if session is none { none } else { value_of("file=", words) }
  if file is some(path)
      and (path.is_blank() or path.starts_with("/") or path.split('/').has("..")) {
    fail BadSetup { message: "file= needs a path inside the example's folder" }
  }

  // A file names no program, whatever its language.
  var setup = if file is none { preset else Setup {} } else { Setup {} }, timeout: Duration? = none
  for word in words {
    (key, some(value)) = word.cut('=') else continue
    match key {
      "run" if file is none => setup.command = value
      "prompt" => setup.prompts.push(read_prompt(value))
      "ask" => {
        question = read_prompt(value)
        setup.prompts.push(question)
        setup.questions.push(question)
      }
      "more" => setup.continuations.push(read_prompt(value))
      "timeout" => timeout = read_timeout(value)
      else => {}
    }
  }

  if has_run and file is none and setup.command.is_blank() {
    fail BadSetup { message: "run= needs a command" }
  }

  Fence { setup, timeout, file }
}

// Returns none for a block that's in no session, or is to be skipped.
pub fn session_name(info: Str) -> Text? {
  if not info.contains("session=") { return none }

  words = shlex.split(info) else return session_name_despite_quote(info)
  if words.has("skip") { return none }
  value_of("session=", words)
}

fn value_of(key: Str, words: [Text]) -> Text? {
  word = try words.last_where(word => word.starts_with(key))
  copy word.trim_prefix(key)
}

// A fence with an open quote is a mistake, and its session mustn't run without it.
fn session_name_despite_quote(info: Str) -> Text? {
  spaced = " {info.replace("\t", " ")}"
  rest = try spaced.cut_text(" session=").1
  if rest.get(0) is some(quote) and quote is '"' | '\'' { return copy rest[1..].cut(quote).0 }
  copy rest.cut(' ').0
}

pub fn Setup.add_prompts(edit self, other: Setup) {
  for prompt in other.prompts { @prompts.push_unique(prompt) }
  for prompt in other.continuations { @continuations.push_unique(prompt) }
  for prompt in other.questions { @questions.push_unique(prompt) }
}

// The default shell and Python print nothing before their first prompt.
pub fn Setup.may_greet(self) -> Bool {
  @command != crashes.reporting_bash() and @command != python_without_history()
}

pub fn Setup.all_prompts(self) -> List<Prompt> { @prompts + @continuations }

// Returns the prompt that a line of the manual starts with, if it's an input. A continuation only
// counts straight after another input, since replies often have lines such as "> text".
pub fn Setup.prompt_starting(self, line: Str, follows_input: Bool) -> Prompt? {
  prompts = if follows_input { @all_prompts() } else { copy @prompts }
  shown = prompts.filter(prompt => line.starts_with(prompt) or line == prompt.trim_end())
  copy shown.max_by(prompt => prompt.size)
}

// Returns the prompt that the last line on a terminal ends with.
pub fn Setup.prompt_ending(self, line: Str) -> Prompt? {
  shown = @all_prompts().filter(prompt => line.ends_with(prompt))
  copy shown.max_by(prompt => prompt.size)
}

fn preset_for(language: Str) -> Setup? {
  match language {
    "console" | "shell-session" => Setup {
      command: crashes.reporting_bash(),
      prompts: ["$ "],
      continuations: ["> "],
    }
    "pycon" => Setup {
      command: python_without_history(),
      prompts: [">>> "],
      continuations: ["... "],
    }
    else => none
  }
}

const python_hooks: Str = embed "hooks.py"

// The hooks take the place of the user's $PYTHONSTARTUP, and then run it. Passing them by -i and -c
// would show in sys.argv and sys.flags.
fn python_without_history() -> Text {
  variables = `${PYTHONSTARTUP+"_st_startup=$PYTHONSTARTUP"} PYTHONSTARTUP=/dev/fd/3`
  "exec env {variables} python3 -q 3<<'END'\nexec(r'''{python_hooks}''', \{})\nEND"
}

fn read_prompt(text: Str) -> Prompt {
  Prompt.of(text) else fail BadSetup { message: "a prompt can't be blank" }
}

fn read_timeout(text: Str) -> Duration {
  if time.parse_duration(text) is some(timeout) and timeout > 0s { return timeout }
  fail BadSetup { message: "timeout= needs a time above zero, such as 30s" }
}
