// Reads an opening fence, which says whether its block is an example, and how to run it.
import shlex
import time
import ./programs { Program, preset_for }
import ./prompts { Prompt, Prompts }

pub data Fence {
  program: Program? = none,  // in a session, a fence needn't name one
  prompts: Prompts = Prompts {},
  timeout: Duration? = none,
  file: Text? = none,
}

pub data BadSetup { message: Text }

// Returns none for a block that isn't an example, or is to be skipped. An unknown word is ignored,
// since it may be for the program that publishes the manual.
pub fn read_fence(info: Str) -> Fence? {
  preset = preset_for(info.words().first() else "")
  session = session_name(info)
  needs_run = preset is none and session is none

  // Another block's fence may have a quote that isn't closed.
  if needs_run and not info.words().any(word => word.starts_with("run=")) { return none }

  words = shlex.split(info) else fail BadSetup { message: "a quote in the fence isn't closed" }
  if words.has("skip") { return none }

  has_run = words.any(word => word.starts_with("run="))
  if needs_run and not has_run { return none }
  if session is some(name) and name.is_blank() {
    fail BadSetup { message: "session= needs a name" }
  }

  file = if session is none { none } else { value_of("file=", words) }
  if file is some(path)
      and (path.is_blank() or path.starts_with("/") or path.split('/').has("..")) {
    fail BadSetup { message: "file= needs a path inside the example's folder" }
  }

  // A file names no program, whatever its language.
  var fence = Fence { file }
  if file is none and preset is some(usual) {
    fence = Fence { program: usual.program, prompts: usual.prompts }
  }

  for word in words {
    (key, some(value)) = word.cut('=') else continue
    match key {
      "run" if file is none => fence.program = :command(value)
      "prompt" => fence.prompts.primary.push(read_prompt(value))
      "ask" => {
        question = read_prompt(value)
        fence.prompts.primary.push(question)
        fence.prompts.questions.push(question)
      }
      "more" => fence.prompts.continuations.push(read_prompt(value))
      "timeout" => fence.timeout = read_timeout(value)
      else => {}
    }
  }

  if fence.program is some(:command(line)) and line.is_blank() {
    fail BadSetup { message: "run= needs a command" }
  }

  fence
}

// Returns none for a block that's in no session, or is to be skipped.
pub fn session_name(info: Str) -> Text? {
  if not info.contains("session=") { return none }

  words = shlex.split(info) else return session_name_despite_quote(info)
  if words.has("skip") { return none }
  value_of("session=", words)
}

fn value_of(key: Str, words: [Text]) -> Text? {
  word = try words.last_where(word => word.starts_with(key))
  copy word.trim_prefix(key)
}

// A fence with an open quote is a mistake, and its session mustn't run without it.
fn session_name_despite_quote(info: Str) -> Text? {
  spaced = " {info.replace("\t", " ")}"
  rest = try spaced.cut_text(" session=").1
  if rest.get(0) is some(quote) and quote is '"' | '\'' { return copy rest[1..].cut(quote).0 }
  copy rest.cut(' ').0
}

fn read_prompt(text: Str) -> Prompt {
  Prompt.of(text) else fail BadSetup { message: "a prompt can't be blank" }
}

fn read_timeout(text: Str) -> Duration {
  if time.parse_duration(text) is some(timeout) and timeout > 0s { return timeout }
  fail BadSetup { message: "timeout= needs a time above zero, such as 30s" }
}
