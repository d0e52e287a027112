// Reads an opening fence, which says whether its block is an example, and how to run it.
//
// `read_fence` decides the first, and never fails, since a block with a mistake is still an
// example: it can be picked, and its session mustn't run without it. `Fence.settings` then finds
// the mistakes. An unknown word is ignored, since it may be for the program that publishes the
// manual.
import shlex
import time
import ./programs { Preset, Program, preset_for }
import ./prompts { Prompt, Prompts }

// The fence of an example's block.
pub type Fence {
  preset: Preset?,     // for its language
  given_name: Text?,   // what `session=` gives, which may be blank
  words: List<Text>?,  // as a shell would split them, or none if a quote isn't closed
}

pub data Settings {
  program: Program? = none,  // in a session, a fence needn't name one
  prompts: Prompts = Prompts {},
  timeout: Duration? = none,
  file: Text? = none,
}

pub data BadFence { message: Text }

// Returns none for a block that isn't an example, or is to be skipped. If a quote isn't closed,
// there's no telling whether `skip` is inside it, so the block isn't skipped.
pub fn read_fence(info: Str) -> Fence? {
  preset = preset_for(info.words().first() else "")

  // Most blocks can be ruled out by how their fences are written, whatever their quotes mean.
  if preset is none and not mentions_session(info) and not mentions_run(info) { return none }

  words = shlex.split(info)
  if words is some(split) and split.has("skip") { return none }

  given_name = session_name_in(info, words)
  if preset is none and given_name is none and not has_run(info, words) { return none }
  Fence { preset, given_name, words }
}

// Returns the name of the session that a fence's block belongs to.
pub fn session_of(info: Str) -> Text? {
  if mentions_session(info) { (try read_fence(info)).session() } else { none }
}

// A blank name joins no blocks.
fn Fence.session(self) -> Text? {
  name = try @given_name
  if name.is_blank() { none } else { name }
}

// Fails with the first mistake, in this order: an open quote, the session's name, the file's path,
// the prompts and time limits from left to right, and the command.
pub fn Fence.settings(self) -> Settings {
  words = @words else fail BadFence { message: "a quote in the fence isn't closed" }
  is_in_session = @session() is not none
  if @given_name is not none and not is_in_session {
    fail BadFence { message: "session= needs a name" }
  }

  // A file names no program, whatever its language or its `run=`.
  if is_in_session and value_of("file=", words) is some(path) {
    var settings = Settings { file: read_path(path) }
    settings.read_prompts_and_timeout(words)
    return settings
  }

  var settings = Settings {}
  if @preset is some(preset) {
    settings = Settings { program: preset.program, prompts: preset.prompts }
  }

  settings.read_prompts_and_timeout(words)
  if value_of("run=", words) is some(line) { settings.program = read_command(line) }

  settings
}

fn mentions_session(info: Str) -> Bool { info.contains("session=") }

fn mentions_run(info: Str) -> Bool { info.words().any(word => word.starts_with("run=")) }

// Only a `run=` that's outside quotes makes a block an example. The words as they're written rule
// out `"run=it"`, and the split ones rule out `title="how to run=it"`.
fn has_run(info: Str, words: read List<Text>?) -> Bool {
  if words is some(split) and value_of("run=", split) is none { return false }
  mentions_run(info)
}

// If a quote isn't closed, the name is read up to its own closing quote or the next space.
fn session_name_in(info: Str, words: read List<Text>?) -> Text? {
  if not mentions_session(info) { return none }
  if words is some(split) { return value_of("session=", split) }

  spaced = " {info.replace("\t", " ")}"
  rest = try spaced.cut_text(" session=").1
  if rest.get(0) is some(quote) and quote is '"' | '\'' { return copy rest[1..].cut(quote).0 }
  copy rest.cut(' ').0
}

// If a key is given twice, the last one counts.
fn value_of(key: Str, words: [Text]) -> Text? {
  word = try words.last_where(word => word.starts_with(key))
  copy word.trim_prefix(key)
}

fn Settings.read_prompts_and_timeout(edit self, words: [Text]) {
  for word in words {
    (key, some(value)) = word.cut('=') else continue
    match key {
      "prompt" => @prompts.primary.push(read_prompt(value))
      "ask" => {
        question = read_prompt(value)
        @prompts.primary.push(question)
        @prompts.questions.push(question)
      }
      "more" => @prompts.continuations.push(read_prompt(value))
      "timeout" => @timeout = read_timeout(value)
      else => {}
    }
  }
}

fn read_path(path: Str) -> Text {
  if path.is_blank() or path.starts_with("/") or path.split('/').has("..") {
    fail BadFence { message: "file= needs a path inside the example's folder" }
  }

  path
}

fn read_command(line: Str) -> Program {
  if line.is_blank() { fail BadFence { message: "run= needs a command" } }
  :command(line)
}

fn read_prompt(text: Str) -> Prompt {
  Prompt.of(text) else fail BadFence { message: "a prompt can't be blank" }
}

fn read_timeout(text: Str) -> Duration {
  if time.parse_duration(text) is some(timeout) and timeout > 0s { return timeout }
  fail BadFence { message: "timeout= needs a time above zero, such as 30s" }
}
