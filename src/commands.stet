// Finds the simple commands in a shell's input, and which of them the input tests. It follows
// bash's quotes and nesting, but doesn't know about aliases or here-documents.

pub data Command {
  key: Text,
  is_tested: Bool = false,      // by `if`, `while`, `until`, `!`, `&&` or `||`, at any depth
  is_negated: Bool = false,     // by `!`, at any depth
  ends_pipeline: Bool = false,  // it's the last simple command among several that pipes join
}

const key_ends = ascii_set("<>`;&|()\\#\t\n")
const key_leftovers = ascii_set(" $'0123456789")

// Returns the start of a command, as far as bash spells it the way that it was typed.
pub fn key_of(command: Str) -> Text {
  start = command[..(command.find_in(key_ends) else command.size)]
  start.trim_end_chars(key_leftovers).words().list().join(" ")
}

pub fn commands_in(input: Str) -> List<Command> {
  var reader = Reader {}, rest = input
  while not rest.is_empty() {
    size = token_size(rest, is_quoted: reader.level.closer == "\"")
    reader.read_token(rest[..size], rest)
    rest = rest[size..]
  }

  reader.end_pipeline(is_tested: false)
  reader.commands
}

// Whether the line just starts a program, which can then take the place of the shell. If in doubt,
// it says no.
pub fn is_one_program(line: Str) -> Bool {
  if line.words().any(word => word is "." | "!" | "command" | "eval" | "exec") { return false }

  var is_quoted = false, rest = line
  while not rest.is_empty() {
    token = rest[..token_size(rest, is_quoted)]
    if token is "$(" | "`" or (not is_quoted and operators.has(token[0])) { return false }
    if token == "\"" { is_quoted = not is_quoted }
    rest = rest[token.size..]
  }

  true
}

const operators = ascii_set(";&|()#\n")
const word_ends = ascii_set(" \t\n;&|()<>`$\"'\\")
const pairs: List<Text> = ["&&", "||", "|&", ">&", "<&", "&>", ">|", "$(", "$#", "()"]

fn token_size(text: Str, is_quoted: Bool) -> Int {
  if text.starts_with("\\") { return text.first_chars(2).size }
  if pairs.any(pair => text.starts_with(pair)) { return 2 }

  match text[0] {
    '\'' if not is_quoted => text[1..].find('\'').map(at => at + 2) else text.size
    '#' if not is_quoted => text.find_or_end('\n')
    else => max(text.find_in(word_ends) else text.size, 1)
  }
}

type Reader { commands: List<Command> = [], level: Level = Level {}, outer: List<Level> = [] }

// A compound command, a substitution or a quotation that's still open.
data Level { closer: Text = "", is_condition: Bool = false, pipeline: Pipeline = Pipeline {} }

data Pipeline {
  start: Int = 0,  // among the commands
  last_simple: Int? = none,
  has_pipe: Bool = false,
  is_negated: Bool = false,
  wants_command: Bool = true,  // so the next word is a command's first, or a keyword
}

// `rest` is the input from the token on.
fn Reader.read_token(edit self, token: Str, rest: Str) {
  is_word = not word_ends.has(token[0])
  if token == @level.closer and (@level.pipeline.wants_command or not is_word) { return @close() }
  if @level.closer == "\"" and token is not "$(" | "`" { return }

  match token {
    " " | "\t" => {}
    "$(" | "`" | "\"" => {
      @continue_command(rest)
      @open(if token == "$(" { ")" } else { token }, wants_command: token != "\"")
    }
    "(" => @open(")")
    "()" => @define_function()
    "\{" if @follows_function_name() => {
      @define_function()
      @open("}")
    }
    "&&" | "||" => @end_pipeline(is_tested: true)
    "|" | "|&" => {
      @level.pipeline.has_pipe = true
      @level.pipeline.wants_command = true
    }
    "\n" if @level.pipeline.wants_command => {}
    // A parenthesis that closes nothing ends a pattern of `case`.
    ";" | "&" | "\n" | ")" => @end_pipeline(is_tested: false)
    else => if @level.pipeline.wants_command { @read_first_word(token, rest) }
  }
}

fn Reader.read_first_word(edit self, word: Str, rest: Str) {
  match word {
    "if" => @open("fi", is_condition: true)
    "while" | "until" => @open("done", is_condition: true)
    "for" | "select" => @open("done", wants_command: false)
    "case" => @open("esac", wants_command: false)
    "\{" => @open("}")
    "elif" => @level.is_condition = true
    "then" | "do" | "else" => @level.is_condition = false
    "!" => @level.pipeline.is_negated = true
    "time" => {}
    else => if not word.starts_with("#") { @continue_command(rest) }
  }
}

fn Reader.continue_command(edit self, rest: Str) {
  if not replace(edit @level.pipeline.wants_command, false) { return }
  @level.pipeline.last_simple = @commands.size
  @commands.push(Command { key: key_of(rest) })
}

fn Reader.follows_function_name(self) -> Bool {
  @level.pipeline.last_simple is some(at) and @commands[at].key.starts_with("function ")
}

// What looked like a command was the name of a new function.
fn Reader.define_function(edit self) {
  @commands.truncate(@level.pipeline.start)
  @level.pipeline = Pipeline { start: @commands.size }
}

fn Reader.open(edit self, closer: Str, is_condition: Bool = false, wants_command: Bool = true) {
  @level.pipeline.wants_command = false
  inner = Level {
    closer,
    is_condition,
    pipeline: Pipeline { start: @commands.size, wants_command },
  }

  @outer.push(replace(edit @level, inner))
}

fn Reader.close(edit self) {
  @end_pipeline(is_tested: false)
  @level = @outer.pop() else panic("no token closes the outermost level")
}

fn Reader.end_pipeline(edit self, is_tested: Bool) {
  pipeline = replace(edit @level.pipeline, Pipeline { start: @commands.size })
  if pipeline.has_pipe and pipeline.last_simple is some(at) { @commands[at].ends_pipeline = true }
  if not (is_tested or pipeline.is_negated or @level.is_condition) { return }

  for edit command in @commands[pipeline.start..] {
    command.is_tested = true
    if pipeline.is_negated { command.is_negated = true }
  }
}
