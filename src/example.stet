// Reads blocks as an example: what to type, and the replies to expect. A `block_index` is a
// position among its blocks, and lines are counted from that block's first, which is 0.
import system
import ./blocks { Block }
import ./fences { BadFence, Settings, read_fence }
import ./markup
import ./pattern { Pattern }
import ./programs { Program }
import ./prompts { Prompt, Prompts }

pub data Example {
  blocks: List<Block>,
  program: Program,
  prompts: Prompts,
  inputs: List<Input>,
  replies: List<Reply>,  // the program's greeting, and then one for each input
  files: List<File>,
}

// It's written once that many replies have ended, so with none, before the program starts.
pub data File { path: Text, bytes: List<u8>, line_number: Int, replies_before: Int }

pub data Input { prompt: Prompt, pattern: Pattern, block_index: Int, at: Int }

// `end` is the line after its last item. Blank lines from there on just separate the inputs.
pub data Reply { items: List<Item> = [], block_index: Int, end: Int, timeout: Duration? = none }

pub type ItemKind = line | gap | unordered

// A line has one member and a gap has none. An unordered group's lines include its two markers.
pub data Item { kind: ItemKind, members: List<Expected> = [], start: Int, end: Int }

pub data Expected { pattern: Pattern, at: Int }

pub data Mistake { line_number: Int, message: Text }

// Takes one block, or those of a session. Returns none for a block that isn't an example.
pub fn read_example(blocks: [Block]) -> Example? {
  claim if succeeds and result is some(found) {
    found.blocks == blocks and every block in blocks { block.has_closing_fence }
  }

  var all_settings = List<Settings>()
  for block in blocks {
    fence = try read_fence(block.info)
    settings = fence.settings() catch BadFence(bad) { fail fence_mistake(block, bad.message) }
    if not block.is_closed() { fail fence_mistake(block, "this fence is never closed") }

    all_settings.push(settings)
  }

  program = shared_program(blocks, all_settings)
  prompts = shared_prompts(all_settings)
  last = all_settings.find_last_where(settings => settings.file is none)
  var example = Example { blocks, program, prompts, inputs: [], replies: [], files: [] }
  for block_index, settings in all_settings {
    match settings.file {
      some(path) => example.files.push(read_file(blocks[block_index], path, example.replies.size))
      none => example.read_block(block_index, settings.timeout, is_last: block_index == last)
    }
  }

  check_names(example)
  example
}

// The line number of the fence that starts the program.
pub fn Example.line_number(self) -> Int { @blocks[@replies[0].block_index].line_number }

// Returns the placeholders' names, once for each use.
pub fn Reply.names(self) -> List<Text> {
  @items.flat_map(item => item.members.flat_map(member => member.pattern.names()))
}

pub fn Reply.lines_with(self, words: Str) -> List<Pattern> {
  patterns = @items.flat_map(item => item.members.map(member => copy member.pattern))
  patterns.filter(pattern => pattern.mentions(words))
}

pub fn is_marker_line(content: Str) -> Bool {
  [markup.gap_marker, markup.unordered_marker, markup.end_marker].has(content.trim())
}

// The first block that isn't a file names the program, and a later one names the same or none.
fn shared_program(blocks: [Block], all_settings: [Settings]) -> Program {
  first = all_settings.first_where(settings => settings.file is none)
  program = first?.program else fail fence_mistake(blocks[0], "this session names no program")
  for block_index, settings in all_settings {
    if settings.program is some(named) and named != program {
      fail fence_mistake(blocks[block_index], "this session already runs another program")
    }
  }

  program
}

// Any fence's prompts hold for the whole session. The first is the one that a report expects, so
// those of the fence that names the program come before a file's.
fn shared_prompts(all_settings: [Settings]) -> Prompts {
  first = all_settings.first_where(settings => settings.file is none)
  var prompts = copy first?.prompts else Prompts {}
  for settings in all_settings { prompts.add_all(settings.prompts) }

  prompts
}

// Adds a block's inputs and replies. Only the first that isn't a file has a greeting.
fn Example.read_block(edit self, block_index: Int, timeout: Duration?, is_last: Bool) {
  block = @blocks[block_index]
  inputs = read_inputs(block, block_index, @prompts)
  first_input = inputs.first()?.at else block.lines.size
  if @replies.is_empty() {
    // Taking all of such a block for a greeting would have an update erase it.
    if inputs.is_empty()
        and not @prompts.primary.is_empty()
        and (is_last or not @program.may_greet()) {
      fail fence_mistake(block, "no line starts with a prompt; if this isn't a session, add skip")
    }

    @replies.push(read_reply(block, block_index, 0, first_input, timeout))
  } else if inputs.is_empty()
      or block.lines[..first_input].any(line => not block.content(line).is_blank()) {
    fail fence_mistake(block, "this block has to begin with an input")
  }

  for index, input in inputs {
    limit = inputs.get(index + 1)?.at else block.lines.size
    @replies.push(read_reply(block, block_index, input.at + 1, limit, timeout))
  }

  @inputs.append(inputs)
}

fn read_file(block: Block, path: Str, replies_before: Int) -> File {
  bytes = block.lines.flat_map(line => system.raw_name_bytes("{block.content(line)}\n"))
  File { path, bytes, line_number: block.line_number, replies_before }
}

fn read_inputs(block: Block, block_index: Int, prompts: Prompts) -> List<Input> {
  var inputs = List<Input>()
  for at, line in block.lines {
    content = block.content(line)
    prompt = prompts.at_start_of(content, follows_input: inputs.last()?.at == at - 1) else continue
    inputs.push(Input {
      prompt,
      pattern: markup.parse(content.strip_prefix(prompt) else ""),
      block_index,
      at,
    })
  }

  inputs
}

fn read_reply(block: Block, block_index: Int, start: Int, limit: Int, timeout: Duration?) -> Reply {
  var end = limit
  while end > start and block.content(block.lines[end - 1]).is_blank() { end -= 1 }

  var items = List<Item>(), at = start
  while at < end {
    item = read_item(block, at, end)
    at = item.end
    items.push(item)
  }

  Reply { items, block_index, end, timeout }
}

fn read_item(block: Block, start: Int, limit: Int) -> Item {
  content = block.content(block.lines[start])
  if content.trim() == markup.gap_marker { return Item { kind: :gap, start, end: start + 1 } }
  if content.trim() == markup.unordered_marker { return read_group(block, start, limit) }
  if content.trim() == markup.end_marker {
    fail mistake(block, start, `this {{end}} has no {{unordered}}`)
  }

  Item { kind: :line, members: [read_expected(content, start)], start, end: start + 1 }
}

fn read_group(block: Block, start: Int, limit: Int) -> Item {
  var members = List<Expected>()
  for at in start + 1..limit {
    content = block.content(block.lines[at])
    if content.trim() == markup.end_marker {
      return Item { kind: :unordered, members, start, end: at + 1 }
    }

    if is_marker_line(content) {
      fail mistake(block, at, "{content.trim()} can't have a line among unordered ones")
    }

    members.push(read_expected(content, at))
  }

  fail mistake(block, start, `this {{unordered}} has no {{end}}`)
}

fn read_expected(content: Str, at: Int) -> Expected {
  Expected { pattern: markup.parse(content.trim_end()), at }
}

fn check_names(example: Example) {
  var shown = Set.of(example.replies[0].names())
  for index, input in example.inputs {
    if why_untypable(input.pattern, shown) is some(reason) {
      fail mistake(example.blocks[input.block_index], input.at, reason)
    }

    shown.extend(example.replies[index + 1].names())
  }

  for name in shown {
    if shown.has("{name}...") {
      both = "{markup.placeholder(name)} and {markup.placeholder("{name}...")}"
      block_index = max(example.first_block_with(name), example.first_block_with("{name}..."))
      fail fence_mistake(example.blocks[block_index], "a placeholder is spelled both as {both}")
    }
  }
}

fn Example.first_block_with(self, name: Str) -> Int {
  @replies.first_where(reply => reply.names().has(name))?.block_index
    else panic("a reply shows the name")
}

fn why_untypable(input: Pattern, shown: Set<Text>) -> Text? {
  for piece in input.pieces {
    match piece {
      :text(text) if text.bytes.any(byte => (byte < ' ' and byte != '\t') or byte == 0x7f) => {
        return "an input can't have a control character"
      }
      :gap => return "an input can't have a gap"
      :placeholder(name) if not shown.has(name) => {
        return "no earlier reply shows {markup.placeholder(name)}; "
          + `to type those braces, write {{"{{"}}`
      }
      else => {}
    }
  }

  none
}

fn mistake(block: Block, at: Int, message: Str) -> Mistake {
  Mistake { line_number: block.number_of(at), message }
}

fn fence_mistake(block: Block, message: Str) -> Mistake {
  Mistake { line_number: block.line_number, message }
}
