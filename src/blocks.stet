// Finds the fenced blocks of a Markdown document, and where their bytes are.
import system
import ./nesting { Html, Nesting, indentation, split_margin, text_of }

pub data Block {
  line_number: Int,                 // of the opening fence, counting from 1
  margin: Text,                     // what each line starts with, in a list or a quotation
  enclosing_html: List<Html> = [],  // it may be in a comment, in a <pre>, or in both
  fence: Text,
  info: Text,                  // what follows the opening fence
  line_ending: Text,           // that of the opening fence
  start: Size,                 // the offset of the first byte after the opening fence's line
  lines: List<List<u8>> = [],  // those between the fences, exactly as they're written
  has_closing_fence: Bool = false,
}

// Whether the bytes `start..end` are one whole line, with its line ending if it has one.
pub spec fn is_line(document: [u8], start: Int, end: Int) -> Bool {
  0 <= start < end <= document.size
    and (start == 0 or document[start - 1] == '\n')
    and (end == document.size or document[end - 1] == '\n')
    and every at in start..end - 1 { document[at] != '\n' }
}

// The offset that follows the block's lines.
pub spec fn end_of(block: Block) -> Int { block.start + block.lines.sum(line => line.size) }

// Whether the block's lines are exactly the bytes from a fence up to the first line that closes it.
// What makes a line a fence is up to `opened_block` and `is_closing_fence`, which are only tested.
pub spec fn is_fenced(document: [u8], block: Block) -> Bool {
  opened = Block { ..block, lines: [], has_closing_fence: false }
  follows_fence(document, opened)
    and holds_lines(document, block)
    and (every line in block.lines {
      is_line(line, 0, line.size) and not opened.is_closing_fence(line)
    })
    and (not block.has_closing_fence or is_closing_fence_at(document, opened, end_of(block)))
}

spec fn follows_fence(document: [u8], opened: Block) -> Bool {
  any from in 0..opened.start {
    is_line(document, from, opened.start)
      and opened_block(document[from..opened.start], opened.line_number, opened.start)
        == Block { ..opened, enclosing_html: [] }
  }
}

spec fn holds_lines(document: [u8], block: Block) -> Bool {
  block.start <= end_of(block) <= document.size
    and document[block.start..end_of(block)] == block.lines.join([])
}

spec fn is_closing_fence_at(document: [u8], opened: Block, at: Int) -> Bool {
  any end in at..=document.size {
    is_line(document, at, end) and opened.is_closing_fence(document[at..end])
  }
}

// Whether the block's number is that of its opening fence's line, counting from 1.
spec fn is_numbered(document: [u8], block: Block) -> Bool {
  1 <= block.start <= document.size and block.line_number == line_at(document, block.start - 1)
}

spec fn line_at(document: [u8], offset: Int) -> Int {
  1 + document[..offset].count(byte => byte == '\n')
}

pub fn find_blocks(document: [u8]) -> List<Block> {
  claim every block in result { is_fenced(document, block) }
  claim every block in result { is_numbered(document, block) }

  // They're in order, and no two share a byte.
  claim every later in 0..result.size {
    every earlier in 0..later { end_of(result[earlier]) < result[later].start }
  }

  var blocks = List<Block>(), is_inside = false, end = 0, line_number = 0
  var around = Nesting.new()
  while end < document.size {
    invariant end == 0 or end == document.size or document[end - 1] == '\n'
    invariant if is_inside {
      blocks.last() is some(open) and end_of(open) == end and not open.has_closing_fence
    }

    invariant line_number == if end == 0 { 0 } else { line_at(document, end - 1) }
    invariant every block in blocks { is_numbered(document, block) }
    invariant every block in blocks { end_of(block) <= end }
    invariant every block in blocks { is_fenced(document, block) }

    line = first_line(document[end..])
    end += line.size
    line_number += 1
    prove is_line(document, end - line.size, end) and line == document[end - line.size..end]

    standing = if is_inside { blocks[blocks.size - 1].standing_of(line, around) } else { :outside }
    is_inside = standing is :inside
    if standing is not :outside {
      edit block = blocks[blocks.size - 1]
      spec fence = Block { ..block, lines: [], has_closing_fence: false }
      prove is_fenced(document, block)
      if standing is :closing_fence {
        prove fence.is_closing_fence(line)
        prove is_closing_fence_at(document, fence, end_of(block))
        block.has_closing_fence = true
      } else {
        block.lines.push(line)
        prove is_fenced(document, block)
      }
    } else if opened_block(line, line_number, end) is some(found) {
      opened = Block { ..found, enclosing_html: around.html_around(line) }
      prove opened.start == end
        and opened.line_number == line_number
        and opened.lines.is_empty()
        and not opened.has_closing_fence
      is_inside = not opened.is_cut_off_by(line)
      blocks.push(opened)
    }

    around.read_line(line, starts_in_block: standing is not :outside, ends_in_block: is_inside)
  }

  blocks
}

// What a line is to the block that's open before it.
type Standing = inside | last_line | closing_fence | outside

// Where a block ends. That's at its closing fence, or else with the quotation, list item, indented
// code, comment or <pre> that it opened in.
fn Block.standing_of(self, line: [u8], around: Nesting) -> Standing {
  claim if result is not :outside { (result is :closing_fence) == @is_closing_fence(line) }

  if not line.starts_with(@margin.trim_end()) { return :outside }

  left = around.left_by(line)
  if left is :verbatim_text { return :outside }

  // A closing fence that's indented too little for its list item is still taken as one.
  if @is_closing_fence(line) { return :closing_fence }
  if left is :list_item { return :outside }
  if @is_cut_off_by(line) { :last_line } else { :inside }
}

// Whether the line ends the HTML that the block is in. Even the opening fence's line can.
fn Block.is_cut_off_by(self, line: [u8]) -> Bool { @enclosing_html.any(html => html.ends_on(line)) }

// The offset of the closing fence's line.
pub fn Block.end(self) -> Int {
  claim result == end_of(self)

  @start + @lines.sum(line => line.size)
}

// The number in the document of the block's line at this index.
pub fn Block.number_of(self, at: Int) -> Int { @line_number + 1 + at }

// Whether the document's line with this number is one of the block's, counting its fences.
pub fn Block.has_line(self, number: Int) -> Bool {
  after = @number_of(@lines.size)
  @line_number <= number < after or (@has_closing_fence and number == after)
}

// Returns a line without its margin and its line ending.
pub fn Block.content(self, line: [u8]) -> Text {
  text = system.decode_file_name(line)
  text[text.common_prefix(@margin).size..].trim_suffix("\n").trim_suffix("\r")
}

// Returns the line that has this content.
pub fn Block.line_for(self, content: Str) -> List<u8> {
  margin = if content.is_empty() { @margin.trim_end() } else { @margin[..] }
  system.raw_name_bytes("{margin}{content}{@line_ending}")
}

// Whether it has a closing fence of its own. If a line before that one starts with the same fence,
// its own was forgotten, and it has run on to the end of the next block.
pub fn Block.is_closed(self) -> Bool {
  @has_closing_fence and not @lines.any(line => @has_fence_on(line))
}

// Whether the line closes the block, or would but for the text after its fence.
pub fn Block.has_fence_on(self, line: [u8]) -> Bool {
  @content(line).trim().starts_with(@fence)
    and indentation(line).size <= indentation(@margin).size + 3
}

fn Block.is_closing_fence(self, line: [u8]) -> Bool {
  @has_fence_on(line) and @content(line).trim().bytes.all(mark => mark == @fence[0])
}

fn first_line(bytes: [u8]) -> [u8] {
  if bytes.find('\n') is some(at) { bytes[..at + 1] } else { bytes }
}

fn opened_block(line: [u8], line_number: Int, start: Size) -> Block? {
  text = text_of(line)
  (margin, rest) = split_margin(text)
  mark = try rest.get(0)
  if mark is not '`' | '~' { return none }

  size = rest.bytes.find_where(byte => byte != mark) else rest.size
  info = rest[size..].trim()
  if size < 3 or (mark == '`' and info.has('`')) { return none }

  line_ending = if line.ends_with("\r\n") { "\r\n" } else { "\n" }
  Block { line_number, margin, fence: rest[..size], info, line_ending, start }
}
