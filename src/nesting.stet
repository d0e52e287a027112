// Follows what a Markdown document's lines are inside of, since a block ends with any of that.
import system

// HTML whose lines Markdown leaves as they are, until one has its end mark.
pub table Html | start_mark: Str | end_mark: Str {
  comment      | "<!--"          | "-->"
  pre          | "<pre"          | "</pre>"
}

type Kind = list_item | indented_code | html(Html)

// Its lines start with the margin, unless they're blank.
data Level { kind: Kind, margin: Text }

pub type Nesting {
  levels: List<Level> = [],     // from the outermost in
  is_among_tags: Bool = false,  // from a line that starts with a tag until a blank one
}

// What a line is outside of, among all that was open before it.
pub type Left =
  | nothing
  | list_item      // one or more, and nothing else
  | verbatim_text  // indented code, a comment or a <pre>

const byte_order_mark = "\u{feff}"
const margin_bytes = ascii_set(" \t>")
const digits = ascii_set("0123456789")
const code_indent = "    "

pub fn Nesting.new() -> Nesting { Nesting {} }

// Takes each of the document's lines in turn. What's in a block opens nothing, so a line's margin
// only counts if no block is open at its start, and its HTML only if none is open at its end.
pub fn Nesting.read_line(edit self, line: [u8], starts_in_block: Bool, ends_in_block: Bool) {
  if starts_in_block and ends_in_block { return }

  text = text_of(line)
  if not starts_in_block { @read_margin(text) }
  if not ends_in_block { @read_html(text) }
}

// Takes the next line, before `read_line` does.
pub fn Nesting.left_by(self, line: [u8]) -> Left {
  depth = @first_left_by(line) else return :nothing
  if @levels[depth..].all(level => level.kind is :list_item) { :list_item } else { :verbatim_text }
}

// Takes the next line, before `read_line` does. Returns the HTML that it starts in.
pub fn Nesting.html_around(self, line: [u8]) -> List<Html> {
  Html.all.filter(html => {
    @depth_of(:html(html)) is some(depth)
      and depth < (@first_left_by(without_byte_order_mark(line)) else @levels.size)
  })
}

fn Nesting.read_margin(edit self, line: Str) {
  if @first_left_by(line) is some(depth) { @levels.truncate(depth) }

  (margin, rest) = split_margin(line)
  is_tag = rest.starts_with("<")
  if is_tag and @is_among_tags {
    // Indented HTML is no code.
    @levels.retain(level => level.kind is not :indented_code)
  } else {
    @look_for_code(indentation(line))
  }

  marked = line[..margin.size].trim_end_chars(margin_bytes)
  if not marked.is_empty() {
    @open_item(indentation(margin), indentation(margin[..marked.size]).size)
  }

  if rest.is_blank() { @is_among_tags = false }
  if is_tag and not @has(:indented_code) { @is_among_tags = true }
}

fn Nesting.read_html(edit self, line: Str) {
  (margin, rest) = split_margin(line)

  // In prose or after a backquote, a start mark is only being mentioned.
  var may_open = rest.starts_with("<")
  for at, byte in rest.bytes {
    ahead = rest.bytes[at..]
    if byte == '`' { may_open = false }

    for html in Html.all {
      if @depth_of(:html(html)) is some(depth) {
        if not ahead.starts_with_no_case_ascii(html.end_mark) { continue }
        @levels.truncate(depth)
        may_open = true
      } else if may_open and html.starts(ahead) {
        @levels.push(Level { kind: :html(html), margin: indentation(margin).trim_end() })
      }
    }
  }
}

pub fn Html.ends_on(self, line: [u8]) -> Bool { line.lower_ascii().contains(@end_mark) }

fn Html.starts(self, text: [u8]) -> Bool {
  text.starts_with_no_case_ascii(@start_mark)
    and (self is :comment
      or text.get(@start_mark.size) is none | some(' ' | '\t' | '\r' | '\n' | '>'))
}

fn Nesting.depth_of(self, kind: Kind) -> Int? { @levels.find_where(level => level.kind == kind) }

fn Nesting.has(self, kind: Kind) -> Bool { @depth_of(kind) is not none }

fn Nesting.first_left_by(self, line: [u8]) -> Int? {
  if @levels.is_empty() or line[line.skip(0, margin_bytes)..].trim().is_empty() { return none }

  indent = indentation(line)
  @levels.find_where(level => not indent.starts_with(level.margin))
}

// An item's text may itself be indented code, which then starts one space after the marker.
fn Nesting.open_item(edit self, indent: Str, marker_end: Int) {
  has_code = indent[marker_end + 1..].starts_with(code_indent)
  @levels.push(Level {
    kind: :list_item,
    margin: if has_code { indent[..marker_end + 1] } else { indent },
  })

  @look_for_code(indent)
}

// Code is indented from its list item, or from the space that follows a mark of quotation.
fn Nesting.look_for_code(edit self, indent: Str) {
  if @levels.any(level => level.kind is not :list_item) { return }

  for at in (@levels.last()?.margin.size else 0)..indent.size {
    if indent[at..].starts_with(code_indent) and not indent[..at].ends_with(">") {
      @levels.push(Level { kind: :indented_code, margin: indent[..at + code_indent.size] })
      return
    }
  }
}

pub fn text_of(line: [u8]) -> Text { system.decode_file_name(without_byte_order_mark(line)) }

fn without_byte_order_mark(line: [u8]) -> [u8] { line.strip_prefix(byte_order_mark) else line }

// Returns the white space and marks of quotation that a line starts with, with spaces for its tabs.
pub fn indentation(line: [u8]) -> Text {
  var text = ""
  for byte in line[..line.skip(0, margin_bytes)] {
    match byte {
      '\t' => text.add(" ".repeat(4 - text.size % 4))
      '>' => text.add(">")
      else => text.add(" ")
    }
  }

  text
}

// Splits off indentation, marks of quotation and list markers. Later lines have spaces in place of
// a list marker.
pub fn split_margin(line: Str) -> (Text, Str) {
  var margin = "", rest = line
  loop {
    indent = rest.bytes.skip(0, margin_bytes)
    margin.add(rest[..indent])
    rest = rest[indent..]

    marker = list_marker_size(rest) else return (margin, rest)
    margin.add(" ".repeat(marker))
    rest = rest[marker..]
  }
}

fn list_marker_size(text: Str) -> Int? {
  number = text.bytes.skip(0, digits)
  mark = try text.get(number)
  is_marker = if number == 0 { mark is '-' | '*' | '+' } else { mark is '.' | ')' }
  if is_marker and text.get(number + 1) == ' ' { number + 1 } else { none }
}
