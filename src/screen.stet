// Turns what a program wrote to its terminal into the lines that a person would see. Colors and
// titles are dropped, and a line that's redrawn, such as a progress bar, counts in its last state.
// Long lines aren't wrapped and tabs stay tabs, since a manual shows them that way.
import system

pub const rows = 24
pub const columns = 80

pub data Screen {
  lines: List<Text>,  // those that have ended, without white space at their ends
  last_line: Text,    // the one that hasn't, as far as the cursor
}

const escape: u8 = 0x1b
const backspace: u8 = 0x08
const bell: u8 = 0x07
const control_bytes = ascii_set_where(c => (c < ' ' and c != '\t') or c == 0x7f)
const parameter_bytes = ascii_set_where(c => c is ' '..='?')
const intermediate_bytes = ascii_set_where(c => c is ' '..='/')

pub fn render(output: [u8]) -> Screen {
  (ended, last) = output.cut_last('\n')
  unended = last else return Screen { lines: [], last_line: draw(output).before_cursor() }
  Screen {
    lines: ended.split('\n').map(line => copy draw(line).text().trim_end()),
    last_line: draw(unended).before_cursor(),
  }
}

// Whether the cursor goes back before the line's end, as it has to for an editor to redraw it.
pub fn is_redrawn(line: [u8]) -> Bool { draw(line.trim_end()).has_gone_back }

type Line { cells: List<Char> = [], cursor: Size = 0, has_gone_back: Bool = false }

fn Line.text(self) -> Text { text_of(@cells) }

fn Line.before_cursor(self) -> Text { text_of(@cells[..@cursor]) }

fn text_of(cells: [Char]) -> Text {
  var text = ""
  for cell in cells { text.push_char(cell) }

  text
}

fn draw(bytes: [u8]) -> Line {
  var line = Line {}, rest = bytes
  while rest.find_in(control_bytes) is some(at) {
    line.write(rest[..at])
    control = rest[at]
    rest = rest[at + 1..]
    if control == escape { rest = line.obey_sequence(rest) }
    if control == '\r' { line.move_to(0) }
    if control == backspace { line.move_to(line.cursor - 1) }
  }

  line.write(rest)
  line
}

fn Line.write(edit self, bytes: [u8]) {
  for char in system.decode_file_name(bytes).chars {
    if @cursor < @cells.size { @cells[@cursor] = char } else { @cells.push(char) }
    @cursor += 1
  }
}

// As on a terminal, the cursor stops at the edges.
fn Line.move_to(edit self, column: Int) {
  if column <= @cursor { @has_gone_back = true }
  @cursor = column.clamp(0, max(@cells.size, columns - 1))
  @cells.grow_to(@cursor, ' ')
}

// Handles the escape sequence that `bytes` is the rest of, and returns what follows it.
fn Line.obey_sequence(edit self, bytes: [u8]) -> [u8] {
  kind = bytes.first() else return bytes
  if kind is ']' | 'P' | '_' | '^' {
    end = bytes.find_where(byte => byte == bell or byte == escape) else bytes.size
    return bytes[end..]
  }

  end = if kind == '[' { bytes.skip(1, parameter_bytes) } else { bytes.skip(0, intermediate_bytes) }
  command = bytes.get(end) else return bytes[end..]
  if kind == '[' {
    @obey(command, bytes[1..end].to_int().map(n => n.clamp(0, 9999)) else 0)
  }

  bytes[end + 1..]
}

fn Line.obey(edit self, command: u8, number: Int) {
  count = max(number, 1)
  match command {
    'C' => @move_to(@cursor + count)
    'D' => @move_to(@cursor - count)
    'G' => @move_to(count - 1)
    'K' | 'J' => {
      if number != 1 { @cells.truncate(@cursor) }
      if number != 0 {
        for at in 0..min(@cursor + 1, @cells.size) { @cells[at] = ' ' }
      }
    }
    else => {}
  }
}
