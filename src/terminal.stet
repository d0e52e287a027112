// Runs one program on a pseudo-terminal: types a line, and listens until the next prompt.
import exec
import net
import system
import tasks
import ./activity
import ./programs { Program }
import ./prompts { Prompt, Prompts }
import ./response { Echo, Response, Stop, Trouble }
import ./screen

// What each reply may take.
pub data Allowance { time: Duration, bytes: Int }

// Where a program runs, and the folder that it finds in $MANUAL_DIR.
pub data Place { folder: Path, manual_folder: Text }

pub data Interrupted {}

// In its usual mode, Linux's terminal drops whatever a line has beyond this.
const max_line_bytes = 4095

const shortest_wait = 1ms
const longest_wait = 25ms

// How long a program has to be silent after a prompt, if Linux can't say that it's reading.
const settling_time = 50ms

pub type Terminal { child: exec.Child, master: net.ConnId, prompts: Prompts }

pub fn Terminal.start(program: Program, prompts: Prompts, place: Place) -> Terminal {
  options = exec.Start {
    input: :terminal,
    output: :terminal,
    error: :terminal,
    rows: screen.rows,
    columns: screen.columns,
    folder: place.folder,
    group: :tree(0s),
    env: environment(place),
    settings: [
      exec.unset("COLUMNS"),
      exec.unset("LINES"),
      exec.unset("PS0"),
      exec.unset("PROMPT_COMMAND"),
    ],
  }

  child = match exec.start(exec.any_program("sh", ["-c", program.script()]), options) {
    :started(started) => started
    :not_runnable => fail Trouble.not_started("the command can't be run")
    :failed(:canceled) => fail Interrupted {}
    :failed(cause) => fail Trouble.not_started("{cause}")
  }

  master = Exec.stream(child, :input) else panic("the input is a terminal")
  Terminal { child, master, prompts }
}

// Returns what the program prints before its first prompt.
pub fn Terminal.greeting(self, allowance: Allowance) -> Response {
  @exchange([], :absent, allowance)
}

// Types a line and then Enter.
pub fn Terminal.ask(self, line: Str, allowance: Allowance) -> Response {
  :ok(modes) = Exec.modes(@master) else fail Trouble.lost_terminal
  keys = concat([system.raw_name_bytes(line), "\r"])
  if modes.has(:icanon) and keys.size - 1 > max_line_bytes { fail Trouble.input_too_long }

  echo: Echo = if modes.has(:echo) { :by_terminal } else { :by_program(line) }
  @exchange(keys, if modes.hides_lines() { :hidden } else { echo }, allowance)
}

// Hangs up, as closing a terminal's window does, and kills whatever outlasts that.
pub fn Terminal.close(take self) { _ = exec.stop(@child, :hup, 200ms) }

fn environment(place: Place) -> List<exec.Variable> {
  [
    exec.Variable { name: "MANUAL_DIR", value: place.manual_folder },
    exec.Variable { name: "TERM", value: "dumb" },
    exec.Variable { name: "PAGER", value: "cat" },
    exec.Variable { name: "GIT_PAGER", value: "cat" },
    exec.Variable { name: "HISTFILE", value: "" },
  ]
}

fn Terminal.exchange(self, keys: [u8], echo: Echo, allowance: Allowance) -> Response {
  // Why the listening stopped is passed on as it is.
  claim if succeeds { last Terminal.listen returned ended and result.stop == ended }

  var output = List<u8>()
  stop = @listen(keys, echo, allowance, edit output)
  response.read_response(output, echo, stop)
}

fn Terminal.listen(
  self,
  keys: [u8],
  echo: Echo,
  allowance: Allowance,
  edit output: List<u8>,
) -> Stop {
  started = Clock.monotonic()
  var unsent = keys, heard = started, wait = shortest_wait, prompt: Prompt? = none
  while Clock.monotonic() - started < allowance.time {
    if output.size > allowance.bytes { return :flooded }

    // A long input is sent in parts, since the program stops reading if nobody reads its echo.
    if not unsent.is_empty() and Net.write_some(@master, unsent) is :sent(count) {
      unsent = unsent[count..]
    }

    // These are asked before the read, so that silence then means that nothing is on its way.
    is_ready = prompt is not none and @wants_input(Clock.monotonic() - heard)
    has_ended = Exec.has_ended(@child)

    match tasks.limit_waits(wait, () => Net.read(@master, edit output, 1 << 16)) {
      :ok(_) => {
        heard = Clock.monotonic()
        wait = shortest_wait
        prompt = none
      }
      :closed | :malformed => return @wait_for_end(allowance.time - (Clock.monotonic() - started))
      :timed_out | :canceled => {
        if tasks.is_canceled() { fail Interrupted {} }
        if has_ended { return @wait_for_end(allowance.time) }
        if is_ready and prompt is some(shown) { return :prompt(shown) }

        if wait == shortest_wait { prompt = response.prompt_in(output, echo, @prompts) }
        wait = min(wait * 2, longest_wait)
      }
    }
  }

  :timed_out
}

fn Terminal.wants_input(self, silence: Duration) -> Bool {
  job = if Exec.foreground(@master) is :ok(process_group) {
    activity.activity_of(process_group)
  } else {
    :unsure
  }

  match job {
    :reading => true
    :busy => false
    :unsure => silence >= settling_time
  }
}

fn Terminal.wait_for_end(self, time: Duration) -> Stop {
  match tasks.limit_waits(time, () => exec.wait_for_end(@child)) {
    :exited(code) => :exited(code)
    :killed(signal) => :killed(signal)
    :timed_out => if tasks.is_canceled() { fail Interrupted {} } else { :timed_out }
    :gone => panic("a program's end is only waited for once")
  }
}
